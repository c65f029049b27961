// Reads a song's text a line at a time.

import scan { Position }
import ./directives { TextBlock, changes_pitches, directive_in }
import ./escapes { field_marks, unescape, without_comment }
import ./fraction { Natural }
import ./melody { Melody }
import ./read_error { ReadError, ReadReason, fault, line_fault }
import ./repeats { Repeats }
import ./sheet { Sheet }
import ./symbols { Symbol }
import ./ties { join_ties, tone_pitches, tones_agree }
import ./tune {
  Field, Syllable, Tune, are_within_max_verses, has_sound_ties, information_letters, max_verses,
  times_kept,
}

pub fn read_tune(bytes: [u8]) -> Tune fails ReadError {
  // **Ties.** In any song, each tie joins two notes of the same pitch.
  claim if succeeds { has_sound_ties(result.notes) }

  // **No crash on a bad song.** The room that a note takes doesn't grow with the text.
  claim if succeeds {
    result.verses.size <= 32 and every note in result.notes { note.lyrics.size <= 32 }
  }

  var reader = Reader()
  mistake = reader.add_lines(split_lines(bytes))

  // A verse too many is the earlier mistake, unless a repeat could still make its lines go in twos.
  if mistake?.may_be_in_repeat is not some(true) { reader.sheet.check_verse_count() }
  if mistake is some(found) { fail found.error }

  reader.block.check_closed()
  end = reader.end_of_music
  reader.finish() catch reason { fail fault(end, reason) }
}

// A line may end with LF, CR LF or CR.
fn split_lines(bytes: [u8]) -> List<List<u8>> {
  unmarked = bytes.strip_prefix("\u{feff}") else bytes
  unmarked.replace("\r\n", "\n").replace("\r", "\n").split('\n').map(line => copy line)
}

// What a line is, once its comment and any spaces at its end are gone.
type Line = empty | field(u8, Str) | music(Str)

fn parse_line(text: Str) -> Line {
  line = without_comment(text).trim_end()
  if line.is_empty() { return :empty }
  (letter, value) = symbols.split_field(line.trim_start()) else return :music(line)
  :field(letter, value)
}

// Whether this is a line of music that has a closing sign, whatever mistakes it has too.
fn may_close_repeat(raw: [u8]) -> Bool {
  text = raw.utf8_lossy()
  :music(music) = parse_line(text) else return false
  var line = scan.new(music)
  while not line.is_at_end() {
    symbol = symbols.next_symbol(edit line) catch _ { continue }
    if symbol is some(:bar_line(sign)) and sign.closes_repeat() { return true }
  }

  false
}

// What stopped the reading, and whether a repeat might have been closed if it had gone on.
type Mistake { error: ReadError, may_be_in_repeat: Bool }

type Reader {
  melody: Melody,
  sheet: Sheet,
  repeats: Repeats,
  block: TextBlock = TextBlock(),
  end_of_music: Position = Position { line: 1, column: 1 },
  is_in_header: Bool = true,
  number: Natural? = none,
  information: List<Field> = [],
  continued: Continued = :nothing,
  progress: Progress = :unfinished,
}

// What a line that begins with "+:" would add to.
type Continued = nothing | information | lyrics

// A blank line only ends the tune after a final bar line, so that a stray one can't cut it short.
type Progress = unfinished | at_final_bar_line | over

fn Reader.new() -> Reader {
  silence = Melody()
  Reader { repeats: Repeats(silence), melody: silence, sheet: Sheet() }
}

// Reads as far as the first mistake. A repeat that's left unfinished is one too.
fn Reader.add_lines(edit self, lines: [List<u8>]) -> Mistake? {
  for index, line in lines {
    @add_line(line, index + 1) catch error {
      return Mistake { error, may_be_in_repeat: lines[index..].any(rest => may_close_repeat(rest)) }
    }
  }

  @repeats.check_closed() catch error { return Mistake { error, may_be_in_repeat: true } }
  none
}

fn Reader.add_line(edit self, raw: [u8], number: Int) fails ReadError {
  text = raw.utf8() else fail line_fault(number, :not_utf8)
  if directive_in(text) is some(directive) { return @add_directive(directive, number) }
  if @block.is_open() { return }

  if text.trim_chars(ascii_set(" \t")).is_empty() { @add_blank_line() }
  match parse_line(text) {
    :empty => {}
    :field(letter, value) => @add_field_line(letter, value, number) catch reason {
      fail line_fault(number, reason)
    }
    :music(music) => @add_music(music, number)
  }
}

fn Reader.add_directive(edit self, directive: Str, number: Int) fails ReadError {
  @block.follow(directive, number)
  if not @block.is_open() and changes_pitches(directive) {
    fail line_fault(number, :unsupported_field)
  }
}

fn Reader.add_blank_line(edit self) {
  if @progress is :at_final_bar_line { @progress = :over }
}

fn Reader.add_field_line(edit self, letter: u8, value: Str, number: Int) fails ReadReason {
  match letter {
    '+' => @continue_field(value)
    'w' => {
      if @is_in_header { fail :missing_key }
      @sheet.add_lyrics(number, value)
      @continued = :lyrics
    }
    else => @add_field(letter, value)
  }
}

// Adds one of the fields that may also be in brackets, in a line of music.
fn Reader.add_field(edit self, letter: u8, value: Str) fails ReadReason {
  @continued = :nothing
  match letter {
    'X' => {
      if @number is not none or not @is_in_header { fail :second_tune }
      number = if value.is_empty() { 1 } else { value.to_int() else fail :bad_number }
      @number = Natural.of(number) else fail :bad_number
    }
    _ if information_letters.has(letter) => {
      @information.push(Field { letter, text: unescape(value, field_marks) })
      @continued = :information
    }
    // In the header, P gives the order in which parts are played. After that it's just a label.
    'P' => if @is_in_header { fail :unsupported_repeat }
    'I' => if changes_pitches(value) { fail :unsupported_field }
    'r' | 's' => {}  // These are remarks and lines of decorations.
    else => {
      @repeats.add_field(letter, value, @melody)
      @melody.add(:field(letter, value))
      if letter == 'K' { @is_in_header = false }
    }
  }
}

fn Reader.continue_field(edit self, value: Str) fails ReadReason {
  match @continued {
    :nothing => fail :unsupported_field
    :information => {
      edit field = @information.last() else panic("the line before added a field")
      field.text += " {unescape(value, field_marks)}"
    }
    :lyrics => @sheet.continue_lyrics(value)
  }
}

fn Reader.add_music(edit self, text: Str, number: Int) fails ReadError {
  // **The end.** Once the tune is over it stays so, and no line of music adds a note or a rest.
  claim if succeeds and old @progress is :over {
    @progress is :over and @melody.notes().size == (old @melody).notes().size
  }

  if @is_in_header { fail line_fault(number, :missing_key) }

  var line = scan.new(text), column = 1
  while not line.is_at_end() {
    start = line.offset()
    at = Position { line: number, column }
    {
      if symbols.next_symbol(edit line) is some(symbol) { @add_symbol(symbol, at) }
    } catch ReadReason(reason) {
      fail fault(at, reason)
    }

    for _ in line.text_since(start).chars { column += 1 }
  }

  @end_of_music = Position { line: number, column }
  @continued = :nothing
}

fn Reader.add_symbol(edit self, symbol: Symbol, at: Position) fails ReadReason | ReadError {
  // **The end.** Once the tune is over, not even a repeat sign adds a note or a rest.
  claim if succeeds and old @progress is :over {
    @progress is :over and @melody.notes().size == (old @melody).notes().size
  }

  if symbol is :field(letter, value) { return @add_field(letter, value) }
  if @progress is :over {
    if symbol.is_note_or_rest() { fail :music_after_end }
  } else if symbol is :bar_line(:final | :final_repeat_end) {
    @progress = :at_final_bar_line
  } else if symbol.is_note_or_rest() or symbol is :bar_line(_) {
    @progress = :unfinished
  }

  closed = @repeats.add(symbol, at, edit @melody)
  @melody.add(symbol)
  @sheet.add_music(symbol)
  if closed is some(repeat) {
    if @progress is :over { fail :music_after_end }
    @sheet.repeat(repeat.start, repeat.end)
  }
}

fn Reader.finish(take self) -> Tune fails ReadReason {
  proved require @sheet.verse_count() <= max_verses

  // **No lost words.** Each syllable is sung each time that its verse reaches it, or is left over
  // from that verse.
  claim if succeeds {
    every verse: Size {
      every word: Syllable {
        times_kept(result.notes, result.verses, word, verse) == (old @sheet).times_due(word, verse)
      }
    }
  }

  // The tune has the melody's pitches, and is tied where that is.
  claim if succeeds {
    has_sound_ties(result.notes)
      and tone_pitches(result.notes) == tone_pitches((old @melody).notes())
  }

  claim if succeeds {
    result.verses.size <= max_verses and are_within_max_verses(result.notes)
  }

  if @is_in_header { fail :missing_key }

  var song = (take @melody).finish()
  @sheet.set_to(edit song)
  proof tones_agree(song.notes, (old @melody).notes())
  song.notes = join_ties(song.notes)
  song.number = @number else 1

  // Continuing from or onto an empty line leaves a space at one end, which saving would lose.
  song.information = @information.map(field => field.trimmed())
  if song.information.find_where(field => field.letter == 'T') is some(at) {
    song.title = song.information.remove(at).text
  }

  song
}
