// Writes a tune as ABC.

import ./bars { Bar, Piece, bars_of }
import ./escapes { escape, field_marks }
import ./fields { key_text, meter_text, tempo_text }
import ./fraction { Fraction, Length, Natural, Positive, zero }
import ./lyrics { lyrics_text, with_verse_number_if_needed }
import ./pitch { KeySignature, Tie }
import ./speller { Speller, spelling_text }
import ./tune { Lyric, Note, Tune, information_letters }
import ./tune_error { TuneError }

const units_per_whole_note = 8
const bars_per_line = 4

// A bar with more notes than this, as in free meter, goes on over several lines.
const notes_per_line = 32

pub fn write_tune(song: Tune, max_bars: Natural) -> Text fails TuneError {
  var text = header_text(song), staff = Staff { key: song.key, speller: Speller(song.key) }
  lines = lines_of(bars_of(song, max_bars))
  for at, line in lines {
    text += "{line.map(stretch => staff.stretch_text(stretch, song.notes)).join(" ")}\n"
    text += verse_lines(song, line, is_last: at == lines.size - 1)
  }

  if lines.is_empty() { text += verse_lines(song, [], is_last: true) }

  text
}

fn header_text(song: Tune) -> Text fails TuneError {
  var text = "X:{song.number}\n{field_line('T', song.title)}"
  for field in song.information { text += field_line(field.letter, field.text) }
  text += "M:{meter_text(song.meter)}\nL:1/{units_per_whole_note}\n"
  if song.tempo is some(tempo) { text += "Q:{tempo_text(tempo)}\n" }
  text + "K:{key_text(song.key)}\n"
}

fn field_line(letter: u8, text: Str) -> Text fails TuneError {
  if not information_letters.has(letter) or text.has('\n') or text.has('\r') {
    fail TuneError { reason: :bad_field }
  }

  // Without the space, a line such as "C:|" would be music.
  gap = if text.starts_with("|") or text.starts_with(":") { " " } else { "" }
  "{Char(letter)}:{gap}{escape(text, field_marks)}\n"
}

// A bar, or as much of it as is on one line, and the bar line that follows, if any.
type Stretch { pieces: List<Piece>, ending: Ending }

table Ending     | text: Str {
  mid_bar        | ""
  bar_line       | " |"
  final_bar_line | " |]"
}

fn lines_of(all_bars: [Bar]) -> List<List<Stretch>> {
  var lines = List<List<Stretch>>(), line = List<Stretch>()
  for at, bar in all_bars {
    printable = bar.pieces.flat_map(piece => printable_pieces(piece))
    var pieces = printable[..]
    while pieces.size > notes_per_line {
      line.push(Stretch { pieces: pieces[..notes_per_line], ending: :mid_bar })
      lines.push(replace(edit line, []))
      pieces = pieces[notes_per_line..]
    }

    is_last = at == all_bars.size - 1
    line.push(Stretch { pieces, ending: if is_last { :final_bar_line } else { :bar_line } })
    if is_last or line.size == bars_per_line { lines.push(replace(edit line, [])) }
  }

  lines
}

// No single note can be printed for a length such as 5/8, so it's cut into dotted notes and a last
// plain one. The lengths in a tuplet are left alone.
fn printable_pieces(piece: Piece) -> List<Piece> {
  if odd_factor(piece.length) != 1 { return [piece] }

  whole = Fraction(piece.length.numerator, piece.length.denominator)
  var parts = List<Piece>(), remaining = whole.numerator
  while remaining > 0 {
    size = first_printable_part(remaining)
    remaining -= size
    parts.push(Piece {
      note: piece.note,
      length: Fraction(size, whole.denominator),
      starts_note: piece.starts_note and parts.is_empty(),
      ends_note: piece.ends_note and remaining == 0,
    })
  }

  parts
}

fn first_printable_part(size: Positive) -> Positive {
  claim result <= size

  if size < 3 or u64(size).is_power_of_two() { return size }
  var dotted = 3
  while dotted <= size / 2 { dotted *= 2 }
  dotted
}

// Every verse gets a line, even an empty one, or the verses after it would move up.
fn verse_lines(song: Tune, line: [Stretch], is_last: Bool) -> Text fails TuneError {
  pieces = line.flat_map(stretch => stretch.pieces)
  var text = ""
  for index, verse in song.verses {
    var sung = pieces.filter_map(piece => lyric_under(piece, piece.note_in(song.notes), index))

    // After the last note, leftovers will be left over again when the tune is read.
    if is_last {
      for leftover in verse.leftovers { sung.push(:syllable(leftover.syllable)) }
    }

    while sung.last() is some(:wordless) { _ = sung.pop() }
    words = lyrics_text(sung) else fail TuneError { reason: :bad_syllable }
    text += "w:{with_verse_number_if_needed(words, index)}\n"
  }

  text
}

// Each piece of a note takes a place in the lyrics, so one that's cut at a bar line needs a hold to
// keep the later syllables where they were. A rest takes no place.
fn lyric_under(piece: Piece, note: Note, verse: Size) -> Lyric? {
  if note.pitch is none { return none }
  lyric = note.lyric(verse)
  if piece.starts_note or lyric is :wordless { lyric } else { :hold }
}

// What has to be remembered from one note to the next.
type Staff { key: KeySignature, speller: Speller, tie: Tie? = none }

fn Staff.stretch_text(edit self, stretch: Stretch, notes: [Note]) -> Text fails TuneError {
  var words = List<Text>(), pieces = stretch.pieces[..]
  while not pieces.is_empty() {
    group = first_group(pieces)
    for at, piece in pieces[..group.count] {
      note = piece.note_in(notes)
      if piece.starts_note { @add_changes(edit words, note) }
      units = piece.length.times(Fraction(units_per_whole_note * group.notes, group.in_time_of))
        else fail TuneError { reason: :too_large, note: piece.note }
      mark = if at == 0 { group.mark() } else { "" }
      words.push(mark + @note_text(note, units, is_tied: note.is_tied or not piece.ends_note))
    }

    pieces = pieces[group.count..]
  }

  if stretch.ending is not :mid_bar { @speller = Speller(@key) }
  words.join(" ") + stretch.ending.text
}

fn Staff.add_changes(edit self, edit words: List<Text>, note: Note) {
  if note.new_meter is some(meter) { words.push("[M:{meter_text(meter)}]") }
  if note.new_key is some(key) {
    words.push("[K:{key_text(key)}]")
    (@key, @speller) = (key, Speller(key))
  }
}

fn Staff.note_text(edit self, note: Note, units: Length, is_tied: Bool) -> Text {
  sounded = note.pitch else return "z{length_text(units)}"
  spelling = if @tie is some(tie) { @speller.spell_tied(tie) } else { @speller.spell(sounded) }
  @tie = if is_tied { Tie { spelling, pitch: sounded } } else { none }
  "{spelling_text(spelling)}{length_text(units)}{if is_tied { "-" } else { "" }}"
}

fn length_text(units: Length) -> Text {
  above = if units.numerator == 1 { "" } else { "{units.numerator}" }
  if units.denominator == 1 { above } else { "{above}/{units.denominator}" }
}

// `count` pieces that are played as `notes` in the time of some other number. A piece that isn't in
// a tuplet is a group by itself.
type Group { count: Positive = 1, notes: Positive = 1, in_time_of: Positive = 1 }

// A length such as 2/3 would read back exactly too, but only a tuplet can be printed as music.
fn first_group(pieces: [Piece]) -> Group fails TuneError {
  require pieces.size > 0

  notes = odd_factor(pieces[0].length)
  in_time_of = match notes {
    3 => 2
    5 | 7 => 4
    9 => 8
    else => return Group {}
  }

  // The tuplet ends when its notes add up to an ordinary length.
  var count = 1, total: Fraction = pieces[0].length
  for piece in pieces[1..] {
    if odd_factor(total) == 1 or odd_factor(piece.length) != notes { break }
    total = total.plus(piece.length) else fail TuneError { reason: :too_large, note: piece.note }
    count += 1
  }

  Group { count, notes, in_time_of }
}

// Returns what's left of a length's denominator after halving it as often as possible.
fn odd_factor(length: Fraction) -> Positive {
  var factor = Fraction(length.numerator, length.denominator).denominator
  while factor % 2 == 0 { factor /= 2 }
  factor
}

fn Group.mark(self) -> Text {
  match (@notes, @count) {
    (1, _) => ""
    (3, 3) => "(3"
    else => "({@notes}:{@in_time_of}:{@count}"
  }
}
