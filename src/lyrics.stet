// Reads and writes the text of a `w:` line: its continuations, verse number, syllables and signs.

import ./escapes { escape, find_unescaped, lyric_marks, unescape }
import ./tune { Leftover, Lyric, Syllable }

pub type Step = sing(Lyric) | skip_to_next_bar

pub fn Step.syllable(self) -> Syllable? {
  if self is :sing(:syllable(syllable)) { syllable } else { none }
}

pub spec fn syllables_written(steps: [Step]) -> [Syllable] {
  steps.filter_map(step => if step is :sing(:syllable(syllable)) { some(syllable) } else { none })
}

const syllable_ends = ascii_set(" \t\u{c}-_*|")

// Straight after a hold, these are the end of the syllable that's held.
const punctuation = ascii_set(`,.;:!?")`)

// These would end a syllable or its line, and have no escape.
const unwritable = ascii_set("\t\n\u{c}\r")

const digits = ascii_set("0123456789")

// These are dropped with the verse number that they follow.
const after_verse_number = ascii_set(" \t\u{c}~")

// A `w:` line and any that continue it. `number` is the line of the song's text that it begins on.
pub data LyricLine { number: Int, text: Text }

// Whether this ends with a backslash that isn't itself escaped, and so goes on in the next `w:`
// line.
pub fn LyricLine.is_unfinished(self) -> Bool {
  last_other = @text.bytes.find_last_where(byte => byte != '\\') else -1
  (@text.size - 1 - last_other) % 2 == 1
}

pub fn LyricLine.continue_with(edit self, text: Str) {
  if @is_unfinished() { _ = @text.pop() }
  @text += " {text}"
}

pub fn LyricLine.words(self) -> Str {
  // **Verse numbers.** A line's words are all that follows its number, or all of it if it has none.
  claim are_words_of(
    result.bytes,
    if @is_unfinished() { @text.trim_suffix("\\").bytes } else { @text.bytes },
  )

  without_verse_number(if @is_unfinished() { @text.trim_suffix("\\") } else { @text })
}

pub spec fn LyricLine.times_written(self, word: Syllable) -> Int {
  syllables_written(parse_lyrics(@words())).count_of(word)
}

pub fn LyricLine.leave_over(self, syllables: [Syllable]) -> List<Leftover> {
  claim result.map(leftover => leftover.syllable) == syllables

  syllables.map(syllable => Leftover { syllable, line: @number })
}

// A verse number is one or two digits and a full stop, with no digit straight after it. Returns
// what follows the one that starts this line, or none if it has none.
fn strip_verse_number(line: Str) -> Str? {
  number = line.trim_start()
  stop = number.bytes.skip(0, digits)
  if stop is not 1 | 2 { return none }

  rest = try number[stop..].strip_prefix(".")
  if rest.get(0) is some(next) and next.is_digit() { return none }
  rest.trim_start_chars(after_verse_number)
}

fn without_verse_number(line: Str) -> Str {
  claim are_words_of(result.bytes, line.bytes)

  strip_verse_number(line) else line
}

// Whether `words` is all that follows the line's verse number and the spaces and tildes after it,
// or the whole line if it has no number.
spec fn are_words_of(words: [u8], line: [u8]) -> Bool {
  start = line.find_where(byte => not byte.is_space()) else line.size
  stop = if line.get(start + 1) == '.' { start + 1 } else { start + 2 }
  is_numbered = line.get(stop) == '.'
    and (every at in start..stop { line[at] is '0'..='9' })
    and line.get(stop + 1) is not some('0'..='9')
  if not is_numbered { return words == line }

  first = line.size - words.size
  stop < first
    and words == line[first..]
    and (every at in stop + 1..first { line[at] is ' ' | '\t' | '\u{c}' | '~' })
    and words.first() is not some(' ' | '\t' | '\u{c}' | '~')
}

// The reverse of `without_verse_number`. A line has one number at most, so words that begin like
// one are safe behind a real one.
pub fn with_verse_number_if_needed(words: Str, verse: Size) -> Text {
  if strip_verse_number(words) is none { words } else { "{verse + 1}.~{words}" }
}

// A line is made of words, and of spaces and signs that are one character each.
type Token = word | space | hyphen | underscore | star | bar

fn token_starting_with(first: u8) -> Token {
  match first {
    '-' => :hyphen
    '_' => :underscore
    '*' => :star
    '|' => :bar
    else => if first.is_space() { :space } else { :word }
  }
}

pub fn parse_lyrics(line: Str) -> List<Step> {
  // The line begins as if it came after a space.
  var parsed = Parsed {}, previous = Token.space, rest = line
  while rest.get(0) is some(first) {
    size = max(find_unescaped(rest, syllable_ends, lyric_marks), 1)
    token = token_starting_with(first)
    match token {
      :space => {}
      :bar => parsed.steps.push(:skip_to_next_bar)
      :underscore => parsed.steps.push(:sing(:hold))
      :star => parsed.steps.push(:sing(:wordless))
      :hyphen => {
        if edit parsed.latest_syllable() is some(syllable) { syllable.joins_next = true }

        // A hyphen after a space or another hyphen takes a note of its own.
        if previous is :space | :hyphen { parsed.steps.push(:sing(:hold)) }
      }
      :word => parsed.add_word(rest[..size], is_after_hold: previous is :underscore)
    }

    previous = token
    rest = rest[size..]
  }

  take parsed.steps
}

// A line's steps so far. A hyphen or some punctuation may still change its latest syllable.
type Parsed { steps: List<Step> = [], latest_syllable_at: Size? = none }
  where if latest_syllable_at is some(at) { at < steps.size }

fn Parsed.latest_syllable(self) -> edit Syllable? {
  at = try @latest_syllable_at
  if edit @steps[at] is :sing(:syllable(syllable)) { syllable } else { none }
}

fn Parsed.add_word(edit self, written: Str, is_after_hold: Bool) {
  ends_held_syllable = is_after_hold and written.bytes.all(byte => punctuation.has(byte))
  if ends_held_syllable and edit @latest_syllable() is some(syllable) {
    syllable.text += written
  } else {
    @steps.push(:sing(:syllable(Syllable { text: unescape(written, lyric_marks, '~') })))
    @latest_syllable_at = @steps.size - 1
  }
}

// The reverse of `parse_lyrics`. Returns none if a syllable can't be written.
pub fn lyrics_text(line: [Lyric]) -> Text? {
  var text = "", is_after_hyphen = false
  for lyric in line {
    if not text.is_empty() and not is_after_hyphen { text.push(' ') }
    match lyric {
      :syllable(syllable) => {
        if syllable.text.is_empty() or syllable.text.find_in(unwritable) is not none { return none }
        text += escape(syllable.text, lyric_marks, '~')
        if syllable.joins_next { text.push('-') }
        is_after_hyphen = syllable.joins_next
      }
      :hold => text += if is_after_hyphen { "-" } else { "_" }
      :wordless => {
        text.push('*')
        is_after_hyphen = false
      }
    }
  }

  text
}
