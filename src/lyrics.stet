// Reads and writes a line of lyrics, and pairs its syllables with the notes above it.

import ./escapes { escape, find_unescaped, lyric_marks, unescape }
import ./tune { Lyric, Syllable }

pub type Step = sing(Lyric) | skip_to_next_bar

const syllable_ends = ascii_set(" \t\u{c}-_*|")

// Straight after a hold, these are the end of the syllable that's held.
const punctuation = ascii_set(`,.;:!?")`)

// These would end a syllable or its line, and have no escape.
const unwritable = ascii_set("\t\n\u{c}\r")

const digits = ascii_set("0123456789")

// These are dropped with the verse number that they follow.
const after_verse_number = ascii_set(" \t\u{c}~")

// A verse number is one or two digits and a full stop, with no digit straight after it. Returns
// what follows the one that starts this line, or none if it has none.
fn strip_verse_number(line: Str) -> Str? {
  number = line.trim_start()
  stop = number.bytes.skip(0, digits)
  if stop is not 1 | 2 { return none }

  rest = try number[stop..].strip_prefix(".")
  if rest.get(0) is some(next) and next.is_digit() { return none }
  rest.trim_start_chars(after_verse_number)
}

pub fn without_verse_number(line: Str) -> Str {
  claim are_words_of(result.bytes, line.bytes)

  strip_verse_number(line) else line
}

// Whether `words` is all that follows the line's verse number and the spaces and tildes after it,
// or the whole line if it has no number.
pub spec fn are_words_of(words: [u8], line: [u8]) -> Bool {
  start = line.find_where(byte => not byte.is_space()) else line.size
  stop = if line.get(start + 1) == '.' { start + 1 } else { start + 2 }
  is_numbered = line.get(stop) == '.'
    and (every at in start..stop { line[at] is '0'..='9' })
    and line.get(stop + 1) is not some('0'..='9')
  if not is_numbered { return words == line }

  first = line.size - words.size
  stop < first
    and words == line[first..]
    and (every at in stop + 1..first { line[at] is ' ' | '\t' | '\u{c}' | '~' })
    and words.first() is not some(' ' | '\t' | '\u{c}' | '~')
}

// The reverse of `without_verse_number`. A line has one number at most, so words that begin like
// one are safe behind a real one.
pub fn with_verse_number_if_needed(words: Str, verse: Size) -> Text {
  if strip_verse_number(words) is none { words } else { "{verse + 1}.~{words}" }
}

pub fn parse_lyrics(line: Str) -> List<Step> {
  // The line begins as if it came after a space.
  var steps = List<Step>(), last_syllable: Size? = none, previous: u8 = ' ', rest = line
  while rest.get(0) is some(first) {
    size = max(find_unescaped(rest, syllable_ends, lyric_marks), 1)
    match first {
      _ if first.is_space() => {}
      '|' => steps.push(:skip_to_next_bar)
      '_' => steps.push(:sing(:hold))
      '*' => steps.push(:sing(:wordless))
      '-' => {
        if last_syllable is some(at) and edit steps[at] is :sing(:syllable(syllable)) {
          syllable.joins_next = true
        }

        // A hyphen after a space or another hyphen takes a note of its own.
        if previous.is_space() or previous == '-' { steps.push(:sing(:hold)) }
      }
      else => {
        written = rest[..size]
        if previous == '_'
            and written.bytes.all(byte => punctuation.has(byte))
            and last_syllable is some(at)
            and edit steps[at] is :sing(:syllable(syllable)) {
          syllable.text += written
        } else {
          last_syllable = steps.size
          steps.push(:sing(:syllable(Syllable { text: unescape(written, lyric_marks, '~') })))
        }
      }
    }

    previous = first
    rest = rest[size..]
  }

  steps
}

// The reverse of `parse_lyrics`. Returns none if a syllable can't be written.
pub fn lyrics_text(line: [Lyric]) -> Text? {
  var text = "", is_after_hyphen = false
  for lyric in line {
    if not text.is_empty() and not is_after_hyphen { text.push(' ') }
    match lyric {
      :syllable(syllable) => {
        if syllable.text.is_empty() or syllable.text.find_in(unwritable) is not none { return none }
        text += escape(syllable.text, lyric_marks, '~')
        if syllable.joins_next { text.push('-') }
        is_after_hyphen = syllable.joins_next
      }
      :hold => text += if is_after_hyphen { "-" } else { "_" }
      :wordless => {
        text.push('*')
        is_after_hyphen = false
      }
    }
  }

  text
}

// The music as lyrics see it. A note has its index in the tune, and rests are left out.
pub type Place = note(Size) | bar_line

pub data Alignment {
  // What's sung at each place, until the words run out.
  lyrics: List<Lyric>,
  leftovers: List<Syllable>,
}

pub spec fn syllables_in(lyrics: [Lyric]) -> [Syllable] {
  lyrics.filter_map(lyric => if lyric is :syllable(syllable) { some(syllable) } else { none })
}

pub spec fn syllables_written(steps: [Step]) -> [Syllable] {
  steps.filter_map(step => if step is :sing(:syllable(syllable)) { some(syllable) } else { none })
}

spec fn notes_in(places: [Place]) -> Int { places.count(place => place is :note(_)) }

spec fn are_paired_in_turn(lyrics: [Lyric], steps: [Step], places: [Place]) -> Bool {
  every at, lyric in lyrics {
    if places.get(at) is some(:note(_)) { steps.get(notes_in(places[..at])) == Step.sing(lyric) }
  }
}

pub fn align(steps: [Step], places: [Place]) -> Alignment {
  // **No lost words.** Each syllable is sung or left over, once and in order.
  claim syllables_in(result.lyrics) + result.leftovers == syllables_written(steps)

  // Only notes are sung, and nothing is left over until the last of them has been passed.
  claim result.lyrics.size <= places.size
  claim every at, lyric in result.lyrics { lyric is :wordless or places[at] is :note(_) }
  claim result.leftovers.is_empty() or result.lyrics.size == places.size

  // Unless the line skips to a bar, the first note gets its first lyric, the second its second, and
  // so on for as long as there are both.
  claim if not steps.has(:skip_to_next_bar) {
    are_paired_in_turn(result.lyrics, steps, places)
      and (result.lyrics.size == places.size
        or notes_in(places[..result.lyrics.size]) == steps.size)
  }

  var lyrics = List<Lyric>(), next = 0
  for at, place in places {
    invariant lyrics.size == at and next <= steps.size
    invariant if not steps.has(:skip_to_next_bar) {
      next == notes_in(places[..at]) and are_paired_in_turn(lyrics, steps, places)
    }

    step = steps.get(next) else break
    match (step, place) {
      (:sing(lyric), :note(_)) => {
        lyrics.push(lyric)
        next += 1
      }
      (:skip_to_next_bar, :bar_line) => {
        lyrics.push(:wordless)
        next += 1
      }
      (:sing(_), :bar_line) | (:skip_to_next_bar, :note(_)) => lyrics.push(:wordless)
    }
  }

  Alignment { lyrics, leftovers: steps[next..].filter_map(step => step.syllable()) }
}

// Puts two lines' lyrics on the same places. Each takes a syllable from either line, or failing
// that a hold. If both have a syllable, the second is left over.
pub fn merge(first: [Lyric], second: [Lyric]) -> Alignment {
  // **No lost words.**
  claim every word: Syllable {
    syllables_in(result.lyrics).count_of(word) + result.leftovers.count_of(word)
      == syllables_in(first).count_of(word) + syllables_in(second).count_of(word)
  }

  claim result.lyrics.size == max(first.size, second.size)
  claim every at, lyric in result.lyrics {
    match (first.get(at), second.get(at)) {
      (some(:syllable(syllable)), _) | (_, some(:syllable(syllable))) =>
        lyric == Lyric.syllable(syllable)
      (some(:hold), _) | (_, some(:hold)) => lyric is :hold
      else => lyric is :wordless
    }
  }

  var lyrics = List<Lyric>(), leftovers = List<Syllable>()
  for at in 0..max(first.size, second.size) {
    invariant every word: Syllable {
      syllables_in(lyrics).count_of(word) + leftovers.count_of(word)
        == syllables_in(first[..min(at, first.size)]).count_of(word)
          + syllables_in(second[..min(at, second.size)]).count_of(word)
    }

    one = first.get(at) else :wordless
    other = second.get(at) else :wordless
    lyrics.push(if one is :syllable(_) or other is :wordless { one } else { other })
    if one is :syllable(_) and other is :syllable(syllable) { leftovers.push(syllable) }
  }

  Alignment { lyrics, leftovers }
}

fn Step.syllable(self) -> Syllable? {
  if self is :sing(:syllable(syllable)) { syllable } else { none }
}
