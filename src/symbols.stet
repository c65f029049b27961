// Splits a line of music into notes, rests and the marks between them.

import scan { Scanner }
import ./escapes { skip_quoted }
import ./fraction { Fraction, Length, Positive }
import ./pitch { Alteration, Letter, Octave, Spelling }
import ./read_error { ReadReason }

pub type Symbol =
  | note(Spelling, Length)  // A note's or a rest's length is a multiple of the L field.
  | rest(Length)
  | rest_for_bars(Positive)
  | bar_line(BarLine)
  | tie
  | broken_rhythm(Length, Length)  // These multiply the notes before and after it.
  | tuplet(Tuplet)
  | field(u8, Text)
  | ornament  // This is anything that changes no pitch or time, even a space.

pub fn Symbol.is_note_or_rest(self) -> Bool { self is :note(_, _) | :rest(_) | :rest_for_bars(_) }

pub type BarLine =
  | ordinary                      // This is "|", or the invisible "[|]".
  | double                        // "||" or "[|"
  | final                         // "|]"
  | repeat_start                  // "|:"
  | repeat_end                    // ":|"
  | repeat_end_and_start          // "::", ":|:" or ":||:"
  | final_repeat_end              // ":|]"
  | first_ending                  // "[1" or "|1"
  | second_ending                 // "[2"
  | repeat_end_and_second_ending  // ":|2"

// An ending's number counts as one too.
pub fn BarLine.is_repeat_sign(self) -> Bool { self is not :ordinary | :double | :final }

pub fn BarLine.closes_repeat(self) -> Bool {
  self is :repeat_end | :repeat_end_and_start | :final_repeat_end | :repeat_end_and_second_ending
}

// `notes` are played `in_time_of` some other number, and that applies to the next `count`.
pub data Tuplet { notes: Positive, in_time_of: Positive?, count: Positive }

const digits = ascii_set("0123456789")

// Spacing, marks for line breaks, the end of a slur, and decorations of one character.
const short_ornaments = ascii_set(" \t`y\\$).~HLMOPSTuv")

// Old files use ! as a line break. Stopping at these keeps the notes between two from being
// skipped.
const decoration_ends = ascii_set("! \t|[]:")

// Reads one symbol, or returns none at the end of the line.
pub fn next_symbol(edit line: Scanner) -> Symbol? fails ReadReason {
  first = try line.peek_byte()
  if first is '^' | '_' | '=' | 'A'..='G' | 'a'..='g' {
    spelling = read_spelling(edit line)
    return :note(spelling, read_length(edit line))
  }

  _ = line.next()
  match first {
    'z' | 'x' => :rest(read_length(edit line))
    'Z' | 'X' => :rest_for_bars(read_number(edit line) else 1)
    '-' => :tie
    '|' => :bar_line(finish_bar_line(edit line))
    ':' => :bar_line(finish_repeat_end(edit line))
    '[' => finish_bracket(edit line)
    '(' => finish_parenthesis(edit line)
    '>' => finish_broken_rhythm(edit line, ">")
    '<' => finish_broken_rhythm(edit line, "<")
    '"' => finish_annotation(edit line)
    '!' => finish_decoration(edit line)
    '{' => fail :unsupported_grace_notes
    else => if short_ornaments.has(first) { :ornament } else { fail :unexpected_character }
  }
}

fn read_spelling(edit line: Scanner) -> Spelling fails ReadReason {
  accidental = read_accidental(edit line)
  symbol = line.peek_byte() else fail :missing_letter
  letter =
    Letter.all.first_where(each => each.symbol == symbol.upper_ascii()) else fail :missing_letter
  _ = line.next()

  marks = line.eat_while(ascii_set(",'"))
  octave = (if symbol == letter.symbol { 0 } else { 1 }) + marks.count("'") - marks.count(",")
  Spelling { letter, octave: Octave.of(octave) else fail :pitch_out_of_range, accidental }
}

fn read_accidental(edit line: Scanner) -> Alteration? {
  if line.eat("^") {
    return if line.eat("^") { 2 } else { 1 }
  }

  if line.eat("_") {
    return if line.eat("_") { -2 } else { -1 }
  }

  if line.eat("=") { 0 } else { none }
}

// Reads a length such as "3", "3/2", "/4" or "", in which a lone slash is a half.
fn read_length(edit line: Scanner) -> Length fails ReadReason {
  var length: Length = Fraction(read_number(edit line) else 1, 1)
  while line.eat("/") {
    length = length.times(Fraction(1, read_number(edit line) else 2)) else fail :too_large
  }

  length
}

fn read_number(edit line: Scanner) -> Positive? fails ReadReason {
  written = line.eat_while(digits)
  if written.is_empty() { return none }
  number = written.to_int() else fail :too_large
  if number < 1 { fail :zero }
  number
}

// Each of the functions below is called after its symbol's first character.

fn finish_bar_line(edit line: Scanner) -> BarLine fails ReadReason {
  if line.eat("]") { return :final }
  if line.eat(":") { return whole_sign(line, :repeat_start) }

  // A second stroke is left to be read, since it may begin "|]", "|:" or "|1".
  if line.peek_byte() is some('|') { return :double }
  match read_ending_number(edit line) {
    "" => :ordinary
    "1" => :first_ending
    else => fail :bad_ending
  }
}

fn finish_repeat_end(edit line: Scanner) -> BarLine fails ReadReason {
  if line.eat(":") or line.eat("|:") or line.eat("||:") {
    return whole_sign(line, :repeat_end_and_start)
  }

  if not line.eat("|") { fail :unsupported_repeat }
  if line.eat("]") { return :final_repeat_end }
  match read_ending_number(edit line) {
    "" => :repeat_end
    "2" => :repeat_end_and_second_ending
    else => fail :bad_ending
  }
}

// Returns the digits that come next, if any. An ending with several numbers, such as "1,3" or
// "1-3", is refused.
fn read_ending_number(edit line: Scanner) -> Str fails ReadReason {
  number = line.eat_while(digits)
  if not number.is_empty() and line.rest.bytes is [',', ..] | ['-', '0'..='9', ..] {
    fail :bad_ending
  }

  number
}

// A longer sign, such as "::|" or "|::", means something else, and mustn't be read in two parts.
fn whole_sign(line: Scanner, sign: BarLine) -> BarLine fails ReadReason {
  if line.peek_byte() is some(':' | '|' | '0'..='9') { fail :unsupported_repeat }
  sign
}

fn finish_bracket(edit line: Scanner) -> Symbol fails ReadReason {
  if line.eat("|]") { return :bar_line(:ordinary) }  // "[|]" is an invisible bar line.
  if line.eat("|") {
    if line.peek_byte() is some(':' | '0'..='9') { fail :unsupported_repeat }
    return :bar_line(:double)
  }

  match read_ending_number(edit line) {
    "" => {}
    "1" => return :bar_line(:first_ending)
    "2" => return :bar_line(:second_ending)
    else => fail :bad_ending
  }

  (letter, value) = split_field(line.eat_until(']')) else fail :unsupported_chord
  field = Symbol.field(letter, value)
  if not line.eat("]") { fail :unclosed }
  field
}

// Splits a field such as "K: G" into its letter and its value.
pub fn split_field(text: Str) -> (u8, Str)? {
  [letter, ':', ..] = text.bytes else return none

  // "G:|" is a note before a repeat sign, and "x:|" is a rest before one.
  if letter.upper_ascii() is 'A'..='G' | 'X' | 'Z' and text.get(2) is some('|' | ':') {
    return none
  }

  if letter.is_letter() or letter == '+' { (letter, text[2..].trim()) } else { none }
}

// This is a tuplet, such as "(3" or "(3:2:4", or else the start of a slur.
fn finish_parenthesis(edit line: Scanner) -> Symbol fails ReadReason {
  notes = read_number(edit line) else return :ornament
  in_time_of = if line.eat(":") { read_number(edit line) } else { none }
  count = if line.eat(":") { read_number(edit line) } else { none }
  :tuplet(Tuplet { notes, in_time_of, count: count else notes })
}

// Each arrow, up to three, halves the note that it points at. The other note gains that time.
fn finish_broken_rhythm(edit line: Scanner, arrow: Str) -> Symbol {
  parts = if not line.eat(arrow) { 2 } else if not line.eat(arrow) { 4 } else { 8 }
  long = Fraction(2 * parts - 1, parts)
  short = Fraction(1, parts)
  if arrow == ">" { :broken_rhythm(long, short) } else { :broken_rhythm(short, long) }
}

fn finish_annotation(edit line: Scanner) -> Symbol fails ReadReason {
  start = line.offset()
  if not skip_quoted(edit line) { fail :unclosed }

  if words_name_a_jump(line.text_since(start)) { fail :unsupported_repeat }
  :ornament
}

fn finish_decoration(edit line: Scanner) -> Symbol fails ReadReason {
  name = line.eat_until_one_of(decoration_ends)
  if decoration_is_a_jump(name) { fail :unsupported_repeat }
  if not line.eat("!") { fail :unclosed }
  :ornament
}

// A jump can be asked for in two ways, and their lists of names differ on purpose. Quoted words are
// written for people, so a name may be anywhere in them, in capitals or not. A decoration is one of
// ABC's own names, such as !D.C.alfine! or !dacoda!, which has fixed capitals and no spaces.

const jumps_in_words: List<Text> = ["d.c.", "d.s.", "da capo", "dal segno"]

fn words_name_a_jump(quoted: Str) -> Bool {
  words = quoted.lower_ascii()
  jumps_in_words.any(name => words.contains(name))
}

fn decoration_is_a_jump(name: Str) -> Bool {
  name.starts_with("D.C.") or name.starts_with("D.S.") or name is "dacapo" | "dacoda"
}
