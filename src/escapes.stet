// Backslashes, which let text have characters that would otherwise mean something. A backslash
// before any other character is kept, so a spelling such as caf\'e passes through unchanged.

import scan { Scanner }

// What a backslash escapes in a field such as a title.
pub const field_marks = ascii_set("%\\")

// What it escapes in lyrics.
pub const lyric_marks = ascii_set("%\\-_*|~")

// ABC spells ñ as \~n, so a plain tilde before such a letter has to be escaped by its code.
const tilde_code = "u007e"

// Returns the position of the first of `stops` that isn't escaped, or the size of the text.
pub fn find_unescaped(text: Str, stops: AsciiSet, marks: AsciiSet) -> Size {
  var is_escaped = false
  for at, byte in text.bytes {
    if stops.has(byte) and not (is_escaped and marks.has(byte)) { return at }
    is_escaped = byte == '\\' and not is_escaped
  }

  text.size
}

pub fn without_comment(line: Str) -> Str { line[..find_unescaped(line, "%", field_marks)] }

// Moves from just after an opening quote to just after the next one that isn't escaped. Returns
// false if there's none.
pub fn skip_quoted(edit line: Scanner) -> Bool {
  while line.next() is some(char) {
    if char == '"' { return true }
    if char == '\\' { _ = line.next() }
  }

  false
}

// Removes the backslash from each escaped mark. If `space` isn't escaped, it stands for a space.
pub fn unescape(written: Str, marks: AsciiSet, space: Char = ' ') -> Text {
  var text = "", line = scan.new(written)
  while line.next() is some(char) {
    if char != '\\' {
      text.push_char(if char == space { ' ' } else { char })
    } else if eat_tilde_of_accent(edit line) {
      text += `\~`
    } else {
      text.push_char(eat_escaped(edit line, marks) else '\\')
    }
  }

  text
}

// The reverse of `unescape`. A backslash is only doubled where it could be taken for an escape.
pub fn escape(text: Str, marks: AsciiSet, space: Char = ' ') -> Text {
  var written = "", line = scan.new(text)
  while line.next() is some(char) {
    written += match char {
      '\\' => if eat_tilde_of_accent(edit line) {
        `\~`
      } else if could_be_escaped(line.rest, marks) {
        `\\`
      } else {
        `\`
      }
      '~' if marks.has('~') and can_have_tilde(line.rest) => "\\{tilde_code}"
      ' ' => "{space}"
      _ if is_mark(char, marks) => "\\{char}"
      else => "{char}"
    }
  }

  written
}

// Reads the mark that follows a backslash, if one does.
fn eat_escaped(edit line: Scanner, marks: AsciiSet) -> Char? {
  if marks.has('~') and line.eat(tilde_code) { return '~' }
  if is_mark(try line.peek(), marks) { line.next() } else { none }
}

// A space or the end of the text may be written as a mark, or have one after it.
fn could_be_escaped(rest: Str, marks: AsciiSet) -> Bool {
  var line = scan.new(rest)
  rest.is_empty() or rest.starts_with(" ") or eat_escaped(edit line, marks) is not none
}

fn eat_tilde_of_accent(edit line: Scanner) -> Bool {
  line.rest.strip_prefix("~") is some(rest) and can_have_tilde(rest) and line.eat("~")
}

fn can_have_tilde(rest: Str) -> Bool { rest.get(0) is some(letter) and "AaIiNnOoUu".has(letter) }

fn is_mark(char: Char, marks: AsciiSet) -> Bool {
  u8.of(Int(char)) is some(byte) and marks.has(byte)
}
