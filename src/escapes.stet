// Backslashes, which let text have characters that would otherwise mean something. A backslash
// before any other character is kept, so a spelling such as caf\'e passes through unchanged.

import scan { Scanner }

// What a backslash escapes in a field such as a title.
pub const field_marks = ascii_set("%\\")

// What it escapes in lyrics.
pub const lyric_marks = ascii_set("%\\-_*|~")

// Returns the position of the first of `stops` that isn't escaped, or the size of the text.
pub fn find_unescaped(text: Str, stops: AsciiSet, marks: AsciiSet) -> Size {
  var is_escaped = false
  for at, byte in text.bytes {
    if stops.has(byte) and not (is_escaped and marks.has(byte)) { return at }
    is_escaped = byte == '\\' and not is_escaped
  }

  text.size
}

pub fn without_comment(line: Str) -> Str { line[..find_unescaped(line, "%", field_marks)] }

// Moves from just after an opening quote to just after the next one that isn't escaped. Returns
// false if there's none.
pub fn skip_quoted(edit line: Scanner) -> Bool {
  while line.next() is some(char) {
    if char == '"' { return true }
    if char == '\\' { _ = line.next() }
  }

  false
}

// Removes the backslash from each escaped mark. If `space` isn't escaped, it stands for a space.
pub fn unescape(written: Str, marks: AsciiSet, space: Char = ' ') -> Text {
  var text = "", is_escaped = false
  for char in written.chars {
    if is_escaped and is_mark(char, marks) { _ = text.pop() }
    text.push_char(if char == space and not is_escaped { ' ' } else { char })
    is_escaped = char == '\\' and not is_escaped
  }

  text
}

// The reverse of `unescape`. A backslash is only doubled where it could be taken for an escape.
pub fn escape(text: Str, marks: AsciiSet, space: Char = ' ') -> Text {
  chars = text.char_list()
  var written = ""
  for at, char in chars {
    next = chars.get(at + 1) else ' '
    is_plain_backslash = char == '\\' and next != ' ' and not is_mark(next, marks)
    if is_mark(char, marks) and not is_plain_backslash { written.push('\\') }
    written.push_char(if char == ' ' { space } else { char })
  }

  written
}

fn is_mark(char: Char, marks: AsciiSet) -> Bool {
  u8.of(Int(char)) is some(byte) and marks.has(byte)
}
