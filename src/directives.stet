// Directives, which are lines that begin with %%, or I fields. Most are only about printing.

import ./escapes { without_comment }
import ./read_error { ReadError, line_fault }

// Returns what follows a line's %%, or none if it isn't a directive.
pub fn directive_in(line: Str) -> Str? { without_comment(try line.trim_start().strip_prefix("%%")) }

// The lines from %%begintext to %%endtext are only for printing, whatever they look like. `start`
// is the line that began the block, until it ends.
pub type TextBlock { start: Int? = none }

pub fn TextBlock.new() -> TextBlock { TextBlock {} }

pub fn TextBlock.is_open(self) -> Bool { @start is not none }

pub fn TextBlock.follow(edit self, directive: Str, number: Int) fails ReadError {
  match directive.words().list() {
    ["begintext", ..] => {
      @check_closed()
      @start = number
    }
    ["endtext", ..] => @start = none
    else => {}
  }
}

// A block with no end would hide the music after it.
pub fn TextBlock.check_closed(self) fails ReadError {
  if @start is some(line) { fail line_fault(line, :unclosed) }
}

// Whether skipping this directive would give wrong notes.
pub fn changes_pitches(directive: Str) -> Bool {
  words = directive.split_in(ascii_set(" \t=")).filter(word => not word.is_empty())
  match words {
    ["propagate-accidentals", "pitch", ..] => false
    ["propagate-accidentals" | "transpose" | "octave", ..] => true
    ["abc-include", ..] => true  // The other file may have any fields.
    // One line may have several commands. With `nobarlines`, an accidental is for one note only.
    ["MIDI", ..] => words.any(word => word is "transpose" | "rtranspose" | "nobarlines")
    else => false
  }
}
