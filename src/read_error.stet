// Why a song's text was refused, and where.

import scan { Position }
import ./tune { max_verses }

// ABC that the library doesn't follow is refused if skipping it would change a pitch or a time.
pub table ReadReason       | message: Str {
  not_utf8                 | "the text isn't UTF-8"
  missing_key              | "the header has to end with a key, such as K:C"
  second_tune              | "a text can only have one tune"
  bad_number               | "expected a tune's number, such as X:1"
  bad_key                  | "expected a key such as K:G, K:F#m or K:DMix, with at most 7 sharps or flats"
  bad_meter                | "expected a meter such as M:3/4, M:C or M:none"
  bad_unit                 | "expected a length such as L:1/8"
  bad_tempo                | "expected a tempo such as Q:1/4=120"
  bad_tie                  | "a tie has to join two notes of the same pitch"
  bad_broken_rhythm        | "a > or a < needs a note on each side"
  bad_tuplet               | "a tuplet needs a ratio and all of its notes, and can't be inside another"
  zero                     | "this number can't be 0"
  too_large                | "this length or time doesn't fit in a fraction of 64-bit numbers"
  pitch_out_of_range       | "this note is outside MIDI's range"
  rest_without_meter       | "a rest of whole bars needs a meter"
  missing_letter           | "an accidental needs a note after it"
  unclosed                 | "this isn't closed"
  unexpected_character     | "this character isn't understood here"
  unsupported_repeat       | "this kind of repeat isn't supported, so write it out"
  unsupported_chord        | "chords aren't supported"
  unsupported_grace_notes  | "grace notes aren't supported"
  unsupported_tempo_change | "the tempo can't change after the first note"
  unsupported_field        | "this field isn't supported here"
  too_many_verses          | "a tune can have at most {max_verses} verses"
  music_after_end          | "the tune has already ended"
  nested_repeat            | "a repeat can't start inside another"
  repeat_in_rhythm         | "a repeat or an ending can't start or end inside a tuplet or a broken rhythm"
  bad_ending               | "an ending has to be one of a pair, which are numbered 1 and 2 and have :| between them"
  repeat_of_second_ending  | "this would go back to a second ending, so the repeat needs a |:"
}

// Lines and columns count from 1, and a column is a character.
pub data ReadError { line: Int, column: Int, reason: ReadReason }

pub fn fault(at: Position, reason: ReadReason) -> ReadError {
  ReadError { line: at.line, column: at.column, reason }
}

// A mistake that's about a whole line is at its first column.
pub fn line_fault(line: Int, reason: ReadReason) -> ReadError {
  fault(Position { line, column: 1 }, reason)
}

ReadError is Shown {
  fn text(self) -> Text { "line {@line}, column {@column}: {@reason.message}" }
}
