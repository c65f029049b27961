// What's wrong with a tune that can't be timed or written, usually because of an edit.

import ./tune { max_verses }

pub table TuneReason | message: Str {
  bad_tie            | "a tie has to join two notes of the same pitch"
  sung_rest          | "a syllable can't be sung on a rest"
  unknown_verse      | "there are lyrics for more verses than the tune has"
  too_large          | "a length or a time doesn't fit in a fraction of 64-bit numbers"
  bad_field          | "a title or a field has a line break, or a letter that isn't for information"
  bad_syllable       | "a syllable is empty, or has a tab or a line break"
  long_pickup        | "a pickup has to be shorter than a bar"
  too_many_bars      | "the tune has more bars than max_bars allows"
  failed_check       | "the text didn't read back the same, which is a bug in the library"
  too_many_verses    | "a tune can have at most {max_verses} verses"
}

// `note` is an index into the tune's notes, if the trouble is at one.
pub data TuneError { reason: TuneReason, note: Size? = none }

TuneError is Shown {
  fn text(self) -> Text {
    if @note is some(index) { "note {index + 1}: {@reason.message}" } else { @reason.message }
  }
}
