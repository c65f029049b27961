// Reads melodies and lyrics in a subset of ABC notation, says when each syllable is sung, and
// writes edited melodies back. This file has all that C can call.

import ./src/read_error { ReadError }
import ./src/reader
import ./src/tune { Tune }

// Reads one tune from the bytes of a song file.
export fn read_tune(text: [u8]) -> Tune fails ReadError { reader.read_tune(text) }

// Returns a sentence such as "line 4, column 9: chords aren't supported".
export fn read_error_message(error: ReadError) -> Text { "{error}" }
