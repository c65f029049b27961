// Reads melodies and lyrics in a subset of ABC notation, says when each syllable is sung, and
// writes edited melodies back. This file has all that C can call.

pub module
