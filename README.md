# Singalong Tune Text

A library for C that reads melodies and lyrics in a subset of ABC notation, says exactly when each syllable is sung, and writes edited melodies back.
