# Notes

## Rules that must always hold
1. **Exact time.** Lengths and times are exact fractions, so the animal never drifts from the music.
2. **Round trip.** A tune that's saved and read again has every pitch, syllable and time that it had, and its number, title, fields and tempo.
3. **Accidentals.** An accidental lasts through its bar, and no further.
4. **Ties.** A tied note keeps its pitch across the bar line.
5. **No lost words.** Every syllable is sung each time that its verse reaches it, or is reported as a leftover of that verse. A chorus belongs to every verse.
6. **Correct bars.** Every bar that's written is as long as its meter says. Only a pickup, the last bar, and the bar before a change of meter may be shorter. In a song whose bars add up, saving moves no downbeat that the text shows.
7. **No crash on a bad song.** Songs can come from strangers, and none of ordinary file size can end the game. One that can't be read, or has over 32 verses, is refused with the place and the reason. The memory that reading and timing take grows only in step with the text's size, and `hop` allows 256 MB for writing.
8. **The end.** Nothing is played from after the end of a tune, and no music is dropped without a refusal.
9. **As if written out.** A song with repeats or a chorus has exactly the pitches, syllables and times that it would have if written out in full.
10. **Verse numbers.** A verse number is never sung or left over, and never takes a note.

## Other rules
SPEC.md doesn't say which subset of ABC is meant. Where it's silent, the library follows ABC 2.1.

### Notes and bars
- Times come from the notes' lengths alone. A bar that's too long or too short is accepted.
- An `M:` field always starts a new bar, even inside a split one, and even if it only gives the same meter again.
- `||` and `[|` are double bar lines, and `| |` isn't. `[|]` is ABC's invisible bar line, so it's neither a double nor a final one.
- An accidental reaches every octave, so both notes of `^F f` are sharp. Printed music says otherwise, so tunes are written back in a way that means the same under either rule.
- A change of key cancels the bar's accidentals. A line break doesn't.
- A tie carries a sharp or a flat only to its own second note, and only when the tie is played. So the bar's later notes don't get it, and in `^F-|:F G:|` the F is sharp only the first time.
- A tie between different pitches is refused, and isn't taken for a slur. One that can't lead back into a repeat is refused at the sign that goes back.

### Repeats and the end
- `||:`, `||1` and `:||` are read as one of the known signs beside a bar line. `[|:`, `|:|`, `|:1`, `:|1` and a `|2` with no colon before it are refused.
- A double or final bar line after `|:`, or inside a first ending, doesn't change where the repeat goes back to.
- A second ending lasts until a `|:`, or a double or final bar line. A double one that counts as plain doesn't end it, so `C |1 D :|2 E || :|` is refused. Plain bar lines, fields and lyrics may come before its `[2`, but no note or rest.
- A repeat that would go back into a tuplet or a broken rhythm is refused at the double or final bar line there.
- A bar line after the end is accepted, and doesn't start the tune again.

### Lyrics
- Lyrics go with all the music since the last lyrics, so an introduction with no words needs an empty `w:` under it.
- A line's spare syllables don't run on into the next line's notes. A spare `_` or `*` isn't a leftover.
- A rest of several bars, such as `Z2`, is one bar to a `|` in the lyrics.
- A `w:` line that ends with a backslash goes on in the next `w:` line, which then isn't another verse. Lines that are continued in either way are joined with a space before anything else is read, so a verse number may be on the `+:` line after an empty `w:`.
- Only ASCII spaces part syllables. A no-break space or another Unicode one is part of a syllable, or is one by itself.
- Each half of a tie takes a place in the lyrics, so `G2-|G2 A` is sung as `star _ how`. Without the `_`, "how" starts halfway through the G.
- A syllable lasts through a tie even with no `_`, and a `_` holds it across a rest.
- Tabs and form feeds count as spaces around a verse number. A `~` before the digits makes them a word, and an escaped `\~` after the stop belongs to the first syllable.
- Accents spelled as `\'e` or `\~n` stay in a syllable as they're written. So a plain tilde before a, i, n, o or u is read and written as `\u007e`.
- A rest that's played twice doesn't make `w:` lines go in twos.
- A pair's leftovers are in the order that they're written, the first line's before the second's.
- Lines for verse 1 alone are a chorus even if there's no note above them, so every verse has their leftovers.
- A 33rd line of lyrics may turn out to be under a repeat. So if there's a mistake after it, and then a sign that closes a repeat, the song is refused for that mistake.

### Fields, directives and quoted words
- A title or a field has no spaces at its ends, even if it's continued from or onto an empty line. Any that the game puts there are lost in saving.
- A directive is skipped unless it's known to change pitches. Those are `transpose`, `octave`, `abc-include`, `propagate-accidentals` other than `pitch`, and MIDI's `transpose`, `rtranspose` and `nobarlines`.
- In quoted words, `\"` doesn't close the quote.

### Writing
- The text has `L:1/8` and four bars to a line.
- A line whose first syllable would be taken for a verse number gets its own verse's number in front. No other line is numbered.
- A rest that's cut, as at a bar line, reads back as several rests.
