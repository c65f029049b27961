# Notes

## Open questions
SPEC.md doesn't say which subset of ABC is meant. Where it's silent, the library follows ABC 2.1.

- **How much memory may saving a song take?** `max_bars` doesn't bound it: a 180-byte song in a contrived meter takes 4 GB to write within 100,000 bars, and one in 9/8 takes 400 MB. `hop` reports a failed allocation and doesn't abort, but sets no limit of its own, since none was given. On a system that kills a large program before `malloc` fails, rule 7 needs one, which would be the heap's `limit` in `print_tune`.
- **Is a chorus with one `w:` line sung in every verse?** Here it belongs to the first verse alone, since it can't be told from a line that later verses leave out.
- **Are repeats needed?** They're refused, since lyric lines under a repeat may be either verses or passes, and a wrong guess would put every later hop out of time.

## Rules that must always hold
1. **Exact time.** Lengths and times are exact fractions, so the animal never drifts from the music.
2. **Round trip.** A tune that's written and read again has every pitch, and every syllable start, that it had.
3. **Accidentals.** An accidental lasts through its bar, and no further.
4. **Ties.** A tied note keeps its pitch across the bar line.
5. **No lost words.** Every syllable is either sung on a note or reported as a leftover of its own verse.
6. **Full bars.** Every bar that's written is as long as its meter says. Only a pickup, the last bar, and the bar before a change of meter may be shorter.
7. **No crash on a bad song.** Songs can come from strangers, and none of ordinary file size can end the game. One that can't be read, or has over 32 verses, is refused with the place and the reason. The memory that reading and timing take grows only in step with the text's size.
8. **The end.** Nothing is played from after the end of a tune, and no music is dropped without a refusal.
9. **Kept fields.** A song that's read and then saved keeps its number, title, fields and tempo.

## Other rules
Reading:
- Times come from the notes' lengths alone. A bar that's too long or too short is accepted, and a short first bar in any meter is a pickup.
- Lyrics go with all the music since the last lyrics, so an introduction with no words needs an empty `w:` under it.
- A line's spare syllables don't run on into the next line's notes. A spare `_` or `*` isn't a leftover.
- `[|]` is ABC's invisible bar line, so it isn't a final one. A bar line after the end is accepted, and doesn't start the tune again.
- A rest of several bars, such as `Z2`, is one bar to a `|` in the lyrics.
- A `w:` line that ends with a backslash goes on in the next `w:` line, which then isn't another verse.
- Only ASCII spaces part syllables. A no-break space or another Unicode one is part of a syllable, or is one by itself.
- Each half of a tie takes a place in the lyrics, so `G2-|G2 A` is sung as `star _ how`. Without the `_`, "how" starts halfway through the G.
- A syllable lasts through a tie even with no `_`, and a `_` holds it across a rest.
- Verse numbers such as `1.~`, and accents spelled as `\'e` or `\~n`, stay in a syllable as they're written. So a plain tilde before a, i, n, o or u is read and written as `\u007e`.
- A title or a field has no spaces at its ends, even if it's continued from or onto an empty line. Any that the game puts there are lost in saving.
- In quoted words, `\"` doesn't close the quote.
- An accidental reaches every octave, so both notes of `^F f` are sharp. Printed music says otherwise, so tunes are written back in a way that means the same under either rule.
- A change of key cancels the bar's accidentals. A line break doesn't.
- A sharp that's tied into a bar doesn't apply to that bar's later notes.
- A tie between different pitches is refused, and isn't taken for a slur.
- A directive is skipped unless it's known to change pitches. Those are `transpose`, `octave`, `abc-include`, `propagate-accidentals` other than `pitch`, and MIDI's `transpose`, `rtranspose` and `nobarlines`.

Writing:
- Bar lines are laid out again from the meter and the pickup, so those after a wrong bar move. A tune with no meter gets only the final one.
- The text has `L:1/8` and four bars to a line, and pitches are spelled for the key, so `_A` in C major comes back as `^G`.
- A verse's leftovers move to its end, where they're still left over.
- A rest that's cut, as at a bar line, reads back as several rests.
