# Singalong Tune Text

A library for C that reads melodies and lyrics in a subset of ABC notation, says exactly when each syllable is sung, and writes edited melodies back.

It was made for a toddler's game in which an animal hops on each syllable. The game keeps the sound, the animation and the files. The library is given bytes and returns data.

## Try it
```sh
stet release singalong.stet --lib c -o out
cc -O2 -iquote out hosts/c/hop.c out/singalong_rt.c out/libsingalong.a -pthread -o out/hop
out/hop songs/bunny.abc      # prints each verse's hops and leftover syllables
out/hop songs/bunny.abc 2    # writes the song two semitones higher
```
The song begins `G | c G ^F- | F F E |`, over `w:The bun-ny hops_ up and`. Its hops begin:
```text
Verse 1
     0 ms   0/1   pitch 67  The
   600 ms   1/4   pitch 72  bun-
  1200 ms   1/2   pitch 67  ny
  1800 ms   3/4   pitch 66  hops
  3000 ms   5/4   pitch 65  up
```

## Calling it
Include `singalong.h`, which the build writes with all the types and their comments, and link as above. Pitches are MIDI numbers. Lengths and times are fractions of a whole note.

| Function | What it does |
|-|-|
| `singalong_read_tune` | Reads UTF-8 text into a `Tune`, or gives the line, the column and the reason why it can't |
| `singalong_timeline_of` | Returns the tones to play, and each verse's timed syllables (`cues`) and `leftovers` |
| `singalong_ticks` | Turns a time into milliseconds or samples, at the tune's tempo or the game's |
| `singalong_write_tune` | Writes a `Tune` as ABC, working out its bar lines, ties and accidentals |
| `singalong_read_error_message`, `singalong_tune_error_message` | Put a failure into words |

```c
#include "singalong.h"
#include <stdio.h>

int main(void) {
  const uint8_t song[] = "T:Hop\nM:2/4\nL:1/4\nK:C\nC ^F | F\nw:up we go\n";
  singalong_TuneOrReadError tune = singalong_read_tune((singalong_Bytes){song, sizeof song - 1});
  if (tune.kind != singalong_TuneOrReadError_ok) return 1;

  tune.ok.notes.data[1].length = (singalong_Fraction){1, 2};  // Now it crosses the bar line.
  singalong_TextOrTuneError text = singalong_write_tune(&tune.ok, 1000);  // At most 1000 bars.
  singalong_drop_Tune(&tune.ok);
  if (text.kind != singalong_TextOrTuneError_ok) return 1;

  // After the header, this prints "C2 ^F2- | F2 =F2 |]" and "w:up we _ go".
  fwrite(text.ok.data, 1, text.ok.size, stdout);
  singalong_drop_Text(&text.ok);
}
```
- A `Tune` is plain data, so change its numbers in place. To add or remove notes or words, point a copy of the struct at an array of your own, with a `capacity` of 0, as `test_inserting_a_note` does in hosts/c/tests.c.
- Free each `Tune`, `Timeline` and `Text` that the library returns with its `singalong_drop_` function. Text has no zero byte after it.
- An edit that makes no musical sense, such as a syllable on a rest, is returned as a `TuneError`. **A value that the header rules out aborts the program,** unless the call is inside `singalong_TRY`. Examples are a pitch of 128, a length of 0, and a syllable that isn't UTF-8. `singalong_read_tune` may be given any bytes.

## The ABC that it reads
| | |
|-|-|
| Fields | `K:` with modes, which ends the header; `M:`, `L:`, `Q:1/4=120`, `X:`, `T:`, and information such as `C:`. The key, meter and unit may change later, on a line or as `[K:G]` |
| Notes | `C c c' C,`, accidentals `^ ^^ _ __ =`, lengths `C2 C/ C3/2`, and rests `z x Z2` |
| Rhythm | Ties `C-C`, broken rhythm `C>D`, tuplets `(3` and `(3:2:2`, and single, double and final bar lines |
| Lyrics | A `w:` line for each verse, under the music. `-` parts syllables, `_` holds one, `*` skips a note, `\|` skips to the next bar, `~` is a space, and a backslash escapes any of those. `+:` continues a line |
| Skipped | Comments, chord names, slurs, decorations, part labels and printing directives. **These aren't written back** |
| Refused | Repeats, chords, grace notes, voices, changes of tempo, transposing clefs, and a second tune in one text |

NOTES.md has the choices that were made where ABC can be read in more than one way.

## What's proved, checked and tested
**Proved** for every input:
- Adding, subtracting and multiplying fractions never rounds, and each note starts exactly when the one before it ends. A time in ticks is less than one tick early. Any of these may be refused if the numbers don't fit in 64 bits.
- Each key signature has the right sharps or flats. An accidental changes only its own letter, lasts past other notes and rests, and is gone after a bar line. A note that a tie leads to keeps its pitch in any bar or key, if it has the same letter and octave and no accidental of its own. Finding the notes, ties and bar lines in the text, and passing each note through these rules into the tune, are only tested.
- When a line's syllables are paired with notes, each is sung or left over, once and in order, and none is left over until the last note has been passed. Each syllable on a note gets one cue, with that note's pitch and start. Splitting the line, storing each syllable with its note and verse, finding where a cue ends, and putting the tones and verses into a timeline are only tested.
- The letter, octave and accidental that are chosen for a note mean its pitch, in any key and after any other accidentals. One cut at a bar line keeps the note's length, and exactly fills the room that was left. Keeping count of that room from bar to bar, and turning it all into text, are only tested.
- No song can overflow a number or put an index out of range, apart from a count of notes that memory limits, and seven assertions about the library's own lists, which are checked at run time.

**Checked on every call:** `singalong_write_tune` reads its text back, and fails unless it has the same tones, cues and leftovers.

**Tested:** that generated tunes pass that check; that a second, plain reader finds full bars and the same pitches in them; that damaged text never causes a crash; and the calls from C, up to a song of 200,000 notes (test/hosts.sh). It hasn't been compared with another ABC program.
