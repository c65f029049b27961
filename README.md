# Singalong Tune Text

A library for C that reads melodies and lyrics in a subset of ABC notation, says exactly when each syllable is sung, and writes edited melodies back.

It was made for a toddler's game in which an animal hops on each syllable. The game keeps the sound, the animation and the files. The library is given bytes and returns data.

## Try it
```sh
stet release singalong.stet --lib c -o out
cc -O2 -iquote out hosts/c/hop.c out/singalong_rt.c out/libsingalong.a -pthread -o out/hop
out/hop songs/bunny.abc      # prints each verse's hops and leftover syllables
out/hop songs/bunny.abc 2    # writes the song two semitones higher
out/hop songs/frog.abc 0     # writes out a song's repeat, endings and chorus
```
The first song begins `G | c G ^F- | F F E |`, over `w:The bun-ny hops_ up and`. Its hops begin:
```text
Verse 1
     0 ms   0/1   pitch 67  The
   600 ms   1/4   pitch 72  bun-
  1200 ms   1/2   pitch 67  ny
  1800 ms   3/4   pitch 66  hops
  3000 ms   5/4   pitch 65  up
```

## Calling it
Include `singalong.h`, which the build writes with all the types and their comments, and link as above. Pitches are MIDI numbers. Lengths and times are fractions of a whole note.

| Function | What it does |
|-|-|
| `singalong_read_tune` | Reads UTF-8 text into a `Tune`, or gives the line, the column and the reason why it can't |
| `singalong_timeline_of` | Returns the tones to play, and each verse's timed syllables (`cues`) and `leftovers` |
| `singalong_ticks` | Turns a time into milliseconds or samples, at the tune's tempo or the game's |
| `singalong_write_tune` | Writes a `Tune` as ABC, working out its bar lines, ties and accidentals |
| `singalong_read_error_message`, `singalong_tune_error_message` | Put a failure into words |

```c
#include "singalong.h"
#include <stdio.h>

int main(void) {
  const uint8_t song[] = "T:Hop\nM:2/4\nL:1/4\nK:C\nC ^F | F\nw:up we go\n";
  singalong_TuneOrReadError tune = singalong_read_tune((singalong_Bytes){song, sizeof song - 1});
  if (tune.kind != singalong_TuneOrReadError_ok) return 1;

  tune.ok.notes.data[1].length = (singalong_Fraction){1, 2};  // Now it crosses the bar line.
  singalong_TextOrTuneError text = singalong_write_tune(&tune.ok, 1000);  // At most 1000 bars.
  singalong_drop_Tune(&tune.ok);
  if (text.kind != singalong_TextOrTuneError_ok) return 1;

  // After the header, this prints "C2 ^F2- | F2 =F2 |]" and "w:up we _ go".
  fwrite(text.ok.data, 1, text.ok.size, stdout);
  singalong_drop_Text(&text.ok);
}
```
- A `Tune` has the song as it's played. Each time through a repeat has its own notes, and each verse its own copy of a chorus, so editing one changes no other. Saving writes it all out, with no repeat signs.
- A `Tune` is plain data, so change its numbers in place. To add or remove notes or words, point a copy of the struct at an array of your own, with a `capacity` of 0, as `test_inserting_a_note` does in hosts/c/tests.c.
- Free each `Tune`, `Timeline` and `Text` that the library returns with its `singalong_drop_` function. Text has no zero byte after it.
- An edit that makes no musical sense, such as a syllable on a rest, is returned as a `TuneError`. **A value that the header rules out aborts the program,** unless the call is inside `singalong_TRY`. Examples are a pitch of 128, a length of 0, and a syllable that isn't UTF-8. `singalong_read_tune` may be given any bytes.

## Songs from strangers
A tune has at most 32 verses, and any number of notes. One that the game builds with more verses can be timed, but not written. The memory that reading and timing take grows only in step with the text, so **check a file's size before you read it,** and allow 7,000 bytes for each of its bytes. The most that was measured at any size is 5,800 for each. For a 64 KB song it's 325 MB, with a chorus of 21,800 syllables that's sung twice in each of 32 verses. With no repeat or chorus it's 94 MB.

**Writing can take far more,** since a long note is written as many tied ones, with every verse under each. Under `hop`'s limit of 100,000 bars, a rest with 32 verses takes about 110 MB and a sung note about 240 MB, but a 180-byte song in a contrived meter would take 4 GB. So write a stranger's song inside `singalong_TRY`, on a heap that has a `limit`, and running out of memory only stops that call. `print_tune` in hosts/c/hop.c allows 256 MB, and beyond that reports a lack of memory.

## The ABC that it reads
| | |
|-|-|
| Fields | `K:` with modes, which ends the header; `M:`, `L:`, `Q:1/4=120`, `X:`, `T:`, and information such as `C:`. The key, meter and unit may change later, on a line or as `[K:G]` |
| Notes | `C c c' C,`, accidentals `^ ^^ _ __ =`, lengths `C2 C/ C3/2`, and rests `z x Z2` |
| Rhythm | Ties `C-C`, broken rhythm `C>D`, tuplets `(3` and `(3:2:2`, and single, double and final bar lines |
| Repeats | `\|:` and `:\|`, `::`, `:\|:`, `:\|\|:` and `:\|]`, and the endings `[1` or `\|1` and `[2` or `:\|2` |
| Lyrics | A `w:` line for each verse, under the music. `-` parts syllables, `_` holds one, `*` skips a note, `\|` skips to the next bar, `~` is a space, and a backslash escapes any of those. `+:` continues a line. A hyphen after a space or another hyphen takes a note, but one straight after `\|` doesn't. A verse number, as in `w:1.~This old man`, isn't sung |
| Skipped | Comments, chord names and other quoted words, slurs, decorations, part labels, printing directives and `%%begintext` blocks. **These aren't written back** |
| Refused | Other repeats, such as `::\|`, `[3`, `!D.C.!` and `"^D.C."`, chords, grace notes, voices, changes of tempo, transposing clefs and directives, included files, a 33rd verse, music after the end, and an `X:` that starts a second tune |

**A tune is over at a blank line, if the last note, rest or bar line before it is `|]` or `:|]`.** A note or a rest after that is refused, as is a sign that would repeat one, while lyrics, fields and comments are still read. A blank line has only spaces and tabs, and isn't in a block of text. **A tune without `|]` doesn't get this protection:** prose under it that looks like music, as `Baa, baa` does, is played, and so is a second tune with no `X:`.

### Repeats
Music from `|:` to `:|` is played twice. With no `|:`, a repeat goes back to the latest `:|`, double or final bar line, or else to the start. A double bar line counts as a plain one if there's no note or rest between it and the first ending or the closing sign, so `C D ||1 E F :|2 G A |]` plays `C D` twice. A first ending runs to the `:|` and is skipped the second time, and the second ending follows straight away. All these signs are bar lines.

Each note is read in the key, meter and unit in force where it's written. A tie joins notes that are played in turn, so one before a first ending leads into both endings.

These are refused, at the sign at fault: a `|:` inside a repeat or never closed, an ending without its partner or with another number, a repeat that would go back to a second ending, and a sign inside a tuplet or a broken rhythm.

Jumps aren't played, so they have to be written out. Quoted words in the music are refused, at their opening quote, if they contain "D.C.", "D.S.", "da capo" or "dal segno", in capitals or not. **A jump that's spelled in another way, such as `"DC al Fine"`, is skipped** like any other quoted words, and the song is played straight through.

### Pickups
A short first bar, in the tune or after a change of meter, is a pickup. **A bar that's split by repeat signs, or by double or final bar lines, is one bar, as it's played.** So in 4/4, `C E G |: G | c4 | c3 :|` has no pickup, `G |: A | c4 | c2 G :|` has one of two beats, and `G |: c4 :|` one of one beat. A plain `|` always ends a bar, unless it's beside one of those signs.

The library takes the pickup that makes the bars add up, as far as the meter's first plain bar line. **If several would, it takes the one that puts a downbeat latest,** counting the end of the meter as one if its last bar is full. So `G || c3 |]` is one full bar. To make the G a pickup, write `G | c3 |]`.

### Punctuation after a hold
A syllable that comes straight after `_`, and has only the marks `, . ; : ! ? " )`, takes no note. It's added to the line's latest syllable, so `star_, how` sings "star," and then "how". After a space, or with no earlier syllable in its line, it's a syllable like any other.

### Verse numbers
**A verse number is never sung or left over, and takes no note.** It's one or two digits and a full stop at the start of a `w:` line, after any spaces, with no digit straight after the stop. It's dropped with any spaces and `~` signs that follow it, so a line with only a number is an empty line.

A line has one at most, even if it's continued by `+:` or a backslash. Other digits are words, such as `1,`, `10`, `1.5` and `100.` at the start of a line, and any number later in it. Titles, `W:` lines and other fields keep their numbers.

No line needs a number, and its value doesn't matter, since verses go by the order of the lines. The game isn't given the numbers, and saving doesn't put them back. To sing "3." at the start of a line, put a verse number before it, as in `w:1.~3. Go`. Saving does that where it's needed.

### Words under a repeat
Words are paired with notes as they're written. **If any note that they go with is played twice or is in a first ending, `w:` lines go in twos:** verse 1's first and second time, then verse 2's, and so on, up to 64 lines. A last line with no partner serves both times, and its leftovers count once. Under a pair, a note that's played only once takes a syllable from either line, or failing that a hold. If both give it a syllable, the second line's is left over.

The text can't show whether two lines mean two verses or two times through, so **two lines under a repeat are always one verse.** For several verses that each repeat their words, write each verse's line twice, and leave the notes that are played once to one of the two:
```text
|: C D | E C :| G2 |]
w:Are you sleep-ing, John?
w:Are you sleep-ing,
w:Are you hop-ping, Jill?
w:Are you hop-ping,
```
songs/frog.abc has two verses with other words the second time, two endings and a chorus.

### Choruses
Music with lines for verse 1 alone is a chorus, so under a repeat it may have one line or two. Every verse of the song sings it, and has its leftovers. To keep the words to verse 1, add an empty `w:` for verse 2. Saving writes a line for every verse, so words that the game puts in verse 1 alone stay there.

NOTES.md has the choices that were made where ABC can be read in more than one way.

## What's proved, checked and tested
The rules below are **proved** for every input, but they share three gaps:
- **Understanding the text is only tested.** That covers finding its notes, ties, bar lines and lyrics, working out its lengths, meters, pickups and tempo, knowing which signature a key such as `K:Dm` has, and following its repeats. The proofs start from what was found.
- **Turning bars and notes back into text is only tested,** apart from the round trip's check below.
- **That a good song isn't refused is only tested.** Most of the rules are about the calls that succeed.

The rules are:
- **Exact time.** Each note starts exactly when the one before it ends. Each tone starts and ends with its tied notes, and each syllable has its own note's pitch and start. Adding up tied notes as they're read, and finding where a syllable ends, are only tested.
- **No rounding.** Adding, subtracting and multiplying fractions is exact, and always has an answer if no number is over a billion.
- **Ticks.** A time in ticks is less than one tick early, and is only refused if its numbers don't fit in 64 bits. They always fit with up to a million ticks a second and 1000 beats a minute, if the time's numbers are at most a billion and the beat's at most 64.
- **Accidentals.** A signature with a given number of sharps or flats puts them on the right letters. An accidental changes only its own letter, lasts past other notes and rests, and is gone after a bar line or a new key. Each note goes into the tune with the pitch that these rules and the ties give, and adding lyrics or joining ties doesn't change it.
- **Ties.** A note that a tie leads to keeps its pitch in any bar or key, if it has the same letter and octave and no accidental of its own. In any tune that's read or timed, a tie joins two notes of the same pitch.
- **Repeats.** Playing a repeat again changes no earlier pitch, and leaves the key, meter and unit as they were at its closing sign.
- **No lost words.** Each syllable of a verse or a chorus is on a note or left over, in that verse. It's there just once, or twice if one line serves both times through a repeat and its note is played again. A timeline has exactly the tune's syllables and leftovers for each verse, in order.
- **Pairing words with notes.** A line's syllables are paired with its notes in order, and none is left over until the last note has been passed. If the line has no `|`, each note in turn gets the next syllable, `_` or `*`. That a syllable then reaches the tune at the right time is only tested. That includes where a `|` skips to, which line of a pair a note sings, and the order from line to line.
- **Verse numbers.** A line's words are exactly what follows its verse number and the spaces and `~` signs after that, or the whole line if it has no number. Joining a line that's continued, and numbering a saved line that needs it, are only tested.
- **The end.** Once a tune is over, no line of music adds a note or a rest to it, even by a repeat sign. Finding where it's over, keeping it over through other lines, and giving a refusal for the extra music are only tested.
- **Correct bars.** When a tune is divided into bars, each is exactly as long as the tune's meter or pickup says. Only the last bar and one before a change of meter may be shorter, and none is longer. Every note keeps its whole length and its place in the order. It isn't proved that the bar lines fall where the song had them, since a wrong pickup would move them and still meet this rule.
- **Spelling.** The letter, octave and accidental that are chosen for a note mean its pitch, in any key and after any other accidentals. Starting again at each bar line is only tested.
- **At most 32 verses.** A tune that's read has no more, and no note has lyrics for more. Writing a tune with more is refused for that reason.
- **No crash.** No song can overflow a number or put an index out of range. Eight things are checked at run time instead: a count of a line's characters, which memory limits, and seven assertions about the library's own lists. That each call finishes, and how much memory it takes, are only tested.

**Checked on every call: the round trip.** `singalong_write_tune` reads its text back, and fails unless it has the same tones, cues, leftovers and length, the same number, title and tempo, and the same information fields in the same order. Spaces at the ends of a title or a field don't count. It's proved that no text is returned without passing that check. It doesn't compare keys, meters or bar lines, so keeping those is only tested, as is finding the fields in the text that's first read.

**Tested:**
- Songs are made up at random by a composer that shares no code with the library (tests/helpers/composer.tests). They have changes of key, meter and unit, ties, tuplets, repeats, endings, choruses, verse numbers, a tempo, printed words that look like music, and up to 32 verses, and must be read with every pitch, time, syllable and leftover that it meant. A mistake that's put in one, or a note after its end, must be refused at its line and column.
- That a song with repeats sounds as if it were written out is only tested. Besides the composer's, tunes with ties, accidentals and fields on each side of each sign are compared with the same tunes in full (src/repeats.tests).
- Made-up songs whose bars add up, with pickups, split bars, repeats and changes of meter, are saved with their downbeats where the text shows them.
- Made-up songs with information fields of every letter, in any order and place, keep them when they're read and when they're saved.
- Generated tunes pass the round trip's check, and texts that are wrong in one way fail it. A second, plain reader finds full bars and the right pitches and times in what's written, through changes of key and meter (src/round_trip.tests).
- Damaged text never causes a crash, and the calls work from C, up to a song of 200,000 notes (test/hosts.sh). Songs of many shapes and sizes are read and timed within 7,000 bytes for each of theirs, and `hop` reports a lack of memory for writing beyond 256 MB.

The composer and the second reader follow the same reading of ABC as the library. It hasn't been compared with another ABC program.
