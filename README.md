# Singalong Tune Text

This is a library for C that says exactly when each syllable of a song is sung. It was made for a toddler's game in which an animal hops on each syllable.

Songs are written in a subset of ABC notation, a text format in which letters are notes and the words go on lines underneath. The library reads a song, returns its pitches and each verse's timed syllables, and writes the song back after the game has edited it. The game keeps the sound, the animation and the files.

## Try it
You need `stet` and a C compiler. Run these commands in this folder to build the library and `hop`, a small program that calls it:
```sh
stet release singalong.stet --lib c -o out
cc -O2 -iquote out hosts/c/hop.c out/singalong_rt.c out/libsingalong.a -pthread -o out/hop
```
Then write a song, and ask when the animal hops. `M:` is the meter, `L:` is the unit, or the length of a plain letter, and `K:` is the key. `w:` has the words, in which `_` holds a syllable for another note.
```sh
cat > out/song.abc <<'END'
X:1
T:Hop
M:2/4
L:1/4
K:C
C D | E ^F- | F G |]
w:The bun-ny hops_ up high
END
out/hop out/song.abc
```
It prints each syllable's start, in milliseconds and in whole notes, and its MIDI pitch. The last word has no note, so it's reported as left over.
```text
Verse 1
     0 ms   0/1   pitch 60  The
   600 ms   1/4   pitch 62  bun-
  1200 ms   1/2   pitch 64  ny
  1800 ms   3/4   pitch 66  hops
  3000 ms   5/4   pitch 67  up
  left over: high
```
`out/hop out/song.abc 2` prints the song as it would be saved two semitones higher. There are longer songs to try in songs/.

## Calling it from C
Include `singalong.h`, which the build writes with all the types and their comments, and compile your program in the same way as hop.c above. Pitches are MIDI numbers. Lengths and times are fractions of a whole note.

| Function | What it does |
|-|-|
| `singalong_read_tune` | Reads UTF-8 text into a `Tune`, or gives the line, the column and the reason why it can't |
| `singalong_timeline_of` | Returns the tones to play, and each verse's timed syllables (`cues`) and `leftovers` |
| `singalong_ticks` | Turns a time into milliseconds or samples, at the tune's tempo or the game's |
| `singalong_write_tune` | Writes a `Tune` as ABC, working out its bar lines, ties and accidentals |
| `singalong_read_error_message`, `singalong_tune_error_message` | Put a failure into words |

This program makes a note longer, and saves the song:
```c
#include "singalong.h"
#include <stdio.h>

int main(void) {
  const uint8_t song[] = "T:Hop\nM:2/4\nL:1/4\nK:C\nC ^F | F\nw:up we go\n";
  singalong_TuneOrReadError tune = singalong_read_tune((singalong_Bytes){song, sizeof song - 1});
  if (tune.kind != singalong_TuneOrReadError_ok) return 1;

  tune.ok.notes.data[1].length = (singalong_Fraction){1, 2};  // Now it crosses the bar line.
  singalong_TextOrTuneError text = singalong_write_tune(&tune.ok, 1000);  // At most 1000 bars.
  singalong_drop_Tune(&tune.ok);
  if (text.kind != singalong_TextOrTuneError_ok) return 1;

  // After the header, this prints "C2 ^F2- | F2 =F2 |]" and "w:up we _ go".
  fwrite(text.ok.data, 1, text.ok.size, stdout);
  singalong_drop_Text(&text.ok);
}
```
- A `Tune` has the song as it's played. Each time through a repeat has its own notes, and each verse its own copy of a chorus, so editing one changes no other. Saving writes it all out, with no repeat signs.
- A `Tune` is plain data, so change its numbers in place. To add or remove notes or words, point a copy of the struct at an array of your own, with a `capacity` of 0, as `test_inserting_a_note` does in hosts/c/tests.c.
- Free each `Tune`, `Timeline` and `Text` that the library returns with its `singalong_drop_` function. Text has no zero byte after it.
- An edit that makes no musical sense, such as a syllable on a rest, is returned as a `TuneError`. **A value that the header rules out aborts the program,** unless the call is inside `singalong_TRY`. Examples are a pitch of 128, a length of 0, and a syllable that isn't UTF-8. `singalong_read_tune` may be given any bytes.

## Limits that could surprise you
The library reports no error for any of these.
- **Saving loses everything that reading skips,** so keep a copy of a song before the game saves over it. It loses chord names, slurs, decorations, comments, `r:` remarks, a tempo's words such as "Gently", verse numbers, and directives, even a credit such as `I:abc-copyright`. Repeats and choruses are written out in full.
- **Saving can move bar lines and words.** Bars are laid out again from the meter, so one bar that's too short or too long moves the bar lines after it, and a tune with no meter keeps only its final one. Leftover syllables move to the end of their verse. Pitches are spelled for the key, so `_A` in C major comes back as `^G`.
- **A `%` starts a comment, even in words.** `w:50% off we go` sings only "50", and `T:100% Frog` is saved as `T:100`. Write `\%` for the sign.
- **Prose that looks like notes can be played.** A line such as `Baa, baa` is only refused once `|]` and then a blank line have ended the tune.
- **Some marks that change the music are skipped.** They include `"DC al Fine"`, `!segno!`, `!coda!`, `!8va(!`, `%%clef treble-8`, and `P:ABA` after the key. So are notes between two old `!` line breaks, as in `CD!EF!GA`.
- **Two lines of words under a repeat are one verse,** even if they're numbered 1 and 2. But two lines under a second ending that's on a line of its own are two verses, so the whole song is sung twice.
- **A counting song can lose its first word.** `w:1. 2. 3. go` starts on "2.", since "1." is taken for a verse number.
- **Each `|` in the words skips to the next bar line.** So `||` skips two, even under a double bar line, and a `|` at the start skips nothing if the music starts with a bar line.
- **Two near misses are read as something else.** `K:CM` is C minor, and `Q:4=120` has a beat of four whole notes.

## Songs from strangers
A tune has at most 32 verses, and any number of notes. One that the game builds with more verses can be timed, but not written. The memory that reading and timing take grows only in step with the text, so **check a file's size before you read it,** and allow 7,000 bytes for each of its bytes. The most that was measured at any size is 5,800 for each. For a 64 KB song it's 325 MB, with a chorus of 21,800 syllables that's sung twice in each of 32 verses. With no repeat or chorus it's 94 MB.

**Writing can take far more,** since a long note is written as many tied ones, with every verse under each. Under `hop`'s limit of 100,000 bars, a rest with 32 verses takes about 110 MB and a sung note about 240 MB, but a 180-byte song in a contrived meter would take 4 GB. So write a stranger's song inside `singalong_TRY`, on a heap that has a `limit`, and running out of memory only stops that call. `print_tune` in hosts/c/hop.c allows 256 MB, and beyond that reports a lack of memory.

## What's proved
Stet's prover has shown that these rules hold for every input. They start from the notes, bar lines and syllables that were found in the text, and most are about the calls that succeed.
- **Exact time.** Each note starts exactly when the one before it ends. Each tone starts and ends with its tied notes, and each syllable has its own note's pitch and start.
- **No rounding.** Adding, subtracting and multiplying fractions is exact, and always has an answer if no number is over a billion.
- **Ticks.** A time in ticks is less than one tick early, and is only refused if its numbers don't fit in 64 bits. They always fit with up to a million ticks a second and 1000 beats a minute, if the time's numbers are at most a billion and the beat's at most 64.
- **Accidentals.** A signature with a given number of sharps or flats puts them on the right letters. An accidental changes only its own letter, lasts past other notes and rests, and is gone after a bar line or a new key. Each note goes into the tune with the pitch that these rules and the ties give, and adding lyrics or joining ties doesn't change it.
- **Ties.** A note that a tie leads to keeps its pitch in any bar or key, if it has the same letter and octave and no accidental of its own. In any tune that's read or timed, a tie joins two notes of the same pitch.
- **Repeats.** Playing a repeat again changes no earlier pitch, and leaves the key, meter and unit as they were at its closing sign.
- **No lost words.** Each syllable of a verse or a chorus is on a note or left over, in that verse. It's there just once, or twice if one line serves both times through a repeat and its note is played again. A timeline has exactly the tune's syllables and leftovers for each verse, in order.
- **Pairing words with notes.** A line's syllables are paired with its notes in order, and none is left over until the last note has been passed. If the line has no `|`, each note in turn gets the next syllable, `_` or `*`.
- **Verse numbers.** A line's words are exactly what follows its verse number and the spaces and `~` signs after that, or the whole line if it has no number.
- **The end.** Once a tune is over, no line of music adds a note or a rest to it, even by a repeat sign.
- **Full bars.** When a tune is divided into bars, each is exactly as long as the tune's meter or pickup says. Only the last bar and one before a change of meter may be shorter, and none is longer. Every note keeps its whole length and its place in the order.
- **Spelling.** The letter, octave and accidental that are chosen for a note mean its pitch, in any key and after any other accidentals.
- **At most 32 verses.** A tune that's read has no more, and no note has lyrics for more. Writing a tune with more is refused for that reason.
- **No crash.** No song can overflow a number or put an index out of range, apart from the checks in the next section.

## What's checked on every call
`singalong_write_tune` reads its own text back. It fails unless that has the same tones, syllables, leftovers and length, the same number, title and tempo, and the same information fields in the same order. Spaces at the ends of a title or a field don't count. No text is returned without passing this check, but it doesn't compare keys, meters or bar lines.

Eight other things are checked as the library runs, and would stop the call. One is a count of a line's characters, which memory limits, and seven are assertions about the library's own lists.

## What's only tested
- **Understanding the text** is only tested. That covers finding its notes, ties, bar lines, fields and lyrics, working out its lengths, meters and tempo, adding up tied notes, and knowing which signature a key such as `K:Dm` has.
- **Following repeats** is only tested, and so is the rule that a song with repeats sounds as if it were written out.
- **That a syllable reaches the tune at the right time** is only tested. That covers joining a line that's continued, where a `|` skips to, which line of a pair a note sings, the order from line to line, and where a syllable ends.
- **Finding where a tune is over** is only tested, as are keeping it over through other lines and refusing the extra music.
- **Finding pickups** is only tested. A wrong one would move the saved bar lines, and the bars would still be full.
- **Turning bars and notes back into text** is only tested. That covers keeping keys and meters, starting accidentals again at each bar line, and numbering a saved line that needs it.
- **That a good song isn't refused** is only tested. So are how much memory each call takes, and that it finishes.

`stet test --scripts` runs the tests. Besides the cases that are written by hand, they try these things:
- A composer that shares no code with the library makes up songs at random, with changes of key, meter and unit, ties, tuplets, repeats, choruses, fields and up to 32 verses. Each must be read and saved as it was meant, and a mistake that's put in one must be refused at its line and column.
- A drummer makes up songs whose bars add up, and they must be saved with their downbeats where the text shows them.
- Tunes with ties, accidentals and fields on each side of each repeat sign are compared with the same tunes in full.
- A second, plain reader must find full bars and the right pitches and times in what's saved.
- C programs call the library with songs of up to 200,000 notes, and hold it to the limits on memory above. With `--thorough`, songs are also damaged, and must never cause a crash.

The composer, the drummer and the second reader follow the same reading of ABC as the library. It hasn't been compared with another ABC program.

## The ABC that it reads
The rest of this page is a reference for people who write songs.

| | |
|-|-|
| Fields | `K:` with modes, which ends the header; `M:`, `L:`, `Q:1/4=120`, `X:`, `T:`, and information such as `C:`. The key, meter and unit may change later, on a line or as `[K:G]` |
| Notes | `C c c' C,`, accidentals `^ ^^ _ __ =`, lengths `C2 C/ C3/2`, and rests `z x Z2` |
| Rhythm | Ties `C-C`, broken rhythm `C>D`, tuplets `(3` and `(3:2:2`, and single, double and final bar lines |
| Repeats | `\|:` and `:\|`, `::`, `:\|:`, `:\|\|:` and `:\|]`, and the endings `[1` or `\|1` and `[2` or `:\|2` |
| Lyrics | A `w:` line for each verse, under the music. `-` parts syllables, `_` holds one, `*` skips a note, `\|` skips to the next bar, `~` is a space, and a backslash escapes any of those. `+:` continues a line. A hyphen after a space or another hyphen takes a note, but one straight after `\|` doesn't. A verse number, as in `w:1.~This old man`, isn't sung |
| Skipped | Comments, chord names and other quoted words, slurs, decorations, part labels, printing directives and `%%begintext` blocks |
| Refused | Other repeats, such as `::\|`, `[3`, `!D.C.!` and `"^D.C."`, chords, grace notes, voices, changes of tempo, transposing clefs and directives, included files, a 33rd verse, music after the end, and an `X:` that starts a second tune |

**A tune is over at a blank line, if the last note, rest or bar line before it is `|]` or `:|]`.** A note or a rest after that is refused, as is a sign that would repeat one, while lyrics, fields and comments are still read. A blank line has only spaces and tabs, and isn't in a block of text. A tune without `|]` is never over, so a second tune with no `X:` is played as part of it.

### Repeats
Music from `|:` to `:|` is played twice. With no `|:`, a repeat goes back to the latest `:|`, double or final bar line, or else to the start. A double bar line counts as a plain one if there's no note or rest between it and the first ending or the closing sign, so `C D ||1 E F :|2 G A |]` plays `C D` twice. A first ending runs to the `:|` and is skipped the second time, and the second ending follows straight away. All these signs are bar lines.

Each note is read in the key, meter and unit in force where it's written. A tie joins notes that are played in turn, so one before a first ending leads into both endings.

These are refused, at the sign at fault: a `|:` inside a repeat or never closed, an ending without its partner or with another number, a repeat that would go back to a second ending, and a sign inside a tuplet or a broken rhythm.

Jumps aren't played, so they have to be written out. Quoted words in the music are refused, at their opening quote, if they contain "D.C.", "D.S.", "da capo" or "dal segno", in capitals or not. A jump that's spelled in another way is skipped like any other quoted words, and the song is played straight through.

### Pickups
A short first bar, in the tune or after a change of meter, is a pickup. **A bar that's split by repeat signs, or by double or final bar lines, is one bar, as it's played.** So in 4/4, `C E G |: G | c4 | c3 :|` has no pickup, `G |: A | c4 | c2 G :|` has one of two beats, and `G |: c4 :|` one of one beat. A plain `|` always ends a bar, unless it's beside one of those signs.

The library takes the pickup that makes the bars add up, as far as the meter's first plain bar line. **If several would, it takes the one that puts a downbeat latest,** counting the end of the meter as one if its last bar is full. So `G || c3 |]` is one full bar. To make the G a pickup, write `G | c3 |]`.

### Punctuation after a hold
A syllable that comes straight after `_`, and has only the marks `, . ; : ! ? " )`, takes no note. It's added to the line's latest syllable, so `star_, how` sings "star," and then "how". After a space, or with no earlier syllable in its line, it's a syllable like any other.

### Verse numbers
**A verse number is never sung or left over, and takes no note.** It's one or two digits and a full stop at the start of a `w:` line, after any spaces, with no digit straight after the stop. It's dropped with any spaces and `~` signs that follow it, so a line with only a number is an empty line.

A line has one at most, even if it's continued by `+:` or a backslash. Other digits are words, such as `1,`, `10`, `1.5` and `100.` at the start of a line, and any number later in it. Titles, `W:` lines and other fields keep their numbers.

No line needs a number, and its value doesn't matter, since verses go by the order of the lines. The game isn't given the numbers, and saving doesn't put them back. To sing "3." at the start of a line, put a verse number before it, as in `w:1.~3. Go`. Saving does that where it's needed.

### Words under a repeat
Words are paired with notes as they're written. **If any note that they go with is played twice or is in a first ending, `w:` lines go in twos:** verse 1's first and second time, then verse 2's, and so on, up to 64 lines. A last line with no partner serves both times, and its leftovers count once. Under a pair, a note that's played only once takes a syllable from either line, or failing that a hold. If both give it a syllable, the second line's is left over.

The text can't show whether two lines mean two verses or two times through, so **two lines under a repeat are always one verse.** For several verses that each repeat their words, write each verse's line twice, and leave the notes that are played once to one of the two:
```text
|: C D | E C :| G2 |]
w:Are you sleep-ing, John?
w:Are you sleep-ing,
w:Are you hop-ping, Jill?
w:Are you hop-ping,
```
songs/frog.abc has two verses with other words the second time, two endings and a chorus.

### Choruses
Music with lines for verse 1 alone is a chorus, so under a repeat it may have one line or two. Every verse of the song sings it, and has its leftovers. To keep the words to verse 1, add an empty `w:` for verse 2. Saving writes a line for every verse, so words that the game puts in verse 1 alone stay there.

NOTES.md has the choices that were made where ABC can be read in more than one way.
