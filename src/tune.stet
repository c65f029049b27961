// A tune as plain data, which a caller can edit or build for itself. It has no bar lines or
// accidentals, so no edit can leave those out of date. Its repeats and choruses are written out.

import ./fraction { Length, Natural }
import ./pitch { KeySignature, Pitch }
import ./rhythm { Meter, Tempo }

pub data Tune {
  // The X field.
  number: Natural = 1,
  title: Text = "",
  // The composer, further titles and other fields that don't affect the sound.
  information: List<Field> = [],
  key: KeySignature = KeySignature { sharps: 0 },
  meter: Meter = :free,
  // This is none if the text doesn't say how fast the tune goes.
  tempo: Tempo? = none,
  notes: List<Note> = [],
  verses: List<Verse> = [],
}

// A field such as "C:Traditional". Its letter is one of A, B, C, D, F, G, H, N, O, R, S, T, W and
// Z.
pub data Field { letter: u8, text: Text }

pub fn Field.trimmed(self) -> Field { Field { letter: @letter, text: @text.trim() } }

pub const information_letters = ascii_set("ABCDFGHNORSTWZ")

// The most verses that are read or written. A note may need room for each, so with no limit a short
// text could take any amount of memory.
pub const max_verses = 32

// A note or a rest, which starts when the one before it ends.
pub data Note {
  // A rest has no pitch.
  pitch: Pitch?,
  length: Length,
  // Whether the sound goes on through the next note. Reading joins tied notes into one, unless a
  // syllable, a key or a meter starts on the second.
  is_tied: Bool = false,
  // The key from this note on.
  new_key: KeySignature? = none,
  // The meter from this note on. It starts a new bar.
  new_meter: Meter? = none,
  // What each verse does on this note. Verses past the end of the list are wordless here.
  lyrics: List<Lyric> = [],
}

pub fn Note.lyric(self, verse: Size) -> Lyric { @lyrics.get(verse) else :wordless }

pub fn Note.starts_syllable(self) -> Bool { @lyrics.any(lyric => lyric is :syllable(_)) }

// What one verse does on a note. `hold` goes on with the syllable before.
pub type Lyric = wordless | syllable(Syllable) | hold

pub data Syllable {
  text: Text,
  // Whether the next syllable is part of the same word.
  joins_next: Bool = false,
}

// A verse's words are on the notes, apart from the syllables that had no note left for them.
pub data Verse { leftovers: List<Leftover> = [] }

// `line` is where the syllable's line of lyrics begins in the text, counted from 1.
pub data Leftover { syllable: Syllable, line: Int }

pub spec fn syllable_on(note: Note, verse: Size) -> Syllable? {
  if note.lyrics.get(verse) is some(:syllable(syllable)) { syllable } else { none }
}

// A verse's syllables that have a note, in order.
pub spec fn sung_words(notes: [Note], verse: Size) -> [Syllable] {
  notes.filter_map(note => syllable_on(note, verse))
}

pub spec fn leftover_words(verses: [Verse], verse: Size) -> [Syllable] {
  if verse < verses.size { verses[verse].leftovers.map(leftover => leftover.syllable) } else { [] }
}

pub spec fn times_sung(notes: [Note], word: Syllable, verse: Size) -> Int {
  claim result == sung_words(notes, verse).count_of(word) by { counts_agree(notes, word, verse) }

  notes.count(note => syllable_on(note, verse) == word)
}

proof fn counts_agree(notes: [Note], word: Syllable, verse: Size) {
  claim notes.count(note => syllable_on(note, verse) == word)
    == sung_words(notes, verse).count_of(word)

  if not notes.is_empty() { counts_agree(notes[..notes.size - 1], word, verse) }
}

// How many times a syllable is either sung in a verse or left over from it.
pub spec fn times_kept(notes: [Note], verses: [Verse], word: Syllable, verse: Size) -> Int {
  times_sung(notes, word, verse) + leftover_words(verses, verse).count_of(word)
}

pub spec fn Tune.has_no_words(self) -> Bool {
  @verses.is_empty() and every note in @notes { note.lyrics.is_empty() }
}

pub spec fn are_within_max_verses(notes: [Note]) -> Bool {
  every note in notes { note.lyrics.size <= max_verses }
}

// Whether two lists of notes differ in nothing but their lyrics.
pub spec fn is_same_music(notes: [Note], others: [Note]) -> Bool {
  notes.size == others.size
    and every at, note in notes { note == Note { ..others[at], lyrics: note.lyrics } }
}

// Whether each tie joins two notes of the same pitch.
pub spec fn has_sound_ties(notes: [Note]) -> Bool {
  every at, note in notes {
    if note.is_tied {
      note.pitch is not none and at + 1 < notes.size and notes[at + 1].pitch == note.pitch
    }
  }
}
