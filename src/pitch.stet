// How letters, key signatures and accidentals make a pitch.

// A MIDI note number. Middle C is 60, and each semitone adds 1.
pub type Pitch = Int where 0 <= it <= 127

// `semitones` is a letter's height above C, and `fifths` is its place on the circle of fifths.
pub table Letter | symbol: u8 | semitones: Int | fifths: Int {
  c              | 'C'        | 0              | 0
  d              | 'D'        | 2              | 2
  e              | 'E'        | 4              | 4
  f              | 'F'        | 5              | -1
  g              | 'G'        | 7              | 1
  a              | 'A'        | 9              | 3
  b              | 'B'        | 11             | 5
}

// `fifths` is how far a mode's tonic is from that of the major key with the same signature.
pub table Mode | suffix: Str | fifths: Int {
  major        | ""          | 0
  minor        | "m"         | 3
  dorian       | "Dor"       | 2
  phrygian     | "Phr"       | 4
  lydian       | "Lyd"       | -1
  mixolydian   | "Mix"       | 1
  locrian      | "Loc"       | 5
}

// The number of sharps in a key signature. Flats are negative.
pub type Sharps = Int where -7 <= it <= 7

pub data KeySignature { sharps: Sharps, mode: Mode = :major }

// Semitones above a plain letter, from a double flat to a double sharp.
pub type Alteration = Int where -2 <= it <= 2

pub fn KeySignature.alteration(self, letter: Letter) -> Alteration {
  claim (result == 1) == "FCGDAEB".bytes[..max(@sharps, 0)].has(letter.symbol)
  claim (result == -1) == "BEADGCF".bytes[..max(-@sharps, 0)].has(letter.symbol)
  claim -1 <= result <= 1

  if letter.fifths < @sharps - 1 { 1 } else if letter.fifths > @sharps + 5 { -1 } else { 0 }
}

// Octaves above the one that begins at middle C. No letter outside these can be a Pitch.
pub type Octave = Int where -6 <= it <= 5

// A note as it's written.
pub data Spelling { letter: Letter, octave: Octave = 0, accidental: Alteration? = none }

// The note that a tie comes from.
pub data Tie { spelling: Spelling, pitch: Pitch }

// What each letter means at one point in a bar.
pub type Accidentals { pub readonly key: KeySignature, marked: [Alteration?; 7] }

// Returns the state at the start of a bar.
pub fn Accidentals.new(key: KeySignature) -> Accidentals {
  // **Accidentals.** A bar starts with nothing but its key signature.
  claim every letter: Letter { result.alteration(letter) == key.alteration(letter) }

  Accidentals { key, marked: [none; 7] }
}

pub fn Accidentals.alteration(self, letter: Letter) -> Alteration {
  @marked[Int(letter)] else @key.alteration(letter)
}

// Returns the pitch of a bar's next note, or none if that's too high or too low.
pub fn Accidentals.sound(edit self, note: Spelling, tie: Tie? = none) -> Pitch? {
  // **Accidentals.** An accidental stays until its letter gets another, and affects no other
  // letter.
  claim every letter: Letter {
    @alteration(letter)
      == if letter == note.letter and note.accidental is some(mark) {
        mark
      } else {
        (old self).alteration(letter)
      }
  }

  // **Ties.** A tied note keeps its pitch, whatever the key and the bar now say.
  claim if tie is some(first) and note == Spelling { ..first.spelling, accidental: none } {
    result == first.pitch
  } else {
    result == Pitch.of(60 + 12 * note.octave + note.letter.semitones + @alteration(note.letter))
  }

  if note.accidental is some(mark) {
    @marked[Int(note.letter)] = mark
  } else if tie is some(first) and first.spelling.is_level_with(note) {
    return first.pitch
  }

  Pitch.of(middle_c + 12 * note.octave + note.letter.semitones + @alteration(note.letter))
}

pub const middle_c = 60

fn Spelling.is_level_with(self, other: Spelling) -> Bool {
  @letter == other.letter and @octave == other.octave
}
