// Chooses a letter for each pitch, and an accidental where one is needed.

import ./pitch {
  Accidentals, Alteration, KeySignature, Letter, Octave, Pitch, Spelling, Tie, middle_c,
}

// Spells the notes of one bar, in order. `accidentals` is what a reader will know at that point.
pub type Speller { accidentals: Accidentals, agreement: [Agreement; 7] }

// Programs and musicians differ on whether an accidental reaches other octaves, and on whether one
// that's tied into a bar stays there. This says where they'd all agree on what a plain letter
// means.
type Agreement = every_octave | one_octave(Octave) | nowhere

pub fn Speller.new(key: KeySignature) -> Speller {
  Speller { accidentals: Accidentals(key), agreement: [:every_octave; 7] }
}

pub fn Speller.spell(edit self, sounded: Pitch) -> Spelling {
  (letter, alteration) = name_in_key(sounded, @accidentals.key)
  octave = (sounded - alteration - letter.semitones - middle_c) / 12
  is_agreed = match @agreement[Int(letter)] {
    :every_octave => true
    :one_octave(agreed) => agreed == octave
    :nowhere => false
  }

  if is_agreed and @accidentals.alteration(letter) == alteration {
    return Spelling { letter, octave }
  }

  spelling = Spelling { letter, octave, accidental: alteration }
  _ = @accidentals.sound(spelling)
  @agreement[Int(letter)] = :one_octave(octave)
  spelling
}

// The second note of a tie repeats the first one's letter, with no accidental.
pub fn Speller.spell_tied(edit self, tie: Tie) -> Spelling {
  spelling = Spelling { ..tie.spelling, accidental: none }
  if @accidentals.sound(spelling) != tie.pitch { @agreement[Int(spelling.letter)] = :nowhere }
  spelling
}

pub fn spelling_text(note: Spelling) -> Text {
  sign = if note.accidental is some(mark) { ["__", "_", "=", "^", "^^"][mark + 2] } else { "" }
  if note.octave > 0 {
    "{sign}{note.letter.name}{"'".repeat(note.octave - 1)}"
  } else {
    "{sign}{Char(note.letter.symbol)}{",".repeat(-note.octave)}"
  }
}

// Names a pitch by the twelve fifths around its key. In C major those go from E flat to G sharp.
fn name_in_key(sounded: Pitch, key: KeySignature) -> (Letter, Alteration) {
  claim (sounded - result.0.semitones - result.1) % 12 == 0 and -1 <= result.1 <= 1

  flattest = key.sharps - 3
  var fifths = flattest + (7 * sounded - flattest).floor_mod(12)

  // Past these, a name would need a double flat or a double sharp.
  (f_flat, b_sharp) = (-8, 12)
  if fifths < f_flat { fifths += 12 }
  if fifths > b_sharp { fifths -= 12 }
  name_by_fifths(fifths)
}

const letters_by_fifths: [Letter; 7] = [:f, :c, :g, :d, :a, :e, :b]

// Returns the note that's some number of fifths above C.
pub fn name_by_fifths(fifths: Int) -> (Letter, Alteration) {
  require -15 <= fifths <= 19

  (letters_by_fifths[(fifths + 1).floor_mod(7)], (fifths + 1).floor_div(7))
}

// **Round trip.** In any key, and after any accidentals, a note reads back as its own pitch. The
// reader then knows just what the speller thinks it does, so the same goes for the next note.
pub fn note_reads_back(edit speller: Speller, sounded: Pitch) -> Bool {
  claim result

  var reader = copy speller.accidentals
  reader.sound(speller.spell(sounded)) == sounded and reader == speller.accidentals
}

// **Ties.** So does the second note of a tie, whichever bar or key the first was in.
pub fn tied_note_reads_back(edit speller: Speller, tie: Tie) -> Bool {
  claim result

  var reader = copy speller.accidentals
  reader.sound(speller.spell_tied(tie), tie) == tie.pitch and reader == speller.accidentals
}
