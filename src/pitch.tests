fn bar_with(sharps: Sharps) -> Accidentals { Accidentals(KeySignature { sharps }) }

fn scale(sharps: Sharps) -> List<Pitch> {
  var bar = bar_with(sharps)
  Letter.all.filter_map(letter => bar.sound(Spelling { letter }))
}

test scale {
  0  => [60, 62, 64, 65, 67, 69, 71]
  2  => [61, 62, 64, 66, 67, 69, 71]
  -3 => [60, 62, 63, 65, 67, 68, 70]
  7  => [61, 63, 65, 66, 68, 70, 72]
  -7 => [59, 61, 63, 64, 66, 68, 70]
}

test "an accidental replaces the key's, in every octave" {
  var bar = bar_with(1)
  expect bar.sound(Spelling { letter: :f, accidental: 1 }) == 66
  expect bar.sound(Spelling { letter: :f, accidental: 0 }) == 65
  expect bar.sound(Spelling { letter: :f, octave: 1 }) == 77
}

test "a tie brings its sharp into a new bar for that note alone" {
  var bar = bar_with(0)
  tie = Tie { spelling: Spelling { letter: :f, accidental: 1 }, pitch: 66 }
  expect bar.sound(Spelling { letter: :f }, tie) == 66
  expect bar.sound(Spelling { letter: :f }) == 65
}

test "pitches end where MIDI's do" {
  var bar = bar_with(0)
  expect bar.sound(Spelling { letter: :g, octave: 5 }) == 127
  expect bar.sound(Spelling { letter: :g, octave: 5, accidental: 1 }) is none
  expect bar.sound(Spelling { letter: :b, octave: -6 }) is none
  expect bar.sound(Spelling { letter: :b, octave: -6, accidental: 1 }) == 0
}
