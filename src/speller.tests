fn bar(sharps: pitch.Sharps, pitches: [Pitch]) -> Text {
  var speller = Speller(KeySignature { sharps })
  pitches.map(sounded => spelling_text(speller.spell(sounded))).join(" ")
}

test "a key's own scale needs no accidentals" {
  sharps = each(-7..8)
  tonic = 60 + (7 * sharps).floor_mod(12)
  scale = [0, 2, 4, 5, 7, 9, 11, 12].filter_map(step => Pitch.of(tonic + step))
  expect bar(sharps, scale).find_in(ascii_set("^_=")) is none
}

test bar {
  0, [60, 61, 62, 63, 64, 65, 66, 67, 68, 69, 70, 71] => "C ^C D _E =E F ^F G ^G A _B =B"
  0, [66, 66, 65, 65]                                 => "^F F =F F"
  1, [65, 66]                                         => "=F ^F"
  0, [0, 127]                                         => "C,,,,, g''''"
  7, [60, 67]                                         => "B, =G"
  -7, [71, 69]                                        => "c =A"
}

test "an accidental is never left to reach another octave" {
  expect bar(0, [66, 78]) == "^F ^f"
  expect bar(0, [66, 77, 65]) == "^F =f =F"
}

test "a letter is marked again after a sharp is tied into its bar" {
  var speller = Speller(KeySignature { sharps: 0 })
  tie = Tie { spelling: Spelling { letter: :f, accidental: 1 }, pitch: 66 }
  expect spelling_text(speller.spell_tied(tie)) == "F"
  (sounded, expected) = each((65, "=F"), (66, "^F"))
  expect spelling_text(speller.spell(sounded)) == expected
}
