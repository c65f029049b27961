test parse_key {
  "C"             => some(KeySignature { sharps: 0, mode: :major })
  "none"          => some(KeySignature { sharps: 0, mode: :major })
  "Bb"            => some(KeySignature { sharps: -2, mode: :major })
  "C# ionian"     => some(KeySignature { sharps: 7, mode: :major })
  "G clef=treble" => some(KeySignature { sharps: 1, mode: :major })
  "F bass"        => some(KeySignature { sharps: -1, mode: :major })
  "F#m"           => some(KeySignature { sharps: 3, mode: :minor })
  "D Minor"       => some(KeySignature { sharps: -1, mode: :minor })
  "Eaeo"          => some(KeySignature { sharps: 1, mode: :minor })
  "EDor"          => some(KeySignature { sharps: 2, mode: :dorian })
  "EPhr"          => some(KeySignature { sharps: 0, mode: :phrygian })
  "FLyd"          => some(KeySignature { sharps: 0, mode: :lydian })
  "A mixolydian"  => some(KeySignature { sharps: 2, mode: :mixolydian })
  "BLoc"          => some(KeySignature { sharps: 0, mode: :locrian })
}

test "a key that isn't fully understood is refused" {
  expect parse_key(each("", "H", "é", "Cé", "G#", "Dmi", "D ^g", "C treble-8", "C octave=1"))
    is none
}

test "every key reads back as itself" {
  key = KeySignature { sharps: each(-7..8), mode: each(Mode.all) }
  expect parse_key(key_text(key)) == key
}

test parse_meter {
  "6/8"   => some(:regular(TimeSignature { beats: 6, beat_unit: 8, .. }))
  "C"     => some(:regular(TimeSignature { beats: 4, beat_unit: 4, .. }))
  "C|"    => some(:regular(TimeSignature { beats: 2, beat_unit: 2, .. }))
  "none"  => some(:free)
  "3"     => none
  "0/4"   => none
  "3/0"   => none
  "2+3/8" => none
}

test "a letter is a sixteenth note in bars shorter than 3/4, and otherwise an eighth" {
  expect default_unit(:regular(TimeSignature { beats: 2, beat_unit: 4 })) == Fraction(1, 16)
  expect default_unit(:regular(TimeSignature { beats: 6, beat_unit: 8 })) == Fraction(1, 8)
  expect default_unit(:free) == Fraction(1, 8)
}

test parse_tempo {
  "3/8 = 60" => some(Tempo { beat: Fraction(3, 8), beats_per_minute: 60 })
  "1=30"     => some(Tempo { beat: Fraction(1, 1), beats_per_minute: 30 })
  "1/4=0"    => none
  "120"      => none
}

test without_label {
  `"Gently" 1/4=80` => "1/4=80"
  `1/4=80 "Gently"` => "1/4=80"
  `"Gently"`        => ""
  `"Gently 1/4=80`  => `"Gently 1/4=80`
}
