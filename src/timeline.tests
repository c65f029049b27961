import ./reader { read_tune }

fn Fraction.show(self) -> Text { "{@numerator}/{@denominator}" }

fn tones(music: Str) -> List<Text> {
  timeline_of(read_tune("L:1/4\nK:C\n{music}")).tones
    .map(tone => "{tone.pitch} {tone.start.show()} {tone.end.show()}")
}

fn cues(body: Str, verse: Size = 0) -> List<Text> {
  timeline_of(read_tune("L:1/4\nK:C\n{body}")).verses[verse].cues
    .map(cue => "{cue.syllable.text} {cue.pitch} {cue.start.show()} {cue.end.show()}")
}

test "rests are gaps, and tied notes are one tone" {
  expect tones("(3CzC ^F-|[K:F]F F") == ["60 0/1 1/6", "60 1/3 1/2", "66 1/2 1/1", "65 1/1 5/4"]
}

test "a tune's length includes a rest at its end" {
  expect timeline_of(read_tune("K:C\nC z2")).length == Fraction(3, 8)
  expect timeline_of(Tune {}) == Timeline { tones: [], verses: [], length: zero }
}

test "a syllable lasts through its holds and ties" {
  expect cues("z C D E\nw:a_ b") == ["a 60 1/4 3/4", "b 64 3/4 1/1"]
  expect cues("C-|C D\nw:a") == ["a 60 0/1 1/2"]
  expect cues("C z D\nw:a_") == ["a 60 0/1 3/4"]
  expect cues("C D E F\nw:_ a * _") == ["a 62 1/4 1/2"]
}

test "one verse may start a syllable in the middle of a tie" {
  body = "^F-|F\nw:star\nw:lit-tle"
  expect tones(body) == ["66 0/1 1/2"]
  expect cues(body, 0) == ["star 66 0/1 1/2"]
  expect cues(body, 1) == ["lit 66 0/1 1/4", "tle 66 1/4 1/2"]
}

test "leftovers stay with their verse" {
  verses = timeline_of(read_tune("K:C\nC\nw:a\nw:b c d\nw:e\nw:f g")).verses
  expect verses[0].leftovers.is_empty()
  expect verses[1].leftovers == [Syllable { text: "c" }, Syllable { text: "d" }]
  expect verses[2].leftovers.is_empty()
  expect verses[3].leftovers == [Syllable { text: "g" }]
}

test "an edit that breaks a tie is refused" {
  var song = read_tune("K:C\nC D z z E")
  at = each(0..5)
  song.notes[at].is_tied = true
  expect timeline_of(song) fails TuneError { reason: :bad_tie, .. }
}

test "an edit that would lose a syllable is refused" {
  var song = read_tune("K:C\nC D\nw:* a")
  song.verses.clear()
  expect timeline_of(song) fails TuneError { reason: :unknown_verse, note: some(1) }
  song.notes[1].pitch = none
  expect timeline_of(song) fails TuneError { reason: :sung_rest, note: some(1) }
}

test "a time that can't be exact is refused" {
  expect tones("C/4000000007 C/4000000009") fails TuneError { reason: :too_large, note: some(1) }
}
