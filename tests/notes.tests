// Notes have the pitches and times that are written, and a mistake among them is refused.

import sim
import /singalong { read_tune, timeline_of }
import /src/read_error { ReadError, ReadReason }
import ./helpers/composed { Figures, expect_tempo, expect_tones }
import ./helpers/composer { Composer }
import ./helpers/songs { before_and_after_saving, read_error_of }

test "a melody has the pitches and times that its composer meant" (figures: Figures) {
  var composer = Composer {}
  composer.write_header()
  composer.write_music(figures)
  composer.close_tie()

  song = read_tune(composer.text)
  for version in before_and_after_saving(song, 100_000) {
    expect_tones(timeline_of(version), composer)
    expect_tempo(version, composer)
  }
}

const mistakes: List<(Text, ReadReason)> = [
  ("[CEG]", :unsupported_chord),
  (":::", :unsupported_repeat),
  ("=a''''", :pitch_out_of_range),
  ("C0", :zero),
  ("[K:H]", :bad_key),
  ("[Q:1/4=90]", :unsupported_tempo_change),
  ("♪", :unexpected_character),
]

test "a mistake anywhere in a song is refused, with its place and its reason" (figures: Figures) {
  var composer = Composer {}
  composer.write_header()
  composer.write_music(figures)
  composer.write_verses(Sim.below(3))
  composer.write_music(Sim.below(10))
  composer.text += `"é" `

  lines = composer.text.lines()
  (line, column) = (lines.size, lines[lines.size - 1].char_count() + 1)
  (mistake, reason) = sim.one_of(mistakes)
  composer.text += mistake
  composer.write_music(5)
  expect (composer.text, read_error_of(composer.text))
    == (composer.text, ReadError { line, column, reason })
}
