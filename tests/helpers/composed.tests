// Compares what the library finds in a made-up song with what its composer meant.

import /singalong { read_tune, timeline_of }
import /src/fraction { Fraction }
import /src/timeline { Timeline }
import /src/tune { Tune }
import ./composer { Composer, Cue, Tempo, Tone, ticks_per_whole_note }
import ./songs { before_and_after_saving }

// These are the sizes of song that tests ask for.
pub type Figures = Int where 0 <= it <= 120
pub type Passages = Int where 1 <= it <= 8
pub type Verses = Int where 1 <= it <= 12

fn ticks_in(time: Fraction) -> Int {
  expect ticks_per_whole_note % time.denominator == 0
  ticks_per_whole_note / time.denominator * time.numerator
}

pub fn expect_tones(heard: Timeline, composer: Composer) {
  tones = heard.tones.map(tone => Tone {
    pitch: tone.pitch,
    start: ticks_in(tone.start),
    end: ticks_in(tone.end),
  })

  // The text is here so that a failure shows it.
  expect (composer.text, tones) == (composer.text, composer.tones())
  expect ticks_in(heard.length) == composer.now()
}

pub fn expect_tempo(song: Tune, composer: Composer) {
  tempo = song.tempo.map(found => Tempo {
    beat: ticks_in(found.beat),
    beats_per_minute: found.beats_per_minute,
  })

  expect tempo == composer.tempo
}

pub fn expect_verses(heard: Timeline, composer: Composer) {
  expect heard.verses.size == composer.singers.size
  for verse, singer in composer.singers {
    cues = heard.verses[verse].cues.map(cue => Cue {
      text: cue.syllable.text,
      joins_next: cue.syllable.joins_next,
      pitch: cue.pitch,
      start: ticks_in(cue.start),
      end: ticks_in(cue.end),
    })

    expect (composer.text, cues) == (composer.text, composer.cues(singer))
    expect heard.verses[verse].leftovers.map(extra => (extra.text, extra.joins_next))
      == singer.leftovers.map(extra => (extra.text, extra.joins_next))
  }
}

pub fn expect_song(composer: Composer) {
  song = read_tune(composer.text)
  for version in before_and_after_saving(song, 100_000) {
    heard = timeline_of(version)
    expect_tones(heard, composer)
    expect_verses(heard, composer)
  }

  expect song.verses.map(verse => verse.leftovers.map(extra => extra.line))
    == composer.singers.map(singer => singer.leftovers.map(extra => extra.line))
}
