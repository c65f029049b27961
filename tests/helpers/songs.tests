// Helpers for the tests that read, time and save whole songs, as the game does.

import /singalong { read_error_message, read_tune, timeline_of, write_tune }
import /src/fraction { Fraction, Natural }
import /src/pitch { Pitch }
import /src/read_error { ReadError }
import /src/timeline { Timeline }
import /src/tune { Tune }

// The five lines that most of the hand-written songs begin with.
pub const hop_header = "X:1\nT:Hop\nM:2/4\nL:1/4\nK:C\n"

pub fn saved_and_read(song: Tune, max_bars: Natural) -> Tune {
  read_tune(write_tune(song, max_bars))
}

pub fn before_and_after_saving(song: Tune, max_bars: Natural) -> List<Tune> {
  [song, saved_and_read(song, max_bars)]
}

// Returns the timeline of a song with these lines after its header, which saving has to keep.
pub fn hear(lines: [Str]) -> Timeline {
  song = read_tune(hop_header + lines.join("\n"))
  heard = timeline_of(song)
  expect timeline_of(saved_and_read(song, 100)) == heard
  heard
}

pub fn time_text(time: Fraction) -> Text {
  if time.denominator == 1 { "{time.numerator}" } else { "{time.numerator}/{time.denominator}" }
}

// Each verse's syllables with their starts, and then its leftovers in brackets.
pub fn hops(heard: Timeline) -> List<Text> {
  heard.verses.map(verse => {
    sung = verse.cues.map(cue => "{cue.syllable.text} {time_text(cue.start)}")
    (sung + verse.leftovers.map(extra => "({extra.text})")).join(", ")
  })
}

pub fn pitches_in(heard: Timeline) -> List<Pitch> { heard.tones.map(tone => tone.pitch) }

// Returns what a line of music in 4/4 is saved as, without its line breaks.
pub fn saved_music(music: Str) -> Text {
  song = read_tune(hop_header.replace("2/4", "4/4") + music)
  text = write_tune(song, 1000)
  expect timeline_of(read_tune(text)) == timeline_of(song)
  text.lines()[5..].join(" ")
}

pub fn read_error_of(text: Str) -> ReadError? {
  _ = read_tune(text) catch error { return error }
  none
}

pub fn message_for(text: Str) -> Text? {
  read_error_of(text).map(error => read_error_message(error))
}
