// Reads melodies and lyrics in a subset of ABC notation, says when each syllable is sung, and
// writes edited melodies back. This file has all that C can call.

// A panic would end the game, so no number or index in a song may cause one.
must only panic explicitly

import ./src/fraction { Fraction, Natural, Positive }
import ./src/read_error { ReadError }
import ./src/reader
import ./src/rhythm { Tempo }
import ./src/round_trip
import ./src/timeline { Timeline }
import ./src/tune { Tune }
import ./src/tune_error { TuneError }

// Reads one tune from the bytes of a song file.
export fn read_tune(text: [u8]) -> Tune fails ReadError { reader.read_tune(text) }

// Returns the tune's pitches, and each verse's syllables, with their exact times.
export fn timeline_of(song: Tune) -> Timeline fails TuneError { timeline.timeline_of(song) }

// Converts a time to ticks of a clock, such as 1000 or 44100 a second, and rounds it down. Returns
// none if the numbers don't fit in 64 bits.
export fn ticks(time: Fraction, tempo: Tempo, ticks_per_second: Positive) -> Int? {
  tempo.ticks(time, ticks_per_second)
}

// Writes a tune as ABC, working out its bar lines, ties and accidentals. The text has been read
// back and found to have the same timeline, number, title, fields and tempo. One very long note can
// fill any number of bars, so `max_bars` says how many the caller is willing to have.
export fn write_tune(song: Tune, max_bars: Natural) -> Text fails TuneError {
  // **Round trip.** No text is returned unless it reads back with the same timeline. That a good
  // tune is written, and not refused, is only tested.
  claim if succeeds { timeline_of(read_tune(result.bytes)) == timeline_of(song) }

  // **Round trip.** No text is returned unless it reads back with the same number, title, fields
  // and tempo, apart from any spaces around a text.
  claim if succeeds {
    saved = read_tune(result.bytes)
    saved.number == song.number
      and saved.title.trim() == song.title.trim()
      and saved.information.size == song.information.size
      and (every at, field in song.information {
        saved.information[at].letter == field.letter
          and saved.information[at].text.trim() == field.text.trim()
      })
      and is_same_tempo(saved.tempo, song.tempo)
  }

  // A tune with more verses than could be read back is refused for that, and isn't called a bug.
  claim if song.verses.size > 32 { fails TuneError { reason: :too_many_verses, .. } }

  round_trip.write_checked(song, max_bars)
}

spec fn is_same_tempo(first: Tempo?, second: Tempo?) -> Bool {
  (some(a), some(b)) = (first, second) else return first == second
  a.beats_per_minute == b.beats_per_minute
    and a.beat.numerator * b.beat.denominator == b.beat.numerator * a.beat.denominator
}

// Returns a sentence such as "line 4, column 9: chords aren't supported".
export fn read_error_message(error: ReadError) -> Text { "{error}" }

// Returns a sentence such as "note 3: a syllable can't be sung on a rest", counting notes from 1.
export fn tune_error_message(error: TuneError) -> Text { "{error}" }
