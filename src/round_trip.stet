// The game saves what's written over its own song files, so each text is read back before it's
// handed over.

import ./fraction { Fraction, Natural }
import ./reader { read_tune }
import ./rhythm { Tempo }
import ./timeline { Timeline, timeline_of }
import ./tune { Field, Tune, max_verses }
import ./tune_error { TuneError }
import ./writer { write_tune }

pub fn write_checked(song: Tune, max_bars: Natural) -> Text fails TuneError {
  if song.verses.size > max_verses { fail TuneError { reason: :too_many_verses } }

  expected = timeline_of(song)
  text = write_tune(song, max_bars)
  check_reads_back(text, heading_of(song), expected)
  text
}

// What has to be kept apart from the timeline. Reading drops the spaces around a text and puts a
// beat in lowest terms, so those don't count as changes.
type Heading { number: Natural, title: Text, information: List<Field>, tempo: Tempo? }

fn heading_of(song: Tune) -> Heading {
  Heading {
    number: song.number,
    title: song.title.trim(),
    information: song.information.map(field => field.trimmed()),
    tempo: song.tempo.map(tempo => Tempo {
      ..tempo,
      beat: Fraction(tempo.beat.numerator, tempo.beat.denominator),
    }),
  }
}

fn check_reads_back(text: Str, heading: Heading, expected: Timeline) fails TuneError {
  // Reading adds up lengths in another order, so near the limit of 64 bits only it may overflow.
  reread = read_tune(text) catch error {
    fail TuneError { reason: if error.reason is :too_large { :too_large } else { :failed_check } }
  }

  // An index into the notes that were read back would mean nothing to the caller.
  actual = timeline_of(reread) catch error { fail TuneError { reason: error.reason } }

  if actual != expected or heading_of(reread) != heading {
    fail TuneError { reason: :failed_check }
  }
}
