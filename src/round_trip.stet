// The game saves what's written over its own song files, so each text is read back before it's
// handed over.

import ./fraction { Natural }
import ./reader { read_tune }
import ./timeline { Timeline, timeline_of }
import ./tune { Tune, max_verses }
import ./tune_error { TuneError }
import ./writer { write_tune }

pub fn write_checked(song: Tune, max_bars: Natural) -> Text fails TuneError {
  if song.verses.size > max_verses { fail TuneError { reason: :too_many_verses } }

  expected = timeline_of(song)
  text = write_tune(song, max_bars)
  check_reads_back(text, expected)
  text
}

fn check_reads_back(text: Str, expected: Timeline) fails TuneError {
  // Reading adds up lengths in another order, so near the limit of 64 bits only it may overflow.
  reread = read_tune(text) catch error {
    fail TuneError { reason: if error.reason is :too_large { :too_large } else { :failed_check } }
  }

  // An index into the notes that were read back would mean nothing to the caller.
  actual = timeline_of(reread) catch error { fail TuneError { reason: error.reason } }

  if actual != expected { fail TuneError { reason: :failed_check } }
}
