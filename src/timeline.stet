// When each sound and each syllable of a tune starts and ends.

import ./fraction { Fraction, is_sum, zero }
import ./pitch { Pitch }
import ./tune { Note, Syllable, Tune, has_sound_ties, leftover_words, sung_words, syllable_on }
import ./tune_error { TuneError, TuneReason }

// Times are in whole notes from the start of the tune, and each list is in order of time.
pub data Timeline { tones: List<Tone>, verses: List<TimedVerse>, length: Fraction }

// One unbroken sound. Tied notes make a single tone, and a rest is a gap between two.
pub data Tone { pitch: Pitch, start: Fraction, end: Fraction }

pub data TimedVerse { cues: List<Cue>, leftovers: List<Syllable> }

// A syllable as it's sung. It starts on `pitch`, and ends with the last note that holds it.
pub data Cue { syllable: Syllable, pitch: Pitch, start: Fraction, end: Fraction }

pub fn timeline_of(song: Tune) -> Timeline fails TuneError {
  // **No lost words.** Each verse has its own syllables and its own leftovers, once and in order,
  // and no syllable belongs to a verse that isn't there.
  claim if succeeds { result.verses.size == song.verses.size }
  claim if succeeds {
    every verse, timed in result.verses {
      timed.cues.map(cue => cue.syllable) == sung_words(song.notes, verse)
        and timed.leftovers == leftover_words(song.verses, verse)
    }
  }

  claim if succeeds {
    every note in song.notes { note.lyrics.size <= result.verses.size }
  }

  // **Ties.** No edit can make a tone change its pitch partway through.
  claim if succeeds { has_sound_ties(song.notes) }

  // **Exact time.** Tones and syllables have the pitches and the times of their own notes.
  claim if succeeds {
    times_of(song.notes) returns starts
      and result.length == starts[song.notes.size]
      and are_tones_of(result.tones, song.notes, starts)
      and every verse, timed in result.verses { are_cues_of(timed.cues, song.notes, starts, verse) }
  }

  // A tune that makes sense is only refused if its times can't be added up.
  claim if makes_sense(song) and times_of(song.notes) returns _ { succeeds }

  for at in 0..song.notes.size {
    if fault_in_note(song, at) is some(reason) { fail TuneError { reason, note: at } }
  }

  times = times_of(song.notes)
  verses = List.filled_by(song.verses.size, verse => TimedVerse {
    cues: cues_of(song.notes, times, verse),
    leftovers: song.verses[verse].leftovers.map(leftover => leftover.syllable),
  })

  Timeline { tones: tones_of(song.notes, times), verses, length: times[song.notes.size] }
}

spec fn makes_sense(song: Tune) -> Bool {
  has_sound_ties(song.notes) and every note in song.notes {
    note.lyrics.size <= song.verses.size
      and (note.pitch is not none or every lyric in note.lyrics { lyric is not :syllable(_) })
  }
}

fn fault_in_note(song: Tune, at: Size) -> TuneReason? {
  require at < song.notes.size

  note = song.notes[at]
  is_rest = note.pitch is none
  if note.is_tied and (is_rest or song.notes.get(at + 1)?.pitch != note.pitch) { return :bad_tie }
  if is_rest and note.starts_syllable() { return :sung_rest }
  if note.lyrics.size > song.verses.size { :unknown_verse } else { none }
}

// Returns when each note starts, and then when the last one ends.
fn times_of(notes: [Note]) -> List<Fraction> fails TuneError {
  // **Exact time.** Each note starts exactly when the one before it ends.
  claim if succeeds {
    result.size == notes.size + 1
      and result[0] == zero
      and every at, note in notes { is_sum(result[at + 1], result[at], note.length) }
  }

  var times: List<Fraction> = [zero]
  for at, note in notes {
    times.push(times[at].plus(note.length) else fail TuneError { reason: :too_large, note: at })
  }

  times
}

// The first of the notes that are tied together, up to the one at `at`.
spec fn first_tied(notes: [Note], at: Int) -> Int {
  require 0 <= at <= notes.size
  claim 0 <= result <= at

  if at > 0 and notes[at - 1].is_tied { first_tied(notes, at - 1) } else { at }
}

spec fn tone_ending_with(notes: [Note], times: [Fraction], at: Int) -> Tone? {
  note = try notes.get(at)
  if note.is_tied { return none }
  Tone {
    pitch: try note.pitch,
    start: try times.get(first_tied(notes, at)),
    end: try times.get(at + 1),
  }
}

// Each note, or run of tied notes, has one tone that starts and ends with it.
spec fn are_tones_of(tones: [Tone], notes: [Note], times: [Fraction]) -> Bool {
  tones == range_list(0, notes.size).filter_map(at => tone_ending_with(notes, times, at))
}

fn tones_of(notes: [Note], times: [Fraction]) -> List<Tone> {
  require times.size == notes.size + 1
  claim if times[0] == zero { are_tones_of(result, notes, times) }

  var tones = List<Tone>(), start = zero
  for at, note in notes {
    invariant if times[0] == zero { start == times[first_tied(notes, at)] }
    invariant if times[0] == zero {
      tones == range_list(0, at).filter_map(i => tone_ending_with(notes, times, i))
    }

    if note.is_tied { continue }
    end = times[at + 1]
    if note.pitch is some(sounded) { tones.push(Tone { pitch: sounded, start, end }) }
    start = end
  }

  tones
}

spec fn onset(note: Note, start: Fraction, verse: Size) -> (Syllable, Pitch, Fraction)? {
  (try syllable_on(note, verse), try note.pitch, start)
}

// Each of the verse's syllables has one cue, with its own note's pitch and start.
spec fn are_cues_of(cues: [Cue], notes: [Note], times: [Fraction], verse: Size) -> Bool {
  times.size == notes.size + 1
    and cues.map(cue => (cue.syllable, cue.pitch, cue.start))
      == range_list(0, notes.size).filter_map(at => onset(notes[at], times[at], verse))
}

fn cues_of(notes: [Note], times: [Fraction], verse: Size) -> List<Cue> {
  require times.size == notes.size + 1
  claim are_cues_of(result, notes, times, verse)
  claim if every note in notes { note.pitch is not none or syllable_on(note, verse) is none } {
    result.map(cue => cue.syllable) == sung_words(notes, verse)
  }

  var cues = List<Cue>(), is_singing = false
  for at, note in notes {
    sounded = note.pitch else continue
    end = times[at + 1]
    match note.lyric(verse) {
      :syllable(syllable) => {
        cues.push(Cue { syllable, pitch: sounded, start: times[at], end })
        is_singing = true
      }
      // A tie holds a syllable whether or not the lyrics say so.
      :wordless => is_singing = is_singing and at > 0 and notes[at - 1].is_tied
      :hold => {}
    }

    if is_singing and edit cues.last() is some(cue) { cue.end = end }
  }

  cues
}
