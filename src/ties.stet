// Joins the notes of a tune that has just been read, where they're tied.

import ./pitch { Pitch }
import ./read_error { ReadReason }
import ./tune { Note, are_within_max_verses, has_sound_ties, sung_words }

// The pitch of each tone or rest, in which tied notes count as one.
pub spec fn tone_pitches(notes: [Note]) -> [Pitch?] {
  notes.flat_map(note => if note.is_tied { [] } else { [note.pitch] })
}

pub proof fn tones_agree(notes: [Note], others: [Note]) {
  require notes.size == others.size and every at, note in notes {
    note.pitch == others[at].pitch and note.is_tied == others[at].is_tied
  }

  claim tone_pitches(notes) == tone_pitches(others)

  if not notes.is_empty() {
    tones_agree(notes[..notes.size - 1], others[..others.size - 1])
  }
}

// Makes tied notes into one, so that an edit can't leave a tie where a bar line used to be.
pub fn join_ties(take notes: List<Note>) -> List<Note> fails ReadReason {
  // **No lost words.**
  claim if succeeds {
    every verse: Size { sung_words(result, verse) == sung_words(old notes, verse) }
  }

  // **Ties.**
  claim if succeeds and has_sound_ties(old notes) {
    has_sound_ties(result) and tone_pitches(result) == tone_pitches(old notes)
  }

  claim if succeeds and are_within_max_verses(old notes) { are_within_max_verses(result) }

  var joined = List<Note>()
  for at, note in take notes {
    invariant tone_pitches(joined) == tone_pitches((old notes)[..at])
      or not has_sound_ties(old notes)
    invariant joined.is_empty() == (at == 0)
    invariant if has_sound_ties(old notes) and joined.last() is some(last) and at > 0 {
      last.pitch == (old notes)[at - 1].pitch and last.is_tied == (old notes)[at - 1].is_tied
    }

    invariant if has_sound_ties(old notes) {
      every i in 1..joined.size {
        if joined[i - 1].is_tied {
          joined[i].pitch is not none and joined[i].pitch == joined[i - 1].pitch
        }
      }
    }

    if edit joined.last() is some(last) and last.is_tied and not starts_something(note) {
      last.length = last.length.plus(note.length) else fail :too_large
      last.is_tied = note.is_tied
    } else {
      joined.push(note)
    }
  }

  joined
}

fn starts_something(note: Note) -> Bool {
  note.new_key is not none or note.new_meter is not none or note.starts_syllable()
}
