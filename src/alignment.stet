// Pairs one line's syllables with the notes above it, and merges two lines under the same notes.

import ./lyrics { Step, syllables_written }
import ./tune { Lyric, Syllable }

// The music as lyrics see it. A note has its index in the tune, and rests are left out.
pub type Place = note(Size) | bar_line

pub data Alignment {
  // What's sung at each place, until the words run out.
  lyrics: List<Lyric>,
  leftovers: List<Syllable>,
}

pub spec fn syllables_in(lyrics: [Lyric]) -> [Syllable] {
  lyrics.filter_map(lyric => if lyric is :syllable(syllable) { some(syllable) } else { none })
}

spec fn notes_in(places: [Place]) -> Int { places.count(place => place is :note(_)) }

spec fn are_paired_in_turn(lyrics: [Lyric], steps: [Step], places: [Place]) -> Bool {
  every at, lyric in lyrics {
    if places.get(at) is some(:note(_)) { steps.get(notes_in(places[..at])) == Step.sing(lyric) }
  }
}

pub fn align(steps: [Step], places: [Place]) -> Alignment {
  // **No lost words.** Each syllable is sung or left over, once and in order.
  claim syllables_in(result.lyrics) + result.leftovers == syllables_written(steps)

  // Only notes are sung, and nothing is left over until the last of them has been passed.
  claim result.lyrics.size <= places.size
  claim every at, lyric in result.lyrics { lyric is :wordless or places[at] is :note(_) }
  claim result.leftovers.is_empty() or result.lyrics.size == places.size

  // Unless the line skips to a bar, the first note gets its first lyric, the second its second, and
  // so on for as long as there are both.
  claim if not steps.has(:skip_to_next_bar) {
    are_paired_in_turn(result.lyrics, steps, places)
      and (result.lyrics.size == places.size
        or notes_in(places[..result.lyrics.size]) == steps.size)
  }

  var lyrics = List<Lyric>(), next = 0
  for at, place in places {
    invariant lyrics.size == at and next <= steps.size
    invariant if not steps.has(:skip_to_next_bar) {
      next == notes_in(places[..at]) and are_paired_in_turn(lyrics, steps, places)
    }

    step = steps.get(next) else break
    match (step, place) {
      (:sing(lyric), :note(_)) => {
        lyrics.push(lyric)
        next += 1
      }
      (:skip_to_next_bar, :bar_line) => {
        lyrics.push(:wordless)
        next += 1
      }
      (:sing(_), :bar_line) | (:skip_to_next_bar, :note(_)) => lyrics.push(:wordless)
    }
  }

  Alignment { lyrics, leftovers: steps[next..].filter_map(step => step.syllable()) }
}

// Puts two lines' lyrics on the same places. Each takes a syllable from either line, or failing
// that a hold. If both have a syllable, the second is left over.
pub fn merge(first: [Lyric], second: [Lyric]) -> Alignment {
  // **No lost words.**
  claim every word: Syllable {
    syllables_in(result.lyrics).count_of(word) + result.leftovers.count_of(word)
      == syllables_in(first).count_of(word) + syllables_in(second).count_of(word)
  }

  claim result.lyrics.size == max(first.size, second.size)
  claim every at, lyric in result.lyrics {
    match (first.get(at), second.get(at)) {
      (some(:syllable(syllable)), _) | (_, some(:syllable(syllable))) =>
        lyric == Lyric.syllable(syllable)
      (some(:hold), _) | (_, some(:hold)) => lyric is :hold
      else => lyric is :wordless
    }
  }

  var lyrics = List<Lyric>(), leftovers = List<Syllable>()
  for at in 0..max(first.size, second.size) {
    invariant every word: Syllable {
      syllables_in(lyrics).count_of(word) + leftovers.count_of(word)
        == syllables_in(first[..min(at, first.size)]).count_of(word)
          + syllables_in(second[..min(at, second.size)]).count_of(word)
    }

    one = first.get(at) else :wordless
    other = second.get(at) else :wordless
    lyrics.push(if one is :syllable(_) or other is :wordless { one } else { other })
    if one is :syllable(_) and other is :syllable(syllable) { leftovers.push(syllable) }
  }

  Alignment { lyrics, leftovers }
}
