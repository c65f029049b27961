// Collects a song's music and lines of lyrics as they're read. src/verses.stet then pairs the two,
// a passage at a time.

import ./lyrics { LyricLine }
import ./read_error { ReadError, line_fault }
import ./symbols { Symbol }
import ./tune {
  Syllable, Tune, Verse, are_within_max_verses, is_same_music, max_verses, times_kept,
}
import ./verses { Passage, Turn, have_own_second_times, have_turns, is_in_order }

// A song's music and lyrics, as they alternate down the page.
pub type Sheet { passages: List<Passage>, turns: List<Turn> = [], is_at_bar_line: Bool = false }
  where passages.size > 0
  // No note has two places, so no lyric can be put on top of another.
  claim every passage in @passages { is_in_order(passage.places) }
  claim every passage in @passages { have_turns(passage.places, @turns) }
  claim every passage in @passages { have_own_second_times(@turns, passage.places) }
  claim every j, later in @passages {
    every i in 0..j {
      every place in later.places { place is :bar_line or not @passages[i].places.has(place) }
    }
  }

pub fn Sheet.new() -> Sheet { Sheet { passages: [Passage {}] } }

pub fn Sheet.add_music(edit self, symbol: Symbol) {
  if not symbol.is_note_or_rest() and symbol is not :bar_line(_) { return }
  if not @passage().lines.is_empty() {
    @passages.push(Passage {})
    @is_at_bar_line = false
  }

  if symbol is :bar_line(_) {
    // A double bar line has no bar inside it for lyrics to skip.
    if not @is_at_bar_line { @passage().places.push(:bar_line) }
  } else {
    index = @turns.size
    if symbol is :note(_, _) { @passage().places.push(:note(index)) }
    @turns.push(:not_repeated)
  }

  @is_at_bar_line = symbol is :bar_line(_)
}

// The notes and rests at `start..end` in the tune are played again, and any after them are a first
// ending.
pub fn Sheet.repeat(edit self, start: Size, end: Size) {
  // Each is played again in its order, after all that has been played so far.
  claim every index in start..min(end, old @turns.size) {
    @turns[index] is :repeated_at(second) and second == old @turns.size + index - start
  }

  written = @turns.size
  for index in start..written {
    if index < end {
      @turns[index] = :repeated_at(@turns.size)
      @turns.push(:not_repeated)
    } else {
      @turns[index] = :in_first_ending
    }
  }
}

// Adds the next verse's line, or goes on with the last line if that ended with a backslash.
pub fn Sheet.add_lyrics(edit self, number: Int, text: Str) {
  if edit @passage().lines.last() is some(last) and last.is_unfinished() {
    last.continue_with(text)
  } else {
    @passage().lines.push(LyricLine { number, text })
  }
}

pub fn Sheet.continue_lyrics(edit self, text: Str) {
  edit last = @passage().lines.last() else panic("this is only called straight after lyrics")
  last.continue_with(text)
}

fn Sheet.passage(self) -> edit Passage { @passages[@passages.size - 1] }

pub fn Sheet.verse_count(self) -> Size {
  // Every line has a verse, and the last verse has a line.
  claim every passage in @passages { passage.lines.size <= passage.lines_for(result, @turns) }
  claim result == 0
    or any passage in @passages { passage.lines.size > passage.lines_for(result - 1, @turns) }

  var count = 0
  for passage in @passages {
    count = max(count, passage.lines.size.ceil_div(passage.lines_per_verse(@turns)))
  }

  count
}

// Refuses the first line of a verse too many. A later repeat may make lines go in twos, so this
// has to wait until none can follow.
pub fn Sheet.check_verse_count(self) fails ReadError {
  claim fails == (@verse_count() > max_verses)

  for passage in @passages {
    if passage.lines.get(max_verses * passage.lines_per_verse(@turns)) is some(line) {
      fail line_fault(line.number, :too_many_verses)
    }
  }
}

// How many times a verse has to sing a syllable or leave it over.
pub spec fn Sheet.times_due(self, word: Syllable, verse: Size) -> Int {
  if verse >= @verse_count() { return 0 }
  @passages.sum(passage => passage.times_due(word, verse, @turns))
}

// Gives the tune's notes their lyrics, and its verses their leftovers.
pub fn Sheet.set_to(self, edit song: Tune) {
  proved require song.has_no_words() and @verse_count() <= max_verses

  // **No lost words.** Each syllable is sung each time that its verse reaches it, or is left over
  // from that verse.
  claim every verse: Size {
    every word: Syllable {
      times_kept(song.notes, song.verses, word, verse) == @times_due(word, verse)
    }
  }

  claim is_same_music(song.notes, old song.notes)
  claim song.verses.size <= max_verses and are_within_max_verses(song.notes)

  song.verses.grow_to(@verse_count(), Verse {})
  for at, passage in @passages {
    invariant every later in @passages[at..] {
      every index, note in song.notes {
        if later.reaches(index, @turns) { note.lyrics.is_empty() }
      }
    }

    invariant every verse: Size {
      every word: Syllable {
        times_kept(song.notes, song.verses, word, verse)
          == if verse < song.verses.size {
            @passages[..at].sum(done => done.times_due(word, verse, @turns))
          } else {
            0
          }
      }
    }

    passage.set_to(edit song.notes, edit song.verses, @turns)
  }
}
