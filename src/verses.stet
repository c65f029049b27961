// Works out which notes and which verse each line of lyrics belongs to.

import ./lyrics { Place, align, parse_lyrics, syllables_in, syllables_written }
import ./read_error { ReadReason }
import ./symbols { Symbol }
import ./tune {
  Leftover, Lyric, Note, Syllable, Tune, Verse, are_within_max_verses, is_same_music, max_verses,
  times_kept, times_sung,
}

// A song's music and lyrics, as they alternate down the page.
pub type Sheet { passages: List<Passage>, note_count: Size = 0, is_at_bar_line: Bool = false }
  where passages.size > 0
  claim every passage in @passages { passage.lines.size <= max_verses }
  // No note has two places, so no lyric can be put on top of another.
  claim every passage in @passages { is_in_order(passage.places) }
  claim every passage in @passages {
    every place in passage.places {
      if place is :note(index) { index < @note_count }
    }
  }
  claim every j, later in @passages {
    every i in 0..j {
      every place in later.places { place is :bar_line or not @passages[i].places.has(place) }
    }
  }

// Some music, and the lines of lyrics under it. The first line is the first verse's.
type Passage { places: List<Place> = [], lines: List<LyricLine> = [] }

type LyricLine { number: Int, text: Text }

pub fn Sheet.new() -> Sheet { Sheet { passages: [Passage {}] } }

pub fn Sheet.add_music(edit self, symbol: Symbol) {
  if symbol is not :note(_, _) | :rest(_) | :rest_for_bars(_) | :bar_line(_) { return }
  if not @passage().lines.is_empty() {
    @passages.push(Passage {})
    @is_at_bar_line = false
  }

  if symbol is :bar_line(_) {
    // A double bar line has no bar inside it for lyrics to skip.
    if not @is_at_bar_line { @passage().places.push(:bar_line) }
  } else {
    index = @note_count
    if symbol is :note(_, _) { @passage().places.push(:note(index)) }
    @note_count += 1
  }

  @is_at_bar_line = symbol is :bar_line(_)
}

// Passes over the notes and rests at `start..end` in the tune, as they're played again.
pub fn Sheet.repeat(edit self, start: Size, end: Size) {
  for _ in start..end { @note_count += 1 }
}

// Adds the next verse's line, or goes on with the last line if that ended with a backslash.
pub fn Sheet.add_lyrics(edit self, number: Int, text: Str) fails ReadReason {
  if edit @passage().lines.last() is some(last) and is_unfinished(last.text) {
    last.continue_with(text)
  } else {
    if @passage().lines.size == max_verses { fail :too_many_verses }
    @passage().lines.push(LyricLine { number, text })
  }
}

pub fn Sheet.continue_lyrics(edit self, text: Str) {
  edit last = @passage().lines.last() else panic("this is only called straight after lyrics")
  last.continue_with(text)
}

// How many times a syllable is in a verse's lines of lyrics, which include each chorus.
pub spec fn Sheet.times_written(self, word: Syllable, verse: Size) -> Int {
  if verse >= @verse_count() { return 0 }
  @passages.sum(passage => passage.times_written(word, verse))
}

spec fn Passage.times_written(self, word: Syllable, verse: Size) -> Int {
  line = @lines.get(if @lines.size == 1 { 0 } else { verse }) else return 0
  syllables_written(parse_lyrics(line.words())).count_of(word)
}

// Gives the tune's notes their lyrics, and its verses their leftovers.
pub fn Sheet.set_to(self, edit song: Tune) {
  proved require song.has_no_words()

  // **No lost words.** Each syllable in a verse's lines is on a note or left over, just once and in
  // that verse.
  claim every verse: Size {
    every word: Syllable {
      times_kept(song.notes, song.verses, word, verse) == @times_written(word, verse)
    }
  }

  claim is_same_music(song.notes, old song.notes)
  claim song.verses.size <= max_verses and are_within_max_verses(song.notes)

  song.verses.grow_to(@verse_count(), Verse {})
  for at, passage in @passages {
    invariant song.verses.size == @verse_count()
    invariant every later in @passages[at..] { have_lyrics_up_to(song.notes, later.places, 0) }
    invariant every verse: Size {
      every word: Syllable {
        times_kept(song.notes, song.verses, word, verse)
          == if verse < song.verses.size {
            @passages[..at].sum(done => done.times_written(word, verse))
          } else {
            0
          }
      }
    }

    passage.set_to(edit song.notes, edit song.verses)
  }
}

fn Sheet.verse_count(self) -> Size { @passages.map(passage => passage.lines.size).max() else 0 }

// A line for the first verse alone is a chorus, which every verse sings.
fn Passage.line_for(self, verse: Size) -> read LyricLine? {
  @lines.get(if @lines.size == 1 { 0 } else { verse })
}

fn Passage.set_to(self, edit notes: List<Note>, edit verses: List<Verse>) {
  proved require is_in_order(@places) and have_lyrics_up_to(notes, @places, 0)
  claim is_same_music(notes, old notes) and differ_only_at(@places, notes, old notes)
  claim verses.size == old verses.size and have_lyrics_up_to(notes, @places, verses.size)
  claim every verse: Size {
    every word: Syllable {
      times_kept(notes, verses, word, verse)
        == times_kept(old notes, old verses, word, verse)
          + if verse < verses.size { @times_written(word, verse) } else { 0 }
    }
  }

  for verse in 0..verses.size {
    invariant verses.size == old verses.size and have_lyrics_up_to(notes, @places, verse)
    invariant is_same_music(notes, old notes) and differ_only_at(@places, notes, old notes)
    invariant every other: Size {
      every word: Syllable {
        times_kept(notes, verses, word, other)
          == times_kept(old notes, old verses, word, other)
            + if other < verse { @times_written(word, other) } else { 0 }
      }
    }

    line = @line_for(verse) else continue
    alignment = align(parse_lyrics(line.words()), @places)
    add_verse(edit notes, verse, alignment.lyrics, @places)
    verses[verse].leftovers.append(alignment.leftovers.map(syllable => Leftover {
      syllable,
      line: line.number,
    }))
  }
}

fn add_verse(edit notes: List<Note>, verse: Size, lyrics: [Lyric], places: [Place]) {
  require lyrics.size <= places.size
  proved require is_in_order(places) and have_lyrics_up_to(notes, places, verse)
  proved require every at, lyric in lyrics { lyric is :wordless or places[at] is :note(_) }

  // Each lyric is on the note that it was paired with, and nothing else changes.
  claim every at, lyric in lyrics {
    if lyric is not :wordless and places[at] is :note(index) {
      index < notes.size and notes[index].lyrics.get(verse) == lyric
    }
  }

  claim is_same_music(notes, old notes) and differ_only_at(places, notes, old notes)
  claim have_lyrics_up_to(notes, places, verse + 1)
  claim every other: Size {
    every word: Syllable {
      times_sung(notes, word, other)
        == times_sung(old notes, word, other)
          + if other == verse { syllables_in(lyrics).count_of(word) } else { 0 }
    }
  }

  for at, lyric in lyrics {
    invariant have_lyrics_up_to(notes, places[at..], verse)
    invariant every other: Size {
      every word: Syllable {
        times_sung(notes, word, other)
          == times_sung(old notes, word, other)
            + if other == verse { syllables_in(lyrics[..at]).count_of(word) } else { 0 }
      }
    }

    if lyric is not :wordless and places[at] is :note(index) {
      edit note = notes.get(index) else panic("the tune has the same notes as the sheet")
      note.lyrics.grow_to(verse, :wordless)
      note.lyrics.push(lyric)
    }
  }
}

spec fn is_in_order(places: [Place]) -> Bool {
  every j, later in places {
    every i in 0..j {
      if places[i] is :note(a) and later is :note(b) { a < b }
    }
  }
}

// Whether the notes at these places have nothing yet for `verse`, or for any after it.
spec fn have_lyrics_up_to(notes: [Note], places: [Place], verse: Int) -> Bool {
  every place in places {
    if place is :note(index) and index < notes.size { notes[index].lyrics.size <= verse }
  }
}

spec fn differ_only_at(places: [Place], notes: [Note], others: [Note]) -> Bool {
  every index: Size {
    places.has(:note(index)) or notes.get(index) == others.get(index)
  }
}

fn Sheet.passage(self) -> edit Passage { @passages[@passages.size - 1] }

fn LyricLine.words(self) -> Str {
  if is_unfinished(@text) { @text.trim_suffix("\\") } else { @text }
}

fn LyricLine.continue_with(edit self, text: Str) {
  if is_unfinished(@text) { _ = @text.pop() }
  @text += " {text}"
}

// Whether the text ends with a backslash that isn't itself escaped.
fn is_unfinished(text: Str) -> Bool {
  last_other = text.bytes.find_last_where(byte => byte != '\\') else -1
  (text.size - 1 - last_other) % 2 == 1
}
