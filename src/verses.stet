// Works out which notes and which verse each of a passage's lines of lyrics belongs to.

import ./alignment { Place, align, merge, syllables_in }
import ./lyrics { LyricLine, parse_lyrics }
import ./tune { Leftover, Lyric, Note, Syllable, Verse, is_same_music, times_kept, times_sung }

// Each note and rest of the tune has a turn, which says whether it's played again, and at what
// index. A second time is a note of its own, which isn't repeated.
pub type Turn = repeated_at(Size) | in_first_ending | not_repeated

// Some music, and the lines of lyrics under it, from the first verse's on. The places are those of
// the first time through.
pub data Passage { places: List<Place> = [], lines: List<LyricLine> = [] }

// How many times a verse has to sing a syllable here, or leave it over. That's once for each time
// that it's in the verse's lines, or in a chorus. In a line that serves both times, it's once more
// for each note that it's under and that's played again.
pub spec fn Passage.times_due(self, word: Syllable, verse: Size, turns: [Turn]) -> Int {
  if not @goes_in_twos(turns) {
    only = @lines.get(if @lines.size == 1 { 0 } else { verse }) else return 0
    return only.times_written(word)
  }

  at = if @lines.size <= 2 { 0 } else { 2 * verse }
  line = @lines.get(at) else return 0
  if @lines.get(at + 1) is some(partner) {
    return line.times_written(word) + partner.times_written(word)
  }

  sung = align(parse_lyrics(line.words()), @places).lyrics
  line.times_written(word)
    + times_repeated(sung, word, @places.map(place => second_time_of(place, turns)))
}

spec fn Passage.goes_in_twos(self, turns: [Turn]) -> Bool {
  any place in @places {
    place is :note(index) and turns.get(index) is some(:repeated_at(_) | :in_first_ending)
  }
}

spec fn times_repeated(lyrics: [Lyric], word: Syllable, again: [Size?]) -> Int {
  last = lyrics.last() else return 0
  is_repeated = last == Lyric.syllable(word) and again.get(lyrics.size - 1) is some(some(_))
  times_repeated(lyrics[..lyrics.size - 1], word, again) + if is_repeated { 1 } else { 0 }
}

pub spec fn Passage.lines_for(self, verses: Int, turns: [Turn]) -> Int {
  if @goes_in_twos(turns) { 2 * verses } else { verses }
}

pub type LinesPerVerse = Int where 1 <= it <= 2

// Under a repeat, a verse has a line for the first time and one for the second.
pub fn Passage.lines_per_verse(self, turns: [Turn]) -> LinesPerVerse {
  proved require have_turns(@places, turns)
  claim (result == 2) == @goes_in_twos(turns)

  if @places.any(place => place is :note(index) and turns[index] is not :not_repeated) {
    2
  } else {
    1
  }
}

// Returns the index of each place's note the first time that it's played, or none for a bar line.
fn first_times(places: [Place]) -> List<Size?> {
  claim result == places.map(place => first_time_of(place))

  places.map(place => if place is :note(index) { some(index) } else { none })
}

// Returns the index of each place's note the second time, or none if it isn't played again.
fn second_times(places: [Place], turns: [Turn]) -> List<Size?> {
  proved require have_turns(places, turns)
  claim result == places.map(place => second_time_of(place, turns))

  places.map(place => {
    if place is :note(first) and turns[first] is :repeated_at(second) { some(second) } else { none }
  })
}

spec fn first_time_of(place: Place) -> Size? {
  if place is :note(index) { index } else { none }
}

spec fn second_time_of(place: Place, turns: [Turn]) -> Size? {
  :note(first) = place else return none
  if turns.get(first) is some(:repeated_at(second)) { second } else { none }
}

pub spec fn have_turns(places: [Place], turns: [Turn]) -> Bool {
  every place in places {
    if place is :note(index) { index < turns.size }
  }
}

// Whether this passage's words go on the note at `index`, for its first time or its second.
pub spec fn Passage.reaches(self, index: Size, turns: [Turn]) -> Bool {
  any place in @places {
    place is :note(first) and (first == index or turns.get(first) == Turn.repeated_at(index))
  }
}

// Whether each note that's repeated has an index of its own for its second time, which is neither
// another note's second time nor one of these places.
pub spec fn have_own_second_times(turns: [Turn], places: [Place]) -> Bool {
  every at, turn in turns {
    if turn is :repeated_at(index) {
      index < turns.size
        and not places.has(:note(index))
        and every other in 0..at { turns[other] != turn }
    }
  }
}

// Gives this passage's notes their lyrics in every verse, and each verse its leftovers.
pub fn Passage.set_to(self, edit notes: List<Note>, edit verses: List<Verse>, turns: [Turn]) {
  proved require is_in_order(@places)
    and have_turns(@places, turns)
    and have_own_second_times(turns, @places)
  proved require every index, note in notes {
    if @reaches(index, turns) { note.lyrics.is_empty() }
  }

  claim is_same_music(notes, old notes) and verses.size == old verses.size
  claim every index, note in notes {
    if @reaches(index, turns) {
      note.lyrics.size <= verses.size
    } else {
      note == (old notes)[index]
    }
  }

  claim every verse: Size {
    every word: Syllable {
      times_kept(notes, verses, word, verse)
        == times_kept(old notes, old verses, word, verse)
          + if verse < verses.size { @times_due(word, verse, turns) } else { 0 }
    }
  }

  if @lines.is_empty() { return }

  lines_per_verse = @lines_per_verse(turns)
  first = first_times(@places)
  again = if lines_per_verse == 2 { second_times(@places, turns) } else { [] }
  for verse in 0..verses.size {
    // The verses go on in order, so none is put on top of another.
    invariant have_lyrics_up_to(notes, first, verse) and have_lyrics_up_to(notes, again, verse)
    invariant every other: Size {
      every word: Syllable {
        times_kept(notes, verses, word, other)
          == times_kept(old notes, old verses, word, other)
            + if other < verse { @times_due(word, other, turns) } else { 0 }
      }
    }

    part = @part_for(verse, lines_per_verse, again, proof_only(turns))
    add_verse(edit notes, verse, part.first_time, first)
    add_verse(edit notes, verse, part.second_time, again)
    verses[verse].leftovers.append(take part.leftovers)
  }
}

// What one verse sings at a passage's places, each time that they're played.
type Part {
  first_time: List<Lyric> = [],
  second_time: List<Lyric> = [],
  leftovers: List<Leftover> = [],
}

// Under a repeat, `again` has the index of each place's second time, if it has one.
fn Passage.part_for(
  self,
  verse: Size,
  lines_per_verse: LinesPerVerse,
  again: [Size?],
  turns: ProofOnly<[Turn]>,
) -> Part {
  proved require (lines_per_verse == 2) == @goes_in_twos(turns)
  proved require lines_per_verse == 1 or again == @places.map(place => second_time_of(place, turns))
  claim are_on_notes(result.first_time, @places.map(place => first_time_of(place)))
  claim are_on_notes(result.second_time, again)
  claim every word: Syllable {
    syllables_in(result.first_time).count_of(word)
        + syllables_in(result.second_time).count_of(word)
        + result.leftovers.map(leftover => leftover.syllable).count_of(word)
      == @times_due(word, verse, turns)
  }

  // Lines for the first verse alone are a chorus, which every verse sings.
  at = if @lines.size <= lines_per_verse { 0 } else { verse * lines_per_verse }
  line = @lines.get(at) else return Part {}
  first = align(parse_lyrics(line.words()), @places)
  var part = Part { leftovers: line.leave_over(first.leftovers), first_time: take first.lyrics }
  if lines_per_verse == 1 { return part }

  partner = @lines.get(at + 1) else {
    part.second_time = split(part.first_time, again).repeated
    return part
  }

  second = align(parse_lyrics(partner.words()), @places)
  Split { once, repeated } = split(second.lyrics, again)
  merged = merge(part.first_time, once)
  part.leftovers.append(partner.leave_over(merged.leftovers + second.leftovers))
  part.first_time = take merged.lyrics
  part.second_time = repeated
  part
}

// Whether each syllable and hold has a note's index to go on.
spec fn are_on_notes(lyrics: [Lyric], indexes: [Size?]) -> Bool {
  lyrics.size <= indexes.size
    and every at, lyric in lyrics { lyric is :wordless or indexes[at] is not none }
}

// A line's lyrics on the notes that are played once, and on those that are played again. Each is
// wordless at the other's places.
type Split { once: List<Lyric> = [], repeated: List<Lyric> = [] }

fn split(lyrics: [Lyric], again: [Size?]) -> Split {
  proved require lyrics.size <= again.size
  claim every word: Syllable {
    syllables_in(result.repeated).count_of(word) == times_repeated(lyrics, word, again)
  }

  claim result.once.size == lyrics.size and result.repeated.size == lyrics.size
  claim every at, lyric in lyrics {
    (result.once[at], result.repeated[at])
      == if again[at] is not none { (Lyric.wordless, lyric) } else { (lyric, Lyric.wordless) }
  }

  claim every word: Syllable {
    syllables_in(result.once).count_of(word) + syllables_in(result.repeated).count_of(word)
      == syllables_in(lyrics).count_of(word)
  }

  var parts = Split {}
  for at, lyric in lyrics {
    invariant every word: Syllable {
      syllables_in(parts.repeated).count_of(word) == times_repeated(lyrics[..at], word, again)
    }

    is_repeated = again[at] is not none
    parts.once.push(if is_repeated { :wordless } else { lyric })
    parts.repeated.push(if is_repeated { lyric } else { :wordless })
  }

  parts
}

// Puts each lyric on the note whose index is beside it.
fn add_verse(edit notes: List<Note>, verse: Size, lyrics: [Lyric], indexes: [Size?]) {
  proved require are_distinct(indexes) and have_lyrics_up_to(notes, indexes, verse)
  proved require are_on_notes(lyrics, indexes)

  // Each lyric is on the note that it was paired with, and nothing else changes.
  claim every at, lyric in lyrics {
    if lyric is not :wordless and indexes[at] is some(index) {
      index < notes.size and notes[index].lyrics.get(verse) == lyric
    }
  }

  claim is_same_music(notes, old notes) and differ_only_at(indexes, notes, old notes)
  claim have_lyrics_up_to(notes, indexes, verse + 1)
  claim every other: Size {
    every word: Syllable {
      times_sung(notes, word, other)
        == times_sung(old notes, word, other)
          + if other == verse { syllables_in(lyrics).count_of(word) } else { 0 }
    }
  }

  for at, lyric in lyrics {
    invariant have_lyrics_up_to(notes, indexes[at..], verse)
    invariant every other: Size {
      every word: Syllable {
        times_sung(notes, word, other)
          == times_sung(old notes, word, other)
            + if other == verse { syllables_in(lyrics[..at]).count_of(word) } else { 0 }
      }
    }

    if lyric is not :wordless and indexes[at] is some(index) {
      edit note = notes.get(index) else panic("the tune has the same notes as the sheet")
      note.lyrics.grow_to(verse, :wordless)
      note.lyrics.push(lyric)
    }
  }
}

pub spec fn is_in_order(places: [Place]) -> Bool {
  every j, later in places {
    every i in 0..j {
      if places[i] is :note(a) and later is :note(b) { a < b }
    }
  }
}

spec fn are_distinct(indexes: [Size?]) -> Bool {
  every j, later in indexes {
    every i in 0..j { later is none or indexes[i] != later }
  }
}

// Whether the notes at these indexes have nothing yet for `verse`, or for any after it.
spec fn have_lyrics_up_to(notes: [Note], indexes: [Size?], verse: Int) -> Bool {
  every entry in indexes {
    if entry is some(index) and index < notes.size { notes[index].lyrics.size <= verse }
  }
}

spec fn differ_only_at(indexes: [Size?], notes: [Note], others: [Note]) -> Bool {
  every index: Size {
    indexes.has(some(index)) or notes.get(index) == others.get(index)
  }
}
