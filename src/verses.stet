// Works out which notes and which verse each of a passage's lines of lyrics belongs to.

import ./alignment { Place, align, merge, syllables_in }
import ./lyrics { LyricLine, parse_lyrics }
import ./tune { Leftover, Lyric, Note, Syllable, Verse, is_same_music, times_kept, times_sung }

// Each note and rest of the tune has a turn, which says whether it's played again, and at what
// index.
pub type Turn = before(Size) | in_first_ending | last

// Some music, and the lines of lyrics under it, from the first verse's on. The places are those of
// the first time through.
pub data Passage { places: List<Place> = [], lines: List<LyricLine> = [] }

// That's once for each time that it's in the verse's lines, or in a chorus. In a line that serves
// both times, it's once more for each note that it's under and that's played again.
pub spec fn Passage.times_due(self, word: Syllable, verse: Size, turns: [Turn]) -> Int {
  if not @goes_in_twos(turns) {
    only = @lines.get(if @lines.size == 1 { 0 } else { verse }) else return 0
    return only.times_written(word)
  }

  at = if @lines.size <= 2 { 0 } else { 2 * verse }
  line = @lines.get(at) else return 0
  if @lines.get(at + 1) is some(partner) {
    return line.times_written(word) + partner.times_written(word)
  }

  sung = align(parse_lyrics(line.words()), @places).lyrics
  line.times_written(word)
    + times_repeated(sung, word, @places.map(place => second_place(place, turns)))
}

spec fn Passage.goes_in_twos(self, turns: [Turn]) -> Bool {
  any place in @places {
    place is :note(index) and turns.get(index) is some(:before(_) | :in_first_ending)
  }
}

spec fn times_repeated(lyrics: [Lyric], word: Syllable, again: [Place]) -> Int {
  last = lyrics.last() else return 0
  is_repeated = last == Lyric.syllable(word) and again.get(lyrics.size - 1) is some(:note(_))
  times_repeated(lyrics[..lyrics.size - 1], word, again) + if is_repeated { 1 } else { 0 }
}

pub spec fn Passage.lines_for(self, verses: Int, turns: [Turn]) -> Int {
  if @goes_in_twos(turns) { 2 * verses } else { verses }
}

pub type LinesPerVerse = Int where 1 <= it <= 2

// Under a repeat, a verse has a line for the first time and one for the second.
pub fn Passage.lines_per_verse(self, turns: [Turn]) -> LinesPerVerse {
  proved require have_turns(@places, turns)
  claim (result == 2) == @goes_in_twos(turns)

  if @places.any(place => place is :note(index) and turns[index] is not :last) { 2 } else { 1 }
}

// Returns where each place is played for the second time. One that isn't is passed over, just as a
// bar line is.
fn second_places(places: [Place], turns: [Turn]) -> List<Place> {
  proved require have_turns(places, turns)
  claim result == places.map(place => second_place(place, turns))

  places.map(place => {
    if place is :note(first) and turns[first] is :before(second) {
      Place.note(second)
    } else {
      :bar_line
    }
  })
}

pub spec fn have_turns(places: [Place], turns: [Turn]) -> Bool {
  every place in places {
    if place is :note(index) { index < turns.size }
  }
}

spec fn second_place(place: Place, turns: [Turn]) -> Place {
  :note(first) = place else return :bar_line
  if turns.get(first) is some(:before(second)) { :note(second) } else { :bar_line }
}

// Whether this passage's words go on the note at `index`, for its first time or its second.
pub spec fn Passage.reaches(self, index: Size, turns: [Turn]) -> Bool {
  any place in @places {
    place is :note(first) and (first == index or turns.get(first) == Turn.before(index))
  }
}

// Whether no two notes are played again at one index, and none at any of these places.
pub spec fn are_fresh(turns: [Turn], places: [Place]) -> Bool {
  every at, turn in turns {
    if turn is :before(index) {
      index < turns.size
        and not places.has(:note(index))
        and every other in 0..at { turns[other] != turn }
    }
  }
}

pub fn Passage.set_to(self, edit notes: List<Note>, edit verses: List<Verse>, turns: [Turn]) {
  proved require is_in_order(@places) and have_turns(@places, turns) and are_fresh(turns, @places)
  proved require every index, note in notes {
    if @reaches(index, turns) { note.lyrics.is_empty() }
  }

  claim is_same_music(notes, old notes) and verses.size == old verses.size
  claim every index, note in notes {
    if @reaches(index, turns) {
      note.lyrics.size <= verses.size
    } else {
      note == (old notes)[index]
    }
  }

  claim every verse: Size {
    every word: Syllable {
      times_kept(notes, verses, word, verse)
        == times_kept(old notes, old verses, word, verse)
          + if verse < verses.size { @times_due(word, verse, turns) } else { 0 }
    }
  }

  again = second_places(@places, turns)
  lines_per_verse = @lines_per_verse(turns)
  for verse in 0..verses.size {
    invariant have_lyrics_up_to(notes, @places, verse) and have_lyrics_up_to(notes, again, verse)
    invariant every other: Size {
      every word: Syllable {
        times_kept(notes, verses, word, other)
          == times_kept(old notes, old verses, word, other)
            + if other < verse { @times_due(word, other, turns) } else { 0 }
      }
    }

    part = @part_for(verse, lines_per_verse, again, proof_only(turns))
    add_verse(edit notes, verse, part.first_time, @places)
    add_verse(edit notes, verse, part.second_time, again)
    verses[verse].leftovers.append(take part.leftovers)
  }
}

// What one verse sings at a passage's places, each time that they're played.
type Part {
  first_time: List<Lyric> = [],
  second_time: List<Lyric> = [],
  leftovers: List<Leftover> = [],
}

fn Passage.part_for(
  self,
  verse: Size,
  lines_per_verse: LinesPerVerse,
  again: [Place],
  turns: ProofOnly<[Turn]>,
) -> Part {
  proved require again == @places.map(place => second_place(place, turns))
    and (lines_per_verse == 2) == @goes_in_twos(turns)
  claim are_on_notes(result.first_time, @places) and are_on_notes(result.second_time, again)
  claim every word: Syllable {
    syllables_in(result.first_time).count_of(word)
        + syllables_in(result.second_time).count_of(word)
        + result.leftovers.map(leftover => leftover.syllable).count_of(word)
      == @times_due(word, verse, turns)
  }

  // Lines for the first verse alone are a chorus, which every verse sings.
  at = if @lines.size <= lines_per_verse { 0 } else { verse * lines_per_verse }
  line = @lines.get(at) else return Part {}
  first = align(parse_lyrics(line.words()), @places)
  var part = Part { leftovers: line.leave_over(first.leftovers), first_time: take first.lyrics }
  if lines_per_verse == 1 { return part }

  partner = @lines.get(at + 1) else {
    part.second_time = split(part.first_time, again).repeated
    return part
  }

  second = align(parse_lyrics(partner.words()), @places)
  Split { once, repeated } = split(second.lyrics, again)
  merged = merge(part.first_time, once)
  part.leftovers.append(partner.leave_over(merged.leftovers + second.leftovers))
  part.first_time = take merged.lyrics
  part.second_time = repeated
  part
}

spec fn are_on_notes(lyrics: [Lyric], places: [Place]) -> Bool {
  lyrics.size <= places.size
    and every at, lyric in lyrics { lyric is :wordless or places[at] is :note(_) }
}

// A line's lyrics on the notes that are played once, and on those that are played again. Each is
// wordless at the other's places.
type Split { once: List<Lyric> = [], repeated: List<Lyric> = [] }

fn split(lyrics: [Lyric], again: [Place]) -> Split {
  proved require lyrics.size <= again.size
  claim every word: Syllable {
    syllables_in(result.repeated).count_of(word) == times_repeated(lyrics, word, again)
  }

  claim result.once.size == lyrics.size and result.repeated.size == lyrics.size
  claim every at, lyric in lyrics {
    (result.once[at], result.repeated[at])
      == if again[at] is :note(_) { (Lyric.wordless, lyric) } else { (lyric, Lyric.wordless) }
  }

  claim every word: Syllable {
    syllables_in(result.once).count_of(word) + syllables_in(result.repeated).count_of(word)
      == syllables_in(lyrics).count_of(word)
  }

  var parts = Split {}
  for at, lyric in lyrics {
    invariant every word: Syllable {
      syllables_in(parts.repeated).count_of(word) == times_repeated(lyrics[..at], word, again)
    }

    is_repeated = again[at] is :note(_)
    parts.once.push(if is_repeated { :wordless } else { lyric })
    parts.repeated.push(if is_repeated { lyric } else { :wordless })
  }

  parts
}

fn add_verse(edit notes: List<Note>, verse: Size, lyrics: [Lyric], places: [Place]) {
  require lyrics.size <= places.size
  proved require are_distinct(places) and have_lyrics_up_to(notes, places, verse)
  proved require every at, lyric in lyrics { lyric is :wordless or places[at] is :note(_) }

  // Each lyric is on the note that it was paired with, and nothing else changes.
  claim every at, lyric in lyrics {
    if lyric is not :wordless and places[at] is :note(index) {
      index < notes.size and notes[index].lyrics.get(verse) == lyric
    }
  }

  claim is_same_music(notes, old notes) and differ_only_at(places, notes, old notes)
  claim have_lyrics_up_to(notes, places, verse + 1)
  claim every other: Size {
    every word: Syllable {
      times_sung(notes, word, other)
        == times_sung(old notes, word, other)
          + if other == verse { syllables_in(lyrics).count_of(word) } else { 0 }
    }
  }

  for at, lyric in lyrics {
    invariant have_lyrics_up_to(notes, places[at..], verse)
    invariant every other: Size {
      every word: Syllable {
        times_sung(notes, word, other)
          == times_sung(old notes, word, other)
            + if other == verse { syllables_in(lyrics[..at]).count_of(word) } else { 0 }
      }
    }

    if lyric is not :wordless and places[at] is :note(index) {
      edit note = notes.get(index) else panic("the tune has the same notes as the sheet")
      note.lyrics.grow_to(verse, :wordless)
      note.lyrics.push(lyric)
    }
  }
}

pub spec fn is_in_order(places: [Place]) -> Bool {
  every j, later in places {
    every i in 0..j {
      if places[i] is :note(a) and later is :note(b) { a < b }
    }
  }
}

spec fn are_distinct(places: [Place]) -> Bool {
  every j, later in places {
    every i in 0..j { later is :bar_line or places[i] != later }
  }
}

// Whether the notes at these places have nothing yet for `verse`, or for any after it.
spec fn have_lyrics_up_to(notes: [Note], places: [Place], verse: Int) -> Bool {
  every place in places {
    if place is :note(index) and index < notes.size { notes[index].lyrics.size <= verse }
  }
}

spec fn differ_only_at(places: [Place], notes: [Note], others: [Note]) -> Bool {
  every index: Size {
    places.has(:note(index)) or notes.get(index) == others.get(index)
  }
}
