// Works out which notes and which verse each line of lyrics belongs to.

import ./lyrics { Place, align, parse_lyrics }
import ./symbols { Symbol }
import ./tune { Leftover, Tune, Verse }

// A song's music and lyrics, as they alternate down the page.
pub type Sheet { passages: List<Passage>, note_count: Size = 0, is_at_bar_line: Bool = false }
  where passages.size > 0

// Some music, and the lines of lyrics under it. The first line is the first verse's.
type Passage { places: List<Place> = [], lines: List<LyricLine> = [] }

type LyricLine { number: Int, text: Text }

pub fn Sheet.new() -> Sheet { Sheet { passages: [Passage {}] } }

pub fn Sheet.add_music(edit self, symbol: Symbol) {
  if symbol is not :note(_, _) | :rest(_) | :rest_for_bars(_) | :bar_line { return }
  if not @passage().lines.is_empty() {
    @passages.push(Passage {})
    @is_at_bar_line = false
  }

  if symbol is :bar_line {
    // A double bar line has no bar inside it for lyrics to skip.
    if not @is_at_bar_line { @passage().places.push(:bar_line) }
  } else {
    index = @note_count
    if symbol is :note(_, _) { @passage().places.push(:note(index)) }
    @note_count += 1
  }

  @is_at_bar_line = symbol is :bar_line
}

// Adds the next verse's line, or goes on with the last line if that ended with a backslash.
pub fn Sheet.add_lyrics(edit self, number: Int, text: Str) {
  if edit @passage().lines.last() is some(last) and is_unfinished(last.text) {
    last.continue_with(text)
  } else {
    @passage().lines.push(LyricLine { number, text })
  }
}

pub fn Sheet.continue_lyrics(edit self, text: Str) {
  edit last = @passage().lines.last() else panic("this is only called straight after lyrics")
  last.continue_with(text)
}

// Gives the tune's notes their lyrics, and its verses their leftovers.
pub fn Sheet.set_to(self, edit song: Tune) {
  for passage in @passages {
    song.verses.grow_to(passage.lines.size, Verse {})
    for verse, line in passage.lines {
      alignment = align(parse_lyrics(line.words()), passage.places)
      for at, lyric in alignment.lyrics {
        if lyric is not :wordless and passage.places[at] is :note(index) {
          edit note = song.notes.get(index) else panic("the tune has the same notes as the sheet")
          note.lyrics.grow_to(verse, :wordless)
          note.lyrics.push(lyric)
        }
      }

      for syllable in alignment.leftovers {
        song.verses[verse].leftovers.push(Leftover { syllable, line: line.number })
      }
    }
  }
}

fn Sheet.passage(self) -> edit Passage { @passages[@passages.size - 1] }

fn LyricLine.words(self) -> Str {
  if is_unfinished(@text) { @text.trim_suffix("\\") } else { @text }
}

fn LyricLine.continue_with(edit self, text: Str) {
  if is_unfinished(@text) { _ = @text.pop() }
  @text += " {text}"
}

// Whether the text ends with a backslash that isn't itself escaped.
fn is_unfinished(text: Str) -> Bool {
  last_other = text.bytes.find_last_where(byte => byte != '\\') else -1
  (text.size - 1 - last_other) % 2 == 1
}
