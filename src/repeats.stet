// Follows a tune's repeat signs, and keeps what's written between them so that it can be played
// again.

import scan { Position }
import ./melody { Melody, Setting }
import ./read_error { ReadError, ReadReason }
import ./symbols { BarLine, Symbol }

pub type Repeats {
  section: Section,
  // The first repeat sign since the last note or rest.
  recent_sign: Position? = none,
}

// The music since the place that a repeat would go back to.
type Section {
  start: Start,
  // The index in the tune of its first note or rest.
  first_note: Size,
  // Its symbols, and the setting at the first of them. Earlier fields are part of the setting.
  setting: Setting,
  symbols: List<Symbol> = [],
}

type Start =
  | plain  // This is the start of the tune, or the end of a repeat.
  | opened(Position)
  | double_bar_line(Position)
  | mid_rhythm(Position)  // This is a double bar line inside a tuplet or a broken rhythm.

// What's played a second time. Its notes and rests were first played at `start..end` in the tune.
pub data Repeat { start: Size, end: Size, setting: Setting, symbols: List<Symbol> }

pub fn Repeats.new(melody: Melody) -> Repeats { Repeats { section: Section(:plain, melody) } }

// Follows a symbol that's about to be added to the melody. If that closes a repeat that has any
// notes or rests, this returns it.
pub fn Repeats.add(edit self, symbol: Symbol, at: Position, melody: Melody) -> Repeat?
    fails ReadError {
  match symbol {
    :bar_line(sign) => return @add_bar_line(sign, at, melody)
    :broken_rhythm(_, _) => if melody.note_count() > 0 {
      // The arrow reaches back past any bar lines to the note before.
      if @recent_sign is some(sign) { fail fault(sign, :repeat_in_rhythm) }
      if @section.first_note == melody.note_count() { @section.start = @section.start.in_rhythm() }
    }
    :note(_, _) | :rest(_) | :rest_for_bars(_) => @recent_sign = none
    else => {}
  }

  @section.keep(symbol, melody)
  none
}

pub fn Repeats.add_field(edit self, letter: u8, value: Str, melody: Melody) {
  @section.keep(:field(letter, value), melody)
}

pub fn Repeats.check_closed(self) fails ReadError {
  if @section.start is :opened(sign) { fail fault(sign, :unclosed) }
}

fn Repeats.add_bar_line(edit self, sign: BarLine, at: Position, melody: Melody) -> Repeat?
    fails ReadError {
  if sign is :ordinary | :double | :final {
    if sign is :ordinary or @section.start is :opened(_) {
      @section.keep(:bar_line(sign), melody)
    } else {
      start = if melody.is_mid_rhythm() { Start.mid_rhythm(at) } else { :double_bar_line(at) }
      @section = Section(start, melody)
    }

    return none
  }

  if melody.is_mid_rhythm() { fail fault(at, :repeat_in_rhythm) }
  @recent_sign = @recent_sign else at
  if sign is :repeat_start {
    if @section.start is :opened(_) { fail fault(at, :nested_repeat) }
    @section = Section(:opened(at), melody)
    return none
  }

  start = if sign is :repeat_end_and_start { Start.opened(at) } else { :plain }
  replace(edit @section, Section(start, melody)).close(melody.note_count())
}

fn Section.new(start: Start, melody: Melody) -> Section {
  Section { start, first_note: melody.note_count(), setting: melody.setting() }
}

fn Section.keep(edit self, symbol: Symbol, melody: Melody) {
  // A tempo is for the whole tune, so it isn't given again.
  if symbol is :ornament | :field('Q', _) { return }
  if @symbols.is_empty() {
    if symbol is :field(_, _) | :bar_line(_) { return }
    @setting = melody.setting()
  }

  @symbols.push(symbol)
}

fn Section.close(take self, end: Size) -> Repeat? fails ReadError {
  if @start is :mid_rhythm(sign) { fail fault(sign, :repeat_in_rhythm) }
  if @first_note == end { return none }
  Repeat { start: @first_note, end, setting: @setting, symbols: take @symbols }
}

fn Start.in_rhythm(self) -> Start {
  if self is :double_bar_line(at) { :mid_rhythm(at) } else { self }
}

fn fault(at: Position, reason: ReadReason) -> ReadError {
  ReadError { line: at.line, column: at.column, reason }
}
