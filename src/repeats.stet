// Follows a tune's repeat signs, and keeps what's written between them so that it can be played
// again.

import scan { Position }
import ./melody { Melody, Setting }
import ./read_error { ReadError, ReadReason }
import ./symbols { BarLine, Symbol }

pub type Repeats {
  section: Section,
  // What the section would be if the double bar lines since the last note or rest were plain ones.
  interrupted: Section? = none,
  // The first repeat sign since the last note or rest.
  recent_sign: Position? = none,
  // A first ending that has been closed, until its second ending starts.
  unanswered: Position? = none,
}

// The music since the place that a repeat would go back to.
type Section {
  start: Start,
  // The index in the tune of its first note or rest.
  first_note: Size,
  // Its symbols, and the setting at the first of them. Earlier fields are part of the setting.
  setting: Setting,
  symbols: List<Symbol> = [],
  // From here on nothing is played again, so no more symbols are kept.
  first_ending: FirstEnding? = none,
}

type FirstEnding { sign: Position, first_note: Size }

type Start =
  | plain  // This is the start of the tune, or the end of a repeat.
  | opened(Position)
  | second_ending
  | double_bar_line(Position)
  | mid_rhythm(Position)  // This is a double bar line inside a tuplet or a broken rhythm.

// What's played a second time. Its notes and rests were first played at `start..end` in the tune,
// and any after those are its first ending.
pub data Repeat { start: Size, end: Size }

pub fn Repeats.new(melody: Melody) -> Repeats { Repeats { section: Section(:plain, melody) } }

// Follows a symbol that's about to be added to the melody. If that closes a repeat that has any
// notes or rests, this plays it again and returns it.
pub fn Repeats.add(edit self, symbol: Symbol, at: Position, edit melody: Melody) -> Repeat?
    fails ReadError | ReadReason {
  match symbol {
    :bar_line(sign) => return @add_bar_line(sign, at, edit melody)
    :broken_rhythm(_, _) => if melody.note_count() > 0 {
      // The arrow reaches back past any bar lines to the note before.
      if @recent_sign is some(sign) { fail fault(sign, :repeat_in_rhythm) }
      if @section.first_note == melody.note_count() { @section.start = @section.start.in_rhythm() }
    }
    _ if symbol.is_note_or_rest() => {
      @check_no_ending_is_due()
      @recent_sign = none
      @interrupted = none
    }
    else => {}
  }

  @keep(symbol, melody)
  none
}

pub fn Repeats.add_field(edit self, letter: u8, value: Str, melody: Melody) {
  @keep(:field(letter, value), melody)
}

fn Repeats.keep(edit self, symbol: Symbol, melody: Melody) {
  @section.keep(symbol, melody)
  if edit @interrupted is some(section) { section.keep(symbol, melody) }
}

pub fn Repeats.check_closed(self) fails ReadError {
  @check_no_ending_is_due()
  @section.check_not_in_first_ending()
  if @section.start is :opened(sign) { fail fault(sign, :unclosed) }
}

fn Repeats.check_no_ending_is_due(self) fails ReadError {
  if @unanswered is some(sign) { fail fault(sign, :bad_ending) }
}

fn Repeats.add_bar_line(edit self, sign: BarLine, at: Position, edit melody: Melody) -> Repeat?
    fails ReadError | ReadReason {
  if sign is not :ordinary | :double | :final {
    if melody.is_mid_rhythm() { fail fault(at, :repeat_in_rhythm) }
    if sign is not :second_ending { @check_no_ending_is_due() }
    @recent_sign = @recent_sign else at

    // Going back to a double bar line with no note or rest after it would repeat nothing.
    if @interrupted.take() is some(section) { @section = section }
  }

  match sign {
    :double | :final if not @section.is_in_repeat() => {
      @keep(:bar_line(sign), melody)
      ended = replace(edit @section, Section(:double_bar_line(at), melody))
      @interrupted = if sign is :double { @interrupted.take() else ended } else { none }
      if melody.is_mid_rhythm() { @section.start = :mid_rhythm(at) }
    }
    :ordinary | :double | :final => @keep(:bar_line(sign), melody)
    :repeat_start => {
      if @section.is_in_repeat() { fail fault(at, :nested_repeat) }
      @section = Section(:opened(at), melody)
    }
    :first_ending => {
      @section.check_not_in_first_ending()
      @section.first_ending = FirstEnding { sign: at, first_note: melody.note_count() }
    }
    :second_ending => @start_second_ending(at, melody)
    :repeat_end | :final_repeat_end => return @close(at, edit melody)
    :repeat_end_and_start => {
      @section.check_not_in_first_ending()
      repeat = @close(at, edit melody)
      @section.start = :opened(at)
      return repeat
    }
    :repeat_end_and_second_ending => {
      repeat = @close(at, edit melody)
      @start_second_ending(at, melody)
      return repeat
    }
  }

  none
}

fn Repeats.close(edit self, at: Position, edit melody: Melody) -> Repeat?
    fails ReadError | ReadReason {
  if @section.start is :mid_rhythm(sign) { fail fault(sign, :repeat_in_rhythm) }
  if @section.start is :second_ending { fail fault(at, :repeat_of_second_ending) }

  var repeat: Repeat? = none
  if @section.first_note != melody.note_count() {
    end = @section.first_ending?.first_note else melody.note_count()
    repeat = Repeat { start: @section.first_note, end }
    melody.replay(@section.setting, @section.symbols)
  }

  @unanswered = @section.first_ending?.sign
  @section = Section(:plain, melody)
  repeat
}

fn Repeats.start_second_ending(edit self, at: Position, melody: Melody) fails ReadError {
  if @unanswered.take() is none { fail fault(at, :bad_ending) }
  @section = Section(:second_ending, melody)
}

fn Section.new(start: Start, melody: Melody) -> Section {
  Section { start, first_note: melody.note_count(), setting: melody.setting() }
}

fn Section.keep(edit self, symbol: Symbol, melody: Melody) {
  // A tempo is for the whole tune, so it isn't given again.
  if symbol is :ornament | :field('Q', _) or @first_ending is not none { return }
  if @symbols.is_empty() {
    if symbol is :field(_, _) | :bar_line(_) { return }
    @setting = melody.setting()
  }

  @symbols.push(symbol)
}

// Whether a sign has shown that this is a repeat, before it's closed.
fn Section.is_in_repeat(self) -> Bool { @start is :opened(_) or @first_ending is not none }

fn Section.check_not_in_first_ending(self) fails ReadError {
  if @first_ending is some(ending) { fail fault(ending.sign, :bad_ending) }
}

fn Start.in_rhythm(self) -> Start {
  if self is :double_bar_line(at) { :mid_rhythm(at) } else { self }
}

fn fault(at: Position, reason: ReadReason) -> ReadError {
  ReadError { line: at.line, column: at.column, reason }
}
