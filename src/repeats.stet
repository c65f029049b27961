// Follows a tune's repeat signs, and keeps what's written between them so that it can be played
// again.

import scan { Position }
import ./melody { Melody, Setting }
import ./read_error { ReadError, ReadReason, fault }
import ./symbols { BarLine, Symbol }

pub type Repeats {
  section: Section,
  // The first repeat sign since the last note or rest.
  recent_sign: Position? = none,
  // A first ending that has been closed, until its second ending starts.
  unanswered: Position? = none,
}

// The music that a closing sign would play again.
type Section {
  start: Mark,
  // The latest double bar line, until a note or a rest follows it and it becomes the start.
  next_start: Mark? = none,
  symbols: List<Symbol> = [],
  // From here on nothing is played again, so no more symbols are kept.
  first_ending: FirstEnding? = none,
}
  claim (@start.first_symbol else 0) <= @symbols.size
  claim (@next_start?.first_symbol else 0) <= @symbols.size

type FirstEnding { sign: Position, first_note: Size }

// A bar line that a repeat could go back to. The start of the tune counts as an ordinary one.
type Mark {
  sign: BarLine,
  at: Position,
  // Whether a tuplet or a broken rhythm was waiting for a note here.
  is_in_open_rhythm: Bool,
  // The index in the tune of the next note or rest.
  first_note: Size,
  // Playing again begins at this one of the section's symbols, in this setting. Any fields and bar
  // lines before it are passed over, since the setting has all that they did.
  first_symbol: Size? = none,
  setting: Setting,
}

// What's played a second time. Its notes and rests were first played at `start..end` in the tune,
// and any after those are its first ending.
pub data Repeat { start: Size, end: Size }

pub fn Repeats.new(melody: Melody) -> Repeats {
  Repeats { section: Section(:ordinary, Position { line: 1, column: 1 }, melody) }
}

// Follows a symbol that's about to be added to the melody. If that closes a repeat that has any
// notes or rests, this plays it again and returns it.
pub fn Repeats.add(edit self, symbol: Symbol, at: Position, edit melody: Melody) -> Repeat?
    fails ReadError | ReadReason {
  match symbol {
    :bar_line(sign) if sign.is_repeat_sign() => return @add_repeat_sign(sign, at, edit melody)
    // The arrow reaches back past any bar lines to the note before.
    :broken_rhythm(_, _) => if melody.note_count() > 0 and @recent_sign is some(sign) {
      fail fault(sign, :repeat_in_rhythm)
    }
    _ if symbol.is_note_or_rest() => {
      @check_no_ending_is_due()
      @recent_sign = none
    }
    else => {}
  }

  @section.keep(symbol, melody)
  @section.move_start(symbol, at, melody)
  none
}

pub fn Repeats.add_field(edit self, letter: u8, value: Str, melody: Melody) {
  @section.keep(:field(letter, value), melody)
}

pub fn Repeats.check_closed(self) fails ReadError {
  @check_no_ending_is_due()
  @section.check_not_in_first_ending()
  if @section.start.sign is :repeat_start { fail fault(@section.start.at, :unclosed) }
}

fn Repeats.check_no_ending_is_due(self) fails ReadError {
  if @unanswered is some(sign) { fail fault(sign, :bad_ending) }
}

fn Repeats.add_repeat_sign(edit self, sign: BarLine, at: Position, edit melody: Melody) -> Repeat?
    fails ReadError | ReadReason {
  if melody.is_mid_rhythm() { fail fault(at, :repeat_in_rhythm) }
  if sign is not :second_ending { @check_no_ending_is_due() }
  if sign is :first_ending | :repeat_end_and_start { @section.check_not_in_first_ending() }
  @recent_sign = @recent_sign else at

  // A sign such as "::" or ":|2" closes one thing and then starts another.
  repeat = if sign.closes_repeat() { @close(at, edit melody) } else { none }
  match sign {
    :repeat_start | :repeat_end_and_start => {
      if @section.is_in_repeat() { fail fault(at, :nested_repeat) }
      @section = Section(:repeat_start, at, melody)
    }
    :first_ending => {
      @section.first_ending = FirstEnding { sign: at, first_note: melody.note_count() }
    }
    :second_ending | :repeat_end_and_second_ending => {
      if @unanswered.take() is none { fail fault(at, :bad_ending) }
      @section = Section(:second_ending, at, melody)
    }
    else => {}
  }

  repeat
}

fn Repeats.close(edit self, at: Position, edit melody: Melody) -> Repeat?
    fails ReadError | ReadReason {
  start = @section.start
  if @section.starts_in_rhythm() { fail fault(start.at, :repeat_in_rhythm) }
  if start.sign is :second_ending { fail fault(at, :repeat_of_second_ending) }

  var repeat: Repeat? = none
  if start.first_note != melody.note_count() {
    end = @section.first_ending?.first_note else melody.note_count()
    repeat = Repeat { start: start.first_note, end }
    melody.replay(start.setting, @section.symbols_to_replay())
  }

  @unanswered = @section.first_ending?.sign
  @section = Section(:repeat_end, at, melody)
  repeat
}

fn Section.new(sign: BarLine, at: Position, melody: Melody) -> Section {
  Section { start: Mark(sign, at, melody) }
}

// Decides where a repeat goes back to. Each `|:`, closing sign and second ending starts a section.
// After that, only a double or final bar line moves the start, and not once a repeat is under way.
fn Section.move_start(edit self, symbol: Symbol, at: Position, melody: Melody) {
  if @is_in_repeat() { return }
  match symbol {
    :bar_line(:final) => self = Section(:final, at, melody)
    // Going back to a double bar line with no note or rest after it would repeat nothing, so it
    // waits for one.
    :bar_line(:double) => @next_start = Mark(:double, at, melody)
    _ if symbol.is_note_or_rest() and @next_start is some(mark) => {
      @symbols.remove_range(0, mark.first_symbol else @symbols.size)
      @start = Mark { ..mark, first_symbol: 0 }
      @next_start = none
    }
    else => {}
  }
}

fn Section.keep(edit self, symbol: Symbol, melody: Melody) {
  // A tempo is for the whole tune, so it isn't given again.
  if symbol is :ornament | :field('Q', _) or @first_ending is not none { return }
  if symbol is not :field(_, _) | :bar_line(_) {
    @start.set_first_symbol_once(@symbols.size, melody)
    if edit @next_start is some(mark) { mark.set_first_symbol_once(@symbols.size, melody) }
  }

  @symbols.push(symbol)
}

fn Section.symbols_to_replay(self) -> [Symbol] {
  @symbols[(@start.first_symbol else @symbols.size)..]
}

// Whether going back would land inside a tuplet or a broken rhythm. An arrow may be on either side
// of a bar line, as in "C>||D" and "C||>D".
fn Section.starts_in_rhythm(self) -> Bool {
  first = @symbols_to_replay()
    .first_where(symbol => symbol.is_note_or_rest() or symbol is :broken_rhythm(_, _))
  @start.is_in_open_rhythm or first is some(:broken_rhythm(_, _))
}

// Whether a sign has shown that this is a repeat, before it's closed.
fn Section.is_in_repeat(self) -> Bool { @start.sign is :repeat_start or @first_ending is not none }

fn Section.check_not_in_first_ending(self) fails ReadError {
  if @first_ending is some(ending) { fail fault(ending.sign, :bad_ending) }
}

fn Mark.new(sign: BarLine, at: Position, melody: Melody) -> Mark {
  Mark {
    sign,
    at,
    is_in_open_rhythm: melody.is_mid_rhythm(),
    first_note: melody.note_count(),
    setting: melody.setting(),
  }
}

fn Mark.set_first_symbol_once(edit self, index: Size, melody: Melody) {
  if @first_symbol is none { (@first_symbol, @setting) = (index, melody.setting()) }
}
