// Divides a tune into bars, cutting each note that crosses a bar line.

import ./fraction { Fraction, Length, Natural, is_sum, zero }
import ./rhythm { Meter }
import ./tune { Note, Tune }
import ./tune_error { TuneError, TuneReason }

pub data Bar { pieces: List<Piece> }

// As much of a note as lies in one bar. `note` is its index in the tune.
pub data Piece { note: Size, length: Length, starts_note: Bool, ends_note: Bool }

pub fn Piece.note_in(self, notes: [Note]) -> read Note {
  notes.get(@note) else panic("a piece is cut from one of its tune's notes")
}

pub fn bars_of(song: Tune, max_bars: Natural) -> List<Bar> fails TuneError {
  var layout = Layout { max_bars }
  layout.change_meter(song.meter) catch reason { fail TuneError { reason } }
  for at, note in song.notes {
    {
      if note.new_meter is some(meter) { layout.change_meter(meter) }
      layout.add_note(at, note.length)
    } catch reason {
      fail TuneError { reason, note: at }
    }
  }

  layout.bars
}

type Layout {
  max_bars: Natural,
  bars: List<Bar> = [],
  is_at_bar_line: Bool = true,
  // The length of a full bar, and the time until the next bar line. In free meter they're none.
  bar_length: Length? = none,
  room: Length? = none,
}

fn Layout.change_meter(edit self, meter: Meter) fails TuneReason {
  @is_at_bar_line = true
  match meter {
    :free => (@bar_length, @room) = (none, none)
    :regular(signature) => {
      if not signature.pickup.is_less_than(signature.bar_length()) { fail :long_pickup }
      @bar_length = signature.bar_length()
      @room = if signature.pickup.is_zero() { signature.bar_length() } else { signature.pickup }
    }
  }
}

fn Layout.add_note(edit self, note: Size, length: Length) fails TuneReason {
  var remaining: Fraction = length, starts_note = true
  while not remaining.is_zero() {
    if @is_at_bar_line {
      if @bars.size >= @max_bars { fail :too_many_bars }
      @bars.push(Bar { pieces: [] })
      @is_at_bar_line = false
    }

    (placed, beyond) = @advance(remaining)
    piece = Piece { note, length: placed, starts_note, ends_note: beyond.is_zero() }
    edit bar = @bars.last() else panic("the first piece starts a bar")
    bar.pieces.push(piece)
    (remaining, starts_note) = (beyond, false)
  }
}

// Moves on by a length, or to the next bar line. Returns how far that was, and how far is left.
fn Layout.advance(edit self, length: Length) -> (Length, Fraction) fails TuneReason {
  room = @room else return (length, zero)
  cut = cut_at_bar_line(length, room) else fail :too_large
  @is_at_bar_line = cut.room_left.is_zero()
  @room = if @is_at_bar_line { @bar_length } else { cut.room_left }
  (cut.inside, cut.beyond)
}

type Cut { inside: Length, beyond: Fraction, room_left: Fraction }

fn cut_at_bar_line(length: Length, room: Length) -> Cut? {
  // **Full bars.** A cut keeps a note's whole length. It never overfills a bar, and sends nothing
  // on until the bar is exactly full.
  claim if result is some(cut) {
    is_sum(length, cut.beyond, cut.inside)
      and is_sum(room, cut.room_left, cut.inside)
      and (cut.beyond.is_zero() or cut.room_left.is_zero())
  }

  if length.is_less_than(room) {
    Cut { inside: length, beyond: zero, room_left: try room.minus(length) }
  } else {
    Cut { inside: room, beyond: try length.minus(room), room_left: zero }
  }
}
