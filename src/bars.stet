// Divides a tune into bars, cutting each note that crosses a bar line.

import ./fraction {
  Fraction, Length, Natural, add_up, fit_in, is_sum, no_parts, one_more_part, parts_fit, zero,
}
import ./rhythm { Meter }
import ./tune { Note, Tune }
import ./tune_error { TuneError, TuneReason }

pub data Bar { pieces: List<Piece> }

// As much of a note as lies in one bar. `note` is its index in the tune.
pub data Piece { note: Size, length: Length, starts_note: Bool, ends_note: Bool }

pub fn Piece.note_in(self, notes: [Note]) -> read Note {
  notes.get(@note) else panic("a piece is cut from one of its tune's notes")
}

spec fn meter_at(song: Tune, note: Int) -> Meter {
  decreases note + 1

  if note < 0 { return song.meter }
  song.notes.get(note)?.new_meter else meter_at(song, note - 1)
}

spec fn is_first_in_meter(song: Tune, note: Int) -> Bool {
  note == 0 or song.notes.get(note)?.new_meter is not none
}

spec fn starts_meter(song: Tune, piece: Piece) -> Bool {
  piece.starts_note and is_first_in_meter(song, piece.note)
}

// How long a meter's first bar is, or else its others. In free meter that's none.
spec fn length_in(meter: Meter, is_first_bar: Bool) -> Fraction? {
  :regular(signature) = meter else return none
  if is_first_bar and signature.pickup.numerator > 0 {
    signature.pickup
  } else {
    signature.bar_length()
  }
}

spec fn due_length(song: Tune, bar: Bar) -> Fraction? {
  first = try bar.pieces.first()
  length_in(meter_at(song, first.note), starts_meter(song, first))
}

spec fn lengths(pieces: [Piece]) -> [Fraction] { pieces.map(piece => piece.length) }

// Whether a bar has some notes, all in one meter, and isn't too long for that.
spec fn is_within_meter(song: Tune, bar: Bar) -> Bool {
  bar.pieces.size > 0
    and (every at in 1..bar.pieces.size { not starts_meter(song, bar.pieces[at]) })
    and if due_length(song, bar) is some(due) { fit_in(lengths(bar.pieces), due) }
}

spec fn is_full(song: Tune, bar: Bar) -> Bool {
  due_length(song, bar) is some(due) and add_up(lengths(bar.pieces), zero, due)
}

// No bar is too long, and each is full unless it's the last or the meter changes after it.
spec fn are_full_bars(song: Tune, bars: [Bar]) -> Bool {
  (every bar in bars { is_within_meter(song, bar) }) and every at in 1..bars.size {
    is_full(song, bars[at - 1]) or starts_meter(song, bars[at].pieces[0])
  }
}

spec fn all_pieces(bars: [Bar]) -> [Piece] { bars.flat_map(bar => bar.pieces) }

spec fn pieces_of(bars: [Bar], note: Int) -> [Piece] {
  all_pieces(bars).filter(piece => piece.note == note)
}

// Whether these pieces and `rest` make one note of this length.
spec fn make_note(pieces: [Piece], rest: Fraction, length: Length) -> Bool {
  add_up(lengths(pieces), rest, length) and every at, piece in pieces {
    piece.starts_note == (at == 0) and piece.ends_note == (at == pieces.size - 1 and rest.is_zero())
  }
}

// Whether the pieces are in the order of their notes, and are all from the first `count` of those.
spec fn are_in_order(pieces: [Piece], count: Int) -> Bool {
  (every piece in pieces { piece.note < count })
    and every at in 1..pieces.size { pieces[at - 1].note <= pieces[at].note }
}

pub fn bars_of(song: Tune, max_bars: Natural) -> List<Bar> fails TuneError {
  // **Correct bars.**
  claim if succeeds { are_full_bars(song, result) }

  // **Exact time.** No bar is filled by moving, stretching or dropping a note.
  claim if succeeds { are_in_order(all_pieces(result), song.notes.size) }
  claim if succeeds {
    every at, note in song.notes { make_note(pieces_of(result, at), zero, note.length) }
  }

  var layout = Layout { max_bars }
  layout.change_meter(song.meter) catch reason { fail TuneError { reason } }
  for at, note in song.notes {
    // The bars so far are right, and the room that's left would fill the last one exactly.
    invariant are_full_bars(song, layout.bars)
    invariant layout.is_ready(song, meter_at(song, at - 1), at == 0)

    {
      if note.new_meter is some(meter) { layout.change_meter(meter) }
      layout.add_note(proof_only(song), at, note.length)
    } catch reason {
      fail TuneError { reason, note: at }
    }
  }

  layout.bars
}

type Layout {
  max_bars: Natural,
  bars: List<Bar> = [],
  is_at_bar_line: Bool = true,
  // The length of a full bar, and the time until the next bar line. In free meter they're none.
  bar_length: Length? = none,
  room: Length? = none,
}

fn Layout.change_meter(edit self, meter: Meter) fails TuneReason {
  @is_at_bar_line = true
  match meter {
    :free => (@bar_length, @room) = (none, none)
    :regular(signature) => {
      if not signature.pickup.is_less_than(signature.bar_length()) { fail :long_pickup }
      @bar_length = signature.bar_length()
      @room = if signature.pickup.is_zero() { signature.bar_length() } else { signature.pickup }
    }
  }
}

// Whether the next piece can be in `meter`, which either starts with it or has started already.
spec fn Layout.is_ready(self, song: Tune, meter: Meter, is_new_meter: Bool) -> Bool {
  if @bar_length != length_in(meter, false) { return false }
  if @is_at_bar_line {
    return @room == length_in(meter, is_new_meter)
      and (is_new_meter or (@bars.last() is some(last) and is_full(song, last)))
  }

  bar = @bars.last() else return false
  if is_new_meter { return false }
  due = due_length(song, bar) else return @room is none and meter is :free
  meter is not :free and @room is some(room) and add_up(lengths(bar.pieces), room, due)
}

fn Layout.add_note(edit self, song: ProofOnly<Tune>, note: Size, length: Length) fails TuneReason {
  proved require are_full_bars(song, @bars)
  proved require @is_ready(song, meter_at(song, note), is_first_in_meter(song, note))
  claim if succeeds {
    are_full_bars(song, @bars) and @is_ready(song, meter_at(song, note), false)
  }

  proved require are_in_order(all_pieces(@bars), note)
  claim if succeeds { are_in_order(all_pieces(@bars), note + 1) }
  claim if succeeds { make_note(pieces_of(@bars, note), zero, length) }
  claim if succeeds {
    every other in 0..note { pieces_of(@bars, other) == pieces_of(old @bars, other) }
  }

  var remaining: Fraction = length, starts_note = true

  // Before the first cut, what remains is the whole note.
  proof no_parts(length)
  while not remaining.is_zero() {
    invariant make_note(pieces_of(@bars, note), remaining, length)
    invariant starts_note == pieces_of(@bars, note).is_empty()

    spec earlier = pieces_of(@bars, note)
    (placed, beyond) = @add_piece(song, note, remaining, starts_note)

    // Each cut moves one length from what remains to the note's pieces.
    prove lengths(pieces_of(@bars, note)) == lengths(earlier) + [placed]
    proof one_more_part(lengths(earlier), placed, remaining, beyond, length)
    (remaining, starts_note) = (beyond, false)
  }

  proof parts_fit(lengths(pieces_of(@bars, note)), remaining, length)
}

// Adds as much of a note as the bar has room for, and returns that length and what's left.
fn Layout.add_piece(
  edit self,
  song: ProofOnly<Tune>,
  note: Size,
  length: Length,
  starts_note: Bool,
) -> (Length, Fraction) fails TuneReason {
  proved require are_full_bars(song, @bars)
  proved require @is_ready(
    song,
    meter_at(song, note),
    starts_note and is_first_in_meter(song, note),
  )
  claim if succeeds {
    are_full_bars(song, @bars) and @is_ready(song, meter_at(song, note), false)
  }

  claim if succeeds {
    is_sum(length, result.1, result.0)
      and all_pieces(@bars)
        == all_pieces(old @bars)
          + [Piece { note, length: result.0, starts_note, ends_note: result.1.is_zero() }]
  }

  if @is_at_bar_line {
    if @bars.size >= @max_bars { fail :too_many_bars }
    @bars.push(Bar { pieces: [] })
    @is_at_bar_line = false
    proof if @room is some(room) { no_parts(room) }
  }

  spec room_before = @room
  (placed, beyond) = @advance(length)
  piece = Piece { note, length: placed, starts_note, ends_note: beyond.is_zero() }
  edit bar = @bars.last() else panic("the first piece starts a bar")
  spec earlier = lengths(bar.pieces)
  bar.pieces.push(piece)
  prove lengths(bar.pieces) == earlier + [placed]
  proof if room_before is some(room)
      and due_length(song, bar) is some(due)
      and cut_at_bar_line(length, room) is some(cut) {
    one_more_part(earlier, placed, room, cut.room_left, due)
    parts_fit(earlier + [placed], cut.room_left, due)
  }

  prove is_within_meter(song, bar)
  (placed, beyond)
}

// Moves on by a length, or to the next bar line. Returns how far that was, and how far is left.
fn Layout.advance(edit self, length: Length) -> (Length, Fraction) fails TuneReason {
  room = @room else return (length, zero)
  cut = cut_at_bar_line(length, room) else fail :too_large
  @is_at_bar_line = cut.room_left.is_zero()
  @room = if @is_at_bar_line { @bar_length } else { cut.room_left }
  (cut.inside, cut.beyond)
}

type Cut { inside: Length, beyond: Fraction, room_left: Fraction }

fn cut_at_bar_line(length: Length, room: Length) -> Cut? {
  // **Correct bars.** A cut keeps a note's whole length. It never overfills a bar, and sends
  // nothing on until the bar is exactly full.
  claim if result is some(cut) {
    is_sum(length, cut.beyond, cut.inside)
      and is_sum(room, cut.room_left, cut.inside)
      and (cut.beyond.is_zero() or cut.room_left.is_zero())
  }

  if length.is_less_than(room) {
    Cut { inside: length, beyond: zero, room_left: try room.minus(length) }
  } else {
    Cut { inside: room, beyond: try length.minus(room), room_left: zero }
  }
}
