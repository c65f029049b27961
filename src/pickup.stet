// Finds the pickup of each of a tune's meters, which is the short bar that it may begin with. A
// tune keeps no bar lines, so saving works out every downbeat from the pickup.

import ./fraction { Fraction, Length, zero }
import ./read_error { ReadReason }
import ./rhythm { Meter, TimeSignature }
import ./symbols { BarLine }
import ./tune { Note, Tune }

// Follows the bar lines and the notes as they're played.
pub type PickupFinder {
  // This is none once the current meter's pickup is settled.
  opening: Opening? = Opening { start: 0 },
  // What has come since the last note or rest.
  boundary: Boundary? = none,
}

// The music that decides a meter's pickup. It runs from the meter's first note, at `start` in the
// tune, to its first plain bar line or else to its end.
type Opening {
  start: Size,
  // For each of its bar lines, how many of its notes and rests come before that.
  notes_before_bar_lines: Set<Int> = Set(),
}

// A plain bar line always ends a bar. A repeat sign, or a double or final bar line, may be inside
// one, and so may a plain bar line that's beside it.
type Boundary = plain | may_split_bar

pub fn PickupFinder.new() -> PickupFinder { PickupFinder {} }

// Whether the pickup that's being looked for is that of the tune's meter or of one of these notes'.
pub spec fn PickupFinder.is_on_a_meter_of(self, notes: [Note]) -> Bool {
  if @opening is some(opening) {
    opening.start == 0 or notes.get(opening.start)?.new_meter is not none
  }
}

pub spec fn without_pickup(note: Note) -> Note {
  some(:regular(signature)) = note.new_meter else return note
  Note { ..note, new_meter: Meter.regular(TimeSignature { ..signature, pickup: zero }) }
}

pub fn PickupFinder.add_bar_line(edit self, sign: BarLine) {
  @boundary = if sign is :ordinary { @boundary else :plain } else { :may_split_bar }
}

// This is called just before each note or rest is added to the tune.
pub fn PickupFinder.reach_note(edit self, edit song: Tune, starts_meter: Bool) fails ReadReason {
  crossed = @boundary.take()
  if starts_meter {
    @settle(edit song)
    @opening = Opening { start: song.notes.size }
  } else if crossed is some(boundary)
      and not song.notes.is_empty()
      and edit @opening is some(opening) {
    opening.notes_before_bar_lines.add(song.notes.size - opening.start)
    if boundary is :plain { @settle(edit song) }
  }
}

// Ends the current meter's opening at the tune's last note, and gives that meter its pickup.
pub fn PickupFinder.settle(edit self, edit song: Tune) fails ReadReason {
  Opening { start, notes_before_bar_lines } = @opening.take() else return
  if notes_before_bar_lines.is_empty() { return }

  first = song.notes.get(start) else panic("a bar line is only counted after a note")
  :regular(signature) = (first.new_meter else song.meter) else return
  pickup = pickup_of(song.notes[start..], notes_before_bar_lines, signature.bar_length())
  meter = Meter.regular(TimeSignature { ..signature, pickup })
  if start == 0 { song.meter = meter } else { song.notes[start].new_meter = meter }
}

// Returns the pickup that makes an opening's bars add up, or zero if it begins with a full bar.
//
// Any of its bar lines may be inside a bar, so this goes through them, and then the end of the
// notes, and asks whether each could be a downbeat. One that's less than a bar from the start
// could, if all that's before it is the pickup. A later one could if it's exactly a bar after
// another that could, and then it needs the same pickup. The latest possible downbeat decides.
//
// In 4/4, "G || c3 || G |" has bar lines after 1, 4 and 5 beats. The first needs a pickup of one
// beat and the second needs none. The third is a bar after the first, so the pickup is one beat.
fn pickup_of(notes: [Note], notes_before_bar_lines: Set<Int>, bar_length: Length) -> Fraction
    fails ReadReason {
  // The time of each possible downbeat so far, and the pickup that it needs. The first note is on
  // a downbeat if there's no pickup.
  var pickups_by_downbeat = Map.of_pairs([(zero, zero)])
  var time = zero, pickup = zero
  for at, note in notes {
    time = time.plus(note.length) else fail :too_large
    has_bar_line = notes_before_bar_lines.has(at + 1)
    if not has_bar_line and at + 1 < notes.size { continue }

    if time.is_less_than(bar_length) {
      // With nothing after it, a short bar is just the meter's last.
      pickup = if has_bar_line { time } else { zero }
    } else {
      bar_start = time.minus(bar_length) else fail :too_large
      pickup = pickups_by_downbeat.get(bar_start) else continue
    }

    pickups_by_downbeat[time] = pickup
  }

  pickup
}
