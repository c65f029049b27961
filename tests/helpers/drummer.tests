// The composer's bars seldom add up. A drummer's always do, and it knows where each downbeat is.
// Like the composer, it imports nothing from the library.

import sim
import ./composer { one_in }

pub data Drummer {
  text: Text = "",
  played: List<Beat> = [],
  next: Beat = Beat { meter: 4, starts_meter: true },
}

pub data Beat {
  // How many beats a bar has, and how many of this bar's have gone by.
  meter: Int,
  place: Int = 0,
  starts_meter: Bool = false,
  line_before: Line = :absent,
  saved: Text = "",
}

// A plain bar line is always at a downbeat, and any other may be inside a bar.
pub type Line = absent | plain | other

// How a beat is written, and how that's saved.
const beat_figures: List<(Text, Text)> = [
  ("c", "c2"),
  ("z", "z2"),
  ("d/>e/", "d3/2 e/2"),
  ("(3c/d/e/", "(3c d e"),
]

fn Drummer.write_sign(edit self, signs: [Str]) {
  @text += " {sim.one_of(signs)} "
  @next.line_before = :other
}

fn Drummer.write_beat(edit self, may_change_meter: Bool) {
  is_change = may_change_meter and one_in(8)
  if one_in(3) {
    @write_sign(["||", "[|", "|]", "| ||"])
  } else if @next.place == 0 or (is_change and one_in(2)) {
    @text += sim.one_of([" | ", " [|] ", " |\n| "])
    if @next.line_before is :absent { @next.line_before = :plain }
  }

  if is_change {
    @start_meter(2 + Sim.below(4))
    @text += "[M:{@next.meter}/4]"
  }

  (written, saved) = sim.one_of(beat_figures)
  @text += written
  @play(Beat { ..@next, saved })
}

fn Drummer.start_meter(edit self, meter: Int) {
  @next = Beat { ..@next, meter, place: Sim.below(meter), starts_meter: true }
}

fn Drummer.play(edit self, take beat: Beat) {
  @next = Beat { meter: beat.meter, place: (beat.place + 1) % beat.meter }
  @played.push(beat)
}

pub fn Drummer.write_beats(edit self, count: Int) {
  for _ in 0..count { @write_beat(may_change_meter: true) }
}

pub fn Drummer.write_repeat(edit self) {
  @write_sign(["|:", "||:", "|\n|:"])
  start = @played.size
  @write_beats(1 + Sim.below(6))
  body = copy @played[start..]
  has_endings = one_in(2)
  if has_endings {
    @write_sign(["|1", "[1", "|[1"])
    @write_beats(Sim.below(4))
  }

  // Unless the jump changes the meter, it has to land on the next beat of a bar.
  meter = @next.meter
  while meter == body[0].meter and @next.place != body[0].place {
    @write_beat(may_change_meter: false)
  }

  again = if has_endings { body } else { copy @played[start..] }
  @play(Beat { ..again[0], starts_meter: meter != again[0].meter, line_before: :other })
  for beat in again[1..] { @play(beat) }
  if @next.meter != meter { @start_meter(meter) }
  @write_sign(if has_endings { [":|2", ":|[2"] } else { [":|", "| :|"] })
}

// Returns how one meter's beats are saved if the first has this place in its bar, or none if the
// bar lines that were written rule that out.
pub fn laid_out(beats: [Beat], first_place: Int) -> Text? {
  var text = "{beats[0].meter}/4] {beats[0].saved}"
  for at in 1..beats.size {
    is_downbeat = (first_place + at) % beats[at].meter == 0
    if beats[at].line_before == if is_downbeat { Line.absent } else { Line.plain } { return none }
    text += "{if is_downbeat { " |" } else { "" }} {beats[at].saved}"
  }

  text + " |"
}
