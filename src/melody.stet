// Builds a tune's notes from its symbols, in the order that they're written.

import ./fields
import ./fraction { Fraction, Length, Positive, zero }
import ./pitch { Accidentals, KeySignature, Letter, Pitch, Spelling, Tie }
import ./read_error { ReadReason }
import ./rhythm { Meter }
import ./symbols { Symbol, Tuplet }
import ./tune { Note, Tune }

pub type Melody {
  tune: Tune = Tune {},
  accidentals: Accidentals,
  meter: Meter = :free,
  // The length of a plain letter. If no L field has set it, the first K field does.
  unit: Length? = none,
  // The last note, unless it was a rest.
  previous: Tie? = none,
  // The first note in the current meter, until its bar has been measured.
  first_bar_start: Size? = 0,
  tuplet: OpenTuplet? = none,
  pending: Pending = Pending {},
}
  claim @tune.has_no_words()

type OpenTuplet { scale: Length, notes_left: Positive }

// What has been read since the last note, and applies to the next.
type Pending {
  has_tie: Bool = false,
  has_bar_line: Bool = false,
  broken_rhythm: Length? = none,
  key: KeySignature? = none,
  meter: Meter? = none,
}

pub fn Melody.new() -> Melody {
  Melody { accidentals: Accidentals(KeySignature { sharps: 0 }) }
}

pub fn Melody.add(edit self, symbol: Symbol) fails ReadReason {
  // **Accidentals.** A bar line leaves nothing but the key. Rests, ties and ornaments end none.
  claim if symbol is :bar_line {
    every letter: Letter {
      @accidentals.alteration(letter) == (old @accidentals.key).alteration(letter)
    }
  }

  claim symbol is :bar_line | :note(_, _) | :field('K', _) or @accidentals == old @accidentals

  match symbol {
    :note(spelling, units) => @add_note(spelling, units)
    :rest(units) => @add_rest(@length_of(units))
    :rest_for_bars(bars) => {
      :regular(signature) = @meter else fail :rest_without_meter
      @add_rest(scaled(signature.bar_length(), Fraction(bars, 1)))
    }
    :bar_line => {
      @accidentals = Accidentals(@accidentals.key)
      @pending.has_bar_line = true
    }
    :tie => {
      if @previous is none { fail :bad_tie }
      @pending.has_tie = true
    }
    :broken_rhythm(before, after) => @break_rhythm(before, after)
    :tuplet(tuplet) => @open_tuplet(tuplet)
    :field(letter, value) => @set_field(letter, value)
    :ornament => {}
  }
}

pub fn Melody.finish(take self) -> Tune fails ReadReason {
  if @pending.has_tie { fail :bad_tie }
  if @pending.broken_rhythm is not none { fail :bad_broken_rhythm }
  if @tuplet is not none { fail :bad_tuplet }
  @tune
}

fn Melody.length_of(self, units: Length) -> Length fails ReadReason {
  scaled(@unit else fail :missing_key, units)
}

fn scaled(length: Length, scale: Length) -> Length fails ReadReason {
  length.times(scale) else fail :too_large
}

fn Melody.add_note(edit self, spelling: Spelling, units: Length) fails ReadReason {
  tie = if @pending.has_tie { @previous } else { none }
  sounded = @accidentals.sound(spelling, tie) else fail :pitch_out_of_range
  if tie is some(first) and first.pitch != sounded { fail :bad_tie }
  @push(sounded, @length_of(units))
  @previous = Tie { spelling, pitch: sounded }
}

fn Melody.add_rest(edit self, length: Length) fails ReadReason {
  if @pending.has_tie { fail :bad_tie }
  @push(none, length)
  @previous = none
}

fn Melody.push(edit self, sounded: Pitch?, written: Length) fails ReadReason {
  pending = replace(edit @pending, Pending {})
  var length = written
  if pending.broken_rhythm is some(scale) { length = scaled(length, scale) }
  if @tuplet is some(open) {
    length = scaled(length, open.scale)
    @tuplet = Positive.of(open.notes_left - 1).map(notes_left => OpenTuplet { ..open, notes_left })
  }

  if pending.has_tie {
    edit last = @tune.notes.last() else panic("a tie is only accepted after a note")
    last.is_tied = true
  }

  if pending.meter is not none {
    @first_bar_start = @tune.notes.size
  } else if pending.has_bar_line and not @tune.notes.is_empty() {
    if @first_bar_start.take() is some(start) { measure_pickup(edit @tune, start) }
  }

  @tune.notes.push(Note { pitch: sounded, length, new_key: pending.key, new_meter: pending.meter })
}

// The notes from `start` on are a meter's first bar. If they don't fill it, they're a pickup.
fn measure_pickup(edit tune: Tune, start: Size) fails ReadReason {
  first = tune.notes.get(start) else panic("a bar is only measured once it has a note")
  :regular(signature) = (first.new_meter else tune.meter) else return
  var pickup = zero
  for note in tune.notes[start..] { pickup = pickup.plus(note.length) else fail :too_large }
  if not pickup.is_less_than(signature.bar_length()) { return }

  meter = Meter.regular(rhythm.TimeSignature { ..signature, pickup })
  if start == 0 { tune.meter = meter } else { tune.notes[start].new_meter = meter }
}

fn Melody.break_rhythm(edit self, before: Length, after: Length) fails ReadReason {
  if @pending.broken_rhythm is not none { fail :bad_broken_rhythm }
  edit last = @tune.notes.last() else fail :bad_broken_rhythm
  last.length = scaled(last.length, before)
  @pending.broken_rhythm = after
}

fn Melody.open_tuplet(edit self, tuplet: Tuplet) fails ReadReason {
  if @tuplet is not none { fail :bad_tuplet }
  is_compound = @meter is :regular(signature) and signature.beats is 6 | 9 | 12
  in_time_of = tuplet.in_time_of else usual_time_of(tuplet.notes, is_compound) else fail :bad_tuplet
  @tuplet = OpenTuplet { scale: Fraction(in_time_of, tuplet.notes), notes_left: tuplet.count }
}

// How many notes' time a tuplet takes, if it doesn't say.
table usual_time_of(notes: Int, is_compound: Bool) -> Positive? {
  2 or 4 or 8 | _     => 3
  3 or 6      | _     => 2
  5 or 7 or 9 | true  => 3
  5 or 7 or 9 | false => 2
  _           | _     => none
}

// A field before the first note describes the whole tune, and a later one is a change.
fn Melody.set_field(edit self, letter: u8, value: Str) fails ReadReason {
  has_begun = not @tune.notes.is_empty()
  match letter {
    'K' => {
      key = fields.parse_key(value) else fail :bad_key
      @accidentals = Accidentals(key)
      if has_begun { @pending.key = key } else { @tune.key = key }
      if @unit is none { @unit = fields.default_unit(@meter) }
    }
    'M' => {
      @meter = fields.parse_meter(value) else fail :bad_meter
      if has_begun { @pending.meter = @meter } else { @tune.meter = @meter }
    }
    'L' => @unit = fields.parse_length(value) else fail :bad_unit
    'Q' => {
      speed = fields.without_label(value)
      if speed.is_empty() { return }
      if has_begun { fail :unsupported_tempo_change }
      @tune.tempo = fields.parse_tempo(speed) else fail :bad_tempo
    }
    else => fail :unsupported_field
  }
}
