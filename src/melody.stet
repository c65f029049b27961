// Builds a tune's notes from its symbols, in the order that they're played.

import ./fields
import ./fraction { Fraction, Length, Positive }
import ./pickup { PickupFinder, without_pickup }
import ./pitch { Accidentals, KeySignature, Letter, Pitch, Spelling, Tie }
import ./read_error { ReadReason }
import ./rhythm { Meter }
import ./symbols { Symbol, Tuplet }
import ./tune { Note, Tune, has_sound_ties }

pub type Melody {
  tune: Tune = Tune {},
  accidentals: Accidentals,
  meter: Meter = :free,
  // The length of a plain letter. If no L field has set it, the first K field does.
  unit: Length? = none,
  // The last note, unless it was a rest.
  previous: Tie? = none,
  pickups: PickupFinder,
  tuplet: OpenTuplet? = none,
  pending: Pending = Pending {},
}
  claim @tune.has_no_words()
  // **Ties.** A tie only ever joins two notes of the same pitch.
  claim has_sound_ties(@tune.notes)
  claim @previous?.pitch == @tune.notes.last()?.pitch
  claim not @pending.has_tie or @previous is not none
  claim @pickups.is_on_a_meter_of(@tune.notes)

pub spec fn Melody.notes(self) -> [Note] { @tune.notes }

pub fn Melody.note_count(self) -> Size { @tune.notes.size }

// Whether a tuplet or a broken rhythm is waiting for a note.
pub fn Melody.is_mid_rhythm(self) -> Bool {
  @tuplet is not none or @pending.broken_rhythm is not none
}

// The fields that are in force at some place in the text.
pub type Setting { key: KeySignature, meter: Meter, unit: Length? }

pub fn Melody.setting(self) -> Setting {
  Setting { key: @accidentals.key, meter: @meter, unit: @unit }
}

type OpenTuplet { scale: Length, notes_left: Positive }

// What has been read since the last note, and applies to the next.
type Pending {
  has_tie: Bool = false,
  broken_rhythm: Length? = none,
  key: KeySignature? = none,
  meter: Meter? = none,
}

pub fn Melody.new() -> Melody {
  Melody { accidentals: Accidentals(KeySignature { sharps: 0 }), pickups: PickupFinder() }
}

spec fn pitches_of(notes: [Note]) -> [Pitch?] { notes.map(note => note.pitch) }

// Whether a tie leads to this note from the same letter and octave, and it has no accidental.
spec fn Melody.is_tied_to(self, note: Spelling) -> Bool {
  @pending.has_tie
    and @previous is some(first)
    and note == Spelling { ..first.spelling, accidental: none }
}

// The pitch that this note would have if it came next.
spec fn Melody.pitch_of(self, note: Spelling) -> Pitch? {
  if @is_tied_to(note) { return @tune.notes.last()?.pitch }
  alteration = note.accidental else @accidentals.alteration(note.letter)
  Pitch.of(60 + 12 * note.octave + note.letter.semitones + alteration)
}

pub fn Melody.add(edit self, symbol: Symbol) fails ReadReason {
  // **Accidentals.** A bar line leaves nothing but the key. Rests, ties and ornaments end none.
  claim if symbol is :bar_line(_) {
    every letter: Letter {
      @accidentals.alteration(letter) == (old @accidentals.key).alteration(letter)
    }
  }

  claim symbol is :bar_line(_) | :note(_, _) | :field('K', _) or @accidentals == old @accidentals

  // A key ends them too, and a note changes only its own letter.
  claim if succeeds and symbol is :field('K', value) {
    fields.parse_key(value) is some(key) and @accidentals == Accidentals(key)
  }

  claim symbol is :field('K', _) or @accidentals.key == old @accidentals.key
  claim if succeeds and symbol is :note(spelling, _) {
    every letter: Letter {
      @accidentals.alteration(letter)
        == if letter == spelling.letter {
          spelling.accidental else (old @accidentals).alteration(letter)
        } else {
          (old @accidentals).alteration(letter)
        }
    }
  }

  // Each note goes into the tune with the pitch that those rules give, and it stays that way.
  claim if succeeds {
    pitches_of(@tune.notes)
      == pitches_of(old @tune.notes) + match symbol {
        :note(spelling, _) => [(old self).pitch_of(spelling)]
        :rest(_) | :rest_for_bars(_) => [none]
        else => []
      }
  }

  // **Ties.** A tie waits for the next note, past any bar line or field, and joins just those two.
  spec is_timed = symbol.is_note_or_rest()
  claim if succeeds {
    @pending.has_tie == (symbol is :tie or (old @pending.has_tie and not is_timed))
  }

  claim if succeeds {
    every at, before in old @tune.notes {
      at < @tune.notes.size
        and @tune.notes[at].is_tied
          == (before.is_tied
            or (is_timed and old @pending.has_tie and at == old @tune.notes.size - 1))
    }
  }

  claim if succeeds and symbol is :note(spelling, _) { @previous?.spelling == spelling }
  claim if not is_timed { @previous == old @previous }

  // The bar line has cancelled the first note's accidental, but that's no reason to refuse the
  // second.
  claim if symbol is :note(spelling, _) and (old self).is_tied_to(spelling) {
    not fails :bad_tie and not fails :pitch_out_of_range
  }

  match symbol {
    :note(spelling, units) => @add_note(spelling, units)
    :rest(units) => @add_rest(@length_of(units))
    :rest_for_bars(bars) => {
      :regular(signature) = @meter else fail :rest_without_meter
      @add_rest(scaled(signature.bar_length(), Fraction(bars, 1)))
    }
    :bar_line(sign) => {
      @accidentals = Accidentals(@accidentals.key)
      @pickups.add_bar_line(sign)
    }
    :tie => {
      if @previous is none { fail :bad_tie }
      @pending.has_tie = true
    }
    :broken_rhythm(before, after) => @break_rhythm(before, after)
    :tuplet(tuplet) => @open_tuplet(tuplet)
    :field(letter, value) => @set_field(letter, value)
    :ornament => {}
  }
}

// Plays some symbols again in the setting that they were written in, and then returns to the
// present one. They're read afresh, since a tie may give a note another pitch this time.
pub fn Melody.replay(edit self, setting: Setting, written: [Symbol]) fails ReadReason {
  // What follows is read as if there had been no repeat, and what came before keeps its pitches.
  claim if succeeds {
    @setting() == (old self).setting() and @accidentals == Accidentals(old @accidentals.key)
  }

  claim if succeeds {
    pitches_of(@tune.notes).starts_with(pitches_of(old @tune.notes))
  }

  present = @setting()
  @jump_to(setting)
  for symbol in written { @add(symbol) }
  @jump_to(present)
}

// Goes on from a bar line somewhere else in the text.
fn Melody.jump_to(edit self, setting: Setting) {
  // **Accidentals** don't come along, but a tie does.
  claim @setting() == setting and @accidentals == Accidentals(setting.key)
  claim @tune == old @tune
    and @pending.has_tie == old @pending.has_tie
    and @previous == old @previous

  if setting.key != @accidentals.key { @pending.key = setting.key }
  if setting.meter != @meter { @pending.meter = setting.meter }
  (@accidentals, @meter, @unit) = (Accidentals(setting.key), setting.meter, setting.unit)
  @pickups.add_bar_line(:repeat_end)
}

pub fn Melody.finish(take self) -> Tune fails ReadReason {
  // Only a pickup may change.
  claim if succeeds {
    result.notes.size == (old self).notes().size and every at, note in (old self).notes() {
      without_pickup(result.notes[at]) == without_pickup(note)
    }
  }

  if @pending.has_tie { fail :bad_tie }
  if @pending.broken_rhythm is not none { fail :bad_broken_rhythm }
  if @tuplet is not none { fail :bad_tuplet }
  @pickups.settle(edit @tune)
  @tune
}

fn Melody.length_of(self, units: Length) -> Length fails ReadReason {
  scaled(@unit else fail :missing_key, units)
}

fn scaled(length: Length, scale: Length) -> Length fails ReadReason {
  length.times(scale) else fail :too_large
}

fn Melody.add_note(edit self, spelling: Spelling, units: Length) fails ReadReason {
  tie = if @pending.has_tie { @previous } else { none }
  sounded = @accidentals.sound(spelling, tie) else fail :pitch_out_of_range
  if tie is some(first) and first.pitch != sounded { fail :bad_tie }
  @push(Tie { spelling, pitch: sounded }, @length_of(units))
}

fn Melody.add_rest(edit self, length: Length) fails ReadReason {
  if @pending.has_tie { fail :bad_tie }
  @push(none, length)
}

fn Melody.push(edit self, sound: Tie?, written: Length) fails ReadReason {
  proved require not @pending.has_tie or sound?.pitch == @previous?.pitch

  length = @length_in_rhythm(written)
  if @tuplet is some(open) { @tuplet = open.after_note() }
  pending = replace(edit @pending, Pending {})
  @pickups.reach_note(edit @tune, starts_meter: pending.meter is not none)
  if pending.has_tie {
    edit last = @tune.notes.last() else panic("a tie is only accepted after a note")
    last.is_tied = true
  }

  @tune.notes.push(Note {
    pitch: sound?.pitch,
    length,
    new_key: pending.key,
    new_meter: pending.meter,
  })

  @previous = sound
}

// Returns how long the next note or rest lasts, in any broken rhythm and tuplet that it's in.
fn Melody.length_in_rhythm(self, written: Length) -> Length fails ReadReason {
  var length = written
  if @pending.broken_rhythm is some(scale) { length = scaled(length, scale) }
  if @tuplet is some(open) { length = scaled(length, open.scale) }
  length
}

// Returns none after the tuplet's last note.
fn OpenTuplet.after_note(self) -> OpenTuplet? {
  OpenTuplet { scale: @scale, notes_left: try Positive.of(@notes_left - 1) }
}

fn Melody.break_rhythm(edit self, before: Length, after: Length) fails ReadReason {
  if @pending.broken_rhythm is not none { fail :bad_broken_rhythm }
  edit last = @tune.notes.last() else fail :bad_broken_rhythm
  last.length = scaled(last.length, before)
  @pending.broken_rhythm = after
}

fn Melody.open_tuplet(edit self, tuplet: Tuplet) fails ReadReason {
  if @tuplet is not none { fail :bad_tuplet }
  is_compound = @meter is :regular(signature) and signature.beats is 6 | 9 | 12
  in_time_of = tuplet.in_time_of else usual_time_of(tuplet.notes, is_compound) else fail :bad_tuplet
  @tuplet = OpenTuplet { scale: Fraction(in_time_of, tuplet.notes), notes_left: tuplet.count }
}

// How many notes' time a tuplet takes, if it doesn't say.
table usual_time_of(notes: Int, is_compound: Bool) -> Positive? {
  2 or 4 or 8 | _     => 3
  3 or 6      | _     => 2
  5 or 7 or 9 | true  => 3
  5 or 7 or 9 | false => 2
  _           | _     => none
}

// A field before the first note describes the whole tune, and a later one is a change.
fn Melody.set_field(edit self, letter: u8, value: Str) fails ReadReason {
  has_begun = not @tune.notes.is_empty()
  match letter {
    'K' => {
      key = fields.parse_key(value) else fail :bad_key
      @accidentals = Accidentals(key)
      if has_begun { @pending.key = key } else { @tune.key = key }
      if @unit is none { @unit = fields.default_unit(@meter) }
    }
    'M' => {
      @meter = fields.parse_meter(value) else fail :bad_meter
      if has_begun { @pending.meter = @meter } else { @tune.meter = @meter }
    }
    'L' => @unit = fields.parse_length(value) else fail :bad_unit
    'Q' => {
      speed = fields.without_label(value)
      if speed.is_empty() { return }
      if has_begun { fail :unsupported_tempo_change }
      @tune.tempo = fields.parse_tempo(speed) else fail :bad_tempo
    }
    else => fail :unsupported_field
  }
}
