// Meters, which say where the bar lines go, and tempos, which say how fast time goes.

import ./fraction { Fraction, Length, Positive, is_modest, zero }

// A tune in free meter has no bars of a set length.
pub type Meter = free | regular(TimeSignature)

// 6/8 has 6 `beats` and a `beat_unit` of 8.
pub data TimeSignature {
  beats: Positive,
  beat_unit: Positive,
  // The length of a short first bar, or 0 if the first bar is a full one.
  pickup: Fraction = zero,
}

pub fn TimeSignature.bar_length(self) -> Length {
  claim result.numerator * @beat_unit == @beats * result.denominator

  Fraction(@beats, @beat_unit)
}

pub data Tempo { beat: Length, beats_per_minute: Positive }

spec fn is_playable(tempo: Tempo) -> Bool {
  tempo.beat.numerator <= 64 and tempo.beat.denominator <= 64 and tempo.beats_per_minute <= 1000
}

// Converts a time to ticks of a clock, such as 1000 or 44100 a second, and rounds it down. Returns
// none if the numbers don't fit in 64 bits.
pub fn Tempo.ticks(self, time: Fraction, ticks_per_second: Positive) -> Int? {
  // **Exact time.** The answer is less than one tick early, however long the tune has run.
  spec above = time.numerator * @beat.denominator * 60 * ticks_per_second
  spec below = time.denominator * @beat.numerator * @beats_per_minute
  claim if result is some(ticks) { ticks * below <= above < (ticks + 1) * below }

  // There's an answer whenever the numbers fit.
  claim if max(max(above, below), 60 * ticks_per_second) <= Int.max_value() { result is not none }

  // So no ordinary song is refused, by any clock up to a million ticks a second.
  claim if is_modest(time) and is_playable(self) and ticks_per_second <= 1_000_000 {
    result is not none
  }

  beats = try time.times(Fraction { numerator: @beat.denominator, denominator: @beat.numerator })
  ticks_per_minute = try ticks_per_second.checked_mul(60)
  numerator = try beats.numerator.checked_mul(ticks_per_minute)
  denominator = try beats.denominator.checked_mul(@beats_per_minute)

  // Reducing the beats changed both numbers, but not their ratio.
  proof same_quotient(numerator, denominator, above, below)
  numerator / denominator
}

proof fn same_quotient(numerator: Int, denominator: Int, above: Int, below: Int) {
  require numerator >= 0 and denominator > 0 and below > 0
  require numerator * below == above * denominator
  claim numerator / denominator * below <= above < (numerator / denominator + 1) * below
}
