// Meters, which say where the bar lines go, and tempos, which say how fast time goes.

import ./fraction { Fraction, Length, Positive, zero }

// A tune in free meter has no bars of a set length.
pub type Meter = free | regular(TimeSignature)

// 6/8 has 6 `beats` and a `beat_unit` of 8.
pub data TimeSignature {
  beats: Positive,
  beat_unit: Positive,
  // The length of a short first bar, or 0 if the first bar is a full one.
  pickup: Fraction = zero,
}

pub fn TimeSignature.bar_length(self) -> Length { Fraction(@beats, @beat_unit) }

pub data Tempo { beat: Length, beats_per_minute: Positive }
