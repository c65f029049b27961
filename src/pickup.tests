import ./melody { tune_of }

fn waltz(pickup: Fraction) -> Meter { :regular(TimeSignature { beats: 3, beat_unit: 4, pickup }) }

test "a short first bar is a pickup, in each meter" {
  expect tune_of("[M:3/4][K:C] | G>G | A2 | c2").meter == waltz(Fraction(1, 4))
  expect tune_of("[M:3/4][K:C] G6 | A2 | c2").meter == waltz(zero)
  expect tune_of("[M:3/4][K:C] G2 |]").meter == waltz(zero)
  expect tune_of("[M:C][K:C] C8 | [M:3/4] G | A6").notes[1].new_meter == waltz(Fraction(1, 8))
}

test "a pickup that's split is one pickup, unless it's all that its meter has" {
  expect tune_of("[M:3/4][K:C] G2 || G2 | A6").meter == waltz(Fraction(1, 2))
  expect tune_of("[M:3/4][K:C] G2 || G2 |{each("]", " [M:C] A8")}").meter == waltz(zero)
}

test "the latest bar line that could be a downbeat decides the pickup" {
  expect tune_of("[M:3/4][K:C] G2 || c4 || G2 | A6").meter == waltz(Fraction(1, 4))
  expect tune_of("[M:3/4][K:C] G2 || c4 | A6").meter == waltz(zero)
}
