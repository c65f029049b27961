test "times become milliseconds or samples, rounded down" {
  jig = Tempo { beat: Fraction(3, 8), beats_per_minute: 90 }
  expect jig.ticks(Fraction(1, 8), 1000) == 222
  expect jig.ticks(Fraction(270, 8), 44_100) == 60 * 44_100
  expect jig.ticks(zero, 1000) == 0
  expect jig.ticks(Fraction(Int.max_value(), 1), 1000) is none
}
