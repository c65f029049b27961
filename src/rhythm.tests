test "times become milliseconds or samples, rounded down" {
  jig = Tempo { beat: Fraction(3, 8), beats_per_minute: 90 }
  expect jig.ticks(Fraction(1, 8), 1000) == 222
  expect jig.ticks(Fraction(270, 8), 44_100) == 60 * 44_100
  expect jig.ticks(zero, 1000) == 0
  expect jig.ticks(Fraction(Int.max_value(), 1), 1000) is none
}

test "a beat at 60 a minute takes a second, on any clock" {
  ticks_per_second = each(1, 60, 44_100, 48_000, 192_000, 1_000_000_000)
  slow = Tempo { beat: Fraction(1, 4), beats_per_minute: 60 }
  expect slow.ticks(Fraction(1, 4), ticks_per_second) == ticks_per_second
  expect slow.ticks(Fraction(10_801, 12), ticks_per_second)
    == 3600 * ticks_per_second + ticks_per_second / 3
}
