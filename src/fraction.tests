test "answers are in lowest terms" {
  expect Fraction(6, 8) == Fraction { numerator: 3, denominator: 4 }
  expect Fraction(1, 6).plus(Fraction(1, 3)) == Fraction(1, 2)
  expect Fraction(3, 4).minus(Fraction(1, 12)) == Fraction(2, 3)
  expect Fraction(3, 4).minus(Fraction { numerator: 6, denominator: 8 }) == zero
  expect Fraction(3, 8).times(Fraction(2, 3)) == Fraction(1, 4)
}

test "thousands of triplets don't drift" {
  var time = zero
  for _ in 0..12_000 {
    time = time.plus(Fraction(1, 12)) else panic("the sum is small")
  }

  expect time == Fraction(1000, 1)
}

test "an answer that doesn't fit is none, and isn't rounded" {
  huge = Fraction(Int.max_value(), 1)
  tiny = Fraction(1, Int.max_value())
  expect huge.plus(Fraction(1, 1)) is none
  expect Fraction(1, 2).minus(tiny) is none
  expect tiny.times(Fraction(1, 2)) is none
  expect tiny.is_less_than(huge) and not huge.is_less_than(huge)
}
