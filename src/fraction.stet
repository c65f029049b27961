// Exact fractions, for lengths and times. Nothing is ever rounded: a calculation whose numbers
// don't fit in 64 bits returns none.

pub type Natural = Int where it >= 0
pub type Positive = Int where it >= 1

// A number of whole notes, so 1/4 is a quarter note. The library returns fractions in lowest terms,
// and accepts them in any.
pub data Fraction { numerator: Natural, denominator: Positive }

// A fraction that's more than zero.
pub type Length = Fraction where it.numerator > 0

pub const zero = Fraction { numerator: 0, denominator: 1 }

// Returns a fraction in lowest terms.
pub fn Fraction.new(numerator: Natural, denominator: Positive) -> Fraction {
  claim result.numerator * denominator == numerator * result.denominator
  claim (result.numerator > 0) == (numerator > 0)
  claim result.numerator <= numerator and result.denominator <= denominator

  divisor = numerator.gcd(denominator)
  Fraction { numerator: numerator / divisor, denominator: denominator / divisor }
}

pub fn Fraction.is_zero(self) -> Bool { @numerator == 0 }

pub fn Fraction.is_less_than(self, other: Fraction) -> Bool {
  i128(@numerator) * i128(other.denominator) < i128(other.numerator) * i128(@denominator)
}

// Arithmetic on fractions like these always has an answer.
pub spec fn is_modest(value: Fraction) -> Bool {
  value.numerator <= 1_000_000_000 and value.denominator <= 1_000_000_000
}

pub spec fn is_sum(total: Fraction, a: Fraction, b: Fraction) -> Bool {
  total.numerator * a.denominator * b.denominator
    == (a.numerator * b.denominator + b.numerator * a.denominator) * total.denominator
}

pub fn Fraction.plus(self, other: Fraction) -> Fraction? {
  // **Exact time.**
  claim if result is some(total) { is_sum(total, self, other) }
  claim if is_modest(self) and is_modest(other) { result is not none }

  (left, right, denominator) = try over_common_denominator(self, other)
  Fraction(try left.checked_add(right), denominator)
}

pub fn Fraction.minus(self, other: Fraction) -> Fraction? {
  require not @is_less_than(other)

  // **Exact time.**
  claim if result is some(difference) { is_sum(self, difference, other) }
  claim if is_modest(self) and is_modest(other) { result is not none }

  (left, right, denominator) = try over_common_denominator(self, other)
  Fraction(left - right, denominator)
}

pub fn Fraction.times(self, other: Fraction) -> Fraction? {
  // **Exact time.**
  claim if result is some(product) {
    product.numerator * @denominator * other.denominator
      == @numerator * other.numerator * product.denominator
  }

  claim if is_modest(self) and is_modest(other) { result is not none }

  numerator = try @numerator.checked_mul(other.numerator)
  Fraction(numerator, try @denominator.checked_mul(other.denominator))
}

// Returns the numerators of a and b, and then the denominator that they share.
fn over_common_denominator(a: Fraction, b: Fraction) -> (Natural, Natural, Positive)? {
  claim if result is some((left, right, denominator)) {
    left * a.denominator == a.numerator * denominator
      and right * b.denominator == b.numerator * denominator
  }

  divisor = a.denominator.gcd(b.denominator)
  left = try a.numerator.checked_mul(b.denominator / divisor)
  right = try b.numerator.checked_mul(a.denominator / divisor)
  (left, right, try a.denominator.checked_mul(b.denominator / divisor))
}
