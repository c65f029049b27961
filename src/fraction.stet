// Exact fractions, for lengths and times. Nothing is ever rounded: a calculation whose numbers
// don't fit in 64 bits returns none.

pub type Natural = Int where it >= 0
pub type Positive = Int where it >= 1

// A number of whole notes, so 1/4 is a quarter note. The library returns fractions in lowest terms,
// and accepts them in any.
pub data Fraction { numerator: Natural, denominator: Positive }

// A fraction that's more than zero.
pub type Length = Fraction where it.numerator > 0

pub const zero = Fraction { numerator: 0, denominator: 1 }

// Returns a fraction in lowest terms.
pub fn Fraction.new(numerator: Natural, denominator: Positive) -> Fraction {
  claim result.numerator * denominator == numerator * result.denominator
  claim (result.numerator > 0) == (numerator > 0)
  claim result.numerator <= numerator and result.denominator <= denominator

  divisor = numerator.gcd(denominator)
  Fraction { numerator: numerator / divisor, denominator: denominator / divisor }
}

pub fn Fraction.is_zero(self) -> Bool { @numerator == 0 }

pub fn Fraction.is_less_than(self, other: Fraction) -> Bool {
  i128(@numerator) * i128(other.denominator) < i128(other.numerator) * i128(@denominator)
}

// Arithmetic on fractions like these always has an answer.
pub spec fn is_modest(value: Fraction) -> Bool {
  value.numerator <= 1_000_000_000 and value.denominator <= 1_000_000_000
}

pub spec fn is_sum(total: Fraction, a: Fraction, b: Fraction) -> Bool {
  total.numerator * a.denominator * b.denominator
    == (a.numerator * b.denominator + b.numerator * a.denominator) * total.denominator
}

pub fn Fraction.plus(self, other: Fraction) -> Fraction? {
  // **Exact time.**
  claim if result is some(total) { is_sum(total, self, other) }
  claim if is_modest(self) and is_modest(other) { result is not none }

  (left, right, denominator) = try over_common_denominator(self, other)
  Fraction(try left.checked_add(right), denominator)
}

pub fn Fraction.minus(self, other: Fraction) -> Fraction? {
  require not @is_less_than(other)

  // **Exact time.**
  claim if result is some(difference) { is_sum(self, difference, other) }
  claim if is_modest(self) and is_modest(other) { result is not none }

  (left, right, denominator) = try over_common_denominator(self, other)
  Fraction(left - right, denominator)
}

pub fn Fraction.times(self, other: Fraction) -> Fraction? {
  // **Exact time.**
  claim if result is some(product) {
    product.numerator * @denominator * other.denominator
      == @numerator * other.numerator * product.denominator
  }

  claim if is_modest(self) and is_modest(other) { result is not none }

  numerator = try @numerator.checked_mul(other.numerator)
  Fraction(numerator, try @denominator.checked_mul(other.denominator))
}

// Returns the numerators of a and b, and then the denominator that they share.
fn over_common_denominator(a: Fraction, b: Fraction) -> (Natural, Natural, Positive)? {
  claim if result is some((left, right, denominator)) {
    left * a.denominator == a.numerator * denominator
      and right * b.denominator == b.numerator * denominator
  }

  divisor = a.denominator.gcd(b.denominator)
  left = try a.numerator.checked_mul(b.denominator / divisor)
  right = try b.numerator.checked_mul(a.denominator / divisor)
  (left, right, try a.denominator.checked_mul(b.denominator / divisor))
}

// A fraction whose numbers have no limit.
pub spec data Total { numerator: Int, denominator: Int }

pub spec fn total_of(parts: [Fraction]) -> Total {
  claim result.numerator >= 0 and result.denominator > 0

  last = parts.last() else return Total { numerator: 0, denominator: 1 }
  with_part(total_of(parts[..parts.size - 1]), last)
}

spec fn with_part(total: Total, part: Fraction) -> Total {
  Total {
    numerator: total.numerator * part.denominator + part.numerator * total.denominator,
    denominator: total.denominator * part.denominator,
  }
}

spec fn is_equal(total: Total, whole: Fraction) -> Bool {
  total.numerator * whole.denominator == whole.numerator * total.denominator
}

// Whether the parts and `rest` add up to exactly `whole`.
pub spec fn add_up(parts: [Fraction], rest: Fraction, whole: Fraction) -> Bool {
  opaque

  is_equal(with_part(total_of(parts), rest), whole)
}

pub spec fn fit_in(parts: [Fraction], whole: Fraction) -> Bool {
  opaque

  total = total_of(parts)
  total.numerator * whole.denominator <= whole.numerator * total.denominator
}

pub proof fn no_parts(whole: Fraction) { claim add_up([], whole, whole) }

// A part may be cut from the rest.
pub proof fn one_more_part(
  parts: [Fraction],
  part: Fraction,
  rest: Fraction,
  left: Fraction,
  whole: Fraction,
) {
  require add_up(parts, rest, whole) and is_sum(rest, left, part)
  claim add_up(parts + [part], left, whole)

  regroup(total_of(parts), part, rest, left, whole)
}

proof fn regroup(total: Total, part: Fraction, rest: Fraction, left: Fraction, whole: Fraction) {
  require is_equal(with_part(total, rest), whole) and is_sum(rest, left, part)
  claim is_equal(with_part(with_part(total, part), left), whole)
}

pub proof fn parts_fit(parts: [Fraction], rest: Fraction, whole: Fraction) {
  require add_up(parts, rest, whole)
  claim fit_in(parts, whole)
  claim if rest.is_zero() { add_up(parts, zero, whole) }

  total = total_of(parts)
  prove rest.numerator * total.denominator * whole.denominator >= 0
}
