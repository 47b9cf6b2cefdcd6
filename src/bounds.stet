// Arithmetic on a lower and an upper bound of a number that isn't known exactly. Each bound is
// rounded away from the number, so the number never escapes.
import ./arithmetic { Operator, compare }
import ./fraction { Fraction }
import ./ratios { Ratio }
import ./rounding { Format, Precision, Scaled, first_place, round }

pub data Bounds { low: Scaled, high: Scaled }

pub spec fn Bounds.contains(self, value: Ratio) -> Bool {
  ratios.of_scaled(@low).at_most(value) and value.at_most(ratios.of_scaled(@high))
}

fn downward(digits: Precision) -> Format { Format { digits, rule: :floor } }

fn upward(digits: Precision) -> Format { Format { digits, rule: :ceiling } }

pub fn exactly(number: Scaled) -> Bounds { Bounds { low: number, high: number } }

pub fn of_scaled(number: Scaled, digits: Precision) -> Bounds {
  exactly(number).rounded_outward(digits)
}

pub fn of_fraction(exact: Fraction, digits: Precision) -> Bounds {
  Bounds {
    low: round(exact.numerator, exact.denominator, 0, downward(digits)).number,
    high: round(exact.numerator, exact.denominator, 0, upward(digits)).number,
  }
}

pub fn Bounds.rounded_outward(self, digits: Precision) -> Bounds {
  Bounds {
    low: arithmetic.convert(@low, downward(digits)).number,
    high: arithmetic.convert(@high, upward(digits)).number,
  }
}

pub fn Bounds.includes(self, number: Scaled) -> Bool {
  compare(@low, number) <= 0 and compare(number, @high) <= 0
}

// Returns a number and a bound, both in units of the bound's last digit. That keeps their relative
// error, and neither needs to be written out, however vast the exponent that they share.
pub fn in_units_of(number: Scaled, bound: Scaled) -> (Scaled, Fraction) {
  (
    Scaled { ..number, exponent: number.exponent - bound.exponent },
    Fraction.of_integer(bound.coefficient),
  )
}

// Returns the least distance between the two, rounded down, or none if they meet.
pub fn Bounds.gap_to(self, other: Bounds, digits: Precision) -> Scaled? {
  gap = add(self, other.negated(), digits).abs().low
  if gap.coefficient.is_zero() { none } else { gap }
}

pub fn Bounds.negated(self) -> Bounds {
  Bounds { low: arithmetic.negated(@high), high: arithmetic.negated(@low) }
}

pub fn Bounds.abs(self) -> Bounds {
  if not is_negative(@low) { return self }
  if is_negative(@high) { return @negated() }

  Bounds { low: arithmetic.whole(0), high: greater(arithmetic.negated(@low), @high) }
}

// Returns none if a divisor's bounds include 0.
pub fn apply(operator: Operator, a: Bounds, b: Bounds, digits: Precision) -> Bounds? {
  match operator {
    :add => add(a, b, digits)
    :subtract => add(a, b.negated(), digits)
    :multiply => multiply(a, b, digits)
    :divide => if is_negative(b.high) {
      divide_by_positive(a.negated(), b.negated(), digits)
    } else {
      divide_by_positive(a, b, digits)
    }
  }
}

fn add(a: Bounds, b: Bounds, digits: Precision) -> Bounds {
  Bounds {
    low: rounded(:add, a.low, b.low, downward(digits)),
    high: rounded(:add, a.high, b.high, upward(digits)),
  }
}

// A product is at its least and its greatest where each factor is at one of its bounds.
fn multiply(a: Bounds, b: Bounds, digits: Precision) -> Bounds {
  (first, second) = (a.times(b.low), a.times(b.high))
  Bounds {
    low: lesser(first.low, second.low),
    high: greater(first.high, second.high),
  }.rounded_outward(digits)
}

// This doesn't round.
fn Bounds.times(self, factor: Scaled) -> Bounds {
  (low, high) = (product(@low, factor), product(@high, factor))
  if is_negative(factor) { Bounds { low: high, high: low } } else { Bounds { low, high } }
}

fn product(a: Scaled, b: Scaled) -> Scaled {
  Scaled { coefficient: a.coefficient.mul(b.coefficient), exponent: a.exponent + b.exponent }
}

// Returns none unless all of `b` is above 0.
fn divide_by_positive(a: Bounds, b: Bounds, digits: Precision) -> Bounds? {
  if b.low.coefficient.sign() <= 0 { return none }

  Bounds {
    low: rounded(:divide, a.low, if is_negative(a.low) { b.low } else { b.high }, downward(digits)),
    high: rounded(
      :divide,
      a.high,
      if is_negative(a.high) { b.high } else { b.low },
      upward(digits),
    ),
  }
}

fn rounded(operator: Operator, a: Scaled, b: Scaled, format: Format) -> Scaled {
  (arithmetic.apply(operator, a, b, format) else panic("a positive divisor was 0")).number
}

// Returns none if the number may be negative.
pub fn Bounds.sqrt(self, digits: Precision) -> Bounds? {
  Bounds {
    low: (try arithmetic.sqrt(@low, downward(digits))).number,
    high: (try arithmetic.sqrt(@high, upward(digits))).number,
  }
}

const max_exponent = 1_000_000_000

// Whether neither bound's exponent, as it's written, is past a billion either way.
pub fn Bounds.is_in_range(self) -> Bool { has_usable_exponent(@low) and has_usable_exponent(@high) }

fn has_usable_exponent(bound: Scaled) -> Bool {
  // Counting digits is slow, and there are no more of them than there are bits.
  bound.exponent.abs() + bound.coefficient.magnitude.bit_length() <= max_exponent
    or bound.coefficient.is_zero()
    or first_place(bound).abs() <= max_exponent
}

fn is_negative(number: Scaled) -> Bool { number.coefficient.negative }

fn lesser(a: Scaled, b: Scaled) -> Scaled {
  if compare(a, b) <= 0 { a } else { b }
}

fn greater(a: Scaled, b: Scaled) -> Scaled {
  if compare(a, b) >= 0 { a } else { b }
}
