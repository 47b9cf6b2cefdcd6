// The low-precision arithmetic. Each operation works out its exact result and rounds it once.
// Nothing here knows about shadows.
import big { Integer, power }
import ./rounding { Format, Rounding, Scaled, append_zeros, round, rounds_to_whole }

part proofs/far_sums

pub table Operator | symbol: Str {
  add              | "+"
  subtract         | "-"
  multiply         | "*"
  divide           | "/"
}

// The coefficient that `number` has if it's written with this exponent, which mustn't be higher.
pub spec fn coefficient_at(number: Scaled, exponent: Int) -> Int {
  number.coefficient.value() * power(10, number.exponent - exponent)
}

// Whether `result` is the exact `a operator b`, rounded once.
pub spec fn is_rounded_once(
  result: Scaled,
  operator: Operator,
  a: Scaled,
  b: Scaled,
  format: Format,
) -> Bool {
  (x, y) = (a.coefficient.value(), b.coefficient.value())
  low = min(a.exponent, b.exponent)
  match operator {
    :add => result.is_rounding_of(coefficient_at(a, low) + coefficient_at(b, low), 1, low, format)
    :subtract =>
      result.is_rounding_of(coefficient_at(a, low) - coefficient_at(b, low), 1, low, format)
    :multiply => result.is_rounding_of(x * y, 1, a.exponent + b.exponent, format)
    :divide =>
      result.is_rounding_of(if y < 0 { -x } else { x }, y.abs(), a.exponent - b.exponent, format)
  }
}

// Returns none for a division by zero.
pub fn apply(operator: Operator, a: Scaled, b: Scaled, format: Format) -> Rounding? {
  claim (result is none) == (operator == :divide and b.coefficient.value() == 0)
  claim if result is some(outcome) { is_rounded_once(outcome.number, operator, a, b, format) }

  match operator {
    :add => add(a, b, format)
    :subtract => add(a, negated(b), format)
    :multiply => convert(
      Scaled { coefficient: a.coefficient.mul(b.coefficient), exponent: a.exponent + b.exponent },
      format,
    )
    :divide => {
      if b.coefficient.is_zero() { return none }
      top = if b.coefficient.negative { a.coefficient.neg() } else { a.coefficient }
      round(top, b.coefficient.abs(), a.exponent - b.exponent, format)
    }
  }
}

// Rounds a number that may have any number of digits, such as a literal.
pub fn convert(number: Scaled, format: Format) -> Rounding {
  claim result.number.is_rounding_of(number.coefficient.value(), 1, number.exponent, format)

  round(number.coefficient, Integer.from_int(1), number.exponent, format)
}

pub fn negated(number: Scaled) -> Scaled {
  Scaled { coefficient: number.coefficient.neg(), exponent: number.exponent }
}

fn add(a: Scaled, b: Scaled, format: Format) -> Rounding {
  claim is_rounded_once(result.number, :add, a, b, format)

  if a.exponent >= b.exponent { add_lower(a, b, format) } else { add_lower(b, a, format) }
}

// An addend that's this many places further down costs less than `rounding.least_error`.
const unmeasurable_places = 300

// Writing out 1e999999 + 1 would take a million digits. But an addend that's far enough below the
// last digit affects the rounding only by its sign, so it's moved closer before it's added.
fn add_lower(high: Scaled, low: Scaled, format: Format) -> Rounding {
  require high.exponent >= low.exponent
  claim result.number.is_rounding_of(
    coefficient_at(high, low.exponent) + low.coefficient.value(),
    1,
    low.exponent,
    format,
  )

  if high.coefficient.is_zero() { return convert(low, format) }

  bits = low.coefficient.magnitude.bit_length()
  true_gap = high.exponent - low.exponent
  gap = min(true_gap, format.digits + bits + unmeasurable_places)
  coefficient = append_zeros(high.coefficient, gap).add(low.coefficient)
  sum = convert(Scaled { coefficient, exponent: high.exponent - gap }, format)
  proof if gap < true_gap {
    bits_bound_digits(bits, gap - format.digits)
    far_sum_rounds_alike(sum.number, high, low.coefficient.value(), gap, true_gap, format)
  }

  sum
}
