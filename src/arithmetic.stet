// The low-precision arithmetic. Each operation works out its exact result and rounds it once.
// Nothing here knows about shadows.
import big { Integer, power }
import ./roots { whole_root }
import ./rounding { Format, Rounding, Scaled, append_zeros, round, rounds_to_whole }

part proofs/far_floors, proofs/far_sums, proofs/rounded_roots

pub table Operator | symbol: Str {
  add              | "+"
  subtract         | "-"
  multiply         | "*"
  divide           | "/"
}

pub type Extreme = min | max

// Whether one number would be chosen over another, with no tie. `order` has the sign of the one
// minus the other.
pub fn Extreme.prefers(self, order: Int) -> Bool {
  if self == :min { order < 0 } else { order > 0 }
}

// The coefficient that `number` has if it's written with this exponent, which mustn't be higher.
pub spec fn coefficient_at(number: Scaled, exponent: Int) -> Int {
  number.coefficient.value() * power(10, number.exponent - exponent)
}

// Whether `result` is the exact `a operator b`, rounded once.
pub spec fn is_rounded_once(
  result: Scaled,
  operator: Operator,
  a: Scaled,
  b: Scaled,
  format: Format,
) -> Bool {
  (x, y) = (a.coefficient.value(), b.coefficient.value())
  low = min(a.exponent, b.exponent)
  match operator {
    :add => result.is_rounding_of(coefficient_at(a, low) + coefficient_at(b, low), 1, low, format)
    :subtract =>
      result.is_rounding_of(coefficient_at(a, low) - coefficient_at(b, low), 1, low, format)
    :multiply => result.is_rounding_of(x * y, 1, a.exponent + b.exponent, format)
    :divide =>
      result.is_rounding_of(if y < 0 { -x } else { x }, y.abs(), a.exponent - b.exponent, format)
  }
}

// Whether `result` is `a operator b`, with nothing rounded off.
pub spec fn is_unrounded(result: Scaled, operator: Operator, a: Scaled, b: Scaled) -> Bool {
  (x, y) = (a.coefficient.value(), b.coefficient.value())
  low = min(a.exponent, b.exponent)
  match operator {
    :add => result.is_exactly(coefficient_at(a, low) + coefficient_at(b, low), 1, low)
    :subtract => result.is_exactly(coefficient_at(a, low) - coefficient_at(b, low), 1, low)
    :multiply => result.is_exactly(x * y, 1, a.exponent + b.exponent)
    :divide => result.is_exactly(x, y, a.exponent - b.exponent)
  }
}

// Returns none for a division by zero.
pub fn apply(operator: Operator, a: Scaled, b: Scaled, format: Format) -> Rounding? {
  claim (result is none) == (operator == :divide and b.coefficient.value() == 0)
  claim if result is some(outcome) { is_rounded_once(outcome.number, operator, a, b, format) }
  claim if result is some(outcome) {
    (outcome.error == 0.0) == is_unrounded(outcome.number, operator, a, b)
  }

  match operator {
    :add => add(a, b, format)
    :subtract => add(a, negated(b), format)
    :multiply => convert(
      Scaled { coefficient: a.coefficient.mul(b.coefficient), exponent: a.exponent + b.exponent },
      format,
    )
    :divide => {
      if b.coefficient.is_zero() { return none }
      top = if b.coefficient.negative { a.coefficient.neg() } else { a.coefficient }
      round(top, b.coefficient.abs(), a.exponent - b.exponent, format)
    }
  }
}

// Rounds a number that may have any number of digits, such as a literal.
pub fn convert(number: Scaled, format: Format) -> Rounding {
  claim result.number.is_rounding_of(number.coefficient.value(), 1, number.exponent, format)
  claim (result.error == 0.0)
    == result.number.is_exactly(number.coefficient.value(), 1, number.exponent)

  round(number.coefficient, Integer.from_int(1), number.exponent, format)
}

pub fn negated(number: Scaled) -> Scaled {
  claim result.coefficient.value() == -number.coefficient.value()
  claim result.exponent == number.exponent

  Scaled { coefficient: number.coefficient.neg(), exponent: number.exponent }
}

fn add(a: Scaled, b: Scaled, format: Format) -> Rounding {
  claim is_rounded_once(result.number, :add, a, b, format)
  claim (result.error == 0.0) == is_unrounded(result.number, :add, a, b)

  if a.exponent >= b.exponent { add_lower(a, b, format) } else { add_lower(b, a, format) }
}

// An addend that's this many places further down costs less than `rounding.least_error`.
const unmeasurable_places = 300

// Writing out 1e999999 + 1 would take a million digits. But an addend that's far enough below the
// last digit affects the rounding only by its sign, so it's moved closer before it's added.
fn add_lower(high: Scaled, low: Scaled, format: Format) -> Rounding {
  require high.exponent >= low.exponent
  claim result.number.is_rounding_of(
    coefficient_at(high, low.exponent) + low.coefficient.value(),
    1,
    low.exponent,
    format,
  )
  claim (result.error == 0.0) == is_unrounded(result.number, :add, high, low)

  if high.coefficient.is_zero() { return convert(low, format) }

  bits = low.coefficient.magnitude.bit_length()
  true_gap = high.exponent - low.exponent
  gap = min(true_gap, format.digits + bits + unmeasurable_places)
  coefficient = append_zeros(high.coefficient, gap).add(low.coefficient)
  sum = convert(Scaled { coefficient, exponent: high.exponent - gap }, format)
  proof if gap < true_gap {
    bits_bound_digits(bits, gap - format.digits)
    far_sum_rounds_alike(sum.number, high, low.coefficient.value(), gap, true_gap, format)
  }

  sum
}

// Whether the root of `top / bottom` has exactly the format's digits before its point, and rounds
// to `whole`. A root may be no fraction, so each side of each test is squared.
pub spec fn root_rounds_to_whole(whole: Int, top: Int, bottom: Int, format: Format) -> Bool {
  least = power(10, format.digits - 1)
  tie_below = (2 * whole - 1) * (2 * whole - 1) * bottom
  tie_above = (2 * whole + 1) * (2 * whole + 1) * bottom
  whole >= 1
    and least * least * bottom <= top < 100 * least * least * bottom
    and match format.rule {
      :up | :ceiling => (whole - 1) * (whole - 1) * bottom < top <= whole * whole * bottom
      :down | :floor => whole * whole * bottom <= top < (whole + 1) * (whole + 1) * bottom
      :half_up => tie_below <= 4 * top < tie_above
      :half_down => tie_below < 4 * top <= tie_above
      :half_even =>
        tie_below <= 4 * top <= tie_above and (tie_below < 4 * top < tie_above or whole % 2 == 0)
    }
}

// Whether `result` is the true square root of `number`, rounded once.
pub spec fn is_rounded_root(result: Scaled, number: Scaled, format: Format) -> Bool {
  if number.coefficient.value() == 0 { return result.coefficient.value() == 0 }

  shift = 2 * result.exponent - number.exponent
  top = number.coefficient.value() * power(10, -shift)
  root_rounds_to_whole(result.coefficient.value(), top, power(10, shift), format)
}

pub spec fn is_exact_root(result: Scaled, number: Scaled) -> Bool {
  shift = 2 * result.exponent - number.exponent
  whole = result.coefficient.value()
  whole * whole * power(10, shift) == number.coefficient.value() * power(10, -shift)
}

// Returns none for a negative number.
pub fn sqrt(number: Scaled, format: Format) -> Rounding? {
  claim (result is none) == (number.coefficient.value() < 0)
  claim if result is some(outcome) { is_rounded_root(outcome.number, number, format) }
  claim if result is some(outcome) {
    (outcome.error == 0.0) == is_exact_root(outcome.number, number)
  }

  if number.coefficient.sign() < 0 { return none }

  // A root can be within 10^(-2 * digits) of a number that it's rounded to, as that of 1.000002 is.
  // The coefficient brings a quarter of the digits that it takes to measure such an error.
  zeros = 2 * (3 * format.digits / 2 + 16) + number.exponent.floor_mod(2)
  root = whole_root(append_zeros(number.coefficient, zeros))

  // No rule's boundary lies between the floor and the next whole number, so any value there rounds
  // as the true root.
  halves = root.floor.mul_int(2).add_int(if root.is_exact { 0 } else { 1 })
  outcome = round(halves, Integer.from_int(2), (number.exponent - zeros) / 2, format)
  proof if number.coefficient.value() > 0 {
    stand_in_rounds_alike(outcome.number, number, zeros, root.floor.value(), halves.value(), format)
  }

  outcome
}

// Returns -1, 0 or 1, as `a` is less than, equal to or greater than `b`.
pub fn compare(a: Scaled, b: Scaled) -> Int {
  claim result == exact_order(a, b)

  // Rounding never changes a sign, so one digit of the difference will do.
  add(a, negated(b), Format { digits: 1, rule: :down }).number.coefficient.sign()
}

// Whether two numbers have the same value, however they're spelled. This is quicker than `compare`.
pub fn are_equal(a: Scaled, b: Scaled) -> Bool {
  claim result == (exact_order(a, b) == 0)

  if a.exponent >= b.exponent { equals_lower(a, b) } else { equals_lower(b, a) }
}

fn equals_lower(high: Scaled, low: Scaled) -> Bool {
  require high.exponent >= low.exponent
  claim result == (coefficient_at(high, low.exponent) == low.coefficient.value())

  (gap, bits) = (high.exponent - low.exponent, low.coefficient.magnitude.bit_length())
  if gap == 0 { return high.coefficient.compare(low.coefficient) == 0 }
  if gap > bits {
    proof bits_bound_digits(bits, gap)
    return high.coefficient.is_zero() and low.coefficient.is_zero()
  }

  append_zeros(high.coefficient, gap).compare(low.coefficient) == 0
}

pub spec fn exact_order(a: Scaled, b: Scaled) -> Int {
  low = min(a.exponent, b.exponent)
  (coefficient_at(a, low) - coefficient_at(b, low)).sign()
}

// Returns -1, 0 or 1, as `number` is less than, equal to or greater than `int`.
pub spec fn order_to_int(number: Scaled, int: Int) -> Int {
  (
    number.coefficient.value() * power(10, number.exponent) - int * power(10, -number.exponent)
  ).sign()
}

// Returns none if the result doesn't fit in an Int.
pub fn floor(number: Scaled) -> Int? {
  claim match result {
    some(below) => order_to_int(number, below) >= 0 and order_to_int(number, below + 1) < 0
    none => order_to_int(number, -(1 << 63)) < 0 or order_to_int(number, 1 << 63) >= 0
  }

  if number.coefficient.is_zero() { return 0 }
  if number.exponent > 18 { return none }
  if number.exponent >= 0 {
    return append_zeros(number.coefficient, number.exponent).to_int()
  }

  // Once every digit is after the point, moving the point further makes no difference.
  places = min(-number.exponent, number.coefficient.magnitude.bit_length())
  unit = append_zeros(Integer.from_int(1), places)
  proof if places < -number.exponent {
    below_one(number.coefficient.value(), places, -number.exponent)
  }

  (number.coefficient.div_rounded(unit, :floor) else panic("a power of ten was 0")).to_int()
}

// Returns none if the number isn't whole, or doesn't fit in an Int.
pub fn to_int(number: Scaled) -> Int? {
  claim match result {
    some(int) => order_to_int(number, int) == 0
    none => every int: Int { order_to_int(number, int) != 0 }
  }

  below = try floor(number)
  if compare(number, whole(below)) == 0 { below } else { none }
}

pub fn whole(number: Int) -> Scaled {
  claim order_to_int(result, number) == 0

  Scaled { coefficient: Integer.from_int(number), exponent: 0 }
}
