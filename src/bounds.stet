// Arithmetic on a lower and an upper bound of a number that isn't known exactly. Each bound is
// rounded away from the number, so the number never escapes.
import big { power }
import ./arithmetic { Extreme, Operator, compare }
import ./fraction { Fraction }
import ./ratios { Ratio }
import ./rounding { Format, Precision, Scaled, first_place, round }

part proofs/enclosures, proofs/outward_rounding

pub data Bounds { low: Scaled, high: Scaled }

pub spec fn Bounds.contains(self, value: Ratio) -> Bool {
  ratios.of_scaled(@low).at_most(value) and value.at_most(ratios.of_scaled(@high))
}

// Whether these contain the square root of `square`, which may be no fraction.
pub spec fn Bounds.contains_root(self, square: Ratio) -> Bool {
  (low, high) = (ratios.of_scaled(@low), ratios.of_scaled(@high))
  square.top >= 0
    and high.top >= 0
    and low.times(low).at_most(square)
    and square.at_most(high.times(high))
}

// Whether these contain `x operator y`, for every x within `a` and every y within `b`.
pub spec fn Bounds.encloses(self, operator: Operator, a: Bounds, b: Bounds) -> Bool {
  every x: Ratio {
    every y: Ratio {
      if a.contains(x) and b.contains(y) {
        (operator != :divide or y.top != 0) and @contains(ratios.apply(operator, x, y))
      }
    }
  }
}

fn downward(digits: Precision) -> Format { Format { digits, rule: :floor } }

fn upward(digits: Precision) -> Format { Format { digits, rule: :ceiling } }

pub fn exactly(number: Scaled) -> Bounds { Bounds { low: number, high: number } }

pub fn of_scaled(number: Scaled, digits: Precision) -> Bounds {
  claim result.contains(ratios.of_scaled(number))

  exactly(number).rounded_outward(digits)
}

pub fn of_fraction(exact: Fraction, digits: Precision) -> Bounds {
  claim result.contains(ratios.of_fraction(exact))

  low = round(exact.numerator, exact.denominator, 0, downward(digits)).number
  high = round(exact.numerator, exact.denominator, 0, upward(digits)).number
  Bounds { low, high }
}

pub fn Bounds.rounded_outward(self, digits: Precision) -> Bounds {
  claim every x: Ratio {
    if @contains(x) { result.contains(x) }
  }

  Bounds { low: shortened(@low, downward(digits)), high: shortened(@high, upward(digits)) }
}

fn shortened(number: Scaled, format: Format) -> Scaled {
  claim is_on_its_side(result, ratios.of_scaled(number), format.rule)

  bound = arithmetic.convert(number, format).number
  proof rounds_to_its_side(bound, number.coefficient.value(), 1, number.exponent, format)
  bound
}

pub fn Bounds.includes(self, number: Scaled) -> Bool {
  claim result == @contains(ratios.of_scaled(number))

  is_at_most(@low, number) and is_at_most(number, @high)
}

// Returns a number and a bound, both in units of the bound's last digit. That keeps their relative
// error, and neither needs to be written out, however vast the exponent that they share.
pub fn in_units_of(number: Scaled, bound: Scaled) -> (Scaled, Fraction) {
  (
    Scaled { ..number, exponent: number.exponent - bound.exponent },
    Fraction.of_integer(bound.coefficient),
  )
}

// Returns the least distance between the two, rounded down, or none if they meet.
pub fn Bounds.gap_to(self, other: Bounds, digits: Precision) -> Scaled? {
  claim if result is some(gap) {
    every x: Ratio {
      every y: Ratio {
        if @contains(x) and other.contains(y) {
          ratios.of_scaled(gap).at_most(x.plus(y.negated()).abs())
        }
      }
    }
  }

  gap = add(self, other.negated(), digits).abs().low
  if gap.coefficient.is_zero() { none } else { gap }
}

pub fn Bounds.negated(self) -> Bounds {
  claim every x: Ratio { result.contains(x.negated()) == @contains(x) }

  Bounds { low: arithmetic.negated(@high), high: arithmetic.negated(@low) }
}

pub fn Bounds.abs(self) -> Bounds {
  claim every x: Ratio {
    if @contains(x) { result.contains(x.abs()) }
  }

  if not is_negative(@low) { return self }
  if is_negative(@high) { return @negated() }

  folded = Bounds { low: arithmetic.whole(0), high: greater(arithmetic.negated(@low), @high) }
  prove every x: Ratio {
    if @contains(x) { folded.contains(x.abs()) }
  } by {
    far = if x.top < 0 { ratios.of_scaled(@low).negated() } else { ratios.of_scaled(@high) }
    ratios.in_order(x.abs(), far, ratios.of_scaled(folded.high))
  }

  folded
}

pub fn extreme(which: Extreme, a: Bounds, b: Bounds) -> Bounds {
  claim every x: Ratio {
    every y: Ratio {
      if a.contains(x) and b.contains(y) { result.contains(ratios.extreme(which, x, y)) }
    }
  }

  match which {
    :min => Bounds { low: lesser(a.low, b.low), high: lesser(a.high, b.high) }
    :max => Bounds { low: greater(a.low, b.low), high: greater(a.high, b.high) }
  }
}

// Whether no value within `other` would be chosen over any value within these.
pub fn Bounds.always_wins(self, which: Extreme, other: Bounds) -> Bool {
  claim every x: Ratio {
    every y: Ratio {
      if result and @contains(x) and other.contains(y) { ratios.extreme(which, x, y) == x }
    }
  }

  if which == :min { is_at_most(@high, other.low) } else { is_at_most(other.high, @low) }
}

// Whether these reach as far as `other` does, on the side that would be chosen.
pub fn Bounds.reaches(self, which: Extreme, other: Bounds) -> Bool {
  claim every x: Ratio {
    every y: Ratio {
      if result and @contains(x) and other.contains(y) { @contains(ratios.extreme(which, x, y)) }
    }
  }

  if which == :min { is_at_most(@low, other.low) } else { is_at_most(other.high, @high) }
}

// Returns none if a divisor's bounds include 0.
pub fn apply(operator: Operator, a: Bounds, b: Bounds, digits: Precision) -> Bounds? {
  claim (result is none)
    == (operator == :divide and b.low.coefficient.value() <= 0 <= b.high.coefficient.value())
  claim if result is some(found) { found.encloses(operator, a, b) }

  match operator {
    :add => add(a, b, digits)
    :subtract => add(a, b.negated(), digits)
    :multiply => multiply(a, b, digits)
    :divide => if is_negative(b.high) {
      divide_by_positive(a.negated(), b.negated(), digits)
    } else {
      divide_by_positive(a, b, digits)
    }
  }
}

fn add(a: Bounds, b: Bounds, digits: Precision) -> Bounds {
  claim result.encloses(:add, a, b)

  sum = Bounds {
    low: rounded(:add, a.low, b.low, downward(digits)),
    high: rounded(:add, a.high, b.high, upward(digits)),
  }

  prove every x: Ratio {
    every y: Ratio {
      if a.contains(x) and b.contains(y) { sum.contains(x.plus(y)) }
    }
  } by {
    (a_low, a_high) = (ratios.of_scaled(a.low), ratios.of_scaled(a.high))
    (b_low, b_high) = (ratios.of_scaled(b.low), ratios.of_scaled(b.high))
    ratios.sums_in_order(a_low, x, b_low, y)
    ratios.sums_in_order(x, a_high, y, b_high)  // The upper bound goes the same way.
    contains_between(sum, a_low.plus(b_low), x.plus(y), a_high.plus(b_high))
  }

  sum
}

// A product is at its least and its greatest where each factor is at one of its bounds.
fn multiply(a: Bounds, b: Bounds, digits: Precision) -> Bounds {
  claim result.encloses(:multiply, a, b)

  (first, second) = (a.times(b.low), a.times(b.high))
  both = Bounds { low: lesser(first.low, second.low), high: greater(first.high, second.high) }
  prove every x: Ratio {
    every y: Ratio {
      if a.contains(x) and b.contains(y) { both.contains(x.times(y)) }
    }
  } by {
    still_contains(first, both, x.times(ratios.of_scaled(b.low)))
    still_contains(second, both, x.times(ratios.of_scaled(b.high)))
    product_between(both, x, ratios.of_scaled(b.low), y, ratios.of_scaled(b.high))
  }

  both.rounded_outward(digits)
}

pub fn Bounds.squared(self, digits: Precision) -> Bounds {
  claim every x: Ratio {
    if @contains(x) { result.contains(x.times(x)) }
  }

  claim result.low.coefficient.value() >= 0

  wide = multiply(self, self, digits)
  if is_negative(wide.low) { Bounds { ..wide, low: arithmetic.whole(0) } } else { wide }
}

// This doesn't round.
fn Bounds.times(self, factor: Scaled) -> Bounds {
  spec scale = ratios.of_scaled(factor)
  claim every x: Ratio {
    if @contains(x) { result.contains(x.times(scale)) }
  }

  (low, high) = (product(@low, factor), product(@high, factor))
  scaled = if is_negative(factor) { Bounds { low: high, high: low } } else { Bounds { low, high } }
  prove every x: Ratio {
    if @contains(x) { scaled.contains(x.times(scale)) }
  } by {
    (from, to) = (ratios.of_scaled(@low), ratios.of_scaled(@high))
    ratios.products_in_order(from, x, scale)
    ratios.products_in_order(x, to, scale)
    if scale.top >= 0 {
      contains_between(scaled, from.times(scale), x.times(scale), to.times(scale))
    }

    if scale.top < 0 {
      contains_between(scaled, to.times(scale), x.times(scale), from.times(scale))
    }
  }

  scaled
}

fn product(a: Scaled, b: Scaled) -> Scaled {
  claim ratios.of_scaled(result).equals(ratios.of_scaled(a).times(ratios.of_scaled(b)))

  proof ratios.exponents_subtract(a.exponent, -b.exponent)
  Scaled { coefficient: a.coefficient.mul(b.coefficient), exponent: a.exponent + b.exponent }
}

// Returns none unless all of `b` is above 0.
fn divide_by_positive(a: Bounds, b: Bounds, digits: Precision) -> Bounds? {
  claim (result is none) == (b.low.coefficient.value() <= 0)
  claim if result is some(found) { found.encloses(:divide, a, b) }

  if b.low.coefficient.sign() <= 0 { return none }

  under_low = if is_negative(a.low) { b.low } else { b.high }
  under_high = if is_negative(a.high) { b.high } else { b.low }
  quotient = Bounds {
    low: rounded(:divide, a.low, under_low, downward(digits)),
    high: rounded(:divide, a.high, under_high, upward(digits)),
  }

  prove every x: Ratio {
    every y: Ratio {
      if a.contains(x) and b.contains(y) { y.top > 0 and quotient.contains(x.times(y.inverse())) }
    }
  } by {
    (low, high) = (ratios.of_scaled(a.low), ratios.of_scaled(a.high))
    quotient_between(low, x, high, ratios.of_scaled(b.low), y, ratios.of_scaled(b.high))
    contains_between(
      quotient,
      low.times(ratios.of_scaled(under_low).inverse()),
      x.times(y.inverse()),
      high.times(ratios.of_scaled(under_high).inverse()),
    )
  }

  quotient
}

fn rounded(operator: Operator, a: Scaled, b: Scaled, format: Format) -> Scaled {
  claim if operator == :add or (operator == :divide and b.coefficient.value() > 0) {
    is_on_its_side(
      result,
      ratios.apply(operator, ratios.of_scaled(a), ratios.of_scaled(b)),
      format.rule,
    )
  }

  bound = (arithmetic.apply(operator, a, b, format) else panic("a positive divisor was 0")).number
  proof if operator == :add { sum_rounds_to_its_side(bound, a, b, format) }
  proof if operator == :divide and b.coefficient.value() > 0 {
    quotient_rounds_to_its_side(bound, a, b, format)
  }

  bound
}

// Returns none if the number may be negative.
pub fn Bounds.sqrt(self, digits: Precision) -> Bounds? {
  claim (result is none) == (@low.coefficient.value() < 0 or @high.coefficient.value() < 0)
  claim if result is some(root) {
    every x: Ratio {
      if @contains(x) { root.contains_root(x) }
    }
  }

  root = Bounds {
    low: (try arithmetic.sqrt(@low, downward(digits))).number,
    high: (try arithmetic.sqrt(@high, upward(digits))).number,
  }

  prove every x: Ratio {
    if @contains(x) { root.contains_root(x) }
  } by {
    root_rounds_to_its_side(root.low, @low, downward(digits))
    root_rounds_to_its_side(root.high, @high, upward(digits))
  }

  root
}

// Bounds end if the power of ten of either one's first digit goes past this, either way.
const max_first_place = 1_000_000_000

pub fn Bounds.is_in_range(self) -> Bool { has_usable_exponent(@low) and has_usable_exponent(@high) }

fn has_usable_exponent(bound: Scaled) -> Bool {
  // Counting digits is slow, and there are no more of them than there are bits.
  bound.exponent.abs() + bound.coefficient.magnitude.bit_length() <= max_first_place
    or bound.coefficient.is_zero()
    or first_place(bound).abs() <= max_first_place
}

fn is_negative(number: Scaled) -> Bool { number.coefficient.negative }

fn is_at_most(a: Scaled, b: Scaled) -> Bool {
  claim result == ratios.of_scaled(a).at_most(ratios.of_scaled(b))

  proof ratios.order_of_scaled(a, b)
  compare(a, b) <= 0
}

fn lesser(a: Scaled, b: Scaled) -> Scaled {
  if is_at_most(a, b) { a } else { b }
}

fn greater(a: Scaled, b: Scaled) -> Scaled {
  if is_at_most(a, b) { b } else { a }
}
