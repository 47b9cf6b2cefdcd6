// A value is a rounded number beside its shadow. The claims here say that whatever a program can
// observe, which is a rounded number or a fault, comes from the rounded operands alone.
import ./arithmetic { Extreme, Operator }
import ./bounds { Bounds, in_units_of }
import ./fraction { Fraction }
import ./int_value { IntValue }
import ./program { Binary }
import ./ratios { Ratio }
import ./rounding {
  Format, RelativeError, Rounding, Scaled, append_zeros, estimate_exponent, relative_error,
}
import ./shadow { Limit, Shadow, equals_fraction }

pub data Setup { format: Format, limit: Limit }

// `==` would compare shadows, and so let the interpreter steer by them. Nothing that holds one of
// these has `==`, which covers a Value and the records that are kept of it.
sealed NoEquality

// The least and the greatest relative error that a rounded number could have.
pub data ErrorRange { least: RelativeError, greatest: RelativeError }

// `error` is none if the shadow is lost and has no bounds.
pub type Value {
  pub readonly rounded: Scaled,
  shadow: Shadow,
  error: ErrorRange?,
  no_equality: NoEquality<()>,
}
  claim (@error is none) == (@shadow is :unknown(_))
  claim if @shadow is :exact(fraction) and @error is some(range) {
    range.least == range.greatest
      and if range.greatest == 0.0 { equals_fraction(@rounded, fraction) }
  }

  // A number that may be right has no error that it could be blamed for.
  claim if @shadow is :bounded(_, kept) and @error is some(range) {
    range.least <= range.greatest
      and (range.least == 0.0 or not kept.value.contains(ratios.of_scaled(@rounded)))
  }

// Values are shared, since reading a variable would otherwise copy a long fraction.
pub type Number = Frozen<Value>

// What an operation gave, and the relative error of its own rounding.
pub data Step { value: Value, rounding_error: RelativeError }

// Whether all that the interpreter can see of this step is what the rounded arithmetic gave.
pub spec fn Step.has_outcome(self, alone: Rounding) -> Bool {
  @value.rounded == alone.number and identical(@rounding_error, alone.error)
}

pub table Fault    | message: Str {
  division_by_zero | "division by zero"
  negative_root    | "the square root of a negative number"
  out_of_range     | "a number's exponent went beyond a billion"
}

// A run stops if the power of ten of a rounded number's last digit goes past this, either way.
const max_last_place = 1_000_000_000

// package.stet keeps this and `error` from the interpreter.
pub fn Value.shadow(self) -> read Shadow { @shadow }

pub fn Value.error(self) -> ErrorRange? { @error }

// Makes a value of a literal.
pub fn convert(number: Scaled, setup: Setup, line: Int) -> Step {
  claim fails == not is_in_range(arithmetic.convert(number, setup.format))
  claim if succeeds { result.has_outcome(arithmetic.convert(number, setup.format)) }

  claim if succeeds {
    result.value.shadow == shadow.of_scaled(number, setup.limit, line)
  }

  finish(arithmetic.convert(number, setup.format), shadow.of_scaled(number, setup.limit, line))
}

pub fn from_int(source: IntValue, setup: Setup, line: Int) -> Step {
  spec number = arithmetic.whole(source.int)
  claim fails == not is_in_range(arithmetic.convert(number, setup.format))
  claim if succeeds { result.has_outcome(arithmetic.convert(number, setup.format)) }

  claim if succeeds {
    result.value.shadow == match source.loss() {
      some(loss) => :unknown(loss)
      none => shadow.of_scaled(number, setup.limit, line)
    }
  }

  whole = arithmetic.whole(source.int)
  loss = source.loss() else return convert(whole, setup, line)
  finish(arithmetic.convert(whole, setup.format), :unknown(loss))
}

pub fn apply(binary: Binary, a: Value, b: Value, setup: Setup, line: Int) -> Step {
  spec operator = if binary is :plain(plain) { plain } else { Operator.multiply }
  claim match arithmetic.apply(operator, a.rounded, b.rounded, setup.format) {
    some(alone) if is_in_range(alone) => succeeds and result.has_outcome(alone)
    else => fails
  }

  claim if succeeds {
    result.value.shadow == match binary {
      :plain(_) => shadow.apply(operator, a.shadow, b.shadow, setup.limit, line)
      :square => b.shadow.squared(setup.limit, line)
    }
  }

  outcome = arithmetic.apply(binary.operator(), a.rounded, b.rounded, setup.format)
    else fail Fault.division_by_zero
  exact = match binary {
    :plain(plain) => shadow.apply(plain, a.shadow, b.shadow, setup.limit, line)
    :square => b.shadow.squared(setup.limit, line)
  }

  finish(outcome, exact)
}

pub fn Value.sqrt(self, setup: Setup, line: Int) -> Step {
  claim match arithmetic.sqrt(@rounded, setup.format) {
    some(alone) if is_in_range(alone) => succeeds and result.has_outcome(alone)
    else => fails
  }

  claim if succeeds { result.value.shadow == @shadow.sqrt(setup.limit, line) }

  outcome = arithmetic.sqrt(@rounded, setup.format) else fail Fault.negative_root
  finish(outcome, @shadow.sqrt(setup.limit, line))
}

pub fn Value.negated(self) -> Value {
  claim result.rounded == arithmetic.negated(@rounded) and result.shadow == @shadow.negated()

  pair(arithmetic.negated(@rounded), @shadow.negated())
}

pub fn Value.abs(self) -> Value {
  claim result.rounded == Scaled { ..@rounded, coefficient: @rounded.coefficient.abs() }
  claim result.shadow == @shadow.abs()

  pair(
    Scaled { coefficient: @rounded.coefficient.abs(), exponent: @rounded.exponent },
    @shadow.abs(),
  )
}

// Gives the `min` or the `max`, and on a tie the first. The rounded numbers choose.
pub fn extreme(which: Extreme, a: Value, b: Value, setup: Setup) -> Value {
  spec order = arithmetic.exact_order(a.rounded, b.rounded)
  spec takes_first = if which == :min { order <= 0 } else { order >= 0 }
  claim result.rounded == if takes_first { a.rounded } else { b.rounded }
  claim result.shadow
    == if takes_first {
      shadow.extreme(which, a.shadow, b.shadow, setup.limit)
    } else {
      shadow.extreme(which, b.shadow, a.shadow, setup.limit)
    }

  // Even if the rounded numbers choose wrongly, the shadow doesn't vouch for a wrong result.
  claim every x: Ratio {
    every y: Ratio {
      if a.shadow.allows(x) and b.shadow.allows(y) {
        result.shadow.allows(ratios.extreme(which, x, y))
      }
    }
  }

  if which.prefers(arithmetic.compare(b.rounded, a.rounded)) {
    pair(b.rounded, shadow.extreme(which, b.shadow, a.shadow, setup.limit))
  } else {
    pair(a.rounded, shadow.extreme(which, a.shadow, b.shadow, setup.limit))
  }
}

fn is_in_range(outcome: Rounding) -> Bool {
  -max_last_place <= outcome.number.exponent <= max_last_place
}

fn finish(take outcome: Rounding, take exact: Shadow) -> Step {
  if not is_in_range(outcome) { fail Fault.out_of_range }
  Step { rounding_error: outcome.error, value: pair(take outcome.number, exact) }
}

fn pair(take rounded: Scaled, take exact: Shadow) -> Value {
  error: ErrorRange? = match exact {
    :exact(fraction) => {
      known = error_of(rounded, fraction)
      ErrorRange { least: known, greatest: known }
    }
    :bounded(_, kept) => error_within(kept.value, rounded)
    :unknown(_) => none
  }

  Value { rounded, shadow: exact, error, no_equality: NoEquality(()) }
}

// An error only grows as the exact value moves away from the rounded number.
fn error_within(kept: Bounds, number: Scaled) -> ErrorRange {
  (at_low, at_high) = (error_against(kept.low, number), error_against(kept.high, number))
  ErrorRange {
    least: if kept.includes(number) { 0.0 } else { min(at_low, at_high) },
    greatest: max(at_low, at_high),
  }
}

fn error_against(bound: Scaled, number: Scaled) -> RelativeError {
  (rounded, exact) = in_units_of(number, bound)
  error_of(rounded, exact)
}

pub fn error_of(number: Scaled, exact: Fraction) -> RelativeError {
  claim if result == 0.0 { equals_fraction(number, exact) }

  if number.coefficient.is_zero() {
    return if exact.numerator.is_zero() { 0.0 } else { 1.0 }
  }

  // Numbers this far apart share no digits, and one of them may be too long to write out.
  size = number.exponent + estimate_exponent(number.coefficient)
  exact_size = estimate_exponent(exact.numerator) - estimate_exponent(exact.denominator)
  if (size - exact_size).abs() > 25 { return 1.0 }

  relative_error(
    append_zeros(number.coefficient.mul(exact.denominator), max(number.exponent, 0)),
    append_zeros(exact.numerator, max(-number.exponent, 0)),
  )
}
