// Turns a value's error into a count of correct digits.
import big { Integer, power }
import ./bounds { Bounds, in_units_of }
import ./fraction { Fraction }
import ./operation { Operation }
import ./ratios { Ratio }
import ./rounding { Digits, RelativeError, Scaled, append_zeros }
import ./shadow { equals_fraction }
import ./value { Value, error_of }

part proofs/close_bounds

// A count is `at_least` if it's that of the worst value within some bounds, and another would rate
// higher.
pub type Accuracy =
  | exact
  | approximate(tenths_of_digits: Int)
  | at_least(tenths_of_digits: Int)
  | unknown

// Whether the value has a relative error of at most 10^-wanted, against its shadow, or else against
// every value within its bounds.
pub spec fn has_correct_digits(number: Value, wanted: Int) -> Bool {
  match number.shadow() {
    :exact(fraction) => is_close_to(number.rounded, ratios.of_fraction(fraction), wanted)
    :bounded(_, kept) => is_close_to_all(number.rounded, kept.value, wanted)
    :unknown(_) => false
  }
}

pub spec fn is_close_to_all(number: Scaled, kept: Bounds, wanted: Int) -> Bool {
  every exact: Ratio {
    if kept.contains(exact) { is_close_to(number, exact, wanted) }
  }
}

pub spec fn is_close_to(number: Scaled, exact: Ratio, wanted: Int) -> Bool {
  rounded = ratios.of_scaled(number)
  are_close(rounded.top * exact.bottom, exact.top * rounded.bottom, wanted)
}

pub spec fn are_close(a: Int, b: Int, wanted: Int) -> Bool {
  (a - b).abs() * power(10, wanted) <= max(a.abs(), b.abs())
}

pub fn of(number: Value, digits: Digits) -> Accuracy {
  claim (result == :unknown) == (number.shadow() is :unknown(_))
  claim if result == :exact {
    number.shadow() is :exact(fraction) and equals_fraction(number.rounded, fraction)
  }

  // No number is credited with a digit that it doesn't have.
  claim if result is :approximate(tenths) | :at_least(tenths) { 0 <= tenths <= 10 * digits }
  claim every wanted: Digits {
    if result.keeps(wanted) { has_correct_digits(number, wanted) }
  }

  match (number.shadow(), number.error()) {
    (:exact(_), some(error)) if error.greatest == 0.0 => :exact
    (:exact(fraction), some(error)) =>
      :approximate(correct_tenths(number.rounded, fraction, error.greatest, digits))
    (:bounded(_, kept), _) => within(kept.value, number.rounded, digits)
    else => :unknown
  }
}

// An error only grows as the exact value moves away from the rounded number. So the worst value is
// one of the bounds, and the best is the other, or else the number itself, which would be exact.
fn within(kept: Bounds, number: Scaled, digits: Digits) -> Accuracy {
  claim result is :approximate(tenths) | :at_least(tenths) and 0 <= tenths <= 10 * digits
  claim every wanted: Digits {
    if result.keeps(wanted) { is_close_to_all(number, kept, wanted) }
  }

  (at_low, at_high) =
    (tenths_against(kept.low, number, digits), tenths_against(kept.high, number, digits))
  worst = min(at_low, at_high)
  prove every wanted in 1..=worst / 10 { is_close_to_all(number, kept, wanted) } by {
    prove every exact: Ratio {
      if kept.contains(exact) { is_close_to(number, exact, wanted) }
    } by {
      close_between(number, ratios.of_scaled(kept.low), exact, ratios.of_scaled(kept.high), wanted)
    }
  }

  if at_low != at_high or kept.includes(number) { :at_least(worst) } else { :approximate(worst) }
}

fn tenths_against(bound: Scaled, number: Scaled, digits: Digits) -> Size {
  claim result <= 10 * digits
  claim every wanted in 1..=result / 10 { is_close_to(number, ratios.of_scaled(bound), wanted) }

  (rounded, exact) = in_units_of(number, bound)
  tenths = correct_tenths(rounded, exact, error_of(rounded, exact), digits)
  prove every wanted in 1..=tenths / 10 {
    is_close_to(number, ratios.of_scaled(bound), wanted)
  } by {
    close_in_any_unit(number, bound, wanted)
  }

  tenths
}

fn correct_tenths(number: Scaled, exact: Fraction, error: RelativeError, digits: Digits) -> Size {
  proved require if error == 0.0 { equals_fraction(number, exact) }
  claim result <= 10 * digits
  claim every wanted in 1..=result / 10 { is_close_to(number, ratios.of_fraction(exact), wanted) }

  if error == 0.0 { return 10 * digits }

  // Numbers that share no digit may be too far apart to subtract.
  if error == 1.0 { return 0 }

  count_tenths(exact_error(number, exact), error, digits)
}

// The accuracy of an operation's worse operand.
pub fn of_operands(operation: Operation, digits: Digits) -> Accuracy {
  match operation.kind {
    :literal => :exact
    :from_int(int) => if int.loss() is none { :exact } else { :unknown }
    :sqrt(operand) => of(operand.value, digits)
    :binary(_, a, b) => worse(of(a.value, digits), of(b.value, digits))
  }
}

pub fn worse(a: Accuracy, b: Accuracy) -> Accuracy {
  claim every wanted: Digits {
    result.keeps(wanted) == (a.keeps(wanted) and b.keeps(wanted))
  }

  match (a, b) {
    (:unknown, _) | (_, :unknown) => :unknown
    (:exact, other) | (other, :exact) => other
    (:approximate(x), :approximate(y)) => :approximate(min(x, y))
    (:at_least(x), :at_least(y)) => :at_least(min(x, y))
    (:approximate(plain), :at_least(marked)) | (:at_least(marked), :approximate(plain)) => if plain
        <= marked {
      :approximate(plain)
    } else {
      :at_least(marked)
    }
  }
}

pub fn Accuracy.keeps(self, wanted: Digits) -> Bool {
  match self {
    :exact => true
    :approximate(tenths) | :at_least(tenths) => tenths >= 10 * wanted
    :unknown => false
  }
}

// The relative error `difference / larger`.
type ExactError { difference: Integer, larger: Integer }

spec fn ExactError.allows(self, count: Int) -> Bool {
  @difference.value() * power(10, count) <= @larger.value()
}

fn exact_error(number: Scaled, fraction: Fraction) -> ExactError {
  rounded = append_zeros(number.coefficient.mul(fraction.denominator), max(number.exponent, 0))
  exact = append_zeros(fraction.numerator, max(-number.exponent, 0))
  larger = if rounded.magnitude.compare(exact.magnitude) > 0 { rounded } else { exact }
  ExactError { difference: rounded.sub(exact).abs(), larger: larger.abs() }
}

// A logarithm in F64s is wrong by far less than this many tenths.
const doubt = 1e-9

// Rounds down, so as never to flatter. An F64 can't tell 0.001 from an error that's just above it,
// so `measured` only proposes a count, and the exact error settles it.
fn count_tenths(error: ExactError, measured: F64, digits: Digits) -> Size {
  proved require error.difference.value() >= 0
  claim result <= 10 * digits
  claim every wanted in 1..=result / 10 { error.allows(wanted) }

  estimate = -10.0 * measured.log10()
  var tenths = min(estimate + doubt, F64(10 * digits)).floor().to_int(0, 10 * digits)
    else panic("an error wasn't between 0 and 1")
  if tenths % 10 != 0 and estimate - doubt < F64(tenths) and not error.allows_tenths(tenths) {
    tenths -= 1
  }

  while tenths >= 10 and append_zeros(error.difference, tenths / 10).compare(error.larger) > 0 {
    tenths -= 1
  }

  prove every wanted in 1..=tenths / 10 { error.allows(wanted) } by {
    big.exponents_add(10, wanted, tenths / 10 - wanted)
  }

  tenths
}

// This is slow on a long shadow, so it's kept for the rare count that's in doubt.
fn ExactError.allows_tenths(self, tenths: Size) -> Bool {
  append_zeros(@difference.pow(10), tenths).compare(@larger.pow(10)) <= 0
}

pub Accuracy is Shown {
  fn text(self) -> Text {
    match self {
      :exact => "exact"
      :approximate(tenths) => "{tenths / 10}.{tenths % 10}"
      :at_least(tenths) => "≥{tenths / 10}.{tenths % 10}"
      :unknown => "unknown"
    }
  }
}
