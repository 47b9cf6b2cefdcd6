// Rounds an exact value to a number of significant decimal digits.
import big { Integer, is_rounded_quotient, power }

// Errors are measured in F64s, which couldn't hold those of a much higher precision.
pub type Digits = Int where 1 <= it <= 100, "has to be from 1 to 100"

// A bound may have more digits than a program's numbers, since its rounding's error isn't used.
pub type Precision = Int where 1 <= it <= 10_000

pub data Format { digits: Precision, rule: Round }

// The number coefficient * 10^exponent. One value has several spellings, so don't use `==`.
pub data Scaled { coefficient: Integer, exponent: Int }

// What `relative_error` measures.
pub type RelativeError = F64 where 0.0 <= it <= 1.0

// `error` is what this one rounding cost.
pub data Rounding { number: Scaled, error: RelativeError }

// Whether `top / bottom` has exactly the format's digits before its point, and rounds to `whole`.
pub spec fn rounds_to_whole(whole: Int, top: Int, bottom: Int, format: Format) -> Bool {
  least = power(10, format.digits - 1) * bottom
  least <= max(top, -top) < 10 * least and is_rounded_quotient(whole, top, bottom, format.rule)
}

// Whether `number` is `top / bottom * 10^exponent`, rounded once. `bottom` must be positive.
pub spec fn Scaled.is_rounding_of(
  self,
  top: Int,
  bottom: Int,
  exponent: Int,
  format: Format,
) -> Bool {
  if top == 0 { return @coefficient.value() == 0 }

  shift = @exponent - exponent
  rounds_to_whole(@coefficient.value(), top * power(10, -shift), bottom * power(10, shift), format)
}

// Whether this number is `top / bottom * 10^exponent`, with nothing rounded off.
pub spec fn Scaled.is_exactly(self, top: Int, bottom: Int, exponent: Int) -> Bool {
  shift = @exponent - exponent
  @coefficient.value() * bottom * power(10, shift) == top * power(10, -shift)
}

// Rounds `top / bottom * 10^exponent`.
pub fn round(top: Integer, bottom: Integer, exponent: Int, format: Format) -> Rounding {
  proved require bottom.value() > 0
  claim result.number.is_rounding_of(top.value(), bottom.value(), exponent, format)
  claim (result.error == 0.0) == result.number.is_exactly(top.value(), bottom.value(), exponent)

  // No rule changes a sign, wipes a number out or lets it keep extra digits.
  claim result.number.coefficient.value().sign() == top.value().sign()
  claim result.number.coefficient.value().abs() <= power(10, format.digits)

  if top.is_zero() {
    return Rounding { number: Scaled { coefficient: top, exponent: 0 }, error: 0.0 }
  }

  // The estimate is at most one or two out, and the loop corrects it.
  var shift = estimate_exponent(top) - estimate_exponent(bottom) - (format.digits - 1)
  loop {
    dividend = append_zeros(top, max(-shift, 0))
    divisor = append_zeros(bottom, max(shift, 0))
    least = append_zeros(divisor, format.digits - 1)
    if dividend.magnitude.compare(least.magnitude) < 0 {
      shift -= 1
    } else if dividend.magnitude.compare(least.mul_int(10).magnitude) >= 0 {
      shift += 1
    } else {
      coefficient = dividend.div_rounded(divisor, format.rule) else panic("a divisor was 0")
      proof within_digits(coefficient.value(), dividend.value(), divisor.value(), format)
      error = relative_error(coefficient.mul(divisor), dividend)
      return Rounding { number: Scaled { coefficient, exponent: exponent + shift }, error }
    }
  }
}

proof fn within_digits(whole: Int, top: Int, bottom: Int, format: Format) {
  require bottom > 0, rounds_to_whole(whole, top, bottom, format)
  claim whole.abs() <= power(10, format.digits) and whole.sign() == top.sign()

  // Each rule moves a number by less than one unit.
  prove (whole.abs() - 1) * bottom < top.abs() < power(10, format.digits) * bottom
}

pub fn append_zeros(number: Integer, count: Size) -> Integer {
  claim result.value() == number.value() * power(10, count)

  if count == 0 { number } else { number.mul(Integer.from_int(10).pow(count)) }
}

// Returns the power of ten of a number's first digit.
pub fn first_place(number: Scaled) -> Int {
  number.exponent + number.coefficient.magnitude.decimal().size - 1
}

// Returns the logarithm of a number's size in base 10, to within 1.
pub fn estimate_exponent(number: Integer) -> Int {
  (number.magnitude.bit_length() - 1) * 30_103 / 100_000
}

// An error that's smaller still counts as this much, so that only equal numbers have an error of 0.
pub const least_error = 1e-300

// Returns |a - b| / max(|a|, |b|), but at most 1, which means that no digit is right. Dividing by
// the larger of the two gives an answer even when the exact value is 0.
pub fn relative_error(a: Integer, b: Integer) -> RelativeError {
  claim (result == 0.0) == (a.value() == b.value())

  difference = a.sub(b)
  if difference.is_zero() { return 0.0 }

  larger = if a.magnitude.compare(b.magnitude) > 0 { a } else { b }
  ratio = difference.divide_to_float(larger) else panic("a ratio of at most 2 overflowed")
  ratio.abs().clamp(least_error, 1.0)
}
