// Reads and writes numbers in decimal.
import big { Integer, Nat }
import printf
import system
import ./fraction { Fraction }
import ./rounding { Scaled, append_zeros, estimate_exponent }

// Reads a literal such as 12, 0.5 or 6.02e23, exactly. Its exponent has to fit in 32 bits.
pub fn parse(literal: Str) -> Scaled? {
  lower = literal.lower_ascii()
  (significand, exponent_text) = lower.cut('e')
  (whole, after_point) = significand.cut('.')
  places = after_point else ""
  exponent = try i32.of(try (exponent_text else "0").to_int())
  digits = try Nat.parse_decimal("{whole}{places}", system.no_limit)
  Scaled { coefficient: digits.to_integer(), exponent: Int(exponent) - places.size }
}

// Writes every digit of the number, apart from zeros at the end.
pub fn show(number: Scaled) -> Text {
  if number.coefficient.is_zero() { return "0" }

  digits = number.coefficient.magnitude.decimal()
  exponent = number.exponent + digits.size - 1
  lay_out(number.coefficient.negative, without_last_zeros(digits), exponent, "")
}

// Writes at most `max_digits` digits of a fraction, and then "…" if it has more that aren't 0.
pub fn show_fraction(fraction: Fraction, max_digits: Size) -> Text {
  if fraction.numerator.is_zero() { return "0" }

  // This gives the quotient more than `max_digits` digits.
  size = estimate_exponent(fraction.numerator) - estimate_exponent(fraction.denominator)
  places = max(max_digits + 3 - size, 0)
  dividend = append_zeros(fraction.numerator.abs(), places)
  division = dividend.div_rem_floor(fraction.denominator) else panic("a denominator was 0")
  digits = division.quotient.decimal()
  exponent = digits.size - 1 - places

  significant = without_last_zeros(digits)
  if division.remainder.is_zero() and significant.size <= max_digits {
    lay_out(fraction.numerator.negative, significant, exponent, "")
  } else {
    lay_out(fraction.numerator.negative, digits[..max_digits], exponent, "…")
  }
}

fn without_last_zeros(digits: Str) -> Str {
  last = digits.bytes.find_last_where(digit => digit != '0') else panic("every digit was 0")
  digits[..last + 1]
}

// `exponent` is the power of ten of the first digit, and `ellipsis` follows the last digit.
fn lay_out(is_negative: Bool, digits: Str, exponent: Int, ellipsis: Str) -> Text {
  sign = if is_negative { "-" } else { "" }
  if -5 <= exponent < 0 {
    return "{sign}0.{"0".repeat(-exponent - 1)}{digits}{ellipsis}"
  }

  if 0 <= exponent < digits.size - 1 {
    return "{sign}{digits[..exponent + 1]}.{digits[exponent + 1..]}{ellipsis}"
  }

  if 0 <= exponent < 12 and ellipsis.is_empty() { return sign + digits.pad_end(exponent + 1, '0') }

  point = if digits.size > 1 { "." } else { "" }
  "{sign}{digits[..1]}{point}{digits[1..]}{ellipsis}e{exponent}"
}

// Writes a measure of error to two digits.
pub fn show_error(error: F64) -> Text {
  show(parse(printf.format_double(error, 'e', 1)) else panic("an error was negative or infinite"))
}
