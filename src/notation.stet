// Reads and writes numbers in decimal.
import big { Integer, Nat, power }
import printf
import system
import ./fraction { Fraction }
import ./rounding { Scaled, append_zeros, estimate_exponent }

part proofs/numerals

// The number coefficient * 10^exponent.
pub spec data Spelled { coefficient: Int, exponent: Int }

pub spec fn are_digits(text: [u8]) -> Bool {
  every byte in text { '0' <= byte <= '9' }
}

// What a reader takes a numeral with no sign to mean.
pub spec fn spelled(numeral: [u8]) -> Spelled {
  (significand, after_e) = numeral.cut('e')
  (whole, after_point) = significand.cut('.')
  places = after_point else []
  exponent = parsed_int(after_e else ['0']) else 0
  Spelled {
    coefficient: value_of_digits(whole, 10) * power(10, places.size) + value_of_digits(places, 10),
    exponent: exponent - places.size,
  }
}

// Digits with at most one point, and then perhaps an exponent that fits in 32 bits.
pub spec fn is_numeral(text: [u8]) -> Bool {
  (significand, after_e) = text.cut('e')
  (whole, after_point) = significand.cut('.')
  digits = whole + (after_point else [])
  exponent = parsed_int(after_e else ['0']) else return false
  digits.size > 0 and are_digits(digits) and -(1 << 31) <= exponent < 1 << 31
}

// Whether a * 10^a_exponent == b * 10^b_exponent.
pub spec fn are_same(a: Int, a_exponent: Int, b: Int, b_exponent: Int) -> Bool {
  a * power(10, a_exponent - b_exponent) == b * power(10, b_exponent - a_exponent)
}

// Whether `text` is a numeral, perhaps after a minus sign, for exactly
// `top / bottom * 10^exponent`.
pub spec fn spells(text: [u8], top: Int, bottom: Int, exponent: Int) -> Bool {
  is_negative = text.first() == '-'
  size = spelled(if is_negative { text[1..] } else { text })
  is_negative == (top < 0)
    and are_same(size.coefficient * bottom, size.exponent, top.abs(), exponent)
}

// Reads a literal such as 12, 0.5 or 6.02e23, exactly. Its exponent has to fit in 32 bits.
pub fn parse(literal: Str) -> Scaled? {
  claim (result is not none) == is_numeral(literal.lower_ascii())
  claim if result is some(number) {
    spelled(literal.lower_ascii())
      == Spelled { coefficient: number.coefficient.value(), exponent: number.exponent }
  }

  lower = literal.lower_ascii()
  (significand, exponent_text) = lower.cut('e')
  (whole, after_point) = significand.cut('.')
  places = after_point else ""
  exponent = try i32.of(try (exponent_text else "0").to_int())
  proof digits_join(whole, places)
  digits = try Nat.parse_decimal("{whole}{places}", system.no_limit)
  Scaled { coefficient: digits.to_integer(), exponent: Int(exponent) - places.size }
}

// Writes every digit of the number, apart from zeros at the end.
pub fn show(number: Scaled) -> Text {
  claim spells(result, number.coefficient.value(), 1, number.exponent)

  if number.coefficient.is_zero() { return "0" }

  digits = number.coefficient.magnitude.decimal()
  exponent = number.exponent + digits.size - 1
  significant = without_last_zeros(digits)
  size = lay_out(significant, exponent, "")
  proof spells_every_digit(
    spelled(size),
    number.coefficient.value().abs(),
    significant,
    number.exponent,
  )
  signed(number.coefficient.sign() < 0, size)
}

// A number's text, and whether it has "…" where digits were left out.
pub data Written { text: Text, is_cut_short: Bool = false }

// Writes at most `max_digits` digits of a fraction, and then "…" if it has more that aren't 0.
pub fn show_fraction(fraction: Fraction, max_digits: Size) -> Written {
  claim if result.is_cut_short {
    result.text.contains("…")
  } else {
    spells(result.text, fraction.top(), fraction.bottom(), 0)
  }

  proof spells_whole("0")
  if fraction.numerator.is_zero() { return Written { text: "0" } }

  // This gives the quotient more than `max_digits` digits.
  size = estimate_exponent(fraction.numerator) - estimate_exponent(fraction.denominator)
  places = max(max_digits + 3 - size, 0)
  dividend = append_zeros(fraction.numerator.abs(), places)
  division = dividend.div_rem_floor(fraction.denominator) else panic("a denominator was 0")
  digits = division.quotient.magnitude.decimal()
  exponent = digits.size - 1 - places

  is_negative = fraction.numerator.sign() < 0
  significant = without_last_zeros(digits)
  if not division.remainder.is_zero() or significant.size > max_digits {
    text = signed(is_negative, lay_out(digits[..max_digits], exponent, "…"))
    return Written { text, is_cut_short: true }
  }

  in_full = lay_out(significant, exponent, "")
  proof spells_every_digit(spelled(in_full), division.quotient.value(), significant, -places)
  proof spells_quotient(spelled(in_full), division.quotient.value(), fraction, places)
  Written { text: signed(is_negative, in_full) }
}

fn without_last_zeros(digits: Str) -> Str {
  claim 0 < result.size <= digits.size and result == digits[..result.size]
  claim value_of_digits(digits, 10)
    == value_of_digits(result, 10) * power(10, digits.size - result.size)

  last = digits.bytes.find_last_where(digit => digit != '0') else panic("every digit was 0")
  proof drop_zeros(digits, last + 1)
  digits[..last + 1]
}

fn signed(is_negative: Bool, take size: Text) -> Text {
  claim if size.contains("…") { result.contains("…") }
  claim if is_negative {
    result.bytes.first() == '-' and result.bytes[1..] == size.bytes
  } else {
    result == size
  }

  if is_negative { "-{size}" } else { size }
}

// `exponent` is the power of ten of the first digit, and `ellipsis` follows the last digit.
fn lay_out(digits: Str, exponent: Int, ellipsis: Str) -> Text {
  claim result.contains(ellipsis)
  claim if ellipsis.is_empty() and digits.size > 0 and are_digits(digits) {
    result.bytes.first() != '-'
      and are_same(
        spelled(result).coefficient,
        spelled(result).exponent,
        value_of_digits(digits, 10),
        exponent + 1 - digits.size,
      )
  }

  spec is_whole = ellipsis.is_empty() and digits.size > 0 and are_digits(digits)
  if -5 <= exponent < 0 {
    zeros = "0".repeat(-exponent - 1)
    proof if is_whole { spells_small(zeros, digits) }
    return "0.{zeros}{digits}{ellipsis}"
  }

  if 0 <= exponent < digits.size - 1 {
    proof if is_whole { spells_split(digits, exponent + 1) }
    return "{digits[..exponent + 1]}.{digits[exponent + 1..]}{ellipsis}"
  }

  if 0 <= exponent < 12 and ellipsis.is_empty() {
    zeros = "0".repeat(exponent + 1 - digits.size)
    proof if is_whole { spells_padded(digits, zeros) }
    return "{digits}{zeros}"
  }

  significand = if digits.size > 1 { "{digits[..1]}.{digits[1..]}" } else { "{digits}" }
  proof if is_whole {
    spells_whole(digits)
    spells_split(digits, 1)
    spells_exponent(significand, exponent)
  }

  "{significand}{ellipsis}e{exponent}"
}

// Writes a measure of error to two digits.
pub fn show_error(error: F64) -> Text {
  show(parse(printf.format_double(error, 'e', 1)) else panic("an error was negative or infinite"))
}
