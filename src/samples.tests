// Helpers that several modules' tests share.
import ./arithmetic { Operator }
import ./bounds { Bounds }
import ./notation
import ./rounding { Digits, Format, Precision, Scaled }
import ./shadow { Limit }
import ./value { Setup, Value }

pub fn setup(
  digits: Digits = 3,
  rule: Round = :half_even,
  limit: Size = 20,
  bounds: Precision? = none,
) -> Setup {
  Setup { format: Format { digits, rule }, limit: Limit.new(limit, bounds) }
}

// Reads a literal that may have a minus sign.
pub fn scaled(text: Str) -> Scaled {
  size = notation.parse(text.trim_prefix("-")) else panic("a bad literal")
  if text.starts_with("-") { arithmetic.negated(size) } else { size }
}

pub fn between(low: Str, high: Str) -> Bounds { Bounds { low: scaled(low), high: scaled(high) } }

// These work at 3 digits, with shadows of up to 20 and no bounds.
pub fn number(literal: Str) -> Value { value.convert(scaled(literal), setup(), 1).value }

pub fn computed(a: Value, operator: Operator, b: Value) -> Value {
  value.apply(:plain(operator), a, b, setup(), 1).value
}
