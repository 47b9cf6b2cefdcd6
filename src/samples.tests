// Helpers that several modules' tests share.
import ./arithmetic { Operator }
import ./notation
import ./rounding { Digits, Format, Precision }
import ./shadow { Limit }
import ./value { Setup, Value }

pub fn setup(
  digits: Digits = 3,
  rule: Round = :half_even,
  limit: Size = 20,
  bounds: Precision? = none,
) -> Setup {
  Setup { format: Format { digits, rule }, limit: Limit.new(limit, bounds) }
}

// These work at 3 digits, with shadows of up to 20.
pub fn number(literal: Str) -> Value {
  value.convert(notation.parse(literal) else panic("a bad literal"), setup(), 1).value
}

pub fn computed(a: Value, operator: Operator, b: Value) -> Value {
  value.apply(operator, a, b, setup(), 1).value
}
