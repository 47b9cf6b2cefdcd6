fn respelled(literal: Str) -> Text { show(parse(literal) else return "none") }

fn expansion(top: Int, bottom: Int, max_digits: Size) -> Text {
  show_fraction(Fraction.ratio(Integer.from_int(top), Integer.from_int(bottom)), max_digits).text
}

test "everyday sizes are written plainly, and others with an exponent" {
  expect respelled("00.000") == "0"
  expect respelled("12.50") == "12.5"
  expect respelled("1.2E3") == "1200"
  expect respelled("1e-5") == "0.00001"
  expect respelled("0.0000012") == "1.2e-6"
  expect respelled("1e+12") == "1e12"
}

test "a malformed literal is refused" {
  expect parse(each("", ".", "1e", "1.2.3", "1e1.5", "12abc", "1e9999999999")) is none
}

test "what's written reads back as the same number" (digits: u32, exponent: i8) {
  number = Scaled { coefficient: Integer.from_int(digits), exponent }
  back = parse(show(number)) else panic("it doesn't read back")
  low = min(number.exponent, back.exponent)
  expect append_zeros(back.coefficient, back.exponent - low)
    == append_zeros(number.coefficient, number.exponent - low)
}

test "a fraction that's cut short says so" {
  expect expansion(-1, 8, 3) == "-0.125"
  expect expansion(1, 8, 2) == "0.12…"
  expect expansion(2, 3, 4) == "0.6666…"
  expect expansion(1_000_000_001, 1_000_000_000, 4) == "1.000…"
  expect expansion(123_456, 1, 4) == "1.234…e5"
  expect expansion(120_000, 1, 4) == "120000"
  expect expansion(1, 3_000_000_000, 2) == "3.3…e-10"
}

test "an error is written to two digits" {
  expect [0.0, 0.996, 0.01234, 1e-300].map(show_error).join(" ") == "0 1 0.012 1e-300"
}

test "a fraction is cut short only if it has more digits, and those that are shown are its own" (
  top: u32,
  bottom: u8,
  shift: i8,
) {
  (up, down) = (max(Int(shift), 0), max(-Int(shift), 0))
  dividend = append_zeros(Integer.from_int(Int(top) + 1), up)
  divisor = append_zeros(Integer.from_int(Int(bottom) + 1), down)
  truncated = rounding.round(dividend, divisor, 0, rounding.Format { digits: 5, rule: :down })

  Written { text, is_cut_short } = show_fraction(Fraction.ratio(dividend, divisor), 5)
  expect is_cut_short == (truncated.error != 0.0) and text.contains("…") == is_cut_short
  expect respelled(text.replace("…", "")) == show(truncated.number)
}
