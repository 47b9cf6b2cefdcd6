fn scaled(coefficient: Int, exponent: Int) -> Scaled {
  Scaled { coefficient: Integer.from_int(coefficient), exponent }
}

fn spelled(outcome: Rounding?) -> Text {
  number = (outcome else return "none").number
  "{number.coefficient}e{number.exponent}"
}

const three_digits = Format { digits: 3, rule: :half_even }

test "the four operations round their exact results" {
  expect spelled(apply(:add, scaled(100, 0), scaled(15, -1), three_digits)) == "102e0"
  expect spelled(apply(:subtract, scaled(100, 0), scaled(999, -1), three_digits)) == "100e-3"
  expect spelled(apply(:multiply, scaled(-123, 0), scaled(456, 2), three_digits)) == "-561e4"
  expect spelled(apply(:divide, scaled(2, 0), scaled(-3, 0), three_digits)) == "-667e-3"
  expect spelled(apply(:divide, scaled(2, 0), scaled(0, 0), three_digits)) == "none"
}

test "an addend that's a billion places down still steers a directed rule" {
  (one, speck) = (scaled(1, 0), scaled(1, -1_000_000_000))
  expect spelled(apply(:add, one, speck, three_digits)) == "100e-2"
  expect spelled(apply(:add, speck, one, Format { digits: 3, rule: :up })) == "101e-2"
  expect spelled(apply(:subtract, one, speck, Format { digits: 3, rule: :down })) == "999e-3"
  expect spelled(apply(:add, scaled(0, 0), speck, three_digits)) == "100e-1000000002"
}

test "a far sum and its error match the sum written out in full" (
  high: i16,
  low: i16,
  rule: Round,
) {
  format = Format { digits: 3, rule }
  in_full = append_zeros(Integer.from_int(high), 400).add_int(low)
  expect add(scaled(high, 400), scaled(low, 0), format)
    == convert(Scaled { coefficient: in_full, exponent: 0 }, format)
}
