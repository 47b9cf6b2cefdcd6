fn rounded(top: Int, bottom: Int, digits: Digits, rule: Round) -> Text {
  format = Format { digits, rule }
  number = round(Integer.from_int(top), Integer.from_int(bottom), 0, format).number
  "{number.coefficient}e{number.exponent}"
}

// What each rule makes of 1.25, 1.35, -1.25, 1.21 and -1.29, in tenths.
table tenths(rule: Round) -> [Int; 5] {
  :half_even => [12, 14, -12, 12, -13]
  :half_up   => [13, 14, -13, 12, -13]
  :half_down => [12, 13, -12, 12, -13]
  :up        => [13, 14, -13, 13, -13]
  :down      => [12, 13, -12, 12, -12]
  :ceiling   => [13, 14, -12, 13, -12]
  :floor     => [12, 13, -13, 12, -13]
}

test "each rule breaks ties and picks sides in its own way" {
  rule = each(Round.all)
  for index, hundredths in [125, 135, -125, 121, -129] {
    expect rounded(hundredths, 100, 2, rule) == "{tenths(rule)[index]}e-1"
  }
}

test "the digits are significant ones, wherever the point is" {
  expect rounded(2, 3000, 3, :half_even) == "667e-6"
  expect rounded(123_456, 1, 3, :half_even) == "123e3"
  expect rounded(1, 1, 3, :up) == "100e-2"
  expect rounded(0, 7, 3, :up) == "0e0"
}

test "rounding up can carry into the next power of ten" {
  expect rounded(9996, 10, 3, :half_even) == "1000e0"
}

test "a value just below a tie isn't first rounded to the tie" {
  expect rounded(134_999_999_999, 100_000_000_000, 2, :half_up) == "13e-1"
}

test "a relative error is 0 only for equal numbers, and at most 1" {
  expect relative_error(Integer.from_int(5), Integer.from_int(5)) == 0.0
  expect relative_error(Integer.from_int(-3), Integer.from_int(-4)) == 0.25
  expect relative_error(Integer.from_int(3), Integer.from_int(each(0, -3))) == 1.0

  huge = Integer.from_int(10).pow(1000)
  expect relative_error(huge, huge.add_int(1)) == least_error
}
