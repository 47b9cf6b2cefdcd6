// Returns coefficient * 10^exponent, in just that spelling.
fn from_parts(coefficient: Int, exponent: Int) -> Scaled {
  Scaled { coefficient: Integer.from_int(coefficient), exponent }
}

fn spelled(outcome: Rounding?) -> Text {
  number = (outcome else return "none").number
  "{number.coefficient}e{number.exponent}"
}

const three_digits = Format { digits: 3, rule: :half_even }

test "the four operations round their exact results" {
  expect spelled(apply(:add, from_parts(100, 0), from_parts(15, -1), three_digits)) == "102e0"
  expect spelled(apply(:subtract, from_parts(100, 0), from_parts(999, -1), three_digits))
    == "100e-3"
  expect spelled(apply(:multiply, from_parts(-123, 0), from_parts(456, 2), three_digits))
    == "-561e4"
  expect spelled(apply(:divide, from_parts(2, 0), from_parts(-3, 0), three_digits)) == "-667e-3"
  expect spelled(apply(:divide, from_parts(2, 0), from_parts(0, 0), three_digits)) == "none"
}

test "an addend that's a billion places down still steers a directed rule" {
  (one, speck) = (from_parts(1, 0), from_parts(1, -1_000_000_000))
  expect spelled(apply(:add, one, speck, three_digits)) == "100e-2"
  expect spelled(apply(:add, speck, one, Format { digits: 3, rule: :up })) == "101e-2"
  expect spelled(apply(:subtract, one, speck, Format { digits: 3, rule: :down })) == "999e-3"
  expect spelled(apply(:add, from_parts(0, 0), speck, three_digits)) == "100e-1000000002"
}

test "a far sum and its error match the sum written out in full" (
  high: i16,
  low: i16,
  rule: Round,
) {
  format = Format { digits: 3, rule }
  in_full = append_zeros(Integer.from_int(high), 400).add_int(low)
  expect add(from_parts(high, 400), from_parts(low, 0), format)
    == convert(Scaled { coefficient: in_full, exponent: 0 }, format)
}

test "a square root is rounded once" {
  expect spelled(sqrt(from_parts(2, 0), three_digits)) == "141e-2"
  expect spelled(sqrt(from_parts(2, -1), three_digits)) == "447e-3"
  expect spelled(sqrt(from_parts(0, 0), three_digits)) == "0e0"
  expect spelled(sqrt(from_parts(-1, 0), three_digits)) == "none"

  // The root of 1.5625 is exactly 1.25, which is a tie.
  expect spelled(sqrt(from_parts(15_625, -4), Format { digits: 2, rule: :half_even })) == "12e-1"
  expect spelled(sqrt(from_parts(15_626, -4), Format { digits: 2, rule: :half_even })) == "13e-1"
}

test "a root rounded down and up brackets the true one" (coefficient: u32, exponent: i8) {
  number = from_parts(coefficient, exponent)
  below = (sqrt(number, Format { digits: 3, rule: :down }) else panic("no root")).number
  above = (sqrt(number, Format { digits: 3, rule: :up }) else panic("no root")).number
  expect compare(squared(below), number) <= 0
  expect compare(squared(above), number) == -compare(squared(below), number)
  expect above.coefficient.sub(below.coefficient).to_int() == compare(squared(above), number)
}

fn squared(number: Scaled) -> Scaled {
  Scaled { coefficient: number.coefficient.pow(2), exponent: 2 * number.exponent }
}

test "numbers are compared by value" {
  expect compare(from_parts(1000, 0), from_parts(100, 1)) == 0
  expect compare(from_parts(-1, 999_999), from_parts(1, -999_999)) == -1
  expect compare(from_parts(1, -999_999), from_parts(0, 0)) == 1
}

test "floor goes down, and knows what doesn't fit" {
  expect floor(from_parts(-25, -1)) == -3
  expect floor(from_parts(25, 2)) == 2500
  expect floor(from_parts(999, -999_999)) == 0
  expect floor(from_parts(-1, -999_999)) == -1
  expect floor(from_parts(9, 18)) == 9_000_000_000_000_000_000
  expect floor(from_parts(1, each(19, 999_999))) is none
}

test "a root that's barely off a tie or a digit goes to the right side" {
  // These are the squares of 1.25 and 1.2, with a 1 added or taken away in the 60th place.
  nudge = each(-1, 1)
  (tie, digit) = (from_parts(15_625, -4), from_parts(14_400, -4))
  nearest = Format { digits: 2, rule: each(:half_even, :half_up, :half_down) }
  expect spelled(sqrt(nudged(tie, nudge), nearest)) == if nudge < 0 { "12e-1" } else { "13e-1" }
  expect spelled(sqrt(nudged(digit, nudge), Format { digits: 2, rule: :up }))
    == if nudge < 0 { "12e-1" } else { "13e-1" }
  expect spelled(sqrt(nudged(digit, nudge), Format { digits: 2, rule: :down }))
    == if nudge < 0 { "11e-1" } else { "12e-1" }
}

fn nudged(number: Scaled, nudge: Int) -> Scaled {
  coefficient = append_zeros(number.coefficient, 56).add_int(nudge)
  Scaled { coefficient, exponent: number.exponent - 56 }
}

test "the error of a root is measured, however close it came" {
  // With x = 10^(1 - digits), the root of 1 + 2x falls short of 1 + x by about x^2 / 2.
  digits = each(7, 16, 51, 100)
  coefficient = append_zeros(Integer.from_int(1), digits - 1).add_int(2)
  square = Scaled { coefficient, exponent: 1 - digits }
  root = sqrt(square, Format { digits, rule: :half_even }) else panic("no root")
  expect (root.error / (0.5 * F64(10).powi(2 - 2 * digits)) - 1.0).abs() < 1e-5
}
