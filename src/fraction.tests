fn ratio(top: Int, bottom: Int) -> Fraction {
  Fraction.ratio(Integer.from_int(top), Integer.from_int(bottom))
}

test "a fraction is kept in lowest terms, with its sign on top" {
  expect "{ratio(6, -4)}" == "-3/2"
  expect "{ratio(0, -4)}" == "0"
  expect "{ratio(1, 6).add(ratio(1, 3))}" == "1/2"
  expect "{ratio(2, 3).multiply(ratio(9, 2))}" == "3"
}

test "dividing by zero has no result" {
  expect ratio(1, 2).divide(ratio(-3, 4)) == ratio(-2, 3)
  expect ratio(1, 2).divide(Fraction.whole(0)) is none
}

test "every square has its root" (top: i32, bottom: u16) {
  root = ratio(top, Int(bottom) + 1)
  expect root.multiply(root).sqrt() == root.abs()
}

test "other fractions have no root" {
  expect each(ratio(2, 1), ratio(4, 3), ratio(-4, 9)).sqrt() is none
}

test "floor and compare know about signs" {
  expect ratio(-1, 3).floor().to_int() == -1
  expect ratio(7, 2).floor().to_int() == 3
  expect ratio(-1, 3).compare(ratio(-1, 4)) == -1
}

// The library's `gcd` isn't proved, and a shadow that wasn't reduced in full would be lost too
// soon.
test "a long common factor is divided out in full" (top: i32, bottom: u32, factor: u64, size: u8) {
  common = Integer.from_i128(i128(factor) + 1).pow(size % 20)
  reduced = Fraction.ratio(common.mul_int(top), common.mul_int(Int(bottom) + 1))
  divisor = Int(top).gcd(Int(bottom) + 1)
  expect reduced.numerator.to_int() == top / divisor
  expect reduced.denominator.to_int() == (Int(bottom) + 1) / divisor
}

// The operations divide out only the factors that their operands can share, and have to miss none.
test "every operation gives what reducing its whole result would" (a: i8, b: u8, c: i8, d: u8) {
  (x, y) = (ratio(a, Int(b) + 1), ratio(c, Int(d) + 1))
  (left, right) = (Int(a) * (Int(d) + 1), Int(c) * (Int(b) + 1))
  bottom = (Int(b) + 1) * (Int(d) + 1)
  expect x.add(y) == ratio(left + right, bottom)
  expect x.add(x.negated()) == Fraction.whole(0)
  expect x.multiply(y) == ratio(Int(a) * c, bottom)
  if c != 0 { expect x.divide(y) == ratio(left, right) }
}
