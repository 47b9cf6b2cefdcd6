import ./machine
import ./parser
import ./rounding { Digits, Precision }
import ./samples { setup }

fn ranking(lines: [Str], bounds: Precision? = none) -> List<Culprit> {
  machine.run(parser.parse(lines.join("\n")), setup(bounds: bounds)).blame.ranking()
}

test "a cancellation is blamed for magnifying what an earlier line introduced" {
  [cancelled, rounded] = ranking(["x = 1 + 0.014", "y = x - 1"]) else panic("expected two lines")
  expect (rounded.line, rounded.introduced, rounded.magnified) == (1, 4.0 / 1014.0, 0.0)
  expect (cancelled.line, cancelled.introduced) == (2, 0.0)
  expect cancelled.magnified == 4.0 / 14.0 - 4.0 / 1014.0
}

test "a cancellation of exact numbers is harmless" {
  expect ranking(["x = 1.01", "y = x - 1"]).is_empty()
}

test "a line that only passes error on isn't blamed" {
  expect ranking(["x = 1 / 3", "y = -abs(x) * 2", "z = x + x"]).map(culprit => culprit.line) == [1]
}

test "scaling and adding positive numbers never magnifies" (a: u16, b: u16, scale: u8) {
  lines = ["a = {a} / 7", "b = {b} / 13", "c = (a + b) * {scale} / 3"]
  expect ranking(lines.map(line => line[..])).all(culprit => culprit.magnified == 0.0)
}

test "a line's errors add up, and ties are in the order of the source" {
  culprits = ranking(["a = 1 / 3", "b = 1 / 3; c = 1 / 3", "d = 1 / 3"])
  expect culprits.map(culprit => (culprit.line, culprit.introduced))
    == [(2, 0.002), (1, 0.001), (3, 0.001)]
}

test "a line keeps its worst operation" {
  culprits = ranking(["a = 1 / 3; b = 1 + 0.004; c = 2 / 3"])
  expect culprits[0].worst.kind is :binary(:add, _, _)
}

test "a rounding is measured even without a shadow" {
  expect ranking(["x = 1e30 / 3"])[0].introduced == 0.001
}

test "a root isn't blamed for the error that it was given" {
  // The root of 4 is exact, and its shadow of 2.004 is just as far off as that of x.
  culprits = ranking(["x = 2.004", "y = x * x", "z = sqrt(y)"])
  expect culprits.map(culprit => culprit.line).sorted() == [1, 2]
}

test "a slight magnification is still blamed" {
  // The error of x grows by about a thousandth of itself, and line 2 doesn't round.
  [_, slight] = ranking(["x = 999.4", "y = x - 1"]) else panic("expected two lines")
  expect (slight.line, slight.introduced) == (2, 0.0)
  expect slight.magnified == 4.0 / 9984.0 - 4.0 / 9994.0
}

test "magnification is charged as far as the bounds guarantee it" {
  // x is stored as 1.01e30, and its bounds of 4 digits are 1.014e30 and 1.015e30.
  lines: [Str; 2] = ["x = 1.0145e30", "y = x - 1e30"]
  [cancelled, _] = ranking(lines, bounds: 4) else panic("expected two lines")
  expect (cancelled.line, cancelled.magnified) == (2, 4.0 / 14.0 - 5.0 / 1015.0)

  // At 3 digits, the bounds allow that y is right.
  expect ranking(lines, bounds: 3).map(culprit => culprit.line) == [1]
}

test "bounds that only widen are never blamed" (a: u16, b: u16, digits: Digits) {
  lines = ["a = sqrt({a})", "b = sqrt({b})", "c = sqrt(a + b) * 7 / 3"]
  found = ranking(lines.map(line => line[..]), bounds: digits)
  expect found.all(culprit => culprit.magnified == 0.0)
}
