import big { Integer }
import ./notation
import ./samples { between, scaled }

fn spelled(found: Bounds?) -> Text {
  some(bounds) = found else return "none"
  "{notation.show(bounds.low)} to {notation.show(bounds.high)}"
}

test "a literal or a fraction is rounded outward, if it needs rounding" {
  expect spelled(of_scaled(scaled("1.234"), 3)) == "1.23 to 1.24"
  expect spelled(of_scaled(scaled("-9.999e-5000"), 3)) == "-1e-4999 to -9.99e-5000"
  expect spelled(of_scaled(scaled("1.5"), 10_000)) == "1.5 to 1.5"
  expect spelled(of_fraction(Fraction.ratio(Integer.from_int(-2), Integer.from_int(3)), 2))
    == "-0.67 to -0.66"
}

test "a sum or a difference is rounded outward, however far apart its operands are" {
  (one, tiny) = (between("1", "1"), between("1e-999999999", "2e-999999999"))
  expect spelled(apply(:add, one, tiny, 3)) == "1 to 1.01"
  expect spelled(apply(:subtract, one, tiny, 3)) == "0.999 to 1"
  expect spelled(apply(:subtract, between("1", "2"), between("1", "2"), 3)) == "-1 to 1"
}

// Every pair of bounds from -3 to 3 is tried, and so is every mix of signs.
test "bounds are the least and the greatest of the results at the operands' bounds" {
  (a_low, b_low) = (each(-3..=3), each(-3..=3))
  for a_high in a_low..=3 {
    for b_high in b_low..=3 {
      for operator in Operator.all { check_corners(operator, [a_low, a_high], [b_low, b_high]) }
    }
  }
}

fn check_corners(operator: Operator, a: [Int; 2], b: [Int; 2]) {
  found = apply(operator, between("{a[0]}", "{a[1]}"), between("{b[0]}", "{b[1]}"), 2)
  if operator == :divide and b[0] <= 0 <= b[1] {
    expect found is none
    return
  }

  // Each result is a whole number of sixths.
  var sixths = List<Int>()
  for x in a {
    for y in b {
      sixths.push(match operator {
        :add => 6 * (x + y)
        :subtract => 6 * (x - y)
        :multiply => 6 * x * y
        :divide => 6 * x / y
      })
    }
  }

  ends = sixths.sorted().map(count => {
    of_fraction(Fraction.ratio(Integer.from_int(count), Integer.from_int(6)), 2)
  })

  expect spelled(found) == spelled(Bounds { low: ends[0].low, high: ends[3].high })
}

test "a product is rounded outward" {
  expect spelled(apply(:multiply, between("-1.1", "1.2"), between("1.3", "1.4"), 2))
    == "-1.6 to 1.7"
}

test "a root has no bounds if its operand may be negative" {
  expect spelled(between("2", "3").sqrt(3)) == "1.41 to 1.74"
  expect spelled(between("0", "4").sqrt(3)) == "0 to 2"
  expect spelled(between("-1e-99", "4").sqrt(3)) == "none"
}

test "negation swaps the bounds, and abs folds them at 0" {
  expect spelled(between("-1", "2").negated()) == "-2 to 1"
  expect spelled(each(between("1", "2"), between("-2", "-1")).abs()) == "1 to 2"
  expect spelled(each(between("-1", "2"), between("-2", "1"), between("-2", "0")).abs()) == "0 to 2"
}

test "an exponent is that of the first digit, however many digits follow it" {
  digits = each(1, 100)
  for inside in ["9e1000000000", "-1e-1000000000", "0e2000000000"] {
    expect of_scaled(scaled(inside), digits).is_in_range()
  }

  for outside in ["1e1000000001", "-9e-1000000001"] {
    expect not of_scaled(scaled(outside), digits).is_in_range()
  }

  expect not of_scaled(scaled("9.5e1000000000"), 1).is_in_range()
}

test "a gap has no sign and is rounded down, and bounds that meet have none" {
  (lower, upper) = (between("0", "1"), between("2.999", "4"))
  expect each(lower.gap_to(upper, 2), upper.gap_to(lower, 2)).map(gap => notation.show(gap))
    == "1.9"
  expect lower.gap_to(each(between("1", "2"), between("-1", "0"), between("-1", "2")), 2) is none
}
