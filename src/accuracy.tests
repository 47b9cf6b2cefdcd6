import ./samples { between, computed, number, scaled, setup }

test "correct digits are counted from the relative error" {
  expect "{of(number("0.125"), 3)}" == "exact"
  expect "{of(number("1.004"), 3)}" == "2.3"
  expect "{of(computed(number("1.004"), :subtract, number("1")), 3)}" == "0.0"
}

test "a tiny error is neither exact nor more digits than there are" {
  expect "{of(number("1.000000000001"), 3)}" == "3.0"
}

test "without a shadow, even a right answer is unknown" {
  expect "{of(number("1e30"), 3)}" == "unknown"
}

// Rates a literal that's stored at 3 digits.
fn rating(literal: Str, rule: Round) -> Text {
  "{of(value.convert(scaled(literal), setup(rule: rule, limit: 100), 1).value, 3)}"
}

test "an error that's just above a power of ten costs that digit" {
  // No F64 can tell these three errors apart.
  third = computed(number("1"), :divide, number("3"))
  short_of_one = computed(third, :multiply, number("3"))
  expect "{of(short_of_one, 3)}" == "3.0"
  expect "{of(computed(short_of_one, :add, number("1e-19")), 3)}" == "2.9"
  expect "{of(computed(short_of_one, :subtract, number("1e-19")), 3)}" == "3.0"
}

test "a tenth is rounded down too, however close it is" {
  // 1 / (1 - 10^-2.5) lies between these two, which are both stored as 1.
  expect rating("1.003172309383262211954118434728", :down) == "2.5"
  expect rating("1.003172309383262211954118434729", :down) == "2.4"
}

test "an operation's operands are rated by the worse one" {
  (good, bad) = (Frozen.of(number("1.001")), Frozen.of(number("1.004")))
  kind: operation.Kind = each(:sqrt(bad), :binary(:add, good, bad), :binary(:add, bad, good))
  expect "{of_operands(Operation { kind, result: good, rounding_error: 0.0, line: 1 }, 3)}" == "2.3"
}

// Rates a number at 3 digits, against these bounds.
fn rating_within(low: Str, rounded: Str, high: Str) -> Text {
  "{within(between(low, high), scaled(rounded), 3)}"
}

test "bounds are rated by their worst value, and marked if another would rate higher" {
  expect rating_within("1.0041", "1", "1.0042") == "2.3"
  expect rating_within("1.001", "1", "1.0042") == "≥2.3"
  expect rating_within("0.9958", "1", "0.999") == "≥2.3"
  expect rating_within("1.00001", "1", "1.0001") == "3.0"
  expect rating_within("-2", "1", "-1") == "0.0"
  expect rating_within("1e-999999999", "1e999999999", "1") == "0.0"
}

test "a number that's within its bounds is marked, and never exact" {
  expect rating_within("0.9958", "1", "1.0042") == "≥2.3"
  expect rating_within("1e-999999999", "1e-999999999", "1e-999999999") == "≥3.0"
  expect rating_within("0", "0", "0") == "≥3.0"
  expect rating_within("0", "0", "1e-99") == "≥0.0"
}

test "a bound that's just past a power of ten costs that digit" {
  expect rating_within("0.999", "1", "1") == "≥3.0"
  expect rating_within("0.99899999999999999999999", "1", "1") == "≥2.9"
}

test "the worse rating is the lower, and on a tie the unmarked one" {
  ranked: [Accuracy; 6] = [
    :unknown,
    :at_least(19),
    :approximate(20),
    :at_least(20),
    :approximate(21),
    :exact,
  ]
  (first, second) = (each(0..6), each(0..6))
  expect worse(ranked[first], ranked[second]) == ranked[min(first, second)]
}
