import ./samples { computed, number }

test "correct digits are counted from the relative error" {
  expect "{of(number("0.125"), 3)}" == "exact"
  expect "{of(number("1.004"), 3)}" == "2.3"
  expect "{of(computed(number("1.004"), :subtract, number("1")), 3)}" == "0.0"
}

test "a tiny error is neither exact nor more digits than there are" {
  expect "{of(number("1.000000000001"), 3)}" == "3.0"
}

test "without a shadow, even a right answer is unknown" {
  expect "{of(number("1e30"), 3)}" == "unknown"
}
