import ./notation
import ./samples { between, computed, number, scaled, setup }

test "a value is computed both ways" {
  third = computed(number("1"), :divide, number("3"))
  step = apply(:plain(:multiply), third, number("3"), setup(), 1)
  expect notation.show(step.value.rounded) == "0.999"
  expect step.value.shadow == :exact(Fraction.whole(1))
  expect step.value.error == ErrorRange { least: 0.001, greatest: 0.001 }
  expect step.rounding_error == 0.0
}

test "only the rounded divisor can stop the program" {
  only_rounded_is_zero = computed(number("1.0001"), :subtract, number("1"))
  expect computed(number("1"), :divide, only_rounded_is_zero) fails :division_by_zero

  third = computed(number("1"), :divide, number("3"))
  only_shadow_is_zero = computed(computed(third, :multiply, number("3")), :subtract, number("1"))
  quotient = computed(number("1"), :divide, only_shadow_is_zero)
  expect notation.show(quotient.rounded) == "-1000"
  expect quotient.shadow == :unknown(shadow.Loss { cause: :undefined, line: 1 })
  expect quotient.error is none
}

test "a negative root and an enormous exponent are faults" {
  expect number("4").negated().sqrt(setup(), 1) fails :negative_root
  expect computed(number("1e999999999"), :multiply, number("1e999")) fails :out_of_range
  expect number("1e-2000000000") fails :out_of_range
}

test "the error of wildly different numbers is 1" {
  expect error_of(number("1e999999999").rounded, Fraction.whole(each(0, 1))) == 1.0
  expect error_of(number("0").rounded, Fraction.whole(1)) == 1.0
  expect error_of(number("0").rounded, Fraction.whole(0)) == 0.0
}

test "an error is at its extremes at the bounds, or is 0 between them" {
  kept = between("8e900", "10e900")
  expect error_within(kept, scaled("4e900")) == ErrorRange { least: 0.5, greatest: 0.6 }
  expect error_within(kept, scaled("16e900")) == ErrorRange { least: 0.375, greatest: 0.5 }
  expect error_within(kept, scaled("9.6e900")) == ErrorRange { least: 0.0, greatest: 1.0 / 6.0 }
}
