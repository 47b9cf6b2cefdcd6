// Why `add_lower` may narrow a wide gap between two addends.
part of arithmetic

pub proof fn bits_bound_digits(bits: Int, places: Int) {
  require 0 <= bits < places
  claim 2 * power(2, bits) <= power(10, places)

  if bits > 0 { bits_bound_digits(bits - 1, places - 1) }
}

// Anything less than one unit can only break a tie, whatever the size of the unit.
proof fn same_sign_in_any_unit(units: Int, rest: Int, small: Int, large: Int) {
  require rest.abs() < small <= large
  claim (units * small + rest).sign() == (units * large + rest).sign()
}

// Every test that rounding makes is the sign of some whole number of units, plus the rest.
proof fn same_rounding_in_any_unit(
  whole: Int,
  top: Int,
  rest: Int,
  bottom: Int,
  small: Int,
  large: Int,
  format: Format,
) {
  require 2 * rest.abs() < small <= large
  require rounds_to_whole(whole, top * small + rest, bottom * small, format)
  claim rounds_to_whole(whole, top * large + rest, bottom * large, format)
  claim (whole * bottom * small == top * small + rest)
    == (whole * bottom * large == top * large + rest)

  least = power(10, format.digits - 1) * bottom
  error = whole * bottom - top

  // The tests are of the sign, the count of digits, the direction and the ties.
  same_sign_in_any_unit(top, rest, small, large)
  same_sign_in_any_unit(top - least, rest, small, large)
  same_sign_in_any_unit(top + least, rest, small, large)
  same_sign_in_any_unit(top - 10 * least, rest, small, large)
  same_sign_in_any_unit(top + 10 * least, rest, small, large)
  same_sign_in_any_unit(error, -rest, small, large)
  same_sign_in_any_unit(2 * error - bottom, -2 * rest, small, large)
  same_sign_in_any_unit(2 * error + bottom, -2 * rest, small, large)
}

proof fn far_sum_rounds_alike(
  sum: Scaled,
  high: Scaled,
  rest: Int,
  gap: Int,
  true_gap: Int,
  format: Format,
) {
  require high.coefficient.value() != 0, format.digits < gap < true_gap
  require 2 * rest.abs() < power(10, gap - format.digits)
  require sum.is_rounding_of(
    high.coefficient.value() * power(10, gap) + rest,
    1,
    high.exponent - gap,
    format,
  )
  claim sum.is_rounding_of(
    high.coefficient.value() * power(10, true_gap) + rest,
    1,
    high.exponent - true_gap,
    format,
  )
  claim sum.is_exactly(high.coefficient.value() * power(10, gap) + rest, 1, high.exponent - gap)
    == sum.is_exactly(
      high.coefficient.value() * power(10, true_gap) + rest,
      1,
      high.exponent - true_gap,
    )

  places = gap - format.digits
  true_places = true_gap - format.digits
  (small, large) = (power(10, places), power(10, true_places))
  top = high.coefficient.value() * power(10, format.digits)
  shift = sum.exponent - (high.exponent - gap)
  big.exponents_add(10, format.digits, places)
  big.exponents_add(10, format.digits, true_places)
  big.exponents_add(10, places, true_gap - gap)

  // The sum's last digit is no lower than the small unit.
  prove shift >= places by {
    prove (top * small + rest).abs() >= power(10, format.digits - 1) * small
    if shift < places {
      mul_monotonic(10 * power(10, shift), small, power(10, format.digits - 1))

      // A negative shift only makes the sum larger.
      prove ((top * small + rest) * power(10, -shift)).abs() >= (top * small + rest).abs()
    }
  }

  big.exponents_add(10, shift - places, places)
  big.exponents_add(10, shift - places, true_places)
  same_rounding_in_any_unit(
    sum.coefficient.value(),
    top,
    rest,
    power(10, shift - places),
    small,
    large,
    format,
  )
}
