// Why a result that's rounded to its floor or its ceiling lies on that side of the exact one.
part of bounds

spec fn is_on_its_side(bound: Scaled, exact: Ratio, rule: Round) -> Bool {
  (if rule == :floor { ratios.of_scaled(bound).at_most(exact) })
    and (if rule == :ceiling { exact.at_most(ratios.of_scaled(bound)) })
}

spec fn shifted(top: Int, bottom: Int, exponent: Int) -> Ratio {
  require bottom > 0

  Ratio { top: top * power(10, exponent), bottom: bottom * power(10, -exponent) }
}

proof fn rounds_to_its_side(bound: Scaled, top: Int, bottom: Int, exponent: Int, format: Format) {
  require bottom > 0, bound.is_rounding_of(top, bottom, exponent, format)
  claim is_on_its_side(bound, shifted(top, bottom, exponent), format.rule)

  shift = bound.exponent - exponent
  error = bound.coefficient.value() * bottom * power(10, shift) - top * power(10, -shift)
  prove (if format.rule == :floor { error <= 0 }) and (if format.rule == :ceiling { error >= 0 })

  ratios.exponents_subtract(bound.exponent, exponent)
  (mine, exact) = (ratios.of_scaled(bound), shifted(top, bottom, exponent))
  prove mine.top * exact.bottom - exact.top * mine.bottom
    == error * ratios.common_factor(bound.exponent, exponent)
}

proof fn same_side_of_equals(bound: Scaled, exact: Ratio, same: Ratio, rule: Round) {
  require is_on_its_side(bound, exact, rule), exact.equals(same)
  claim is_on_its_side(bound, same, rule)
}

proof fn aligned(number: Scaled, low: Int) {
  require low <= number.exponent
  claim shifted(arithmetic.coefficient_at(number, low), 1, low).equals(ratios.of_scaled(number))

  ratios.exponents_subtract(number.exponent, low)
}

proof fn sum_rounds_to_its_side(bound: Scaled, a: Scaled, b: Scaled, format: Format) {
  require arithmetic.is_rounded_once(bound, :add, a, b, format)
  claim is_on_its_side(bound, ratios.of_scaled(a).plus(ratios.of_scaled(b)), format.rule)

  low = min(a.exponent, b.exponent)
  (x, y) = (arithmetic.coefficient_at(a, low), arithmetic.coefficient_at(b, low))
  (left, right) = (shifted(x, 1, low), shifted(y, 1, low))
  aligned(a, low)
  aligned(b, low)
  rounds_to_its_side(bound, x + y, 1, low, format)
  same_side_of_equals(bound, shifted(x + y, 1, low), left.plus(right), format.rule)
  same_side_of_equals(
    bound,
    left.plus(right),
    ratios.of_scaled(a).plus(ratios.of_scaled(b)),
    format.rule,
  )
}

proof fn quotient_rounds_to_its_side(bound: Scaled, a: Scaled, b: Scaled, format: Format) {
  require b.coefficient.value() > 0, arithmetic.is_rounded_once(bound, :divide, a, b, format)
  claim is_on_its_side(bound, ratios.of_scaled(a).times(ratios.of_scaled(b).inverse()), format.rule)

  (x, y, exponent) = (a.coefficient.value(), b.coefficient.value(), a.exponent - b.exponent)
  quotient = ratios.of_scaled(a).times(ratios.of_scaled(b).inverse())
  rounds_to_its_side(bound, x, y, exponent, format)
  ratios.exponents_subtract(a.exponent, b.exponent)
  prove quotient.bottom == y * power(10, -exponent) * ratios.common_factor(a.exponent, b.exponent)
  same_side_of_equals(bound, shifted(x, y, exponent), quotient, format.rule)
}

proof fn root_rounds_to_its_side(bound: Scaled, number: Scaled, format: Format) {
  spec square = ratios.of_scaled(bound).times(ratios.of_scaled(bound))

  require arithmetic.is_rounded_root(bound, number, format)

  claim bound.coefficient.value() >= 0
  claim if format.rule == :floor { square.at_most(ratios.of_scaled(number)) }
  claim if format.rule == :ceiling { ratios.of_scaled(number).at_most(square) }

  (whole, shift) = (bound.coefficient.value(), 2 * bound.exponent - number.exponent)
  error = whole * whole * power(10, shift) - number.coefficient.value() * power(10, -shift)
  prove (if format.rule == :floor { error <= 0 }) and (if format.rule == :ceiling { error >= 0 })

  big.exponents_add(10, bound.exponent.abs(), bound.exponent.abs())
  prove square.top == whole * whole * power(10, 2 * bound.exponent)
  prove square.bottom == power(10, -2 * bound.exponent)
  ratios.exponents_subtract(2 * bound.exponent, number.exponent)
  exact = ratios.of_scaled(number)
  prove square.top * exact.bottom - exact.top * square.bottom
    == error * ratios.common_factor(2 * bound.exponent, number.exponent)
}
