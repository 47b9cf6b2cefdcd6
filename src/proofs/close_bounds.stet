// Why a number that's close to both of its bounds is close to every value between them.
part of accuracy

proof fn close_at_any_scale(a: Int, b: Int, scale: Int, wanted: Int) {
  require scale > 0
  claim are_close(a * scale, b * scale, wanted) == are_close(a, b, wanted)

  prove max((a * scale).abs(), (b * scale).abs()) == max(a.abs(), b.abs()) * scale
}

proof fn close_in_any_unit(number: Scaled, bound: Scaled, wanted: Int) {
  spec shift = number.exponent - bound.exponent

  require are_close(
    number.coefficient.value() * power(10, shift),
    bound.coefficient.value() * power(10, -shift),
    wanted,
  )

  claim is_close_to(number, ratios.of_scaled(bound), wanted)

  ratios.exponents_subtract(number.exponent, bound.exponent)
  close_at_any_scale(
    number.coefficient.value() * power(10, shift),
    bound.coefficient.value() * power(10, -shift),
    ratios.common_factor(number.exponent, bound.exponent),
    wanted,
  )
}

proof fn close_between_ints(rounded: Int, low: Int, exact: Int, high: Int, wanted: Int) {
  require low <= exact <= high, wanted >= 1
  require are_close(rounded, low, wanted), are_close(rounded, high, wanted)
  claim are_close(rounded, exact, wanted)
}

proof fn close_between(number: Scaled, low: Ratio, exact: Ratio, high: Ratio, wanted: Int) {
  require low.at_most(exact), exact.at_most(high), wanted >= 1
  require is_close_to(number, low, wanted), is_close_to(number, high, wanted)
  claim is_close_to(number, exact, wanted)

  // All four are put over one denominator.
  rounded = ratios.of_scaled(number)
  close_at_any_scale(
    rounded.top * low.bottom,
    low.top * rounded.bottom,
    exact.bottom * high.bottom,
    wanted,
  )
  close_at_any_scale(
    rounded.top * exact.bottom,
    exact.top * rounded.bottom,
    low.bottom * high.bottom,
    wanted,
  )
  close_at_any_scale(
    rounded.top * high.bottom,
    high.top * rounded.bottom,
    low.bottom * exact.bottom,
    wanted,
  )
  mul_monotonic(low.top * exact.bottom, exact.top * low.bottom, rounded.bottom * high.bottom)
  close_between_ints(
    rounded.top * low.bottom * exact.bottom * high.bottom,
    low.top * rounded.bottom * exact.bottom * high.bottom,
    exact.top * rounded.bottom * low.bottom * high.bottom,
    high.top * rounded.bottom * low.bottom * exact.bottom,
    wanted,
  )
}
