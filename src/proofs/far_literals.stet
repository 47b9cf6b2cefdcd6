// Why `of_scaled` may give up on a number by its exponent alone.
part of shadow

proof fn too_far_to_admit(number: Scaled, limit: Limit, bits: Int) {
  spec size = number.coefficient.value().abs()

  require 0 < size < power(2, bits), bits >= 0, number.exponent.abs() > limit.digits + bits

  claim size * power(10, number.exponent) >= power(10, limit.digits)
    or power(10, -number.exponent) >= power(10, limit.digits)
  claim every fraction: Fraction {
    if equals_fraction(number, fraction) { not limit.admits(fraction) }
  }

  places = number.exponent.abs() - limit.digits
  arithmetic.bits_bound_digits(bits, places)
  big.exponents_add(10, limit.digits, places)
  ceiling = power(10, limit.digits)
  far = power(10, number.exponent.abs())
  prove far > size * ceiling
  prove every fraction: Fraction {
    if equals_fraction(number, fraction) { not limit.admits(fraction) }
  } by {
    if number.exponent > 0 {
      prove fraction.top().abs() == size * far * fraction.bottom()
      prove fraction.top().abs() >= far
    } else {
      prove fraction.top().abs() * far == size * fraction.bottom()

      // The numerator is at least 1, so the denominator has to make up the rest.
      prove fraction.top().abs() >= 1 and size * fraction.bottom() >= far
    }
  }
}
