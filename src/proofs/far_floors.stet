// Why `floor` needn't write out a number that's very large or very small.
part of arithmetic

proof fn beyond_any_int(exponent: Int) {
  require exponent > 18
  claim power(10, exponent) > 1 << 63

  big.exponents_add(10, 19, exponent - 19)
  prove power(10, 19) == 10_000_000_000_000_000_000 by { unfold power(10, 19) 20 }
}

proof fn below_one(coefficient: Int, bits: Int, places: Int) {
  require 0 <= bits < places, coefficient.abs() < power(2, bits)
  claim coefficient.abs() < power(10, bits) <= power(10, places)

  bits_bound_digits(bits, bits + 1)
  if bits > 0 { bits_bound_digits(bits - 1, bits) }
  big.exponents_add(10, bits, places - bits)
}
