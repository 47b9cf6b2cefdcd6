// Why `floor` needn't write out a number that's very small.
part of arithmetic

proof fn below_one(coefficient: Int, bits: Int, places: Int) {
  require 0 <= bits < places, coefficient.abs() < power(2, bits)
  claim coefficient.abs() < power(10, bits) <= power(10, places)

  if bits > 0 { bits_bound_digits(bits - 1, bits) }
}
