// Why `sqrt` may round a stand-in for the true root, which is `halves / 2`.
part of arithmetic

// The stand-in and the true root are on the same side of any whole number.
proof fn same_side(root: Int, halves: Int, square: Int, bound: Int) {
  require 0 <= root, root * root <= square < (root + 1) * (root + 1), 0 <= bound
  require halves == 2 * root + (if root * root == square { 0 } else { 1 })
  claim (halves - 2 * bound).sign() == (square - bound * bound).sign()
}

// If the last digit's unit is even, every test that rounding makes is against a whole number.
proof fn same_rounding_as_root(
  whole: Int,
  root: Int,
  halves: Int,
  square: Int,
  half_unit: Int,
  format: Format,
) {
  require 0 <= root, root * root <= square < (root + 1) * (root + 1), half_unit > 0
  require halves == 2 * root + (if root * root == square { 0 } else { 1 })
  require rounds_to_whole(whole, halves, 4 * half_unit, format)
  claim root_rounds_to_whole(whole, square, 4 * half_unit * half_unit, format)
  claim (4 * whole * half_unit == halves) == (4 * whole * whole * half_unit * half_unit == square)

  least = power(10, format.digits - 1)
  same_side(root, halves, square, 2 * least * half_unit)
  same_side(root, halves, square, 20 * least * half_unit)
  same_side(root, halves, square, (2 * whole - 2) * half_unit)
  same_side(root, halves, square, (2 * whole - 1) * half_unit)
  same_side(root, halves, square, 2 * whole * half_unit)
  same_side(root, halves, square, (2 * whole + 1) * half_unit)
  same_side(root, halves, square, (2 * whole + 2) * half_unit)
}

proof fn same_root_at_any_scale(whole: Int, top: Int, bottom: Int, scale: Int, format: Format) {
  require scale > 0, root_rounds_to_whole(whole, top * scale, bottom * scale, format)
  claim root_rounds_to_whole(whole, top, bottom, format)
  claim (whole * whole * bottom * scale == top * scale) == (whole * whole * bottom == top)
}

proof fn stand_in_rounds_alike(
  rounded: Scaled,
  number: Scaled,
  zeros: Int,
  root: Int,
  halves: Int,
  format: Format,
) {
  spec square = number.coefficient.value() * power(10, zeros)

  require number.coefficient.value() > 0
  require zeros >= 2 * format.digits, (number.exponent - zeros) % 2 == 0
  require 0 <= root, root * root <= square < (root + 1) * (root + 1)
  require halves == 2 * root + (if root * root == square { 0 } else { 1 })
  require rounded.is_rounding_of(halves, 2, (number.exponent - zeros) / 2, format)

  claim is_rounded_root(rounded, number, format)
  claim rounded.is_exactly(halves, 2, (number.exponent - zeros) / 2)
    == is_exact_root(rounded, number)

  whole = rounded.coefficient.value()
  shift = rounded.exponent - (number.exponent - zeros) / 2

  // The root has more digits than are kept.
  prove halves >= 2 * power(10, format.digits) by {
    big.exponents_add(10, format.digits, format.digits)
    big.exponents_add(10, 2 * format.digits, zeros - 2 * format.digits)
    prove square >= power(10, zeros) >= power(10, 2 * format.digits)
    same_side(root, halves, square, power(10, format.digits))
  }

  prove shift >= 1 by { prove halves * power(10, -shift) >= halves }

  same_rounding_as_root(whole, root, halves, square, 5 * power(10, shift - 1), format)
  big.exponents_add(10, shift, shift)
  if 2 * shift >= zeros {
    big.exponents_add(10, 2 * shift - zeros, zeros)
    same_root_at_any_scale(
      whole,
      number.coefficient.value(),
      power(10, 2 * shift - zeros),
      power(10, zeros),
      format,
    )
  } else {
    big.exponents_add(10, zeros - 2 * shift, 2 * shift)
    same_root_at_any_scale(
      whole,
      number.coefficient.value() * power(10, zeros - 2 * shift),
      1,
      power(10, 2 * shift),
      format,
    )
  }
}
