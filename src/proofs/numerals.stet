// How the pieces of a numeral add up to what it spells.
part of notation

proof fn digits_join(high: [u8], low: [u8]) {
  claim value_of_digits(high + low, 10)
    == value_of_digits(high, 10) * power(10, low.size) + value_of_digits(low, 10)

  if low.size > 0 { digits_join(high, low[..low.size - 1]) }
}

proof fn zeros_are_nothing(zeros: [u8]) {
  require every byte in zeros { byte == '0' }
  claim value_of_digits(zeros, 10) == 0

  if zeros.size > 0 { zeros_are_nothing(zeros[..zeros.size - 1]) }
}

proof fn cut_at_first(before: [u8], mark: u8, after: [u8]) {
  require every byte in before { byte != mark }
  claim (before + [mark] + after).cut(mark) == (before, some(after))
}

proof fn spells_whole(whole: [u8]) {
  require are_digits(whole)
  claim spelled(whole) == Spelled { coefficient: value_of_digits(whole, 10), exponent: 0 }
}

proof fn spells_point(whole: [u8], places: [u8]) {
  require are_digits(whole), are_digits(places)
  claim spelled(whole + ['.'] + places)
    == Spelled { coefficient: value_of_digits(whole + places, 10), exponent: -places.size }

  prove (whole + ['.'] + places).find('e') is none

  cut_at_first(whole, '.', places)
  digits_join(whole, places)
}

proof fn spells_exponent(significand: [u8], exponent: Int) {
  require every byte in significand { byte != 'e' }
  claim spelled(significand + ['e'] + signed_decimal(exponent))
    == Spelled { ..spelled(significand), exponent: spelled(significand).exponent + exponent }

  prove significand.find('e') is none

  cut_at_first(significand, 'e', signed_decimal(exponent))
  decimal_back(exponent.abs())
  prove parsed_int(signed_decimal(exponent)) == exponent
}

proof fn spells_split(digits: [u8], at: Int) {
  require are_digits(digits), 0 <= at <= digits.size
  claim spelled(digits[..at] + ['.'] + digits[at..])
    == Spelled { coefficient: value_of_digits(digits, 10), exponent: at - digits.size }

  spells_point(digits[..at], digits[at..])
}

proof fn spells_small(zeros: [u8], digits: [u8]) {
  require are_digits(digits), every byte in zeros { byte == '0' }
  claim spelled(['0', '.'] + zeros + digits)
    == Spelled { coefficient: value_of_digits(digits, 10), exponent: -zeros.size - digits.size }

  spells_point(['0'], zeros + digits)
  zeros_are_nothing(['0'] + zeros)
  digits_join(['0'] + zeros, digits)
}

proof fn spells_padded(digits: [u8], zeros: [u8]) {
  require are_digits(digits), every byte in zeros { byte == '0' }
  claim spelled(digits + zeros)
    == Spelled { coefficient: value_of_digits(digits, 10) * power(10, zeros.size), exponent: 0 }

  zeros_are_nothing(zeros)
  digits_join(digits, zeros)
}

// Zeros can move from an exponent to its coefficient.
proof fn move_zeros(a: Int, a_exponent: Int, b: Int, b_exponent: Int, zeros: Int) {
  require zeros >= 0
  claim are_same(a, a_exponent, b, b_exponent + zeros)
    == are_same(a, a_exponent, b * power(10, zeros), b_exponent)

  gap = a_exponent - b_exponent
  if gap >= zeros {
    big.exponents_add(10, gap - zeros, zeros)
  } else if gap >= 0 {
    big.exponents_add(10, zeros - gap, gap)
    cancel(a, b * power(10, zeros - gap), power(10, gap))
  } else {
    big.exponents_add(10, zeros, -gap)
  }
}

proof fn cancel(a: Int, b: Int, factor: Int) {
  require factor > 0
  claim (a * factor == b * factor) == (a == b)
}

proof fn drop_zeros(digits: [u8], kept: Int) {
  require 0 <= kept <= digits.size, every byte in digits[kept..] { byte == '0' }
  claim value_of_digits(digits, 10)
    == value_of_digits(digits[..kept], 10) * power(10, digits.size - kept)

  zeros_are_nothing(digits[kept..])
  digits_join(digits[..kept], digits[kept..])
}

// What spells a number's significant digits, in their places, spells the number.
proof fn spells_every_digit(text: Spelled, number: Int, significant: [u8], exponent: Int) {
  spec zeros = decimal(number).size - significant.size

  require number >= 0, zeros >= 0
  require value_of_digits(decimal(number), 10)
    == value_of_digits(significant, 10) * power(10, zeros)
  require are_same(
    text.coefficient,
    text.exponent,
    value_of_digits(significant, 10),
    exponent + zeros,
  )

  claim are_same(text.coefficient, text.exponent, number, exponent)

  move_zeros(text.coefficient, text.exponent, value_of_digits(significant, 10), exponent, zeros)
}

// What spells a quotient that left no remainder spells the fraction.
proof fn spells_quotient(text: Spelled, quotient: Int, fraction: Fraction, places: Int) {
  require places >= 0, quotient * fraction.bottom() == fraction.top().abs() * power(10, places)
  require are_same(text.coefficient, text.exponent, quotient, -places)
  claim are_same(text.coefficient * fraction.bottom(), text.exponent, fraction.top().abs(), 0)

  move_zeros(
    text.coefficient * fraction.bottom(),
    text.exponent,
    fraction.top().abs(),
    -places,
    places,
  )
}
