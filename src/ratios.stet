// Any rational number, for claims about every value that lies within some bounds. Nothing here
// runs.
import big { power }
import ./fraction { Fraction }
import ./rounding { Scaled }

pub spec data Ratio { top: Int, bottom: Int } where bottom > 0

pub spec fn of_scaled(number: Scaled) -> Ratio {
  Ratio {
    top: number.coefficient.value() * power(10, number.exponent),
    bottom: power(10, -number.exponent),
  }
}

pub spec fn of_fraction(fraction: Fraction) -> Ratio {
  Ratio { top: fraction.top(), bottom: fraction.bottom() }
}

// Returns -1, 0 or 1, as this is less than, equal to or greater than `other`.
pub spec fn Ratio.order(self, other: Ratio) -> Int {
  (@top * other.bottom - other.top * @bottom).sign()
}

pub spec fn Ratio.at_most(self, other: Ratio) -> Bool { @top * other.bottom <= other.top * @bottom }

// What's left over when 10^a / 10^b is cancelled down to 10^(a - b).
pub spec fn common_factor(a: Int, b: Int) -> Int {
  power(10, min(max(a, 0) + max(-b, 0), max(b, 0) + max(-a, 0)))
}

pub proof fn exponents_subtract(a: Int, b: Int) {
  claim power(10, a) * power(10, -b) == power(10, a - b) * common_factor(a, b)
  claim power(10, b) * power(10, -a) == power(10, b - a) * common_factor(a, b)

  shared = min(max(a, 0) + max(-b, 0), max(b, 0) + max(-a, 0))
  big.exponents_add(10, max(a, 0), max(-b, 0))
  big.exponents_add(10, max(b, 0), max(-a, 0))
  big.exponents_add(10, max(a - b, 0), shared)
  big.exponents_add(10, max(b - a, 0), shared)
}
