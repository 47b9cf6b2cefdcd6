// Any rational number, for claims about every value that lies within some bounds. Nothing here
// runs.
import big { power }
import ./arithmetic { Extreme, Operator }
import ./fraction { Fraction }
import ./rounding { Scaled }

pub spec data Ratio { top: Int, bottom: Int } where bottom > 0

pub spec fn of_scaled(number: Scaled) -> Ratio {
  Ratio {
    top: number.coefficient.value() * power(10, number.exponent),
    bottom: power(10, -number.exponent),
  }
}

pub spec fn of_fraction(fraction: Fraction) -> Ratio {
  Ratio { top: fraction.top(), bottom: fraction.bottom() }
}

// Returns -1, 0 or 1, as this is less than, equal to or greater than `other`.
pub spec fn Ratio.order(self, other: Ratio) -> Int {
  (@top * other.bottom - other.top * @bottom).sign()
}

pub spec fn Ratio.at_most(self, other: Ratio) -> Bool { @top * other.bottom <= other.top * @bottom }

pub spec fn Ratio.equals(self, other: Ratio) -> Bool { @top * other.bottom == other.top * @bottom }

pub spec fn Ratio.negated(self) -> Ratio { Ratio { top: -@top, bottom: @bottom } }

pub spec fn Ratio.abs(self) -> Ratio { Ratio { top: @top.abs(), bottom: @bottom } }

pub spec fn Ratio.plus(self, other: Ratio) -> Ratio {
  Ratio { top: @top * other.bottom + other.top * @bottom, bottom: @bottom * other.bottom }
}

pub spec fn Ratio.times(self, other: Ratio) -> Ratio {
  Ratio { top: @top * other.top, bottom: @bottom * other.bottom }
}

// This leaves 0 as it is, so a claim has to rule that out itself.
pub spec fn Ratio.inverse(self) -> Ratio {
  if @top == 0 { return self }
  Ratio { top: if @top < 0 { -@bottom } else { @bottom }, bottom: @top.abs() }
}

pub spec fn apply(operator: Operator, a: Ratio, b: Ratio) -> Ratio {
  match operator {
    :add => a.plus(b)
    :subtract => a.plus(b.negated())
    :multiply => a.times(b)
    :divide => a.times(b.inverse())
  }
}

// On a tie, this is `a`.
pub spec fn extreme(which: Extreme, a: Ratio, b: Ratio) -> Ratio {
  match which {
    :min => if a.at_most(b) { a } else { b }
    :max => if b.at_most(a) { a } else { b }
  }
}

pub proof fn in_order(a: Ratio, b: Ratio, c: Ratio) {
  require a.at_most(b), b.at_most(c)
  claim a.at_most(c)
  claim if c.at_most(a) { b.at_most(a) and c.at_most(b) }
}

// Raising the left side of a comparison and lowering the right can't lower their order.
pub proof fn order_only_rises(left: Ratio, right: Ratio, raised: Ratio, lowered: Ratio) {
  require left.at_most(raised), lowered.at_most(right)
  claim left.order(right) <= raised.order(lowered)
}

pub proof fn sums_in_order(a: Ratio, b: Ratio, c: Ratio, d: Ratio) {
  require a.at_most(b), c.at_most(d)
  claim a.plus(c).at_most(b.plus(d))
}

pub proof fn products_in_order(a: Ratio, b: Ratio, factor: Ratio) {
  require a.at_most(b)
  claim if factor.top >= 0 { a.times(factor).at_most(b.times(factor)) }
  claim if factor.top <= 0 { b.times(factor).at_most(a.times(factor)) }

  mul_monotonic(a.top * b.bottom, b.top * a.bottom, factor.top.abs() * factor.bottom)
}

// What's left over when 10^a / 10^b is cancelled down to 10^(a - b).
pub spec fn common_factor(a: Int, b: Int) -> Int {
  power(10, min(max(a, 0) + max(-b, 0), max(b, 0) + max(-a, 0)))
}

pub proof fn exponents_subtract(a: Int, b: Int) {
  claim power(10, a) * power(10, -b) == power(10, a - b) * common_factor(a, b)
  claim power(10, b) * power(10, -a) == power(10, b - a) * common_factor(a, b)

  shared = min(max(a, 0) + max(-b, 0), max(b, 0) + max(-a, 0))
  big.exponents_add(10, max(a, 0), max(-b, 0))
  big.exponents_add(10, max(b, 0), max(-a, 0))
  big.exponents_add(10, max(a - b, 0), shared)
  big.exponents_add(10, max(b - a, 0), shared)
}

pub proof fn order_of_scaled(a: Scaled, b: Scaled) {
  claim arithmetic.exact_order(a, b) == of_scaled(a).order(of_scaled(b))

  exponents_subtract(a.exponent, b.exponent)
  gap = arithmetic.coefficient_at(a, min(a.exponent, b.exponent))
    - arithmetic.coefficient_at(b, min(a.exponent, b.exponent))
  prove of_scaled(a).top * of_scaled(b).bottom - of_scaled(b).top * of_scaled(a).bottom
    == gap * common_factor(a.exponent, b.exponent)
}
