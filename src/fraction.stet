// Exact fractions of any size.
import big { Integer }
import ./roots { whole_root }

// Always in lowest terms, so `==` compares values.
pub type Fraction { pub readonly numerator: Integer, pub readonly denominator: Integer }
  claim @denominator.value() > 0

pub spec fn Fraction.top(self) -> Int { @numerator.value() }
pub spec fn Fraction.bottom(self) -> Int { @denominator.value() }

// Whether this fraction's value is `top / bottom`.
pub spec fn Fraction.is_ratio(self, top: Int, bottom: Int) -> Bool {
  bottom != 0 and @top() * bottom == top * @bottom()
}

pub fn Fraction.whole(number: Int) -> Fraction {
  claim result.top() == number and result.bottom() == 1

  Fraction { numerator: Integer.from_int(number), denominator: Integer.from_int(1) }
}

pub fn Fraction.of_integer(take number: Integer) -> Fraction {
  claim result.top() == number.value() and result.bottom() == 1

  Fraction { numerator: number, denominator: Integer.from_int(1) }
}

pub fn Fraction.ratio(top: Integer, bottom: Integer) -> Fraction {
  require not bottom.is_zero()
  claim result.is_ratio(top.value(), bottom.value())
  claim result.top().abs() <= top.value().abs() and result.bottom() <= bottom.value().abs()

  common = Integer.from_sign_and_magnitude(bottom.negative, top.magnitude.gcd(bottom.magnitude))
  Fraction { numerator: divide_evenly(top, common), denominator: divide_evenly(bottom, common) }
}

// The library's `gcd` isn't proved, so this checks that it really gave a divisor.
fn divide_evenly(number: Integer, divisor: Integer) -> Integer {
  claim result.value() * divisor.value() == number.value() and divisor.value() != 0

  division = number.div_rem_floor(divisor) else panic("a greatest common divisor was 0")
  if not division.remainder.is_zero() { panic("a greatest common divisor left a remainder") }
  division.quotient
}

pub fn Fraction.negated(self) -> Fraction {
  claim result.top() == -@top() and result.bottom() == @bottom()

  Fraction { numerator: @numerator.neg(), denominator: @denominator }
}

pub fn Fraction.abs(self) -> Fraction {
  claim result.top() == max(@top(), -@top()) and result.bottom() == @bottom()

  Fraction { numerator: @numerator.abs(), denominator: @denominator }
}

// The greatest common divisor of two long numbers takes far longer than anything else here. So the
// operations below look for one only between the parts that can share a factor, given that their
// operands are in lowest terms. If one operand is short, so is one number in each such pair.
pub fn Fraction.add(self, other: Fraction) -> Fraction {
  claim result.is_ratio(
    @top() * other.bottom() + other.top() * @bottom(),
    @bottom() * other.bottom(),
  )

  common = @denominator.magnitude.gcd(other.denominator.magnitude).to_integer()
  (mine, theirs) = (divide_evenly(@denominator, common), divide_evenly(other.denominator, common))
  sum = Fraction.ratio(@numerator.mul(theirs).add(other.numerator.mul(mine)), common)
  Fraction { numerator: sum.numerator, denominator: sum.denominator.mul(mine).mul(theirs) }
}

pub fn Fraction.distance_to(self, other: Fraction) -> Fraction {
  claim result.is_ratio(
    (@top() * other.bottom() - other.top() * @bottom()).abs(),
    @bottom() * other.bottom(),
  )

  @add(other.negated()).abs()
}

pub fn Fraction.multiply(self, other: Fraction) -> Fraction {
  claim result.is_ratio(@top() * other.top(), @bottom() * other.bottom())

  left = Fraction.ratio(@numerator, other.denominator)
  right = Fraction.ratio(other.numerator, @denominator)
  Fraction {
    numerator: left.numerator.mul(right.numerator),
    denominator: left.denominator.mul(right.denominator),
  }
}

// Returns none if `other` is 0.
pub fn Fraction.divide(self, other: Fraction) -> Fraction? {
  claim (result is none) == (other.top() == 0)
  claim if result is some(quotient) {
    quotient.is_ratio(@top() * other.bottom(), @bottom() * other.top())
  }

  if other.numerator.is_zero() { return none }
  @multiply(Fraction {
    numerator: other.denominator.mul_int(other.numerator.sign()),
    denominator: other.numerator.abs(),
  })
}

// Whether this has the square of `root`'s numerator over the square of its denominator.
pub spec fn Fraction.is_square_of(self, root: Fraction) -> Bool {
  @top() == root.top() * root.top() and @bottom() == root.bottom() * root.bottom()
}

// Returns none unless this is the square of a fraction.
pub fn Fraction.sqrt(self) -> Fraction? {
  claim match result {
    some(root) => root.top() >= 0 and @is_square_of(root)
    none => every root: Fraction { not @is_square_of(root) }
  }

  Fraction { numerator: try exact_root(@numerator), denominator: try exact_root(@denominator) }
}

fn exact_root(number: Integer) -> Integer? {
  claim match result {
    some(root) => root.value() >= 0 and root.value() * root.value() == number.value()
    none => every root: Integer { root.value() * root.value() != number.value() }
  }

  if number.sign() < 0 { return none }
  root = whole_root(number)
  if root.is_exact { root.floor } else { none }
}

// Returns -1, 0 or 1, as this is less than, equal to or greater than `other`.
pub fn Fraction.compare(self, other: Fraction) -> Int {
  claim result == (@top() * other.bottom() - other.top() * @bottom()).sign()

  @numerator.mul(other.denominator).compare(other.numerator.mul(@denominator))
}

pub fn Fraction.floor(self) -> Integer {
  claim result.value() * @bottom() <= @top() < (result.value() + 1) * @bottom()

  (@numerator.div_rem_floor(@denominator) else panic("a denominator was 0")).quotient
}

pub Fraction is Shown {
  fn text(self) -> Text {
    if @denominator.to_int() == 1 { "{@numerator}" } else { "{@numerator}/{@denominator}" }
  }
}
