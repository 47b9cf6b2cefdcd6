// A shadow is an exact fraction, or else a record of where and why exactness was lost.
import big { Integer, power }
import ./arithmetic { Operator }
import ./fraction { Fraction }
import ./rounding { Scaled, append_zeros }

part proofs/far_literals

pub type Shadow = exact(Fraction) | lost(Loss)

pub data Loss { cause: Cause, line: Int }

pub table Cause | description: Str {
  too_large     | "too large"
  irrational    | "irrational"
  undefined     | "undefined"
}

// The most digits that a shadow's numerator or its denominator may have.
pub type Limit { pub readonly digits: Size, ceiling: Integer }
  claim @ceiling.value() == power(10, @digits)

pub fn Limit.new(digits: Size) -> Limit {
  claim result.digits == digits

  Limit { digits, ceiling: Integer.from_int(10).pow(digits) }
}

pub spec fn Limit.admits(self, fraction: Fraction) -> Bool {
  fraction.top().abs() < power(10, @digits) and fraction.bottom() < power(10, @digits)
}

pub fn Limit.keep(self, take fraction: Fraction, line: Int) -> Shadow {
  claim result
    == if @admits(fraction) { :exact(fraction) } else { :lost(Loss { cause: :too_large, line }) }

  fits = fraction.numerator.magnitude.compare(@ceiling.magnitude) < 0
    and fraction.denominator.compare(@ceiling) < 0
  if fits { :exact(fraction) } else { :lost(Loss { cause: :too_large, line }) }
}

pub spec fn are_equal(number: Scaled, fraction: Fraction) -> Bool {
  fraction.is_ratio(
    number.coefficient.value() * power(10, number.exponent),
    power(10, -number.exponent),
  )
}

// Returns the shadow of a literal or an int.
pub fn of_scaled(number: Scaled, limit: Limit, line: Int) -> Shadow {
  claim match result {
    :exact(fraction) => limit.admits(fraction) and are_equal(number, fraction)
    :lost(loss) => loss == Loss { cause: :too_large, line }
  }

  // It's kept if it fits once it's reduced, and certainly if it fits as it's written.
  claim if to_fraction(number) returns fraction { (result is :exact(_)) == limit.admits(fraction) }
  claim if number.coefficient.value().abs() * power(10, number.exponent) < power(10, limit.digits)
      and power(10, -number.exponent) < power(10, limit.digits) {
    result is :exact(_)
  }

  // A number like 1e-999999 is given up without being written out.
  bits = number.coefficient.magnitude.bit_length()
  if not number.coefficient.is_zero() and number.exponent.abs() > limit.digits + bits {
    proof too_far_to_admit(number, limit, bits)
    return :lost(Loss { cause: :too_large, line })
  }

  limit.keep(to_fraction(number), line)
}

fn to_fraction(number: Scaled) -> Fraction {
  claim are_equal(number, result)
  claim result.top().abs() <= number.coefficient.value().abs() * power(10, number.exponent)
  claim result.bottom() <= power(10, -number.exponent)

  if number.coefficient.is_zero() { return Fraction.whole(0) }

  top = append_zeros(number.coefficient, max(number.exponent, 0))
  bottom = append_zeros(Integer.from_int(1), max(-number.exponent, 0))
  Fraction.ratio(top, bottom)
}

// Whether `result` is exactly `a operator b`.
pub spec fn is_exact_result(
  result: Fraction,
  operator: Operator,
  a: Fraction,
  b: Fraction,
) -> Bool {
  match operator {
    :add => result.is_ratio(a.top() * b.bottom() + b.top() * a.bottom(), a.bottom() * b.bottom())
    :subtract =>
      result.is_ratio(a.top() * b.bottom() - b.top() * a.bottom(), a.bottom() * b.bottom())
    :multiply => result.is_ratio(a.top() * b.top(), a.bottom() * b.bottom())
    :divide => result.is_ratio(a.top() * b.bottom(), a.bottom() * b.top())
  }
}

fn exact_result(operator: Operator, a: Fraction, b: Fraction) -> Fraction? {
  claim (result is none) == (operator == :divide and b.top() == 0)
  claim if result is some(fraction) { is_exact_result(fraction, operator, a, b) }

  match operator {
    :add => a.add(b)
    :subtract => a.add(b.negated())
    :multiply => a.multiply(b)
    :divide => a.divide(b)
  }
}

pub fn apply(operator: Operator, a: Shadow, b: Shadow, limit: Limit, line: Int) -> Shadow {
  // Nothing is passed off as exact.
  claim if result is :exact(fraction) {
    a is :exact(x)
      and b is :exact(y)
      and is_exact_result(fraction, operator, x, y)
      and limit.admits(fraction)
  }

  // Nothing is given up without cause.
  claim if a is :exact(x) and b is :exact(y) and exact_result(operator, x, y) is some(fraction) {
    (result is :exact(_)) == limit.admits(fraction)
  }

  // The cause and the line that are named are the real ones.
  claim if result is :lost(loss) {
    if a is :exact(x) and b is :exact(y) {
      loss.line == line and match exact_result(operator, x, y) {
        some(_) => loss.cause == :too_large
        none => loss.cause == :undefined
      }
    } else {
      result == a or result == b
    }
  }

  match (a, b) {
    (:lost(loss), _) | (_, :lost(loss)) => :lost(loss)
    (:exact(x), :exact(y)) => {
      fraction = exact_result(operator, x, y) else return :lost(Loss { cause: :undefined, line })
      limit.keep(fraction, line)
    }
  }
}

pub fn Shadow.sqrt(self, line: Int) -> Shadow {
  claim match (self, result) {
    (:exact(square), :exact(root)) => root.top() >= 0 and square.is_square_of(root)
    (:exact(square), :lost(loss)) => loss
        == Loss { cause: if square.top() < 0 { :undefined } else { :irrational }, line }
      and every root: Fraction { not square.is_square_of(root) }
    (:lost(_), _) => result == self
  }

  :exact(square) = self else return self
  if square.numerator.sign() < 0 { return :lost(Loss { cause: :undefined, line }) }
  :exact(square.sqrt() else return :lost(Loss { cause: :irrational, line }))
}

pub fn Shadow.negated(self) -> Shadow {
  claim match self {
    :exact(before) =>
      result is :exact(after) and after.top() == -before.top() and after.bottom() == before.bottom()
    :lost(_) => result == self
  }

  if self is :exact(fraction) { :exact(fraction.negated()) } else { self }
}

pub fn Shadow.abs(self) -> Shadow {
  claim match self {
    :exact(before) => result is :exact(after)
      and after.top() == before.top().abs()
      and after.bottom() == before.bottom()
    :lost(_) => result == self
  }

  if self is :exact(fraction) { :exact(fraction.abs()) } else { self }
}
