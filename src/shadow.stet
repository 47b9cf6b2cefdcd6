// A shadow is an exact fraction, or else a record of where and why exactness was lost. A lost one
// keeps bounds on the exact result for as long as it can.
import big { Integer, power }
import ./arithmetic { Extreme, Operator }
import ./bounds { Bounds }
import ./fraction { Fraction }
import ./ratios { Ratio }
import ./rounding { Precision, Scaled, append_zeros }

part proofs/far_literals

// A shadow that isn't `exact` is lost. It's `bounded` while it has bounds, and `unknown` once it
// has none. Bounds are kept behind a pointer, so that they don't make every exact shadow larger.
pub type Shadow = exact(Fraction) | bounded(Loss, Frozen<Bounds>) | unknown(Loss)

pub data Loss { cause: Cause, line: Int }

pub table Cause | description: Str {
  too_large     | "too large"
  irrational    | "irrational"
  undefined     | "undefined"
  unbounded     | "unbounded"
}

// `digits` is the most that a shadow's numerator or its denominator may have. `bound_digits` is
// none if lost shadows keep no bounds.
pub type Limit {
  pub readonly digits: Size,
  pub readonly bound_digits: Precision?,
  ceiling: Integer,
}
  claim @ceiling.value() == power(10, @digits)

pub fn Limit.new(digits: Size, bound_digits: Precision? = none) -> Limit {
  claim result.digits == digits and result.bound_digits == bound_digits

  Limit { digits, bound_digits, ceiling: Integer.from_int(10).pow(digits) }
}

pub spec fn Limit.admits(self, fraction: Fraction) -> Bool {
  fraction.top().abs() < power(10, @digits) and fraction.bottom() < power(10, @digits)
}

pub fn Limit.keep(self, take fraction: Fraction, line: Int) -> Shadow {
  claim result
    == if @admits(fraction) { :exact(fraction) } else { :unknown(Loss { cause: :too_large, line }) }

  fits = fraction.numerator.magnitude.compare(@ceiling.magnitude) < 0
    and fraction.denominator.compare(@ceiling) < 0
  if fits { :exact(fraction) } else { :unknown(Loss { cause: :too_large, line }) }
}

pub spec fn equals_fraction(number: Scaled, fraction: Fraction) -> Bool {
  fraction.is_ratio(
    number.coefficient.value() * power(10, number.exponent),
    power(10, -number.exponent),
  )
}

// Whether the exact result could be this value, for all that the shadow says.
pub spec fn Shadow.allows(self, value: Ratio) -> Bool {
  match self {
    :exact(fraction) => value.equals(ratios.of_fraction(fraction))
    :bounded(_, kept) => kept.value.contains(value)
    :unknown(_) => true
  }
}

// Returns none if the shadow is exact.
pub fn Shadow.loss(self) -> Loss? {
  match self {
    :exact(_) => none
    :bounded(loss, _) | :unknown(loss) => loss
  }
}

// Returns a lost shadow's bounds, if it has any, or an exact one rounded outward.
pub fn Shadow.bounds(self, limit: Limit) -> Frozen<Bounds>? {
  claim if result is some(found) {
    self is not :unknown(_) and every x: Ratio {
      if @allows(x) { found.value.contains(x) }
    }
  }

  match self {
    :exact(fraction) => Frozen.of(bounds.of_fraction(fraction, try limit.bound_digits))
    :bounded(_, kept) => kept
    :unknown(_) => none
  }
}

// Whether this shadow was lost for this cause, unless it's that its bounds ended at this line.
pub spec fn Shadow.is_lost_by(self, loss: Loss, limit: Limit, line: Int) -> Bool {
  match self {
    :exact(_) => false
    :bounded(named, _) => limit.bound_digits is not none and named == loss
    :unknown(named) => named
      == if limit.bound_digits is none { loss } else { Loss { cause: :unbounded, line } }
  }
}

// Gives a lost shadow the bounds that `find` works out to the limit's digits, if bounds are kept.
fn Limit.carry_on(self, loss: Loss, line: Int, find: fn(Precision) -> Bounds?) -> Shadow {
  digits = @bound_digits else return :unknown(loss)
  match take find(digits) {
    some(found) if found.is_in_range() => :bounded(loss, Frozen.of(found))
    else => :unknown(Loss { cause: :unbounded, line })
  }
}

// Returns the shadow of a literal or an int.
pub fn of_scaled(number: Scaled, limit: Limit, line: Int) -> Shadow {
  claim match result {
    :exact(fraction) => limit.admits(fraction) and equals_fraction(number, fraction)
    else => result.is_lost_by(Loss { cause: :too_large, line }, limit, line)
  }

  claim if result is :bounded(_, kept) { kept.value.contains(ratios.of_scaled(number)) }

  // It's kept if it fits once it's reduced, and certainly if it fits as it's written.
  claim if to_fraction(number) returns fraction { (result is :exact(_)) == limit.admits(fraction) }
  claim if number.coefficient.value().abs() * power(10, number.exponent) < power(10, limit.digits)
      and power(10, -number.exponent) < power(10, limit.digits) {
    result is :exact(_)
  }

  // A number like 1e-999999 is given up without being written out.
  bits = number.coefficient.magnitude.bit_length()
  if not number.coefficient.is_zero() and number.exponent.abs() > limit.digits + bits {
    proof too_far_to_admit(number, limit, bits)
  } else {
    kept = limit.keep(to_fraction(number), line)
    if kept is :exact(_) { return kept }
  }

  limit.carry_on(Loss { cause: :too_large, line }, line, digits => bounds.of_scaled(number, digits))
}

fn to_fraction(number: Scaled) -> Fraction {
  claim equals_fraction(number, result)
  claim result.top().abs() <= number.coefficient.value().abs() * power(10, number.exponent)
  claim result.bottom() <= power(10, -number.exponent)

  if number.coefficient.is_zero() { return Fraction.whole(0) }

  top = append_zeros(number.coefficient, max(number.exponent, 0))
  bottom = append_zeros(Integer.from_int(1), max(-number.exponent, 0))
  Fraction.ratio(top, bottom)
}

// Whether `result` is exactly `a operator b`.
pub spec fn is_exact_result(
  result: Fraction,
  operator: Operator,
  a: Fraction,
  b: Fraction,
) -> Bool {
  match operator {
    :add => result.is_ratio(a.top() * b.bottom() + b.top() * a.bottom(), a.bottom() * b.bottom())
    :subtract =>
      result.is_ratio(a.top() * b.bottom() - b.top() * a.bottom(), a.bottom() * b.bottom())
    :multiply => result.is_ratio(a.top() * b.top(), a.bottom() * b.bottom())
    :divide => result.is_ratio(a.top() * b.bottom(), a.bottom() * b.top())
  }
}

fn exact_result(operator: Operator, a: Fraction, b: Fraction) -> Fraction? {
  claim (result is none) == (operator == :divide and b.top() == 0)
  claim if result is some(fraction) { is_exact_result(fraction, operator, a, b) }

  match operator {
    :add => a.add(b)
    :subtract => a.add(b.negated())
    :multiply => a.multiply(b)
    :divide => a.divide(b)
  }
}

pub fn apply(operator: Operator, a: Shadow, b: Shadow, limit: Limit, line: Int) -> Shadow {
  // Nothing is passed off as exact.
  claim if result is :exact(fraction) {
    a is :exact(x)
      and b is :exact(y)
      and is_exact_result(fraction, operator, x, y)
      and limit.admits(fraction)
  }

  // Whatever the operands really are, the exact result is defined, and lies within its bounds.
  claim if result is :bounded(_, kept) {
    every x: Ratio {
      every y: Ratio {
        if a.allows(x) and b.allows(y) {
          (operator != :divide or y.top != 0) and kept.value.contains(ratios.apply(operator, x, y))
        }
      }
    }
  }

  // Nothing is given up without cause.
  claim if a is :exact(x) and b is :exact(y) and exact_result(operator, x, y) is some(fraction) {
    (result is :exact(_)) == limit.admits(fraction)
  }

  // The cause and the line that are named are the real ones.
  claim match (a, b) {
    (:unknown(_), _) => result == a
    (_, :unknown(_)) => result == b
    (:bounded(first, _), _) | (_, :bounded(first, _)) => result.is_lost_by(first, limit, line)
    (:exact(x), :exact(y)) => match exact_result(operator, x, y) {
      some(_) =>
        result is :exact(_) or result.is_lost_by(Loss { cause: :too_large, line }, limit, line)
      none => result == :unknown(Loss { cause: :undefined, line })
    }
  }

  loss = match (a, b) {
    (:unknown(inherited), _) | (_, :unknown(inherited)) => return :unknown(inherited)
    (:bounded(inherited, _), _) | (_, :bounded(inherited, _)) => inherited
    (:exact(x), :exact(y)) => {
      fraction = exact_result(operator, x, y) else return :unknown(Loss { cause: :undefined, line })
      kept = limit.keep(fraction, line)
      kept.loss() else return kept
    }
  }

  limit.carry_on(loss, line, digits => {
    bounds.apply(operator, (try a.bounds(limit)).value, (try b.bounds(limit)).value, digits)
  })
}

// Multiplies a shadow by itself. Unlike `apply`, this knows that both operands are the same value.
pub fn Shadow.squared(self, limit: Limit, line: Int) -> Shadow {
  claim match self {
    :bounded(first, _) => result.is_lost_by(first, limit, line)
    else => result == apply(:multiply, self, self, limit, line)
  }

  claim if result is :bounded(_, kept) {
    every x: Ratio {
      if @allows(x) { kept.value.contains(x.times(x)) }
    }
  }

  claim if self is :bounded(_, _) and result is :bounded(_, kept) {
    kept.low.coefficient.value() >= 0
  }

  :bounded(loss, kept) = self else return apply(:multiply, self, self, limit, line)
  limit.carry_on(loss, line, digits => kept.value.squared(digits))
}

pub fn Shadow.sqrt(self, limit: Limit, line: Int) -> Shadow {
  claim match (self, result) {
    (:exact(square), :exact(root)) => root.top() >= 0 and square.is_square_of(root)
    (:exact(square), _) => (every root: Fraction { not square.is_square_of(root) })
      and if square.top() < 0 {
        result == :unknown(Loss { cause: :undefined, line })
      } else {
        result.is_lost_by(Loss { cause: :irrational, line }, limit, line)
      }
    (:bounded(first, _), _) => result.is_lost_by(first, limit, line)
    (:unknown(_), _) => result == self
  }

  claim if result is :bounded(_, kept) {
    every x: Ratio {
      if @allows(x) { kept.value.contains_root(x) }
    }
  }

  loss = match self {
    :unknown(_) => return self
    :bounded(inherited, _) => inherited
    :exact(square) => {
      if square.numerator.sign() < 0 { return :unknown(Loss { cause: :undefined, line }) }
      if square.sqrt() is some(root) { return :exact(root) }
      Loss { cause: :irrational, line }
    }
  }

  limit.carry_on(loss, line, digits => (try @bounds(limit)).value.sqrt(digits))
}

pub fn Shadow.negated(self) -> Shadow {
  claim match self {
    :exact(before) =>
      result is :exact(after) and after.top() == -before.top() and after.bottom() == before.bottom()
    :bounded(loss, _) => result is :bounded(same, _) and same == loss
    :unknown(_) => result == self
  }

  claim every x: Ratio {
    if @allows(x) { result.allows(x.negated()) }
  }

  match self {
    :exact(fraction) => :exact(fraction.negated())
    :bounded(loss, kept) => :bounded(loss, Frozen.of(kept.value.negated()))
    :unknown(_) => self
  }
}

pub fn Shadow.abs(self) -> Shadow {
  claim match self {
    :exact(before) => result is :exact(after)
      and after.top() == before.top().abs()
      and after.bottom() == before.bottom()
    :bounded(loss, _) => result is :bounded(same, _) and same == loss
    :unknown(_) => result == self
  }

  claim every x: Ratio {
    if @allows(x) { result.allows(x.abs()) }
  }

  match self {
    :exact(fraction) => :exact(fraction.abs())
    :bounded(loss, kept) => :bounded(loss, Frozen.of(kept.value.abs()))
    :unknown(_) => self
  }
}

fn exact_extreme(which: Extreme, a: Fraction, b: Fraction) -> Fraction {
  spec first = ratios.of_fraction(a)
  spec second = ratios.of_fraction(b)
  claim every x: Ratio {
    every y: Ratio {
      if x.equals(first) and y.equals(second) {
        ratios.extreme(which, x, y).equals(ratios.of_fraction(result))
      }
    }
  }

  prove every x: Ratio {
    every y: Ratio {
      if x.equals(first) and y.equals(second) { x.order(y) == first.order(second) }
    }
  } by {
    ratios.order_only_rises(x, y, first, second)
    ratios.order_only_rises(first, second, x, y)  // This goes both ways, so the orders match.
  }

  if which.prefers(b.compare(a)) { b } else { a }
}

// Returns the shadow of a `min` or a `max`, given that of the operand which the rounded numbers
// chose. That one stands, unless the exact result might be something that it doesn't allow.
pub fn extreme(which: Extreme, chosen: Shadow, other: Shadow, limit: Limit) -> Shadow {
  // Whatever the operands really are, an exact shadow is the exact result, and bounds contain it.
  claim every x: Ratio {
    every y: Ratio {
      if chosen.allows(x) and other.allows(y) { result.allows(ratios.extreme(which, x, y)) }
    }
  }

  // Nothing is given up without cause, and the loss that's named is an operand's.
  claim match (chosen, other) {
    (:unknown(_), _) => result == chosen
    (_, :unknown(_)) => result == other
    (:exact(x), :exact(y)) => {
      (mine, theirs) = (ratios.of_fraction(x), ratios.of_fraction(y))
      result == if ratios.extreme(which, mine, theirs) == mine { chosen } else { other }
    }
    else => result == chosen
      or result == other
      or (result is :bounded(named, _) and named == (chosen.loss() else other.loss()))
  }

  loss = match (chosen, other) {
    (:unknown(inherited), _) | (_, :unknown(inherited)) => return :unknown(inherited)
    (:bounded(inherited, _), _) | (_, :bounded(inherited, _)) => inherited
    (:exact(x), :exact(y)) => return :exact(exact_extreme(which, x, y))
  }

  (some(mine), some(theirs)) =
    (chosen.bounds(limit), other.bounds(limit)) else panic("a shadow had bounds, but none are kept")
  if mine.value.always_wins(which, theirs.value) { return chosen }
  if chosen is :bounded(_, _) and mine.value.reaches(which, theirs.value) { return chosen }
  if theirs.value.always_wins(which, mine.value) { return other }

  :bounded(loss, Frozen.of(bounds.extreme(which, mine.value, theirs.value)))
}
