import ./notation
import ./samples { scaled }

// Shadows have up to 3 digits, and any bounds have 2.
fn with_bounds() -> Limit { Limit.new(3, 2) }

fn without_bounds() -> Limit { Limit.new(3) }

fn literal(text: Str, line: Int = 1, limit: Limit = with_bounds()) -> Shadow {
  of_scaled(scaled(text), limit, line)
}

fn spelled(shadow: Shadow) -> Text {
  match shadow {
    :exact(fraction) => "{fraction}"
    :bounded(loss, kept) =>
      "{loss.cause.name} at {loss.line}, {notation.show(kept.low)} to {notation.show(kept.high)}"
    :unknown(loss) => "{loss.cause.name} at {loss.line}"
  }
}

test "the limit is on the digits of a fraction in lowest terms" {
  limit = without_bounds()
  expect spelled(literal("999", limit: limit)) == "999"
  expect spelled(literal("0.001953125", limit: limit)) == "1/512"
  expect spelled(literal("0e999999999", limit: limit)) == "0"
  expect spelled(literal(each("1000", "0.001", "1e999999999", "1e-999999999"), limit: limit))
    == "too_large at 1"
  expect spelled(apply(:multiply, literal("99").negated(), literal("11"), limit, 2))
    == "too_large at 2"
}

test "a lost shadow stays lost, and remembers where" {
  limit = without_bounds()
  (lost, zero) = (literal("1000", limit: limit), literal("0"))
  operator = each(Operator.all)
  expect spelled(apply(operator, lost, zero, limit, 2)) == "too_large at 1"
  expect spelled(apply(operator, zero, lost, limit, 2)) == "too_large at 1"
  expect spelled(lost.negated().abs().sqrt(limit, 2)) == "too_large at 1"
}

test "a result that's no fraction is lost" {
  limit = without_bounds()
  expect spelled(apply(:divide, literal("1"), literal("0"), limit, 2)) == "undefined at 2"
  expect spelled(literal("4").negated().sqrt(limit, 2)) == "undefined at 2"
  expect spelled(literal("2").sqrt(limit, 2)) == "irrational at 2"
  expect spelled(literal("2.25").sqrt(limit, 2)) == "3/2"
}

fn applied(a: Shadow, operator: Operator, b: Shadow) -> Text {
  spelled(apply(operator, a, b, with_bounds(), 9))
}

test "a shadow that's too large or irrational keeps bounds" {
  expect spelled(literal("1234")) == "too_large at 1, 1200 to 1300"
  expect spelled(literal("2").sqrt(with_bounds(), 2)) == "irrational at 2, 1.4 to 1.5"
  expect spelled(literal("1234").negated()) == "too_large at 1, -1300 to -1200"
  expect spelled(literal("1234").negated().abs().sqrt(with_bounds(), 2))
    == "too_large at 1, 34 to 37"
}

test "an exact operand is rounded outward first, even if both are exact" {
  expect applied(literal("101"), :multiply, literal("101", line: 2))
    == "too_large at 9, 10000 to 13000"
  expect applied(literal("999"), :subtract, literal("1e3", line: 2)) == "too_large at 2, -10 to 0"
}

test "bounds end at a divisor that may be 0, a root that may be negative, or a vast exponent" {
  large = literal("1234")
  near_zero = apply(:subtract, large, large, with_bounds(), 2)
  expect applied(large, :divide, each(near_zero, literal("0"))) == "unbounded at 9"
  expect spelled(each(near_zero, large.negated()).sqrt(with_bounds(), 9)) == "unbounded at 9"

  vast = literal(each("1e600000000", "1e-600000000"))
  expect applied(vast, :multiply, vast) == "unbounded at 9"
  expect spelled(literal("1e1000000001", line: 3)) == "unbounded at 3"
}

test "a result names its first operand without bounds, or else its first lost one" {
  (first, second) = (literal("1e3"), literal("2e3", line: 2))
  undefined = apply(:divide, literal("1", line: 3), literal("0", line: 3), with_bounds(), 3)
  expect applied(first, :add, second) == "too_large at 1, 3000 to 3000"
  expect applied(first, :add, undefined) == "undefined at 3"
  expect applied(undefined, :add, literal("1e1000000001", line: 4)) == "undefined at 3"
}

fn ranging(low: Int, high: Int, line: Int) -> Shadow {
  kept = Bounds { low: arithmetic.whole(low), high: arithmetic.whole(high) }
  :bounded(Loss { cause: :irrational, line }, Frozen.of(kept))
}

// Returns the shadow of a `max`, and checks that a `min` is its mirror image.
fn larger(chosen: Shadow, other: Shadow) -> Text {
  found = spelled(extreme(:max, chosen, other, with_bounds()))
  expect spelled(extreme(:min, chosen.negated(), other.negated(), with_bounds()).negated()) == found
  found
}

test "min and max leave the chosen shadow as it stands, if it's sure to hold the exact result" {
  expect larger(literal("5"), each(literal("4"), literal("5"), ranging(3, 5, 2))) == "5"
  expect larger(literal("5.01"), ranging(3, 5, 2)) == "501/100"
  expect larger(ranging(3, 6, 1), each(literal("2"), literal("6"), ranging(4, 6, 2)))
    == "irrational at 1, 3 to 6"
}

test "min and max take the other shadow, if it's sure to be the exact choice" {
  expect larger(each(literal("5"), ranging(3, 5, 1)), literal("5.01")) == "501/100"
  expect larger(each(literal("5"), ranging(3, 5, 1)), ranging(5, 7, 2)) == "irrational at 2, 5 to 7"
}

test "min and max have bounds that allow for both operands, if either could be the exact choice" {
  expect larger(literal("5.01"), ranging(3, 6, 2)) == "irrational at 2, 5 to 6"
  expect larger(ranging(4, 5, 1), ranging(3, 6, 2)) == "irrational at 1, 4 to 6"
  expect larger(ranging(3, 5, 1), ranging(4, 6, 2)) == "irrational at 1, 4 to 6"
}

test "min and max have no bounds if an operand has none" {
  lost = literal("1000", limit: without_bounds())
  undefined: Shadow = :unknown(Loss { cause: :undefined, line: 2 })
  expect larger(each(literal("5"), ranging(3, 5, 2)), lost) == "too_large at 1"
  expect larger(undefined, each(literal("5"), ranging(3, 5, 1), lost)) == "undefined at 2"
}
