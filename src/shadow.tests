import ./notation

fn literal(text: Str, limit: Size = 3) -> Shadow {
  of_scaled(notation.parse(text) else panic("a bad literal"), Limit.new(limit), 1)
}

fn spelled(shadow: Shadow) -> Text {
  match shadow {
    :exact(fraction) => "{fraction}"
    :lost(loss) => "{loss.cause.name} at {loss.line}"
  }
}

test "the limit is on the digits of a fraction in lowest terms" {
  expect spelled(literal("999")) == "999"
  expect spelled(literal("0.001953125")) == "1/512"
  expect spelled(literal("0e999999999")) == "0"
  expect spelled(literal(each("1000", "0.001", "1e999999999", "1e-999999999"))) == "too_large at 1"
  expect spelled(apply(:multiply, literal("99").negated(), literal("11"), Limit.new(3), 2))
    == "too_large at 2"
}

test "a lost shadow stays lost, and remembers where" {
  (lost, zero) = (literal("1000"), literal("0"))
  operator = each(Operator.all)
  expect spelled(apply(operator, lost, zero, Limit.new(3), 2)) == "too_large at 1"
  expect spelled(apply(operator, zero, lost, Limit.new(3), 2)) == "too_large at 1"
  expect spelled(lost.negated().abs().sqrt(2)) == "too_large at 1"
}

test "a result that's no fraction is lost" {
  expect spelled(apply(:divide, literal("1"), literal("0"), Limit.new(3), 2)) == "undefined at 2"
  expect spelled(literal("4").negated().sqrt(2)) == "undefined at 2"
  expect spelled(literal("2").sqrt(2)) == "irrational at 2"
  expect spelled(literal("2.25").sqrt(2)) == "3/2"
}
