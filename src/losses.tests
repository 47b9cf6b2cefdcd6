import ./machine
import ./parser
import ./rounding
import ./samples { setup }

fn losses(source: Str, bounds: rounding.Precision? = none) -> Losses {
  machine.run(parser.parse(source), setup(digits: 4, bounds: bounds)).losses
}

test "a loss is counted where it starts, and not where it's inherited" {
  found = losses("for i in 2..5 \{\nx = sqrt(i)\nx += 1 }")
  expect found.by_line() == [(Loss { cause: :irrational, line: 2 }, 2)]
  expect (found.without_shadow(), found.operations()) == (4, 10)
}

test "a deep cancellation is seen without a shadow" {
  found = losses("x = sqrt(2)\ny = x - 1.2\ny = x - 1.41; y = x - 1.4\ny = -x + x\ny = x - 0")
  expect found.cancellations().map(each => (each.operation.line, each.digits)) == [(4, 4), (3, 3)]
}

test "a cancellation that has a shadow is left to the ranking" {
  expect losses("x = 1.414 - 1.41").cancellations().is_empty()
}

test "the end of a shadow's bounds is a new loss too" {
  found = losses("x = sqrt(2)\ny = sqrt(x - x)\nz = y + x + 1e1000000001", bounds: 10)
  expect found.by_line() == [
    (Loss { cause: :irrational, line: 1 }, 1),
    (Loss { cause: :unbounded, line: 2 }, 1),
    (Loss { cause: :unbounded, line: 3 }, 1),
  ]
  expect (found.with_bounds(), found.without_shadow(), found.operations()) == (2, 6, 7)
}

test "a cancellation with bounds is listed only if they leave its rating open" {
  source = "x = sqrt(2)\ny = x - 1.41\ny = x - x"
  expect losses(source, bounds: 100).cancellations().map(each => each.operation.line) == [3]
  expect losses(source, bounds: 4).cancellations().map(each => each.operation.line) == [3, 2]
}

test "a deeper cancellation that's checked doesn't hide an unchecked one on its line" {
  found = losses("y = sqrt(2) - 1.414; y = 1e30 - 0.99e30", bounds: 100)
  expect found.cancellations().map(each => each.digits) == [2]
}
