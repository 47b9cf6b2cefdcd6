import ./machine
import ./parser
import ./samples { setup }

fn losses(source: Str) -> Losses { machine.run(parser.parse(source), setup(digits: 4)).losses }

test "a loss is counted where it starts, and not where it's inherited" {
  found = losses("for i in 2..5 \{\nx = sqrt(i)\nx += 1 }")
  expect found.by_line() == [(Loss { cause: :irrational, line: 2 }, 2)]
  expect (found.without_shadow(), found.operations()) == (4, 10)
}

test "a deep cancellation is seen without a shadow" {
  found = losses("x = sqrt(2)\ny = x - 1.2\ny = x - 1.41; y = x - 1.4\ny = -x + x\ny = x - 0")
  expect found.cancellations().map(each => (each.operation.line, each.digits)) == [(4, 4), (3, 3)]
}

test "a cancellation that has a shadow is left to the ranking" {
  expect losses("x = 1.414 - 1.41").cancellations().is_empty()
}
