import ./notation
import ./parser
import ./samples { setup }

// Returns the rounded numbers that a program prints, and then why it stopped.
fn output(source: Str, chosen: Setup = setup()) -> Text {
  outcome = run(parser.parse(source), chosen)
  var parts = outcome.printed.map(printed => notation.show(printed.number.rounded))
  if outcome.stop is some(stop) { parts.push("line {stop.line}: {stop.message}") }
  parts.join(", ")
}

test "operators have their usual precedence, and go from left to right" {
  expect output("print 1 + 2 * 3, (1 + 2) * 3, 8 - 2 - 1, 8 / 4 / 2") == "7, 9, 5, 1"
  expect output("x = -2; print -x * 3, abs(x), sqrt(x * x)") == "6, 2, 2"
}

test "each operation and each literal is rounded" {
  expect output("print 1234, 100 + 0.4 + 0.4, 100 + (0.4 + 0.4), 1 / 3 * 3")
    == "1230, 100, 101, 0.999"
}

test "a negative literal is rounded with its sign" {
  expect output("print -1.234, -(1.234)", setup(rule: :floor)) == "-1.24, -1.23"
}

test "an update works out its whole right side first" {
  expect output("x = 12; x /= 1 + 2; x -= 2 - 1; x *= 2; x += x; print x") == "12"
}

test "a fault stops the program at its operator's line, and keeps what was printed" {
  expect output("print 1\nprint (1\n/ 0)\nprint 2") == "1, line 3: division by zero"
}

test "a long sum doesn't overflow the stack" {
  expect output("print 0" + " + 1".repeat(50_000), setup(digits: 6)) == "50000"
}
