import ./parser
import ./rounding
import ./samples { setup }

// Returns the digits that each formula needs to keep 3, out of 1 to 9, or 0 if none will do.
fn needs(source: Str, bounds: rounding.Precision? = none) -> List<Int> {
  parsed = parser.parse(source)
  var sweep = Sweep.new()
  for digits in 1..=9 {
    sweep.add(digits, machine.run(parsed, setup(digits, bounds: bounds)))
  }

  sweep.formulas.map(formula => if sweep.safe_from(formula, 3) is some(at) {
    sweep.trials[at].digits
  } else {
    0
  })
}

test "each formula gets its own answer, and ints need none" {
  expect needs("int n = 1; print n, 0.5, 2 / 3, 1000 + 2 / 3 - 1000") == [1, 3, 7]
}

test "a formula is judged by its worst value" {
  expect needs(`for i in reverse 0..2 { print 1000 * i + 2 / 3 - 1000 * i }`) == [7]
}

test "a lucky low precision doesn't count" {
  // This is exact at 1 digit, where 22 is 20, but at 2 digits it's 0.99.
  expect needs("print 1 / 22 * 22") == [3]
}

test "nothing survives a lost shadow with no bounds, a stop or a doubtful decision" {
  expect needs("print sqrt(2)") == [0]
  expect needs("print 1; x = 1 / (1.0001 - 1)") == [5]
  expect needs(`print 1; if 1 < 1.0001 {}`) == [5]
  expect needs(`print 1; if 1 < sqrt(2) {}`) == [0]
}

test "an error that's just above the bar doesn't pass it" {
  expect needs("print 1 / 3 * 3, 1 / 3 * 3 + 1e-19") == [3, 4]
}

test "an array is judged by its worst element, wherever that is" {
  bad = "1000 + 2 / 3 - 1000"
  expect needs("print [" + each("{bad}, 1, 1", "1, {bad}, 1", "1, 1, {bad}") + "]") == [7]
  expect needs("print [1, sqrt(2), 1]") == [0]
}

test "a doubtful decision counts wherever it's made" {
  doubt = each(`if 1 < 1.0001 {}`, "n = floor(0.99999)", "int n = 1.0001 - 0.0001")
  expect needs("if 1 < 2 \{}; print 1; {doubt}; if 1 < 2 \{}") == [5]
}

test "a formula that only some precisions print doesn't survive the others" {
  // The sum is only above 1 from 4 digits on.
  expect needs(`if 1 + 0.001 > 1 { print 1 } else { print 2 }`) == [4, 0]
}

test "a formula survives by the digits that its bounds guarantee, marked or not" {
  expect needs("print sqrt(2), sqrt(2) - 1.41, 1e30, sqrt(2) - sqrt(2)", bounds: 100)
    == [4, 6, 3, 0]
  expect needs("print sqrt(2)", bounds: 3) == [0]
}

test "a decision that bounds confirm is no obstacle, but one that they leave open is" {
  expect needs(`print 1; if 1.4 < sqrt(2) {}`, bounds: 100) == [3]
  expect needs(`print 1; if sqrt(2) == sqrt(2) {}`, bounds: 100) == [0]
}
