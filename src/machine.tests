import ./fraction { Fraction }
import ./parser
import ./rounding
import ./samples { setup }
import ./shadow { Loss }

// Returns the rounded numbers that a program prints, and then why it stopped.
fn output(source: Str, chosen: Setup = setup()) -> Text {
  outcome = run(parser.parse(source), chosen, max_passes: 1000)
  var parts = outcome.printed.map(printed => match printed.item {
    :number(number) => notation.show(number.rounded)
    :int(whole) => "int {whole.int}"
  })

  if outcome.stop is some(stop) { parts.push("line {stop.line}: {stop.message}") }
  parts.join(", ")
}

test "operators have their usual precedence, and go from left to right" {
  expect output("print 1 + 2 * 3, (1 + 2) * 3, 8 - 2 - 1, 8 / 4 / 2") == "7, 9, 5, 1"
  expect output("x = -2; print -x * 3, abs(x), sqrt(x * x)") == "6, 2, 2"
}

test "each operation and each literal is rounded" {
  expect output("print 1234, 100 + 0.4 + 0.4, 100 + (0.4 + 0.4), 1 / 3 * 3")
    == "1230, 100, 101, 0.999"
}

test "a negative literal is rounded with its sign" {
  expect output("print -1.234, -(1.234)", setup(rule: :floor)) == "-1.24, -1.23"
}

test "an update works out its whole right side first" {
  expect output("x = 12; x /= 1 + 2; x -= 2 - 1; x *= 2; x += x; print x") == "12"
}

test "a fault stops the program at its operator's line, and keeps what was printed" {
  expect output("print 1\nprint (1\n/ 0)\nprint 2") == "1, line 3: division by zero"
}

test "a long sum doesn't overflow the stack" {
  expect output("print 0" + " + 1".repeat(50_000), setup(digits: 6)) == "50000"
}

test "the first branch whose condition holds is taken" {
  x = each(1..=3)
  expect output("x = {x}; " + `if x < 2 { print 1 } else if x < 3 { print 2 } else { print 3 }`)
    == "{x}"
}

test "and binds tighter than or, and each stops as soon as it knows" {
  expect output(`if 1 < 2 or 1 < 2 and 1 / 0 < 1 { print 1 }`) == "1"
  expect output(`if (1 < 2 or 1 < 2) and (1 + 1) * 2 < 1 { print 1 }`) == ""
  expect output(`if not (2 < 1 and 1 / 0 < 1) { print 1 }`) == "1"
}

test "the shadow follows the rounded path" {
  source = `x = 1 / 3 * 3; if x == 1 { y = 1 } else { x += 10 }; print x`
  outcome = run(parser.parse(source), setup())
  expect outcome.printed[0].item is :number(x) and x.value.shadow() == :exact(Fraction.whole(11))
  expect outcome.decisions.totals() == decisions.Counts { disagreed: 1 }
}

test "break leaves only the nearest loop" {
  expect output(`x = 0; while x < 2 { x += 1; while 0 < 1 { if 0 < 1 { break } }; print x }`)
    == "1, 2"
}

test "a loop that stalls is stopped, but not one that takes exactly the limit" {
  expect output(`x = 0; while x < 1000 { x += 1 }; print x`) == "1000"
  expect output(`x = 0; while x < 2000 { x += 1 }`)
    == "line 1: this loop didn't end in 1,000 passes"
}

test "ints are exact until they meet a number" {
  expect output("int n = 1234; print n + 1, 2 * 3 * -n, abs(1 - n)")
    == "int 1235, int -7404, int 1233"
  expect output("int n = 1234; print n + 1.0, n / 2, (n - 1230) / 8, n - 1230 + 0.5")
    == "1230, 615, 0.5, 4.5"
  expect output(`int n = 1234; n += 1; if n > 1234 { x = n; print x }`) == "1240"
}

test "div, mod and floor round down" {
  expect output("print div(-7, 2), mod(-7, 2), floor(-7 / 2)") == "int -4, int 1, int -4"
  expect output("print mod(-9223372036854775808, -1), floor(div(12345, 1))") == "int 0, int 12345"
}

test "a number can stand for an int only if it's whole" {
  expect output("x = 1234; int n = x; n /= 82; print n; n /= 2")
    == "int 15, line 1: 7.5 can't be made an int"
  expect output("print floor(1e19)") == "line 1: 1e19 can't be made an int"
}

test "an int never wraps" {
  overflow = each("n - 1", "-n", "abs(n)", "n * 2", "n + n", "div(n, -1)")
  expect output("int n = -9223372036854775808; print {overflow}")
    == "line 1: an int outgrew 64 bits"
  expect output("print {each("div", "mod")}(1, 0)") == "line 1: division by zero"
}

test "a for loop leaves out its end, in either direction" {
  expect output(`for i in -1..2 { print i }`) == "int -1, int 0, int 1"
  expect output(`for i in reverse -1..2 { print i }`) == "int 1, int 0, int -1"
  expect output(`for i in 2..2 { print i }; for i in reverse 3..2 { print i }`) == ""
  expect output(`for i in reverse 1..9223372036854775807 { print i; break }`)
    == "int 9223372036854775806"
}

test "a for loop counts exactly at any precision, and reads its bounds once" {
  source = `int n = 1234; for i in 0..n { n += 1 }; print n`
  expect output(source, setup(digits: 1)) == "int 2468"
}

test "arrays are built, read, updated and copied" {
  expect output("xs = [1, 2 / 3,\n]; ys = xs; ys[0] += xs[1]; print xs, ys, len(ys)")
    == "1, 0.667, 1.67, 0.667, int 2"
  expect output("xs = []; print xs, len(xs); xs = zeros(2); print xs") == "int 0, 0, 0"
}

test "an index is exact at any precision" {
  source = "xs = zeros(1234); xs[len(xs) - 1] = 7; print xs[1233], xs[1000 + 232]"
  expect output(source, setup(digits: 1)) == "7, 0"
}

test "a bad index or length stops the program" {
  index = each(-1, 2)
  use = each("print xs[{index}]", "xs[{index}] = 1", "xs[{index}] += 1")
  expect output("xs = [1, 2]; {use}") == "line 1: index {index} is outside an array of length 2"
  expect output("xs = zeros({each(-1, 100_000_001)})").starts_with("line 1: zeros takes a length")
}

test "a routine has its own variables, and can call itself" {
  source = `fn factorial(int n) { x = n; if n == 0 { return 1 }; return factorial(n - 1) * x }`
  expect output(source + "; x = 2; print factorial(5), factorial(factorial(x)), x") == "120, 2, 2"
}

test "return leaves every loop" {
  source = `fn find(x) { while 0 < 1 { for i in 0..9 { if i * i > x { return i } } } }`
  expect output(source + "; for i in 0..2 \{ print find(i * 10) }") == "1, 4"
}

test "a routine changes its caller's array, but not its numbers" {
  source = """
    fn bump(xs[], x) \{ x += 1; xs[0] += x; return }
    fn twice(x, xs[]) \{ bump(xs, x); bump(xs, x); bump([5], x) }
    fn renew(xs[]) \{ xs = [7, 8] }
    x = 1; ys = [10]; twice(x, ys); print x, ys; renew(ys); print ys
    """
  expect output(source) == "1, 14, 7, 8"
}

test "an array that shrinks during an assignment is noticed" {
  source = `fn clear(xs[]) { xs = []; return 1 }; xs = [1]; xs[0] += clear(xs)`
  expect output(source) == "line 1: index 0 is outside an array of length 0"
}

test "using the value of a call that has none stops the program" {
  expect output(`fn f() {}; f(); print 1; print f()`) == "1, line 1: this call returned no value"
}

test "min and max give one of their rounded operands, by any rule" {
  source = "a = 2 / 3; b = -a / 7; print a, b, max(a, b), max(b, a), min(a, b), min(b, a)"
  numbers = output(source, setup(rule: each(Round.all))).split_text(", ").list()
  (a, b) = (numbers[0], numbers[1])
  expect numbers == [a, b, a, a, b, b]
}

test "min and max work out both operands, from left to right" {
  source =
    `fn shown(x) { print x; return x }; print min(shown(1), shown(2)), max(shown(4), shown(3))`
  expect output(source) == "1, 2, 1, 4, 3, 4"
  expect output("print max(1, 0 / 0)") == "line 1: division by zero"
}

test "on a tie, min and max give the first operand" {
  // These have the same bounds, so only the line of the loss tells them apart.
  source = "a = sqrt(2)\nb = sqrt(2)\nprint {each("min", "max")}(b, a)"
  outcome = run(parser.parse(source), setup(bounds: each(none, 9)))
  expect outcome.printed[0].item is :number(x) and x.value.shadow().loss()?.line == 2
}

test "min and max are ints just where a sum would be" {
  expect output("int n = 1234; print max(n, 2), min(-2 * 3, n), max(1, 1235) - n, min(n, n + 1)")
    == "int 1234, int -6, int 1, int 1234"
  expect output("int n = 1234; print max(n, 2.0), min(n, 2468 / 2), max(1, 1234)")
    == "1230, 1230, 1230"
  expect output("int n = max(1, 1234); print n; n = min(n, 0.5)")
    == "int 1234, line 1: 0.5 can't be made an int"
}

test "min and max of ints work from left to right, and never overflow" {
  source = `fn shown(x) { print x; return x }; print max(floor(shown(1)), floor(shown(2)))`
  expect output(source) == "1, 2, int 2"
  expect output("int n = -9223372036854775808; print min(9223372036854775807, n), max(n, 1)")
    == "int -9223372036854775808, int 1"
}

test "a variable of any kind may be called min or max" {
  expect output("min = 4; int max = 7; min = min(min, 2); print min, max(max, 0.5)") == "2, 7"
  expect output("max = [1, 5]; y = max(max[0], max[1]); print max(y, 2), max") == "5, 1, 5"
}

test "a routine called min or max takes the calls within it and below it" {
  source = """
    fn above() \{ return max(1, 2) }
    fn max(a, b) \{ if a > 0 \{ return max(a - 1, b) + 10 }; return b }
    print above(), max(1, 2), min(1, 2)
    """
  expect output(source) == "2, 12, 1"
}

test "endless recursion stops the program, however it's wrapped" {
  body = each(
    "f()",
    "return " + "1 + (".repeat(90) + "f()" + ")".repeat(90),
    "return " + "1 + floor(".repeat(90) + "f()" + ")".repeat(90),
    "return " + "max(1, ".repeat(90) + "f()" + ")".repeat(90),
    "while 0 < 1 \{".repeat(90) + "if " + "not ".repeat(90) + "f() < 1 \{" + "}".repeat(91),
  )
  expect output("fn f() \{ {body} }; f()") == "line 1: calls are nested too deeply"
}

// This uses every part of the language, and at 3 digits several of its decisions go astray.
const tour = """
  fn fill ( xs [ ] , int n , x ) \{ for i in reverse 0 .. n \{ xs [ i ] += x / ( i + 1 ) } ; return x }
  ys = zeros ( 4 ) ; third = 1 / 3 ; one = fill ( ys , len ( ys ) , third * 3 ) ; int k = 0
  while not ( one >= 2 and k != 0 ) or k < 2 \{ k += 1 ; one += third ; if k > 8 \{ break } }
  if third * 3 == 1 \{ print [ 1 , -2.5 ] } else if - one < 0 \{ print ys } else \{ print 0 }
  print ys [ floor ( third * 9 ) ] , mod ( k , 3 ) , div ( k , 2 ) , sqrt ( abs ( one ) )
  print 1 / ( third * 3 - 1 ) , ys [ 3.0001 ]
  """

// Returns the tour with one of its words replaced by another.
fn altered_tour(target: Int, replacement: Int) -> Text {
  var words = tour.split(' ').map(word => "{word}")
  words[target % words.size] = words[replacement % words.size]
  words.join(" ")
}

test "the tour runs to its end" {
  expect output(tour) == "0.999, 0.5, 0.333, 0.25, 0.25, int 1, int 2, 1.52, -1000, 0.25"
}

test "no small change to the tour crashes, or lets a shadow matter" (
  target: u16,
  replacement: u16,
  rule: Round,
) {
  source = altered_tour(target, replacement)
  _ = parser.parse(source) catch _ { return }

  without_shadows = output(source, setup(rule: rule, limit: 0))
  for limit in [2, 100] {
    for digits in [0, 1, 30] {
      chosen = setup(rule: rule, limit: limit, bounds: rounding.Precision.of(digits))
      expect output(source, chosen) == without_shadows
    }
  }
}

test "a long run takes the same path, however many of its shadows are lost" {
  source = `x = 0; while x < 900 { for i in 0..8 { y = x / 7 + 0.1 }; x += 1 }; print x`
  expect output(source, setup(limit: each(0, 2, 100))) == "900"
}

// Each way that the language has to compute one value from another, which stands for the `?`.
table Route    | code: Str {
  sum          | "(? + 1)"
  difference   | "(1 - ?)"
  product      | "(0 * ?)"
  quotient     | "(? / 2)"
  negation     | "-(?)"
  root         | "sqrt(abs(0 * ?))"
  passed_over  | "max(1e5, min(0.5, ?))"
  unchosen_int | "max(100000, min(1, floor(?)))"
  floor        | "floor(?)"
  dividend     | "div(floor(?), 2)"
  divisor      | "mod(7, 1 + abs(floor(?)))"
  element      | "first([?])"
  int_variable | "doubled(floor(?) * 1.0)"
  counter      | "counted_from(floor(?))"
  count_down   | "counted_down_from(floor(?))"
}

const route_routines = """
  fn first(xs[]) \{ ys = xs; return ys[0] }
  fn doubled(int n) \{ int m = n; m += n; return m }
  fn counted_from(int n) \{ for i in n..1000000 \{ return i } }
  fn counted_down_from(int n) \{ for i in reverse -1000000..n \{ return i } }
  """

type Routes = List<Route> where it.size <= 10

test "by any route, a value has a shadow just if the one that it came from did" (routes: Routes) {
  var code = "x"
  for route in routes { code = route.code.replace("?", code) }
  parsed = parser.parse("x = 2.00000000001\n{route_routines}\nprint 1.0 * {code}")

  expect run(parsed, setup(limit: 10)).printed[0].item is :number(without)
    and without.value.shadow() == :unknown(Loss { cause: :too_large, line: 1 })
  expect run(parsed, setup(limit: 100)).printed[0].item is :number(kept)
    and kept.value.shadow() is :exact(_)
}

// Each way to wrap an expression, which stands for the `?`, without calling a routine.
table Wrapper | code: Str {
  negation    | "-?"
  brackets    | "( ? )"
  difference  | "( ? - r )"
  product     | "( ? * 3 )"
  quotient    | "( ? / 3 )"
  smaller     | "min ( ? , 1 )"
  indexed     | "( xs [ floor ( 0.5 + 0 * ? ) ] + ? )"
}

type Wrappers = List<Wrapper> where it.size <= 4

// Returns the bounds of a value that's made from `r`, whose own are on both sides of 0.
fn bounds_of(code: Str) -> (Text, Text) {
  source = "x = sqrt(2); r = x * x - 2; xs = [r]; fn same(a) \{ return a }\n{code}"
  :number(printed) =
    run(parser.parse(source), setup(bounds: 9)).printed[0].item else panic("an int was printed")
  :bounded(_, kept) = printed.value.shadow() else panic("there were no bounds")
  (notation.show(kept.low), notation.show(kept.high))
}

test "a product of sides that are written alike starts at 0, and no other product changes" (
  wrappers: Wrappers,
) {
  var side = "r"
  for wrapper in wrappers { side = wrapper.code.replace("?", side) }
  (low, high) = bounds_of("a = {side}; b = a; print a * b")
  expect low.starts_with("-")

  expect bounds_of("print {side} * {side.replace(" ", "")}") == ("0", high)
  expect bounds_of("print 0 + ({side} # A note.\n* {side} * 1)") == ("0", high)
  for other in [
    "print 1 * {side} * {side}",
    "print ({side}) * {side}",
    "print same({side}) * same({side})",
    "print (0 + same({side})) * (0 + same({side}))",
    "fn max(a, b) \{ return a }; print max({side}, -1) * max({side}, -1)",
    "a = {side}; a *= a; print a",
    "xs[0] = {side}; xs[0] *= xs[0]; print xs[0]",
  ] {
    expect bounds_of(other) == (low, high)
  }
}

// Each place where a number can stand, as the `?` does.
const places: List<Text> = [
  "print ?",
  "print 1, ?, 2",
  "print ? + 1, 1 * ?, -?, (?), abs(?), sqrt(?), floor(?), div(?, ?), mod(7, ?), min(?, ?)",
  "y = ?; print y",
  "y = ? * 3; y += ?; y = ?; print y",
  "int n = ?; n += ?; print n",
  "ys = [?, ?, 1]; ys[?] = ?; ys[?] /= ?; print ys, ys[?], [?], zeros(?)",
  "if ? == ? and (? < 3) \{ print 1 }; while ? < 1 \{}",
  "for i in ?..? + 1 \{ print i }",
  "fn g(x, int n, ys[]) \{ print x, n }; g(?, ?, [?])",
  "fn g() \{ DECLARATION; y = ?; print ?; return ? }; print g()",
]

test "a variable with a routine's name changes no call, wherever it stands" {
  (place, call) = (each(places), each("f([1, 2])", "f(zeros(2))", "f([f([0]), (1)])"))
  declaration = each("f = [5]", "f = 5", "int f = 5")
  source = "fn f(xs[]) \{ return len(xs) }; DECLARATION; " + place.replace("?", call)
  expect output(source.replace("DECLARATION", declaration))
    == output(source.replace("DECLARATION", "other = 5"))
}
