fn mistake(source: Str) -> Text {
  _ = parse(source) catch e { return "{e.line}:{e.column}: {e.message}" }
  "none"
}

test "a printed expression is quoted, with its line" {
  statements = parse("x = 1\n\nprint x, (x +\n  2) * x").main.body
  expect statements[2] is :print_number(Site { line: 3, text: "(x + 2) * x", .. }, _)
}

test "a mistake is reported where it stands" {
  expect mistake("") == "none"
  expect mistake("x = 1 +\n2") == "1:8: expected a value, but found the end of the line"
  expect mistake("x = (1") == "1:7: expected `)`, but found the end of the program"
  expect mistake("x = 1 2") == "1:7: expected the end of the line, but found `2`"
  expect mistake("x = 2x") == "1:5: this isn't a valid number"
  expect mistake("sqrt = 1") == "1:1: expected a name, but found `sqrt`"
}

test "a variable has to be set before it's read" {
  expect mistake("x = x") == "1:5: `x` isn't defined here"
  expect mistake("x += 1") == "1:1: `x` isn't defined here"
}

test "a name can't be declared twice" {
  expect mistake("x = 1; int x = 2") == "1:12: `x` is already defined"
}

test "deep nesting is refused" {
  expect mistake("x = " + each("(", "-").repeat(5000)) == "1:105: this is nested too deeply"
}

test "a variable ends with its block" {
  expect mistake("if 1 < 2 \{ x = 1 }; print x") == "1:27: `x` isn't defined here"
}

test "mistakes in conditions and blocks" {
  expect mistake("if (1) \{}") == "1:8: expected a comparison, such as `<` or `==`, but found `\{`"
  expect mistake("if 1 < 2 < 3 \{}") == "1:10: expected `\{`, but found `<`"
  expect mistake("while 1 < 2 \{\n") == "2:1: expected `}`, but found the end of the program"
  expect mistake("while 1 < 2 \{}; break") == "1:17: `break` has to be in a loop"
  expect mistake(each("if 1 < 2 \{".repeat(500), "if " + "not ".repeat(500)))
    .ends_with("too deeply")
}

test "a counter belongs to its loop" {
  expect mistake(`for i in 0..3 { i += 1 }`) == "1:17: a `for` loop's counter can't be changed"
  expect mistake(`for i in 0..3 {}; print i`) == "1:25: `i` isn't defined here"
  expect mistake(`for i in 0..i {}`) == "1:13: `i` isn't defined here"
}

test "arrays and numbers can't be mixed up" {
  expect mistake("xs = [1]; print 1 + xs") == "1:23: expected `[`, but found the end of the program"
  expect mistake("xs = [1]; xs = 2") == "1:16: expected an array, but found `2`"
  expect mistake("x = 1; x = [2]") == "1:12: expected a value, but found `[`"
  expect mistake("x = 1; print len(x)") == "1:18: `x` isn't an array"
}

test "mistakes in routines and calls" {
  expect mistake(`fn f(x) {}; ` + each("f()", "f(1, 2)")) == "1:13: `f` takes 1 argument"
  expect mistake(`f(); fn f() {}`) == "1:1: no routine named `f` is defined above"
  expect mistake("max(1, 2)") == "1:1: no routine named `max` is defined above"
  expect mistake("xs = [1]; print 1 + xs(0)") == "1:21: no routine named `xs` is defined above"
  expect mistake("xs = [1]; print xs(0)") == "1:19: expected the end of the line, but found `(`"
  expect mistake(`fn f(xs[]) {}; f(1)`) == "1:18: expected an array, but found `1`"
  expect mistake(`fn f() {}; fn f() {}`) == "1:15: `f` is already defined"
  expect mistake(`fn f(x, x) {}`) == "1:9: `x` is already defined"
  expect mistake(`x = 1; fn f() { print x }`) == "1:23: `x` isn't defined here"
  expect mistake("return 1") == "1:1: `return` has to be in a routine"
}

test "min and max take two operands, and no whole array" {
  name = each("min", "max")
  for operands in ["", "1", "1,", "1, 2, 3"] {
    expect mistake("print {name}({operands})") == "1:7: `{name}` takes 2 arguments"
  }

  expect mistake("xs = [1]; print {name}(xs, 1)") == "1:23: expected `[`, but found `,`"
  expect mistake("xs = [1]; print {name}(1, xs)") == "1:26: expected `[`, but found `)`"
  expect mistake("print {name}([1], 1)") == "1:11: expected a value, but found `[`"
  expect mistake("print " + "{name}(1, ".repeat(5000)).ends_with("too deeply")
}

test "a program can choose its digits and its rule" {
  expect parse("# note\nrounding up\ndigits 3\ndigits = 4").choices
    == Choices { digits: 3, rule: :up }
  expect mistake("digits 0") == "1:8: expected a count from 1 to 100, but found `0`"
  expect mistake("rounding near").starts_with("1:10: expected one of up, down, ceiling")
  expect mistake(each("digits 3", "x = 1") + "\ndigits 4")
    == "2:1: `digits` can be chosen only once, at the top"
}
