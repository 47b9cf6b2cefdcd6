fn spelled(source: Str) -> Text { Tokens(source).tokens.map(token => token.text).join("|") }

test "numbers, words and symbols need no spaces between them" {
  expect spelled("x_1+=2.5e-3-e-1") == "x_1|+=|2.5e-3|-|e|-|1|"
  expect spelled("0..n<=1..2") == "0|..|n|<=|1|..|2|"
}

test "a line break separates statements, except inside brackets" {
  expect spelled("a # note\n(b\n[c\n]);\{\n}") == "a|\n|(|b|[|c|]|)|;|\{|\n|}|"
  expect Tokens("(a\n\nb)").peek(2).line == 3
}

test "a stray character is refused where it stands" {
  expect Tokens("a\nb × c") fails ParseError { line: 2, column: 3, .. }
}

test "source is quoted on one line" {
  var tokens = Tokens("f(a,  # first\n  b)")
  while tokens.next().kind != :end {}
  expect tokens.text_since(0) == "f(a, b)"
}
