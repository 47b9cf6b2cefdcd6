// Parses expressions.
part of parser

fn Parser.expression(edit self) -> Expr {
  first = @product()
  var links = List<Link>()
  while @eat_operator([:add, :subtract]) is some((operator, line)) {
    links.push(Link { operator, operand: @product(), line })
  }

  if links.is_empty() { first } else { :chain(first, links) }
}

fn Parser.product(edit self) -> Expr {
  first = @factor()
  var links = List<Link>()
  while @eat_operator([:multiply, :divide]) is some((operator, line)) {
    links.push(Link { operator, operand: @factor(), line })
  }

  if links.is_empty() { first } else { :chain(first, links) }
}

// Returns the operator with its line.
fn Parser.eat_operator(edit self, choices: [Operator]) -> (Operator, Int)? {
  line = @tokens.peek().line
  for operator in choices {
    if @tokens.eat(operator.symbol) { return (operator, line) }
  }

  none
}

fn Parser.factor(edit self) -> Expr {
  max_depth max_nesting

  // A literal's sign is rounded with it, which matters to the rules floor and ceiling.
  if @tokens.eat("-") {
    return if @tokens.peek().kind == :number {
      @constant(is_negative: true)
    } else {
      :negate(@factor())
    }
  }

  token = @tokens.peek()
  if token.kind == :number { return @constant(is_negative: false) }
  if token.text == "(" { return @parenthesized() }
  if @tokens.eat("abs") { return :abs(@parenthesized()) }
  if @tokens.eat("sqrt") { return :sqrt(@parenthesized(), token.line) }
  if token.kind != :word { fail @tokens.unexpected("a value") }

  name = @name()
  :variable(@variable(name))
}

fn Parser.constant(edit self, is_negative: Bool) -> Expr {
  token = @tokens.next()
  size = notation.parse(token.text) else fail @tokens.error_at(token, "this isn't a valid number")
  number = if is_negative { arithmetic.negated(size) } else { size }
  :constant(Constant { id: @new_id(), number, line: token.line })
}

fn Parser.parenthesized(edit self) -> Expr {
  @tokens.expect_text("(")
  expr = @expression()
  @tokens.expect_text(")")
  expr
}
