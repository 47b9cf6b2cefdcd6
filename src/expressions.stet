// Parses expressions.
part of parser

fn Parser.expression(edit self) -> Expr {
  first = @product()
  var links = List<Link>()
  while @eat_operator([:add, :subtract]) is some(OperatorToken { operator, line }) {
    links.push(Link { binary: :plain(operator), operand: @product(), line })
  }

  ints.chain(first, links)
}

fn Parser.product(edit self) -> Expr {
  (start, earlier_calls) = (@tokens.position, @call_count)
  first = @factor()
  var links = List<Link>()
  while @eat_operator([:multiply, :divide]) is some(OperatorToken { operator, line }) {
    middle = @tokens.position - 1
    operand = @factor()

    // A routine may change an array, and so give a different value each time.
    is_square = operator == :multiply
      and @call_count == earlier_calls
      and @tokens.are_alike_around(start, middle)
    links.push(Link { binary: if is_square { :square } else { :plain(operator) }, operand, line })
  }

  ints.chain(first, links)
}

type OperatorToken { operator: Operator, line: Int }

// Reads the next token if it's the symbol of one of these, followed by `suffix`.
fn Parser.eat_operator(edit self, choices: [Operator], suffix: Str = "") -> OperatorToken? {
  token = @tokens.peek()
  symbol = try token.text.strip_suffix(suffix)
  operator = try choices.first_where(choice => choice.symbol == symbol)
  _ = @tokens.next()
  OperatorToken { operator, line: token.line }
}

fn Parser.factor(edit self) -> Expr {
  max_depth max_nesting

  start = @tokens.position
  token = @tokens.peek()
  if token.kind == :number { return @constant(is_negative: false) }
  if token.text == "(" { return @parenthesized() }
  if token.kind != :word and token.text != "-" { fail @tokens.unexpected("a value") }

  (line, callee) = (token.line, @next_callee())
  _ = @tokens.next()
  match token.text {
    // A literal's sign is rounded with it, which matters to the rules floor and ceiling.
    "-" if @tokens.peek().kind == :number => @constant(is_negative: true)
    "-" => ints.negate(@factor(), line)
    "abs" => ints.abs(@parenthesized(), line)
    "sqrt" => :sqrt(@parenthesized(), line)
    "div" => @int_division(:div, line)
    "mod" => @int_division(:mod, line)
    "floor" => {
      operand = @parenthesized()
      :from_int(
        if operand is :from_int(int, _) { int } else { :floor(@site_since(start), operand) },
        line,
      )
    }
    "len" => {
      @tokens.expect_text("(")
      array = @array_variable()
      @tokens.expect_text(")")
      :from_int(:length(array), line)
    }
    _ if callee is some(called) => @called_value(token, called)
    else => @named_value(token)
  }
}

fn Parser.named_value(edit self, name: Token) -> Expr {
  Variable { slot, kind } = @variable(name)
  match kind {
    :number => :variable(slot)
    :int | :counter => :from_int(:variable(slot), name.line)
    :array => :element(@element(slot, name.line))
  }
}

fn Parser.constant(edit self, is_negative: Bool) -> Expr {
  token = @tokens.next()
  size = notation.parse(token.text) else fail @tokens.error_at(token, "this isn't a valid number")
  number = if is_negative { arithmetic.negated(size) } else { size }
  as_int = if token.text.bytes.all(byte => byte.is_digit()) {
    number.coefficient.to_int()
  } else {
    none
  }

  :constant(Constant { id: @new_id(), number, as_int, line: token.line })
}

fn Parser.int_division(edit self, operator: IntOperator, line: Int) -> Expr {
  @tokens.expect_text("(")
  dividend = @int_expression()
  @tokens.expect_text(",")
  operand = @int_expression()
  @tokens.expect_text(")")
  :from_int(:chain(dividend, [IntLink { operator, operand, line }]), line)
}

fn Parser.int_expression(edit self) -> IntExpr {
  start = @tokens.position
  expr = @expression()
  @to_int(expr, start)
}

// Where an int is needed, a number will do if it turns out to be whole.
fn Parser.to_int(edit self, take expr: Expr, start: Size) -> IntExpr {
  ints.form_of(expr) else :from_number(@site_since(start), expr)
}

fn Parser.parenthesized(edit self) -> Expr {
  @tokens.expect_text("(")
  expr = @expression()
  @tokens.expect_text(")")
  expr
}
