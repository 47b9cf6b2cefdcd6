// Parses the definitions of routines, and their calls.
part of parser

type Signature { position: Size, parameters: List<Kind> }
type Callee = routine(Signature) | extreme(Extreme) | undefined

// Parses what follows `fn`. A routine sees only its parameters, itself and the routines above it.
fn Parser.routine(edit self) -> Routine {
  name = @name()
  if @signatures.has(name.text) { fail @already_defined(name) }

  outer = replace(edit @scope, Scope { is_routine: true })
  var parameters = List<Kind>()
  @tokens.expect_text("(")
  while not @tokens.eat(")") {
    parameters.push(@parameter())
    if @tokens.peek().text != ")" { @tokens.expect_text(",") }
  }

  @signatures[name.text] = Signature { position: @signatures.size, parameters }
  body = @block()
  Routine { body, slot_count: replace(edit @scope, outer).slot_count }
}

// Parses `x`, `int n` or `xs[]`.
fn Parser.parameter(edit self) -> Kind {
  var kind: Kind = if @tokens.eat("int") { :int } else { :number }
  name = @name()
  if kind == :number and @tokens.eat("[") {
    @tokens.expect_text("]")
    kind = :array
  }

  _ = @declare(name, kind)
  kind
}

// Returns what's called, if the next tokens are a name and `(`. A variable of that name makes no
// difference. `min` and `max` aren't reserved, and give way to a routine of the same name.
fn Parser.next_callee(self) -> Callee? {
  if @tokens.peek(1).text != "(" { return none }

  name = @tokens.peek()
  if name.kind != :word { return none }
  if @signatures.get(name.text) is some(signature) { return :routine(signature) }
  if Extreme.from_name(name.text) is some(which) { :extreme(which) } else { :undefined }
}

// Parses the arguments that follow a callee's name, where a value is wanted.
fn Parser.called_value(edit self, name: Token, callee: Callee) -> Expr {
  :extreme(which) = callee else return :call(@routine_call(name, callee))
  [:number(first), :number(second)] =
    @arguments(name, [:number, :number]) else panic("the arguments didn't match their parameters")
  ints.extreme(which, first, second, name.line)
}

// Parses the arguments that follow a callee's name, where only a routine will do.
fn Parser.routine_call(edit self, name: Token, callee: Callee) -> Call {
  :routine(signature) =
    callee else fail @tokens.error_at(name, "no routine named `{name.text}` is defined above")

  arguments = @arguments(name, signature.parameters)
  @call_count += 1
  Call { routine: signature.position, arguments, line: name.line }
}

fn Parser.arguments(edit self, name: Token, parameters: [Kind]) -> List<Argument> {
  var arguments = List<Argument>()
  @tokens.expect_text("(")
  for kind in parameters {
    if @tokens.peek().text == ")" { break }

    arguments.push(match kind {
      :number => :number(@expression())
      :int | :counter => :int(@int_expression())
      :array => :array(@array_expression())
    })

    if @tokens.peek().text != ")" { @tokens.expect_text(",") }
  }

  count = parameters.size
  if arguments.size < count or not @tokens.eat(")") {
    fail @tokens.error_at(name, "`{name.text}` takes {count.with_noun("argument", "arguments")}")
  }

  arguments
}

fn Parser.return_statement(edit self, keyword: Token) -> Statement {
  if not @scope.is_routine {
    fail @tokens.error_at(keyword, "`return` has to be in a routine")
  }

  next = @tokens.peek()
  :leave_routine(if next.kind == :separator or next.text == "}" { none } else { @expression() })
}
