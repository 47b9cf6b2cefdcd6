// Parses arrays and their elements.
part of parser

// Whether what comes next is a whole array, and not a single value.
fn Parser.is_at_array(self) -> Bool {
  if @next_callee() is some(:routine(_) | :extreme(_)) { return false }

  (first, second) = (@tokens.peek().text, @tokens.peek(1).text)
  first is "[" | "zeros" or (@scope.variables.get(first)?.kind == :array and second != "[")
}

fn Parser.array_expression(edit self) -> ArrayExpr {
  line = @tokens.peek().line
  if not @is_at_array() { fail @tokens.unexpected("an array") }

  if @tokens.eat("[") {
    var items = List<Expr>()
    while not @tokens.eat("]") {
      items.push(@expression())
      if @tokens.peek().text != "]" { @tokens.expect_text(",") }
    }

    return :items(items)
  }

  if not @tokens.eat("zeros") { return :variable(@array_variable()) }

  @tokens.expect_text("(")
  size = @int_expression()
  @tokens.expect_text(")")
  :zeros(size, line)
}

fn Parser.array_variable(edit self) -> Slot {
  name = @name()
  variable = @variable(name)
  if variable.kind != :array { fail @tokens.error_at(name, "`{name.text}` isn't an array") }
  variable.slot
}

// Parses the index that follows an array's name.
fn Parser.element(edit self, array: Slot, line: Int) -> Element {
  @tokens.expect_text("[")
  index = @int_expression()
  @tokens.expect_text("]")
  Element { array, index, line }
}

// Parses what follows an array's name at the start of a statement.
fn Parser.array_assignment(edit self, array: Slot, line: Int) -> Statement {
  if @tokens.eat("=") { return :set_array(array, @array_expression()) }

  element = @element(array, line)
  if @update() is some(link) { return :update_element(element, link) }

  @tokens.expect_text("=")
  :set_element(element, @expression())
}
