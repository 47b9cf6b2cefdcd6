// Turns source into a Program, or fails with a ParseError for its first mistake.
import ./arithmetic { Operator }
import ./notation
import ./program { Constant, Expr, Link, Program, Routine, Site, Slot, Statement }
import ./tokens { Token, Tokens }

part expressions

// `variables` are those that are in scope.
type Parser {
  tokens: Tokens,
  variables: Map<Text, Slot> = Map(),
  slot_count: Size = 0,
  last_id: Int = 0,
}

const reserved_words: List<Text> = ["print", "abs", "sqrt"]

pub fn parse(source: Str) -> Program {
  var parser = Parser { tokens: Tokens(source) }
  parser.program() catch TooDeep(_) {
    fail parser.tokens.error_at(parser.tokens.peek(), "this is nested too deeply")
  }
}

fn Parser.program(edit self) -> Program {
  var body = List<Statement>()
  @tokens.skip_separators()
  while @tokens.peek().kind != :end {
    @statement(edit body)
    @end_statement()
  }

  Program { main: Routine { body, slot_count: @slot_count } }
}

fn Parser.end_statement(edit self) {
  if @tokens.peek().kind is not :separator | :end { fail @tokens.unexpected("the end of the line") }
  @tokens.skip_separators()
}

// Adds the next statement to `body`.
fn Parser.statement(edit self, edit body: List<Statement>) {
  if @tokens.eat("print") {
    body.push(@printed_item())
    while @tokens.eat(",") { body.push(@printed_item()) }
  } else {
    body.push(@assignment())
  }
}

fn Parser.printed_item(edit self) -> Statement {
  start = @tokens.position
  expr = @expression()
  :print_number(@site_since(start), expr)
}

fn Parser.assignment(edit self) -> Statement {
  name = @name()
  if not @variables.has(name.text) and @tokens.eat("=") {
    expr = @expression()
    return :set_number(@declare(name), expr)
  }

  slot = @variable(name)
  operator = @assignment_operator()
  expr = @expression()
  :set_number(slot, updated(:variable(slot), operator, expr, name.line))
}

// Reads `=`, which has no operator, or a symbol such as `+=`.
fn Parser.assignment_operator(edit self) -> Operator? {
  for operator in Operator.all {
    if @tokens.eat("{operator.symbol}=") { return operator }
  }

  @tokens.expect_text("=")
  none
}

fn updated(take target: Expr, operator: Operator?, take operand: Expr, line: Int) -> Expr {
  :chain(target, [Link { operator: operator else return operand, operand, line }])
}

fn Parser.name(edit self) -> Token {
  token = @tokens.peek()
  if token.kind != :word or reserved_words.has(token.text) { fail @tokens.unexpected("a name") }
  @tokens.next()
}

fn Parser.declare(edit self, name: Token) -> Slot {
  slot = @slot_count
  @variables[name.text] = slot
  @slot_count += 1
  slot
}

fn Parser.variable(self, name: Token) -> Slot {
  @variables.get(name.text) else fail @tokens.error_at(name, "`{name.text}` isn't defined here")
}

fn Parser.new_id(edit self) -> Int {
  @last_id += 1
  @last_id
}

fn Parser.site_since(edit self, start: Size) -> Site {
  Site { id: @new_id(), line: @tokens.line_at(start), text: @tokens.text_since(start) }
}
