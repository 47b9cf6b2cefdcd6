// Turns source into a Program, or fails with a ParseError for its first mistake.
import scan
import ./arithmetic { Extreme, Operator }
import ./ints
import ./notation
import ./program {
  Argument, ArrayExpr, Branch, Call, Choices, Condition, Constant, Element, Expr, ForLoop, IntExpr,
  IntLink, IntOperator, Link, Program, Relation, Routine, Site, Slot, Statement, WhileLoop,
}
import ./rounding { Digits }
import ./tokens { Token, Tokens }

part arrays, conditions, expressions, routines

type Parser {
  tokens: Tokens,
  signatures: Map<Text, Signature> = Map(),
  scope: Scope = Scope { is_routine: false },
  last_id: Int = 0,
  call_count: Int = 0,  // of the program's own routines
}

// What's known inside one routine, or at the top level.
type Scope {
  is_routine: Bool,
  variables: Map<Text, Variable> = Map(),
  slot_count: Size = 0,
  open_loops: Size = 0,
}

type Variable { slot: Slot, kind: Kind }
type Kind = number | int | counter | array

const reserved_words = "abs and break div else floor fn for if in int len mod not or print return reverse sqrt while zeros"

// This keeps the parser and the interpreter within the stack.
const max_nesting = 100

pub fn parse(source: Str) -> Program {
  var parser = Parser { tokens: Tokens(source) }
  parser.program() catch TooDeep(_) {
    fail parser.tokens.error_at(parser.tokens.peek(), "this is nested too deeply")
  }
}

fn Parser.program(edit self) -> Program {
  var body = List<Statement>(), routines = List<Routine>()
  @tokens.skip_separators()
  choices = @choices()
  while @tokens.peek().kind != :end {
    if @tokens.eat("fn") { routines.push(@routine()) } else { @statement(edit body) }
    @end_statement()
  }

  Program { choices, main: Routine { body, slot_count: @scope.slot_count }, routines }
}

// Parses the lines `digits N` and `rounding RULE`. These words can also be names, as in
// `digits = 3`.
fn Parser.choices(edit self) -> Choices {
  var choices = Choices {}
  loop {
    setting = @tokens.peek(1)
    if setting.kind is not :word | :number { return choices }

    if choices.digits is none and @tokens.eat("digits") {
      choices.digits =
        parse_digits(setting.text) else fail @tokens.unexpected("a count from 1 to 100")
    } else if choices.rule is none and @tokens.eat("rounding") {
      choices.rule = Round.from_name(setting.text)
        else fail @tokens.unexpected("one of {Round.all.map(rule => "{rule}").join(", ")}")
    } else {
      return choices
    }

    _ = @tokens.next()
    @end_statement()
  }
}

fn parse_digits(text: Str) -> Digits? { Digits.of(try text.to_int()) }

// The variables that a block introduces end with it, so none can be read before it's set.
fn Parser.block(edit self) -> List<Statement> {
  max_depth max_nesting

  first_slot = @scope.slot_count
  var body = List<Statement>()
  @tokens.expect_text("\{")
  @tokens.skip_separators()
  while not @tokens.eat("}") {
    if @tokens.peek().kind == :end { fail @tokens.unexpected("`}`") }
    @statement(edit body)
    if @tokens.peek().text != "}" { @end_statement() }
  }

  @scope.variables.retain((_, variable) => variable.slot < first_slot)
  body
}

fn Parser.end_statement(edit self) {
  if @tokens.peek().kind is not :separator | :end { fail @tokens.unexpected("the end of the line") }
  @tokens.skip_separators()
}

// Adds the next statement to `body`.
fn Parser.statement(edit self, edit body: List<Statement>) {
  first = @tokens.peek()
  if @tokens.eat("print") {
    body.push(@printed_item())
    while @tokens.eat(",") { body.push(@printed_item()) }
  } else if @tokens.eat("int") {
    body.push(@int_declaration())
  } else if @tokens.eat("if") {
    body.push(@choice())
  } else if @tokens.eat("while") {
    body.push(@while_loop(first.line))
  } else if @tokens.eat("for") {
    body.push(@for_loop())
  } else if @tokens.eat("break") {
    if @scope.open_loops == 0 { fail @tokens.error_at(first, "`break` has to be in a loop") }
    body.push(:leave_loop)
  } else if @tokens.eat("return") {
    body.push(@return_statement(first))
  } else if @next_callee() is some(callee) {
    name = @name()
    body.push(:call(@routine_call(name, callee)))
  } else if first.text is "digits" | "rounding" and @tokens.peek(1).kind is :word | :number {
    fail @tokens.error_at(first, "`{first.text}` can be chosen only once, at the top")
  } else {
    body.push(@assignment())
  }
}

fn Parser.choice(edit self) -> Statement {
  var branches = List<Branch>()
  loop {
    condition = @condition()
    branches.push(Branch { condition, body: @block() })
    if not @tokens.eat("else") { return :choose(branches, []) }
    if not @tokens.eat("if") { return :choose(branches, @block()) }
  }
}

fn Parser.while_loop(edit self, line: Int) -> Statement {
  (condition, outer_slots) = (@condition(), @scope.slot_count)
  :while_loop(WhileLoop { condition, body: @loop_body(), outer_slots, line })
}

fn Parser.for_loop(edit self) -> Statement {
  name = @name()
  @tokens.expect_text("in")
  is_reversed = @tokens.eat("reverse")
  start = @int_expression()
  @tokens.expect_text("..")
  end = @int_expression()

  counter = @declare(name, :counter)
  body = @loop_body()
  _ = @scope.variables.swap_remove(name.text)
  :for_loop(ForLoop { counter, start, end, is_reversed, body })
}

fn Parser.loop_body(edit self) -> List<Statement> {
  @scope.open_loops += 1
  body = @block()
  @scope.open_loops -= 1
  body
}

fn Parser.printed_item(edit self) -> Statement {
  start = @tokens.position
  if @is_at_array() {
    array = @array_expression()
    return :print_array(@site_since(start), array)
  }

  expr = @expression()
  site = @site_since(start)
  if expr is :from_int(int, _) { :print_int(site, int) } else { :print_number(site, expr) }
}

fn Parser.int_declaration(edit self) -> Statement {
  name = @name()
  @tokens.expect_text("=")
  int = @int_expression()
  :set_int(@declare(name, :int), int)
}

fn Parser.assignment(edit self) -> Statement {
  start = @tokens.position
  name = @name()
  if not @scope.variables.has(name.text) and @tokens.eat("=") { return @first_assignment(name) }

  Variable { slot, kind } = @variable(name)
  match kind {
    :number => :set_number(slot, @new_value(:variable(slot)))
    :int => {
      expr = @new_value(:from_int(:variable(slot), name.line))
      :set_int(slot, @to_int(expr, start))
    }
    :counter => fail @tokens.error_at(name, "a `for` loop's counter can't be changed")
    :array => @array_assignment(slot, name.line)
  }
}

fn Parser.first_assignment(edit self, name: Token) -> Statement {
  if @is_at_array() {
    array = @array_expression()
    return :set_array(@declare(name, :array), array)
  }

  expr = @expression()
  :set_number(@declare(name, :number), expr)
}

// Parses `= x` or an update such as `+= x`, and returns what it makes of `current`.
fn Parser.new_value(edit self, take current: Expr) -> Expr {
  if @update() is some(link) { return ints.chain(current, [link]) }

  @tokens.expect_text("=")
  @expression()
}

// Parses an update such as `+= x`, if one comes next.
fn Parser.update(edit self) -> Link? {
  OperatorToken { operator, line } = try @eat_operator(Operator.all, suffix: "=")
  Link { binary: :plain(operator), operand: @expression(), line }
}

fn Parser.name(edit self) -> Token {
  token = @tokens.peek()
  if token.kind != :word or reserved_words.words().has(token.text) {
    fail @tokens.unexpected("a name")
  }

  @tokens.next()
}

fn Parser.declare(edit self, name: Token, kind: Kind) -> Slot {
  if @scope.variables.has(name.text) { fail @already_defined(name) }

  slot = @scope.slot_count
  @scope.variables[name.text] = Variable { slot, kind }
  @scope.slot_count += 1
  slot
}

fn Parser.already_defined(self, name: Token) -> scan.ParseError {
  @tokens.error_at(name, "`{name.text}` is already defined")
}

fn Parser.variable(self, name: Token) -> Variable {
  @scope.variables.get(name.text)
    else fail @tokens.error_at(name, "`{name.text}` isn't defined here")
}

fn Parser.new_id(edit self) -> Int {
  @last_id += 1
  @last_id
}

fn Parser.site_since(edit self, start: Size) -> Site {
  Site { id: @new_id(), line: @tokens.line_at(start), text: @tokens.text_since(start) }
}
