// A parsed program. Its names have been resolved to slots, and its types have been checked.
import ./arithmetic { Extreme, Operator }
import ./rounding { Digits, Format, Scaled }

pub data Program { choices: Choices, main: Routine, routines: List<Routine> }

// What the source or the command line says about the arithmetic.
pub data Choices { digits: Digits? = none, rule: Round? = none }

const default_format = Format { digits: 7, rule: :half_even }

pub fn Program.format(self, overrides: Choices) -> Format {
  Format {
    digits: overrides.digits else @choices.digits else default_format.digits,
    rule: overrides.rule else @choices.rule else default_format.rule,
  }
}

// The parameters have the first slots.
pub data Routine { body: List<Statement>, slot_count: Size }

// A variable's position among those of its routine.
pub type Slot = Size

// A piece of source that a report may quote. No two have the same `id`.
pub data Site { id: Int, line: Int, text: Text }

pub type Statement =
  | set_number(Slot, Expr)
  | set_int(Slot, IntExpr)
  | set_array(Slot, ArrayExpr)
  | set_element(Element, Expr)
  | update_element(Element, Link)  // as with +=
  | print_number(Site, Expr)
  | print_int(Site, IntExpr)
  | print_array(Site, ArrayExpr)
  | choose(List<Branch>, otherwise: List<Statement>)
  | while_loop(WhileLoop)
  | for_loop(ForLoop)
  | call(Call)
  | leave_loop
  | leave_routine(Expr?)

pub data Branch { condition: Condition, body: List<Statement> }

// The variables that the test can see are all in the first `outer_slots` slots. Any others there
// ended before the loop, so it can't change them.
pub data WhileLoop { condition: Condition, body: List<Statement>, outer_slots: Size, line: Int }

// The counter takes each value from `start` up to `end`, but not `end` itself.
pub data ForLoop {
  counter: Slot,
  start: IntExpr,
  end: IntExpr,
  is_reversed: Bool,
  body: List<Statement>,
}

pub type Condition =
  | compare_numbers(Site, Expr, Relation, Expr)
  | compare_ints(IntExpr, Relation, IntExpr)
  | opposite(Condition)
  | all_of(List<Condition>)
  | any_of(List<Condition>)

// An expression whose result is a rounded number with a shadow.
pub type Expr =
  | constant(Constant)
  | variable(Slot)
  | element(Element)
  | call(Call)
  | from_int(IntExpr, line: Int)
  | negate(Expr, line: Int)
  | abs(Expr, line: Int)
  | sqrt(Expr, line: Int)
  | extreme(Extreme, Expr, Expr)
  | chain(Expr, List<Link>)  // It's worked from left to right, so a long sum isn't a deep tree.

pub data Constant { id: Int, number: Scaled, as_int: Int?, line: Int }

pub data Link { binary: Binary, operand: Expr, line: Int }

// What's done with two operands. A `square` multiplies two that are sure to have the same value.
// Both are still worked out, so that each one's operations are counted and blamed.
pub type Binary = plain(Operator) | square

pub fn Binary.operator(self) -> Operator {
  match self {
    :plain(operator) => operator
    :square => :multiply
  }
}

// An expression whose result is an int, which is never rounded.
pub type IntExpr =
  | constant(Int)
  | variable(Slot)
  | length(array: Slot)
  | floor(Site, Expr)
  | from_number(Site, Expr)
  | negate(IntExpr, line: Int)
  | abs(IntExpr, line: Int)
  | extreme(Extreme, IntExpr, IntExpr)
  | chain(IntExpr, List<IntLink>)

pub data IntLink { operator: IntOperator, operand: IntExpr, line: Int }
pub type IntOperator = add | subtract | multiply | div | mod

pub type ArrayExpr = items(List<Expr>) | zeros(IntExpr, line: Int) | variable(Slot)
pub data Element { array: Slot, index: IntExpr, line: Int }

// `routine` is a position in the program's `routines`.
pub data Call { routine: Size, arguments: List<Argument>, line: Int }
pub type Argument = number(Expr) | int(IntExpr) | array(ArrayExpr)

pub table Relation | symbol: Str | if_less: Bool | if_equal: Bool | if_greater: Bool {
  less             | "<"         | true          | false          | false
  at_most          | "<="        | true          | true           | false
  greater          | ">"         | false         | false          | true
  at_least         | ">="        | false         | true           | true
  equal            | "=="        | false         | true           | false
  unequal          | "!="        | true          | false          | true
}

// `order` has the sign of the left side minus the right.
pub fn Relation.accepts(self, order: Int) -> Bool {
  if order < 0 { @if_less } else if order == 0 { @if_equal } else { @if_greater }
}
