// Runs a program's statements and calls. This module passes shadows along inside their values, and
// can't read them.
import ./blame { Blame }
import ./calculator { Calculator }
import ./checkpoints { Watch }
import ./decisions { Caution, Decisions }
import ./int_value { IntValue }
import ./losses { Losses }
import ./marked_array { Array }
import ./notation
import ./program {
  Argument, ArrayExpr, Branch, Call, Condition, Element, Expr, ForLoop, IntExpr, IntOperator, Link,
  Program, Routine, Site, Slot, Statement, WhileLoop,
}
import ./value { Number, Setup }
import ./variables { Cell, Variables }

part evaluation

// `stop` is none if the program ran to its end.
pub data Run {
  printed: List<Printed>,
  blame: Blame,
  decisions: Decisions,
  losses: Losses,
  stop: Stop?,
}

// An array is printed an element at a time, each with its `index`.
pub data Printed { site: Site, item: Item, index: Int?, caution: Caution }
pub type Item = number(Number) | int(IntValue)
pub data Stop { line: Int, message: Text }

pub const default_max_passes = 1_000_000

// Each of the interpreter's recursions may go this deep, which the stack has room for.
const max_stack_depth = 2000

// How a statement ended.
type Flow = carry_on | leave_loop | leave_routine(Number?)

type Machine {
  max_passes: Size,
  routines: [Routine],
  variables: Variables,
  calculator: Calculator,
  decisions: Decisions,
  printed: List<Printed> = [],
}

// In low precision, a `while` loop may never reach its goal. One that's stuck, or that wants to go
// around more than `max_passes` times, stops the run, so that there's still a report.
pub fn run(program: Program, setup: Setup, max_passes: Size = default_max_passes) -> Run {
  var machine = Machine {
    max_passes,
    routines: program.routines,
    variables: Variables(program.main.slot_count),
    calculator: Calculator(setup),
    decisions: Decisions.new(),
  }

  stop = machine.run_to_end(program.main.body)
  Machine { printed, calculator, decisions, .. } = take machine
  Calculator { blame, losses, .. } = take calculator
  Run { printed, blame, decisions, losses, stop }
}

fn Machine.run_to_end(edit self, body: [Statement]) -> Stop? {
  _ = @execute_block(body) catch failure {
    match failure {
      Stop(stop) => return stop
      TooDeep(_) => panic("the parser let code nest too deeply")
    }
  }

  none
}

fn Machine.execute_block(edit self, body: [Statement]) -> Flow {
  max_depth max_stack_depth

  for statement in body {
    flow = @execute(statement)
    if flow is not :carry_on { return flow }
  }

  :carry_on
}

fn Machine.execute(edit self, statement: Statement) -> Flow {
  match statement {
    :set_number(slot, expr) => @variables.set(slot, :number(@evaluate(expr)))
    :set_int(slot, expr) => @variables.set(slot, :int(@evaluate_int(expr)))
    :set_array(slot, expr) => @variables.set_array(slot, @evaluate_array(expr))
    :set_element(element, expr) => @set_element(element, expr)
    :update_element(element, link) => @update_element(element, link)
    :print_number(site, expr) => @print(site, :number(@evaluate(expr)))
    :print_int(site, expr) => @print(site, :int(@evaluate_int(expr)))
    :print_array(site, expr) => for index, number in @evaluate_array(expr) {
      @print(site, :number(number), index)
    }
    :choose(branches, otherwise) => return @choose(branches, otherwise)
    :while_loop(repeating) => return @while_loop(repeating)
    :for_loop(counting) => return @for_loop(counting)
    :call(call) => _ = @call(call)
    :leave_loop => return :leave_loop
    :leave_routine(none) => return :leave_routine(none)
    :leave_routine(some(expr)) => return :leave_routine(@evaluate(expr))
  }

  :carry_on
}

fn Machine.set_element(edit self, element: Element, expr: Expr) {
  index = @evaluate_int(element.index).int
  @store(element, index, @evaluate(expr))
}

fn Machine.update_element(edit self, element: Element, link: Link) {
  index = @evaluate_int(element.index).int
  before = @element_at(element, index)
  @store(element, index, @calculator.apply(link.binary, before, @evaluate(link.operand), link.line))
}

// The index is checked last, since a call in the new value may have shortened the array.
fn Machine.store(edit self, element: Element, index: Int, take number: Number) {
  edit array = @variables.array(element.array)
  if not (0 <= index < array.items.size) { fail outside(index, array.items.size, element.line) }
  array.set(index, number)
}

fn Machine.print(edit self, site: Site, take item: Item, index: Int? = none) {
  // The new value gets the caution of this moment, and those before it keep their own.
  spec count = (old @printed).size
  claim @printed.size == count + 1 and identical(@printed[..count], old @printed)
  claim identical(@printed[count].caution, @decisions.caution())

  @printed.push(Printed { site, item, index, caution: @decisions.caution() })
}

fn Machine.choose(edit self, branches: [Branch], otherwise: [Statement]) -> Flow {
  for branch in branches {
    if @holds(branch.condition) { return @execute_block(branch.body) }
  }

  @execute_block(otherwise)
}

fn Machine.while_loop(edit self, repeating: WhileLoop) -> Flow {
  WhileLoop { condition, body, outer_slots, line } = repeating
  var passes = 0, watch = Watch(outer_slots), ending = Flow.carry_on
  while @holds(condition) {
    if passes == @max_passes {
      fail Stop { line, message: "this loop didn't end in {passes.with_noun("pass", "passes")}" }
    }

    passes += 1
    if @pass(body) is some(flow) {
      ending = flow
      break
    }

    // This comes before the test, since a call in the test may change an array.
    if watch.is_stuck_after(passes, edit @variables) {
      fail Stop { line, message: "this loop is stuck, as its rounded values repeat" }
    }
  }

  watch.drop_checkpoint(edit @variables)
  ending
}

fn Machine.for_loop(edit self, counting: ForLoop) -> Flow {
  (start, end) = (@evaluate_int(counting.start), @evaluate_int(counting.end))
  for count in start.int..end.int {
    // `start + end` may not fit in an Int.
    mirrored = Int(i128(start.int) + end.int - 1 - count)
    counter = if counting.is_reversed { end.counted_to(mirrored) } else { start.counted_to(count) }
    @variables.set(counting.counter, :int(counter))
    if @pass(counting.body) is some(flow) { return flow }
  }

  :carry_on
}

// Runs a loop's body once. If that ends the loop, it returns how the loop's own statement ends.
fn Machine.pass(edit self, body: [Statement]) -> Flow? {
  match @execute_block(body) {
    :carry_on => none
    :leave_loop => :carry_on
    :leave_routine(returned) => :leave_routine(returned)
  }
}

fn Machine.call(edit self, call: Call) -> Number? {
  routines = @routines
  routine = routines[call.routine]
  arguments = call.arguments.map(argument => @cell_for(argument))
  caller_base = @variables.enter_call(arguments, routine.slot_count)
  flow = @execute_block(routine.body) catch TooDeep(_) {
    fail Stop { line: call.line, message: "calls are nested too deeply" }
  }

  @variables.leave_call(caller_base)
  if flow is :leave_routine(returned) { returned } else { none }
}

fn Machine.cell_for(edit self, argument: Argument) -> Cell {
  match argument {
    :number(expr) => :number(@evaluate(expr))
    :int(expr) => :int(@evaluate_int(expr))
    :array(:variable(slot)) => @variables.alias_of(slot)
    :array(expr) => :array(Array(@evaluate_array(expr)))
  }
}
