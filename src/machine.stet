// Runs a program. This module passes shadows along inside their values, and can't read them.
import ./arithmetic { Operator }
import ./blame { Blame }
import ./decisions { Decisions }
import ./operation { Operation }
import ./program { Branch, Condition, Constant, Expr, Program, Site, Slot, Statement }
import ./rounding { Scaled }
import ./value { Number, Setup, Step }

// `stop` is none if the program ran to its end.
pub data Run { printed: List<Printed>, blame: Blame, decisions: Decisions, stop: Stop? }

pub data Printed { site: Site, number: Number }
pub data Stop { line: Int, message: Text }

pub const default_max_passes = 1_000_000

type Cell = unset | number(Number)

// How a statement ended.
type Flow = carry_on | leave_loop

type Machine {
  setup: Setup,
  max_passes: Size,
  cells: List<Cell>,
  constants: Map<Int, Number> = Map(),  // Each is converted once, and kept by its id.
  printed: List<Printed> = [],
  blame: Blame = Blame.new(),
  decisions: Decisions = Decisions.new(),
}

// In low precision, a `while` loop may never reach its goal. One that wants to go around more than
// `max_passes` times stops the run, so that there's still a report.
pub fn run(program: Program, setup: Setup, max_passes: Size = default_max_passes) -> Run {
  var machine = Machine {
    setup,
    max_passes,
    cells: List.filled(program.main.slot_count, Cell.unset),
  }

  stop = machine.run_to_end(program.main.body)
  Machine { printed, blame, decisions, .. } = take machine
  Run { printed, blame, decisions, stop }
}

fn Machine.run_to_end(edit self, body: [Statement]) -> Stop? {
  _ = @execute_block(body) catch stop { return stop }
  none
}

fn Machine.execute_block(edit self, body: [Statement]) -> Flow {
  for statement in body {
    flow = @execute(statement)
    if flow is not :carry_on { return flow }
  }

  :carry_on
}

fn Machine.execute(edit self, statement: Statement) -> Flow {
  match statement {
    :set_number(slot, expr) => @set(slot, :number(@evaluate(expr)))
    :print_number(site, expr) => {
      number = @evaluate(expr)
      @printed.push(Printed { site, number })
    }
    :choose(branches, otherwise) => return @choose(branches, otherwise)
    :while_loop(branch, line) => return @while_loop(branch, line)
    :leave_loop => return :leave_loop
  }

  :carry_on
}

fn Machine.choose(edit self, branches: [Branch], otherwise: [Statement]) -> Flow {
  for branch in branches {
    if @holds(branch.condition) { return @execute_block(branch.body) }
  }

  @execute_block(otherwise)
}

fn Machine.while_loop(edit self, branch: Branch, line: Int) -> Flow {
  var passes = 0
  while @holds(branch.condition) {
    if passes == @max_passes {
      fail Stop { line, message: "this loop didn't end in {passes.with_noun("pass", "passes")}" }
    }

    passes += 1
    if @execute_block(branch.body) is :leave_loop { break }
  }

  :carry_on
}

fn Machine.holds(edit self, condition: Condition) -> Bool {
  match condition {
    :compare_numbers(site, left, relation, right) => {
      (a, b) = (@evaluate(left), @evaluate(right))
      @decisions.compare(site, a, relation, b)
    }
    :opposite(inner) => not @holds(inner)
    :all_of(parts) => parts.all(part => @holds(part))
    :any_of(choices) => choices.any(choice => @holds(choice))
  }
}

fn Machine.set(edit self, slot: Slot, take cell: Cell) { @cells[slot] = cell }

fn Machine.number_in(self, slot: Slot) -> Number {
  :number(number) = @cells[slot] else panic("the parser let an unset number be read")
  number
}

fn Machine.evaluate(edit self, expr: Expr) -> Number {
  match expr {
    :constant(constant) => @constant(constant)
    :variable(slot) => @number_in(slot)
    :negate(operand) => Frozen.of(@evaluate(operand).value.negated())
    :abs(operand) => Frozen.of(@evaluate(operand).value.abs())
    :sqrt(operand, line) => @sqrt(@evaluate(operand), line)
    :chain(first, links) => {
      var total = @evaluate(first)
      for link in links {
        total = @apply(link.operator, total, @evaluate(link.operand), link.line)
      }

      total
    }
  }
}

fn Machine.constant(edit self, constant: Constant) -> Number {
  if @constants.get(constant.id) is some(number) { return number }

  number = @convert(constant.number, constant.line)
  @constants[constant.id] = number
  number
}

fn Machine.convert(edit self, number: Scaled, line: Int) -> Number {
  step = at_line(line, () => value.convert(number, @setup, line))
  @record(:conversion, step, line)
}

fn Machine.apply(
  edit self,
  operator: Operator,
  take a: Number,
  take b: Number,
  line: Int,
) -> Number {
  step = at_line(line, () => value.apply(operator, a.value, b.value, @setup, line))
  @record(:binary(operator, a, b), step, line)
}

fn Machine.sqrt(edit self, take operand: Number, line: Int) -> Number {
  step = at_line(line, () => operand.value.sqrt(@setup, line))
  @record(:sqrt(operand), step, line)
}

fn Machine.record(edit self, take kind: operation.Kind, take step: Step, line: Int) -> Number {
  Step { value: computed, rounding_error } = take step
  done = Operation { kind, result: Frozen.of(computed), rounding_error, line }
  @blame.note(done)
  done.result
}

fn at_line(line: Int, compute: fn() -> Step fails value.Fault) -> Step {
  compute() catch fault { fail Stop { line, message: fault.message } }
}
