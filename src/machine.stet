// Runs a program. This module passes shadows along inside their values, and can't read them.
import ./arithmetic { Operator }
import ./blame { Blame }
import ./operation { Operation }
import ./program { Constant, Expr, Program, Site, Slot, Statement }
import ./rounding { Scaled }
import ./value { Number, Setup, Step }

// `stop` is none if the program ran to its end.
pub data Run { printed: List<Printed>, blame: Blame, stop: Stop? }

pub data Printed { site: Site, number: Number }
pub data Stop { line: Int, message: Text }

type Cell = unset | number(Number)

type Machine {
  setup: Setup,
  cells: List<Cell>,
  constants: Map<Int, Number> = Map(),  // Each is converted once, and kept by its id.
  printed: List<Printed> = [],
  blame: Blame = Blame.new(),
}

pub fn run(program: Program, setup: Setup) -> Run {
  var machine = Machine { setup, cells: List.filled(program.main.slot_count, Cell.unset) }
  stop = machine.run_to_end(program.main.body)
  Run { printed: take machine.printed, blame: take machine.blame, stop }
}

fn Machine.run_to_end(edit self, body: [Statement]) -> Stop? {
  @execute_block(body) catch stop { return stop }
  none
}

fn Machine.execute_block(edit self, body: [Statement]) {
  for statement in body { @execute(statement) }
}

fn Machine.execute(edit self, statement: Statement) {
  match statement {
    :set_number(slot, expr) => @set(slot, :number(@evaluate(expr)))
    :print_number(site, expr) => {
      number = @evaluate(expr)
      @printed.push(Printed { site, number })
    }
  }
}

fn Machine.set(edit self, slot: Slot, take cell: Cell) { @cells[slot] = cell }

fn Machine.number_in(self, slot: Slot) -> Number {
  :number(number) = @cells[slot] else panic("the parser let an unset number be read")
  number
}

fn Machine.evaluate(edit self, expr: Expr) -> Number {
  match expr {
    :constant(constant) => @constant(constant)
    :variable(slot) => @number_in(slot)
    :negate(operand) => Frozen.of(@evaluate(operand).value.negated())
    :abs(operand) => Frozen.of(@evaluate(operand).value.abs())
    :sqrt(operand, line) => @sqrt(@evaluate(operand), line)
    :chain(first, links) => {
      var total = @evaluate(first)
      for link in links {
        total = @apply(link.operator, total, @evaluate(link.operand), link.line)
      }

      total
    }
  }
}

fn Machine.constant(edit self, constant: Constant) -> Number {
  if @constants.get(constant.id) is some(number) { return number }

  number = @convert(constant.number, constant.line)
  @constants[constant.id] = number
  number
}

fn Machine.convert(edit self, number: Scaled, line: Int) -> Number {
  step = at_line(line, () => value.convert(number, @setup, line))
  @record(:conversion, step, line)
}

fn Machine.apply(
  edit self,
  operator: Operator,
  take a: Number,
  take b: Number,
  line: Int,
) -> Number {
  step = at_line(line, () => value.apply(operator, a.value, b.value, @setup, line))
  @record(:binary(operator, a, b), step, line)
}

fn Machine.sqrt(edit self, take operand: Number, line: Int) -> Number {
  step = at_line(line, () => operand.value.sqrt(@setup, line))
  @record(:sqrt(operand), step, line)
}

fn Machine.record(edit self, take kind: operation.Kind, take step: Step, line: Int) -> Number {
  Step { value: computed, rounding_error } = take step
  done = Operation { kind, result: Frozen.of(computed), rounding_error, line }
  @blame.note(done)
  done.result
}

fn at_line(line: Int, compute: fn() -> Step fails value.Fault) -> Step {
  compute() catch fault { fail Stop { line, message: fault.message } }
}
