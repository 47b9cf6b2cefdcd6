// Runs a program. This module passes shadows along inside their values, and can't read them.
import ./arithmetic { Operator }
import ./program { Constant, Expr, Program, Site, Slot, Statement }
import ./value { Setup, Step, Value }

// `stop` is none if the program ran to its end.
pub data Run { printed: List<Printed>, stop: Stop? }

pub data Printed { site: Site, number: Number }
pub data Stop { line: Int, message: Text }

// Values are shared, since reading a variable would otherwise copy a long fraction.
pub type Number = Frozen<Value>

type Cell = unset | number(Number)

type Machine {
  setup: Setup,
  cells: List<Cell>,
  constants: Map<Int, Number> = Map(),  // Each is converted once, and kept by its id.
  printed: List<Printed> = [],
}

pub fn run(program: Program, setup: Setup) -> Run {
  var machine = Machine { setup, cells: List.filled(program.main.slot_count, Cell.unset) }
  stop = machine.run_to_end(program.main.body)
  Run { printed: take machine.printed, stop }
}

fn Machine.run_to_end(edit self, body: [Statement]) -> Stop? {
  @execute_block(body) catch stop { return stop }
  none
}

fn Machine.execute_block(edit self, body: [Statement]) {
  for statement in body { @execute(statement) }
}

fn Machine.execute(edit self, statement: Statement) {
  match statement {
    :set_number(slot, expr) => @set(slot, :number(@evaluate(expr)))
    :print_number(site, expr) => {
      number = @evaluate(expr)
      @printed.push(Printed { site, number })
    }
  }
}

fn Machine.set(edit self, slot: Slot, take cell: Cell) { @cells[slot] = cell }

fn Machine.number_in(self, slot: Slot) -> Number {
  :number(number) = @cells[slot] else panic("the parser let an unset number be read")
  number
}

fn Machine.evaluate(edit self, expr: Expr) -> Number {
  match expr {
    :constant(constant) => @constant(constant)
    :variable(slot) => @number_in(slot)
    :negate(operand) => Frozen.of(@evaluate(operand).value.negated())
    :abs(operand) => Frozen.of(@evaluate(operand).value.abs())
    :sqrt(operand, line) => @sqrt(@evaluate(operand), line)
    :chain(first, links) => {
      var total = @evaluate(first)
      for link in links {
        total = @apply(link.operator, total, @evaluate(link.operand), link.line)
      }

      total
    }
  }
}

fn Machine.constant(edit self, constant: Constant) -> Number {
  if @constants.get(constant.id) is some(number) { return number }

  step = at_line(constant.line, () => value.convert(constant.number, @setup, constant.line))
  number = Frozen.of(take step.value)
  @constants[constant.id] = number
  number
}

fn Machine.apply(self, operator: Operator, a: Number, b: Number, line: Int) -> Number {
  Frozen.of(at_line(line, () => value.apply(operator, a.value, b.value, @setup, line)).value)
}

fn Machine.sqrt(self, operand: Number, line: Int) -> Number {
  Frozen.of(at_line(line, () => operand.value.sqrt(@setup, line)).value)
}

fn at_line(line: Int, operation: fn() -> Step fails value.Fault) -> Step {
  operation() catch fault { fail Stop { line, message: fault.message } }
}
