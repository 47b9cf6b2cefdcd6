// Does each operation that rounds, and records it for the report. A fault stops the run at the
// operation's line.
import ./blame { Blame }
import ./int_value { IntValue }
import ./losses { Losses }
import ./machine { Stop }
import ./operation { Operation }
import ./program { Binary, Constant }
import ./value { Number, Setup, Step }

pub type Calculator {
  pub readonly setup: Setup,
  pub blame: Blame,
  pub losses: Losses,
  constants: Map<Int, Number> = Map(),  // Each is converted once, and kept by its id.
}

pub fn Calculator.new(take setup: Setup) -> Calculator {
  Calculator { setup, blame: Blame.new(), losses: Losses.new() }
}

pub fn Calculator.constant(edit self, constant: Constant) -> Number {
  if @constants.get(constant.id) is some(number) { return number }

  step = at_line(constant.line, () => value.convert(constant.number, @setup, constant.line))
  number = @record(:literal, step, constant.line)
  @constants[constant.id] = number
  number
}

pub fn Calculator.from_int(edit self, int: IntValue, line: Int) -> Number {
  step = at_line(line, () => value.from_int(int, @setup, line))
  @record(:from_int(int), step, line)
}

pub fn Calculator.apply(
  edit self,
  binary: Binary,
  take a: Number,
  take b: Number,
  line: Int,
) -> Number {
  step = at_line(line, () => value.apply(binary, a.value, b.value, @setup, line))
  @record(:binary(binary.operator(), a, b), step, line)
}

pub fn Calculator.sqrt(edit self, take operand: Number, line: Int) -> Number {
  step = at_line(line, () => operand.value.sqrt(@setup, line))
  @record(:sqrt(operand), step, line)
}

fn Calculator.record(edit self, take kind: operation.Kind, take step: Step, line: Int) -> Number {
  Step { value: computed, rounding_error } = take step
  done = Operation { kind, result: Frozen.of(computed), rounding_error, line }
  @blame.note(done)
  @losses.note(done, @setup.format.digits)
  done.result
}

fn at_line(line: Int, compute: fn() -> Step fails value.Fault) -> Step {
  compute() catch fault { fail Stop { line, message: fault.message } }
}
