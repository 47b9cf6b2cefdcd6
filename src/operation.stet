// A record of one basic operation, which the interpreter hands over to be examined.
import ./arithmetic { Operator }
import ./rounding { RelativeError }
import ./value { Number }

pub data Operation { kind: Kind, result: Number, rounding_error: RelativeError, line: Int }

pub type Kind = conversion | sqrt(Number) | binary(Operator, Number, Number)

pub spec fn Operation.operands(self) -> [Number] {
  match @kind {
    :conversion => []
    :sqrt(operand) => [operand]
    :binary(_, a, b) => [a, b]
  }
}

// Returns the larger of the errors that the operands came with, or none if one had lost its shadow.
pub fn Operation.incoming_error(self) -> RelativeError? {
  claim match result {
    some(worst) => (every operand in @operands() {
      operand.value.error() is some(error) and error <= worst
    }) and (worst == 0.0 or any operand in @operands() { operand.value.error() == worst })
    none => any operand in @operands() { operand.value.error() is none }
  }

  match @kind {
    :conversion => 0.0
    :sqrt(operand) => operand.value.error()
    :binary(_, a, b) => max(try a.value.error(), try b.value.error())
  }
}
