// A record of one basic operation, which the interpreter hands over to be examined.
import ./arithmetic { Operator }
import ./int_value { IntValue }
import ./rounding { RelativeError }
import ./value { Number }

pub data Operation { kind: Kind, result: Number, rounding_error: RelativeError, line: Int }

pub type Kind = literal | from_int(IntValue) | sqrt(Number) | binary(Operator, Number, Number)

// The operands that are numbers.
pub spec fn Operation.operands(self) -> [Number] {
  match @kind {
    :literal | :from_int(_) => []
    :sqrt(operand) => [operand]
    :binary(_, a, b) => [a, b]
  }
}

// Returns the greatest error that an operand could have come with, or none if one had lost its
// shadow and had no bounds.
pub fn Operation.incoming_error(self) -> RelativeError? {
  claim match result {
    some(worst) => (every operand in @operands() {
      operand.value.error() is some(error) and error.greatest <= worst
    }) and (worst == 0.0 or any operand in @operands() { operand.value.error()?.greatest == worst })
    none => (@kind is :from_int(int) and int.loss() is not none)
      or any operand in @operands() { operand.value.error() is none }
  }

  match @kind {
    :literal => 0.0
    :from_int(int) => if int.loss() is none { 0.0 } else { none }
    :sqrt(operand) => operand.value.error()?.greatest
    :binary(_, a, b) => max(try a.value.error()?.greatest, try b.value.error()?.greatest)
  }
}
