// A record of one basic operation, which the interpreter hands over to be examined.
import ./arithmetic { Operator }
import ./value { Number }

pub data Operation { kind: Kind, result: Number, rounding_error: F64, line: Int }

pub type Kind = conversion | sqrt(Number) | binary(Operator, Number, Number)

// Returns the larger of the errors that the operands came with, or none if one had lost its shadow.
pub fn Operation.incoming_error(self) -> F64? {
  match @kind {
    :conversion => 0.0
    :sqrt(operand) => operand.value.error()
    :binary(_, a, b) => max(try a.value.error(), try b.value.error())
  }
}
