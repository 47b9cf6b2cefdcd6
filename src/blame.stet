// Adds up the relative error that each line introduced and magnified.
import ./operation { Operation }

pub type Blame { lines: Map<Int, Culprit> }

pub data Culprit {
  line: Int,
  introduced: F64,   // by its own rounding
  magnified: F64,    // from its operands' errors
  worst: Operation,  // the first of those that added the most
}

pub fn Blame.new() -> Blame { Blame { lines: Map() } }

pub fn Culprit.total(self) -> F64 { @introduced + @magnified }

// Errors are F64s, so a difference that's this small beside them may be only their own rounding.
const noise = 1e-12

// Returns the part of the result's error that neither the worse operand nor the rounding explains.
// Without a shadow it can't be measured, and no blame is given.
fn magnified_error(operation: Operation) -> F64 {
  incoming = operation.incoming_error() else return 0.0
  outgoing = operation.result.value.error() else return 0.0
  growth = outgoing - incoming - operation.rounding_error
  if growth > noise * outgoing { growth } else { 0.0 }
}

pub fn Blame.note(edit self, operation: Operation) {
  (introduced, magnified) = (operation.rounding_error, magnified_error(operation))
  if introduced == 0.0 and magnified == 0.0 { return }

  line = operation.line
  edit culprit = @lines.get_or_insert_by(line, () => Culprit {
    line,
    introduced: 0.0,
    magnified: 0.0,
    worst: operation,
  })

  culprit.introduced += introduced
  culprit.magnified += magnified
  if introduced + magnified > culprit.worst.rounding_error + magnified_error(culprit.worst) {
    culprit.worst = operation
  }
}

// The line that added the most error comes first, and ties are in the order of the source.
pub fn Blame.ranking(self) -> List<Culprit> {
  @lines.values().sorted_by(culprit => (-culprit.total(), culprit.line))
}
