// Adds up the relative error that each line introduced and magnified.
import ./operation { Operation }

pub type Blame { lines: Map<Int, Culprit> }
  claim every line, culprit in @lines {
    culprit.line == line
      and culprit.worst.line == line
      and culprit.introduced >= 0.0
      and culprit.magnified >= 0.0
      and (culprit.introduced > 0.0 or culprit.magnified > 0.0)
  }

pub data Culprit {
  line: Int,
  introduced: F64,   // by its own rounding
  magnified: F64,    // from its operands' errors
  worst: Operation,  // the first of those that added the most
}

pub fn Blame.new() -> Blame { Blame { lines: Map() } }

pub fn Culprit.total(self) -> F64 { @introduced + @magnified }

// Errors are F64s, so a difference that's this small beside them may be only their own rounding.
const noise = 1e-12

// Returns the part of the result's error that neither the worse operand nor the rounding explains.
// With bounds, that's only as much as they guarantee. With neither a shadow nor bounds it can't be
// measured, and no blame is given.
fn magnified_error(operation: Operation) -> F64 {
  claim 0.0 <= result <= 1.0

  // Error that was only passed on earns no blame.
  claim if result > 0.0 {
    operation.result.value.error() is some(after)
      and after.least > operation.rounding_error
      and every operand in operation.operands() {
        operand.value.error() is some(before) and before.greatest < after.least
      }
  }

  // Growth is blamed in full, unless it's under a trillionth of the result's error.
  claim if operation.incoming_error() is some(before)
      and operation.result.value.error() is some(after) {
    unexplained = after.least - before - operation.rounding_error
    result == unexplained or (result == 0.0 and unexplained <= 1e-12 * after.least)
  }

  incoming = operation.incoming_error() else return 0.0
  outgoing = operation.result.value.error()?.least else return 0.0
  growth = outgoing - incoming - operation.rounding_error
  if growth > noise * outgoing { growth } else { 0.0 }
}

// What a line has introduced, and what it has magnified.
pub spec fn Blame.on(self, line: Int) -> (F64, F64) {
  if @lines.get(line) is some(culprit) {
    (culprit.introduced, culprit.magnified)
  } else {
    (0.0, 0.0)
  }
}

pub fn Blame.note(edit self, operation: Operation) {
  spec before = (old self).on(operation.line)
  claim @on(operation.line)
    == (before.0 + operation.rounding_error, before.1 + magnified_error(operation))
  claim every other: Int {
    other == operation.line or @on(other) == (old self).on(other)
  }

  (introduced, magnified) = (operation.rounding_error, magnified_error(operation))
  if introduced == 0.0 and magnified == 0.0 { return }

  line = operation.line
  edit culprit = @lines.get_or_insert_by(line, () => Culprit {
    line,
    introduced: 0.0,
    magnified: 0.0,
    worst: operation,
  })

  culprit.introduced += introduced
  culprit.magnified += magnified
  if introduced + magnified > culprit.worst.rounding_error + magnified_error(culprit.worst) {
    culprit.worst = operation
  }
}

// The line that added the most error comes first, and ties are in the order of the source.
pub fn Blame.ranking(self) -> List<Culprit> {
  claim is_permutation(result, @lines.values())
  claim every at in 1..result.size {
    (above, below) = (result[at - 1], result[at])
    above.introduced + above.magnified >= below.introduced + below.magnified
      and (above.total() > below.total() or above.line <= below.line)
  }

  @lines.values().sorted_by(culprit => (-culprit.total(), culprit.line))
}
