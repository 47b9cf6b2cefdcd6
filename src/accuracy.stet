// Turns a value's error into a count of correct digits.
import ./operation { Operation }
import ./rounding { Digits }
import ./value { Value, are_equal }

pub type Accuracy = exact | approximate(tenths_of_digits: Int) | unknown

pub fn of(number: Value, digits: Digits) -> Accuracy {
  claim (result == :unknown) == (number.shadow() is :lost(_))
  claim if result == :exact {
    number.shadow() is :exact(fraction) and are_equal(number.rounded, fraction)
  }

  of_error(number.error(), digits)
}

// The accuracy of an operation's worse operand.
pub fn of_operands(operation: Operation, digits: Digits) -> Accuracy {
  of_error(operation.incoming_error(), digits)
}

fn of_error(measured: F64?, digits: Digits) -> Accuracy {
  error = measured else return :unknown
  if error == 0.0 { return :exact }

  // This rounds down, so as never to flatter, and a number can't have more right than it has.
  tenths = (-10.0 * error.log10()).floor().to_int() else panic("an error had no logarithm")
  :approximate(min(tenths, 10 * digits))
}

pub Accuracy is Shown {
  fn text(self) -> Text {
    match self {
      :exact => "exact"
      :approximate(tenths) => "{tenths / 10}.{tenths % 10}"
      :unknown => "unknown"
    }
  }
}
