// The square root of a whole number, rounded down.
import big { Integer }

pub data WholeRoot { floor: Integer, is_exact: Bool }

// The library's `sqrt` isn't proved, so this checks its answer.
pub fn whole_root(square: Integer) -> WholeRoot {
  proved require square.value() >= 0
  spec root = result.floor.value()
  claim 0 <= root and root * root <= square.value() < (root + 1) * (root + 1)
  claim result.is_exact == (root * root == square.value())

  floor = square.magnitude.sqrt().to_integer()
  rest = square.sub(floor.mul(floor))
  if rest.negative or rest.compare(floor.mul_int(2)) > 0 { panic("a square root was wrong") }
  WholeRoot { is_exact: rest.is_zero(), floor }
}
