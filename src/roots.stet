// The square root of a whole number, rounded down.
import big { Integer }

pub data WholeRoot { floor: Integer, is_exact: Bool }

// The library's `sqrt` isn't proved, so this checks its answer.
pub fn whole_root(square: Integer) -> WholeRoot {
  proved require square.value() >= 0
  spec root = result.floor.value()
  claim 0 <= root and root * root <= square.value() < (root + 1) * (root + 1)
  claim result.is_exact == (root * root == square.value())
  claim if not result.is_exact {
    every other: Integer { other.value() * other.value() != square.value() }
  }

  floor = square.magnitude.sqrt().to_integer()
  rest = square.sub(floor.mul(floor))
  if rest.negative or rest.compare(floor.mul_int(2)) > 0 { panic("a square root was wrong") }
  prove every other: Integer {
    if other.value() * other.value() == square.value() { rest.value() == 0 }
  } by {
    (size, low) = (other.value().abs(), floor.value())
    if size <= low { prove size * size <= low * low }
    if size > low { prove size * size >= (low + 1) * (low + 1) }
  }

  WholeRoot { is_exact: rest.is_zero(), floor }
}
