// An int is never rounded, so it's its own shadow, unless it came from a decision that couldn't be
// checked. Then nothing vouches for it, and it carries a loss on to all that's computed from it.
import ./arithmetic { Extreme }
import ./program { IntOperator }
import ./shadow { Loss, Shadow }

// As with a Value, `==` would let the interpreter steer by a loss.
sealed NoEquality

pub type IntValue { pub readonly int: Int, loss: Loss?, no_equality: NoEquality<()> }

// package.stet keeps this from the interpreter.
pub fn IntValue.loss(self) -> Loss? { @loss }

// Whether this is lost just if the decision that made it was unchecked, and for `source`'s cause.
pub spec fn IntValue.inherits(self, source: Shadow, is_checked: Bool) -> Bool {
  match source {
    :exact(_) => @loss is none
    :bounded(loss, _) => if is_checked { @loss is none } else { @loss == loss }
    :unknown(loss) => @loss == loss
  }
}

// Makes a value of a literal or a length.
pub fn exact(int: Int) -> IntValue { pair(int, none) }

// Makes a value of the int that a number was turned into. `source` is that number's shadow.
pub fn of_number(int: Int, source: Shadow, is_checked: Bool) -> IntValue {
  pair(int, if is_checked { none } else { source.loss() })
}

// Makes the value of a counter that started from this one.
pub fn IntValue.counted_to(self, int: Int) -> IntValue {
  claim result.int == int and result.loss == @loss

  pair(int, @loss)
}

// Returns none for a division by zero, or if the result doesn't fit.
pub fn apply(operator: IntOperator, a: IntValue, b: IntValue) -> IntValue? {
  claim result?.int == compute(operator, a.int, b.int)
  claim if result is some(computed) {
    (computed.loss is none) == (a.loss is none and b.loss is none)
      and (computed.loss == a.loss or computed.loss == b.loss)
  }

  pair(try compute(operator, a.int, b.int), a.loss else b.loss)
}

// Gives the `min` or the `max`, and on a tie the first. It's lost if either is, since exact
// arithmetic might have chosen the lost one.
pub fn extreme(which: Extreme, a: IntValue, b: IntValue) -> IntValue {
  claim result.int == if which == :min { min(a.int, b.int) } else { max(a.int, b.int) }
  claim (result.loss is none) == (a.loss is none and b.loss is none)
  claim result.loss == a.loss or result.loss == b.loss

  takes_second = if which == :min { b.int < a.int } else { b.int > a.int }
  if takes_second { pair(b.int, b.loss else a.loss) } else { pair(a.int, a.loss else b.loss) }
}

// `div` rounds down, so `mod` has the sign of `b`.
fn compute(operator: IntOperator, a: Int, b: Int) -> Int? {
  match operator {
    :add => a.checked_add(b)
    :subtract => a.checked_sub(b)
    :multiply => a.checked_mul(b)
    :div => if b == 0 or (a == Int.min_value() and b == -1) { none } else { a.floor_div(b) }
    :mod => if b == 0 { none } else { a.floor_mod(b) }
  }
}

fn pair(int: Int, loss: Loss?) -> IntValue { IntValue { int, loss, no_equality: NoEquality(()) } }
