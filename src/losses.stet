// Keeps track of where shadows were lost, and of what can still be seen without them.
import ./accuracy
import ./operation { Operation }
import ./rounding { Digits, first_place }
import ./shadow { Loss, Shadow }

pub type Losses {
  operations: Int = 0,
  without_shadow: Int = 0,
  with_bounds: Int = 0,  // of those without a shadow
  origins: Map<Loss, Int> = Map(),  // This counts new losses, and not those that were inherited.
  cancellations: Map<Int, Cancellation>,  // the deepest unchecked one on each line
}

pub data Cancellation { digits: Int, operation: Operation }

pub fn Losses.new() -> Losses { Losses { cancellations: Map() } }

// These aren't pub fields, since package.stet couldn't keep those from the interpreter.
pub fn Losses.operations(self) -> Int { @operations }

pub fn Losses.without_shadow(self) -> Int { @without_shadow }

pub fn Losses.with_bounds(self) -> Int { @with_bounds }

pub fn Losses.note(edit self, operation: Operation, precision: Digits) {
  @operations += 1
  loss = operation.result.value.shadow().loss() else return

  @without_shadow += 1
  if operation.result.value.shadow() is :bounded(_, _) { @with_bounds += 1 }
  if is_new_loss(operation) { @origins.increment(loss) }

  digits = cancelled_digits(operation, precision)
  deepest = @cancellations.get(operation.line)?.digits else 0
  if 2 * digits >= precision
      and digits > deepest
      and accuracy.of(operation.result.value, precision) is :unknown | :at_least(_) {
    @cancellations[operation.line] = Cancellation { digits, operation }
  }
}

// What a shadow says of the exact result, from the most to the least.
type Knowledge = exact | bounded | unknown

table knowledge_of(shadow: Shadow) -> Knowledge {
  :exact(_)      => :exact
  :bounded(_, _) => :bounded
  :unknown(_)    => :unknown
}

fn Knowledge.is_less_than(self, other: Knowledge) -> Bool { Int(self) > Int(other) }

// Whether less is known of the result than of any operand.
fn is_new_loss(operation: Operation) -> Bool {
  known = knowledge_of(operation.result.value.shadow())
  match operation.kind {
    :literal => known.is_less_than(:exact)
    :from_int(int) => known.is_less_than(if int.loss() is none { :exact } else { :unknown })
    :sqrt(operand) => known.is_less_than(knowledge_of(operand.value.shadow()))
    :binary(_, a, b) => known.is_less_than(knowledge_of(a.value.shadow()))
      and known.is_less_than(knowledge_of(b.value.shadow()))
  }
}

// Returns how many leading digits vanished in a sum or a difference.
fn cancelled_digits(operation: Operation, precision: Digits) -> Int {
  :binary(:add | :subtract, a, b) = operation.kind else return 0
  if a.rounded.coefficient.is_zero() or b.rounded.coefficient.is_zero() { return 0 }
  if operation.result.rounded.coefficient.is_zero() { return precision }

  max(first_place(a.rounded), first_place(b.rounded)) - first_place(operation.result.rounded)
}

// Returns each loss with the number of times that it happened, in the order of the source.
pub fn Losses.by_line(self) -> List<(Loss, Int)> {
  @origins.map((loss, count) => (loss, count)).sorted_by(((loss, _)) => loss.line)
}

// Returns the cancellations of half the digits or more, with the deepest first.
pub fn Losses.cancellations(self) -> List<Cancellation> {
  @cancellations.values().sorted_by(each => (-each.digits, each.operation.line))
}
