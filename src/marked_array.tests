import ./samples { number }

// The first three are all 1 when they're rounded, in two spellings and with three shadows.
table Element | literal: Str | rounded: Int {
  one         | "1"          | 1
  from_above  | "1.0001"     | 1
  from_below  | "0.9999"     | 1
  ten         | "10"         | 10
}

type Length = Int where 0 <= it <= 20

type Action =
  | set(Length, Element)
  | fill(Length, Element)
  | refill(Element)
  | mark
  | unmark
  | compare

fn filled(length: Size, element: Element) -> List<Number> {
  List.filled(length, Frozen.of(number(element.literal)))
}

test "a mark is as good as a copy of the rounded values" (length: Length, actions: List<Action>) {
  var array = Array(filled(length, :one)), plain = List.filled(length, 1)
  var copies = List<List<Int>>()
  for action in [Action.mark] + actions + [Action.compare] {
    match action {
      :set(index, element) => if index < plain.size {
        array.set(index, Frozen.of(number(element.literal)))
        plain[index] = element.rounded
      }
      :fill(size, element) => {
        array.set_all(filled(size, element))
        plain = List.filled(size, element.rounded)
      }
      :refill(element) => {
        array.set_all(filled(length, element))
        plain = List.filled(length, element.rounded)
      }
      :mark => {
        array.mark()
        copies.push(plain)
      }
      :unmark => if copies.size > 1 {
        array.unmark()
        copies.pop()
      }
      :compare => expect array.is_as_marked() == (copies.last() == plain)
    }
  }
}
