type Cell = empty | short | long | marked
type Rows = List<(Cell, Cell)> where it.size <= 5

table text_of(cell: Cell) -> Str {
  :empty  => ""
  :short  => "1"
  :long   => "12345678"
  :marked => "≥0.5…"
}

test "a table in which nothing overflows is laid out as a plain one is" (drawn: Rows) {
  var rows: List<List<Text>> = [["line", "a", "b"]]
  for index, (a, b) in drawn {
    rows.push(if b == :empty { ["{index}", "a"] } else { ["{index}", text_of(a), text_of(b)] })
  }

  expect table_with_overflow(rows, [none, 8, none]) == plain_table(rows)
}

test "a cell that overflows moves only the rest of its own row" {
  rows: List<List<Text>> = [["n", "a", "b"], ["10", "12345", "x"], ["2", "123", "y"], ["3"]]
  expect table_with_overflow(rows, [none, 4, none]).lines()
    == ["   n  a    b", "  10  12345  x", "   2  123  y", "   3"]
}
