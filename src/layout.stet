// Lays out the reports' tables. Each is indented, its first row is its heading, and its first
// column is aligned to the right.
import unicode

pub fn plain_table(rows: [List<Text>]) -> Text {
  unicode.format_table(rows, [:right]).lines().map(line => "  {line}\n").join("")
}

// Puts a note under each row but the heading.
pub fn table_with_notes(rows: [List<Text>], notes: [Text]) -> Text {
  var text = ""
  for index, line in plain_table(rows).lines() {
    text.add("{line}\n")
    if index > 0 { text.add("          {notes[index - 1]}\n") }
  }

  text
}

// `max_widths` has an item for each column. A cell that's wider than that doesn't widen its column,
// and pushes the rest of its own row to the right. Cells have to be safe to print as they are, and
// a row should end at its last one that isn't blank.
pub fn table_with_overflow(rows: [List<Text>], max_widths: [Int?]) -> Text {
  widths = column_widths(rows, max_widths)
  var text = ""
  for row in rows {
    for column, cell in row {
      padding = max(widths[column] - unicode.display_width(cell), 0)
      add_spaces(edit text, if column == 0 { 2 + padding } else { 2 })
      text.add(cell)
      if 0 < column < row.size - 1 { add_spaces(edit text, padding) }
    }

    text.push('\n')
  }

  text
}

fn column_widths(rows: [List<Text>], max_widths: [Int?]) -> List<Int> {
  var widths = List.filled(max_widths.size, 0)
  for row in rows {
    for column, cell in row {
      width = unicode.display_width(cell)
      overflows = max_widths[column] is some(most) and width > most
      if not overflows { widths[column] = max(widths[column], width) }
    }
  }

  widths
}

fn add_spaces(edit text: Text, count: Size) {
  for _ in 0..count { text.push(' ') }
}
