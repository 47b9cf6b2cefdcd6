// Writes the report on one run.
import unicode
import ./accuracy { Accuracy }
import ./bounds { Bounds }
import ./decisions { Disagreement, Doubt }
import ./fraction { Fraction }
import ./machine { Printed, Run }
import ./notation { show, show_error, show_fraction }
import ./operation { Operation }
import ./ratios { Ratio }
import ./shadow { Loss, Shadow }
import ./value { Setup, Value }

pub data Report {
  run: read Run,
  setup: read Setup,
  source_lines: List<Str>,
  top: Int,               // The ranking is cut off after this many lines.
  shows_fractions: Bool,  // Shadows are written in full, and not as decimals that are cut short.
}

// A shadow is shown with this many more digits than the rounded number beside it.
const extra_digits = 4

// An int's row may stop short of these positions in the table of values.
const shadow_column = 3
const caution_column = 5

// A shadow that's written in full widens its column only if it has at most this many characters.
const max_shadow_width = 80

pub fn Report.text(self) -> Text {
  [@heading(), @values(), @ranking(), @decisions(), @losses(), @cancellations()]
    .filter(section => not section.is_empty())
    .join("\n")
}

fn Report.heading(self) -> Text {
  var text = "{@setup.format.digits.with_noun("digit", "digits")}, rounding {@setup.format.rule}, "
  text.add("shadows of up to {@setup.limit.digits.with_noun("digit", "digits")}\n")
  if @run.stop is some(stop) {
    text.add("Stopped early at line {stop.line}: {stop.message}\n")
  }

  text
}

fn Report.values(self) -> Text {
  if @run.printed.is_empty() { return "" }

  var rows: List<List<Text>> = [["line", "value", "rounded", "shadow", "correct digits"]]
  if @run.printed.any(printed => printed.caution.doubt() is not none) { rows[0].push("caution") }
  for printed in @run.printed { rows.push(@value_row(printed)) }
  layout = if @shows_fractions {
    table_with_long_shadows(rows)
  } else {
    unicode.format_table(rows, [:right])
  }

  "Values\n" + indented(layout)
}

// Lays out the values without their long shadows, and then puts each in place of its blank cell.
// With --fractions, all that comes before a rating is ASCII, so every row's cells are at the same
// offsets as the heading's.
fn table_with_long_shadows(take rows: List<List<Text>>) -> Text {
  var long_shadows = Map<Int, Text>()
  for index, edit row in rows {
    if edit row.get(shadow_column) is some(cell) and cell.size > max_shadow_width {
      long_shadows[index] = replace(edit cell, "")
    }
  }

  layout = unicode.format_table(rows, [:right])
  (some(start), some(end)) = (
    layout.find_bytes(rows[0][shadow_column]),
    layout.find_bytes(rows[0][shadow_column + 1]),
  ) else panic("a column had no heading")

  var text = ""
  for index, line in layout.lines() {
    text.add(
      if long_shadows.get(index) is some(cell) {
        "{line[..start]}{cell}  {line[end..]}\n"
      } else {
        "{line}\n"
      }
    )
  }

  text
}

fn Report.value_row(self, printed: Printed) -> List<Text> {
  claim match printed.caution.doubt() {
    some(doubt) => result.size == caution_column + 1 and result.last() == caution_text(doubt)
    none => result.size <= caution_column
  }

  subscript = if printed.index is some(index) { "[{index}]" } else { "" }
  place: List<Text> = ["{printed.site.line}", printed.site.text + subscript]
  var row = match printed.item {
    :int(whole) => match whole.loss() {
      none => place + ["{whole.int}"]
      some(loss) => place + ["{whole.int}", marked_lost(loss), "{Accuracy.unknown}"]
    }
    :number(number) => {
      correct = accuracy.of(number.value, @setup.format.digits)
      place + [show(number.rounded), @shadow(number.value), "{correct}"]
    }
  }

  if printed.caution.doubt() is some(doubt) {
    row.grow_to(caution_column, "")
    row.push(caution_text(doubt))
  }

  row
}

fn caution_text(doubt: Doubt) -> Text {
  match doubt {
    :disagreement(line) => "after a disagreement at line {line}"
    :unchecked(line) => "after an unchecked decision at line {line}"
  }
}

fn Report.ranking(self) -> Text {
  culprits = @run.blame.ranking()
  if culprits.is_empty() { return "No operation had to round.\n" }

  shown = culprits.first_items(@top)
  var rows: List<List<Text>> = [["line", "introduced", "magnified", "source"]]
  for culprit in shown {
    (introduced, magnified) = (show_error(culprit.introduced), show_error(culprit.magnified))
    rows.push(["{culprit.line}", introduced, magnified, @code_on(culprit.line)])
  }

  examples = shown.map(culprit => "worst: {@describe(culprit.worst)}")
  var text = "Lines that added relative error, worst first\n" + table_with_notes(rows, examples)
  if culprits.size > shown.size {
    text.add("  and {culprits.size - shown.size} more, which --top shows\n")
  }

  text
}

fn Report.code_on(self, line: Int) -> Text {
  @source_lines[line - 1].cut('#').0.words().list().join(" ")
}

fn Report.describe(self, operation: Operation) -> Text {
  digits = @setup.format.digits
  (before, after) =
    (accuracy.of_operands(operation, digits), accuracy.of(operation.result.value, digits))
  "{equation(operation)}, shadow {@shadow(operation.result.value)}, correct digits {before} → {after}"
}

// Writes an operation with its rounded operands and result.
fn equation(operation: Operation) -> Text {
  outcome = show(operation.result.rounded)
  match operation.kind {
    :literal | :from_int(_) => "stored as {outcome}"
    :sqrt(operand) => "sqrt({show(operand.rounded)}) = {outcome}"
    :binary(operator, a, b) => "{show(a.rounded)} {operator.symbol} {show(b.rounded)} = {outcome}"
  }
}

fn Report.decisions(self) -> Text {
  totals = @run.decisions.totals()
  if totals.total() == 0 { return "" }

  summary = "Decisions: {totals.agreed} agreed with the shadow, {totals.disagreed} disagreed, {totals.unchecked} unchecked\n"
  var rows: List<List<Text>> = [["line", "disagreed", "unchecked", "of", "decision"]]
  var notes = List<Text>()
  for tally in @run.decisions.by_site() {
    counts = tally.counts
    if counts.agreed == counts.total() { continue }

    numbers = [tally.site.line, counts.disagreed, counts.unchecked, counts.total()]
    rows.push(numbers.map(count => "{count}") + [tally.site.text])
    notes.push(
      if tally.first_disagreement is some(first) {
        @explain(first)
      } else {
        "a shadow that it needed was lost"
      }
    )
  }

  if notes.is_empty() { summary } else { summary + table_with_notes(rows, notes) }
}

fn Report.explain(self, disagreement: Disagreement) -> Text {
  contrast = match disagreement.question {
    :comparison(a, relation, b, answer) => {
      rounded = "{show(a.rounded)} {relation.symbol} {show(b.rounded)} was {answer}"
      exact = "{@side(a.value)} {relation.symbol} {@side(b.value)} is {not answer}"
      gap = match (a.value.shadow(), b.value.shadow()) {
        (:exact(x), :exact(y)) => if exact.contains("…") { @difference(x, y) } else { "" }
        (x, y) => if @shows_fractions { "" } else { @least_difference(x, y) }
      }

      "{rounded}, but {exact}{gap}"
    }
    :floor(number, answer) =>
      "floor({show(number.rounded)}) was {answer}, but the shadow is {@shadow(number.value)}"
    :whole(number, answer) =>
      "{answer} was used as an int, but the shadow is {@shadow(number.value)}"
  }

  "first on visit {disagreement.occasion}: {contrast}"
}

fn Report.side(self, number: Value) -> Text {
  if number.shadow() is :bounded(_, kept) { @bounds(kept.value) } else { @shadow(number) }
}

// Ends a note on two shadows whose digits may not show that they're unequal.
fn Report.difference(self, x: Fraction, y: Fraction) -> Text {
  distance = x.distance_to(y)
  if distance.numerator.is_zero() { "" } else { ", as they differ by {@fraction(distance)}" }
}

// Ends a note on a comparison that bounds settled.
fn Report.least_difference(self, a: Shadow, b: Shadow) -> Text {
  (some(x), some(y)) =
    (a.bounds(@setup.limit), b.bounds(@setup.limit)) else panic("a shadow without bounds disagreed")
  gap = x.value.gap_to(y.value, @shown_digits()) else return ""
  ", as they differ by at least {show(gap)}"
}

fn Report.losses(self) -> Text {
  losses = @run.losses
  if losses.without_shadow() == 0 { return "" }

  var rows: List<List<Text>> = [["line", "times", "why", "source"]]
  for (loss, count) in losses.by_line() {
    rows.push(["{loss.line}", "{count}", loss.cause.description, @code_on(loss.line)])
  }

  share = "{losses.without_shadow().with_commas()} of {losses.operations().with_noun("operation", "operations")}"
  outcome = if losses.with_bounds() > 0 and @setup.limit.bound_digits is some(digits) {
    "but {losses.with_bounds().with_commas()} of those had bounds of {digits.with_noun("digit", "digits")}"
  } else {
    "so magnification there wasn't measured"
  }

  "Lost shadows: {share} had none, {outcome}\n" + indented(unicode.format_table(rows, [:right]))
}

fn Report.cancellations(self) -> Text {
  found = @run.losses.cancellations()
  if found.is_empty() { return "" }

  var rows: List<List<Text>> = [["line", "digits cancelled", "source"]]
  for each in found {
    rows.push(["{each.operation.line}", "{each.digits}", @code_on(each.operation.line)])
  }

  examples = found.map(each => "worst: {equation(each.operation)}")
  "Cancellations that no shadow could check\n" + table_with_notes(rows, examples)
}

fn Report.shadow(self, number: Value) -> Text {
  // What's written with no mark is the whole shadow.
  claim match number.shadow() {
    :exact(fraction) => @shows_fractions
      or result.contains("…")
      or notation.spells(result, fraction.top(), fraction.bottom(), 0)
    :bounded(_, _) => result.starts_with("lost, in [")
    :lost(_) => result.starts_with("lost (")
  }

  match number.shadow() {
    :exact(fraction) => @fraction(fraction)
    :bounded(_, kept) => "lost, in {@bounds(kept.value)}"
    :lost(loss) => marked_lost(loss)
  }
}

fn Report.bounds(self, kept: Bounds) -> Text {
  shown = @shown_bounds(kept)
  "[{show(shown.low)}, {show(shown.high)}]"
}

fn Report.shown_bounds(self, kept: Bounds) -> Bounds {
  claim every x: Ratio {
    if kept.contains(x) { result.contains(x) }
  }

  if @shows_fractions { kept } else { kept.rounded_outward(@shown_digits()) }
}

fn Report.shown_digits(self) -> Int { @setup.format.digits + extra_digits }

fn Report.fraction(self, exact: Fraction) -> Text {
  if @shows_fractions { "{exact}" } else { show_fraction(exact, @shown_digits()) }
}

fn marked_lost(loss: Loss) -> Text { "lost ({loss.cause.description} at line {loss.line})" }

// Lays out a table whose first row is its heading, with a note under each of the others.
fn table_with_notes(rows: [List<Text>], notes: [Text]) -> Text {
  layout = unicode.format_table(rows, [:right])
  var text = ""
  for index, line in layout.lines() {
    text.add("  {line}\n")
    if index > 0 { text.add("          {notes[index - 1]}\n") }
  }

  text
}

pub fn indented(text: Str) -> Text { text.lines().map(line => "  {line}\n").join("") }
