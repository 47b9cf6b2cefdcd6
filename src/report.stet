// Writes the report on one run.
import ./accuracy { Accuracy }
import ./bounds { Bounds }
import ./decisions { Disagreement, Doubt }
import ./fraction { Fraction }
import ./layout { plain_table, table_with_notes, table_with_overflow }
import ./machine { Printed, Run }
import ./notation { Written, show, show_error, show_fraction }
import ./operation { Operation }
import ./ratios { Ratio }
import ./shadow { Loss, Shadow }
import ./value { Setup, Value }

pub data Report {
  run: read Run,
  setup: read Setup,
  source_lines: List<Str>,
  top: Int,               // The ranking is cut off after this many lines.
  shows_fractions: Bool,  // Shadows are written in full, and not as decimals that are cut short.
}

// A shadow is shown with this many more digits than the rounded number beside it.
const extra_digits = 4

table ValueColumn | heading: Str {
  line            | "line"
  value           | "value"
  rounded         | "rounded"
  shadow          | "shadow"
  rating          | "correct digits"
  caution         | "caution"
}

// A shadow that's written in full widens its column only if it has at most this many characters.
const max_shadow_width = 80

pub fn Report.text(self) -> Text {
  [@heading(), @values(), @ranking(), @decisions(), @losses(), @cancellations()]
    .filter(section => not section.is_empty())
    .join("\n")
}

fn Report.heading(self) -> Text {
  var text = "{@setup.format.digits.with_noun("digit", "digits")}, rounding {@setup.format.rule}, "
  text.add("shadows of up to {@setup.limit.digits.with_noun("digit", "digits")}\n")
  if @run.stop is some(stop) {
    text.add("Stopped early at line {stop.line}: {stop.message}\n")
  }

  text
}

fn Report.values(self) -> Text {
  if @run.printed.is_empty() { return "" }

  has_caution = @run.printed.any(printed => printed.caution.doubt() is not none)
  columns = ValueColumn.all.filter(column => column != :caution or has_caution)
  var rows: List<List<Text>> = [columns.map(column => "{column.heading}")]
  for printed in @run.printed { rows.push(@value_row(printed)) }
  "Values\n" + table_with_overflow(rows, columns.map(column => @max_width(column)))
}

fn Report.max_width(self, column: ValueColumn) -> Int? {
  if column == :shadow and @shows_fractions { max_shadow_width } else { none }
}

// A row ends at its last cell that isn't blank.
fn Report.value_row(self, printed: Printed) -> List<Text> {
  spec caution_column = Int(ValueColumn.caution)
  claim match printed.caution.doubt() {
    some(doubt) => result.size == caution_column + 1 and result.last() == caution_text(doubt)
    none => result.size <= caution_column
  }

  last: ValueColumn = if printed.caution.doubt() is not none {
    :caution
  } else if printed.item is :int(whole) and whole.loss() is none {
    :rounded
  } else {
    :rating
  }

  ValueColumn.all.first_items(Int(last) + 1).map(column => @value_cell(printed, column))
}

fn Report.value_cell(self, printed: Printed, column: ValueColumn) -> Text {
  match (column, printed.item) {
    (:line, _) => "{printed.site.line}"
    (:value, _) => if printed.index is some(index) {
      "{printed.site.text}[{index}]"
    } else {
      printed.site.text
    }
    (:rounded, :number(number)) => show(number.rounded)
    (:rounded, :int(whole)) => "{whole.int}"
    (:shadow, :number(number)) => @shadow(number.value)
    (:shadow, :int(whole)) => if whole.loss() is some(loss) { marked_lost(loss) } else { "" }
    (:rating, :number(number)) => "{accuracy.of(number.value, @setup.format.digits)}"
    (:rating, :int(whole)) => if whole.loss() is none { "" } else { "{Accuracy.unknown}" }
    (:caution, _) => if printed.caution.doubt() is some(doubt) { caution_text(doubt) } else { "" }
  }
}

fn caution_text(doubt: Doubt) -> Text {
  match doubt {
    :disagreement(line) => "after a disagreement at line {line}"
    :unchecked(line) => "after an unchecked decision at line {line}"
  }
}

fn Report.ranking(self) -> Text {
  culprits = @run.blame.ranking()
  if culprits.is_empty() { return "No operation had to round.\n" }

  shown = culprits.first_items(@top)
  var rows: List<List<Text>> = [["line", "introduced", "magnified", "source"]]
  for culprit in shown {
    (introduced, magnified) = (show_error(culprit.introduced), show_error(culprit.magnified))
    rows.push(["{culprit.line}", introduced, magnified, @code_on(culprit.line)])
  }

  examples = shown.map(culprit => "worst: {@describe(culprit.worst)}")
  var text = "Lines that added relative error, worst first\n" + table_with_notes(rows, examples)
  if culprits.size > shown.size {
    text.add("  and {culprits.size - shown.size} more, which --top shows\n")
  }

  text
}

fn Report.code_on(self, line: Int) -> Text {
  @source_lines[line - 1].cut('#').0.words().list().join(" ")
}

fn Report.describe(self, operation: Operation) -> Text {
  digits = @setup.format.digits
  (before, after) =
    (accuracy.of_operands(operation, digits), accuracy.of(operation.result.value, digits))
  "{equation(operation)}, shadow {@shadow(operation.result.value)}, correct digits {before} → {after}"
}

// Writes an operation with its rounded operands and result.
fn equation(operation: Operation) -> Text {
  outcome = show(operation.result.rounded)
  match operation.kind {
    :literal | :from_int(_) => "stored as {outcome}"
    :sqrt(operand) => "sqrt({show(operand.rounded)}) = {outcome}"
    :binary(operator, a, b) => "{show(a.rounded)} {operator.symbol} {show(b.rounded)} = {outcome}"
  }
}

fn Report.decisions(self) -> Text {
  totals = @run.decisions.totals()
  if totals.total() == 0 { return "" }

  summary = "Decisions: {totals.agreed} agreed with the shadow, {totals.disagreed} disagreed, {totals.unchecked} unchecked\n"
  var rows: List<List<Text>> = [["line", "disagreed", "unchecked", "of", "decision"]]
  var notes = List<Text>()
  for tally in @run.decisions.by_site() {
    counts = tally.counts
    if counts.agreed == counts.total() { continue }

    numbers = [tally.site.line, counts.disagreed, counts.unchecked, counts.total()]
    rows.push(numbers.map(count => "{count}") + [tally.site.text])
    notes.push(
      if tally.first_disagreement is some(first) {
        @explain(first)
      } else {
        "a shadow that it needed was lost"
      }
    )
  }

  if notes.is_empty() { summary } else { summary + table_with_notes(rows, notes) }
}

fn Report.explain(self, disagreement: Disagreement) -> Text {
  contrast = match disagreement.question {
    :comparison(a, relation, b, answer) => {
      rounded = "{show(a.rounded)} {relation.symbol} {show(b.rounded)} was {answer}"
      (left, right) = (@side(a.value), @side(b.value))
      gap = match (a.value.shadow(), b.value.shadow()) {
        (:exact(x), :exact(y)) => if left.is_cut_short or right.is_cut_short {
          @difference(x, y)
        } else {
          ""
        }
        (x, y) => if @shows_fractions { "" } else { @least_difference(x, y) }
      }

      "{rounded}, but {left.text} {relation.symbol} {right.text} is {not answer}{gap}"
    }
    :floor(number, answer) =>
      "floor({show(number.rounded)}) was {answer}, but the shadow is {@shadow(number.value)}"
    :whole(number, answer) =>
      "{answer} was used as an int, but the shadow is {@shadow(number.value)}"
  }

  "first on visit {disagreement.occasion}: {contrast}"
}

// Writes one side of a comparison that disagreed.
fn Report.side(self, number: Value) -> Written {
  match number.shadow() {
    :exact(fraction) => @fraction(fraction)
    :bounded(_, kept) => Written { text: @bounds(kept.value) }
    :unknown(_) => panic("a shadow without bounds disagreed")
  }
}

// Ends a note on two shadows whose digits may not show that they're unequal.
fn Report.difference(self, x: Fraction, y: Fraction) -> Text {
  distance = x.distance_to(y)
  if distance.numerator.is_zero() { "" } else { ", as they differ by {@fraction(distance).text}" }
}

// Ends a note on a comparison that bounds settled.
fn Report.least_difference(self, a: Shadow, b: Shadow) -> Text {
  (some(x), some(y)) =
    (a.bounds(@setup.limit), b.bounds(@setup.limit)) else panic("a shadow without bounds disagreed")
  gap = x.value.gap_to(y.value, @shown_digits()) else return ""
  ", as they differ by at least {show(gap)}"
}

fn Report.losses(self) -> Text {
  losses = @run.losses
  if losses.without_shadow() == 0 { return "" }

  var rows: List<List<Text>> = [["line", "times", "why", "source"]]
  for (loss, count) in losses.by_line() {
    rows.push(["{loss.line}", "{count}", loss.cause.description, @code_on(loss.line)])
  }

  share = "{losses.without_shadow().with_commas()} of {losses.operations().with_noun("operation", "operations")}"
  outcome = if losses.with_bounds() > 0 and @setup.limit.bound_digits is some(digits) {
    "but {losses.with_bounds().with_commas()} of those had bounds of {digits.with_noun("digit", "digits")}"
  } else {
    "so magnification there wasn't measured"
  }

  "Lost shadows: {share} had none, {outcome}\n" + plain_table(rows)
}

fn Report.cancellations(self) -> Text {
  found = @run.losses.cancellations()
  if found.is_empty() { return "" }

  var rows: List<List<Text>> = [["line", "digits cancelled", "source"]]
  for each in found {
    rows.push(["{each.operation.line}", "{each.digits}", @code_on(each.operation.line)])
  }

  examples = found.map(each => "worst: {equation(each.operation)}")
  "Cancellations that no shadow could check\n" + table_with_notes(rows, examples)
}

fn Report.shadow(self, number: Value) -> Text {
  // What's written with no mark is the whole shadow.
  claim match number.shadow() {
    :exact(fraction) => @shows_fractions
      or result.contains("…")
      or notation.spells(result, fraction.top(), fraction.bottom(), 0)
    :bounded(_, _) => result.starts_with("lost, in [")
    :unknown(_) => result.starts_with("lost (")
  }

  match number.shadow() {
    :exact(fraction) => @fraction(fraction).text
    :bounded(_, kept) => "lost, in {@bounds(kept.value)}"
    :unknown(loss) => marked_lost(loss)
  }
}

fn Report.bounds(self, kept: Bounds) -> Text {
  shown = @shown_bounds(kept)
  "[{show(shown.low)}, {show(shown.high)}]"
}

fn Report.shown_bounds(self, kept: Bounds) -> Bounds {
  claim every x: Ratio {
    if kept.contains(x) { result.contains(x) }
  }

  if @shows_fractions { kept } else { kept.rounded_outward(@shown_digits()) }
}

fn Report.shown_digits(self) -> Int { @setup.format.digits + extra_digits }

fn Report.fraction(self, exact: Fraction) -> Written {
  if @shows_fractions { Written { text: "{exact}" } } else { show_fraction(exact, @shown_digits()) }
}

fn marked_lost(loss: Loss) -> Text { "lost ({loss.cause.description} at line {loss.line})" }
