// Writes the report on one run.
import unicode
import ./accuracy
import ./machine { Printed, Run }
import ./notation
import ./value { Setup, Value }

pub data Report {
  run: read Run,
  setup: read Setup,
  shows_fractions: Bool,  // Shadows are written in full, and not as decimals that are cut short.
}

// A shadow is shown with this many more digits than the rounded number beside it.
const extra_digits = 4

pub fn Report.text(self) -> Text {
  [@heading(), @values()].filter(section => not section.is_empty()).join("\n")
}

fn Report.heading(self) -> Text {
  var text = "{@setup.format.digits.with_noun("digit", "digits")}, rounding {@setup.format.rule}, "
  text.add("shadows of up to {@setup.limit.digits.with_noun("digit", "digits")}\n")
  if @run.stop is some(stop) {
    text.add("Stopped early at line {stop.line}: {stop.message}\n")
  }

  text
}

fn Report.values(self) -> Text {
  if @run.printed.is_empty() { return "" }

  var rows: List<List<Text>> = [["line", "value", "rounded", "shadow", "correct digits"]]
  for printed in @run.printed { rows.push(@value_row(printed)) }
  "Values\n" + indented(unicode.format_table(rows, [:right]))
}

fn Report.value_row(self, printed: Printed) -> List<Text> {
  number = printed.number.value
  correct = accuracy.of(number, @setup.format.digits)
  [
    "{printed.site.line}",
    printed.site.text,
    notation.show(number.rounded),
    @shadow(number),
    "{correct}",
  ]
}

fn Report.shadow(self, number: Value) -> Text {
  match number.shadow() {
    :exact(fraction) if @shows_fractions => "{fraction}"
    :exact(fraction) => notation.show_fraction(fraction, @setup.format.digits + extra_digits)
    :lost(loss) => "lost ({loss.cause.description} at line {loss.line})"
  }
}

fn indented(text: Str) -> Text { text.lines().map(line => "  {line}\n").join("") }
