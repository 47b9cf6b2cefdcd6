// Writes the report on a sweep.
import ./layout { plain_table }
import ./program { Site }
import ./rounding { Digits }
import ./sweep { Sweep, Trial }

pub fn text(sweep: Sweep, rule: Round, wanted: Digits) -> Text {
  "Fewest correct digits at each precision, rounding {rule}\n{grid(sweep)}\n{verdicts(sweep, wanted)}"
}

fn grid(sweep: Sweep) -> Text {
  var rows: List<List<Text>> = [row("digits", sweep.formulas.map(formula => formula.text), "")]
  for trial in sweep.trials {
    cells = sweep.formulas.map(formula => if trial.worst.get(formula.id) is some(worst) {
      "{worst}"
    } else {
      "-"
    })

    rows.push(row("{trial.digits}", cells, trouble(trial)))
  }

  plain_table(rows)
}

fn row(first: Str, take cells: List<Text>, last: Str) -> List<Text> {
  cells.insert(0, first)
  if not last.is_empty() { cells.push(last) }
  cells
}

fn trouble(trial: Trial) -> Text {
  var parts = List<Text>()
  (disagreed, unchecked) = (trial.decisions.disagreed, trial.decisions.unchecked)
  if disagreed > 0 {
    parts.push("{disagreed.with_noun("decision", "decisions")} disagreed")
  }

  if unchecked > 0 {
    parts.push("{unchecked.with_noun("decision", "decisions")} unchecked")
  }

  if trial.stop is some(stop) { parts.push("stopped at line {stop.line}: {stop.message}") }
  parts.join(", ")
}

fn verdicts(sweep: Sweep, wanted: Digits) -> Text {
  if sweep.formulas.is_empty() { return "The program printed no numbers to judge.\n" }

  var rows: List<List<Text>> = [["line", "value", "verdict"]]
  for formula in sweep.formulas {
    rows.push(["{formula.line}", formula.text, verdict(sweep, formula, wanted)])
  }

  goal = wanted.with_noun("correct digit", "correct digits")
  "To keep {goal}, with every decision agreeing\n" + plain_table(rows)
}

fn verdict(sweep: Sweep, formula: Site, wanted: Digits) -> Text {
  highest = (sweep.trials.last() else panic("a formula came from no trial")).digits
  first = sweep.safe_from(formula, wanted) else return "not shown to survive, even at {highest}"
  "survives from {sweep.trials[first].digits} to {highest} digits"
}
