// Runs a program at a range of precisions, to find the least that each printed value can bear.
import ./accuracy { Accuracy, worse }
import ./decisions { Counts }
import ./machine { Run, Stop }
import ./program { Site }
import ./rounding { Digits }

// `formulas` are the places that printed a number in any trial, in the order of the source.
pub type Sweep { pub readonly formulas: List<Site> = [], pub readonly trials: List<Trial> = [] }

// `worst` has the worst accuracy that each formula was printed with, by its site's id.
pub data Trial { digits: Digits, worst: Map<Int, Accuracy>, decisions: Counts, stop: Stop? }

pub fn Sweep.new() -> Sweep { Sweep {} }

// Runs have to be added from the lowest precision to the highest.
pub fn Sweep.add(edit self, digits: Digits, run: Run) {
  var worst = Map<Int, Accuracy>()
  for printed in run.printed {
    :number(number) = printed.item else continue
    if not worst.has(printed.site.id) { @formulas.push_unique(printed.site) }

    edit so_far = worst.get_or_insert(printed.site.id, :exact)
    so_far = worse(so_far, accuracy.of(number.value, digits))
  }

  @formulas.sort_by(site => site.id)
  @trials.push(Trial { digits, worst, decisions: run.decisions.totals(), stop: run.stop })
}

// After a decision that went astray, the shadows follow the wrong path too, and so vouch for
// nothing.
fn Trial.is_survived_by(self, formula: Site, wanted: Digits) -> Bool {
  claim if result {
    @stop is none
      and @decisions.disagreed == 0
      and @decisions.unchecked == 0
      and @worst.get(formula.id) is some(correct)
      and (correct == :exact or (correct is :approximate(tenths) and tenths / 10 >= wanted))
  }

  is_sound = @stop is none and @decisions.disagreed == 0 and @decisions.unchecked == 0
  is_sound and @worst.get(formula.id) is some(correct) and correct.keeps(wanted)
}

// Returns the position of the trial from which the formula survives every one, or none if it fails
// the last. Passing at some lower precision, by luck, doesn't count.
pub fn Sweep.safe_from(self, formula: Site, wanted: Digits) -> Size? {
  claim match result {
    some(first) => first < @trials.size
      and (first == 0 or not @trials[first - 1].is_survived_by(formula, wanted))
      and every at in first..@trials.size { @trials[at].is_survived_by(formula, wanted) }
    none => @trials.is_empty() or not @trials[@trials.size - 1].is_survived_by(formula, wanted)
  }

  last_failure = @trials.find_last_where(trial => not trial.is_survived_by(formula, wanted))
  first = if last_failure is some(at) { at + 1 } else { 0 }
  if first < @trials.size { first } else { none }
}
