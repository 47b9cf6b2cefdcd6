// Gathers the runs of a program at a range of precisions, and finds the least that each printed
// value can bear.
import ./accuracy { Accuracy, has_correct_digits, worse }
import ./decisions { Counts }
import ./machine { Printed, Run, Stop }
import ./program { Site }
import ./rounding { Digits }

// `formulas` are the places that printed a number in any trial, in the order of the source.
pub type Sweep { pub readonly formulas: List<Site> = [], pub readonly trials: List<Trial> = [] }
  // A verdict names a range of precisions, so none in between may be left out.
  claim every at in 1..@trials.size { @trials[at].digits == @trials[at - 1].digits + 1 }

// `worst` has the worst accuracy that each formula was printed with, by its site's id.
pub data Trial { digits: Digits, worst: Map<Int, Accuracy>, decisions: Counts, stop: Stop? }

pub fn Sweep.new() -> Sweep {
  claim result.trials.is_empty()

  Sweep {}
}

// Whether the place with this id printed a number, and only ones with `wanted` correct digits.
pub spec fn prints_correctly(output: [Printed], id: Int, wanted: Int) -> Bool {
  (any printed in output { printed.site.id == id and printed.item is :number(_) })
    and every printed in output {
      if printed.site.id == id and printed.item is :number(number) {
        has_correct_digits(number.value, wanted)
      }
    }
}

// Whether a run went to its end, with every decision checked and agreeing.
pub spec fn is_beyond_doubt(run: Run) -> Bool {
  run.stop is none and every site: Site {
    run.decisions.counts_at(site).disagreed == 0 and run.decisions.counts_at(site).unchecked == 0
  }
}

pub fn Sweep.add(edit self, digits: Digits, run: Run) {
  proved require if @trials.last() is some(last) { digits == last.digits + 1 }
  spec count = (old @trials).size
  claim @trials.size == count + 1 and identical(@trials[..count], old @trials)
  claim @trials[count].digits == digits

  // No formula survives a run in which it failed or couldn't be checked.
  claim every formula: Site {
    every wanted: Digits {
      if @trials[count].is_survived_by(formula, wanted) {
        is_beyond_doubt(run) and prints_correctly(run.printed, formula.id, wanted)
      }
    }
  }

  add_formulas(edit @formulas, run.printed)
  worst = worst_accuracies(run.printed, digits)
  @trials.push(Trial { digits, worst, decisions: run.decisions.totals(), stop: run.stop })
}

// Adds the places that printed a number.
fn add_formulas(edit formulas: List<Site>, output: [Printed]) {
  var known = Set.of(formulas.map(site => site.id))
  for printed in output {
    if printed.item is :number(_) and known.add(printed.site.id) { formulas.push(printed.site) }
  }

  formulas.sort_by(site => site.id)
}

fn worst_accuracies(output: [Printed], digits: Digits) -> Map<Int, Accuracy> {
  claim every id, correct in result {
    every wanted: Digits {
      if correct.keeps(wanted) { prints_correctly(output, id, wanted) }
    }
  }

  var worst = Map<Int, Accuracy>()
  for at, printed in output {
    invariant every done in output[..at] {
      if done.item is :number(_) { worst.has(done.site.id) }
    }

    invariant every id, _ in worst {
      any done in output[..at] { done.site.id == id and done.item is :number(_) }
    }

    invariant every done in output[..at] {
      every wanted: Digits {
        if done.item is :number(number)
            and worst.get(done.site.id) is some(correct)
            and correct.keeps(wanted) {
          has_correct_digits(number.value, wanted)
        }
      }
    }

    :number(number) = printed.item else continue
    edit so_far = worst.get_or_insert(printed.site.id, :exact)
    so_far = worse(so_far, accuracy.of(number.value, digits))
  }

  worst
}

// After a decision that went astray, the shadows follow the wrong path too, and so vouch for
// nothing.
fn Trial.is_survived_by(self, formula: Site, wanted: Digits) -> Bool {
  claim if result {
    @stop is none
      and @decisions.disagreed == 0
      and @decisions.unchecked == 0
      and @worst.get(formula.id) is some(correct)
      and (correct == :exact
        or (correct is :approximate(tenths) | :at_least(tenths) and tenths / 10 >= wanted))
  }

  is_sound = @stop is none and @decisions.disagreed == 0 and @decisions.unchecked == 0
  is_sound and @worst.get(formula.id) is some(correct) and correct.keeps(wanted)
}

// Returns the position of the trial from which the formula survives every one, or none if it fails
// the last. Passing at some lower precision, by luck, doesn't count.
pub fn Sweep.safe_from(self, formula: Site, wanted: Digits) -> Size? {
  claim match result {
    some(first) => first < @trials.size
      and (first == 0 or not @trials[first - 1].is_survived_by(formula, wanted))
      and every at in first..@trials.size { @trials[at].is_survived_by(formula, wanted) }
    none => @trials.is_empty() or not @trials[@trials.size - 1].is_survived_by(formula, wanted)
  }

  last_failure = @trials.find_last_where(trial => not trial.is_survived_by(formula, wanted))
  first = if last_failure is some(at) { at + 1 } else { 0 }
  if first < @trials.size { first } else { none }
}
