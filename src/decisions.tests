import ./samples { between, number, setup }

const site = Site { id: 1, line: 1, text: "a < b" }

fn Decisions.ask(edit self, a: Str, relation: Relation, b: Str) -> Bool {
  @compare(site, Frozen.of(number(a)), relation, Frozen.of(number(b)), setup().limit)
}

test "the rounded numbers decide, and the first disagreement is kept" {
  var decisions = Decisions.new()
  expect decisions.ask("1", :less, "2")
  expect not decisions.ask("1", :less, "1.001")
  expect not decisions.ask("5", :less, "5.001")
  expect decisions.totals() == Counts { agreed: 1, disagreed: 2 }
  expect decisions.by_site()[0].first_disagreement?.occasion == 2
}

test "a different order is no disagreement if the answer is the same" {
  var decisions = Decisions.new()
  expect decisions.ask("1", :at_most, "1.001")
  expect decisions.totals() == Counts { agreed: 1 }
}

test "a comparison with a lost shadow that has no bounds is unchecked, however obvious" {
  var decisions = Decisions.new()
  expect decisions.ask("1", :less, "1e30")
  expect decisions.ask("1e30", :equal, "1e30")
  expect decisions.totals() == Counts { unchecked: 2 }
}

test "a floor is a decision" {
  var decisions = Decisions.new()
  expect decisions.floor(site, Frozen.of(number("2.5001")))?.int == 2
  expect decisions.floor(site, Frozen.of(number("2.9999")))?.int == 3
  expect decisions.floor(site, Frozen.of(number("1e-30")))?.int == 0
  expect decisions.floor(site, Frozen.of(number("1e19"))) is none
  expect decisions.totals() == Counts { agreed: 1, disagreed: 1, unchecked: 1 }
}

test "so is using a number as an int" {
  var decisions = Decisions.new()
  expect decisions.whole(site, Frozen.of(number("1230")))?.int == 1230
  expect decisions.whole(site, Frozen.of(number("1234")))?.int == 1230
  expect decisions.whole(site, Frozen.of(number("2.0001")))?.int == 2
  expect decisions.whole(site, Frozen.of(number("2.5"))) is none
  expect decisions.totals() == Counts { agreed: 1, disagreed: 2 }
}

test "each place keeps its own counts, and the totals have them all" {
  var decisions = Decisions.new()
  for id, right in ["1.001", "1e30", "2", "1.001"] {
    place = Site { id, line: 4 - id, text: "" }
    _ = decisions.compare(
      place,
      Frozen.of(number("1")),
      :less,
      Frozen.of(number(right)),
      setup().limit,
    )
  }

  expect decisions.totals() == Counts { agreed: 1, disagreed: 2, unchecked: 1 }
  expect decisions.by_site().map(tally => tally.counts) == [
    Counts { disagreed: 1 },
    Counts { agreed: 1 },
    Counts { unchecked: 1 },
    Counts { disagreed: 1 },
  ]
}

test "bounds settle a comparison just if all the values within them give one answer" {
  (relation, answer) = (each(Relation.all), each(false, true))
  ends = [(0, 0), (0, 1), (0, 2), (1, 1), (1, 2), (2, 2)]
  for (a_low, a_high) in ends {
    for (b_low, b_high) in ends {
      var agreements = Set<Bool>()
      for a in a_low..=a_high {
        for b in b_low..=b_high { agreements.add(relation.accepts(a - b) == answer) }
      }

      expected: Verdict = if agreements.size == 2 {
        :unchecked
      } else if agreements.has(true) {
        :agreed
      } else {
        :disagreed
      }

      (a, b) = (between("{a_low}", "{a_high}"), between("{b_low}", "{b_high}"))
      expect verdict_within(a, relation, b, answer) == expected
    }
  }
}

test "a floor takes in its own whole number, and not the next" {
  expect verdict_on_floor(between("2", "2.999"), 2) == :agreed
  expect verdict_on_floor(between("-1e-999999999", "-1e-999999999"), -1) == :agreed
  expect verdict_on_floor(each(between("2.5", "3"), between("1.9", "2"), between("1", "4")), 2)
    == :unchecked
  expect verdict_on_floor(each(between("3", "1e999999999"), between("1", "1.999")), 2) == :disagreed
  expect verdict_on_floor(between("9223372036854775807", "9223372036854775807.9"), Int.max_value())
    == :agreed
}

test "a number is an int only if its bounds meet there" {
  expect verdict_on_whole(between("2", "2.000"), 2) == :agreed
  expect verdict_on_whole(each(between("2", "2.1"), between("1.9", "2.1")), 2) == :unchecked
  expect verdict_on_whole(between("2.001", "2.1"), 2) == :disagreed
}
