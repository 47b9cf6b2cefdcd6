import ./samples { number }

const site = Site { id: 1, line: 1, text: "a < b" }

fn Decisions.ask(edit self, a: Str, relation: Relation, b: Str) -> Bool {
  @compare(site, Frozen.of(number(a)), relation, Frozen.of(number(b)))
}

test "the rounded numbers decide, and the first disagreement is kept" {
  var decisions = Decisions.new()
  expect decisions.ask("1", :less, "2")
  expect not decisions.ask("1", :less, "1.001")
  expect not decisions.ask("5", :less, "5.001")
  expect decisions.totals() == Counts { agreed: 1, disagreed: 2 }
  expect decisions.by_site()[0].first_disagreement?.occasion == 2
}

test "a different order is no disagreement if the answer is the same" {
  var decisions = Decisions.new()
  expect decisions.ask("1", :at_most, "1.001")
  expect decisions.totals() == Counts { agreed: 1 }
}

test "a comparison with a lost shadow is unchecked, however obvious" {
  var decisions = Decisions.new()
  expect decisions.ask("1", :less, "1e30")
  expect decisions.ask("1e30", :equal, "1e30")
  expect decisions.totals() == Counts { unchecked: 2 }
}

test "a floor is a decision" {
  var decisions = Decisions.new()
  expect decisions.floor(site, Frozen.of(number("2.5001"))) == 2
  expect decisions.floor(site, Frozen.of(number("2.9999"))) == 3
  expect decisions.floor(site, Frozen.of(number("1e-30"))) == 0
  expect decisions.floor(site, Frozen.of(number("1e19"))) is none
  expect decisions.totals() == Counts { agreed: 1, disagreed: 1, unchecked: 1 }
}

test "so is using a number as an int" {
  var decisions = Decisions.new()
  expect decisions.whole(site, Frozen.of(number("1230"))) == 1230
  expect decisions.whole(site, Frozen.of(number("1234"))) == 1230
  expect decisions.whole(site, Frozen.of(number("2.0001"))) == 2
  expect decisions.whole(site, Frozen.of(number("2.5"))) is none
  expect decisions.totals() == Counts { agreed: 1, disagreed: 2 }
}
