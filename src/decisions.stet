// Makes each decision by the rounded numbers, and keeps a tally of what their shadows would say.
import big { Integer }
import ./arithmetic { exact_order }
import ./bounds { Bounds }
import ./fraction { Fraction }
import ./int_value { IntValue }
import ./program { Relation, Site }
import ./ratios { Ratio }
import ./rounding { Scaled }
import ./shadow { Limit }
import ./value { Number }

// `doubt` is the first disagreement, by time, or until there's one, the first unchecked decision.
pub type Decisions { tallies: Map<Int, Tally>, doubt: Doubt? = none }
  claim every id, tally in @tallies {
    tally.site.id == id and (tally.first_disagreement is none) == (tally.counts.disagreed == 0)
  }

  // No doubt is ever forgotten, or played down.
  claim every _, tally in @tallies {
    (tally.counts.disagreed == 0 or @doubt is some(:disagreement(_)))
      and (tally.counts.unchecked == 0 or @doubt is not none)
  }

pub data Tally { site: Site, counts: Counts, first_disagreement: Disagreement? }

// A decision is unchecked if a shadow that it needed was lost, and no bounds settle it.
pub data Counts { agreed: Count = 0, disagreed: Count = 0, unchecked: Count = 0 }

type Count = Int where it >= 0

// `occasion` is 1 for the first time that the site was reached.
pub data Disagreement { occasion: Int, question: Question }

pub type Question =
  | comparison(Number, Relation, Number, answer: Bool)
  | floor(Number, answer: Int)
  | whole(Number, answer: Int)

type Verdict = agreed | disagreed | unchecked

pub type Doubt = disagreement(line: Int) | unchecked(line: Int)

// As with a Value, `==` would let the interpreter steer by what the shadows said.
sealed NoEquality

// The doubt at one moment of a run, which the interpreter can keep but can't read.
pub type Caution { doubt: Doubt?, no_equality: NoEquality<()> }

// package.stet keeps this from the interpreter.
pub fn Caution.doubt(self) -> Doubt? { @doubt }

pub fn Decisions.new() -> Decisions {
  claim result.doubt is none

  Decisions { tallies: Map() }
}

pub fn Counts.total(self) -> Int { @agreed + @disagreed + @unchecked }

pub spec fn Decisions.counts_at(self, site: Site) -> Counts {
  if @tallies.get(site.id) is some(tally) { tally.counts } else { Counts {} }
}

// Whether `after` is `before` with one more decision, counted under the right heading.
pub spec fn counts_one(before: Counts, after: Counts, is_checked: Bool, agrees: Bool) -> Bool {
  after.agreed == before.agreed + (if is_checked and agrees { 1 } else { 0 })
    and after.disagreed == before.disagreed + (if is_checked and not agrees { 1 } else { 0 })
    and after.unchecked == before.unchecked + (if is_checked { 0 } else { 1 })
}

// The first disagreement takes the place of any other doubt, and the first unchecked decision only
// of none.
pub spec fn doubt_after(before: Doubt?, line: Int, is_checked: Bool, agrees: Bool) -> Doubt? {
  if before is some(:disagreement(_)) { return before }
  if is_checked and not agrees { return :disagreement(line) }
  if before is none and not is_checked { :unchecked(line) } else { before }
}

// Whether these are the decisions `before`, with one more at `site`, and no other change of count
// or of doubt.
pub spec fn Decisions.adds_one(
  self,
  before: Decisions,
  site: Site,
  is_checked: Bool,
  agrees: Bool,
) -> Bool {
  counts_one(before.counts_at(site), @counts_at(site), is_checked, agrees)
    and @doubt == doubt_after(before.doubt, site.line, is_checked, agrees)
    and every other: Site {
      other.id == site.id or @counts_at(other) == before.counts_at(other)
    }
}

// Whether the one decision since `before` was counted as checked.
pub spec fn Decisions.was_checked(self, before: Decisions, site: Site) -> Bool {
  @counts_at(site).unchecked == before.counts_at(site).unchecked
}

// Whether the one decision since `before` was counted as agreeing.
pub spec fn Decisions.was_agreed(self, before: Decisions, site: Site) -> Bool {
  @counts_at(site).agreed > before.counts_at(site).agreed
}

pub spec fn has_floor(value: Ratio, below: Int) -> Bool {
  below * value.bottom <= value.top < (below + 1) * value.bottom
}

pub spec fn is_true(left: Int, relation: Relation, right: Int) -> Bool {
  match relation {
    :less => left < right
    :at_most => left <= right
    :greater => left > right
    :at_least => left >= right
    :equal => left == right
    :unequal => left != right
  }
}

pub fn Decisions.compare(
  edit self,
  site: Site,
  a: Number,
  relation: Relation,
  b: Number,
  limit: Limit,
) -> Bool {
  claim result == is_true(exact_order(a.rounded, b.rounded), relation, 0)
  claim if a.value.shadow() is :exact(x) and b.value.shadow() is :exact(y) {
    exact_answer = is_true(x.top() * y.bottom(), relation, y.top() * x.bottom())
    @adds_one(old self, site, true, result == exact_answer)
  } else if a.value.shadow() is :unknown(_) or b.value.shadow() is :unknown(_) {
    @adds_one(old self, site, false, false)
  } else {
    // With bounds, a verdict holds for every value that each side could have.
    (is_checked, agrees) = (@was_checked(old self, site), @was_agreed(old self, site))
    @adds_one(old self, site, is_checked, agrees) and every x: Ratio {
      every y: Ratio {
        if is_checked and a.value.shadow().allows(x) and b.value.shadow().allows(y) {
          agrees == (result == is_true(x.order(y), relation, 0))
        }
      }
    }
  }

  answer = relation.accepts(arithmetic.compare(a.rounded, b.rounded))
  verdict: Verdict = match (a.value.shadow(), b.value.shadow()) {
    (:exact(x), :exact(y)) => if relation.accepts(x.compare(y)) == answer {
      :agreed
    } else {
      :disagreed
    }
    (x, y) => match (x.bounds(limit), y.bounds(limit)) {
      (some(left), some(right)) => verdict_within(left.value, relation, right.value, answer)
      else => :unchecked
    }
  }

  @count(site, verdict, :comparison(a, relation, b, answer))
  answer
}

// Returns none if the rounded number's floor doesn't fit in an Int.
pub fn Decisions.floor(edit self, site: Site, number: Number) -> IntValue? {
  claim result?.int == arithmetic.floor(number.rounded)
  claim if result is some(made) {
    made.inherits(number.value.shadow(), @was_checked(old self, site))
  }

  claim match (result?.int, number.value.shadow()) {
    (some(below), :exact(x)) =>
      @adds_one(old self, site, true, below * x.bottom() <= x.top() < (below + 1) * x.bottom())
    (some(below), :bounded(_, kept)) => {
      (is_checked, agrees) = (@was_checked(old self, site), @was_agreed(old self, site))
      @adds_one(old self, site, is_checked, agrees) and every x: Ratio {
        if is_checked and kept.value.contains(x) { agrees == has_floor(x, below) }
      }
    }
    (some(_), :unknown(_)) => @adds_one(old self, site, false, false)
    (none, _) => identical(self, old self)
  }

  answer = try arithmetic.floor(number.rounded)
  verdict = verdict_on(
    number,
    exact => exact.floor().to_int() == answer,
    kept => verdict_on_floor(kept, answer),
  )
  @count(site, verdict, :floor(number, answer))
  int_value.of_number(answer, number.value.shadow(), verdict != :unchecked)
}

// Makes an int of a number that's used as one. Returns none unless the rounded number is whole.
pub fn Decisions.whole(edit self, site: Site, number: Number) -> IntValue? {
  claim result?.int == arithmetic.to_int(number.rounded)
  claim if result is some(made) {
    made.inherits(number.value.shadow(), @was_checked(old self, site))
  }

  claim match (result?.int, number.value.shadow()) {
    (some(int), :exact(x)) => @adds_one(old self, site, true, x.is_ratio(int, 1))
    (some(int), :bounded(_, kept)) => {
      (is_checked, agrees) = (@was_checked(old self, site), @was_agreed(old self, site))
      @adds_one(old self, site, is_checked, agrees) and every x: Ratio {
        if is_checked and kept.value.contains(x) { agrees == (x.top == int * x.bottom) }
      }
    }
    (some(_), :unknown(_)) => @adds_one(old self, site, false, false)
    (none, _) => identical(self, old self)
  }

  answer = try arithmetic.to_int(number.rounded)
  verdict = verdict_on(
    number,
    exact => exact.compare(Fraction.whole(answer)) == 0,
    kept => verdict_on_whole(kept, answer),
  )
  @count(site, verdict, :whole(number, answer))
  int_value.of_number(answer, number.value.shadow(), verdict != :unchecked)
}

fn verdict_on(
  number: Number,
  agrees: fn(Fraction) -> Bool,
  judge: fn(Bounds) -> Verdict,
) -> Verdict {
  match number.value.shadow() {
    :exact(exact) => if agrees(exact) { :agreed } else { :disagreed }
    :bounded(_, kept) => judge(kept.value)
    :unknown(_) => :unchecked
  }
}

// Judges the answer to `a relation b` by every order that the two could be in.
fn verdict_within(a: Bounds, relation: Relation, b: Bounds, answer: Bool) -> Verdict {
  claim every x: Ratio {
    every y: Ratio {
      if result != :unchecked and a.contains(x) and b.contains(y) {
        (result == :agreed) == (answer == is_true(x.order(y), relation, 0))
      }
    }
  }

  (least, greatest) = (arithmetic.compare(a.low, b.high), arithmetic.compare(a.high, b.low))
  prove every x: Ratio {
    every y: Ratio {
      if a.contains(x) and b.contains(y) { least <= x.order(y) <= greatest }
    }
  } by {
    ratios.order_of_scaled(a.low, b.high)
    ratios.order_only_rises(ratios.of_scaled(a.low), ratios.of_scaled(b.high), x, y)

    // The greatest order is at the other two bounds.
    ratios.order_of_scaled(a.high, b.low)
    ratios.order_only_rises(x, y, ratios.of_scaled(a.high), ratios.of_scaled(b.low))
  }

  if not may_give(relation, least, greatest, not answer) { return :agreed }
  if may_give(relation, least, greatest, answer) { :unchecked } else { :disagreed }
}

// Whether the relation gives this answer for some order from `least` to `greatest`.
fn may_give(relation: Relation, least: Int, greatest: Int, answer: Bool) -> Bool {
  (least < 0 and relation.if_less == answer)
    or (least <= 0 <= greatest and relation.if_equal == answer)
    or (greatest > 0 and relation.if_greater == answer)
}

fn verdict_on_floor(kept: Bounds, below: Int) -> Verdict {
  claim every x: Ratio {
    if result != :unchecked and kept.contains(x) { (result == :agreed) == has_floor(x, below) }
  }

  prove bounds.exactly(arithmetic.whole(below)).contains(Ratio { top: below, bottom: 1 })

  // This may not fit in an Int.
  above = Scaled { coefficient: Integer.from_int(below).add_int(1), exponent: 0 }
  prove bounds.exactly(above).contains(Ratio { top: below + 1, bottom: 1 })
  match (
    verdict_within(kept, :at_least, bounds.exactly(arithmetic.whole(below)), true),
    verdict_within(kept, :less, bounds.exactly(above), true),
  ) {
    (:agreed, :agreed) => :agreed
    (:disagreed, _) | (_, :disagreed) => :disagreed
    else => :unchecked
  }
}

fn verdict_on_whole(kept: Bounds, int: Int) -> Verdict {
  claim every x: Ratio {
    if result != :unchecked and kept.contains(x) {
      (result == :agreed) == (x.top == int * x.bottom)
    }
  }

  prove bounds.exactly(arithmetic.whole(int)).contains(Ratio { top: int, bottom: 1 })
  verdict_within(kept, :equal, bounds.exactly(arithmetic.whole(int)), true)
}

fn Decisions.count(edit self, site: Site, verdict: Verdict, question: Question) {
  claim @adds_one(old self, site, verdict != :unchecked, verdict == :agreed)

  edit tally = @tallies.get_or_insert_by(site.id, () => Tally {
    site,
    counts: Counts {},
    first_disagreement: none,
  })

  match verdict {
    :agreed => tally.counts.agreed += 1
    :disagreed => tally.counts.disagreed += 1
    :unchecked => tally.counts.unchecked += 1
  }

  if verdict == :disagreed and tally.first_disagreement is none {
    tally.first_disagreement = Disagreement { occasion: tally.counts.total(), question }
  }

  match (verdict, @doubt) {
    (:disagreed, none | some(:unchecked(_))) => @doubt = :disagreement(site.line)
    (:unchecked, none) => @doubt = :unchecked(site.line)
    else => {}
  }
}

// Returns the caution for a value that's printed now.
pub fn Decisions.caution(self) -> Caution {
  claim result.doubt == @doubt

  // With no caution, every decision so far was checked, and agreed.
  claim every site: Site {
    if result.doubt is none {
      @counts_at(site).disagreed == 0 and @counts_at(site).unchecked == 0
    }
  }

  Caution { doubt: @doubt, no_equality: NoEquality(()) }
}

// These are in the order of the source.
pub fn Decisions.by_site(self) -> List<Tally> {
  claim is_permutation(result, @tallies.values())

  @tallies.values().sorted_by(tally => (tally.site.line, tally.site.id))
}

pub fn Decisions.totals(self) -> Counts {
  claim result.agreed == @tallies.values().sum(tally => tally.counts.agreed)
  claim result.disagreed == @tallies.values().sum(tally => tally.counts.disagreed)
  claim result.unchecked == @tallies.values().sum(tally => tally.counts.unchecked)

  // No doubtful decision goes missing from the totals.
  claim every site: Site {
    @counts_at(site).disagreed <= result.disagreed
      and @counts_at(site).unchecked <= result.unchecked
  }

  all = @tallies.values().map(tally => tally.counts)
  Counts {
    agreed: all.sum(counts => counts.agreed),
    disagreed: all.sum(counts => counts.disagreed),
    unchecked: all.sum(counts => counts.unchecked),
  }
}
