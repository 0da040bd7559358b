// Long lists of outcomes, whose probabilities are kept as multiples of a unit.
//
// A draw's odds then change only the unit, however long the list is. And where the multiples are
// whole numbers, adding two lists needs no cancelling, which is most of what a fraction costs.

part of tally

// A score's probability is its amount times the unit. A copy shares the list.
type Scaled { unit: Fraction, portions: Frozen<List<Portion>> }
  claim @unit.value().top > 0 and all_possible(@portions) and each_score_once(@portions)

fn Scaled.new(take portions: List<Portion>) -> Scaled {
  proved require all_possible(portions) and each_score_once(portions)
  claim every payoff: Payoff { result.pays(payoff) == expected(portions, payoff) }
  claim identical(result.portions.value, portions)

  portions.shrink_to_fit()  // A memory may keep it for a long time.
  Scaled { unit: fraction.from_whole(Whole(1)), portions: Frozen.of(portions) }
}

fn Scaled.times(self, weight: Whole) -> Scaled {
  proved require weight.value() > 0
  claim every payoff: Payoff {
    result.pays(payoff).equals(@pays(payoff).times(weight.value()))
  }

  claim identical(result.portions, @portions)

  Scaled { ..self, unit: @unit.times(weight) }
}

fn Scaled.over(self, total: Whole) -> Scaled {
  proved require total.value() > 0
  claim every payoff: Payoff {
    result.pays(payoff).equals(@pays(payoff).over(total.value()))
  }

  claim identical(result.portions, @portions)

  Scaled { ..self, unit: @unit.over(total) }
}

fn Scaled.add(self, other: Scaled) -> Scaled {
  claim every payoff: Payoff {
    result.pays(payoff).equals(@pays(payoff).plus(other.pays(payoff)))
  }

  claim every limits: Limits {
    if @is_within(limits) and other.is_within(limits) { result.is_within(limits) }
  }

  unit = unit_for_sum(self, other)
  (mine, theirs) = (@unit.div(unit), other.unit.div(unit))
  var merger = Merger { a: @portions, a_factor: mine, b: other.portions, b_factor: theirs }
  spec start = merger
  var portions = List<Portion>()
  portions.reserve(merger.unread())
  while merger.unread() > 0 {
    invariant merger.reads_the_same_as(start) and identical(portions, merger.merged)
    decreases merger.unread()

    portions.push(merger.next())
  }

  portions.shrink_to_fit()  // A memory may keep it for a long time.
  prove every payoff: Payoff {
    expected(portions, payoff).mul(unit.value()).equals(@pays(payoff).plus(other.pays(payoff)))
  } by {
    (a, b) = (expected(@portions, payoff), expected(other.portions, payoff))

    // Each list pays the same in the new unit as in its own.
    unit_changes(a, mine.value(), unit.value(), @unit.value())
    unit_changes(b, theirs.value(), unit.value(), other.unit.value())
    sum_in_units(
      expected(portions, payoff),
      a.mul(mine.value()),
      b.mul(theirs.value()),
      unit.value(),
      @pays(payoff),
      other.pays(payoff),
    )
  }

  Scaled { unit, portions: Frozen.of(portions) }
}

// Moves any factor that all the multiples share with `total` into the unit. Otherwise they would
// grow with each event, even where the probabilities don't.
fn Scaled.reduced(take self, total: Whole) -> Scaled {
  proved require total.value() > 0
  claim every payoff: Payoff { result.pays(payoff).equals(@pays(payoff)) }
  claim every limits: Limits {
    if @is_within(limits) { result.is_within(limits) }
  }

  common = @common_factor(total) else return self
  portions =
    @portions.map(portion => Portion { score: portion.score, amount: portion.amount.over(common) })
  unit = @unit.times(common)
  proof unit_makes_up_for_dividing(self, portions, unit.value(), common.value())
  Scaled { unit, portions: Frozen.of(portions) }
}

// Returns the outcomes that this list stands for, with some others added in.
fn Scaled.outcomes_with(self, others: [Outcome]) -> List<Outcome> {
  spec added = portions_of(others)
  proved require all_possible(added) and each_score_once(added)
  claim all_possible(portions_of(result)) and each_score_once(portions_of(result))
  claim every payoff: Payoff {
    expected(portions_of(result), payoff).equals(expected(added, payoff).plus(@pays(payoff)))
  }

  claim every limits: Limits {
    if @is_within(limits) and are_within(added, limits) { are_within(portions_of(result), limits) }
  }

  few = others.map(outcome => Portion { score: outcome.score, amount: outcome.probability })
  one = fraction.from_whole(Whole(1))
  var merger = Merger { a: few, a_factor: one, b: @portions, b_factor: @unit }
  spec start = merger
  var outcomes = List<Outcome>()
  outcomes.reserve(merger.unread())
  while merger.unread() > 0 {
    invariant merger.reads_the_same_as(start) and identical(portions_of(outcomes), merger.merged)
    decreases merger.unread()

    Portion { score, amount } = merger.next()
    outcomes.push(Outcome { score, probability: amount })
  }

  prove identical(portions_of(outcomes), merger.merged) and identical(few, added)
  prove is_merge_of(merger.merged, added, exactly(1), @portions, @unit.value())
  prove every payoff: Payoff {
    expected(added, payoff).mul(exactly(1)) == expected(added, payoff)
  }

  outcomes
}

// Adds up the last two lists for as long as they're about the same size. So those that are left
// take less than twice the room of the first, and no portion is copied often.
fn add_lists_of_like_size(edit lists: List<Scaled>) {
  claim can_stand_for(lists, old lists)

  while lists is [.., earlier, last] and earlier.portions.size <= 2 * last.portions.size {
    decreases lists.size

    add_last_two(edit lists)
  }
}

fn sum_of_lists(take lists: List<Scaled>) -> Scaled {
  proved require not lists.is_empty()
  claim every payoff: Payoff { result.pays(payoff).equals(all_pay(lists, payoff)) }
  claim every limits: Limits {
    if all_within(lists, limits) { result.is_within(limits) }
  }

  spec all = lists
  var left = lists
  while left.size > 1 {
    invariant left.size > 0 and can_stand_for(left, all)
    decreases left.size

    add_last_two(edit left)
  }

  left.pop() else never
}

// It's inline so that the loops above can be seen to end without its claim.
inline fn add_last_two(edit lists: List<Scaled>) {
  proved require lists.size >= 2
  claim lists.size == (old lists).size - 1 and can_stand_for(lists, old lists)

  at = lists.size - 2
  sum = lists[at].add(lists[at + 1])
  proof last_two_are_added(lists, sum)
  lists.truncate(at)
  lists.push(sum)
}

// The claims above are written in terms of these definitions, which are never compiled.

spec fn Scaled.pays(self, payoff: Payoff) -> Ratio {
  expected(@portions, payoff).mul(@unit.value())
}

spec fn Scaled.is_within(self, limits: Limits) -> Bool { are_within(@portions, limits) }

spec fn all_pay(lists: [Scaled], payoff: Payoff) -> Ratio {
  last = lists.last() else return exactly(0)
  all_pay(lists[..lists.size - 1], payoff).plus(last.pays(payoff))
}

spec fn all_within(lists: [Scaled], limits: Limits) -> Bool {
  every list in lists { list.is_within(limits) }
}

// Whether these lists pay the same in all as the others, and are within any limits that those are.
spec fn can_stand_for(lists: [Scaled], others: [Scaled]) -> Bool {
  (every payoff: Payoff { all_pay(lists, payoff).equals(all_pay(others, payoff)) })
    and every limits: Limits {
      if all_within(others, limits) { all_within(lists, limits) }
    }
}
