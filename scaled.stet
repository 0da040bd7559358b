// Long lists of outcomes, whose probabilities are kept as multiples of a unit.
//
// A draw's odds then change only the unit, however long the list is. And where the multiples are
// whole numbers, adding two lists needs no cancelling, which is most of what a fraction costs.

part of tally

// Each `probability` here is in units. A copy shares the list.
type Scaled { unit: Fraction, outcomes: Frozen<List<Outcome>> }
  claim @unit.value().top > 0 and all_possible(@outcomes) and each_score_once(@outcomes)

fn Scaled.new(take outcomes: List<Outcome>) -> Scaled {
  proved require all_possible(outcomes) and each_score_once(outcomes)
  claim every payoff: Payoff { result.pays(payoff) == expected(outcomes, payoff) }
  claim identical(result.outcomes.value, outcomes)

  Scaled { unit: fraction.from_whole(Whole(1)), outcomes: Frozen.of(outcomes) }
}

fn Scaled.times(self, weight: Whole) -> Scaled {
  proved require weight.value() > 0
  claim every payoff: Payoff {
    result.pays(payoff).equals(@pays(payoff).times(weight.value()))
  }

  claim identical(result.outcomes, @outcomes)

  Scaled { ..self, unit: @unit.times(weight) }
}

fn Scaled.over(self, total: Whole) -> Scaled {
  proved require total.value() > 0
  claim every payoff: Payoff {
    result.pays(payoff).equals(@pays(payoff).over(total.value()))
  }

  claim identical(result.outcomes, @outcomes)

  Scaled { ..self, unit: @unit.over(total) }
}

fn Scaled.add(self, other: Scaled) -> Scaled {
  claim every payoff: Payoff {
    result.pays(payoff).equals(@pays(payoff).plus(other.pays(payoff)))
  }

  claim every limits: Limits {
    if @is_within(limits) and other.is_within(limits) { result.is_within(limits) }
  }

  unit = unit_for_sum(self, other)
  (mine, theirs) = (@unit.div(unit), other.unit.div(unit))
  outcomes = merge(@outcomes, mine, other.outcomes, theirs)
  prove every payoff: Payoff {
    expected(outcomes, payoff).mul(unit.value()).equals(@pays(payoff).plus(other.pays(payoff)))
  } by {
    (a, b) = (expected(@outcomes, payoff), expected(other.outcomes, payoff))

    // Each list pays the same in the new unit as in its own.
    unit_changes(a, mine.value(), unit.value(), @unit.value())
    unit_changes(b, theirs.value(), unit.value(), other.unit.value())
    sum_in_units(
      expected(outcomes, payoff),
      a.mul(mine.value()),
      b.mul(theirs.value()),
      unit.value(),
      @pays(payoff),
      other.pays(payoff),
    )
  }

  Scaled { unit, outcomes: Frozen.of(outcomes) }
}

// Moves any factor that all the multiples share with `total` into the unit. Otherwise they would
// grow with each event, even where the probabilities don't.
fn Scaled.reduced(take self, total: Whole) -> Scaled {
  proved require total.value() > 0
  claim every payoff: Payoff { result.pays(payoff).equals(@pays(payoff)) }
  claim every limits: Limits {
    if @is_within(limits) { result.is_within(limits) }
  }

  common = @common_factor(total) else return self
  var outcomes = copy @outcomes.value
  divide(edit outcomes, common)
  unit = @unit.times(common)
  proof unit_makes_up_for_dividing(self, outcomes, unit.value(), common.value())
  Scaled { unit, outcomes: Frozen.of(outcomes) }
}

// Adds up the last two lists for as long as they're about the same size. So those that are left
// take less than twice the room of the first, and no outcome is copied often.
fn add_lists_of_like_size(edit lists: List<Scaled>) {
  claim can_stand_for(lists, old lists)

  while lists is [.., earlier, last] and earlier.outcomes.size <= 2 * last.outcomes.size {
    invariant can_stand_for(lists, old lists)
    decreases lists.size

    add_last_two(edit lists)
  }
}

fn sum_of_lists(take lists: List<Scaled>) -> Scaled {
  proved require not lists.is_empty()
  claim every payoff: Payoff { result.pays(payoff).equals(all_pay(lists, payoff)) }
  claim every limits: Limits {
    if all_within(lists, limits) { result.is_within(limits) }
  }

  spec all = lists
  var left = lists
  while left.size > 1 {
    invariant left.size > 0 and can_stand_for(left, all)
    decreases left.size

    add_last_two(edit left)
  }

  left.pop() else never
}

// It's inline so that the loops above can be seen to end without its claim.
inline fn add_last_two(edit lists: List<Scaled>) {
  proved require lists.size >= 2
  claim lists.size == (old lists).size - 1 and can_stand_for(lists, old lists)

  at = lists.size - 2
  sum = lists[at].add(lists[at + 1])
  proof last_two_are_added(lists, sum)
  lists.truncate(at)
  lists.push(sum)
}

// Returns the outcomes of both lists, with each list's probabilities multiplied by its factor.
fn merge(a: [Outcome], a_factor: Fraction, b: [Outcome], b_factor: Fraction) -> List<Outcome> {
  spec m = a_factor.value()
  spec n = b_factor.value()
  proved require all_possible(a) and each_score_once(a) and m.top > 0
  proved require all_possible(b) and each_score_once(b) and n.top > 0
  claim all_possible(result) and each_score_once(result)
  claim every payoff: Payoff {
    expected(result, payoff).equals(expected(a, payoff).mul(m).plus(expected(b, payoff).mul(n)))
  }

  claim every limits: Limits {
    if are_within(a, limits) and are_within(b, limits) { are_within(result, limits) }
  }

  var merged = List<Outcome>(), i = 0, j = 0
  merged.reserve(a.size + b.size)
  while i < a.size or j < b.size {
    invariant all_possible(merged) and each_score_once(merged)
    invariant is_merge_of(merged, a[..i], m, b[..j], n)
    invariant if merged.last() is some(top) {
      (i == a.size or top.score < a[i].score) and (j == b.size or top.score < b[j].score)
    }

    decreases a.size - i + b.size - j

    if j == b.size or (i < a.size and a[i].score < b[j].score) {
      next = Outcome { score: a[i].score, probability: a[i].probability.mul(a_factor) }
      proof merge_takes_first(merged, a, i, m, b[..j], n, next)
      merged.push(next)
      i += 1
    } else if i == a.size or b[j].score < a[i].score {
      next = Outcome { score: b[j].score, probability: b[j].probability.mul(b_factor) }
      proof merge_takes_second(merged, a[..i], m, b, j, n, next)
      merged.push(next)
      j += 1
    } else {
      (first, second) = (a[i].probability.mul(a_factor), b[j].probability.mul(b_factor))
      next = Outcome { score: a[i].score, probability: first.add(second) }
      proof merge_takes_both(merged, a, i, m, b, j, n, first.value(), second.value(), next)
      merged.push(next)
      (i, j) = (i + 1, j + 1)
    }
  }

  // A memory may keep this for a long time.
  merged.shrink_to_fit()
  merged
}

// The claims above are written in terms of these definitions, which are never compiled.

spec fn Scaled.pays(self, payoff: Payoff) -> Ratio {
  expected(@outcomes, payoff).mul(@unit.value())
}

spec fn Scaled.is_within(self, limits: Limits) -> Bool { are_within(@outcomes, limits) }

spec fn all_pay(lists: [Scaled], payoff: Payoff) -> Ratio {
  last = lists.last() else return exactly(0)
  all_pay(lists[..lists.size - 1], payoff).plus(last.pays(payoff))
}

spec fn all_within(lists: [Scaled], limits: Limits) -> Bool {
  every list in lists { list.is_within(limits) }
}

// Whether these lists pay the same in all as the others, and are within any limits that those are.
spec fn can_stand_for(lists: [Scaled], others: [Scaled]) -> Bool {
  (every payoff: Payoff { all_pay(lists, payoff).equals(all_pay(others, payoff)) })
    and every limits: Limits {
      if all_within(others, limits) { all_within(lists, limits) }
    }
}
