// Why mixing tallies averages what each payoff is worth.

part of tally

// Multiplying by the weights.

// Whether `after` pays what `before` does, and `weight` times what `added` does.
spec fn has_gained(after: [Portion], before: [Portion], added: [Portion], weight: Int) -> Bool {
  opaque

  every payoff: Payoff {
    expected(after, payoff)
      .equals(expected(before, payoff).plus(expected(added, payoff).times(weight)))
  }
}

proof fn gain_takes_portion(
  after: [Portion],
  before: [Portion],
  added: [Portion],
  at: Int,
  weight: Int,
  next: Portion,
) {
  require 0 <= at < added.size, has_gained(after, before, added[..at], weight)
  require next.score == added[at].score
  require next.amount.value().equals(added[at].amount.value().times(weight))
  claim has_gained(after + [next], before, added[..at + 1], weight)

  prove every payoff: Payoff {
    expected(after + [next], payoff)
      .equals(expected(before, payoff).plus(expected(added[..at + 1], payoff).times(weight)))
  } by {
    (base, done, worth) =
      (expected(before, payoff), expected(added[..at], payoff), added[at].worth(payoff))
    factors_commute(next.amount.value(), added[at].amount.value(), weight, payoff.of(next.score))
    ratio.sums_of_equals(
      expected(after, payoff),
      base.plus(done.times(weight)),
      next.worth(payoff),
      worth.times(weight),
    )
    times_distributes(base, done, worth, weight)
  }
}

// Whether the portions and the lists together pay the weighted sum of what the parts do.
spec fn is_sum_of(portions: [Portion], lists: [Scaled], parts: [Part]) -> Bool {
  opaque

  every payoff: Payoff {
    expected(portions, payoff)
      .plus(all_pay(lists, payoff))
      .equals(weighted_sum(shares_of(parts, payoff)))
  }
}

proof fn lists_take_part(
  before: [Portion],
  after: [Portion],
  lists_before: [Scaled],
  lists: [Scaled],
  parts: [Part],
  part: Part,
) {
  require is_sum_of(before, lists_before, parts)
  require has_gained(after, before, portions_of(part.tally.short), part.weight)
  require every payoff: Payoff {
    all_pay(lists, payoff).equals(
      all_pay(lists_before, payoff).plus(pays_if_any(part.tally.long, payoff).times(part.weight))
    )
  }

  claim is_sum_of(after, lists, parts + [part])

  prove every payoff: Payoff {
    expected(after, payoff)
      .plus(all_pay(lists, payoff))
      .equals(weighted_sum(shares_of(parts + [part], payoff)))
  } by {
    (shares, value) = (shares_of(parts + [part], payoff), part.tally.pays(payoff))
    (few, many) = (expected(before, payoff), all_pay(lists_before, payoff))
    prove shares[..parts.size] == shares_of(parts, payoff) and shares[..parts.size + 1] == shares
    prove shares[parts.size] == Share { weight: part.weight, value }
    both_gain(
      expected(after, payoff),
      few,
      expected(portions_of(part.tally.short), payoff),
      all_pay(lists, payoff),
      many,
      pays_if_any(part.tally.long, payoff),
      part.weight,
    )
    ratio.sum_takes_share(shares, parts.size, few.plus(many), value, value.times(part.weight))
  }
}

proof fn sum_is_kept(before: [Portion], after: [Portion], lists: [Scaled], parts: [Part]) {
  require is_sum_of(before, lists, parts), pay_the_same(after, before)
  claim is_sum_of(after, lists, parts)

  prove every payoff: Payoff {
    expected(after, payoff)
      .plus(all_pay(lists, payoff))
      .equals(weighted_sum(shares_of(parts, payoff)))
  } by {
    many = all_pay(lists, payoff)
    ratio.sums_of_equals(expected(after, payoff), expected(before, payoff), many, many)
  }
}

// Combining equal scores.

spec fn pay_the_same(a: [Portion], b: [Portion]) -> Bool {
  opaque

  every payoff: Payoff { expected(a, payoff).equals(expected(b, payoff)) }
}

proof fn pushing_pays_the_same(merged: [Portion], sorted: [Portion], at: Int) {
  require 0 <= at < sorted.size, pay_the_same(merged, sorted[..at])
  claim pay_the_same(merged + [sorted[at]], sorted[..at + 1])

  prove every payoff: Payoff {
    expected(merged + [sorted[at]], payoff).equals(expected(sorted[..at + 1], payoff))
  } by {
    worth = sorted[at].worth(payoff)
    ratio.sums_of_equals(expected(merged, payoff), expected(sorted[..at], payoff), worth, worth)
  }
}

// `after` is `before`, with the portion at `at` added to its last one.
proof fn joining_pays_the_same(before: [Portion], after: [Portion], sorted: [Portion], at: Int) {
  require 0 <= at < sorted.size, pay_the_same(before, sorted[..at])
  require after.size == before.size > 0

  spec last = before.size - 1

  require identical(after[..last], before[..last])
  require after[last].score == before[last].score == sorted[at].score
  require after[last].amount.value()
    .equals(before[last].amount.value().plus(sorted[at].amount.value()))

  claim pay_the_same(after, sorted[..at + 1])

  prove every payoff: Payoff {
    expected(after, payoff).equals(expected(sorted[..at + 1], payoff))
  } by {
    (rest, worth, pay) =
      (expected(before[..last], payoff), sorted[at].worth(payoff), payoff.of(sorted[at].score))
    (had, added) = (before[last].amount.value(), sorted[at].amount.value())
    prove expected(before, payoff) == rest.plus(had.times(pay))
    ratio.sums_of_equals(rest, rest, after[last].worth(payoff), had.plus(added).times(pay))
    times_distributes(rest, had, added, pay)
    ratio.sums_of_equals(expected(before, payoff), expected(sorted[..at], payoff), worth, worth)
  }
}

proof fn sorting_pays_the_same(merged: [Portion], sorted: [Portion], portions: [Portion]) {
  require pay_the_same(merged, sorted), is_permutation(sorted, portions)
  claim pay_the_same(merged, portions)

  prove every payoff: Payoff { expected(sorted, payoff) == expected(portions, payoff) } by {
    order_is_ignored(sorted, portions, payoff)
  }
}

proof fn order_is_ignored(a: [Portion], b: [Portion], payoff: Payoff) {
  require is_permutation(a, b)
  decreases a.size
  claim expected(a, payoff) == expected(b, payoff)

  if a.last() is some(last) {
    at = b.find_where(portion => identical(portion, last)) else never
    portion_can_come_last(b, at, payoff)
    order_is_ignored(a[..a.size - 1], b[..at] + b[at + 1..], payoff)
  }
}

proof fn portion_can_come_last(portions: [Portion], at: Int, payoff: Payoff) {
  require 0 <= at < portions.size
  decreases portions.size

  spec others = portions[..at] + portions[at + 1..]
  claim expected(portions, payoff) == expected(others, payoff).plus(portions[at].worth(payoff))

  last = portions.size - 1
  if at < last {
    earlier = portions[..last]
    portion_can_come_last(earlier, at, payoff)
    prove identical(others[..last - 1], earlier[..at] + earlier[at + 1..])
  }
}

// Dividing by the total weight.

spec fn is_divided(after: Portion, before: Portion, total: Int) -> Bool {
  total > 0
    and after.score == before.score
    and after.amount.value().equals(before.amount.value().over(total))
}

spec fn are_divided(after: [Portion], before: [Portion], total: Int) -> Bool {
  after.size == before.size and every i in 0..after.size { is_divided(after[i], before[i], total) }
}

proof fn payoff_is_divided(after: [Portion], before: [Portion], total: Int, payoff: Payoff) {
  require total > 0, are_divided(after, before, total)
  decreases after.size
  claim expected(after, payoff).equals(expected(before, payoff).over(total))

  last = after.size - 1
  if last >= 0 {
    (rest, worth) = (expected(before[..last], payoff), before[last].worth(payoff))
    payoff_is_divided(after[..last], before[..last], total, payoff)
    factors_commute(
      after[last].amount.value(),
      before[last].amount.value().over(total),
      1,
      payoff.of(after[last].score),
    )
    ratio.sums_of_equals(
      expected(after[..last], payoff),
      rest.over(total),
      after[last].worth(payoff),
      worth.over(total),
    )
    over_distributes(rest, worth, total)
  }
}

// `mixed` and `scaled` are `merged` and `lists`, divided by the total weight.
proof fn sum_gives_means(
  merged: [Portion],
  lists: [Scaled],
  mixed: [Portion],
  scaled: Box<Scaled>?,
  parts: [Part],
) {
  spec total = total_weight(parts)

  require is_sum_of(merged, lists, parts)
  require total > 0, are_divided(mixed, merged, total), all_possible(merged)
  require every payoff: Payoff {
    pays_if_any(scaled, payoff).equals(all_pay(lists, payoff).over(total))
  }

  claim every payoff: Payoff {
    expected(mixed, payoff)
      .plus(pays_if_any(scaled, payoff))
      .equals(weighted_mean(shares_of(parts, payoff)))
  }

  claim expected(mixed, :one).plus(pays_if_any(scaled, :one)).equals(exactly(1))
  claim all_possible(mixed)

  prove every i in 0..mixed.size { mixed[i].amount.value().top > 0 }

  prove every payoff: Payoff {
    expected(mixed, payoff)
      .plus(pays_if_any(scaled, payoff))
      .equals(weighted_mean(shares_of(parts, payoff)))
  } by {
    (shares, few, many) =
      (shares_of(parts, payoff), expected(merged, payoff), all_pay(lists, payoff))
    prove weight_of(shares) == total
    payoff_is_divided(mixed, merged, total, payoff)
    ratio.sums_of_equals(
      expected(mixed, payoff),
      few.over(total),
      pays_if_any(scaled, payoff),
      many.over(total),
    )
    over_distributes(few, many, total)
    ratio.scaling_equals(few.plus(many), weighted_sum(shares), total)
  }

  prove weight_of(shares_of(parts, :one)) == total
  probabilities_add_up_to_weight(parts)
  ratio.over_undoes_times(exactly(1), weighted_sum(shares_of(parts, :one)), total)
}

proof fn probabilities_add_up_to_weight(parts: [Part]) {
  decreases parts.size

  spec shares = shares_of(parts, :one)
  claim weighted_sum(shares).equals(exactly(total_weight(parts)))

  last = parts.size - 1
  if last >= 0 {
    probabilities_add_up_to_weight(parts[..last])
    prove shares[..last] == shares_of(parts[..last], :one) and shares[..last + 1] == shares
    ratio.sum_takes_share(
      shares,
      last,
      exactly(total_weight(parts[..last])),
      exactly(1),
      exactly(parts[last].weight),
    )
  }
}

// Reading a spread.

proof fn totals_are_payoffs(outcomes: [Outcome]) {
  spec portions = portions_of(outcomes)
  claim total_probability(outcomes) == expected(portions, :one)
  claim mean_score(outcomes) == expected(portions, :score)

  last = outcomes.size - 1
  if last >= 0 {
    prove identical(portions[..last], portions_of(outcomes[..last]))
    totals_are_payoffs(outcomes[..last])
  }
}

proof fn probability_is_payoff(outcomes: [Outcome], score: Int) {
  spec portions = portions_of(outcomes)

  require each_score_once(portions)

  claim probability_of(outcomes, score).equals(expected(portions, :one_for(score)))
  claim if outcomes.last() is some(top) and top.score < score {
    probability_of(outcomes, score) == exactly(0)
  }

  last = outcomes.size - 1
  if last >= 0 { probability_is_payoff(outcomes[..last], score) }
}

// The algebra that those need.

proof fn factors_commute(a: Ratio, b: Ratio, m: Int, n: Int) {
  require a.equals(b.times(m))
  claim a.times(n).equals(b.times(n).times(m))
}

proof fn times_distributes(base: Ratio, a: Ratio, b: Ratio, n: Int) {
  claim base.plus(a.times(n)).plus(b.times(n)) == base.plus(a.plus(b).times(n))
}

proof fn both_gain(
  a: Ratio,
  old_a: Ratio,
  to_a: Ratio,
  b: Ratio,
  old_b: Ratio,
  to_b: Ratio,
  n: Int,
) {
  require a.equals(old_a.plus(to_a.times(n))), b.equals(old_b.plus(to_b.times(n)))
  claim a.plus(b).equals(old_a.plus(old_b).plus(to_a.plus(to_b).times(n)))

  ratio.sums_of_equals(a, old_a.plus(to_a.times(n)), b, old_b.plus(to_b.times(n)))
}

proof fn over_distributes(a: Ratio, b: Ratio, n: Int) {
  require n > 0
  claim a.over(n).plus(b.over(n)).equals(a.plus(b).over(n))
}
