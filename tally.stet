// The spread of the scores that a position can lead to.

part scaled, units, proofs/payoffs, proofs/scaling

import ./fraction { Fraction }
import ./game { Limits }
import ./ratio { Ratio, Share, exactly, weight_of, weighted_mean, weighted_sum }
import ./whole { Whole }

pub data Outcome { score: Int, probability: Fraction }

Outcome is Shown {
  fn text(self) -> Text { "{@score}: {@probability}" }
}

// Each score's probability, which is the sum of what it has in two lists.
pub type Tally {
  // A few outcomes, lowest score first. They don't share a denominator, since that could be far
  // larger than any of their own.
  outcomes: List<Outcome>,

  // The outcomes move here once there are more than a few.
  scaled: Box<Scaled>?,
}
  claim expected(@outcomes, :one).plus(pays_if_any(@scaled, :one)).equals(exactly(1))
  claim all_possible(@outcomes) and each_score_once(@outcomes)

// One draw of a chance event, and what follows it.
pub spec data Part { weight: Int, tally: Tally } where weight > 0

// The tally of a chance event, as its draws come in.
pub type Mix {
  // The draws' short lists, times their weights. Dividing by the total weight comes last, since
  // whole numbers are the cheapest to add.
  weighted: List<Outcome>,

  // How many outcomes there were when equal scores were last merged.
  merged_size: Size,

  // The draws' long lists, which are added up in pairs as they come.
  scaled: List<Scaled>,

  pub readonly parts: ProofOnly<List<Part>>,
}
  // Any bet on the outcomes so far pays the weighted sum of what it does on their parts.
  claim all_possible(@weighted) and is_sum_of(@weighted, @scaled, @parts)
  claim every limits: Limits {
    if @parts.all(part => part.tally.is_within(limits)) {
      are_within(@weighted, limits) and all_within(@scaled, limits)
    }
  }

// So few outcomes aren't worth scaling, or merging before the last draw.
const few_outcomes = 32

pub fn Tally.certain(score: Int) -> Tally {
  claim result.mean() == exactly(score)
  claim every other: Int { result.chance(other) == exactly(Int(other == score)) }
  claim every limits: Limits {
    result.is_within(limits) == (limits.lowest <= score <= limits.highest)
  }

  Tally { outcomes: [Outcome { score, probability: fraction.from_whole(Whole(1)) }], scaled: none }
}

pub fn Mix.new() -> Mix {
  claim result.parts.is_empty()

  Mix { weighted: [], merged_size: 0, scaled: [], parts: proof_only([]) }
}

// Takes in a draw. Equal scores are merged whenever the list has doubled, so that its room goes by
// the different outcomes, and not by the draws times the outcomes of each.
internal fn Mix.add(edit self, weight: Int, tally: Tally) {
  proved require weight > 0
  claim identical(@parts, old @parts + [Part { weight, tally }])

  spec part = Part { weight, tally }
  push_weighted(edit @weighted, weight, tally)
  push_scaled(edit @scaled, weight, tally)
  proof sum_takes_part(old @weighted, @weighted, old @scaled, @scaled, @parts, part)
  @parts = proof_only(@parts + [part])
  if @weighted.size > 2 * (@merged_size + few_outcomes) {
    spec unmerged = @weighted
    @weighted = merge_equal_scores(replace(edit @weighted, []))
    proof sum_is_kept(unmerged, @weighted, @scaled, @parts)
    @merged_size = @weighted.size
  }
}

internal fn Mix.finish(take self, total: Whole) -> Tally {
  spec parts = old @parts
  proved require total.value() == weight_of(means_of(parts)) > 0
  claim result.mean().equals(weighted_mean(means_of(parts)))
  claim result.is_mix_of(parts)
  claim every limits: Limits {
    if parts.all(part => part.tally.is_within(limits)) { result.is_within(limits) }
  }

  spec unmerged = @weighted
  var outcomes = merge_equal_scores(@weighted), lists = @scaled
  proof sum_is_kept(unmerged, outcomes, lists, parts)
  if lists.size > 1 or outcomes.size > few_outcomes {
    spec (loose, earlier) = (outcomes, lists)
    sum = add_all(replace(edit outcomes, []), replace(edit lists, [])).reduced(total)
    proof sum_is_scaled(loose, earlier, sum, parts)
    lists.push(sum)
  }

  prove total.value() == total_weight(parts)
  spec merged = outcomes
  divide(edit outcomes, total)
  scaled = if lists.first() is some(list) { some(Box.of(list.over(total))) } else { none }
  proof sum_gives_means(merged, lists, outcomes, scaled, parts)
  Tally { outcomes, scaled }
}

// Adds a tally's long list to the others, with its unit multiplied by a weight.
fn push_scaled(edit lists: List<Scaled>, weight: Int, tally: Tally) {
  proved require weight > 0
  claim every payoff: Payoff {
    all_pay(lists, payoff)
      .equals(all_pay(old lists, payoff).plus(pays_if_any(tally.scaled, payoff).times(weight)))
  }

  claim every limits: Limits {
    if all_within(old lists, limits) and tally.is_within(limits) { all_within(lists, limits) }
  }

  scaled = tally.scaled else return
  add_up(edit lists, to_one: false)
  added = scaled.times(Whole(weight))
  prove every payoff: Payoff {
    all_pay(lists + [added], payoff)
      .equals(all_pay(old lists, payoff).plus(scaled.pays(payoff).times(weight)))
  } by {
    ratio.sums_of_equals(
      all_pay(lists, payoff),
      all_pay(old lists, payoff),
      added.pays(payoff),
      scaled.pays(payoff).times(weight),
    )
  }

  lists.push(added)
}

// Returns the sum of the outcomes and all the lists, as one list.
fn add_all(take outcomes: List<Outcome>, take lists: List<Scaled>) -> Scaled {
  proved require all_possible(outcomes) and each_score_once(outcomes)
  proved require not outcomes.is_empty() or not lists.is_empty()
  claim every payoff: Payoff {
    result.pays(payoff).equals(expected(outcomes, payoff).plus(all_pay(lists, payoff)))
  }

  claim every limits: Limits {
    if are_within(outcomes, limits) and all_within(lists, limits) { result.is_within(limits) }
  }

  spec (loose, earlier) = (outcomes, lists)
  var all = lists
  if not outcomes.is_empty() { all.push(Scaled(outcomes)) }
  prove every payoff: Payoff {
    all_pay(all, payoff) == expected(loose, payoff).plus(all_pay(earlier, payoff))
  }

  add_up(edit all, to_one: true)
  all.pop() else never
}

// Adds a tally's outcomes to a list, with each probability multiplied by a weight.
fn push_weighted(edit weighted: List<Outcome>, weight: Int, tally: Tally) {
  proved require all_possible(weighted), weight > 0
  claim all_possible(weighted)
  claim has_gained(weighted, old weighted, tally.outcomes, weight)
  claim every limits: Limits {
    if are_within(old weighted, limits) and tally.is_within(limits) { are_within(weighted, limits) }
  }

  for at, outcome in tally.outcomes {
    invariant all_possible(weighted)
    invariant has_gained(weighted, old weighted, tally.outcomes[..at], weight)

    next = Outcome { score: outcome.score, probability: outcome.probability.times(Whole(weight)) }
    proof gain_takes_outcome(weighted, old weighted, tally.outcomes, at, weight, next)
    weighted.push(next)
  }
}

fn merge_equal_scores(take outcomes: List<Outcome>) -> List<Outcome> {
  proved require all_possible(outcomes)
  claim all_possible(result) and each_score_once(result)
  claim pay_the_same(result, outcomes)
  claim every limits: Limits {
    if are_within(outcomes, limits) { are_within(result, limits) }
  }

  spec unsorted = outcomes
  var sorted = outcomes, merged = List<Outcome>()
  sorted.sort_by_int(outcome => outcome.score)
  for at, outcome in sorted {
    // What's merged so far has each score once, and pays what the outcomes that are done do.
    invariant all_possible(merged) and each_score_once(merged)
    invariant pay_the_same(merged, sorted[..at])
    invariant if merged.last() is some(top) { at > 0 and top.score == sorted[at - 1].score }

    spec earlier = merged
    if edit merged.last() is some(last) and last.score == outcome.score {
      last.probability = last.probability.add(outcome.probability)
      proof joining_pays_the_same(earlier, merged, sorted, at)
    } else {
      proof pushing_pays_the_same(merged, sorted, at)
      merged.push(outcome)
    }
  }

  proof sorting_pays_the_same(merged, sorted, unsorted)
  merged
}

fn divide(edit outcomes: List<Outcome>, total: Whole) {
  proved require total.value() > 0
  claim are_divided(outcomes, old outcomes, total.value())

  for at in 0..outcomes.size {
    outcomes[at].probability = outcomes[at].probability.over(total)
  }
}

pub fn Tally.spread(take self) -> List<Outcome> {
  claim is_distribution(result) and mean_score(result).equals(@mean())
  claim every score: Int { probability_of(result, score).equals(@chance(score)) }
  claim every limits: Limits {
    if @is_within(limits) { are_within(result, limits) }
  }

  spec tally = self
  outcomes = if @scaled is some(scaled) {
    merge(@outcomes, fraction.from_whole(Whole(1)), scaled.outcomes, scaled.unit)
  } else {
    @outcomes
  }

  prove every payoff: Payoff { expected(outcomes, payoff).equals(tally.pays(payoff)) }
  proof totals_are_payoffs(outcomes)
  prove every score: Int { probability_of(outcomes, score).equals(tally.chance(score)) } by {
    probability_is_payoff(outcomes, score)
  }

  outcomes
}

// The claims above are written in terms of these definitions, which are never compiled.

// The probabilities are positive and add up to exactly one, and the scores rise.
pub spec fn is_distribution(outcomes: [Outcome]) -> Bool {
  total_probability(outcomes).equals(exactly(1))
    and (every outcome in outcomes { exactly(0).below(outcome.probability.value()) })
    and every i in 1..outcomes.size { outcomes[i - 1].score < outcomes[i].score }
}

pub spec fn mean_score(outcomes: [Outcome]) -> Ratio {
  last = outcomes.last() else return exactly(0)
  mean_score(outcomes[..outcomes.size - 1]).plus(last.probability.value().times(last.score))
}

// This is 0 for a score that isn't listed.
pub spec fn probability_of(outcomes: [Outcome], score: Int) -> Ratio {
  last = outcomes.last() else return exactly(0)
  if last.score == score {
    last.probability.value()
  } else {
    probability_of(outcomes[..outcomes.size - 1], score)
  }
}

spec fn total_probability(outcomes: [Outcome]) -> Ratio {
  last = outcomes.last() else return exactly(0)
  total_probability(outcomes[..outcomes.size - 1]).plus(last.probability.value())
}

// What a bet pays for each score. On average, these pay the total probability, the mean score and
// one score's probability, so a proof about every payoff covers all three.
spec type Payoff = one | score | one_for(Int)

spec fn Payoff.of(self, score: Int) -> Int {
  match self {
    :one => 1
    :score => score
    :one_for(chosen) => Int(score == chosen)
  }
}

spec fn Outcome.worth(self, payoff: Payoff) -> Ratio {
  @probability.value().times(payoff.of(@score))
}

spec fn expected(outcomes: [Outcome], payoff: Payoff) -> Ratio {
  last = outcomes.last() else return exactly(0)
  expected(outcomes[..outcomes.size - 1], payoff).plus(last.worth(payoff))
}

spec fn Tally.pays(self, payoff: Payoff) -> Ratio {
  opaque

  expected(@outcomes, payoff).plus(pays_if_any(@scaled, payoff))
}

spec fn pays_if_any(scaled: Box<Scaled>?, payoff: Payoff) -> Ratio {
  if scaled is some(list) { list.pays(payoff) } else { exactly(0) }
}

pub spec fn Tally.chance(self, score: Int) -> Ratio { @pays(:one_for(score)) }

pub spec fn Tally.is_mix_of(self, parts: [Part]) -> Bool {
  opaque

  every score: Int {
    @chance(score).equals(weighted_mean(chances_of(parts, score)))
  }
}

pub spec fn Tally.mean(self) -> Ratio { @pays(:score) }

pub spec fn Tally.is_within(self, limits: Limits) -> Bool {
  are_within(@outcomes, limits) and if @scaled is some(list) { list.is_within(limits) }
}

spec fn are_within(outcomes: [Outcome], limits: Limits) -> Bool {
  every outcome in outcomes { limits.lowest <= outcome.score <= limits.highest }
}

pub spec fn means_of(parts: [Part]) -> [Share] { shares_of(parts, :score) }

pub spec fn chances_of(parts: [Part], score: Int) -> [Share] { shares_of(parts, :one_for(score)) }

spec fn shares_of(parts: [Part], payoff: Payoff) -> [Share] {
  parts.map(part => Share { weight: part.weight, value: part.tally.pays(payoff) })
}

spec fn total_weight(parts: [Part]) -> Int { parts.sum(part => part.weight) }

spec fn all_possible(outcomes: [Outcome]) -> Bool {
  every outcome in outcomes { outcome.probability.value().top > 0 }
}

spec fn each_score_once(outcomes: [Outcome]) -> Bool {
  every i in 1..outcomes.size { outcomes[i - 1].score < outcomes[i].score }
}
