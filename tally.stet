// The spread of the scores that a position can lead to.

part mix, scaled, units, proofs/payoffs, proofs/scaling

import ./fraction { Fraction }
import ./game { Limits }
import ./ratio { Ratio, Share, exactly, weight_of, weighted_mean, weighted_sum }
import ./whole { Whole }

pub data Outcome { score: Int, probability: Fraction }

Outcome is Shown {
  fn text(self) -> Text { "{@score}: {@probability}" }
}

// Each score's probability is the sum of what it has in two lists. Which of them are used goes by
// the chance event that made the tally:
// - With only a few outcomes, they're all in `short`.
// - If just one draw led to a long list, and the draws have only a few other outcomes, that list is
//   `long` and the few are in `short`. So a run of such events doesn't copy the list at each one.
// - Otherwise they're all in `long`.
pub type Tally {
  // Lowest score first. These don't share a denominator, since that could be far larger than any of
  // their own.
  short: List<Outcome>,

  long: Box<Scaled>?,
}
  claim expected(@short, :one).plus(pays_if_any(@long, :one)).equals(exactly(1))
  claim all_possible(@short) and each_score_once(@short)

// So few outcomes aren't worth scaling, or combining before the last draw.
const few_outcomes = 32

pub fn Tally.certain(score: Int) -> Tally {
  claim result.mean() == exactly(score)
  claim every other: Int { result.chance(other) == exactly(Int(other == score)) }
  claim every limits: Limits {
    result.is_within(limits) == (limits.lowest <= score <= limits.highest)
  }

  Tally { short: [Outcome { score, probability: fraction.from_whole(Whole(1)) }], long: none }
}

// Adds outcomes to a list, with each probability multiplied by a weight.
fn push_weighted(edit weighted: List<Outcome>, weight: Int, outcomes: [Outcome]) {
  proved require all_possible(weighted), all_possible(outcomes), weight > 0
  claim all_possible(weighted)
  claim has_gained(weighted, old weighted, outcomes, weight)
  claim every limits: Limits {
    if are_within(old weighted, limits) and are_within(outcomes, limits) {
      are_within(weighted, limits)
    }
  }

  for at, outcome in outcomes {
    invariant all_possible(weighted)
    invariant has_gained(weighted, old weighted, outcomes[..at], weight)

    next = Outcome { score: outcome.score, probability: outcome.probability.times(Whole(weight)) }
    proof gain_takes_outcome(weighted, old weighted, outcomes, at, weight, next)
    weighted.push(next)
  }
}

// Returns the outcomes in order of score, with those of equal scores added together.
fn sort_and_combine(take outcomes: List<Outcome>) -> List<Outcome> {
  proved require all_possible(outcomes)
  claim all_possible(result) and each_score_once(result)
  claim pay_the_same(result, outcomes)
  claim every limits: Limits {
    if are_within(outcomes, limits) { are_within(result, limits) }
  }

  spec unsorted = outcomes
  var sorted = outcomes, merged = List<Outcome>()
  sorted.sort_by_int(outcome => outcome.score)
  for at, outcome in sorted {
    // What's merged so far has each score once, and pays what the outcomes that are done do.
    invariant all_possible(merged) and each_score_once(merged)
    invariant pay_the_same(merged, sorted[..at])
    invariant if merged.last() is some(top) { at > 0 and top.score == sorted[at - 1].score }

    spec earlier = merged
    if edit merged.last() is some(last) and last.score == outcome.score {
      last.probability = last.probability.add(outcome.probability)
      proof joining_pays_the_same(earlier, merged, sorted, at)
    } else {
      proof pushing_pays_the_same(merged, sorted, at)
      merged.push(outcome)
    }
  }

  proof sorting_pays_the_same(merged, sorted, unsorted)
  merged
}

fn divide(edit outcomes: List<Outcome>, total: Whole) {
  proved require total.value() > 0
  claim are_divided(outcomes, old outcomes, total.value())

  for at in 0..outcomes.size {
    outcomes[at].probability = outcomes[at].probability.over(total)
  }
}

pub fn Tally.spread(take self) -> List<Outcome> {
  claim is_distribution(result) and mean_score(result).equals(@mean())
  claim every score: Int { probability_of(result, score).equals(@chance(score)) }
  claim every limits: Limits {
    if @is_within(limits) { are_within(result, limits) }
  }

  spec tally = self
  outcomes = if @long is some(long) {
    merge(@short, fraction.from_whole(Whole(1)), long.outcomes, long.unit)
  } else {
    @short
  }

  prove every payoff: Payoff { expected(outcomes, payoff).equals(tally.pays(payoff)) }
  proof totals_are_payoffs(outcomes)
  prove every score: Int { probability_of(outcomes, score).equals(tally.chance(score)) } by {
    probability_is_payoff(outcomes, score)
  }

  outcomes
}

// The claims above are written in terms of these definitions, which are never compiled.

// The probabilities are positive and add up to exactly one, and the scores rise.
pub spec fn is_distribution(outcomes: [Outcome]) -> Bool {
  total_probability(outcomes).equals(exactly(1))
    and (every outcome in outcomes { exactly(0).below(outcome.probability.value()) })
    and every i in 1..outcomes.size { outcomes[i - 1].score < outcomes[i].score }
}

pub spec fn mean_score(outcomes: [Outcome]) -> Ratio {
  last = outcomes.last() else return exactly(0)
  mean_score(outcomes[..outcomes.size - 1]).plus(last.probability.value().times(last.score))
}

// This is 0 for a score that isn't listed.
pub spec fn probability_of(outcomes: [Outcome], score: Int) -> Ratio {
  last = outcomes.last() else return exactly(0)
  if last.score == score {
    last.probability.value()
  } else {
    probability_of(outcomes[..outcomes.size - 1], score)
  }
}

spec fn total_probability(outcomes: [Outcome]) -> Ratio {
  last = outcomes.last() else return exactly(0)
  total_probability(outcomes[..outcomes.size - 1]).plus(last.probability.value())
}

// What a bet pays for each score. On average, these pay the total probability, the mean score and
// one score's probability, so a proof about every payoff covers all three.
spec type Payoff = one | score | one_for(Int)

spec fn Payoff.of(self, score: Int) -> Int {
  match self {
    :one => 1
    :score => score
    :one_for(chosen) => Int(score == chosen)
  }
}

spec fn Outcome.worth(self, payoff: Payoff) -> Ratio {
  @probability.value().times(payoff.of(@score))
}

spec fn expected(outcomes: [Outcome], payoff: Payoff) -> Ratio {
  last = outcomes.last() else return exactly(0)
  expected(outcomes[..outcomes.size - 1], payoff).plus(last.worth(payoff))
}

spec fn Tally.pays(self, payoff: Payoff) -> Ratio {
  opaque

  expected(@short, payoff).plus(pays_if_any(@long, payoff))
}

spec fn pays_if_any(scaled: Box<Scaled>?, payoff: Payoff) -> Ratio {
  if scaled is some(list) { list.pays(payoff) } else { exactly(0) }
}

pub spec fn Tally.chance(self, score: Int) -> Ratio { @pays(:one_for(score)) }

pub spec fn Tally.is_mix_of(self, parts: [Part]) -> Bool {
  opaque

  every score: Int {
    @chance(score).equals(weighted_mean(chances_of(parts, score)))
  }
}

pub spec fn Tally.mean(self) -> Ratio { @pays(:score) }

pub spec fn Tally.is_within(self, limits: Limits) -> Bool {
  are_within(@short, limits) and if @long is some(list) { list.is_within(limits) }
}

spec fn are_within(outcomes: [Outcome], limits: Limits) -> Bool {
  every outcome in outcomes { limits.lowest <= outcome.score <= limits.highest }
}

pub spec fn means_of(parts: [Part]) -> [Share] { shares_of(parts, :score) }

pub spec fn chances_of(parts: [Part], score: Int) -> [Share] { shares_of(parts, :one_for(score)) }

spec fn shares_of(parts: [Part], payoff: Payoff) -> [Share] {
  parts.map(part => Share { weight: part.weight, value: part.tally.pays(payoff) })
}

spec fn total_weight(parts: [Part]) -> Int { parts.sum(part => part.weight) }

spec fn all_possible(outcomes: [Outcome]) -> Bool {
  every outcome in outcomes { outcome.probability.value().top > 0 }
}

spec fn each_score_once(outcomes: [Outcome]) -> Bool {
  every i in 1..outcomes.size { outcomes[i - 1].score < outcomes[i].score }
}
