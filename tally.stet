// The spread of the scores that a position can lead to.

part mix, portions, scaled, units, proofs/payoffs, proofs/scaling

import ./fraction { Fraction }
import ./game { Limits }
import ./ratio { Ratio, Share, exactly, weight_of, weighted_mean, weighted_sum }
import ./whole { Whole }

pub data Outcome { score: Int, probability: Fraction }

Outcome is Shown {
  fn text(self) -> Text { "{@score}: {@probability}" }
}

// Each score's probability is the sum of what it has in two lists. Which of them are used goes by
// the chance event that made the tally:
// - With only a few outcomes, they're all in `short`.
// - If just one draw led to a long list, and the draws have only a few other outcomes, that list is
//   `long` and the few are in `short`. So a run of such events doesn't copy the list at each one.
// - Otherwise they're all in `long`.
pub type Tally {
  // Lowest score first. These don't share a denominator, since that could be far larger than any of
  // their own.
  short: List<Outcome>,

  long: Box<Scaled>?,
}
  claim expected(portions_of(@short), :one).plus(pays_if_any(@long, :one)).equals(exactly(1))
  claim all_possible(portions_of(@short)) and each_score_once(portions_of(@short))

// So few outcomes aren't worth scaling, or combining before the last draw.
const few_outcomes = 32

pub fn Tally.certain(score: Int) -> Tally {
  claim result.mean() == exactly(score)
  claim every other: Int { result.chance(other) == exactly(Int(other == score)) }
  claim every limits: Limits {
    result.is_within(limits) == (limits.lowest <= score <= limits.highest)
  }

  Tally { short: [Outcome { score, probability: fraction.from_whole(Whole(1)) }], long: none }
}

pub fn Tally.spread(take self) -> List<Outcome> {
  claim is_distribution(result) and mean_score(result).equals(@mean())
  claim every score: Int { probability_of(result, score).equals(@chance(score)) }
  claim every limits: Limits {
    if @is_within(limits) {
      every outcome in result { limits.lowest <= outcome.score <= limits.highest }
    }
  }

  spec tally = self
  outcomes = if @long is some(long) { long.outcomes_with(@short) } else { @short }
  prove every payoff: Payoff {
    expected(portions_of(outcomes), payoff).equals(tally.pays(payoff))
  }

  proof totals_are_payoffs(outcomes)
  prove every score: Int { probability_of(outcomes, score).equals(tally.chance(score)) } by {
    probability_is_payoff(outcomes, score)
  }

  outcomes
}

// The claims above are written in terms of these definitions, which are never compiled.

// The probabilities are positive and add up to exactly one, and the scores rise.
pub spec fn is_distribution(outcomes: [Outcome]) -> Bool {
  total_probability(outcomes).equals(exactly(1))
    and (every outcome in outcomes { exactly(0).below(outcome.probability.value()) })
    and every i in 1..outcomes.size { outcomes[i - 1].score < outcomes[i].score }
}

pub spec fn mean_score(outcomes: [Outcome]) -> Ratio {
  last = outcomes.last() else return exactly(0)
  mean_score(outcomes[..outcomes.size - 1]).plus(last.probability.value().times(last.score))
}

// This is 0 for a score that isn't listed.
pub spec fn probability_of(outcomes: [Outcome], score: Int) -> Ratio {
  last = outcomes.last() else return exactly(0)
  if last.score == score {
    last.probability.value()
  } else {
    probability_of(outcomes[..outcomes.size - 1], score)
  }
}

spec fn total_probability(outcomes: [Outcome]) -> Ratio {
  last = outcomes.last() else return exactly(0)
  total_probability(outcomes[..outcomes.size - 1]).plus(last.probability.value())
}

spec fn Tally.pays(self, payoff: Payoff) -> Ratio {
  opaque

  expected(portions_of(@short), payoff).plus(pays_if_any(@long, payoff))
}

spec fn pays_if_any(scaled: Box<Scaled>?, payoff: Payoff) -> Ratio {
  if scaled is some(list) { list.pays(payoff) } else { exactly(0) }
}

pub spec fn Tally.chance(self, score: Int) -> Ratio { @pays(:one_for(score)) }

pub spec fn Tally.is_mix_of(self, parts: [Part]) -> Bool {
  opaque

  every score: Int {
    @chance(score).equals(weighted_mean(chances_of(parts, score)))
  }
}

pub spec fn Tally.mean(self) -> Ratio { @pays(:score) }

pub spec fn Tally.is_within(self, limits: Limits) -> Bool {
  are_within(portions_of(@short), limits) and if @long is some(list) { list.is_within(limits) }
}

pub spec fn means_of(parts: [Part]) -> [Share] { shares_of(parts, :score) }

pub spec fn chances_of(parts: [Part], score: Int) -> [Share] { shares_of(parts, :one_for(score)) }

spec fn shares_of(parts: [Part], payoff: Payoff) -> [Share] {
  parts.map(part => Share { weight: part.weight, value: part.tally.pays(payoff) })
}

spec fn total_weight(parts: [Part]) -> Int { parts.sum(part => part.weight) }
