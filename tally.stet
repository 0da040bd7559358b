// The spread of the scores that a position can lead to.

import ./fraction { Fraction }
import ./ratio { Ratio, exactly }
import ./whole { Whole }

pub data Outcome { score: Int, probability: Fraction }

// Counts how many of `total` equally likely ways end in each score, lowest score first. Counts are
// cheaper to mix than fractions, which would each need a gcd at every chance event.
pub type Tally { counts: List<Count>, total: Whole }
  claim @total.value() > 0 and total_ways(@counts) == @total.value()
  claim all_possible(@counts) and each_score_once(@counts)

data Count { score: Int, ways: Whole }

// One draw of a chance event, and what follows it.
pub data Part { weight: Int, tally: Tally } where weight > 0

pub fn Tally.certain(score: Int) -> Tally {
  Tally { counts: [Count { score, ways: Whole(1) }], total: Whole(1) }
}

// Returns the tally of a chance event.
pub fn Tally.mix(parts: [Part]) -> Tally {
  require not parts.is_empty()

  unit = common_total(parts)
  var counts = List<Count>(), total = Whole(0)
  for done, part in parts {
    invariant total_ways(counts) == total.value() and all_possible(counts)
    invariant total.value() >= done

    share = unit.mul(Whole(part.weight))
    scale = share.div_exact(part.tally.total)
    for at, count in part.tally.counts {
      invariant all_possible(counts)
      invariant total_ways(counts)
        == total.value() + total_ways(part.tally.counts[..at]) * scale.value()

      counts.push(Count { score: count.score, ways: count.ways.mul(scale) })
    }

    total = total.add(share)
  }

  Tally { counts: merge_equal_scores(counts), total }
}

// Returns the least common multiple of the parts' totals.
fn common_total(parts: [Part]) -> Whole {
  claim result.value() > 0

  var multiple = Whole(1)
  for part in parts {
    invariant multiple.value() > 0

    total = part.tally.total
    if total != multiple {
      multiple = multiple.mul(total.div_exact(multiple.gcd(total)))
    }
  }

  multiple
}

fn merge_equal_scores(take counts: List<Count>) -> List<Count> {
  proved require all_possible(counts)
  claim all_possible(result) and each_score_once(result)
  claim total_ways(result) == total_ways(counts)

  var sorted = counts, merged = List<Count>()
  sorted.sort_by_int(count => count.score)
  for at, count in sorted {
    invariant all_possible(merged) and each_score_once(merged)
    invariant total_ways(merged) == total_ways(sorted[..at])
    invariant if merged.last() is some(top) { at > 0 and top.score == sorted[at - 1].score }

    if edit merged.last() is some(last) and last.score == count.score {
      last.ways = last.ways.add(count.ways)
    } else {
      merged.push(count)
    }
  }

  merged
}

pub fn Tally.spread(self) -> List<Outcome> {
  claim is_distribution(result)

  var outcomes = List<Outcome>()
  for at, count in @counts {
    invariant outcomes.size == at
    invariant every i in 0..at {
      outcomes[i].score == @counts[i].score and outcomes[i].probability.value().top > 0
    }

    invariant total_probability(outcomes)
      .equals(exactly(total_ways(@counts[..at])).over(@total.value()))

    probability = fraction.from_whole(count.ways).over(@total)
    outcomes.push(Outcome { score: count.score, probability })
  }

  outcomes
}

// The probabilities are positive and add up to exactly one, and the scores rise.
pub spec fn is_distribution(outcomes: [Outcome]) -> Bool {
  total_probability(outcomes).equals(exactly(1))
    and (every outcome in outcomes { exactly(0).below(outcome.probability.value()) })
    and every i in 1..outcomes.size { outcomes[i - 1].score < outcomes[i].score }
}

spec fn total_probability(outcomes: [Outcome]) -> Ratio {
  last = outcomes.last() else return exactly(0)
  total_probability(outcomes[..outcomes.size - 1]).plus(last.probability.value())
}

spec fn total_ways(counts: [Count]) -> Int { counts.sum(count => count.ways.value()) }

spec fn all_possible(counts: [Count]) -> Bool {
  every count in counts { count.ways.value() > 0 }
}

spec fn each_score_once(counts: [Count]) -> Bool {
  every i in 1..counts.size { counts[i - 1].score < counts[i].score }
}
