// The spread of the scores that a position can lead to.

part proofs/chances, proofs/means

import ./fraction { Fraction }
import ./gcd
import ./game { Limits }
import ./ratio { Ratio, Share, exactly, weight_of, weighted_mean, weighted_sum }
import ./whole { Whole }

pub data Outcome { score: Int, probability: Fraction }

Outcome is Shown {
  fn text(self) -> Text { "{@score}: {@probability}" }
}

// Counts how many of `total` equally likely ways end in each score, lowest score first. Counts are
// cheaper to mix than fractions, which would each need a gcd at every chance event.
pub type Tally { counts: List<Count>, total: Whole }
  claim @total.value() > 0 and total_ways(@counts) == @total.value()
  claim all_possible(@counts) and each_score_once(@counts)

data Count { score: Int, ways: Whole }

// One draw of a chance event, and what follows it.
pub data Part { weight: Int, tally: Tally } where weight > 0

pub fn Tally.certain(score: Int) -> Tally {
  claim result.mean() == exactly(score)
  claim every other: Int { result.chance(other) == exactly(Int(other == score)) }
  claim every limits: Limits {
    result.is_within(limits) == (limits.lowest <= score <= limits.highest)
  }

  Tally { counts: [Count { score, ways: Whole(1) }], total: Whole(1) }
}

// Returns the tally of a chance event.
pub fn Tally.mix(parts: [Part]) -> Tally {
  proved require not parts.is_empty()
  spec shares = means_of(parts)
  claim result.mean().equals(weighted_mean(shares))
  claim result.is_mix_of(parts)
  claim every limits: Limits {
    if parts.all(part => part.tally.is_within(limits)) { result.is_within(limits) }
  }

  unit = common_total(parts)
  var counts = List<Count>(), total = Whole(0)
  for done, part in parts {
    invariant total_ways(counts) == total.value() and all_possible(counts)
    invariant total.value() >= done and total.value() == weight_of(shares[..done]) * unit.value()
    invariant every limits: Limits {
      if parts.all(each => each.tally.is_within(limits)) { are_within(counts, limits) }
    }

    invariant are_points_of(total_points(counts), shares[..done], unit.value())
    invariant are_ways_of(counts, parts, done, unit.value())

    share = unit.mul(Whole(part.weight))
    scale = unit.div_exact(part.tally.total).mul(Whole(part.weight))
    spec earlier = counts
    spec before = total_points(counts)
    for at, count in part.tally.counts {
      invariant total_points(counts)
        == before + total_points(part.tally.counts[..at]) * scale.value()
      invariant every score: Int {
        ways_to(counts, score)
          == ways_to(earlier, score) + ways_to(part.tally.counts[..at], score) * scale.value()
      }

      invariant all_possible(counts)
      invariant every limits: Limits {
        if parts.all(each => each.tally.is_within(limits)) { are_within(counts, limits) }
      }

      invariant total_ways(counts)
        == total.value() + total_ways(part.tally.counts[..at]) * scale.value()

      counts.push(Count { score: count.score, ways: count.ways.mul(scale) })
    }

    total = total.add(share)
    proof points_take_share(before, shares, done, unit.value(), scale.value())
    proof ways_take_part(earlier, counts, parts, done, unit.value(), scale.value())
  }

  proof points_give_mean(total_points(counts), shares, unit.value())
  spec unmerged = counts
  mixed = Tally { counts: merge_equal_scores(counts), total }
  proof ways_give_chances(mixed, unmerged, parts, unit.value())
  mixed
}

// Returns the least common multiple of the parts' totals.
fn common_total(parts: [Part]) -> Whole {
  claim result.value() > 0 and is_common_total(result.value(), parts)

  var multiple = Whole(1)
  for done, part in parts {
    // Each total so far divides it.
    invariant multiple.value() > 0 and is_common_total(multiple.value(), parts[..done])

    total = part.tally.total
    if total != multiple {
      common = multiple.gcd(total)
      missing = total.div_exact(common)
      proof multiple_takes_total(multiple.value(), parts, done, common.value(), missing.value())
      multiple = multiple.mul(missing)
    }
  }

  multiple
}

fn merge_equal_scores(take counts: List<Count>) -> List<Count> {
  proved require all_possible(counts)
  claim all_possible(result) and each_score_once(result)
  claim every limits: Limits {
    if are_within(counts, limits) { are_within(result, limits) }
  }

  claim total_ways(result) == total_ways(counts) and total_points(result) == total_points(counts)
  claim every score: Int { ways_to(result, score) == ways_to(counts, score) }

  var sorted = counts, merged = List<Count>()
  sorted.sort_by_int(count => count.score)
  for at, count in sorted {
    invariant all_possible(merged) and each_score_once(merged)
    invariant every limits: Limits {
      if are_within(sorted, limits) { are_within(merged, limits) }
    }

    invariant total_ways(merged) == total_ways(sorted[..at])
    invariant total_points(merged) == total_points(sorted[..at])
    invariant every score: Int { ways_to(merged, score) == ways_to(sorted[..at], score) }
    invariant if merged.last() is some(top) { at > 0 and top.score == sorted[at - 1].score }

    if edit merged.last() is some(last) and last.score == count.score {
      last.ways = last.ways.add(count.ways)
    } else {
      merged.push(count)
    }
  }

  merged
}

pub fn Tally.spread(self) -> List<Outcome> {
  claim is_distribution(result) and mean_score(result).equals(@mean())
  claim every score: Int { probability_of(result, score).equals(@chance(score)) }
  claim result.size == @counts.size
    and every i, outcome in result { outcome.score == @counts[i].score }

  var outcomes = List<Outcome>()
  for at, count in @counts {
    invariant outcomes.size == at
    invariant has_same_totals(outcomes, @counts[..at], @total.value())
    invariant every i in 0..at {
      outcomes[i].score == @counts[i].score and outcomes[i].probability.value().top > 0
    }

    invariant has_same_chances(outcomes, @counts[..at], @total.value())

    probability = fraction.from_whole(count.ways).over(@total)
    outcome = Outcome { score: count.score, probability }
    proof outcome_adds_count(outcomes, outcome, @counts[..at], count, @total.value())
    proof outcome_adds_chance(outcomes, outcome, @counts, at, @total.value())
    prove @counts[..at + 1] == @counts[..at] + [count]
    outcomes.push(outcome)
  }

  outcomes
}

// The claims above are written in terms of these definitions, which are never compiled.

// The probabilities are positive and add up to exactly one, and the scores rise.
pub spec fn is_distribution(outcomes: [Outcome]) -> Bool {
  total_probability(outcomes).equals(exactly(1))
    and (every outcome in outcomes { exactly(0).below(outcome.probability.value()) })
    and every i in 1..outcomes.size { outcomes[i - 1].score < outcomes[i].score }
}

pub spec fn mean_score(outcomes: [Outcome]) -> Ratio {
  last = outcomes.last() else return exactly(0)
  mean_score(outcomes[..outcomes.size - 1]).plus(last.probability.value().times(last.score))
}

// This is 0 for a score that isn't listed.
pub spec fn probability_of(outcomes: [Outcome], score: Int) -> Ratio {
  last = outcomes.last() else return exactly(0)
  if last.score == score {
    last.probability.value()
  } else {
    probability_of(outcomes[..outcomes.size - 1], score)
  }
}

pub spec fn Tally.chance(self, score: Int) -> Ratio {
  Ratio { top: ways_to(@counts, score), bottom: @total.value() }
}

pub spec fn Tally.is_mix_of(self, parts: [Part]) -> Bool {
  opaque

  every score: Int {
    @chance(score).equals(weighted_mean(chances_of(parts, score)))
  }
}

pub spec fn Tally.mean(self) -> Ratio {
  Ratio { top: total_points(@counts), bottom: @total.value() }
}

pub spec fn Tally.is_within(self, limits: Limits) -> Bool { are_within(@counts, limits) }

spec fn are_within(counts: [Count], limits: Limits) -> Bool {
  every count in counts { limits.lowest <= count.score <= limits.highest }
}

pub spec fn means_of(parts: [Part]) -> [Share] {
  parts.map(part => Share { weight: part.weight, value: part.tally.mean() })
}

pub spec fn chances_of(parts: [Part], score: Int) -> [Share] {
  parts.map(part => Share { weight: part.weight, value: part.tally.chance(score) })
}

spec fn is_common_total(multiple: Int, parts: [Part]) -> Bool {
  every part in parts { multiple % part.tally.total.value() == 0 }
}

spec fn total_points(counts: [Count]) -> Int {
  counts.sum(count => count.score * count.ways.value())
}

spec fn total_probability(outcomes: [Outcome]) -> Ratio {
  last = outcomes.last() else return exactly(0)
  total_probability(outcomes[..outcomes.size - 1]).plus(last.probability.value())
}

spec fn total_ways(counts: [Count]) -> Int { counts.sum(count => count.ways.value()) }

spec fn ways_to(counts: [Count], score: Int) -> Int {
  counts.sum(count => if count.score == score { count.ways.value() } else { 0 })
}

spec fn all_possible(counts: [Count]) -> Bool {
  every count in counts { count.ways.value() > 0 }
}

spec fn each_score_once(counts: [Count]) -> Bool {
  every i in 1..counts.size { counts[i - 1].score < counts[i].score }
}
