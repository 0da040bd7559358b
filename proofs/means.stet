// Why mixing tallies averages their means.

part of tally

proof fn multiple_takes_total(multiple: Int, parts: [Part], at: Int, common: Int, missing: Int) {
  require 0 <= at < parts.size, is_common_total(multiple, parts[..at])
  require common > 0, multiple % common == 0, missing * common == parts[at].tally.total.value()
  claim is_common_total(multiple * missing, parts[..at + 1])
}

// Whether `points` is the shares' weighted sum, when each unit of weight counts as `unit` ways.
spec fn are_points_of(points: Int, shares: [Share], unit: Int) -> Bool {
  points * weighted_sum(shares).bottom == weighted_sum(shares).top * unit
}

proof fn points_take_share(points: Int, shares: [Share], at: Int, unit: Int, scale: Int) {
  require 0 <= at < shares.size, are_points_of(points, shares[..at], unit)
  require scale * shares[at].value.bottom == unit * shares[at].weight
  claim are_points_of(points + shares[at].value.top * scale, shares[..at + 1], unit)
}

proof fn points_give_mean(points: Int, shares: [Share], unit: Int) {
  require are_points_of(points, shares, unit), unit > 0, weight_of(shares) > 0
  claim Ratio { top: points, bottom: weight_of(shares) * unit }.equals(weighted_mean(shares))
}

// An outcome adds its count's ways to the total probability, and its points to the mean score.
proof fn outcome_adds_count(
  outcomes: [Outcome],
  outcome: Outcome,
  done: [Count],
  count: Count,
  total: Int,
) {
  require total > 0,
    outcome.score == count.score,
    outcome.probability.value().equals(exactly(count.ways.value()).over(total))
  require has_same_totals(outcomes, done, total)
  claim has_same_totals(outcomes + [outcome], done + [count], total)

  probability = outcome.probability.value()
  ways = count.ways.value()
  numerators_add(total_probability(outcomes), probability, total_ways(done), ways, total)
  numerator_scales(probability, ways, count.score, total)
  numerators_add(
    mean_score(outcomes),
    probability.times(count.score),
    total_points(done),
    count.score * ways,
    total,
  )
}

spec fn has_same_totals(outcomes: [Outcome], counts: [Count], total: Int) -> Bool {
  require total > 0

  total_probability(outcomes).equals(exactly(total_ways(counts)).over(total))
    and mean_score(outcomes).equals(exactly(total_points(counts)).over(total))
}

proof fn numerators_add(a: Ratio, b: Ratio, m: Int, n: Int, total: Int) {
  require total > 0, a.equals(exactly(m).over(total)), b.equals(exactly(n).over(total))
  claim a.plus(b).equals(exactly(m + n).over(total))
}

proof fn numerator_scales(a: Ratio, m: Int, factor: Int, total: Int) {
  require total > 0, a.equals(exactly(m).over(total))
  claim a.times(factor).equals(exactly(factor * m).over(total))
}
