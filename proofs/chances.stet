// Why mixing tallies averages each score's probability, and why a spread lists just those.

part of tally

// Whether the counts are right for the first `done` parts, when each unit of weight is `unit` ways.
spec fn are_ways_of(counts: [Count], parts: [Part], done: Int, unit: Int) -> Bool {
  opaque

  0 <= done <= parts.size and every score: Int {
    are_points_of(ways_to(counts, score), chances_of(parts, score)[..done], unit)
  }
}

proof fn ways_take_part(
  before: [Count],
  after: [Count],
  parts: [Part],
  at: Int,
  unit: Int,
  scale: Int,
) {
  require 0 <= at < parts.size, are_ways_of(before, parts, at, unit)
  require scale * parts[at].tally.total.value() == unit * parts[at].weight
  require every score: Int {
    ways_to(after, score) == ways_to(before, score) + ways_to(parts[at].tally.counts, score) * scale
  }

  claim are_ways_of(after, parts, at + 1, unit)

  prove every score: Int {
    are_points_of(ways_to(after, score), chances_of(parts, score)[..at + 1], unit)
  }
}

proof fn ways_give_chances(mixed: Tally, counts: [Count], parts: [Part], unit: Int) {
  require are_ways_of(counts, parts, parts.size, unit), unit > 0
  require mixed.total.value() == weight_of(means_of(parts)) * unit
  require every score: Int { ways_to(mixed.counts, score) == ways_to(counts, score) }
  claim mixed.is_mix_of(parts)

  prove every score: Int {
    mixed.chance(score).equals(weighted_mean(chances_of(parts, score)))
  } by {
    shares = chances_of(parts, score)
    points_give_mean(ways_to(counts, score), shares, unit)
  }
}

spec fn has_same_chances(outcomes: [Outcome], counts: [Count], total: Int) -> Bool {
  opaque

  total > 0 and every score: Int {
    probability_of(outcomes, score).equals(Ratio { top: ways_to(counts, score), bottom: total })
  }
}

proof fn outcome_adds_chance(
  outcomes: [Outcome],
  outcome: Outcome,
  counts: [Count],
  at: Int,
  total: Int,
) {
  require 0 <= at < counts.size,
    each_score_once(counts),
    has_same_chances(outcomes, counts[..at], total)
  require total > 0, outcome.score == counts[at].score
  require outcome.probability.value().equals(exactly(counts[at].ways.value()).over(total))
  claim has_same_chances(outcomes + [outcome], counts[..at + 1], total)

  higher_score_has_no_ways(counts, at, outcome.score)
}

proof fn higher_score_has_no_ways(counts: [Count], at: Int, score: Int) {
  require 0 <= at < counts.size, each_score_once(counts), counts[at].score <= score
  claim ways_to(counts[..at], score) == 0

  if at > 0 { higher_score_has_no_ways(counts, at - 1, score) }
}
