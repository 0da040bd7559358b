// The spread of the scores that a position can lead to.

import ./fraction { Fraction }
import ./whole { Whole }

pub data Outcome { score: Int, probability: Fraction }

// Counts how many of `total` equally likely ways end in each score, lowest score first. Counts are
// cheaper to mix than fractions, which would each need a gcd at every chance event.
pub type Tally { counts: List<Count>, total: Whole }

data Count { score: Int, ways: Whole }

// One draw of a chance event, and what follows it.
pub data Part { weight: Int, tally: Tally } where weight > 0

pub fn Tally.certain(score: Int) -> Tally {
  Tally { counts: [Count { score, ways: Whole(1) }], total: Whole(1) }
}

// Returns the tally of a chance event.
pub fn Tally.mix(parts: [Part]) -> Tally {
  require not parts.is_empty()

  unit = common_total(parts)
  var counts = List<Count>(), total = Whole(0)
  for part in parts {
    share = unit.mul(Whole(part.weight))
    scale = share.div_exact(part.tally.total)
    for count in part.tally.counts {
      counts.push(Count { score: count.score, ways: count.ways.mul(scale) })
    }

    total = total.add(share)
  }

  Tally { counts: merge_equal_scores(counts), total }
}

// Returns the least common multiple of the parts' totals.
fn common_total(parts: [Part]) -> Whole {
  var multiple = Whole(1)
  for part in parts {
    total = part.tally.total
    if total != multiple {
      multiple = multiple.mul(total.div_exact(multiple.gcd(total)))
    }
  }

  multiple
}

fn merge_equal_scores(take counts: List<Count>) -> List<Count> {
  var sorted = counts, merged = List<Count>()
  sorted.sort_by_int(count => count.score)
  for count in sorted {
    if edit merged.last() is some(last) and last.score == count.score {
      last.ways = last.ways.add(count.ways)
    } else {
      merged.push(count)
    }
  }

  merged
}

pub fn Tally.spread(self) -> List<Outcome> {
  @counts.map(count => Outcome {
    score: count.score,
    probability: fraction.from_whole(count.ways).over(@total),
  })
}
