// Lists of scores whose amounts aren't yet probabilities.

part of tally

// The amount is in proportion to the score's probability. Whatever holds the list says what to
// multiply or divide it by.
data Portion { score: Int, amount: Fraction }

// Adds outcomes to a list, with each probability multiplied by a weight.
fn push_weighted(edit weighted: List<Portion>, weight: Int, outcomes: [Outcome]) {
  spec added = portions_of(outcomes)
  proved require all_possible(weighted), all_possible(added), weight > 0
  claim all_possible(weighted)
  claim has_gained(weighted, old weighted, added, weight)
  claim every limits: Limits {
    if are_within(old weighted, limits) and are_within(added, limits) {
      are_within(weighted, limits)
    }
  }

  for at, outcome in outcomes {
    invariant all_possible(weighted)
    invariant has_gained(weighted, old weighted, added[..at], weight)

    next = Portion { score: outcome.score, amount: outcome.probability.times(Whole(weight)) }
    proof gain_takes_portion(weighted, old weighted, added, at, weight, next)
    weighted.push(next)
  }
}

// Puts the portions in order of score, and adds together those whose scores are equal.
fn sort_and_combine(edit portions: List<Portion>) {
  proved require all_possible(portions)
  claim all_possible(portions) and each_score_once(portions)
  claim pay_the_same(portions, old portions)
  claim every limits: Limits {
    if are_within(old portions, limits) { are_within(portions, limits) }
  }

  portions.sort_by_int(portion => portion.score)
  spec sorted = portions
  var kept = 0
  for at in 0..portions.size {
    invariant kept <= at
      and portions.size == sorted.size
      and identical(portions[at..], sorted[at..])
    invariant kept == 0 or portions[kept - 1].score == sorted[at - 1].score

    // What's kept so far has each score once, and pays what the portions that are done do.
    invariant each_score_once(portions[..kept]) and pay_the_same(portions[..kept], sorted[..at])

    spec earlier = portions[..kept]
    if kept > 0 and portions[kept - 1].score == portions[at].score {
      portions[kept - 1].amount = portions[kept - 1].amount.add(portions[at].amount)
      proof joining_pays_the_same(earlier, portions[..kept], sorted, at)
    } else {
      proof pushing_pays_the_same(earlier, sorted, at)
      portions.swap(kept, at)
      kept += 1
    }
  }

  portions.truncate(kept)
  proof sorting_pays_the_same(portions, sorted, old portions)
}

// Reads two sorted lists as one, with each list's amounts multiplied by its factor. It hands over a
// portion at a time, so that its reader can build any kind of list without copying it.
type Merger {
  a: [Portion],
  a_factor: read Fraction,
  b: [Portion],
  b_factor: read Fraction,

  // How many of each list have been read, and what has been handed over.
  i: Size = 0,
  j: Size = 0,
  merged: ProofOnly<List<Portion>> = proof_only([]),
}
  claim all_possible(@a) and each_score_once(@a) and @a_factor.value().top > 0 and @i <= @a.size
  claim all_possible(@b) and each_score_once(@b) and @b_factor.value().top > 0 and @j <= @b.size
  claim all_possible(@merged) and each_score_once(@merged)
  claim is_merge_of(@merged, @a[..@i], @a_factor.value(), @b[..@j], @b_factor.value())
  claim if @merged.last() is some(top) {
    (@i == @a.size or top.score < @a[@i].score) and (@j == @b.size or top.score < @b[@j].score)
  }

  claim every limits: Limits {
    if are_within(@a, limits) and are_within(@b, limits) { are_within(@merged, limits) }
  }

// Returns how many portions of the two lists haven't been read.
fn Merger.unread(self) -> Int { @a.size - @i + @b.size - @j }

// It's inline so that a loop over it can be seen to end without its claims.
inline fn Merger.next(edit self) -> Portion {
  proved require @unread() > 0
  claim @reads_the_same_as(old self) and @unread() < (old self).unread()
  claim identical(@merged, old @merged + [result])

  spec (m, n) = (@a_factor.value(), @b_factor.value())
  (a, b, i, j) = (@a, @b, @i, @j)
  next = if j >= b.size or (i < a.size and a[i].score < b[j].score) {
    first = Portion { score: a[i].score, amount: a[i].amount.mul(@a_factor) }
    proof merge_takes_first(@merged, a, i, m, b[..j], n, first)
    @i += 1
    first
  } else if i >= a.size or b[j].score < a[i].score {
    second = Portion { score: b[j].score, amount: b[j].amount.mul(@b_factor) }
    proof merge_takes_second(@merged, a[..i], m, b, j, n, second)
    @j += 1
    second
  } else {
    (first, second) = (a[i].amount.mul(@a_factor), b[j].amount.mul(@b_factor))
    both = Portion { score: a[i].score, amount: first.add(second) }
    proof merge_takes_both(@merged, a, i, m, b, j, n, first.value(), second.value(), both)
    (@i, @j) = (i + 1, j + 1)
    both
  }

  @merged = proof_only(@merged + [next])
  next
}

// The claims above are written in terms of these definitions, which are never compiled.

// What a bet pays for each score. On average, these pay the total probability, the mean score and
// one score's probability, so a proof about every payoff covers all three.
spec type Payoff = one | score | one_for(Int)

spec fn Payoff.of(self, score: Int) -> Int {
  match self {
    :one => 1
    :score => score
    :one_for(chosen) => Int(score == chosen)
  }
}

spec fn Portion.worth(self, payoff: Payoff) -> Ratio { @amount.value().times(payoff.of(@score)) }

spec fn expected(portions: [Portion], payoff: Payoff) -> Ratio {
  last = portions.last() else return exactly(0)
  expected(portions[..portions.size - 1], payoff).plus(last.worth(payoff))
}

spec fn are_within(portions: [Portion], limits: Limits) -> Bool {
  every portion in portions { limits.lowest <= portion.score <= limits.highest }
}

spec fn all_possible(portions: [Portion]) -> Bool {
  every portion in portions { portion.amount.value().top > 0 }
}

spec fn each_score_once(portions: [Portion]) -> Bool {
  every i in 1..portions.size { portions[i - 1].score < portions[i].score }
}

spec fn portions_of(outcomes: [Outcome]) -> [Portion] {
  outcomes.map(outcome => Portion { score: outcome.score, amount: outcome.probability })
}

spec fn Merger.reads_the_same_as(self, other: Merger) -> Bool {
  identical(@a, other.a)
    and identical(@b, other.b)
    and @a_factor == other.a_factor
    and @b_factor == other.b_factor
}
