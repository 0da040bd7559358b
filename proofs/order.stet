// The usual laws of order, for ratios.

part of ratio

pub proof fn order_is_total(a: Ratio, b: Ratio) {
  about a.at_most(b)
  claim a.at_most(b) or b.at_most(a)
}

pub proof fn order_is_transitive(a: Ratio, b: Ratio, c: Ratio) {
  about a.at_most(b), b.at_most(c)
  claim if a.at_most(b) and b.at_most(c) { a.at_most(c) }
}

pub proof fn adding_keeps_order(a: Ratio, b: Ratio, addend: Ratio) {
  claim a.plus(addend).at_most(b.plus(addend)) == a.at_most(b)
  claim addend.plus(a).at_most(addend.plus(b)) == a.at_most(b)
}

pub proof fn scaling_keeps_order(a: Ratio, b: Ratio, n: Int) {
  require n > 0
  claim a.times(n).at_most(b.times(n)) == a.at_most(b)
  claim a.over(n).at_most(b.over(n)) == a.at_most(b)
}

pub proof fn sums_keep_order(a: Ratio, b: Ratio, c: Ratio, d: Ratio) {
  require a.at_most(b), c.at_most(d)
  claim a.plus(c).at_most(b.plus(d))

  adding_keeps_order(c, d, b)
}

pub proof fn over_undoes_times(a: Ratio, b: Ratio, n: Int) {
  require n > 0
  claim a.equals(b.over(n)) == a.times(n).equals(b)
}

pub proof fn plus_undoes_minus(a: Ratio, b: Ratio, difference: Ratio) {
  require difference.equals(a.minus(b))
  claim difference.plus(b).equals(a)
}

pub proof fn sums_of_equals(a: Ratio, b: Ratio, c: Ratio, d: Ratio) {
  require a.equals(b), c.equals(d)
  claim a.plus(c).equals(b.plus(d))
}

pub proof fn sums_regroup(a: Ratio, b: Ratio, c: Ratio) {
  claim a.plus(b).plus(c) == b.plus(a.plus(c))
}

pub proof fn scaling_equals(a: Ratio, b: Ratio, n: Int) {
  require n > 0, a.equals(b)
  claim a.times(n).equals(b.times(n)) and a.over(n).equals(b.over(n))
}

// Adding one more share to a running sum keeps it equal to the weighted sum so far.
pub proof fn sum_takes_share(shares: [Share], at: Int, sum: Ratio, value: Ratio, added: Ratio) {
  require 0 <= at < shares.size, shares[at].weight > 0
  claim if sum.equals(weighted_sum(shares[..at]))
      and value.equals(shares[at].value)
      and added.equals(value.times(shares[at].weight)) {
    sum.plus(added).equals(weighted_sum(shares[..at + 1]))
  }

  share = shares[at].value.times(shares[at].weight)
  if sum.equals(weighted_sum(shares[..at]))
      and value.equals(shares[at].value)
      and added.equals(value.times(shares[at].weight)) {
    sums_of_equals(sum, weighted_sum(shares[..at]), added, share)
  }
}

pub proof fn sum_skips_share(shares: [Share], at: Int) {
  require 0 <= at < shares.size, shares[at].weight == 0
  claim weighted_sum(shares[..at]).equals(weighted_sum(shares[..at + 1]))
}
