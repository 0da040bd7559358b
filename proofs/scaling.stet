// Why a list of portions pays the same in any unit, and the sum of two pays what both do.

part of tally

// Merging two lists.

// Whether `merged` pays `m` times what `a` does, and `n` times what `b` does.
spec fn is_merge_of(merged: [Portion], a: [Portion], m: Ratio, b: [Portion], n: Ratio) -> Bool {
  opaque

  every payoff: Payoff {
    expected(merged, payoff).equals(expected(a, payoff).mul(m).plus(expected(b, payoff).mul(n)))
  }
}

proof fn merge_takes_first(
  merged: [Portion],
  a: [Portion],
  i: Int,
  m: Ratio,
  b: [Portion],
  n: Ratio,
  next: Portion,
) {
  require 0 <= i < a.size, is_merge_of(merged, a[..i], m, b, n), next.score == a[i].score
  require next.amount.value().equals(a[i].amount.value().mul(m))
  claim is_merge_of(merged + [next], a[..i + 1], m, b, n)

  prove every payoff: Payoff {
    expected(merged + [next], payoff)
      .equals(expected(a[..i + 1], payoff).mul(m).plus(expected(b, payoff).mul(n)))
  } by {
    (pay, done) = (payoff.of(next.score), expected(merged, payoff))
    side_takes_portion(
      done,
      expected(a[..i], payoff),
      expected(b, payoff).mul(n),
      m,
      a[i].amount.value(),
      next.amount.value(),
      pay,
    )
  }
}

proof fn merge_takes_second(
  merged: [Portion],
  a: [Portion],
  m: Ratio,
  b: [Portion],
  j: Int,
  n: Ratio,
  next: Portion,
) {
  require 0 <= j < b.size, is_merge_of(merged, a, m, b[..j], n), next.score == b[j].score
  require next.amount.value().equals(b[j].amount.value().mul(n))
  claim is_merge_of(merged + [next], a, m, b[..j + 1], n)

  merge_takes_first(merged, b, j, n, a, m, next)
}

proof fn merge_takes_both(
  merged: [Portion],
  a: [Portion],
  i: Int,
  m: Ratio,
  b: [Portion],
  j: Int,
  n: Ratio,
  first: Ratio,
  second: Ratio,
  next: Portion,
) {
  require 0 <= i < a.size, 0 <= j < b.size, is_merge_of(merged, a[..i], m, b[..j], n)
  require next.score == a[i].score == b[j].score
  require first.equals(a[i].amount.value().mul(m)), second.equals(b[j].amount.value().mul(n))
  require next.amount.value().equals(first.plus(second))
  claim is_merge_of(merged + [next], a[..i + 1], m, b[..j + 1], n)

  prove every payoff: Payoff {
    expected(merged + [next], payoff)
      .equals(expected(a[..i + 1], payoff).mul(m).plus(expected(b[..j + 1], payoff).mul(n)))
  } by {
    (pay, done) = (payoff.of(next.score), expected(merged, payoff))
    prove expected(merged + [next], payoff) == done.plus(next.worth(payoff))
    prove expected(a[..i + 1], payoff) == expected(a[..i], payoff).plus(a[i].worth(payoff))
    side_takes_portion(
      done,
      expected(a[..i], payoff),
      expected(b[..j], payoff).mul(n),
      m,
      a[i].amount.value(),
      first,
      pay,
    )
    prove expected(a[..i + 1], payoff)
      == expected(a[..i], payoff).plus(a[i].amount.value().times(pay))
    side_takes_portion(
      done.plus(first.times(pay)),
      expected(b[..j], payoff),
      expected(a[..i + 1], payoff).mul(m),
      n,
      b[j].amount.value(),
      second,
      pay,
    )
    times_distributes(done, first, second, pay)
    factors_commute(next.amount.value(), first.plus(second), 1, pay)
    ratio.sums_of_equals(done, done, next.worth(payoff), first.plus(second).times(pay))
  }
}

// `side` is what one list has paid so far, and `other` is what the other has added to `done`.
proof fn side_takes_portion(
  done: Ratio,
  side: Ratio,
  other: Ratio,
  factor: Ratio,
  amount: Ratio,
  added: Ratio,
  pay: Int,
) {
  require done.equals(side.mul(factor).plus(other)), added.equals(amount.mul(factor))

  spec all = side.plus(amount.times(pay)).mul(factor)
  claim done.plus(added.times(pay)).equals(all.plus(other))
  claim done.plus(added.times(pay)).equals(other.plus(all))

  share = amount.times(pay).mul(factor)
  ratio.sums_of_equals(done, side.mul(factor).plus(other), added.times(pay), share)
  prove side.mul(factor).plus(other).plus(share) == side.mul(factor).plus(share).plus(other)
  mul_distributes(side, amount.times(pay), factor)
  ratio.sums_of_equals(side.mul(factor).plus(share), all, other, other)
}

// Changing the unit.

proof fn unit_changes(count: Ratio, factor: Ratio, unit: Ratio, old_unit: Ratio) {
  require factor.mul(unit).equals(old_unit)
  claim count.mul(factor).mul(unit).equals(count.mul(old_unit))
}

proof fn unit_makes_up_for_dividing(list: Scaled, divided: [Portion], unit: Ratio, factor: Int) {
  require factor > 0, are_divided(divided, list.portions, factor)
  require unit.equals(list.unit.value().times(factor))
  claim every payoff: Payoff {
    expected(divided, payoff).mul(unit).equals(list.pays(payoff))
  } by {
    payoff_is_divided(divided, list.portions, factor, payoff)
    factor_cancels(
      expected(divided, payoff),
      expected(list.portions, payoff),
      unit,
      list.unit.value(),
      factor,
    )
  }
}

proof fn factor_cancels(count: Ratio, old_count: Ratio, unit: Ratio, old_unit: Ratio, factor: Int) {
  require factor > 0, count.equals(old_count.over(factor)), unit.equals(old_unit.times(factor))
  claim count.mul(unit).equals(old_count.mul(old_unit))

  inverse = exactly(1).over(factor)
  unit_changes(old_count, inverse, unit, old_unit)
  products_of_equals(count, old_count.mul(inverse), unit)
}

proof fn products_of_equals(a: Ratio, b: Ratio, factor: Ratio) {
  require a.equals(b)
  claim a.mul(factor).equals(b.mul(factor))
}

proof fn sum_in_units(sum: Ratio, a: Ratio, b: Ratio, unit: Ratio, a_pays: Ratio, b_pays: Ratio) {
  require sum.equals(a.plus(b)), a.mul(unit).equals(a_pays), b.mul(unit).equals(b_pays)
  claim sum.mul(unit).equals(a_pays.plus(b_pays))

  prove sum.mul(unit).equals(a.plus(b).mul(unit))

  mul_distributes(a, b, unit)
  ratio.sums_of_equals(a.mul(unit), a_pays, b.mul(unit), b_pays)
}

proof fn mul_distributes(a: Ratio, b: Ratio, factor: Ratio) {
  claim a.mul(factor).plus(b.mul(factor)).equals(a.plus(b).mul(factor))
}

// Several lists.

proof fn last_two_are_added(lists: [Scaled], sum: Scaled) {
  spec at = lists.size - 2

  require at >= 0
  require every payoff: Payoff {
    sum.pays(payoff).equals(lists[at].pays(payoff).plus(lists[at + 1].pays(payoff)))
  }

  claim every payoff: Payoff {
    all_pay(lists[..at] + [sum], payoff).equals(all_pay(lists, payoff))
  } by {
    (rest, a, b) =
      (all_pay(lists[..at], payoff), lists[at].pays(payoff), lists[at + 1].pays(payoff))
    prove all_pay(lists[..at + 1], payoff) == rest.plus(a)
    prove rest.plus(a).plus(b) == rest.plus(a.plus(b))
    ratio.sums_of_equals(rest, rest, sum.pays(payoff), a.plus(b))
  }
}
