// Why each operation leaves a fraction in lowest terms.

part of fraction

proof fn dividing_keeps_lowest(
  top: Int,
  bottom: Int,
  n: Int,
  common: Int,
  new_top: Int,
  rest: Int,
) {
  require are_coprime(top, bottom), common == gcd_of(top, n), common > 0
  require new_top * common == top, rest * common == n
  claim are_coprime(new_top, bottom * rest) and are_coprime(bottom * rest, new_top)

  gcd.cofactors_are_coprime(new_top, rest, common)
  gcd.coprime_to_product(bottom, new_top, common)
  gcd.coprime_to_product(new_top, bottom, rest)
  gcd.order_is_ignored(top, bottom)
  gcd.order_is_ignored(bottom, new_top)
}

// The fractions are a / (mine * shared) and b / (theirs * shared). Their sum has no factor in
// common with `mine` or `theirs`, so only one of `shared` can cancel.
proof fn only_shared_factors_cancel(a: Int, b: Int, mine: Int, theirs: Int, shared: Int) {
  require are_coprime(a, mine * shared), are_coprime(b, theirs * shared)
  require shared > 0, shared == gcd_of(mine * shared, theirs * shared)
  claim are_coprime(a * theirs + b * mine, mine * theirs)

  gcd.cofactors_are_coprime(mine, theirs, shared)
  gcd.order_is_ignored(mine, theirs)
  sum_is_coprime(a, b, mine, theirs, shared)
  sum_is_coprime(b, a, theirs, mine, shared)
  gcd.coprime_to_product(a * theirs + b * mine, mine, theirs)
}

proof fn sum_is_coprime(a: Int, b: Int, mine: Int, theirs: Int, shared: Int) {
  require are_coprime(a, mine * shared), are_coprime(mine, theirs)
  claim are_coprime(a * theirs + b * mine, mine)

  gcd.coprime_to_product(a, mine, shared)
  gcd.order_is_ignored(a, mine)
  gcd.coprime_to_product(mine, a, theirs)
  gcd.multiples_are_ignored(a * theirs, mine, b)
}

// The fractions are (a * mine) / (b * theirs) and (c * theirs) / (d * mine).
proof fn product_is_lowest(a: Int, b: Int, c: Int, d: Int, mine: Int, theirs: Int) {
  require are_coprime(a * mine, b * theirs), are_coprime(c * theirs, d * mine)
  require mine > 0, mine == gcd_of(a * mine, d * mine)
  require theirs > 0, theirs == gcd_of(c * theirs, b * theirs)
  claim are_coprime(a * c, b * d)

  top_is_coprime(a, b, d, mine, theirs)
  top_is_coprime(c, d, b, theirs, mine)
  gcd.coprime_to_product(b * d, a, c)
  gcd.order_is_ignored(a * c, b * d)
}

proof fn top_is_coprime(a: Int, b: Int, d: Int, mine: Int, theirs: Int) {
  require are_coprime(a * mine, b * theirs), mine > 0, mine == gcd_of(a * mine, d * mine)
  claim are_coprime(b * d, a)

  gcd.coprime_to_product(a * mine, b, theirs)
  gcd.order_is_ignored(a * mine, b)
  gcd.coprime_to_product(b, a, mine)
  gcd.cofactors_are_coprime(a, d, mine)
  gcd.coprime_to_product(a, b, d)
}

proof fn lowest_terms_are_unique(a: Ratio, b: Ratio) {
  require a.equals(b), are_coprime(a.top, a.bottom), are_coprime(b.top, b.bottom)
  claim a == b

  gcd.coprime_factor_is_at_most(a.top, a.bottom, b.top, b.bottom)
  gcd.coprime_factor_is_at_most(b.top, b.bottom, a.top, a.bottom)
}
