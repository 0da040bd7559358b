// Why `gcd_of` is the greatest common divisor, why Lehmer's steps keep it, and the usual laws of
// numbers that have no factor in common.

part of gcd

spec data Pair { x: Int, y: Int }

// Bezout's identity: some multiples of two numbers add up to their gcd.
spec fn multipliers(a: Int, b: Int) -> Pair {
  decreases b.abs()
  claim result.x * a + result.y * b == gcd_of(a, b)

  if b == 0 { return Pair { x: a.sign(), y: 0 } }
  next = multipliers(b, a % b)
  Pair { x: next.y, y: next.x - (a / b) * next.y }
}

// What's left of two numbers when they're divided by their gcd.
spec fn cofactors(a: Int, b: Int) -> Pair {
  decreases b.abs()
  claim result.x * gcd_of(a, b) == a and result.y * gcd_of(a, b) == b

  if b == 0 { return Pair { x: a.sign(), y: 0 } }
  next = cofactors(b, a % b)
  Pair { x: (a / b) * next.x + next.y, y: next.x }
}

pub proof fn multiple_has_no_remainder(factor: Int, divisor: Int) {
  require divisor > 0
  claim (factor * divisor) % divisor == 0
}

pub proof fn gcd_divides(a: Int, b: Int) {
  require b > 0
  claim a % gcd_of(a, b) == 0 and b % gcd_of(a, b) == 0

  multiple_has_no_remainder(cofactors(a, b).x, gcd_of(a, b))
  multiple_has_no_remainder(cofactors(a, b).y, gcd_of(a, b))
}

// No common divisor is greater than the gcd.
proof fn divisor_is_at_most_gcd(divisor: Int, x: Int, y: Int) {
  require x != 0 or y != 0
  claim divisor <= gcd_of(x * divisor, y * divisor)

  by = multipliers(x * divisor, y * divisor)
  prove gcd_of(x * divisor, y * divisor) == (by.x * x + by.y * y) * divisor
}

// This is how std describes the answer of `Int.gcd`.
proof fn gcd_is_greatest(a: Int, b: Int, divisor: Int) {
  require 0 < b <= Int.max_value(), divisor > 0, a % divisor == 0, b % divisor == 0
  require every d: Int {
    if d > 0 and a % d == 0 and b % d == 0 { divisor % d == 0 }
  }

  claim divisor == gcd_of(a, b)

  gcd_divides(a, b)
  divisor_is_at_most_gcd(divisor, a / divisor, b / divisor)
}

// The gcd of two numbers divides any sum of their multiples.
proof fn mixing_keeps_divisors(a: Int, b: Int, c: Int, d: Int, first: Pair, second: Pair) {
  require c == first.x * a + first.y * b, d == second.x * a + second.y * b
  claim gcd_of(a, b) <= gcd_of(c, d) or (c == 0 and d == 0)

  left = cofactors(a, b)
  x = first.x * left.x + first.y * left.y
  y = second.x * left.x + second.y * left.y

  // So the first pair's gcd divides the second pair.
  prove c == x * gcd_of(a, b) and d == y * gcd_of(a, b)
  if x != 0 or y != 0 { divisor_is_at_most_gcd(gcd_of(a, b), x, y) }
}

pub proof fn sign_is_ignored(a: Int, b: Int) {
  claim gcd_of(-a, b) == gcd_of(a, b) and gcd_of(a, -b) == gcd_of(a, b)
}

// The steps can be undone, so each pair's gcd divides the other's.
proof fn steps_keep_gcd(steps: Steps, a: Int, b: Int) {
  spec x = a * steps.s - b * steps.q
  spec y = b * steps.p - a * steps.r
  claim gcd_of(x.abs(), y.abs()) == gcd_of(a, b)

  (p, q, r, s) = (steps.p, steps.q, steps.r, steps.s)
  sign = p * s - q * r

  // This is how to undo them.
  prove p * x + q * y == sign * a and r * x + s * y == sign * b
  mixing_keeps_divisors(a, b, x, y, Pair { x: s, y: -q }, Pair { x: -r, y: p })
  mixing_keeps_divisors(
    x,
    y,
    a,
    b,
    Pair { x: sign * p, y: sign * q },
    Pair { x: sign * r, y: sign * s },
  )
  sign_is_ignored(x, y)
}

proof fn two_steps_take_a_bit(b: Int, remainder: Int) {
  require 0 < remainder < b
  claim big.bit_size(b % remainder) < big.bit_size(b)

  big.bit_size_is_monotonic(b % remainder, b / 2)
}

pub proof fn order_is_ignored(a: Int, b: Int) { claim gcd_of(a, b) == gcd_of(b, a) }

pub proof fn multiples_are_ignored(a: Int, b: Int, factor: Int) {
  claim gcd_of(a + factor * b, b) == gcd_of(a, b)

  mixing_keeps_divisors(a, b, a + factor * b, b, Pair { x: 1, y: factor }, Pair { x: 0, y: 1 })
  mixing_keeps_divisors(a + factor * b, b, a, b, Pair { x: 1, y: -factor }, Pair { x: 0, y: 1 })
}

proof fn multiples_make_one(a: Int, b: Int, x: Int, y: Int) {
  require x * a + y * b == 1
  claim are_coprime(a, b)

  mixing_keeps_divisors(a, b, 1, 0, Pair { x, y }, Pair { x: 0, y: 0 })
}

pub proof fn cofactors_are_coprime(a: Int, b: Int, common: Int) {
  require common > 0, gcd_of(a * common, b * common) == common
  claim are_coprime(a, b)

  by = multipliers(a * common, b * common)
  multiples_make_one(a, b, by.x, by.y)
}

pub proof fn coprime_to_product(a: Int, b: Int, c: Int) {
  claim are_coprime(a, b * c) == (are_coprime(a, b) and are_coprime(a, c))

  if are_coprime(a, b * c) {
    by = multipliers(a, b * c)
    multiples_make_one(a, b, by.x, by.y * c)
    multiples_make_one(a, c, by.x, by.y * b)
  }

  if are_coprime(a, b) and are_coprime(a, c) {
    (first, second) = (multipliers(a, b), multipliers(a, c))
    multiples_make_one(a, b * c, first.x + first.y * b * second.x, first.y * second.y)
  }
}

// Euclid's lemma: `b` divides a * d and shares nothing with `a`, so it divides `d`.
pub proof fn coprime_factor_is_at_most(a: Int, b: Int, c: Int, d: Int) {
  require are_coprime(a, b), a * d == c * b, d > 0
  claim b <= d

  by = multipliers(a, b)
  prove d == (by.x * c + by.y * d) * b
}
