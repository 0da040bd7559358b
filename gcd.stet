// Greatest common divisors of big numbers. big has its own, but that isn't proved, and both exact
// division and lowest terms depend on the answer.

part proofs/divisors

import big

// Returns the greatest common divisor of a number and a positive one, by Lehmer's method. That's
// Euclid's, but it works out a run of steps on the leading bits, and then takes them all at once.
internal fn of_big(number: big.Integer, positive: big.Integer) -> big.Integer {
  proved require positive.value() > 0
  claim result.value() == gcd_of(number.value(), positive.value())

  var a = number.abs(), b = copy positive
  proof sign_is_ignored(number.value(), positive.value())

  // Each pass takes at least one bit off b. They're counted, so that a user's `must terminate` can
  // see that the loop ends.
  for bits in reverse 0..b.magnitude.bit_length() {
    invariant a.value() >= 0 and b.value() >= 0
    invariant gcd_of(a.value(), b.value()) == gcd_of(number.value(), positive.value())
    invariant big.bit_size(b.value()) <= bits

    if a.to_int() is some(x) and b.to_int() is some(y) and x >= 0 and y > 0 {
      return big.Integer.from_int(of_small(x, y))
    }

    if leading_steps(a.magnitude, b.magnitude) is some(steps) {
      (next_a, next_b) = steps.apply(a, b)
      if next_b.magnitude.bit_length() < b.magnitude.bit_length() {
        (a, b) = (next_a, next_b)
        continue
      }
    }

    first = a.magnitude.div_rem(b.magnitude) else return a
    second = b.magnitude.div_rem(first.remainder) else return b
    proof two_steps_take_a_bit(b.value(), first.remainder.value())
    (a, b) = (first.remainder.to_integer(), second.remainder.to_integer())
  }

  a
}

pub inline fn of_small(number: Int, positive: Int) -> Int {
  require number > Int.min_value(), positive > 0
  claim result == gcd_of(number, positive) and result > 0

  divisor = if number == 1 or positive == 1 { 1 } else { number.gcd(positive) }
  proof gcd_is_greatest(number, positive, divisor)
  divisor
}

const leading_bits = 62

// Factors of more than about half of the leading bits would depend on the bits that were left out.
const max_factor = 1 << 30

type Factor = Int where 0 <= it <= max_factor

// A run of Euclid's steps, from (p * x + q * y, r * x + s * y) to (x, y). Any run keeps the
// greatest common divisor, so one that was badly chosen only wastes time.
type Steps { p: Factor = 1, q: Factor = 0, r: Factor = 0, s: Factor = 1 }
  claim (@p * @s - @q * @r).abs() == 1

// Returns the steps that Euclid would take on the leading bits, or none if they don't show any.
fn leading_steps(a: big.Nat, b: big.Nat) -> Steps? {
  shift = try Size.of(max(a.bit_length(), b.bit_length()) - leading_bits)
  var x = try a.shr(shift).to_u64(), y = try b.shr(shift).to_u64(), steps = Steps {}
  while y > 0 {
    decreases y

    quotient = Factor.of(x / y) else break
    p = Factor.of(steps.p * quotient + steps.q) else break
    r = Factor.of(steps.r * quotient + steps.s) else break
    steps = Steps { p, q: steps.p, r, s: steps.r }
    (x, y) = (y, x % y)
  }

  if steps.r == 0 { none } else { steps }
}

fn Steps.apply(self, a: big.Integer, b: big.Integer) -> (big.Integer, big.Integer) {
  claim result.0.value() >= 0 and result.1.value() >= 0
  claim gcd_of(result.0.value(), result.1.value()) == gcd_of(a.value(), b.value())

  proof steps_keep_gcd(self, a.value(), b.value())
  (distance(a.mul_int(@s), b.mul_int(@q)), distance(b.mul_int(@p), a.mul_int(@r)))
}

fn distance(a: big.Integer, b: big.Integer) -> big.Integer {
  claim result.value() == (a.value() - b.value()).abs()

  a.sub(b).magnitude.to_integer()
}

// The claims above are written in terms of these definitions, which are never compiled.

pub spec fn gcd_of(a: Int, b: Int) -> Int {
  decreases b.abs()
  claim result >= 0 and (result == 0) == (a == 0 and b == 0)

  if b == 0 { a.abs() } else { gcd_of(b, a % b) }
}

pub spec fn are_coprime(a: Int, b: Int) -> Bool { gcd_of(a, b) == 1 }
