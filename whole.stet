// Whole numbers of any size, which allocate only once they outgrow an Int.
//
// The denominators in a search multiply with each chance event, so they can pass any fixed width.
// But they seldom do, and a big.Integer allocates for every result.

import big
import ./gcd { gcd_of }

// Each number has just one form, so `==` compares values. The copies of a large one share its
// digits.
pub type Whole = small(Int) | large(Frozen<Large>)

pub type Large = big.Integer where it.to_int() is none

// The number itself, for claims.
pub spec fn Whole.value(self) -> Int {
  match self {
    :small(n) => n
    :large(n) => n.value.value()
  }
}

pub proof fn Whole.equals_by_value(self, other: Whole) {
  claim (self == other) == (@value() == other.value())

  if self is :large(a) and other is :large(b) { a.value.equals_by_value(b.value) }
}

pub fn Whole.new(n: Int) -> Whole {
  claim result.value() == n

  :small(n)
}

fn from_big(take n: big.Integer) -> Whole {
  claim result.value() == n.value()

  if n.to_int() is some(small) { :small(small) } else { :large(Frozen.of(n)) }
}

pub fn Whole.to_big(self) -> big.Integer {
  claim result.value() == @value()

  match self {
    :small(n) => big.Integer.from_int(n)
    :large(n) => n.value
  }
}

// Lends the number to `f`, without copying a large one.
inline fn Whole.with_big<R: Owned>(self, f: fn(big.Integer) -> R) -> R {
  match self {
    :small(n) => f(big.Integer.from_int(n))
    :large(n) => f(n.value)
  }
}

pub inline fn Whole.add(self, other: Whole) -> Whole {
  claim result.value() == @value() + other.value()

  if self is :small(a) and other is :small(b) and a.checked_add(b) is some(sum) {
    return :small(sum)
  }

  @with_big(a => other.with_big(b => from_big(a.add(b))))
}

// This isn't inline, so that a chance event needs less stack.
pub fn Whole.sub(self, other: Whole) -> Whole {
  claim result.value() == @value() - other.value()

  if self is :small(a) and other is :small(b) and a.checked_sub(b) is some(difference) {
    return :small(difference)
  }

  @with_big(a => other.with_big(b => from_big(a.sub(b))))
}

pub inline fn Whole.mul(self, other: Whole) -> Whole {
  claim result.value() == @value() * other.value()

  if self is :small(a) and other is :small(b) and a.checked_mul(b) is some(product) {
    return :small(product)
  }

  if other is :small(1) { return self }
  @with_big(a => other.with_big(b => from_big(a.mul(b))))
}

// Returns -1, 0 or 1, as this number is less than, equal to or greater than the other.
pub inline fn Whole.compare(self, other: Whole) -> Int {
  claim result == (@value() - other.value()).sign()

  if self is :small(a) and other is :small(b) { return Int(a > b) - Int(a < b) }

  @with_big(a => other.with_big(b => a.compare(b)))
}

pub fn Whole.is_positive(self) -> Bool {
  claim result == (@value() > 0)

  @compare(Whole(0)) > 0
}

// Returns the greatest common divisor of this number and a positive one.
internal inline fn Whole.gcd(self, positive: Whole) -> Whole {
  proved require positive.value() > 0
  claim result.value() == gcd_of(@value(), positive.value())
  claim result.value() > 0
  claim @value() % result.value() == 0 and positive.value() % result.value() == 0

  proof gcd.gcd_divides(@value(), positive.value())
  if self is :small(a) and positive is :small(b) and a > Int.min_value() and b > 0 {
    return :small(gcd.of_small(a, b))
  }

  if self is :small(1) or positive is :small(1) { return :small(1) }
  @with_big(a => positive.with_big(b => from_big(gcd.of_big(a, b))))
}

// Divides by a positive number that goes exactly into this one.
internal inline fn Whole.div_exact(self, divisor: Whole) -> Whole {
  proved require divisor.value() > 0 and @value() % divisor.value() == 0
  claim result.value() * divisor.value() == @value()

  if self is :small(a) and divisor is :small(b) and b > 0 {
    return :small(if b == 1 { a } else { a / b })
  }

  if divisor is :small(1) { return self }
  division = @with_big(a => divisor.with_big(b => a.div_rem_truncated(b))) else never
  from_big(division.quotient)
}

// Returns the least common multiple of two positive numbers.
internal fn Whole.lcm(self, other: Whole) -> Whole {
  proved require @value() > 0 and other.value() > 0
  claim result.value() > 0

  @mul(other.div_exact(@gcd(other)))
}

// Returns how many 64-bit words it takes to hold the number's digits, or 0 if it fits in an Int.
pub inline fn Whole.words(self) -> Size {
  if self is :large(n) { n.magnitude.limbs.size } else { 0 }
}

Whole is Shown {
  fn text(self) -> Text { @to_big().decimal() }
}
