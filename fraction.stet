// Exact fractions of any size.

part proofs/lowest_terms

import big
import ./gcd { are_coprime, gcd_of }
import ./ratio { Ratio, exactly }
import ./whole { Whole }

// A fraction is always in lowest terms, so `==` compares values.
pub type Fraction { internal readonly top: Whole, internal readonly bottom: Whole }
  claim @bottom.value() > 0
  claim are_coprime(@top.value(), @bottom.value())

Fraction is Equal

// The number itself, for claims.
pub spec fn Fraction.value(self) -> Ratio { Ratio { top: @top.value(), bottom: @bottom.value() } }

pub proof fn Fraction.equals_by_value(self, other: Fraction) {
  claim (self == other) == @value().equals(other.value())

  @top.equals_by_value(other.top)
  @bottom.equals_by_value(other.bottom)
  if @value().equals(other.value()) { lowest_terms_are_unique(@value(), other.value()) }
}

// Makes a fraction, as in `Fraction(7, 2)`, or a whole number, as in `Fraction(3)`.
pub fn Fraction.new(numerator: Int, denominator: Int = 1) -> Fraction {
  require denominator > 0
  claim result.value().equals(exactly(numerator).over(denominator))

  from_whole(Whole(numerator)).over(Whole(denominator))
}

internal fn from_whole(take n: Whole) -> Fraction {
  claim result.value() == exactly(n.value())

  Fraction { top: n, bottom: Whole(1) }
}

pub fn Fraction.numerator(self) -> big.Integer {
  claim result.value() == @value().top

  @top.to_big()
}

// This is always positive.
pub fn Fraction.denominator(self) -> big.Integer {
  claim result.value() == @value().bottom

  @bottom.to_big()
}

// Returns the nearest float, or none if the fraction is too large for one.
pub fn Fraction.to_float(self) -> F64? { @numerator().divide_to_float(@denominator()) }

// Returns -1, 0 or 1, as this fraction is less than, equal to or greater than the other.
pub fn Fraction.compare(self, other: Fraction) -> Int {
  claim -1 <= result <= 1
  claim (result <= 0) == @value().at_most(other.value())
  claim (result >= 0) == other.value().at_most(@value())

  @top.mul(other.bottom).compare(other.top.mul(@bottom))
}

pub fn Fraction.add(self, other: Fraction) -> Fraction {
  claim result.value().equals(@value().plus(other.value()))
  claim if @value().top > 0 and other.value().top > 0 { result.value().top > 0 }

  // Scores are whole, so this is the usual case, and nothing can cancel.
  if other.bottom is :small(1) {
    if @bottom is :small(1) { return from_whole(@top.add(other.top)) }
    proof gcd.multiples_are_ignored(@top.value(), @bottom.value(), other.top.value())
    return Fraction { top: @top.add(other.top.mul(@bottom)), bottom: copy @bottom }
  }

  // Only a factor that the denominators share can cancel (Knuth, section 4.5.1).
  shared = @bottom.gcd(other.bottom)
  mine = @bottom.div_exact(shared)
  theirs = other.bottom.div_exact(shared)
  sum = @top.mul(theirs).add(other.top.mul(mine))
  proof only_shared_factors_cancel(
    @top.value(),
    other.top.value(),
    mine.value(),
    theirs.value(),
    shared.value(),
  )
  Fraction { top: sum, bottom: mine.mul(theirs) }.over(shared)
}

pub fn Fraction.sub(self, other: Fraction) -> Fraction {
  claim result.value().equals(@value().minus(other.value()))

  proof gcd.sign_is_ignored(other.top.value(), other.bottom.value())
  @add(Fraction { top: Whole(0).sub(other.top), bottom: other.bottom })
}

internal fn Fraction.times(self, n: Whole) -> Fraction {
  claim result.value().equals(@value().times(n.value()))

  if n is :small(1) { return self }
  if @bottom is :small(1) { return from_whole(@top.mul(n)) }
  common = n.gcd(@bottom)
  (bottom, rest) = (@bottom.div_exact(common), n.div_exact(common))
  proof {
    gcd.order_is_ignored(@top.value(), @bottom.value())
    dividing_keeps_lowest(
      @bottom.value(),
      @top.value(),
      n.value(),
      common.value(),
      bottom.value(),
      rest.value(),
    )
  }

  Fraction { top: @top.mul(rest), bottom }
}

internal fn Fraction.over(self, n: Whole) -> Fraction {
  proved require n.value() > 0
  claim result.value().equals(@value().over(n.value()))

  if n is :small(1) { return self }
  common = @top.gcd(n)
  (top, rest) = (@top.div_exact(common), n.div_exact(common))
  proof dividing_keeps_lowest(
    @top.value(),
    @bottom.value(),
    n.value(),
    common.value(),
    top.value(),
    rest.value(),
  )
  Fraction { top, bottom: @bottom.mul(rest) }
}

internal inline fn Fraction.mul(self, other: Fraction) -> Fraction {
  claim result.value().equals(@value().mul(other.value()))
  claim if @value().top > 0 and other.value().top > 0 { result.value().top > 0 }

  if other.bottom is not :small(1) { return @mul_across(other) }
  if other.top is :small(1) { self } else { @times(other.top) }
}

// Cancelling each top against the other's bottom is far quicker than cancelling the products.
fn Fraction.mul_across(self, other: Fraction) -> Fraction {
  claim result.value().equals(@value().mul(other.value()))

  (mine, theirs) = (@top.gcd(other.bottom), other.top.gcd(@bottom))
  (a, d) = (@top.div_exact(mine), other.bottom.div_exact(mine))
  (c, b) = (other.top.div_exact(theirs), @bottom.div_exact(theirs))
  proof product_is_lowest(a.value(), b.value(), c.value(), d.value(), mine.value(), theirs.value())
  Fraction { top: a.mul(c), bottom: b.mul(d) }
}

internal fn Fraction.div(self, positive: Fraction) -> Fraction {
  proved require positive.value().top > 0
  claim result.value().mul(positive.value()).equals(@value())

  @mul(Fraction { top: positive.bottom, bottom: positive.top })
}

// A fraction prints as "-7/2", or as "3" if it's whole.
Fraction is Shown {
  fn text(self) -> Text {
    if @bottom == Whole(1) { "{@top}" } else { "{@top}/{@bottom}" }
  }
}
