// The rational numbers that claims speak of. None of this is compiled.

part proofs/order

// A ratio isn't reduced, so compare two with `equals` and not with `==`.
pub spec data Ratio { top: Int, bottom: Int } where bottom > 0

pub spec fn exactly(n: Int) -> Ratio { Ratio { top: n, bottom: 1 } }

pub spec fn Ratio.at_most(self, other: Ratio) -> Bool {
  opaque
  @top * other.bottom <= other.top * @bottom
}

pub spec fn Ratio.below(self, other: Ratio) -> Bool { not other.at_most(self) }

pub spec fn Ratio.equals(self, other: Ratio) -> Bool { @at_most(other) and other.at_most(self) }

pub spec fn Ratio.plus(self, other: Ratio) -> Ratio {
  Ratio { top: @top * other.bottom + other.top * @bottom, bottom: @bottom * other.bottom }
}

pub spec fn Ratio.minus(self, other: Ratio) -> Ratio { @plus(other.times(-1)) }

pub spec fn Ratio.times(self, n: Int) -> Ratio { Ratio { top: @top * n, bottom: @bottom } }

pub spec fn Ratio.mul(self, other: Ratio) -> Ratio {
  Ratio { top: @top * other.top, bottom: @bottom * other.bottom }
}

pub spec fn Ratio.over(self, n: Int) -> Ratio {
  require n > 0

  Ratio { top: @top, bottom: @bottom * n }
}

pub spec data Share { weight: Int, value: Ratio }

pub spec fn weight_of(shares: [Share]) -> Int { shares.sum(share => share.weight) }

pub spec fn weighted_sum(shares: [Share]) -> Ratio {
  last = shares.last() else return exactly(0)
  weighted_sum(shares[..shares.size - 1]).plus(last.value.times(last.weight))
}

// With no weight there's no mean, and 0 stands in for it.
pub spec fn weighted_mean(shares: [Share]) -> Ratio {
  if weight_of(shares) > 0 { weighted_sum(shares).over(weight_of(shares)) } else { exactly(0) }
}
