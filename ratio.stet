// The rational numbers that claims speak of. None of this is compiled.

// A ratio isn't reduced, so compare two with `equals` and not with `==`.
pub spec data Ratio { top: Int, bottom: Int } where bottom > 0

pub spec fn exactly(n: Int) -> Ratio { Ratio { top: n, bottom: 1 } }

pub spec fn Ratio.at_most(self, other: Ratio) -> Bool { @top * other.bottom <= other.top * @bottom }

pub spec fn Ratio.below(self, other: Ratio) -> Bool { not other.at_most(self) }

pub spec fn Ratio.equals(self, other: Ratio) -> Bool { @at_most(other) and other.at_most(self) }

pub spec fn Ratio.plus(self, other: Ratio) -> Ratio {
  Ratio { top: @top * other.bottom + other.top * @bottom, bottom: @bottom * other.bottom }
}

pub spec fn Ratio.minus(self, other: Ratio) -> Ratio { @plus(other.times(-1)) }

pub spec fn Ratio.times(self, n: Int) -> Ratio { Ratio { top: @top * n, bottom: @bottom } }

pub spec fn Ratio.over(self, n: Int) -> Ratio {
  require n > 0

  Ratio { top: @top, bottom: @bottom * n }
}
