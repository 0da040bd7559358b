// Which depths something that was learned at one depth holds for.

import ./game { Position }

// How many steps less the depth could have been, without cutting off any line that was examined.
// It's -1 if one was cut off already.
pub type Spare = Int where it >= -1

// The depth that's to spare at a position, before anything below it is examined. A game that ends
// on the last step hasn't run out.
pub fn spare_of<P: Position>(position: P, depth: Size) -> Spare {
  if depth == 0 and position.turn() is not :over { -1 } else { depth }
}

pub type Depths = only(Size) | at_least(Size)

// The depths that are served by a search of this depth, which had so much to spare.
internal fn Depths.new(depth: Size, spare: Spare) -> Depths {
  proved require spare <= depth
  claim every other: Int { result.has(other) == serves(depth, spare, other) }

  if spare < 0 { :only(depth) } else { :at_least(depth - spare) }
}

// This is none if the depth isn't one of these.
pub fn Depths.spare_at(self, depth: Size) -> Spare? {
  claim if result is some(spare) {
    spare <= depth and every other: Int { @has(other) == serves(depth, spare, other) }
  }

  match self {
    :only(served) => if depth == served { -1 } else { none }
    :at_least(least) => if depth >= least { depth - least } else { none }
  }
}

// Returns the depths that are in both, or none if there aren't any.
pub fn Depths.shared_with(self, other: Depths) -> Depths? {
  claim every depth: Int {
    (result is some(both) and both.has(depth)) == (@has(depth) and other.has(depth))
  }

  match (self, other) {
    (:at_least(a), :at_least(b)) => :at_least(max(a, b))
    (:only(depth), _) => if other.spare_at(depth) is none { none } else { self }
    (_, :only(depth)) => if @spare_at(depth) is none { none } else { other }
  }
}

pub fn Depths.least(self) -> Size {
  match self {
    :only(depth) | :at_least(depth) => depth
  }
}

// The claims are written in terms of these definitions, which are never compiled.

pub spec fn is_finished<P: Position>(position: P) -> Bool {
  opaque

  position.turn() is :over
}

// Whether what was learned at `depth`, with so much to spare, has to hold at the other depth.
pub spec fn serves(depth: Int, spare: Int, other: Int) -> Bool {
  other == depth or (spare >= 0 and other >= depth - spare)
}

pub spec fn Depths.has(self, depth: Int) -> Bool {
  match self {
    :only(served) => depth == served
    :at_least(least) => depth >= least
  }
}
