// Which depths something that was learned at one depth holds for.

import ./game { Position, Turn }

// How many steps less the depth could have been, without cutting off any line that was examined.
// It's -1 if one was cut off already.
pub type Spare = Int where it >= -1

// The depth that a position itself has to spare, where `turn` is what a search does there. Unless
// the game is over, it needs one step. So a game that ends on the last step hasn't run out.
pub fn spare_of<P: Position>(position: P, depth: Size, turn: Turn<P.Move, P.Draw>) -> Spare {
  is_over = if depth == 0 { position.turn() is :over } else { turn is :over }
  if is_over { depth } else { depth - 1 }
}

pub type Depths = only(Size) | at_least(Size)

// The depths that are served by a search of this depth, which had so much to spare.
pub fn Depths.new(depth: Size, spare: Spare) -> Depths {
  proved require spare <= depth

  if spare < 0 { :only(depth) } else { :at_least(depth - spare) }
}

// This is none if the depth isn't one of these.
pub fn Depths.spare_at(self, depth: Size) -> Spare? {
  match self {
    :only(served) => if depth == served { -1 } else { none }
    :at_least(least) => if depth >= least { depth - least } else { none }
  }
}

pub fn Depths.least(self) -> Size {
  match self {
    :only(depth) | :at_least(depth) => depth
  }
}
