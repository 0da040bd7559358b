// The range of a position's values that could still change a choice, as in alpha-beta pruning.

import ./fraction { Fraction }
import ./ratio { Ratio }

// Higher up the tree, the player can already get `floor`, and the opponent can already get
// `ceiling`. So only a value strictly between them matters. A missing bound rules nothing out.
pub data Window { floor: Fraction? = none, ceiling: Fraction? = none }

pub type Miss = too_low | too_high

pub fn Window.miss(self, value: Fraction) -> Miss? {
  claim if result is some(miss) {
    @is_missed(value.value(), miss)
  } else {
    @contains(value.value())
  }

  if @floor is some(floor) and value.compare(floor) <= 0 { return :too_low }
  if @ceiling is some(ceiling) and value.compare(ceiling) >= 0 { return :too_high }
  none
}

// What a miss shows: a value is at most `edge` if it was too low, and at least that if too high.
pub data Bound { miss: Miss, edge: Fraction }

// This is none if the window is open on that side, where nothing can miss it.
pub fn Window.bound(self, miss: Miss) -> Bound? {
  Bound { miss, edge: try if miss is :too_low { @floor } else { @ceiling } }
}

// Whether every value that the bound allows misses the window, on the bound's side.
pub fn Bound.is_outside(self, window: Window) -> Bool {
  match @miss {
    :too_low => window.floor is some(floor) and @edge.compare(floor) <= 0
    :too_high => window.ceiling is some(ceiling) and @edge.compare(ceiling) >= 0
  }
}

// The claims above are written in terms of these definitions, which are never compiled.

pub spec fn Window.is_missed(self, value: Ratio, miss: Miss) -> Bool {
  match miss {
    :too_low => @floor is some(floor) and value.at_most(floor.value())
    :too_high => @ceiling is some(ceiling) and ceiling.value().at_most(value)
  }
}

pub spec fn unbounded() -> Window { Window { floor: none, ceiling: none } }

// The window that's missed by just the values that a bound allows.
pub spec fn Bound.window(self) -> Window {
  if @miss is :too_low {
    Window { floor: @edge, ceiling: none }
  } else {
    Window { floor: none, ceiling: @edge }
  }
}

pub spec fn Window.contains(self, value: Ratio) -> Bool {
  not @is_missed(value, :too_low) and not @is_missed(value, :too_high)
}
