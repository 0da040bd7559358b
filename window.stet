// The range of values that could still change a choice. This is alpha-beta pruning, carried through
// chance events by the limits on scores, as in Ballard's Star1.

import ./fraction { Fraction }
import ./game { Limits }
import ./whole { Whole }

// Higher up the tree, the player can already get `floor`, and the opponent can already get
// `ceiling`. So only a value strictly between them matters. A missing bound rules nothing out.
pub data Window { floor: Fraction? = none, ceiling: Fraction? = none }

pub type Miss = too_low | too_high

pub fn Window.miss(self, value: Fraction) -> Miss? {
  if @floor is some(floor) and value.compare(floor) <= 0 { return :too_low }
  if @ceiling is some(ceiling) and value.compare(ceiling) >= 0 { return :too_high }
  none
}

// A chance event that's partly searched. `sum` adds up weight times value over the draws that are
// done. `weight` is the current draw's, and `weight_after` is that of all the draws after it.
pub data Progress {
  total_weight: read Whole,
  sum: read Fraction,
  weight: read Whole,
  weight_after: read Whole,
}

// Returns the window for a chance event's current draw. If the draw misses it, the event misses
// this window on the same side, whatever the later draws turn out to be worth.
pub fn Window.for_draw(self, progress: Progress, limits: Limits) -> Window {
  proved require progress.weight.value() > 0

  // A bound that no value can reach is left out, which saves all the arithmetic on it further down.
  var window = Window {}
  if @floor is some(floor) {
    needed = progress.value_needed(floor, limits.highest)
    if needed.compare(Fraction(limits.lowest)) >= 0 { window.floor = needed }
  }

  if @ceiling is some(ceiling) {
    needed = progress.value_needed(ceiling, limits.lowest)
    if needed.compare(Fraction(limits.highest)) <= 0 { window.ceiling = needed }
  }

  window
}

// Returns what the current draw has to be worth for the event to average `mean`, if each later draw
// is worth `later_score`.
fn Progress.value_needed(self, mean: Fraction, later_score: Int) -> Fraction {
  proved require @weight.value() > 0

  others = @sum.add(fraction.from_whole(@weight_after.mul(Whole(later_score))))
  mean.times(@total_weight).sub(others).over(@weight)
}
