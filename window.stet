// The range of values that could still change a choice. This is alpha-beta pruning, carried through
// chance events by the limits on scores, as in Ballard's Star1.

part proofs/draws

import ./fraction { Fraction }
import ./full_search { is_within }
import ./game { Limits }
import ./ratio { Ratio, exactly }
import ./whole { Whole }

// Higher up the tree, the player can already get `floor`, and the opponent can already get
// `ceiling`. So only a value strictly between them matters. A missing bound rules nothing out.
pub data Window { floor: Fraction? = none, ceiling: Fraction? = none }

pub type Miss = too_low | too_high

pub fn Window.miss(self, value: Fraction) -> Miss? {
  claim if result is some(miss) {
    @is_missed(value.value(), miss)
  } else {
    @contains(value.value())
  }

  if @floor is some(floor) and value.compare(floor) <= 0 { return :too_low }
  if @ceiling is some(ceiling) and value.compare(ceiling) >= 0 { return :too_high }
  none
}

// What a miss shows: a value is at most `edge` if it was too low, and at least that if too high.
pub data Bound { miss: Miss, edge: Fraction }

// This is none if the window is open on that side, where nothing can miss it.
pub fn Window.bound(self, miss: Miss) -> Bound? {
  Bound { miss, edge: try if miss is :too_low { @floor } else { @ceiling } }
}

// Whether every value that the bound allows misses the window, on the bound's side.
pub fn Bound.is_outside(self, window: Window) -> Bool {
  match @miss {
    :too_low => window.floor is some(floor) and @edge.compare(floor) <= 0
    :too_high => window.ceiling is some(ceiling) and @edge.compare(ceiling) >= 0
  }
}

// Returns the window for the sum of weight times value over all of an event's draws.
internal fn Window.for_sum(self, total_weight: Whole) -> Window {
  claim result.is_for_rest(self, total_weight.value(), exactly(0))

  Window {
    floor: @floor.map(floor => floor.times(total_weight)),
    ceiling: @ceiling.map(ceiling => ceiling.times(total_weight)),
  }
}

// Takes one draw's weight times value off a window for a sum, which leaves that for the rest.
// Taking off the sum so far would give the same, but cancelling between two large fractions is far
// slower than between a large one and a small one.
internal fn Window.take_off(edit self, added: Fraction) {
  claim @is_lower_than(old self, added.value())

  if edit @floor is some(floor) { floor = floor.sub(added) }
  if edit @ceiling is some(ceiling) { ceiling = ceiling.sub(added) }
}

// A chance event that's partly searched. `sum` adds up weight times value over the draws that are
// done. `weight` is the current draw's, and `weight_after` is that of all the draws after it.
pub data Progress {
  total_weight: ProofOnly<Whole>,
  sum: ProofOnly<Fraction>,
  weight: read Whole,
  weight_after: read Whole,
}

// Returns the window for a chance event's current draw, from that for the sum of it and the later
// ones. If the draw misses it, the event misses its own window on the same side, whatever the later
// draws turn out to be worth.
internal fn Window.for_draw(
  self,
  event: ProofOnly<Window>,
  progress: Progress,
  limits: Limits,
) -> Window {
  proved require progress.is_valid()
  proved require @is_for_rest(event, progress.total_weight.value(), progress.sum.value())
  claim result.is_for_draw(event, progress, limits)

  // A bound that no value can reach is left out, which saves all the arithmetic on it further down.
  var window = Window {}
  if @floor is some(floor) {
    if floor.compare(progress.sum_if(limits.lowest, limits.highest)) >= 0 {
      window.floor = progress.value_needed(floor, limits.highest)
    }

    proof if event.floor is some(mean) {
      value = window.floor?.value() else exactly(limits.lowest)
      mean_follows_rest(progress, floor.value(), mean.value(), value, limits.highest)
    }
  }

  if @ceiling is some(ceiling) {
    if ceiling.compare(progress.sum_if(limits.highest, limits.lowest)) <= 0 {
      window.ceiling = progress.value_needed(ceiling, limits.lowest)
    }

    proof if event.ceiling is some(mean) {
      value = window.ceiling?.value() else exactly(limits.highest)
      mean_follows_rest(progress, ceiling.value(), mean.value(), value, limits.lowest)
    }
  }

  window
}

// Returns what the current draw and the later ones add up to, if they're worth these scores.
fn Progress.sum_if(self, score: Int, later_score: Int) -> Fraction {
  claim result.value() == @rest_if(exactly(score), later_score)

  fraction.from_whole(@weight.mul(Whole(score)).add(@weight_after.mul(Whole(later_score))))
}

// Returns what the current draw has to be worth for it and the later ones to add up to `rest`, if
// each of those is worth `later_score`.
fn Progress.value_needed(self, rest: Fraction, later_score: Int) -> Fraction {
  proved require @is_valid()
  claim @rest_if(result.value(), later_score).equals(rest.value())

  later = fraction.from_whole(@weight_after.mul(Whole(later_score)))
  shortfall = rest.sub(later)
  needed = shortfall.over(@weight)
  proof {
    share = needed.value().times(@weight.value())
    ratio.over_undoes_times(needed.value(), shortfall.value(), @weight.value())
    ratio.plus_undoes_minus(rest.value(), later.value(), shortfall.value())
    ratio.sums_of_equals(share, shortfall.value(), later.value(), later.value())
  }

  needed
}

// The claims above are written in terms of these definitions, which are never compiled.

pub spec fn Window.is_missed(self, value: Ratio, miss: Miss) -> Bool {
  match miss {
    :too_low => @floor is some(floor) and value.at_most(floor.value())
    :too_high => @ceiling is some(ceiling) and ceiling.value().at_most(value)
  }
}

pub spec fn unbounded() -> Window { Window { floor: none, ceiling: none } }

// The window that's missed by just the values that a bound allows.
pub spec fn Bound.window(self) -> Window {
  if @miss is :too_low {
    Window { floor: @edge, ceiling: none }
  } else {
    Window { floor: none, ceiling: @edge }
  }
}

pub spec fn Window.contains(self, value: Ratio) -> Bool {
  not @is_missed(value, :too_low) and not @is_missed(value, :too_high)
}

// Whether the event reaches a bound of its window just when the draws that aren't in `sum` add up
// to that bound of this one.
pub spec fn Window.is_for_rest(self, event: Window, total_weight: Int, sum: Ratio) -> Bool {
  opaque

  is_rest_of(@floor, event.floor, total_weight, sum)
    and is_rest_of(@ceiling, event.ceiling, total_weight, sum)
}

spec fn is_rest_of(bound: Fraction?, of_event: Fraction?, total_weight: Int, sum: Ratio) -> Bool {
  mean = of_event else return bound is none
  bound is some(rest) and rest.value().plus(sum).equals(mean.value().times(total_weight))
}

pub spec fn Window.is_lower_than(self, before: Window, by: Ratio) -> Bool {
  opaque

  is_lower(@floor, before.floor, by) and is_lower(@ceiling, before.ceiling, by)
}

spec fn is_lower(bound: Fraction?, before: Fraction?, by: Ratio) -> Bool {
  earlier = before else return bound is none
  bound is some(later) and later.value().equals(earlier.value().minus(by))
}

pub spec fn Window.is_for_draw(self, event: Window, progress: Progress, limits: Limits) -> Bool {
  opaque

  require progress.is_valid()

  is_floor_right = if event.floor is some(floor) {
    if @floor is some(needed) {
      progress.mean_if(needed.value(), limits.highest).equals(floor.value())
    } else {
      floor.value().below(progress.mean_if(exactly(limits.lowest), limits.highest))
    }
  } else {
    @floor is none
  }

  is_ceiling_right = if event.ceiling is some(ceiling) {
    if @ceiling is some(needed) {
      progress.mean_if(needed.value(), limits.lowest).equals(ceiling.value())
    } else {
      progress.mean_if(exactly(limits.highest), limits.lowest).below(ceiling.value())
    }
  } else {
    @ceiling is none
  }

  is_floor_right and is_ceiling_right
}

pub spec fn Progress.is_valid(self) -> Bool { @weight.value() > 0 and @total_weight.value() > 0 }

// The event's value if the current draw is worth `value`, and each later one `later_score`.
pub spec fn Progress.mean_if(self, value: Ratio, later_score: Int) -> Ratio {
  require @is_valid()

  value.times(@weight.value()).plus(@others_if(later_score)).over(@total_weight.value())
}

spec fn Progress.others_if(self, later_score: Int) -> Ratio {
  @sum.value().plus(exactly(@weight_after.value() * later_score))
}

// What the current draw and the later ones then add to the sum.
spec fn Progress.rest_if(self, value: Ratio, later_score: Int) -> Ratio {
  value.times(@weight.value()).plus(exactly(@weight_after.value() * later_score))
}
