// A chance event that's partly searched. This carries a window through the event to each of its
// draws, by the limits on scores, as in Ballard's Star1.

part proofs/draws

import ./fraction { Fraction }
import ./full_search { is_within }
import ./game { Limits }
import ./ratio { Ratio, exactly, weight_of, weighted_sum }
import ./tally { Mix, Part, Tally, means_of }
import ./trust { Trust }
import ./whole { Whole }
import ./window { Miss, Window }

pub type Progress {
  pub readonly total_weight: Whole,

  // The weight of the draw that's being searched, or 0 between draws, and that of all later ones.
  pub readonly weight: Int,
  pub readonly weight_after: Whole,

  // The draws that are done, as the sum of weight times value, and as outcomes.
  pub readonly sum: Fraction,
  pub readonly mix: Mix,

  // The code needs the event's window only in the form of these gaps.
  gaps: Gaps,
  pub readonly window: ProofOnly<Window>,
}
  claim @total_weight.value() > 0 and @weight >= 0 and @weight_after.value() >= 0
  claim adds_up(@mix.parts, @sum.value(), @total_weight.value() - @weight - @weight_after.value())
  claim @weight + @weight_after.value() == 0
    or @gaps.are_for(@window, @total_weight.value(), @sum.value())

// What the draws that aren't done would have to add to the sum, for the event's value to be at each
// bound of its window. Working these out from the sum at each draw would give the same, but
// cancelling between two large fractions is far slower than between a large one and a small one.
data Gaps { to_floor: Fraction?, to_ceiling: Fraction? }

internal fn Progress.new(window: Window, take total_weight: Whole) -> Progress {
  proved require total_weight.value() > 0
  claim result.window == window and result.total_weight == total_weight
  claim result.weight == 0 and result.weight_after == total_weight
  claim result.sum.value().equals(exactly(0)) and result.mix.parts.is_empty()

  gaps = Gaps {
    to_floor: window.floor.map(floor => floor.times(total_weight)),
    to_ceiling: window.ceiling.map(ceiling => ceiling.times(total_weight)),
  }

  Progress {
    weight: 0,
    weight_after: total_weight,
    total_weight,
    sum: fraction.from_whole(Whole(0)),
    mix: Mix(),
    gaps,
    window: proof_only(window),
  }
}

internal fn Progress.start_draw(edit self, weight: Int) {
  proved require @weight == 0 and 0 < weight <= @weight_after.value()
  claim @weight == weight and @weight_after.value() == old @weight_after.value() - weight
  claim @is_of_same_event(old self) and @sum == old @sum and identical(@mix, old @mix)

  @weight = weight
  @weight_after = @weight_after.sub(Whole(weight))
}

// If the current draw misses this window, the event misses its own on the same side, whatever the
// later draws turn out to be worth.
internal fn Progress.window_for_draw(self, limits: Limits) -> Window {
  proved require @weight > 0
  claim @is_window_for_draw(result, limits)

  // A bound that no value can reach is left out, which saves all the arithmetic on it further down.
  var window = Window {}
  if @gaps.to_floor is some(gap) {
    if gap.compare(@added_if(limits.lowest, limits.highest)) >= 0 {
      window.floor = @value_to_close(gap, limits.highest)
    }

    proof mean_follows_gap(self, gap, @window.floor, window.floor, limits.lowest, limits.highest)
  }

  if @gaps.to_ceiling is some(gap) {
    if gap.compare(@added_if(limits.highest, limits.lowest)) <= 0 {
      window.ceiling = @value_to_close(gap, limits.lowest)
    }

    proof mean_follows_gap(
      self, gap, @window.ceiling, window.ceiling, limits.highest, limits.lowest,
    )
  }

  window
}

// Returns what the current draw and the later ones add to the sum, if they're worth these scores.
fn Progress.added_if(self, score: Int, later_score: Int) -> Fraction {
  claim result.value() == @rest_if(exactly(score), later_score)

  fraction.from_whole(Whole(@weight).mul(Whole(score)).add(@weight_after.mul(Whole(later_score))))
}

// Returns what the current draw has to be worth for it and the later ones to close a gap exactly,
// if each of those is worth `later_score`.
fn Progress.value_to_close(self, gap: Fraction, later_score: Int) -> Fraction {
  proved require @weight > 0
  claim @rest_if(result.value(), later_score).equals(gap.value())

  later = fraction.from_whole(@weight_after.mul(Whole(later_score)))
  shortfall = gap.sub(later)
  needed = shortfall.over(Whole(@weight))
  proof share_closes_gap(gap.value(), later.value(), shortfall.value(), needed.value(), @weight)
  needed
}

// Stopping at a miss skips the later draws, if there are any. That trusts them not to make up for
// it with a score beyond the limits.
pub fn Progress.trust_to_stop(self, miss: Miss) -> Trust {
  skips = @weight_after.is_positive()
  Trust { in_lowest: skips and miss is :too_high, in_highest: skips and miss is :too_low }
}

// Takes in what the current draw was found to be worth. It's inline since a call for each draw
// slows a search down.
internal inline fn Progress.finish_draw(edit self, value: Fraction, tally: Tally) {
  proved require @weight > 0 and tally.mean().equals(value.value())
  claim @follows(old self, value, tally)

  spec part = Part { weight: @weight, tally }
  added = value.times(Whole(@weight))
  proof sum_takes_draw(@mix.parts, part, @sum.value(), value.value(), added.value())
  @sum = @sum.add(added)
  @mix.add(@weight, tally)
  @weight = 0

  // After the last draw, nothing reads the gaps.
  if @weight_after.is_positive() {
    if edit @gaps.to_floor is some(gap) { gap = gap.sub(added) }
    if edit @gaps.to_ceiling is some(gap) { gap = gap.sub(added) }
    proof gaps_follow_sum(old self, added.value(), @gaps, @sum.value())
  }
}

// Returns the event's value and its tally, once all of its draws are done.
internal fn Progress.finish(take self) -> (Fraction, Tally) {
  proved require @weight == 0 and @weight_after.value() == 0
  claim (old self).ends_in(result.0, result.1)

  proof ratio.scaling_equals(
    @sum.value(),
    weighted_sum(means_of(@mix.parts)),
    @total_weight.value(),
  )
  (@sum.over(@total_weight), (take @mix).finish(@total_weight))
}

// The claims above are written in terms of these definitions, which are never compiled.

// Whether the parts have this much weight, and their means add up to `sum`.
spec fn adds_up(parts: [Part], sum: Ratio, weight: Int) -> Bool {
  opaque

  weight_of(means_of(parts)) == weight and sum.equals(weighted_sum(means_of(parts)))
}

spec fn Gaps.are_for(self, window: Window, total_weight: Int, sum: Ratio) -> Bool {
  opaque

  is_gap_to(window.floor, @to_floor, total_weight, sum)
    and is_gap_to(window.ceiling, @to_ceiling, total_weight, sum)
}

spec fn is_gap_to(bound: Fraction?, gap: Fraction?, total_weight: Int, sum: Ratio) -> Bool {
  mean = bound else return gap is none
  gap is some(rest) and rest.value().plus(sum).equals(mean.value().times(total_weight))
}

pub spec fn Progress.is_of_same_event(self, other: Progress) -> Bool {
  @window == other.window and @total_weight == other.total_weight
}

// Whether this is `before`, once its current draw is done.
pub spec fn Progress.follows(self, before: Progress, value: Fraction, tally: Tally) -> Bool {
  opaque

  before.weight > 0
    and @is_of_same_event(before)
    and @weight == 0
    and @weight_after == before.weight_after
    and @sum.value().equals(before.sum.value().plus(value.value().times(before.weight)))
    and identical(@mix.parts, before.mix.parts + [Part { weight: before.weight, tally }])
}

// Whether the draws that are done are all of the event's, and make this value and this tally.
pub spec fn Progress.ends_in(self, value: Fraction, tally: Tally) -> Bool {
  opaque

  weight_of(means_of(@mix.parts)) == @total_weight.value()
    and value.value().equals(@sum.value().over(@total_weight.value()))
    and tally.mean().equals(value.value())
    and tally.is_mix_of(@mix.parts)
    and every limits: Limits {
      if @mix.parts.all(part => part.tally.is_within(limits)) { tally.is_within(limits) }
    }
}

pub spec fn Progress.is_window_for_draw(self, draw: Window, limits: Limits) -> Bool {
  opaque

  is_floor_right = if @window.floor is some(floor) {
    if draw.floor is some(needed) {
      @mean_if(needed.value(), limits.highest).equals(floor.value())
    } else {
      floor.value().below(@mean_if(exactly(limits.lowest), limits.highest))
    }
  } else {
    draw.floor is none
  }

  is_ceiling_right = if @window.ceiling is some(ceiling) {
    if draw.ceiling is some(needed) {
      @mean_if(needed.value(), limits.lowest).equals(ceiling.value())
    } else {
      @mean_if(exactly(limits.highest), limits.lowest).below(ceiling.value())
    }
  } else {
    draw.ceiling is none
  }

  @weight > 0 and is_floor_right and is_ceiling_right
}

// The event's value if the current draw is worth `value`, and each later one `later_score`.
pub spec fn Progress.mean_if(self, value: Ratio, later_score: Int) -> Ratio {
  value.times(@weight).plus(@others_if(later_score)).over(@total_weight.value())
}

spec fn Progress.others_if(self, later_score: Int) -> Ratio {
  @sum.value().plus(exactly(@weight_after.value() * later_score))
}

// What the current draw and the later ones then add to the sum.
spec fn Progress.rest_if(self, value: Ratio, later_score: Int) -> Ratio {
  value.times(@weight).plus(exactly(@weight_after.value() * later_score))
}
