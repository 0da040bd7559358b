// Why an event's progress stays right, and one draw's window can decide the whole event.

part of progress

proof fn mean_follows_value(progress: Progress, a: Ratio, b: Ratio, later_score: Int) {
  require progress.weight > 0
  claim progress.mean_if(a, later_score).at_most(progress.mean_if(b, later_score)) == a.at_most(b)

  weight = progress.weight
  others = progress.others_if(later_score)
  ratio.adding_keeps_order(a.times(weight), b.times(weight), others)
  ratio.scaling_keeps_order(
    a.times(weight).plus(others),
    b.times(weight).plus(others),
    progress.total_weight.value(),
  )
}

// The event compares with a bound of its window as the draws that aren't done do with the gap to
// it. The current draw is worth `needed`, or else `score`.
proof fn mean_follows_gap(
  progress: Progress,
  gap: Fraction,
  bound: Fraction?,
  needed: Fraction?,
  score: Int,
  later_score: Int,
) {
  spec (sum, total) = (progress.sum.value(), progress.total_weight.value())

  require is_gap_to(bound, gap, total, sum)

  spec (rest, mean) = (gap.value(), bound?.value() else exactly(0))
  spec value = needed?.value() else exactly(score)
  spec added = progress.rest_if(value, later_score)
  claim progress.mean_if(value, later_score).at_most(mean) == added.at_most(rest)
  claim mean.at_most(progress.mean_if(value, later_score)) == rest.at_most(added)

  prove progress.mean_if(value, later_score) == added.plus(sum).over(total)
  ratio.over_undoes_times(mean, rest.plus(sum), total)
  ratio.adding_keeps_order(added, rest, sum)
  ratio.adding_keeps_order(rest, added, sum)
  ratio.scaling_keeps_order(added.plus(sum), rest.plus(sum), total)
  ratio.scaling_keeps_order(rest.plus(sum), added.plus(sum), total)
}

proof fn share_closes_gap(gap: Ratio, later: Ratio, shortfall: Ratio, value: Ratio, weight: Int) {
  require weight > 0, shortfall.equals(gap.minus(later)), value.equals(shortfall.over(weight))
  claim value.times(weight).plus(later).equals(gap)

  ratio.plus_undoes_minus(gap, later, shortfall)
  ratio.sums_of_equals(value.times(weight), shortfall, later, later)
}

// The part is worth `value`, so it adds `added` to the sum.
proof fn sum_takes_draw(parts: [Part], part: Part, sum: Ratio, value: Ratio, added: Ratio) {
  require sum.equals(weighted_sum(means_of(parts))),
    value.equals(part.tally.mean()),
    added.equals(value.times(part.weight))

  spec means = means_of(parts + [part])
  claim sum.plus(added).equals(weighted_sum(means))
  claim sum.plus(added).equals(sum.plus(value.times(part.weight)))
  claim weight_of(means) == weight_of(means_of(parts)) + part.weight

  prove means[..parts.size] == means_of(parts) and means[..parts.size + 1] == means
  prove means[parts.size].weight == part.weight and means[parts.size].value == part.tally.mean()
  ratio.sum_takes_share(means, parts.size, sum, value, added)
  ratio.sums_of_equals(sum, sum, added, value.times(part.weight))
}

// What's taken off the gaps is what's added to the sum.
proof fn gaps_follow_sum(before: Progress, added: Ratio, gaps: Gaps, sum: Ratio) {
  require before.weight > 0, sum.equals(before.sum.value().plus(added))
  require is_smaller(gaps.to_floor, before.gaps.to_floor, added)
  require is_smaller(gaps.to_ceiling, before.gaps.to_ceiling, added)
  claim gaps.are_for(before.window, before.total_weight.value(), sum)

  if before.gaps.to_floor is some(earlier) and gaps.to_floor is some(gap) {
    moving_keeps_total(earlier.value(), before.sum.value(), added, gap.value(), sum)
  }

  if before.gaps.to_ceiling is some(earlier) and gaps.to_ceiling is some(gap) {
    moving_keeps_total(earlier.value(), before.sum.value(), added, gap.value(), sum)
  }
}

spec fn is_smaller(gap: Fraction?, before: Fraction?, by: Ratio) -> Bool {
  earlier = before else return gap is none
  gap is some(later) and later.value().equals(earlier.value().minus(by))
}

proof fn moving_keeps_total(a: Ratio, b: Ratio, moved: Ratio, new_a: Ratio, new_b: Ratio) {
  require new_a.equals(a.minus(moved)), new_b.equals(b.plus(moved))
  claim new_a.plus(new_b).equals(a.plus(b))

  ratio.plus_undoes_minus(a, moved, new_a)
  ratio.sums_of_equals(new_a, new_a, new_b, b.plus(moved))
  prove new_a.plus(b.plus(moved)) == new_a.plus(moved).plus(b)
  ratio.sums_of_equals(new_a.plus(moved), a, b, b)
}

// Whether a miss of a window that was worked out from `trusted` decides the event under `limits`.
pub spec fn Progress.can_rely_on(self, miss: Miss, trusted: Limits, limits: Limits) -> Bool {
  @weight_after.value() == 0 or match miss {
    :too_low => limits.highest == trusted.highest
    :too_high => limits.lowest == trusted.lowest
  }
}

// `value` is what the current draw is really worth, and `mean` is what the event is.
pub proof fn window_follows_mean(
  draw: Window,
  progress: Progress,
  trusted: Limits,
  limits: Limits,
  value: Ratio,
  mean: Ratio,
) {
  require progress.is_window_for_draw(draw, trusted)
  require progress.mean_if(value, limits.lowest).at_most(mean),
    mean.at_most(progress.mean_if(value, limits.highest))
  claim if draw.is_missed(value, :too_low) and progress.can_rely_on(:too_low, trusted, limits) {
    progress.window.is_missed(mean, :too_low)
  }

  claim if draw.is_missed(value, :too_high) and progress.can_rely_on(:too_high, trusted, limits) {
    progress.window.is_missed(mean, :too_high)
  }

  claim if draw.contains(value)
      and progress.weight_after.value() == 0
      and is_within(value, trusted) {
    progress.window.contains(mean)
  }

  if draw.floor is some(floor) {
    mean_follows_value(progress, value, floor.value(), trusted.highest)
  }

  if draw.ceiling is some(ceiling) {
    mean_follows_value(progress, ceiling.value(), value, trusted.lowest)
  }

  mean_follows_value(progress, value, exactly(trusted.highest), trusted.lowest)
  mean_follows_value(progress, exactly(trusted.lowest), value, trusted.highest)
}
