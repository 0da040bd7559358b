// Why one draw's window can decide a whole chance event.

part of window

proof fn mean_follows_value(progress: Progress, a: Ratio, b: Ratio, later_score: Int) {
  require progress.is_valid()
  claim progress.mean_if(a, later_score).at_most(progress.mean_if(b, later_score)) == a.at_most(b)

  weight = progress.weight.value()
  others = progress.others_if(later_score)
  ratio.adding_keeps_order(a.times(weight), b.times(weight), others)
  ratio.scaling_keeps_order(
    a.times(weight).plus(others),
    b.times(weight).plus(others),
    progress.total_weight.value(),
  )
}

// The event compares with `mean` as the draws that are left do with `rest`.
proof fn mean_follows_rest(
  progress: Progress,
  rest: Ratio,
  mean: Ratio,
  value: Ratio,
  later_score: Int,
) {
  spec (sum, total) = (progress.sum.value(), progress.total_weight.value())
  spec added = progress.rest_if(value, later_score)

  require progress.is_valid(), rest.plus(sum).equals(mean.times(total))

  claim progress.mean_if(value, later_score).at_most(mean) == added.at_most(rest)
  claim mean.at_most(progress.mean_if(value, later_score)) == rest.at_most(added)

  prove progress.mean_if(value, later_score) == added.plus(sum).over(total)
  ratio.over_undoes_times(mean, rest.plus(sum), total)
  ratio.adding_keeps_order(added, rest, sum)
  ratio.adding_keeps_order(rest, added, sum)
  ratio.scaling_keeps_order(added.plus(sum), rest.plus(sum), total)
  ratio.scaling_keeps_order(rest.plus(sum), added.plus(sum), total)
}

// What's taken off the window for the rest is what's added to the sum.
pub proof fn rest_follows_sum(
  event: Window,
  total_weight: Int,
  rest: Window,
  sum: Ratio,
  added: Ratio,
  new_rest: Window,
  new_sum: Ratio,
) {
  require rest.is_for_rest(event, total_weight, sum)
  require new_rest.is_lower_than(rest, added), new_sum.equals(sum.plus(added))
  claim new_rest.is_for_rest(event, total_weight, new_sum)

  if rest.floor is some(floor) and new_rest.floor is some(lower) {
    moving_keeps_total(floor.value(), sum, added, lower.value(), new_sum)
  }

  if rest.ceiling is some(ceiling) and new_rest.ceiling is some(lower) {
    moving_keeps_total(ceiling.value(), sum, added, lower.value(), new_sum)
  }
}

proof fn moving_keeps_total(a: Ratio, b: Ratio, moved: Ratio, new_a: Ratio, new_b: Ratio) {
  require new_a.equals(a.minus(moved)), new_b.equals(b.plus(moved))
  claim new_a.plus(new_b).equals(a.plus(b))

  ratio.plus_undoes_minus(a, moved, new_a)
  ratio.sums_of_equals(new_a, new_a, new_b, b.plus(moved))
  prove new_a.plus(b.plus(moved)) == new_a.plus(moved).plus(b)
  ratio.sums_of_equals(new_a.plus(moved), a, b, b)
}

// Whether a miss of a window that was worked out from `trusted` decides the event under `limits`.
pub spec fn Progress.can_rely_on(self, miss: Miss, trusted: Limits, limits: Limits) -> Bool {
  @weight_after.value() == 0 or match miss {
    :too_low => limits.highest == trusted.highest
    :too_high => limits.lowest == trusted.lowest
  }
}

// `value` is what the current draw is really worth, and `mean` is what the event is.
pub proof fn window_follows_mean(
  event: Window,
  draw: Window,
  progress: Progress,
  trusted: Limits,
  limits: Limits,
  value: Ratio,
  mean: Ratio,
) {
  require progress.is_valid(), draw.is_for_draw(event, progress, trusted)
  require progress.mean_if(value, limits.lowest).at_most(mean),
    mean.at_most(progress.mean_if(value, limits.highest))
  claim if draw.is_missed(value, :too_low) and progress.can_rely_on(:too_low, trusted, limits) {
    event.is_missed(mean, :too_low)
  }

  claim if draw.is_missed(value, :too_high) and progress.can_rely_on(:too_high, trusted, limits) {
    event.is_missed(mean, :too_high)
  }

  claim if draw.contains(value)
      and progress.weight_after.value() == 0
      and is_within(value, trusted) {
    event.contains(mean)
  }

  if draw.floor is some(floor) {
    mean_follows_value(progress, value, floor.value(), trusted.highest)
  }

  if draw.ceiling is some(ceiling) {
    mean_follows_value(progress, ceiling.value(), value, trusted.lowest)
  }

  mean_follows_value(progress, value, exactly(trusted.highest), trusted.lowest)
  mean_follows_value(progress, exactly(trusted.lowest), value, trusted.highest)
}
