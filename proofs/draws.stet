// Why one draw's window can decide a whole chance event.

part of window

proof fn mean_follows_value(progress: Progress, a: Ratio, b: Ratio, later_score: Int) {
  require progress.is_valid()
  claim progress.mean_if(a, later_score).at_most(progress.mean_if(b, later_score)) == a.at_most(b)

  weight = progress.weight.value()
  others = progress.others_if(later_score)
  ratio.adding_keeps_order(a.times(weight), b.times(weight), others)
  ratio.scaling_keeps_order(
    a.times(weight).plus(others),
    b.times(weight).plus(others),
    progress.total_weight.value(),
  )
}

// Whether a miss of a window that was worked out from `trusted` decides the event under `limits`.
pub spec fn Progress.can_rely_on(self, miss: Miss, trusted: Limits, limits: Limits) -> Bool {
  @weight_after.value() == 0 or match miss {
    :too_low => limits.highest == trusted.highest
    :too_high => limits.lowest == trusted.lowest
  }
}

// `value` is what the current draw is really worth, and `mean` is what the event is.
pub proof fn window_follows_mean(
  event: Window,
  draw: Window,
  progress: Progress,
  trusted: Limits,
  limits: Limits,
  value: Ratio,
  mean: Ratio,
) {
  require progress.is_valid(), draw.is_for_draw(event, progress, trusted)
  require progress.mean_if(value, limits.lowest).at_most(mean),
    mean.at_most(progress.mean_if(value, limits.highest))
  claim if draw.is_missed(value, :too_low) and progress.can_rely_on(:too_low, trusted, limits) {
    event.is_missed(mean, :too_low)
  }

  claim if draw.is_missed(value, :too_high) and progress.can_rely_on(:too_high, trusted, limits) {
    event.is_missed(mean, :too_high)
  }

  claim if draw.contains(value)
      and progress.weight_after.value() == 0
      and is_within(value, trusted) {
    event.contains(mean)
  }

  if draw.floor is some(floor) {
    mean_follows_value(progress, value, floor.value(), trusted.highest)
  }

  if draw.ceiling is some(ceiling) {
    mean_follows_value(progress, ceiling.value(), value, trusted.lowest)
  }

  mean_follows_value(progress, value, exactly(trusted.highest), trusted.lowest)
  mean_follows_value(progress, exactly(trusted.lowest), value, trusted.highest)
}
