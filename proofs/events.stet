// Why each pass of the loop over an event's draws keeps its answer right.

part of explore

spec fn Task.is_event<P: Position>(self, draws: [Weighted<P.Draw>]) -> Bool {
  @depth > 0 and @position.turn() is :chance(listed) and identical(listed, draws)
}

// Whether `sum` is right for the first `done` draws, and the event is inside the window if the rest
// have no weight.
spec fn Task.is_summed_so_far<P: Position>(
  self,
  draws: [Weighted<P.Draw>],
  done: Int,
  sum: Ratio,
) -> Bool {
  opaque

  0 <= done <= draws.size and every mending: Mending<P> {
    shares = draw_values(@position, draws, @depth - 1, mending)
    if mending.limits == @limits {
      sum.equals(weighted_sum(shares[..done]))
        and if full_search.total_weight(draws[done..]) == 0 {
          @window.contains(weighted_mean(shares))
        }
    }
  }
}

// `found` is the verdict on the draw at `at`, which leads to `drawn`. Its window was worked out
// from the limits `trusted`, which may be tighter than the task's.
proof fn Task.takes_draw<P: Position>(
  self,
  draws: [Weighted<P.Draw>],
  at: Int,
  progress: Progress,
  needed: Window,
  trusted: Limits,
  drawn: P,
  found: Verdict<P.Move>,
) {
  require @is_event(draws), full_search.are_weights_allowed(draws), 0 <= at < draws.size
  require @is_summed_so_far(draws, at, progress.sum.value())
  require progress.window == @window, progress.is_window_for_draw(needed, trusted)
  require progress.total_weight.value() == full_search.total_weight(draws),
    progress.weight == draws[at].weight,
    progress.weight_after.value() == full_search.total_weight(draws[at + 1..])
  require identical(drawn, @position.after_draw(draws[at].draw))
  require Task {
    position: drawn,
    depth: @depth - 1,
    limits: @limits,
    window: needed,
  }.is_answered_by(found)

  require match found {
    :outside(miss) => progress.can_rely_on(miss, trusted, @limits)
    :inside(next) => full_search.is_within(next.value.value(), trusted)
  }

  claim match found {
    :outside(miss) => @is_answered_by(:outside(miss))
    :inside(next) => @is_summed_so_far(
      draws,
      at + 1,
      progress.sum.value().plus(next.value.value().times(draws[at].weight)),
    )
  }

  prove every mending: Mending<P> {
    shares = draw_values(@position, draws, @depth - 1, mending)
    if mending.limits == @limits {
      match found {
        :outside(miss) => @window.is_missed(full_value(@position, @depth, mending), miss)
        :inside(next) => progress.sum.value()
            .plus(next.value.value().times(draws[at].weight))
            .equals(weighted_sum(shares[..at + 1]))
          and if progress.weight_after.value() == 0 { @window.contains(weighted_mean(shares)) }
      }
    }
  } by {
    shares = draw_values(@position, draws, @depth - 1, mending)
    prove shares[at].value == full_value(drawn, @depth - 1, mending)
    prove full_value(@position, @depth, mending) == weighted_mean(shares)
    bounds.draws_are_within_limits(@position, draws, @depth - 1, mending)
    draw_decides_event(needed, progress, trusted, @limits, shares, at)
    if found is :inside(next) {
      value = next.value.value()
      ratio.sum_takes_share(shares, at, progress.sum.value(), value, value.times(draws[at].weight))
    }
  }
}

proof fn Task.ends_event<P: Position>(
  self,
  draws: [Weighted<P.Draw>],
  sum: Ratio,
  outlook: Outlook<P.Move>,
) {
  require @is_event(draws), full_search.are_weights_allowed(draws)
  require @is_summed_so_far(draws, draws.size, sum)
  require outlook.best_move is none,
    outlook.value.value().equals(sum.over(full_search.total_weight(draws)))
  claim @is_answered_by(:inside(outlook))

  prove every mending: Mending<P> {
    value = full_value(@position, @depth, mending)
    if mending.limits == @limits {
      @window.contains(value) and outlook.value.value().equals(value)
    }
  } by {
    shares = draw_values(@position, draws, @depth - 1, mending)
    prove weight_of(shares) == full_search.total_weight(draws)
    ratio.scaling_equals(sum, weighted_sum(shares), weight_of(shares))
  }
}

// The draw at `at` is worth its share's value, and `progress` is right for it.
proof fn draw_decides_event(
  draw: Window,
  progress: Progress,
  trusted: Limits,
  limits: Limits,
  shares: [Share],
  at: Int,
) {
  require 0 <= at < shares.size, bounds.are_within(shares, limits)
  require progress.is_window_for_draw(draw, trusted)
  require progress.total_weight.value() == weight_of(shares), progress.weight == shares[at].weight
  require progress.weight_after.value() == weight_of(shares[at + 1..]),
    progress.sum.value().equals(weighted_sum(shares[..at]))

  spec value = shares[at].value
  spec mean = weighted_mean(shares)
  claim if draw.is_missed(value, :too_low) and progress.can_rely_on(:too_low, trusted, limits) {
    progress.window.is_missed(mean, :too_low)
  }

  claim if draw.is_missed(value, :too_high) and progress.can_rely_on(:too_high, trusted, limits) {
    progress.window.is_missed(mean, :too_high)
  }

  claim if draw.contains(value)
      and progress.weight_after.value() == 0
      and full_search.is_within(value, trusted) {
    progress.window.contains(mean)
  }

  bounds.later_shares_are_bounded(shares, at + 1, limits)
  prove weighted_sum(shares[..at + 1])
    == weighted_sum(shares[..at]).plus(value.times(shares[at].weight))
  mean_if_is_exact(progress, weighted_sum(shares[..at]), value, limits.lowest, weighted_sum(shares))
  mean_if_is_exact(
    progress,
    weighted_sum(shares[..at]),
    value,
    limits.highest,
    weighted_sum(shares),
  )
  window_follows_mean(draw, progress, trusted, limits, value, mean)
}

proof fn mean_if_is_exact(
  progress: Progress,
  sum: Ratio,
  value: Ratio,
  later_score: Int,
  other: Ratio,
) {
  require progress.sum.value().equals(sum)

  spec all = sum
    .plus(value.times(progress.weight))
    .plus(exactly(progress.weight_after.value() * later_score))
  spec other_mean = other.over(progress.total_weight.value())
  claim progress.mean_if(value, later_score).at_most(other_mean) == all.at_most(other)
  claim other_mean.at_most(progress.mean_if(value, later_score)) == other.at_most(all)

  share = value.times(progress.weight)
  later = exactly(progress.weight_after.value() * later_score)
  ratio.sums_regroup(sum, share, later)
  ratio.sums_of_equals(share, share, progress.sum.value().plus(later), sum.plus(later))
  mine = share.plus(progress.sum.value().plus(later))
  ratio.scaling_keeps_order(mine, other, progress.total_weight.value())
  ratio.scaling_keeps_order(other, mine, progress.total_weight.value())
}
