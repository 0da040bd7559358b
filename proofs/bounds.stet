// Why the limits on scores also limit the values that a search hasn't worked out yet.

import ../full_search {
  Mending, are_weights_allowed, draw_values, full_value, is_within, move_values,
}
import ../game { Limits, Position, Weighted }
import ../ratio { Ratio, Share, exactly, sums_keep_order, weight_of, weighted_mean, weighted_sum }

pub spec fn are_within(shares: [Share], limits: Limits) -> Bool {
  every share in shares {
    share.weight >= 0 and if share.weight > 0 { is_within(share.value, limits) }
  }
}

// Whether shares of this much weight could take a weighted sum from `start` to `end`.
pub spec fn is_reachable(start: Ratio, end: Ratio, weight: Int, limits: Limits) -> Bool {
  start.plus(exactly(weight * limits.lowest)).at_most(end)
    and end.at_most(start.plus(exactly(weight * limits.highest)))
}

proof fn one_more_share(start: Ratio, end: Ratio, weight: Int, share: Share, limits: Limits) {
  require is_reachable(start, end, weight, limits),
    share.weight >= 0,
    if share.weight > 0 { is_within(share.value, limits) }
  claim is_reachable(
    start,
    end.plus(share.value.times(share.weight)),
    weight + share.weight,
    limits,
  )

  added = share.value.times(share.weight)
  (low, high) = (limits.lowest, limits.highest)
  sums_keep_order(start.plus(exactly(weight * low)), end, exactly(share.weight * low), added)
  sums_keep_order(end, start.plus(exactly(weight * high)), added, exactly(share.weight * high))
}

pub proof fn later_shares_are_bounded(shares: [Share], done: Int, limits: Limits) {
  require 0 <= done <= shares.size, are_within(shares, limits)

  spec so_far = weighted_sum(shares[..done])
  spec later = weight_of(shares[done..])
  claim is_reachable(so_far, weighted_sum(shares), later, limits)

  if done < shares.size {
    earlier = shares[..shares.size - 1]
    last = shares[shares.size - 1]
    later_shares_are_bounded(earlier, done, limits)
    between = weight_of(earlier[done..])
    one_more_share(so_far, weighted_sum(earlier), between, last, limits)
  }
}

proof fn mean_is_within_limits(shares: [Share], limits: Limits) {
  require are_within(shares, limits), weight_of(shares) > 0
  claim is_within(weighted_mean(shares), limits)

  later_shares_are_bounded(shares, 0, limits)
  prove is_reachable(exactly(0), weighted_sum(shares), weight_of(shares), limits)
}

pub proof fn value_is_within_limits<P: Position>(position: P, depth: Int, mending: Mending<P>) {
  decreases (max(depth, 0), 0)
  claim is_within(full_value(position, depth, mending), mending.limits)

  if depth > 0 and position.turn() is :player(moves) | :opponent(moves) {
    moves_are_within_limits(position, moves, depth - 1, mending)
  }

  if depth > 0 and position.turn() is :chance(draws) and are_weights_allowed(draws) {
    draws_are_within_limits(position, draws, depth - 1, mending)
    mean_is_within_limits(draw_values(position, draws, depth - 1, mending), mending.limits)
  }
}

// This is about every position at once, for the reason that's given in mending.stet.
proof fn all_are_within_limits<P: Position>(depth: Int, mending: Mending<P>) {
  decreases (max(depth, 0), 1)
  claim every position: P {
    is_within(full_value(position, depth, mending), mending.limits)
  } by {
    value_is_within_limits(position, depth, mending)
  }
}

pub proof fn moves_are_within_limits<P: Position>(
  position: P,
  moves: [P.Move],
  depth: Int,
  mending: Mending<P>,
) {
  decreases (max(depth, 0), 2)
  claim every value in move_values(position, moves, depth, mending) {
    is_within(value, mending.limits)
  }

  all_are_within_limits(depth, mending)
}

pub proof fn draws_are_within_limits<P: Position>(
  position: P,
  draws: [Weighted<P.Draw>],
  depth: Int,
  mending: Mending<P>,
) {
  require are_weights_allowed(draws)
  decreases (max(depth, 0), 2)
  claim are_within(draw_values(position, draws, depth, mending), mending.limits)
  claim weight_of(draw_values(position, draws, depth, mending)) == full_search.total_weight(draws)

  all_are_within_limits(depth, mending)
}
