// Why each pass of the search's two loops keeps its answer right.

part of explore

// Whether this is right after `done` moves, whose values are the first of `values`.
spec fn is_best_so_far<Move: Owned + Copy>(
  verdict: Verdict<Move>,
  narrowed: Window,
  window: Window,
  side: Side,
  moves: [Move],
  values: [Ratio],
  done: Int,
) -> Bool {
  best = first_best(side, values)
  value = best_of(side, values)
  match verdict {
    :outside(miss) => narrowed == window
      and (miss is :too_low) == (side is :player)
      and (done <= best or window.is_missed(value, miss))
    :inside(outlook) => window.contains(outlook.value.value())
      and narrowed
        == (if side is :player {
          Window { ..window, floor: outlook.value }
        } else {
          Window { ..window, ceiling: outlook.value }
        })
      and if done <= best {
        prefers(side, value, outlook.value.value())
      } else {
        verdict.is_right(window, value, moves.get(best))
      }
  }
}

proof fn sum_takes_part(parts: [Part], part: Part, sum: Ratio, value: Ratio, added: Ratio) {
  require sum.equals(weighted_sum(means_of(parts))),
    value.equals(part.tally.mean()),
    added.equals(value.times(part.weight))

  spec means = means_of(parts + [part])
  claim sum.plus(added).equals(weighted_sum(means))
  claim weight_of(means) == weight_of(means_of(parts)) + part.weight

  prove means[..parts.size] == means_of(parts) and means[..parts.size + 1] == means
  ratio.sum_takes_share(means, parts.size, sum, value, added)
}

// The draw at `at` is worth its share's value, and `progress` is right for it.
proof fn draw_decides_event(
  event: Window,
  draw: Window,
  progress: Progress,
  limits: Limits,
  shares: [Share],
  at: Int,
) {
  require 0 <= at < shares.size, bounds.are_within(shares, limits)
  require progress.is_valid(), draw.is_for_draw(event, progress, limits)
  require progress.total_weight.value() == weight_of(shares),
    progress.weight.value() == shares[at].weight
  require progress.weight_after.value() == weight_of(shares[at + 1..]),
    progress.sum.value().equals(weighted_sum(shares[..at]))

  spec value = shares[at].value
  spec mean = weighted_mean(shares)
  claim if draw.is_missed(value, :too_low) { event.is_missed(mean, :too_low) }
  claim if draw.is_missed(value, :too_high) { event.is_missed(mean, :too_high) }
  claim if draw.contains(value) and progress.weight_after.value() == 0 { event.contains(mean) }

  bounds.later_shares_are_bounded(shares, at + 1, limits)
  prove weighted_sum(shares[..at + 1])
    == weighted_sum(shares[..at]).plus(value.times(shares[at].weight))
  mean_if_is_exact(progress, weighted_sum(shares[..at]), value, limits.lowest, weighted_sum(shares))
  mean_if_is_exact(
    progress,
    weighted_sum(shares[..at]),
    value,
    limits.highest,
    weighted_sum(shares),
  )
  window_follows_mean(event, draw, progress, limits, value, mean)
}

proof fn mean_if_is_exact(
  progress: Progress,
  sum: Ratio,
  value: Ratio,
  later_score: Int,
  other: Ratio,
) {
  require progress.is_valid(), progress.sum.value().equals(sum)

  spec all = sum
    .plus(value.times(progress.weight.value()))
    .plus(exactly(progress.weight_after.value() * later_score))
  spec other_mean = other.over(progress.total_weight.value())
  claim progress.mean_if(value, later_score).at_most(other_mean) == all.at_most(other)
  claim other_mean.at_most(progress.mean_if(value, later_score)) == other.at_most(all)

  share = value.times(progress.weight.value())
  later = exactly(progress.weight_after.value() * later_score)
  ratio.sums_regroup(sum, share, later)
  ratio.sums_of_equals(share, share, progress.sum.value().plus(later), sum.plus(later))
  mine = share.plus(progress.sum.value().plus(later))
  ratio.scaling_keeps_order(mine, other, progress.total_weight.value())
  ratio.scaling_keeps_order(other, mine, progress.total_weight.value())
}
