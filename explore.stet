// The search itself. It examines each position at most once, and carries the spread of outcomes up
// with the value, so that finding the spread takes no second pass.

part proofs/search

import ./fraction { Fraction }
import ./full_search {
  best_of, draw_values, first_best, full_move, full_value, move_values, prefers,
}
import ./game { GameError, Limits, Position, Side, Weighted }
import ./proofs/bounds
import ./ratio { Ratio, Share, exactly, weight_of, weighted_mean, weighted_sum }
import ./tally { Part, Tally, means_of }
import ./whole { Whole }
import ./window { Miss, Progress, Window, window_follows_mean }

// What a position is worth, and how to get that.
pub data Outlook<Move: Owned> { best_move: Move?, value: Fraction, tally: Tally }

// A position is only worked out in full if its value is inside the window.
pub type Verdict<Move: Owned> = inside(Outlook<Move>) | outside(Miss)

pub data Search { limits: Limits, examined: Int = 0 }

// allow(deep-input): The caller's `depth` limits the recursion.
pub fn Search.explore<P: Position>(
  edit self,
  position: P,
  depth: Size,
  window: Window,
) -> Verdict<P.Move> fails GameError<P> {
  decreases (depth, 0)
  claim terminates
  claim @limits == old @limits
  claim if succeeds { result.has_right_tally(@limits) }
  claim if fails error { full_search.is_real(error, @limits) }
  claim if full_search.keeps_rules(position, depth, @limits) {
    succeeds and result.is_right(window, full_value(position, depth), full_move(position, depth))
  }

  @examined += 1
  match game.turn_within(position, depth) {
    :over => {
      score = game.checked_score(position, @limits)
      value = Fraction(score)
      if window.miss(value) is some(miss) { return :outside(miss) }
      :inside(Outlook { best_move: none, value, tally: Tally.certain(score) })
    }
    :player(moves) => @choose(position, :player, moves, depth - 1, window)
    :opponent(moves) => @choose(position, :opponent, moves, depth - 1, window)
    :chance(draws) => @average(position, draws, depth - 1, window)
  }
}

// Finds the first of a side's best moves. Each move that's best so far narrows the window for the
// rest.
fn Search.choose<P: Position>(
  edit self,
  position: P,
  side: Side,
  moves: [P.Move],
  depth_left: Size,
  window: Window,
) -> Verdict<P.Move> fails GameError<P> {
  spec values = move_values(position, moves, depth_left)
  spec is_valid = full_search.moves_keep_rules(position, moves, depth_left, old @limits)
  proved require position.turn() is :player(listed) | :opponent(listed)
    and listed.size == moves.size
  decreases (depth_left, 1)
  claim @limits == old @limits
  claim if succeeds { result.has_right_tally(@limits) }
  claim if fails error { full_search.is_real(error, @limits) }
  claim if is_valid {
    succeeds and result.is_right(window, best_of(side, values), moves.get(first_best(side, values)))
  }

  proof if is_valid {
    bounds.moves_are_within_limits(position, moves, depth_left, @limits)
  }

  game.check_moves(position, moves)
  no_better: Miss = if side is :player { :too_low } else { :too_high }
  ideal = Fraction(if side is :player { @limits.highest } else { @limits.lowest })
  var verdict: Verdict<P.Move> = :outside(no_better), narrowed = copy window
  for done, move in moves {
    invariant verdict.has_right_tally(@limits)
    invariant if is_valid {
      is_best_so_far(verdict, narrowed, window, side, moves, values, done)
    }

    moved = position.after_move(move)
    prove values[done] == full_value(moved, depth_left)
    match take @explore(moved, depth_left, narrowed) {
      // If the move is too good, the other side won't let the game come here.
      :outside(miss) => if miss != no_better { return :outside(miss) }
      :inside(next) => {
        if side is :player { narrowed.floor = next.value } else { narrowed.ceiling = next.value }
        is_ideal = next.value.compare(ideal) == 0
        verdict = :inside(Outlook { ..next, best_move: move })
        if is_ideal { break }
      }
    }
  }

  verdict
}

// Works out a chance event, and stops at the first draw that puts it outside the window.
fn Search.average<P: Position>(
  edit self,
  position: P,
  draws: [Weighted<P.Draw>],
  depth_left: Size,
  window: Window,
) -> Verdict<P.Move> fails GameError<P> {
  spec shares = draw_values(position, draws, depth_left)
  spec is_valid = full_search.draws_keep_rules(position, draws, depth_left, old @limits)
  proved require position.turn() is :chance(listed) and identical(listed, draws)
  decreases (depth_left, 1)
  claim @limits == old @limits
  claim if succeeds { result.has_right_tally(@limits) }
  claim if fails error { full_search.is_real(error, @limits) }
  claim if is_valid {
    succeeds and result.is_right(window, weighted_mean(shares), none)
  }

  proof if is_valid {
    bounds.draws_are_within_limits(position, draws, depth_left, @limits)
  }

  total_weight = game.checked_total_weight(position, draws)
  var sum = Fraction(0), weight_after = copy total_weight, parts = List<Part>()
  prove total_weight.value() == weight_of(shares)
  for at, each in draws {
    invariant @limits == old @limits
    invariant every part in parts { part.tally.is_within(@limits) }
    invariant sum.value().equals(weighted_sum(means_of(parts)))
    invariant weight_of(means_of(parts)) + weight_after.value() == total_weight.value()
    invariant weight_after.value() == weight_of(shares[at..])
    invariant if is_valid { sum.value().equals(weighted_sum(shares[..at])) }
    invariant if is_valid and weight_after.value() == 0 { window.contains(weighted_mean(shares)) }

    prove shares[at].weight == each.weight
      and weight_of(shares[at..]) == each.weight + weight_of(shares[at + 1..])
    proof if each.weight == 0 { ratio.sum_skips_share(shares, at) }
    if each.weight == 0 { continue }
    weight = Whole(each.weight)
    weight_after = weight_after.sub(weight)
    progress = Progress { total_weight, sum, weight, weight_after }
    needed = window.for_draw(progress, @limits)
    proof if is_valid {
      draw_decides_event(window, needed, progress, @limits, shares, at)
    }

    drawn = position.after_draw(each.draw)
    prove shares[at].value == full_value(drawn, depth_left)
    match take @explore(drawn, depth_left, needed) {
      :outside(miss) => return :outside(miss)
      :inside(next) => {
        added = next.value.times(weight)
        proof {
          prove if is_valid {
            needed.contains(shares[at].value) and next.value.value().equals(shares[at].value)
          }

          ratio.sum_takes_share(shares, at, sum.value(), next.value.value(), added.value())
          sum_takes_part(
            parts,
            Part { weight: each.weight, tally: next.tally },
            sum.value(),
            next.value.value(),
            added.value(),
          )
        }

        sum = sum.add(added)
        prove if is_valid { sum.value().equals(weighted_sum(shares[..at + 1])) }
        parts.push(Part { weight: each.weight, tally: next.tally })
      }
    }
  }

  proof if is_valid {
    ratio.scaling_equals(sum.value(), weighted_sum(shares), total_weight.value())
  }

  proof ratio.scaling_equals(sum.value(), weighted_sum(means_of(parts)), total_weight.value())
  :inside(Outlook { best_move: none, value: sum.over(total_weight), tally: Tally.mix(parts) })
}

// The claims above are written in terms of these definitions, which are never compiled.

// Whether a verdict agrees with the value and the move that a full search finds.
pub spec fn Verdict.is_right(self, window: Window, value: Ratio, move: Move?) -> Bool {
  match self {
    :inside(outlook) => window.contains(value)
      and outlook.value.value().equals(value)
      and identical(outlook.best_move, move)
    :outside(miss) => window.is_missed(value, miss)
  }
}

pub spec fn Verdict.has_right_tally(self, limits: Limits) -> Bool {
  if self is :inside(outlook) {
    outlook.tally.is_within(limits) and outlook.tally.mean().equals(outlook.value.value())
  } else {
    true
  }
}
