// Why a verdict is right at every depth that it serves. The other parts show that each step of the
// search is right at one depth, and these lemmas apply them to each such depth in turn.

part of explore

// The task for a position that's one step further on.
spec fn Task.below(self, position: P, window: Window) -> Task<P> {
  Task { position, depth: @depth - 1, limits: @limits, window }
}

pub proof fn Task.own_depth_is_served<P: Position>(self, verdict: Verdict<P.Move>, spare: Int) {
  require @is_settled_by(verdict, spare), 0 <= @depth <= Int.max_value()
  claim @is_done_by(verdict)
}

proof fn Task.less_spare_is_easier<P: Position>(
  self,
  verdict: Verdict<P.Move>,
  spare: Int,
  less: Int,
) {
  require @is_settled_by(verdict, spare), less <= spare
  claim @is_settled_by(verdict, less)
}

pub proof fn Task.outlook_fits_any_window<P: Position>(
  self,
  outlook: Outlook<P.Move>,
  window: Window,
) {
  require @is_done_by(:inside(outlook))
  claim Task { ..self, window }.is_done_by(outlook.verdict(window))
}

proof fn Task.settles_any_window<P: Position>(
  self,
  outlook: Outlook<P.Move>,
  window: Window,
  spare: Int,
) {
  require @is_settled_by(:inside(outlook), spare)
  claim Task { ..self, window }.is_settled_by(outlook.verdict(window), spare)

  prove every other: Int {
    if serves(@depth, spare, other) {
      Task { ..self, depth: other, window }.is_done_by(outlook.verdict(window))
    }
  } by {
    if serves(@depth, spare, other) { @at(other).outlook_fits_any_window(outlook, window) }
  }
}

pub proof fn Task.miss_has_bound<P: Position>(self, miss: Miss) {
  require @is_done_by(:outside(miss))
  claim @window.bound(miss) is not none

  mending = Mending<P> { limits: @limits, scores: [] }
  prove @window.is_missed(full_value(@position, @depth, mending), miss)
}

proof fn Task.ends_line<P: Position>(self, value: Fraction, spare: Int) {
  require (@depth == 0 and spare < 0) or is_finished(@position)
  require @limits.lowest <= @position.score() <= @limits.highest,
    value.value().equals(exactly(@position.score()))

  spec outlook = Outlook<P.Move> { best_move: none, value, tally: Tally.certain(@position.score()) }
  claim @is_settled_by(outlook.verdict(@window), spare)

  prove every other: Int {
    if serves(@depth, spare, other) { @at(other).is_done_by(outlook.verdict(@window)) }
  }
}

spec fn Task.is_choosing<P: Position>(
  self,
  side: Side,
  moves: [P.Move],
  done: Int,
  verdict: Verdict<P.Move>,
  narrowed: Window,
  spare: Int,
) -> Bool {
  opaque

  every other: Int {
    if serves(@depth, spare, other) {
      @at(other).is_chosen_so_far(side, moves, done, verdict, narrowed)
        and @at(other).is_tallied_after_move(verdict)
    }
  }
}

proof fn Task.starts_choosing<P: Position>(
  self,
  side: Side,
  moves: [P.Move],
  no_better: Miss,
  spare: Int,
) {
  require moves.size > 0, (no_better is :too_low) == (side is :player)
  claim @is_choosing(side, moves, 0, :outside(no_better), @window, spare)
}

// `earlier` was to spare before the move was examined, and `spare` is after.
proof fn Task.goes_on_choosing<P: Position>(
  self,
  side: Side,
  moves: [P.Move],
  done: Int,
  verdict: Verdict<P.Move>,
  narrowed: Window,
  moved: P,
  found: Verdict<P.Move>,
  earlier: Int,
  spare: Int,
) {
  require @is_choice(side, moves), 0 <= done < moves.size, spare <= min(earlier, @depth - 1)
  require @is_choosing(side, moves, done, verdict, narrowed, earlier)
  require identical(moved, @position.after_move(moves[done]))

  spec below = @below(moved, narrowed)

  require below.is_settled_by(found, spare)

  claim if found is :outside(miss) {
    if (miss is :too_low) == (side is :player) {
      @is_choosing(side, moves, done + 1, verdict, narrowed, spare)
    } else {
      @is_settled_by(found, spare)
    }
  }

  claim if found is :inside(next) {
    best: Verdict<P.Move> = :inside(Outlook { ..next, best_move: moves[done] })
    ideal = exactly(if side is :player { @limits.highest } else { @limits.lowest })
    @is_choosing(side, moves, done + 1, best, narrowed_to(narrowed, side, next.value), spare)
      and if next.value.value().equals(ideal) { @is_settled_by(best, spare) }
  }

  match found {
    :outside(miss) => {
      prove every other: Int {
        task = @at(other)
        if serves(@depth, spare, other) {
          if (miss is :too_low) == (side is :player) {
            task.is_chosen_so_far(side, moves, done + 1, verdict, narrowed)
              and task.is_tallied_after_move(verdict)
          } else {
            task.is_done_by(found)
          }
        }
      } by {
        if serves(@depth, spare, other) {
          prove below.at(other - 1).is_done_by(found)
          @at(other).takes_move(side, moves, done, verdict, narrowed, moved, found)
        }
      }
    }
    :inside(next) => {
      best: Verdict<P.Move> = :inside(Outlook { ..next, best_move: moves[done] })
      ideal = exactly(if side is :player { @limits.highest } else { @limits.lowest })
      prove every other: Int {
        task = @at(other)
        if serves(@depth, spare, other) {
          task.is_chosen_so_far(
            side,
            moves,
            done + 1,
            best,
            narrowed_to(narrowed, side, next.value),
          )
            and task.is_tallied_after_move(best)
            and if next.value.value().equals(ideal) { task.is_done_by(best) }
        }
      } by {
        if serves(@depth, spare, other) {
          prove below.at(other - 1).is_done_by(found)
          @at(other).takes_move(side, moves, done, verdict, narrowed, moved, found)
          @at(other).tally_follows_move(side, moves, best)
        }
      }
    }
  }
}

proof fn Task.ends_choosing<P: Position>(
  self,
  side: Side,
  moves: [P.Move],
  verdict: Verdict<P.Move>,
  narrowed: Window,
  spare: Int,
) {
  require @is_choice(side, moves), moves.size > 0, spare < @depth
  require @is_choosing(side, moves, moves.size, verdict, narrowed, spare)
  require verdict.has_right_tally(@limits)
  claim @is_settled_by(verdict, spare)

  prove every other: Int {
    if serves(@depth, spare, other) { @at(other).is_done_by(verdict) }
  } by {
    if serves(@depth, spare, other) { @at(other).tally_follows_move(side, moves, verdict) }
  }
}

spec fn Task.is_averaging<P: Position>(
  self,
  draws: [Weighted<P.Draw>],
  done: Int,
  sum: Ratio,
  parts: [Part],
  spare: Int,
) -> Bool {
  opaque

  every other: Int {
    if serves(@depth, spare, other) {
      @at(other).is_summed_so_far(draws, done, sum)
        and @at(other).is_mixed_so_far(draws, done, parts)
    }
  }
}

proof fn Task.starts_averaging<P: Position>(
  self,
  draws: [Weighted<P.Draw>],
  sum: Ratio,
  spare: Int,
) {
  require full_search.are_weights_allowed(draws), sum.equals(exactly(0))
  claim @is_averaging(draws, 0, sum, [], spare)
}

proof fn Task.averaging_skips_draw<P: Position>(
  self,
  draws: [Weighted<P.Draw>],
  at: Int,
  sum: Ratio,
  parts: [Part],
  spare: Int,
) {
  require 0 <= at < draws.size, draws[at].weight == 0, @is_averaging(draws, at, sum, parts, spare)
  claim @is_averaging(draws, at + 1, sum, parts, spare)
}

// `earlier` was to spare before the draw was examined, and `spare` is after.
proof fn Task.goes_on_averaging<P: Position>(
  self,
  draws: [Weighted<P.Draw>],
  at: Int,
  parts: [Part],
  progress: Progress,
  needed: Window,
  drawn: P,
  found: Verdict<P.Move>,
  earlier: Int,
  spare: Int,
) {
  require @is_event(draws), full_search.are_weights_allowed(draws), 0 <= at < draws.size
  require @is_averaging(draws, at, progress.sum.value(), parts, earlier),
    spare <= min(earlier, @depth - 1)
  require progress.is_valid(), needed.is_for_draw(@window, progress, @limits)
  require progress.total_weight.value() == full_search.total_weight(draws),
    progress.weight.value() == draws[at].weight,
    progress.weight_after.value() == full_search.total_weight(draws[at + 1..])
  require identical(drawn, @position.after_draw(draws[at].draw))

  spec below = @below(drawn, needed)
  spec weight = draws[at].weight

  require below.is_settled_by(found, spare)

  claim match found {
    :outside(_) => @is_settled_by(found, spare)
    :inside(next) => @is_averaging(
      draws,
      at + 1,
      progress.sum.value().plus(next.value.value().times(weight)),
      parts + [Part { weight, tally: next.tally }],
      spare,
    )
  }

  prove every other: Int {
    task = @at(other)
    if serves(@depth, spare, other) {
      match found {
        :outside(_) => task.is_done_by(found)
        :inside(next) => task.is_summed_so_far(
          draws,
          at + 1,
          progress.sum.value().plus(next.value.value().times(weight)),
        ) and task.is_mixed_so_far(draws, at + 1, parts + [Part { weight, tally: next.tally }])
      }
    }
  } by {
    if serves(@depth, spare, other) {
      prove below.at(other - 1).is_done_by(found)
      @at(other).takes_draw(draws, at, progress, needed, drawn, found)
      if found is :inside(next) {
        @at(other).mix_takes_draw(draws, at, parts, drawn, Part { weight, tally: next.tally })
      }
    }
  }
}

proof fn Task.averaging_may_reduce<P: Position>(
  self,
  draws: [Weighted<P.Draw>],
  done: Int,
  parts: [Part],
  before: Ratio,
  share: Ratio,
  added: Ratio,
  sum: Ratio,
  spare: Int,
) {
  require @is_averaging(draws, done, before.plus(share), parts, spare),
    added.equals(share),
    sum.equals(before.plus(added))
  claim @is_averaging(draws, done, sum, parts, spare)

  prove every other: Int {
    if serves(@depth, spare, other) {
      @at(other).is_summed_so_far(draws, done, sum)
        and @at(other).is_mixed_so_far(draws, done, parts)
    }
  } by {
    if serves(@depth, spare, other) {
      @at(other).sum_may_be_reduced(draws, done, before, share, added, sum)
    }
  }
}

proof fn Task.ends_averaging<P: Position>(
  self,
  draws: [Weighted<P.Draw>],
  sum: Ratio,
  parts: [Part],
  outlook: Outlook<P.Move>,
  spare: Int,
) {
  require @is_event(draws), full_search.are_weights_allowed(draws), spare < @depth
  require @is_averaging(draws, draws.size, sum, parts, spare)
  require outlook.best_move is none,
    outlook.value.value().equals(sum.over(full_search.total_weight(draws)))
  require outlook.tally.is_mix_of(parts),
    weight_of(means_of(parts)) == full_search.total_weight(draws)

  spec verdict = Verdict<P.Move>.inside(outlook)

  require verdict.has_right_tally(@limits)

  claim @is_settled_by(verdict, spare)

  prove every other: Int {
    if serves(@depth, spare, other) { @at(other).is_done_by(verdict) }
  } by {
    if serves(@depth, spare, other) {
      @at(other).ends_event(draws, sum, outlook)
      @at(other).ends_mix(draws, parts, outlook.tally)
    }
  }
}
