// Why a verdict is right at every depth, and under all the limits, that it serves. The other parts
// show that each step of the search is right on one set of terms, and these lemmas apply them to
// each such set in turn.

part of explore

// The task for a position that's one step further on.
spec fn Task.below(self, position: P, window: Window) -> Task<P> {
  Task { position, depth: @depth - 1, limits: @limits, window }
}

spec fn Terms.below(self) -> Terms {
  require @depth > 0

  Terms { ..self, depth: @depth - 1 }
}

pub proof fn Task.own_terms_are_served<P: Position>(self, verdict: Verdict<P.Move>, scope: Scope) {
  require @is_settled_by(verdict, scope), 0 <= @depth <= Int.max_value()
  claim @is_done_by(verdict)

  prove @at(Terms { depth: @depth, limits: @limits }).is_done_by(verdict)
}

pub proof fn Task.outlook_fits_any_window<P: Position>(
  self,
  outlook: Outlook<P.Move>,
  window: Window,
) {
  require @is_done_by(:inside(outlook))
  claim Task { ..self, window }.is_done_by(outlook.verdict(window))
}

proof fn Task.settles_any_window<P: Position>(
  self,
  outlook: Outlook<P.Move>,
  window: Window,
  scope: Scope,
) {
  require @is_settled_by(:inside(outlook), scope)
  claim Task { ..self, window }.is_settled_by(outlook.verdict(window), scope)

  prove every other: Terms {
    if @serves(scope, other) {
      Task { ..self, window }.at(other).is_done_by(outlook.verdict(window))
    }
  } by {
    if @serves(scope, other) { @at(other).outlook_fits_any_window(outlook, window) }
  }
}

pub proof fn Task.miss_has_bound<P: Position>(self, miss: Miss) {
  require @is_done_by(:outside(miss))
  claim @window.bound(miss) is not none

  mending = Mending<P> { limits: @limits, scores: [] }
  prove @window.is_missed(full_value(@position, @depth, mending), miss)
}

proof fn Task.outlook_is_within_limits<P: Position>(self, outlook: Outlook<P.Move>, scope: Scope) {
  require @is_settled_by(:inside(outlook), scope), 0 <= @depth <= Int.max_value()
  claim full_search.is_within(outlook.value.value(), @limits)

  @own_terms_are_served(:inside(outlook), scope)
  mending = Mending<P> { limits: @limits, scores: [] }
  bounds.value_is_within_limits(@position, @depth, mending)
}

// This doesn't call `Outlook.verdict`, since a user's release can't always show that it returns.
proof fn Task.ends_line<P: Position>(self, value: Fraction, scope: Scope) {
  spec score = @position.score()

  require (@depth == 0 and scope.spare < 0) or is_finished(@position)
  require @limits.lowest <= score <= @limits.highest, value.value().equals(exactly(score))

  spec outlook = Outlook<P.Move> { best_move: none, value, tally: Tally.certain(score) }
  claim if @window.contains(value.value()) { @is_settled_by(:inside(outlook), scope) }
  claim every miss: Miss {
    if @window.is_missed(value.value(), miss) { @is_settled_by(:outside(miss), scope) }
  }

  prove every other: Terms {
    if @serves(scope, other) and @window.contains(value.value()) {
      @at(other).is_done_by(:inside(outlook))
    }
  }
}

spec fn Task.is_choosing<P: Position>(
  self,
  side: Side,
  moves: [P.Move],
  done: Int,
  verdict: Verdict<P.Move>,
  narrowed: Window,
  scope: Scope,
) -> Bool {
  opaque

  every other: Terms {
    if @serves(scope, other) {
      @at(other).is_chosen_so_far(side, moves, done, verdict, narrowed)
        and @at(other).is_tallied_after_move(verdict)
    }
  }
}

proof fn Task.starts_choosing<P: Position>(
  self,
  side: Side,
  moves: [P.Move],
  no_better: Miss,
  scope: Scope,
) {
  require moves.size > 0, (no_better is :too_low) == (side is :player)
  claim @is_choosing(side, moves, 0, :outside(no_better), @window, scope)
}

// `earlier` was the scope before the move was examined, and `scope` is after.
proof fn Task.goes_on_choosing<P: Position>(
  self,
  side: Side,
  moves: [P.Move],
  done: Int,
  verdict: Verdict<P.Move>,
  narrowed: Window,
  moved: P,
  found: Verdict<P.Move>,
  earlier: Scope,
  scope: Scope,
) {
  require @is_choice(side, moves),
    0 <= done < moves.size,
    scope.is_within(earlier),
    scope.spare < @depth
  require @is_choosing(side, moves, done, verdict, narrowed, earlier)
  require identical(moved, @position.after_move(moves[done]))

  spec below = @below(moved, narrowed)
  spec if_skipping = scope.trusting(side is :opponent, side is :player)

  require below.is_settled_by(found, scope)

  claim if found is :outside(miss) {
    if (miss is :too_low) == (side is :player) {
      @is_choosing(side, moves, done + 1, verdict, narrowed, scope)
    } else {
      @is_settled_by(found, scope)
    }
  }

  claim if found is :inside(next) {
    best: Verdict<P.Move> = :inside(Outlook { ..next, best_move: moves[done] })
    ideal = exactly(if side is :player { @limits.highest } else { @limits.lowest })
    @is_choosing(side, moves, done + 1, best, narrowed_to(narrowed, side, next.value), scope)
      and if next.value.value().equals(ideal) { @is_settled_by(best, if_skipping) }
  }

  match found {
    :outside(miss) => {
      prove every other: Terms {
        task = @at(other)
        if @serves(scope, other) {
          if (miss is :too_low) == (side is :player) {
            task.is_chosen_so_far(side, moves, done + 1, verdict, narrowed)
              and task.is_tallied_after_move(verdict)
          } else {
            task.is_done_by(found)
          }
        }
      } by {
        if @serves(scope, other) {
          prove below.at(other.below()).is_done_by(found)
          @at(other).takes_move(side, moves, done, verdict, narrowed, moved, found)
        }
      }
    }
    :inside(next) => {
      best: Verdict<P.Move> = :inside(Outlook { ..next, best_move: moves[done] })
      ideal = exactly(if side is :player { @limits.highest } else { @limits.lowest })
      prove every other: Terms {
        task = @at(other)
        if @serves(scope, other) {
          task.is_chosen_so_far(
            side,
            moves,
            done + 1,
            best,
            narrowed_to(narrowed, side, next.value),
          )
            and task.is_tallied_after_move(best)
            and if next.value.value().equals(ideal) and @serves(if_skipping, other) {
              task.is_done_by(best)
            }
        }
      } by {
        if @serves(scope, other) {
          prove below.at(other.below()).is_done_by(found)
          @at(other).takes_move(side, moves, done, verdict, narrowed, moved, found)
          @at(other).tally_follows_move(side, moves, best)
        }
      }
    }
  }
}

proof fn Task.ends_choosing<P: Position>(
  self,
  side: Side,
  moves: [P.Move],
  verdict: Verdict<P.Move>,
  narrowed: Window,
  scope: Scope,
) {
  require @is_choice(side, moves), moves.size > 0, scope.spare < @depth
  require @is_choosing(side, moves, moves.size, verdict, narrowed, scope)
  require verdict.has_right_tally(@limits)
  claim @is_settled_by(verdict, scope)

  prove every other: Terms {
    if @serves(scope, other) { @at(other).is_done_by(verdict) }
  } by {
    if @serves(scope, other) { @at(other).tally_follows_move(side, moves, verdict) }
  }
}

// Whether the progress is right for the first `done` draws, and no other has been started.
spec fn Task.is_averaging<P: Position>(
  self,
  draws: [Weighted<P.Draw>],
  done: Int,
  progress: Progress,
  scope: Scope,
) -> Bool {
  0 <= done <= draws.size
    and @has_averaged(draws, done, progress, scope)
    and progress.weight == 0
    and progress.weight_after.value() == full_search.total_weight(draws[done..])
    and (progress.mix.parts.is_empty() or scope.spare < @depth)
}

// The same, but it doesn't mind whether the next draw has been started.
spec fn Task.has_averaged<P: Position>(
  self,
  draws: [Weighted<P.Draw>],
  done: Int,
  progress: Progress,
  scope: Scope,
) -> Bool {
  progress.window == @window
    and progress.total_weight.value() == full_search.total_weight(draws)
    and @is_sum_and_mix(draws, done, progress.sum.value(), progress.mix.parts, scope)
}

spec fn Task.is_sum_and_mix<P: Position>(
  self,
  draws: [Weighted<P.Draw>],
  done: Int,
  sum: Ratio,
  parts: [Part],
  scope: Scope,
) -> Bool {
  opaque

  parts.all(part => part.tally.is_within(@limits)) and every other: Terms {
    if @serves(scope, other) {
      @at(other).is_summed_so_far(draws, done, sum)
        and @at(other).is_mixed_so_far(draws, done, parts)
    }
  }
}

proof fn Task.starts_averaging<P: Position>(
  self,
  draws: [Weighted<P.Draw>],
  sum: Ratio,
  scope: Scope,
) {
  require full_search.are_weights_allowed(draws), sum.equals(exactly(0))
  claim @is_sum_and_mix(draws, 0, sum, [], scope)
}

// A draw's weight is part of what's left, and one that has none changes nothing.
proof fn Task.comes_to_draw<P: Position>(
  self,
  draws: [Weighted<P.Draw>],
  at: Int,
  progress: Progress,
  scope: Scope,
) {
  require full_search.are_weights_allowed(draws), 0 <= at < draws.size
  require @is_averaging(draws, at, progress, scope)

  spec later = full_search.total_weight(draws[at + 1..])
  claim later >= 0 and draws[at].weight >= 0
  claim progress.weight_after.value() == draws[at].weight + later
  claim if draws[at].weight == 0 { @is_averaging(draws, at + 1, progress, scope) }
}

// `below` was the task for the draw at `at`, and `found` is its verdict. `earlier` was the scope
// before the draw was examined, and `scope` is after.
proof fn Task.goes_on_averaging<P: Position>(
  self,
  draws: [Weighted<P.Draw>],
  at: Int,
  progress: Progress,
  below: Task<P>,
  found: Verdict<P.Move>,
  earlier: Scope,
  scope: Scope,
) {
  require @is_event(draws), full_search.are_weights_allowed(draws), 0 <= at < draws.size
  require @has_averaged(draws, at, progress, earlier)
  require scope.is_within(earlier), 0 < @depth <= Int.max_value(), scope.spare < @depth
  require progress.is_window_for_draw(below.window, @limits),
    progress.weight == draws[at].weight > 0
  require progress.weight_after.value() == full_search.total_weight(draws[at + 1..])
  require identical(below.position, @position.after_draw(draws[at].draw))
  require below.depth == @depth - 1, below.limits == @limits, below.is_settled_by(found, scope)

  spec (weight, parts) = (progress.weight, progress.mix.parts)
  spec skips = progress.weight_after.value() > 0
  spec if_skipping =
    scope.trusting(skips and found is :outside(:too_high), skips and found is :outside(:too_low))
  claim if found is :outside(_) { @is_settled_by(found, if_skipping) }
  claim if found is :inside(next) { next.tally.mean().equals(next.value.value()) }
  claim if found is :inside(next) {
    every after: Progress {
      if after.follows(progress, next.value, next.tally) {
        @is_averaging(draws, at + 1, after, scope)
      }
    }
  }

  below.own_terms_are_served(found, scope)
  if found is :inside(next) { below.outlook_is_within_limits(next, scope) }
  prove every other: Terms {
    task = @at(other)
    if @serves(if_skipping, other) {
      match found {
        :outside(_) => task.is_done_by(found)
        :inside(next) => task.is_summed_so_far(
          draws,
          at + 1,
          progress.sum.value().plus(next.value.value().times(weight)),
        ) and task.is_mixed_so_far(draws, at + 1, parts + [Part { weight, tally: next.tally }])
      }
    }
  } by {
    if @serves(if_skipping, other) {
      prove below.at(other.below()).is_done_by(found)
      @at(other).takes_draw(draws, at, progress, below.window, @limits, below.position, found)
      if found is :inside(next) {
        part = Part { weight, tally: next.tally }
        @at(other).mix_takes_draw(draws, at, parts, below.position, part)
      }
    }
  }

  if found is :inside(next) {
    sum = progress.sum.value().plus(next.value.value().times(weight))
    all = parts + [Part { weight, tally: next.tally }]
    prove @is_sum_and_mix(draws, at + 1, sum, all, scope)
    prove every after: Progress {
      if after.follows(progress, next.value, next.tally) {
        @is_averaging(draws, at + 1, after, scope)
      }
    } by {
      if after.follows(progress, next.value, next.tally) {
        @sum_may_be_reduced(draws, at + 1, sum, after.sum.value(), all, scope)
      }
    }
  }
}

// The code's sum is the same number as the one above, but in lowest terms.
proof fn Task.sum_may_be_reduced<P: Position>(
  self,
  draws: [Weighted<P.Draw>],
  done: Int,
  sum: Ratio,
  reduced: Ratio,
  parts: [Part],
  scope: Scope,
) {
  require @is_sum_and_mix(draws, done, sum, parts, scope), reduced.equals(sum)
  claim @is_sum_and_mix(draws, done, reduced, parts, scope)
}

proof fn Task.ends_averaging<P: Position>(
  self,
  draws: [Weighted<P.Draw>],
  progress: Progress,
  outlook: Outlook<P.Move>,
  scope: Scope,
) {
  require @is_event(draws), full_search.are_weights_allowed(draws)
  require @is_averaging(draws, draws.size, progress, scope)
  require outlook.best_move is none, progress.ends_in(outlook.value, outlook.tally)

  spec verdict = Verdict<P.Move>.inside(outlook)
  claim @is_settled_by(verdict, scope)

  prove every other: Terms {
    if @serves(scope, other) { @at(other).is_done_by(verdict) }
  } by {
    if @serves(scope, other) {
      @at(other).ends_event(draws, progress.sum.value(), outlook)
      @at(other).ends_mix(draws, progress.mix.parts, outlook.tally)
    }
  }
}
