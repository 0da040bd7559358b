// Why each pass of the loop over a side's moves keeps its answer right.

part of explore

spec fn Task.is_choice<P: Position>(self, side: Side, moves: [P.Move]) -> Bool {
  @depth > 0 and match @position.turn() {
    :player(listed) => side is :player and identical(listed, moves)
    :opponent(listed) => side is :opponent and identical(listed, moves)
    :chance(_) | :over => false
  }
}

spec fn Task.is_chosen_so_far<P: Position>(
  self,
  side: Side,
  moves: [P.Move],
  done: Int,
  verdict: Verdict<P.Move>,
  narrowed: Window,
) -> Bool {
  opaque

  every mending: Mending<P> {
    values = move_values(@position, moves, @depth - 1, mending)
    if mending.limits == @limits {
      is_best_so_far(verdict, narrowed, @window, side, moves, values, done)
    }
  }
}

// Whether this is right after `done` moves, whose values are the first of `values`.
spec fn is_best_so_far<Move: Owned + Copy>(
  verdict: Verdict<Move>,
  narrowed: Window,
  window: Window,
  side: Side,
  moves: [Move],
  values: [Ratio],
  done: Int,
) -> Bool {
  best = first_best(side, values)
  value = best_of(side, values)
  match verdict {
    :outside(miss) => narrowed == window
      and (miss is :too_low) == (side is :player)
      and (done <= best or window.is_missed(value, miss))
    :inside(outlook) => window.contains(outlook.value.value())
      and narrowed
        == (if side is :player {
          Window { ..window, floor: outlook.value }
        } else {
          Window { ..window, ceiling: outlook.value }
        })
      and if done <= best {
        prefers(side, value, outlook.value.value())
      } else {
        verdict.is_right(window, value, moves.get(best))
      }
  }
}

spec fn narrowed_to(window: Window, side: Side, value: Fraction) -> Window {
  if side is :player {
    Window { ..window, floor: value }
  } else {
    Window { ..window, ceiling: value }
  }
}

// `found` is the verdict on the move at `done`, which leads to `moved`.
proof fn Task.takes_move<P: Position>(
  self,
  side: Side,
  moves: [P.Move],
  done: Int,
  verdict: Verdict<P.Move>,
  narrowed: Window,
  moved: P,
  found: Verdict<P.Move>,
) {
  require @is_choice(side, moves), 0 <= done < moves.size
  require @is_chosen_so_far(side, moves, done, verdict, narrowed)
  require identical(moved, @position.after_move(moves[done]))
  require Task {
    position: moved,
    depth: @depth - 1,
    limits: @limits,
    window: narrowed,
  }.is_answered_by(found)

  claim if found is :outside(miss) {
    if (miss is :too_low) == (side is :player) {
      @is_chosen_so_far(side, moves, done + 1, verdict, narrowed)
    } else {
      @is_answered_by(:outside(miss))
    }
  }

  claim if found is :inside(next) {
    best: Verdict<P.Move> = :inside(Outlook { ..next, best_move: moves[done] })
    ideal = exactly(if side is :player { @limits.highest } else { @limits.lowest })
    @is_chosen_so_far(side, moves, done + 1, best, narrowed_to(narrowed, side, next.value))
      and if next.value.value().equals(ideal) { @is_answered_by(best) }
  }

  prove every mending: Mending<P> {
    values = move_values(@position, moves, @depth - 1, mending)
    if mending.limits == @limits {
      values[done] == full_value(moved, @depth - 1, mending)
        and full_value(@position, @depth, mending) == best_of(side, values)
        and identical(full_move(@position, @depth, mending), moves.get(first_best(side, values)))
        and full_search.is_within(best_of(side, values), @limits)
    }
  } by {
    bounds.value_is_within_limits(@position, @depth, mending)
  }

  if found is :inside(next) {
    best: Verdict<P.Move> = :inside(Outlook { ..next, best_move: moves[done] })
    prove every mending: Mending<P> {
      values = move_values(@position, moves, @depth - 1, mending)
      if mending.limits == @limits {
        is_best_so_far(
          best,
          narrowed_to(narrowed, side, next.value),
          @window,
          side,
          moves,
          values,
          done + 1,
        )
      }
    } by {
      values = move_values(@position, moves, @depth - 1, mending)
      if mending.limits == @limits {
        better_move_is_best_so_far(verdict, narrowed, @window, side, moves, values, done, next)
      }
    }
  }
}

// This is apart from the lemma above so that its proof needn't look at the game.
proof fn better_move_is_best_so_far<Move: Owned + Copy>(
  verdict: Verdict<Move>,
  narrowed: Window,
  window: Window,
  side: Side,
  moves: [Move],
  values: [Ratio],
  done: Int,
  next: Outlook<Move>,
) {
  require 0 <= done < moves.size == values.size
  require is_best_so_far(verdict, narrowed, window, side, moves, values, done)
  require narrowed.contains(values[done]), next.value.value().equals(values[done])

  spec best = Verdict<Move>.inside(Outlook { ..next, best_move: moves[done] })
  spec narrower = narrowed_to(narrowed, side, next.value)
  claim is_best_so_far(best, narrower, window, side, moves, values, done + 1)
}
