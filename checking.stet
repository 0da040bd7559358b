// The check, which skips no position unless it has passed a check before.

import ./depths { Spare, serves, spare_of }
import ./full_search { first_fault, keeps_rules }
import ./game { GameError, Limits, Position }
import ./memory { Store }

// A position that has passed a check. Only this module can make one, so a memory can trust it.
pub type Pass<P: Position> {
  pub readonly position: read P,
  pub readonly depth: Size,
  pub readonly spare: Spare,
  pub readonly limits: Limits,
}
  claim @spare <= @depth and passes_check(@position, @depth, @spare, @limits)

// Returns the depth that was to spare, which only a memory needs.
// allow(deep-input): The caller's `depth` limits the recursion.
pub fn check_from<P: Position, S: Store<P>>(
  position: P,
  depth: Size,
  edit store: S,
  edit examined: Int,
) -> Spare fails GameError<P> {
  spec limits = (old store).settings().limits
  decreases depth
  claim store.settings() == (old store).settings()
  claim if succeeds {
    result <= depth and passes_check(position, depth, result, limits)
  }

  claim succeeds == keeps_rules(position, depth, limits)
  claim if fails error { identical(error, first_fault(position, depth, limits)) }
  claim if fails error { full_search.is_real(error, limits) }
  claim terminates

  game.count_position(edit examined)
  if store.recall_check(position, depth) is some(spare) { return spare }
  var spare = if S.remembers { spare_of(position, depth) } else { -1 }
  match game.turn_within(position, depth) {
    :over => _ = game.checked_score(position, store.score_limits())
    :player(moves) | :opponent(moves) => {
      game.check_moves(position, moves)
      for at, move in moves {
        invariant store.settings() == (old store).settings() and (S.remembers or spare == -1)
        invariant spare <= depth - min(at, 1)

        // A game's functions may panic, so the proof has to keep track of the calls that didn't.
        invariant every i in 0..at {
          position.after_move(moves[i]) returns _
            and passes_check(position.after_move(moves[i]), depth - 1, spare, limits)
        }

        moved = position.after_move(move)

        // All that's listed earlier has passed, so a fault here is the first.
        prove keeps_rules(moved, depth - 1, limits)
          or identical(first_fault(position, depth, limits), first_fault(moved, depth - 1, limits))

        below = check_from(moved, depth - 1, edit store, edit examined)
        if S.remembers { spare = min(spare, below) }
      }
    }
    :chance(draws) => {
      _ = game.checked_total_weight(position, draws)
      for at, each in draws {
        invariant store.settings() == (old store).settings() and (S.remembers or spare == -1)
        invariant spare < depth or (spare == depth and full_search.total_weight(draws[..at]) == 0)
        invariant every i in 0..at {
          if draws[i].weight > 0 {
            position.after_draw(draws[i].draw) returns _
              and passes_check(position.after_draw(draws[i].draw), depth - 1, spare, limits)
          }
        }

        if each.weight > 0 {
          drawn = position.after_draw(each.draw)

          // The depth that was asked for is one of those that each earlier draw has passed at.
          prove every i in 0..at {
            draws[i].weight <= 0
              or keeps_rules(position.after_draw(draws[i].draw), depth - 1, limits)
          }

          // So a fault here is the first.
          prove keeps_rules(drawn, depth - 1, limits)
            or identical(
              first_fault(position, depth, limits),
              first_fault(drawn, depth - 1, limits),
            )

          below = check_from(drawn, depth - 1, edit store, edit examined)
          if S.remembers { spare = min(spare, below) }
        }
      }
    }
  }

  if S.remembers {
    store.learn_check(Pass { position, depth, spare, limits: store.score_limits() })
  }

  spare
}

// Whether the game keeps the rules at every depth that a check with so much to spare serves.
pub spec fn passes_check<P: Position>(position: P, depth: Int, spare: Int, limits: Limits) -> Bool {
  every other: Int {
    if serves(depth, spare, other) { keeps_rules(position, other, limits) }
  }
}
