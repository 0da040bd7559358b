// What a search that skips nothing would find. The claims are stated against this, and it isn't
// compiled. It calls none of the search's code, so that one slip can't change both.

import ./game { GameError, Limits, Position, Problem, Weighted }

// Whether every position that can be reached within the depth keeps the rules.
pub spec fn keeps_rules<P: Position>(position: P, depth: Int, limits: Limits) -> Bool {
  decreases depth

  is_score_allowed = limits.lowest <= position.score() <= limits.highest
  if depth <= 0 { return is_score_allowed }
  match position.turn() {
    :over => is_score_allowed
    :player(moves) | :opponent(moves) => moves.size > 0
      and every move in moves { keeps_rules(position.after_move(move), depth - 1, limits) }
    :chance(draws) => are_weights_allowed(draws) and every each in draws {
      if each.weight > 0 {
        keeps_rules(position.after_draw(each.draw), depth - 1, limits)
      }
    }
  }
}

// Whether the error's position really has the problem that it's said to.
pub spec fn is_real<P: Position>(error: GameError<P>, limits: Limits) -> Bool {
  turn = error.position.turn()
  match error.problem {
    :score_outside_limits(score, reported) => reported == limits
      and score == error.position.score()
      and not (limits.lowest <= score <= limits.highest)
    :no_moves => turn is :player([]) | :opponent([])
    :negative_weight(_) | :no_possible_draw =>
      turn is :chance(draws) and is_fault_of(error.problem, draws)
  }
}

pub spec fn is_fault_of<Draw: Owned>(problem: Problem, draws: [Weighted<Draw>]) -> Bool {
  match problem {
    :negative_weight(weight) => weight < 0 and draws.any(each => each.weight == weight)
    :no_possible_draw => total_weight(draws) == 0
    :score_outside_limits(_, _) | :no_moves => false
  }
}

pub spec fn are_weights_allowed<Draw: Owned>(draws: [Weighted<Draw>]) -> Bool {
  total_weight(draws) > 0 and every each in draws { each.weight >= 0 }
}

pub spec fn total_weight<Draw: Owned>(draws: [Weighted<Draw>]) -> Int {
  draws.sum(each => each.weight)
}
