// What a search that skips nothing would find. The claims are stated against this, and it isn't
// compiled. It calls none of the search's code, so that one slip can't change both.

import ./game { GameError, Limits, Position, Problem, Side, Weighted }
import ./ratio { Ratio, Share, exactly, weighted_mean }

// One way to repair a game. Each position that breaks a rule ends the game instead, with whatever
// score within the limits is listed for it. The functions below search the game as it's written if
// they're given no mending.
pub spec data Mending<P: Owned> { limits: Limits, scores: List<(P, Int)> }

pub spec fn Mending.score_for(self, position: P) -> Int {
  opaque

  claim @limits.lowest <= result <= @limits.highest

  listed = @scores.first_where(each => identical(each.0, position)) else return @limits.lowest
  listed.1.clamp(@limits.lowest, @limits.highest)
}

// The score, if play stops at this position.
pub spec fn final_score<P: Position>(position: P, depth: Int, mending: Mending<P>?) -> Int? {
  if mending is some(repair) and not is_sound(position, depth, repair.limits) {
    return repair.score_for(position)
  }

  if depth <= 0 or position.turn() is :over { position.score() } else { none }
}

// The player's expected score. It only means something if the game keeps the rules, or is mended.
pub spec fn full_value<P: Position>(position: P, depth: Int, mending: Mending<P>?) -> Ratio {
  decreases (max(depth, 0), 0)

  if final_score(position, depth, mending) is some(score) { return exactly(score) }
  match position.turn() {
    :over => never
    :player(moves) => best_of(:player, move_values(position, moves, depth - 1, mending))
    :opponent(moves) => best_of(:opponent, move_values(position, moves, depth - 1, mending))
    :chance(draws) => weighted_mean(draw_values(position, draws, depth - 1, mending))
  }
}

// The first of the best moves for the side whose turn it is.
pub spec fn full_move<P: Position>(position: P, depth: Int, mending: Mending<P>?) -> P.Move? {
  if depth <= 0 { return none }
  match position.turn() {
    :player(moves) =>
      moves.get(first_best(:player, move_values(position, moves, depth - 1, mending)))
    :opponent(moves) =>
      moves.get(first_best(:opponent, move_values(position, moves, depth - 1, mending)))
    :over | :chance(_) => none
  }
}

// The probability that play ends with this score, if each side always takes its `full_move`.
pub spec fn full_chance<P: Position>(
  position: P,
  depth: Int,
  mending: Mending<P>?,
  score: Int,
) -> Ratio {
  decreases (max(depth, 0), 0)

  if final_score(position, depth, mending) is some(last) { return exactly(Int(last == score)) }
  if position.turn() is :chance(draws) {
    return weighted_mean(draw_chances(position, draws, depth - 1, mending, score))
  }

  move = full_move(position, depth, mending) else return exactly(0)
  full_chance(position.after_move(move), depth - 1, mending, score)
}

pub spec fn move_values<P: Position>(
  position: P,
  moves: [P.Move],
  depth: Int,
  mending: Mending<P>?,
) -> [Ratio] {
  decreases (max(depth, 0), 1)

  moves.map(move => full_value(position.after_move(move), depth, mending))
}

pub spec fn draw_values<P: Position>(
  position: P,
  draws: [Weighted<P.Draw>],
  depth: Int,
  mending: Mending<P>?,
) -> [Share] {
  decreases (max(depth, 0), 1)

  draws.map(each => Share {
    weight: each.weight,
    value: if each.weight > 0 {
      full_value(position.after_draw(each.draw), depth, mending)
    } else {
      exactly(0)
    },
  })
}

pub spec fn draw_chances<P: Position>(
  position: P,
  draws: [Weighted<P.Draw>],
  depth: Int,
  mending: Mending<P>?,
  score: Int,
) -> [Share] {
  decreases (max(depth, 0), 1)

  draws.map(each => Share {
    weight: each.weight,
    value: if each.weight > 0 {
      full_chance(position.after_draw(each.draw), depth, mending, score)
    } else {
      exactly(0)
    },
  })
}

pub spec fn best_of(side: Side, values: [Ratio]) -> Ratio {
  values.get(first_best(side, values)) else exactly(0)
}

pub spec fn first_best(side: Side, values: [Ratio]) -> Int {
  claim if values.size > 0 { 0 <= result < values.size }
  claim every value in values { not prefers(side, value, values[result]) }
  claim every i in 0..result { prefers(side, values[result], values[i]) }

  if values.size <= 1 { return 0 }
  last = values.size - 1
  earlier = first_best(side, values[..last])
  if prefers(side, values[last], values[earlier]) { last } else { earlier }
}

pub spec fn prefers(side: Side, a: Ratio, b: Ratio) -> Bool {
  if side is :player { b.below(a) } else { a.below(b) }
}

pub spec fn is_within(value: Ratio, limits: Limits) -> Bool {
  exactly(limits.lowest).at_most(value) and value.at_most(exactly(limits.highest))
}

// Whether this position keeps the rules, whatever comes after it.
pub spec fn is_sound<P: Position>(position: P, depth: Int, limits: Limits) -> Bool {
  is_score_allowed = limits.lowest <= position.score() <= limits.highest
  if depth <= 0 { return is_score_allowed }
  match position.turn() {
    :over => is_score_allowed
    :player(moves) | :opponent(moves) => moves.size > 0
    :chance(draws) => are_weights_allowed(draws)
  }
}

// Whether every position that can be reached within the depth keeps the rules.
pub spec fn keeps_rules<P: Position>(position: P, depth: Int, limits: Limits) -> Bool {
  decreases (max(depth, 0), 0)

  is_score_allowed = limits.lowest <= position.score() <= limits.highest
  if depth <= 0 { return is_score_allowed }
  match position.turn() {
    :over => is_score_allowed
    :player(moves) | :opponent(moves) => moves_keep_rules(position, moves, depth - 1, limits)
    :chance(draws) => draws_keep_rules(position, draws, depth - 1, limits)
  }
}

pub spec fn moves_keep_rules<P: Position>(
  position: P,
  moves: [P.Move],
  depth: Int,
  limits: Limits,
) -> Bool {
  decreases (max(depth, 0), 1)

  moves.size > 0 and every move in moves { keeps_rules(position.after_move(move), depth, limits) }
}

pub spec fn draws_keep_rules<P: Position>(
  position: P,
  draws: [Weighted<P.Draw>],
  depth: Int,
  limits: Limits,
) -> Bool {
  decreases (max(depth, 0), 1)

  are_weights_allowed(draws) and every each in draws {
    if each.weight > 0 { keeps_rules(position.after_draw(each.draw), depth, limits) }
  }
}

// The first position that breaks a rule, taking moves and draws in the order that they're listed.
// It only means something if the game doesn't keep the rules.
pub spec fn first_fault<P: Position>(position: P, depth: Int, limits: Limits) -> GameError<P> {
  decreases max(depth, 0)

  if depth <= 0 or position.turn() is :over {
    return GameError { position, problem: :score_outside_limits(position.score(), limits) }
  }

  match position.turn() {
    :over => never
    :player(moves) | :opponent(moves) => {
      at = moves.find_where(move => not keeps_rules(position.after_move(move), depth - 1, limits))
        else return GameError { position, problem: :no_moves }
      first_fault(position.after_move(moves[at]), depth - 1, limits)
    }
    :chance(draws) => {
      faulty = draws.find_where(each => {
        each.weight > 0 and not keeps_rules(position.after_draw(each.draw), depth - 1, limits)
      })

      if are_weights_allowed(draws) and faulty is some(at) {
        first_fault(position.after_draw(draws[at].draw), depth - 1, limits)
      } else {
        GameError { position, problem: fault_in_weights(draws) }
      }
    }
  }
}

pub spec fn fault_in_weights<Draw: Owned>(draws: [Weighted<Draw>]) -> Problem {
  at = draws.find_where(each => each.weight < 0) else return :no_possible_draw
  :negative_weight(draws[at].weight)
}

// Whether the error's position really has the problem that it's said to.
pub spec fn is_real<P: Position>(error: GameError<P>, limits: Limits) -> Bool {
  turn = error.position.turn()
  match error.problem {
    :score_outside_limits(score, reported) => reported == limits
      and score == error.position.score()
      and not (limits.lowest <= score <= limits.highest)
    :no_moves => turn is :player([]) | :opponent([])
    :negative_weight(_) | :no_possible_draw =>
      turn is :chance(draws) and is_fault_of(error.problem, draws)
  }
}

pub spec fn is_fault_of<Draw: Owned>(problem: Problem, draws: [Weighted<Draw>]) -> Bool {
  match problem {
    :negative_weight(weight) => weight < 0 and draws.any(each => each.weight == weight)
    :no_possible_draw => total_weight(draws) == 0
    :score_outside_limits(_, _) | :no_moves => false
  }
}

pub spec fn are_weights_allowed<Draw: Owned>(draws: [Weighted<Draw>]) -> Bool {
  total_weight(draws) > 0 and every each in draws { each.weight >= 0 }
}

pub spec fn total_weight<Draw: Owned>(draws: [Weighted<Draw>]) -> Int {
  draws.sum(each => each.weight)
}

// A check on the definitions above: the move is one that the side can play, it's worth the
// position's value, and the side would like no other move better.
pub proof fn move_is_best<P: Position>(position: P, depth: Int, side: Side, moves: [P.Move]) {
  require depth > 0, moves.size > 0
  require match position.turn() {
    :player(listed) => side is :player and identical(listed, moves)
    :opponent(listed) => side is :opponent and identical(listed, moves)
    :chance(_) | :over => false
  }

  spec value = full_value(position, depth, none)
  claim full_move(position, depth, none) is some(best)
    and moves.any(move => identical(move, best))
    and full_value(position.after_move(best), depth - 1, none) == value
  claim every move in moves {
    not prefers(side, full_value(position.after_move(move), depth - 1, none), value)
  }
}
