// Why mending a game that keeps the rules changes nothing.
//
// Each induction takes every position of the depth below at once. If a user's program has claims or
// invariants of its own, its release proves these again for its game. A step that named the next
// position would then be refused, unless that game's `after_move` and `after_draw` were proved
// never to overflow.

import ../full_search {
  Mending, draw_chances, draw_values, draws_keep_rules, full_chance, full_move, full_value,
  keeps_rules, move_values, moves_keep_rules,
}
import ../game { Position, Weighted }

pub proof fn changes_nothing<P: Position>(position: P, depth: Int, mending: Mending<P>) {
  require keeps_rules(position, depth, mending.limits)
  decreases (max(depth, 0), 0)
  claim full_value(position, depth, mending) == full_value(position, depth, none)
  claim identical(full_move(position, depth, mending), full_move(position, depth, none))

  if depth > 0 and position.turn() is :player(moves) | :opponent(moves) {
    moves_are_unchanged(position, moves, depth - 1, mending)
  }

  if depth > 0 and position.turn() is :chance(draws) {
    draws_are_unchanged(position, draws, depth - 1, mending)
  }
}

proof fn changes_no_value<P: Position>(depth: Int, mending: Mending<P>) {
  decreases (max(depth, 0), 1)
  claim every position: P {
    if keeps_rules(position, depth, mending.limits) {
      full_value(position, depth, mending) == full_value(position, depth, none)
    }
  } by {
    changes_nothing(position, depth, mending)
  }
}

proof fn moves_are_unchanged<P: Position>(
  position: P,
  moves: [P.Move],
  depth: Int,
  mending: Mending<P>,
) {
  require moves_keep_rules(position, moves, depth, mending.limits)
  decreases (max(depth, 0), 2)
  claim move_values(position, moves, depth, mending) == move_values(position, moves, depth, none)

  changes_no_value(depth, mending)
}

proof fn draws_are_unchanged<P: Position>(
  position: P,
  draws: [Weighted<P.Draw>],
  depth: Int,
  mending: Mending<P>,
) {
  require draws_keep_rules(position, draws, depth, mending.limits)
  decreases (max(depth, 0), 2)
  claim draw_values(position, draws, depth, mending) == draw_values(position, draws, depth, none)

  changes_no_value(depth, mending)
}

pub proof fn chance_is_unchanged<P: Position>(
  position: P,
  depth: Int,
  mending: Mending<P>,
  score: Int,
) {
  require keeps_rules(position, depth, mending.limits)
  decreases (max(depth, 0), 0)
  claim full_chance(position, depth, mending, score) == full_chance(position, depth, none, score)

  changes_nothing(position, depth, mending)

  // After a move, the chance is that of the position that it leads to.
  if depth > 0 { changes_no_chance(depth - 1, mending, score) }
  if depth > 0 and position.turn() is :chance(draws) {
    draw_chances_are_unchanged(position, draws, depth - 1, mending, score)
  }
}

proof fn changes_no_chance<P: Position>(depth: Int, mending: Mending<P>, score: Int) {
  decreases (max(depth, 0), 1)
  claim every position: P {
    if keeps_rules(position, depth, mending.limits) {
      full_chance(position, depth, mending, score) == full_chance(position, depth, none, score)
    }
  } by {
    chance_is_unchanged(position, depth, mending, score)
  }
}

proof fn draw_chances_are_unchanged<P: Position>(
  position: P,
  draws: [Weighted<P.Draw>],
  depth: Int,
  mending: Mending<P>,
  score: Int,
) {
  require draws_keep_rules(position, draws, depth, mending.limits)
  decreases (max(depth, 0), 2)
  claim draw_chances(position, draws, depth, mending, score)
    == draw_chances(position, draws, depth, none, score)

  changes_no_chance(depth, mending, score)
}
