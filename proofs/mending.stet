// Why mending a game that keeps the rules changes nothing.

import ../full_search {
  Mending, draw_chances, draw_values, draws_keep_rules, full_chance, full_move, full_value,
  keeps_rules, move_values, moves_keep_rules,
}
import ../game { Position, Weighted }

pub proof fn changes_nothing<P: Position>(position: P, depth: Int, mending: Mending<P>) {
  require keeps_rules(position, depth, mending.limits)
  decreases (max(depth, 0), 0)
  claim full_value(position, depth, mending) == full_value(position, depth, none)
  claim identical(full_move(position, depth, mending), full_move(position, depth, none))

  if depth > 0 and position.turn() is :player(moves) | :opponent(moves) {
    moves_are_unchanged(position, moves, depth - 1, mending)
  }

  if depth > 0 and position.turn() is :chance(draws) {
    draws_are_unchanged(position, draws, depth - 1, mending)
  }
}

proof fn moves_are_unchanged<P: Position>(
  position: P,
  moves: [P.Move],
  depth: Int,
  mending: Mending<P>,
) {
  require moves_keep_rules(position, moves, depth, mending.limits)
  decreases (max(depth, 0), 1)
  claim move_values(position, moves, depth, mending) == move_values(position, moves, depth, none)

  prove every move in moves {
    moved = position.after_move(move)
    full_value(moved, depth, mending) == full_value(moved, depth, none)
  } by {
    changes_nothing(position.after_move(move), depth, mending)
  }
}

proof fn draws_are_unchanged<P: Position>(
  position: P,
  draws: [Weighted<P.Draw>],
  depth: Int,
  mending: Mending<P>,
) {
  require draws_keep_rules(position, draws, depth, mending.limits)
  decreases (max(depth, 0), 1)
  claim draw_values(position, draws, depth, mending) == draw_values(position, draws, depth, none)

  prove every each in draws {
    if each.weight > 0 {
      drawn = position.after_draw(each.draw)
      full_value(drawn, depth, mending) == full_value(drawn, depth, none)
    }
  } by {
    if each.weight > 0 {
      changes_nothing(position.after_draw(each.draw), depth, mending)
    }
  }
}

pub proof fn chance_is_unchanged<P: Position>(
  position: P,
  depth: Int,
  mending: Mending<P>,
  score: Int,
) {
  require keeps_rules(position, depth, mending.limits)
  decreases (max(depth, 0), 0)
  claim full_chance(position, depth, mending, score) == full_chance(position, depth, none, score)

  changes_nothing(position, depth, mending)
  if full_move(position, depth, none) is some(move) {
    chance_is_unchanged(position.after_move(move), depth - 1, mending, score)
  }

  if depth > 0 and position.turn() is :chance(draws) {
    draw_chances_are_unchanged(position, draws, depth - 1, mending, score)
  }
}

proof fn draw_chances_are_unchanged<P: Position>(
  position: P,
  draws: [Weighted<P.Draw>],
  depth: Int,
  mending: Mending<P>,
  score: Int,
) {
  require draws_keep_rules(position, draws, depth, mending.limits)
  decreases (max(depth, 0), 1)
  claim draw_chances(position, draws, depth, mending, score)
    == draw_chances(position, draws, depth, none, score)

  prove every each in draws {
    if each.weight > 0 {
      drawn = position.after_draw(each.draw)
      full_chance(drawn, depth, mending, score) == full_chance(drawn, depth, none, score)
    }
  } by {
    if each.weight > 0 {
      chance_is_unchanged(position.after_draw(each.draw), depth, mending, score)
    }
  }
}
