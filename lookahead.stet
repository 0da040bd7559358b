// Picks moves in games that mix decisions with dice or draws, by their exact expected scores.

pub module

import ./fraction
import ./game
import ./ratio

pub type Ratio = ratio.Ratio

pub trait Position = game.Position
pub type Turn<Move: Owned, Draw: Owned> = game.Turn<Move, Draw>
pub type Weighted<Draw: Owned> = game.Weighted<Draw>
pub type Limits = game.Limits
pub type Problem = game.Problem
pub type GameError<P: Owned> = game.GameError<P>
pub type Fraction = fraction.Fraction

// Examines every position that a search to this depth could, and fails at the first one that breaks
// a rule. Returns how many there are. Call this in your game's tests, since `search` can't report a
// score that it skips.
pub fn check<P: Position>(position: P, depth: Size, limits: Limits) -> Int fails GameError<P> {
  var examined = 1
  match game.turn_within(position, depth) {
    :over => _ = game.checked_score(position, limits)
    :player(moves) | :opponent(moves) => {
      game.check_moves(position, moves)
      for move in moves {
        examined += check(position.after_move(move), depth - 1, limits)
      }
    }
    :chance(draws) => {
      _ = game.checked_total_weight(position, draws)
      for each in draws {
        if each.weight > 0 {
          examined += check(position.after_draw(each.draw), depth - 1, limits)
        }
      }
    }
  }

  examined
}
