// The search itself.

import ./fraction { Fraction }
import ./game { GameError, Limits, Position, Side, Weighted }
import ./tally { Part, Tally }
import ./whole { Whole }
import ./window { Miss, Progress, Window }

// What a position is worth, and how to get that.
pub data Outlook<Move: Owned> { best_move: Move?, value: Fraction, tally: Tally }

// A position is only worked out in full if its value is inside the window.
pub type Verdict<Move: Owned> = inside(Outlook<Move>) | outside(Miss)

pub data Search { limits: Limits, examined: Int = 0 }

pub fn Search.explore<P: Position>(
  edit self,
  position: P,
  depth: Size,
  window: Window,
) -> Verdict<P.Move> fails GameError<P> {
  @examined += 1
  match game.turn_within(position, depth) {
    :over => {
      score = game.checked_score(position, @limits)
      value = Fraction(score)
      if window.miss(value) is some(miss) { return :outside(miss) }
      :inside(Outlook { best_move: none, value, tally: Tally.certain(score) })
    }
    :player(moves) => @choose(position, :player, moves, depth - 1, window)
    :opponent(moves) => @choose(position, :opponent, moves, depth - 1, window)
    :chance(draws) => @average(position, draws, depth - 1, window)
  }
}

fn Search.choose<P: Position>(
  edit self,
  position: P,
  side: Side,
  moves: [P.Move],
  depth_left: Size,
  window: Window,
) -> Verdict<P.Move> fails GameError<P> {
  game.check_moves(position, moves)
  no_better: Miss = if side is :player { :too_low } else { :too_high }
  ideal = Fraction(if side is :player { @limits.highest } else { @limits.lowest })
  var verdict: Verdict<P.Move> = :outside(no_better), narrowed = copy window
  for move in moves {
    match take @explore(position.after_move(move), depth_left, narrowed) {
      // If the move is too good, the other side won't let the game come here.
      :outside(miss) => if miss != no_better { return :outside(miss) }
      :inside(next) => {
        if side is :player { narrowed.floor = next.value } else { narrowed.ceiling = next.value }
        is_ideal = next.value.compare(ideal) == 0
        verdict = :inside(Outlook { ..next, best_move: move })
        if is_ideal { break }
      }
    }
  }

  verdict
}

fn Search.average<P: Position>(
  edit self,
  position: P,
  draws: [Weighted<P.Draw>],
  depth_left: Size,
  window: Window,
) -> Verdict<P.Move> fails GameError<P> {
  total_weight = game.checked_total_weight(position, draws)
  var sum = Fraction(0), weight_after = copy total_weight, parts = List<Part>()
  for each in draws {
    if each.weight == 0 { continue }
    weight = Whole(each.weight)
    weight_after = weight_after.sub(weight)
    needed = window.for_draw(Progress { total_weight, sum, weight, weight_after }, @limits)
    match take @explore(position.after_draw(each.draw), depth_left, needed) {
      :outside(miss) => return :outside(miss)
      :inside(next) => {
        sum = sum.add(next.value.times(weight))
        parts.push(Part { weight: each.weight, tally: next.tally })
      }
    }
  }

  :inside(Outlook { best_move: none, value: sum.over(total_weight), tally: Tally.mix(parts) })
}
