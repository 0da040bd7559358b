// The search itself.

import ./fraction { Fraction }
import ./game { GameError, Limits, Position, Weighted }
import ./tally { Part, Tally }
import ./whole { Whole }

// What a position is worth, and how to get that.
pub data Outlook<Move: Owned> { best_move: Move?, value: Fraction, tally: Tally }

pub data Search { limits: Limits, examined: Int = 0 }

type Side = player | opponent

pub fn Search.explore<P: Position>(edit self, position: P, depth: Size) -> Outlook<P.Move>
    fails GameError<P> {
  @examined += 1
  match game.turn_within(position, depth) {
    :over => {
      score = game.checked_score(position, @limits)
      Outlook { best_move: none, value: Fraction(score), tally: Tally.certain(score) }
    }
    :player(moves) => @choose(position, :player, moves, depth - 1)
    :opponent(moves) => @choose(position, :opponent, moves, depth - 1)
    :chance(draws) => @average(position, draws, depth - 1)
  }
}

fn Search.choose<P: Position>(
  edit self,
  position: P,
  side: Side,
  moves: [P.Move],
  depth_left: Size,
) -> Outlook<P.Move> fails GameError<P> {
  game.check_moves(position, moves)
  var best: Outlook<P.Move>? = none
  for move in moves {
    next = @explore(position.after_move(move), depth_left)
    wanted = if side is :player { 1 } else { -1 }
    if best is some(so_far) and next.value.compare(so_far.value) != wanted { continue }
    best = Outlook { ..next, best_move: move }
  }

  best else panic("there's at least one move")
}

fn Search.average<P: Position>(
  edit self,
  position: P,
  draws: [Weighted<P.Draw>],
  depth_left: Size,
) -> Outlook<P.Move> fails GameError<P> {
  total = game.checked_total_weight(position, draws)
  var sum = Fraction(0), parts = List<Part>()
  for each in draws {
    if each.weight == 0 { continue }
    next = @explore(position.after_draw(each.draw), depth_left)
    sum = sum.add(next.value.times(Whole(each.weight)))
    parts.push(Part { weight: each.weight, tally: next.tally })
  }

  Outlook { best_move: none, value: sum.over(total), tally: Tally.mix(parts) }
}
