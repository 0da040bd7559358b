// Advises on a game of Tens. You roll a die as often as you like, adding up the faces, and lose at
// once if you pass 10. When you stand, your opponent does the same, and the higher total wins.

import lookahead { Limits, Position, Turn, Weighted }

const target = 10

// Your score is 1 for a win, 0 for a tie and -1 for a loss.
const limits = Limits { lowest: -1, highest: 1 }

// A roll takes two steps, the move and the draw, so this reaches the end of every game.
const depth = 4 * (target + 1)

type Choice = stand | roll
type Side = you | opponent
type Phase = choosing | rolling | finished

data Tens { yours: Int, theirs: Int = 0, side: Side = :you, phase: Phase = :choosing }

Tens is Position {
  Move = Choice
  Draw = Int

  fn turn(self) -> Turn<Choice, Int> {
    match @phase {
      :choosing if @side is :you => :player([:stand, :roll])
      :choosing => :opponent([:stand, :roll])
      :rolling => :chance(List.filled_by(6, i => Weighted { draw: 6 - i, weight: 1 }))
      :finished => :over
    }
  }

  fn after_move(self, move: Choice) -> Tens {
    match move {
      :roll => Tens { ..self, phase: :rolling }
      :stand if @side is :you => Tens { ..self, side: :opponent }
      :stand => Tens { ..self, phase: :finished }
    }
  }

  fn after_draw(self, draw: Int) -> Tens {
    var next = self
    if @side is :you { next.yours += draw } else { next.theirs += draw }
    next.phase = if max(next.yours, next.theirs) > target { :finished } else { :choosing }
    next
  }

  fn score(self) -> Int {
    if @yours > target { -1 } else if @theirs > target { 1 } else { (@yours - @theirs).sign() }
  }
}

table ending(score: Int) -> Str {
  1    => "win"
  0    => "tie"
  else => "lose"
}

fn advise(total: Int) {
  position = Tens { yours: total }
  answer = lookahead.search(position, depth, limits)
  move = answer.best_move else panic("it's your turn")
  Console.print("On {total}, {move}. Your expected score is {answer.expected_score}.")
  for outcome in answer.spread {
    Console.print("  {ending(outcome.score).pad_end(4)} {outcome.probability}")
  }

  all = lookahead.check(position, depth, limits)
  Console.print(
    "  examined {answer.positions_examined.with_commas()} of {all.with_commas()} positions"
  )
}

fn main() {
  for total in [0, 6, 7, 10] { advise(total) }
}
