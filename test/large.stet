// Searches a very wide game and a very deep one, whose answers are known in closed form.

import big
import lookahead { Fraction, Limits, Position, Turn, Weighted }

// Draws one of the tickets, which are numbered from 1. Each weighs and scores its own number.
data Raffle { tickets: Size, drawn: Int = 0 }

Raffle is Position {
  Move = Bool
  Draw = Int

  fn turn(self) -> Turn<Bool, Int> {
    if @drawn > 0 { return :over }
    :chance(List.filled_by(@tickets, i => Weighted { draw: @tickets - i, weight: @tickets - i }))
  }

  fn after_move(self, _move: Bool) -> Raffle { self }
  fn after_draw(self, draw: Int) -> Raffle { Raffle { ..self, drawn: draw } }
  fn score(self) -> Int { @drawn }
}

// Tosses a coin until it shows tails. The score is 1 for as long as it hasn't.
data Streak { is_alive: Bool = true }

Streak is Position {
  Move = Bool
  Draw = Bool

  fn turn(self) -> Turn<Bool, Bool> {
    if not @is_alive { return :over }
    :chance([Weighted { draw: true, weight: 1 }, Weighted { draw: false, weight: 1 }])
  }

  fn after_move(self, _move: Bool) -> Streak { self }
  fn after_draw(self, draw: Bool) -> Streak { Streak { is_alive: draw } }
  fn score(self) -> Int { Int(@is_alive) }
}

fn solve<P: Position>(position: P, depth: Size, limits: Limits) -> lookahead.Answer<P.Move> {
  lookahead.search(position, depth, limits) catch error { panic("refused: {error}") }
}

fn count<P: Position>(position: P, depth: Size, limits: Limits) -> Int {
  lookahead.check(position, depth, limits) catch error { panic("refused: {error}") }
}

fn total_probability(answer: lookahead.Answer<Bool>) -> Fraction {
  var total = Fraction(0)
  for outcome in answer.spread { total = total.add(outcome.probability) }
  total
}

fn main() {
  tickets = 1_000_000
  wide = solve(Raffle { tickets }, 1, Limits { lowest: 1, highest: tickets })
  if wide.expected_score != Fraction(2 * tickets + 1, 3) { panic("the raffle's mean is wrong") }
  if wide.spread.size != tickets { panic("the raffle's spread lacks a ticket") }
  if total_probability(wide) != Fraction(1) { panic("the raffle's spread doesn't add up") }
  if count(Raffle { tickets }, 1, Limits { lowest: 1, highest: tickets }) != tickets + 1 {
    panic("the raffle's positions are miscounted")
  }

  tosses = 10_000
  deep = solve(Streak {}, tosses, Limits { lowest: 0, highest: 1 })
  if deep.expected_score.numerator() != big.Integer.from_int(1)
      or deep.expected_score.denominator() != big.Integer.from_int(2).pow(tosses) {
    panic("the streak's mean is wrong")
  }

  if total_probability(deep) != Fraction(1) { panic("the streak's spread doesn't add up") }
  if count(Streak {}, tosses, Limits { lowest: 0, highest: 1 }) != 2 * tosses + 1 {
    panic("the streak's positions are miscounted")
  }
}
