// Searches a very wide game and very deep ones, whose answers are known in closed form, with a
// memory and without, and once the memory is widened.

import big
import lookahead { Fraction, Limits, Memory, Position, Turn, Weighted }

// Draws one of the tickets, which are numbered from 1. Each weighs and scores its own number.
data Raffle { tickets: Size, drawn: Int = 0 }

Raffle is Position {
  Move = Bool
  Draw = Int

  fn turn(self) -> Turn<Bool, Int> {
    if @drawn > 0 { return :over }
    :chance(List.filled_by(@tickets, i => Weighted { draw: @tickets - i, weight: @tickets - i }))
  }

  fn after_move(self, _move: Bool) -> Raffle { self }
  fn after_draw(self, draw: Int) -> Raffle { Raffle { ..self, drawn: draw } }
  fn score(self) -> Int { @drawn }
}

// Tosses a coin until it shows tails. The score is 1 for as long as it hasn't.
data Streak { is_alive: Bool = true }

Streak is Position {
  Move = Bool
  Draw = Bool

  fn turn(self) -> Turn<Bool, Bool> {
    if not @is_alive { return :over }
    :chance([Weighted { draw: true, weight: 1 }, Weighted { draw: false, weight: 1 }])
  }

  fn after_move(self, _move: Bool) -> Streak { self }
  fn after_draw(self, draw: Bool) -> Streak { Streak { is_alive: draw } }
  fn score(self) -> Int { Int(@is_alive) }
}

// Has one way to go on for ever, by a move or by a draw, and always scores 0.
data Corridor { is_by_chance: Bool }

Corridor is Position {
  Move = Bool
  Draw = Bool

  fn turn(self) -> Turn<Bool, Bool> {
    if @is_by_chance { :chance([Weighted { draw: true, weight: 1 }]) } else { :player([true]) }
  }

  fn after_move(self, _move: Bool) -> Corridor { self }
  fn after_draw(self, _draw: Bool) -> Corridor { self }
  fn score(self) -> Int { 0 }
}

fn solve<P: Position>(position: P, depth: Size, limits: Limits) -> lookahead.Answer<P.Move> {
  lookahead.search(position, depth, limits) catch error { panic("refused: {error}") }
}

fn count<P: Position>(position: P, depth: Size, limits: Limits) -> Int {
  lookahead.check(position, depth, limits) catch error { panic("refused: {error}") }
}

// Nothing can be skipped in these games, so a check examines as many positions as a search.
fn compare_with_memory<P: Position + Key>(
  position: P,
  depth: Size,
  limits: Limits,
  plain: lookahead.Answer<P.Move>,
) {
  for capacity in [1000, 2_000_000] {
    var memory = Memory<P>(limits, capacity)
    answer = lookahead.search_with(position, depth, edit memory) catch error {
      panic("refused: {error}")
    }

    search_after_widening(position, depth, memory, plain)
    checked = lookahead.check_with(position, depth, edit memory) catch error {
      panic("refused: {error}")
    }

    if answer.expected_score != plain.expected_score or answer.spread != plain.spread {
      panic("a memory changed the answer")
    }

    if checked != plain.positions_examined { panic("a memory changed the count") }
    if memory.size() > capacity { panic("a memory holds too much") }
  }
}

// The memory has just searched this position, without skipping anything.
fn search_after_widening<P: Position + Key>(
  position: P,
  depth: Size,
  memory: Memory<P>,
  plain: lookahead.Answer<P.Move>,
) {
  var widened = copy memory
  widened.widen(Limits { lowest: Int.min_value(), highest: Int.max_value() }) catch error {
    panic("refused: {error}")
  }

  answer = lookahead.search_with(position, depth, edit widened) catch error {
    panic("refused: {error}")
  }

  if answer.spread != plain.spread { panic("a widening changed the answer") }
  if widened.size() != memory.size() or answer.positions_examined != 1 {
    panic("a widening lost something")
  }
}

fn total_probability(answer: lookahead.Answer<Bool>) -> Fraction {
  var total = Fraction(0)
  for outcome in answer.spread { total = total.add(outcome.probability) }
  total
}

fn main() {
  tickets = 1_000_000
  wide = solve(Raffle { tickets }, 1, Limits { lowest: 1, highest: tickets })
  if wide.expected_score != Fraction(2 * tickets + 1, 3) { panic("the raffle's mean is wrong") }
  if wide.spread.size != tickets { panic("the raffle's spread lacks a ticket") }
  if total_probability(wide) != Fraction(1) { panic("the raffle's spread doesn't add up") }
  if count(Raffle { tickets }, 1, Limits { lowest: 1, highest: tickets }) != tickets + 1 {
    panic("the raffle's positions are miscounted")
  }

  compare_with_memory(Raffle { tickets }, 1, Limits { lowest: 1, highest: tickets }, wide)

  tosses = 10_000
  deep = solve(Streak {}, tosses, Limits { lowest: 0, highest: 1 })
  if deep.expected_score.numerator() != big.Integer.from_int(1)
      or deep.expected_score.denominator() != big.Integer.from_int(2).pow(tosses) {
    panic("the streak's mean is wrong")
  }

  if total_probability(deep) != Fraction(1) { panic("the streak's spread doesn't add up") }
  if count(Streak {}, tosses, Limits { lowest: 0, highest: 1 }) != 2 * tosses + 1 {
    panic("the streak's positions are miscounted")
  }

  compare_with_memory(Streak {}, tosses, Limits { lowest: 0, highest: 1 }, deep)

  // The README says that a line this long fits on the stack.
  steps = 50_000
  for is_by_chance in [false, true] {
    long = solve(Corridor { is_by_chance }, steps, Limits { lowest: 0, highest: 1 })
    if long.positions_examined != steps + 1 { panic("the corridor's positions are miscounted") }
    compare_with_memory(Corridor { is_by_chance }, steps, Limits { lowest: 0, highest: 1 }, long)
  }
}
