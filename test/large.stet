// Searches a very wide game and very deep ones, whose answers are known in closed form, with a
// memory and without, and once the memory is widened.

import big
import lookahead { Answer, Fraction, Limits, Memory, Position, Turn, Weighted }
import ./support/solving { or_panic, solve, solve_with }

// Rolls a die whose faces are numbered from 1. Each weighs and scores its own number.
data LoadedDie { faces: Size, rolled: Int = 0 }

LoadedDie is Position {
  Move = Bool
  Draw = Int

  fn turn(self) -> Turn<Bool, Int> {
    if @rolled > 0 { return :over }
    :chance(List.filled_by(@faces, i => Weighted { draw: @faces - i, weight: @faces - i }))
  }

  fn after_move(self, _move: Bool) -> LoadedDie { self }
  fn after_draw(self, face: Int) -> LoadedDie { LoadedDie { ..self, rolled: face } }
  fn score(self) -> Int { @rolled }
}

// Tosses a coin until it shows tails. The score is 1 for as long as it hasn't.
data Streak { is_alive: Bool = true }

Streak is Position {
  Move = Bool
  Draw = Bool

  fn turn(self) -> Turn<Bool, Bool> {
    if not @is_alive { return :over }
    :chance([Weighted { draw: true, weight: 1 }, Weighted { draw: false, weight: 1 }])
  }

  fn after_move(self, _move: Bool) -> Streak { self }
  fn after_draw(self, draw: Bool) -> Streak { Streak { is_alive: draw } }
  fn score(self) -> Int { Int(@is_alive) }
}

// Has one way to go on for ever, by a move or by a draw, and always scores 0.
data Corridor { is_by_chance: Bool }

Corridor is Position {
  Move = Bool
  Draw = Bool

  fn turn(self) -> Turn<Bool, Bool> {
    if @is_by_chance { :chance([Weighted { draw: true, weight: 1 }]) } else { :player([true]) }
  }

  fn after_move(self, _move: Bool) -> Corridor { self }
  fn after_draw(self, _draw: Bool) -> Corridor { self }
  fn score(self) -> Int { 0 }
}

fn count<P: Position>(position: P, depth: Size, limits: Limits) -> Int {
  or_panic(() => lookahead.check(position, depth, limits))
}

// Nothing can be skipped in these games, so a check examines as many positions as a search.
fn compare_with_memory<P: Position + Key>(
  position: P,
  depth: Size,
  limits: Limits,
  plain: Answer<P.Move>,
) {
  for capacity in [1000, 2_000_000] {
    var memory = Memory<P>(limits, capacity)
    answer = solve_with(position, depth, edit memory)
    search_after_widening(position, depth, memory, plain)
    checked = or_panic(() => lookahead.check_with(position, depth, edit memory))
    if answer.expected_score != plain.expected_score or answer.spread != plain.spread {
      panic("a memory changed the answer")
    }

    if checked != plain.positions_examined { panic("a memory changed the count") }
    if memory.size() > capacity { panic("a memory holds too much") }
  }
}

// The memory has just searched this position, without skipping anything.
fn search_after_widening<P: Position + Key>(
  position: P,
  depth: Size,
  memory: Memory<P>,
  plain: Answer<P.Move>,
) {
  var widened = copy memory
  or_panic(() => widened.widen(Limits { lowest: Int.min_value(), highest: Int.max_value() }))
  answer = solve_with(position, depth, edit widened)
  if answer.spread != plain.spread { panic("a widening changed the answer") }
  if widened.size() != memory.size() or answer.positions_examined != 1 {
    panic("a widening lost something")
  }
}

fn total_probability(answer: Answer<Bool>) -> Fraction {
  var total = Fraction(0)
  for outcome in answer.spread { total = total.add(outcome.probability) }
  total
}

fn try_wide_event() {
  faces = 1_000_000
  (die, limits) = (LoadedDie { faces }, Limits { lowest: 1, highest: faces })
  answer = solve(die, 1, limits)
  if answer.expected_score != Fraction(2 * faces + 1, 3) { panic("the die's mean is wrong") }
  if answer.spread.size != faces { panic("the die's spread lacks a face") }
  if total_probability(answer) != Fraction(1) { panic("the die's spread doesn't add up") }
  if count(die, 1, limits) != faces + 1 { panic("the die's positions are miscounted") }
  compare_with_memory(die, 1, limits, answer)
}

fn try_huge_fractions() {
  (tosses, limits) = (10_000, Limits { lowest: 0, highest: 1 })
  answer = solve(Streak {}, tosses, limits)
  if answer.expected_score.numerator() != big.Integer.from_int(1)
      or answer.expected_score.denominator() != big.Integer.from_int(2).pow(tosses) {
    panic("the streak's mean is wrong")
  }

  if total_probability(answer) != Fraction(1) { panic("the streak's spread doesn't add up") }
  if count(Streak {}, tosses, limits) != 2 * tosses + 1 {
    panic("the streak's positions are miscounted")
  }

  compare_with_memory(Streak {}, tosses, limits, answer)
}

// The README says that a line this long fits on the stack.
fn try_longest_lines() {
  (steps, limits) = (50_000, Limits { lowest: 0, highest: 1 })
  for is_by_chance in [false, true] {
    answer = solve(Corridor { is_by_chance }, steps, limits)
    if answer.positions_examined != steps + 1 { panic("the corridor's positions are miscounted") }
    compare_with_memory(Corridor { is_by_chance }, steps, limits, answer)
  }
}

fn main() {
  try_wide_event()
  try_huge_fractions()
  try_longest_lines()
}
