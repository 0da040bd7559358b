import lookahead { Fraction, GameError, Limits, Memory, TighterLimits, check_with, search_with }
import ./dice { Coins, Pot, Reroll, pot_limits, reroll_limits }
import ./trees { Tree, leaf, player }

const plenty = 1_000_000

fn between(lowest: Int, highest: Int) -> Limits { Limits { lowest, highest } }

test "later calls use the new limits, and their errors name them" {
  var memory = Memory<Coins>(between(0, 8), plenty)
  start = Coins { tosses_left: 10 }
  memory.widen(between(0, 9))
  problem = lookahead.Problem.score_outside_limits(10, between(0, 9))
  expect search_with(start, 10, edit memory) fails GameError { problem, .. }
  expect check_with(start, 10, edit memory) fails GameError { problem, .. }

  memory.widen(between(0, 10))
  expect check_with(start, 10, edit memory) == 111
  expect search_with(start, 10, edit memory).expected_score == Fraction(5)
}

test "tighter limits are refused, and neither they nor the same limits change anything" {
  var memory = Memory<Reroll>(reroll_limits, plenty)
  start = Reroll { rolls_left: 3 }
  expect search_with(start, 10, edit memory).expected_score == Fraction(14, 3)
  size = memory.size()
  for asked in [between(1, 10), between(-5, 5), between(1, 5), between(0, 6)] {
    if asked == reroll_limits {
      memory.widen(asked)
    } else {
      expect memory.widen(asked) fails TighterLimits { asked, current: reroll_limits }
    }

    expect memory.limits == reroll_limits and memory.size() == size
    expect search_with(start, 10, edit memory).positions_examined == 1
  }

  memory.widen(between(0, 20))
  expect search_with(start, 10, edit memory).expected_score == Fraction(14, 3)
}

expect "{TighterLimits { asked: between(1, 10), current: between(0, 6) }}"
  == "the limits of 1 to 10 don't cover the memory's, of 0 to 6"

test "a small memory gives the same answer once it's widened, and holds no more than it may" {
  capacity = each(0, 1, 50)
  var memory = Memory<Pot>(pot_limits, capacity)
  for limits in [pot_limits, between(-100, 300)] {
    memory.widen(limits)
    answer = search_with(Pot {}, 12, edit memory)
    expect answer.best_move == :roll and answer.expected_score == Fraction(379_291, 46_656)
    expect answer.spread.size == 15
    expect memory.size() <= capacity and memory.capacity == capacity
  }
}

test "a check that passed still stands, even under the widest limits" {
  var memory = Memory<Coins>(between(0, 10), plenty)
  _ = check_with(Coins { tosses_left: 10 }, 10, edit memory)
  memory.widen(between(Int.min_value(), Int.max_value()))
  expect check_with(Coins { tosses_left: 10 }, 10, edit memory) == 1
}

test "a widening frees the room of what it forgets" {
  var memory = Memory<Tree>(between(0, 10), plenty)
  _ = check_with(leaf(10), 0, edit memory)
  tree = player([leaf(10), leaf(11)])
  expect search_with(tree, 1, edit memory).best_move == 0 and memory.size() == 2
  memory.widen(between(0, 11))
  expect memory.size() == 1
  expect search_with(tree, 1, edit memory).best_move == 1
}
