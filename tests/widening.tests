import lookahead {
  AnswerWithMemory, Fraction, GameError, Limits, Memory, TighterLimits, check_with, search_with,
}
import ./dice { Coins, Pot, Reroll, pot_limits, reroll_limits }
import ./helpers { plenty }
import ./trees { Tree, chance, die, leaf, opponent, player }

fn between(lowest: Int, highest: Int) -> Limits { Limits { lowest, highest } }

test "a search that skipped nothing is still remembered" {
  var memory = Memory<Coins>(between(0, 100), plenty)
  first = search_with(Coins { tosses_left: 100 }, 100, edit memory)
  expect first.expected_score == Fraction(50)
  size = memory.size()
  memory.widen(between(-10, 200))
  expect memory.size() == size
  again = search_with(Coins { tosses_left: 100 }, 100, edit memory)
  expect again == AnswerWithMemory { ..first, positions_examined: 1, answered_from_memory: 1 }
}

test "once a score has outgrown the limits, only the new positions are worked out" {
  var memory = Memory<Coins>(between(0, 100), plenty)
  _ = search_with(Coins { tosses_left: 100 }, 100, edit memory)
  expect search_with(Coins { tosses_left: 101 }, 101, edit memory) fails GameError {
    problem: :score_outside_limits(101, between(0, 100)),
    ..,
  }

  memory.widen(between(0, 101))
  answer = search_with(Coins { tosses_left: 101 }, 101, edit memory)
  expect answer.expected_score == Fraction(101, 2) and answer.spread.size == 102
  expect answer.positions_examined == 203
}

test "later calls use the new limits, and their errors name them" {
  var memory = Memory<Coins>(between(0, 8), plenty)
  start = Coins { tosses_left: 10 }
  memory.widen(between(0, 9))
  problem = lookahead.Problem.score_outside_limits(10, between(0, 9))
  expect search_with(start, 10, edit memory) fails GameError { problem, .. }
  expect check_with(start, 10, edit memory) fails GameError { problem, .. }

  memory.widen(between(0, 10))
  expect check_with(start, 10, edit memory) == 111
  expect search_with(start, 10, edit memory).expected_score == Fraction(5)
}

test "tighter limits are refused, and neither they nor the same limits change anything" {
  var memory = Memory<Reroll>(reroll_limits, plenty)
  start = Reroll { rolls_left: 3 }
  expect search_with(start, 10, edit memory).expected_score == Fraction(14, 3)
  size = memory.size()
  for asked in [between(1, 10), between(-5, 5), between(1, 5), between(0, 6)] {
    if asked == reroll_limits {
      memory.widen(asked)
    } else {
      expect memory.widen(asked) fails TighterLimits { asked, current: reroll_limits }
    }

    expect memory.limits == reroll_limits and memory.size() == size
    expect search_with(start, 10, edit memory).positions_examined == 1
  }

  memory.widen(between(0, 20))
  expect search_with(start, 10, edit memory).expected_score == Fraction(14, 3)
}

expect "{TighterLimits { asked: between(1, 10), current: between(0, 6) }}"
  == "the limits of 1 to 10 don't cover the memory's, of 0 to 6"

test "a small memory gives the same answer once it's widened, and holds no more than it may" {
  capacity = each(0, 1, 50)
  var memory = Memory<Pot>(pot_limits, capacity)
  for limits in [pot_limits, between(-100, 300)] {
    memory.widen(limits)
    answer = search_with(Pot {}, 12, edit memory)
    expect answer.best_move == :roll and answer.expected_score == Fraction(379_291, 46_656)
    expect answer.spread.size == 15
    expect memory.size() <= capacity and memory.capacity == capacity
  }
}

test "a check that passed still stands, even under the widest limits" {
  var memory = Memory<Coins>(between(0, 10), plenty)
  _ = check_with(Coins { tosses_left: 10 }, 10, edit memory)
  memory.widen(between(Int.min_value(), Int.max_value()))
  expect check_with(Coins { tosses_left: 10 }, 10, edit memory) == 1
}

test "a widening frees the room of what it forgets" {
  var memory = Memory<Tree>(between(0, 10), plenty)
  _ = check_with(leaf(10), 0, edit memory)
  tree = player([leaf(10), leaf(11)])
  expect search_with(tree, 1, edit memory).best_move == 0 and memory.size() == 2
  memory.widen(between(0, 11))
  expect memory.size() == 1
  expect search_with(tree, 1, edit memory).best_move == 1
}

test "what was skipped by trusting a limit is examined once that limit moves, and no sooner" {
  (tree, is_highest_trusted, value) = each(
    (player([leaf(10), leaf(20)]), true, 20),
    (opponent([leaf(0), leaf(-10)]), false, -10),
    (player([leaf(6), die([0, 20])]), true, 10),
    (opponent([leaf(4), die([10, -10])]), false, 0),
  )

  var memory = Memory<Tree>(between(0, 10), plenty)
  expect search_with(tree, 2, edit memory).best_move == 0
  memory.widen(if is_highest_trusted { between(-10, 10) } else { between(0, 20) })
  expect search_with(tree, 2, edit memory).positions_examined == 1
  memory.widen(between(-10, 20))
  answer = search_with(tree, 2, edit memory)
  expect answer.best_move == 1 and answer.expected_score == Fraction(value)
}

test "an answer that used a remembered one trusts what that did, and its neighbors don't" {
  (trusting, plain) = (player([leaf(10), leaf(20)]), die([1, 3]))
  tree = chance([(1, trusting), (1, plain)])
  var memory = Memory<Tree>(between(0, 10), plenty)
  if each(false, true) { _ = search_with(trusting, 1, edit memory) }
  expect search_with(tree, 2, edit memory).expected_score == Fraction(6)
  memory.widen(between(0, 20))
  expect search_with(plain, 1, edit memory).positions_examined == 1
  expect search_with(tree, 2, edit memory).expected_score == Fraction(11)
}

test "no limit is trusted at the last move or draw, or where one side's choice rules a move out" {
  tree = each(
    player([leaf(3), leaf(10)]),
    opponent([leaf(3), leaf(0)]),
    player([leaf(6), die([10, 0])]),
    player([leaf(6), chance([(1, leaf(0)), (0, leaf(20))])]),
    player([leaf(5), opponent([leaf(4), leaf(20)])]),
  )

  var memory = Memory<Tree>(between(0, 10), plenty)
  _ = search_with(tree, 2, edit memory)
  size = memory.size()
  memory.widen(between(-10, 20))
  expect memory.size() == size and search_with(tree, 2, edit memory).positions_examined == 1
}

test "a search of a game that has passed a check is still remembered" {
  var memory = Memory<Pot>(pot_limits, plenty)
  _ = search_with(Pot {}, 60, edit memory)
  _ = check_with(Pot {}, 60, edit memory)
  memory.widen(between(0, 400))
  again = search_with(Pot {}, 60, edit memory)
  expect again.best_move == :roll and again.expected_score == Fraction(492_303_203, 60_466_176)
  expect again.positions_examined == 1 and check_with(Pot {}, 60, edit memory) == 1

  _ = check_with(Pot { pot: 30 }, 60, edit memory)
  answer = search_with(Pot { pot: 30 }, 60, edit memory)
  expect answer.best_move == :stop and answer.expected_score == Fraction(30)
}

test "a check only saves a search's answer for the depths that the check serves" {
  // The search skips the second move, so its answer serves every depth, until the limit moves.
  (ending, checked) = each((20, 2), (5, 3))
  later = Tree { ..player([player([leaf(ending)])]), score: 15 }
  tree = player([leaf(10), later])
  var memory = Memory<Tree>(between(0, 10), plenty)
  expect search_with(tree, 1, edit memory).expected_score == Fraction(10)
  _ = check_with(tree, Size(checked), edit memory)
  memory.widen(between(0, 20))
  expect search_with(tree, Size(checked), edit memory).positions_examined == 1
  expect search_with(tree, 1, edit memory).expected_score == Fraction(15)
  expect search_with(tree, 3, edit memory).expected_score == Fraction(max(ending, 10))
}

test "a move that was refuted stays refuted, if it has passed a check" {
  gamble = chance([(1, leaf(0)), (1, player([leaf(10)]))])
  depth = Size(each(2, 3))
  var memory = Memory<Tree>(between(0, 10), plenty)
  _ = search_with(player([leaf(6), gamble]), depth, edit memory)
  _ = check_with(gamble, depth - 1, edit memory)
  memory.widen(between(0, 20))
  again = search_with(player([leaf(6), gamble]), depth, edit memory)
  expect again.best_move == 0 and again.positions_examined == 3
}

fn knows(tree: Tree, memory: Memory<Tree>) -> Bool {
  var probed = copy memory
  search_with(tree, 1, edit probed).answered_from_memory == 1
}

test "what a widening keeps is still forgotten oldest first, and only once the memory is full" {
  capacity = 7
  (before, after) = (each(0..15), each(0..capacity))
  var memory = Memory<Tree>(between(-100, before), capacity)

  // Each leaf is an entry, and one more among them is lost in the widening.
  for score in 0..before { _ = search_with(leaf(-score - 1), 0, edit memory) }
  _ = search_with(player([leaf(before), leaf(0)]), 1, edit memory)
  for score in 0..after { _ = search_with(leaf(-score - 50), 0, edit memory) }
  var scores =
    List<Int>.filled_by(before, i => -i - 1) + [before] + List<Int>.filled_by(after, i => -i - 50)
  memory.widen(between(-100, 100))
  var held = min(scores.size, capacity - 1)
  for newest in 50..65 {
    expect memory.size() == held
    for at, score in scores {
      expect knows(leaf(score), memory) == (at >= scores.size - held)
    }

    _ = search_with(leaf(newest), 0, edit memory)
    scores.push(newest)
    held = min(held + 1, capacity)
  }
}
