import lookahead { Fraction, GameError, Limits, Memory, search_with, widen_to_fit }
import ./dice { Choice, Pot }
import ./helpers { plenty, search_with_unknown_limits }
import ./trees { Tree, die, leaf, player }

test "Pot is played rightly from limits of 0 to 1" {
  (pot, move, value) = each(
    (10, Choice.roll, Fraction(115, 9)),
    (5, Choice.roll, Fraction(79_313, 7776)),
    (0, Choice.roll, Fraction(379_291, 46_656)),
    (25, Choice.stop, Fraction(25)),
  )

  var memory = Memory<Pot>(Limits { lowest: 0, highest: 1 }, plenty)
  answer = search_with_unknown_limits(Pot { pot }, 12, edit memory)
  expect answer.best_move == move and answer.expected_score == value
}

fn fitted(tree: Tree) -> (Int, Int) {
  var memory = Memory<Tree>(Limits { lowest: 0, highest: 10 }, plenty)
  widen_to_fit(tree, 2, edit memory)
  (memory.limits.lowest, memory.limits.highest)
}

test "a limit moves only if a score is beyond it, and then at least doubles the span" {
  expect fitted(die([0, 10])) == (0, 10)
  expect fitted(player([leaf(10), leaf(11)])) == (0, 20)
  expect fitted(die([50])) == (0, 50)
  expect fitted(die([-1])) == (-10, 10)
  expect fitted(die([Int.max_value(), -1])) == (-Int.max_value(), Int.max_value())
}

test "limits that allow only one score grow at both ends" {
  var memory = Memory<Tree>(Limits { lowest: 5, highest: 5 }, plenty)
  widen_to_fit(die([6, 7, 4]), 2, edit memory)
  expect memory.limits == Limits { lowest: 3, highest: 7 }
}

test "a fault that no limits would mend is reported, and the limits stay as wide as they got" {
  var memory = Memory<Tree>(Limits { lowest: 0, highest: 10 }, plenty)
  tree = player([leaf(11), player([])])
  expect widen_to_fit(tree, 2, edit memory) fails GameError { problem: :no_moves, .. }
  expect memory.limits == Limits { lowest: 0, highest: 20 }
}

test "a memory that's cleared keeps the limits that it was widened to" {
  var memory = Memory<Pot>(Limits { lowest: 0, highest: 1 }, plenty)
  widen_to_fit(Pot { pot: 10 }, 12, edit memory)
  expect memory.limits == Limits { lowest: 0, highest: 80 }
  memory.clear()
  expect memory.size() == 0 and memory.limits == Limits { lowest: 0, highest: 80 }
  answer = search_with(Pot { pot: 10 }, 12, edit memory)
  expect answer.best_move == :roll and answer.expected_score == Fraction(115, 9)
}
