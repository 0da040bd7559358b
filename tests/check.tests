import lookahead { GameError, Limits, check }
import ./trees { Tree, chance, die, leaf, opponent, player }

const limits = Limits { lowest: 0, highest: 10 }

fn message(tree: Tree, depth: Size = 9) -> Text {
  _ = check(tree, depth, limits) catch error { return "{error}" }
  "fine"
}

test "it counts the positions down to the depth" {
  tree = player([opponent([leaf(0), leaf(10)]), die([1, 2, 3])])
  expect [0, 1, 2, 3].map(depth => check(tree, Size(depth), limits)) == [1, 3, 8, 8]
}

expect message(die([5, 11])) == "the score 11 is outside the limits of 0 to 10"
expect message(opponent([leaf(-1)])) == "the score -1 is outside the limits of 0 to 10"
expect message(player([])) == "it's a side's turn, but it has no moves"
expect message(opponent([])) == "it's a side's turn, but it has no moves"
expect message(chance([(3, leaf(1)), (-1, leaf(1))])) == "a draw has the negative weight -1"
expect message(chance([(0, leaf(1))])) == "a chance event has no draw with a positive weight"
expect message(chance([])) == "a chance event has no draw with a positive weight"

test "the error has the position that's at fault" {
  culprit = leaf(11)
  expect check(player([leaf(10), die([3, 11])]), 2, limits) fails GameError {
    position: culprit,
    ..,
  }
}

test "an estimate has to be within the limits too, if the depth ends there" {
  tree = Tree { ..player([leaf(1)]), score: 99 }
  expect message(tree, 0) == "the score 99 is outside the limits of 0 to 10"
  expect message(tree, 1) == "fine"
}

test "a draw that can't happen isn't followed" {
  expect check(chance([(0, leaf(99)), (1, leaf(1))]), 1, limits) == 2
}
