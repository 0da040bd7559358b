import lookahead { Fraction, GameError, Limits, Outcome, search }
import ./trees { Tree, chance, die, leaf, opponent, player }

const limits = Limits { lowest: 0, highest: 10 }

test "a gamble is taken only if it beats the sure thing on average" {
  gamble = die([1, 2, 3, 4, 5, 6])
  bold = search(player([leaf(3), gamble]), 2, limits)
  expect bold.best_move == 1 and bold.expected_score == Fraction(7, 2)
  careful = search(player([leaf(4), gamble]), 2, limits)
  expect careful.best_move == 0 and careful.expected_score == Fraction(4)
}

test "on the opponent's turn, the best move is the opponent's" {
  answer = search(opponent([leaf(4), chance([(2, leaf(0)), (1, leaf(10))]), leaf(5)]), 2, limits)
  expect answer.best_move == 1 and answer.expected_score == Fraction(10, 3)
}

test "the first of equal moves is chosen" {
  expect search(player([leaf(1), die([4, 6]), leaf(5)]), 2, limits).best_move == 1
  expect search(opponent([leaf(9), leaf(5), die([4, 6])]), 2, limits).best_move == 1
}

test "a side that can only lose still gets a move" {
  expect search(player([leaf(0), leaf(0)]), 1, limits).best_move == 0
  expect search(opponent([leaf(10), leaf(10)]), 1, limits).best_move == 0
}

test "there's no move unless a side is to choose" {
  expect search(leaf(3), 5, limits).best_move is none
  expect search(chance([(1, player([leaf(3)]))]), 5, limits).best_move is none
  expect search(player([leaf(3)]), 0, limits).best_move is none
}

test "each move and each draw takes one step of the depth" {
  tree = Tree { ..player([Tree { ..die([7, 9]), score: 2 }]), score: 1 }
  expect search(tree, 0, limits).expected_score == Fraction(1)
  expect search(tree, 1, limits).expected_score == Fraction(2)
  expect search(tree, 2, limits).expected_score == Fraction(8)
}

test "a score outside the limits is an error" {
  bad = each(-1, 11, Int.min_value(), Int.max_value())
  tree = each(leaf(bad), player([leaf(5), leaf(bad)]), opponent([die([bad, 5])]))
  expect search(tree, 2, limits) fails GameError { problem: :score_outside_limits(bad, limits), .. }
}

test "the spread follows both sides' best moves, and has each score once, in order" {
  reply = opponent([leaf(9), die([8, 2, 8])])
  tree = player([leaf(1), chance([(1, reply), (0, leaf(7)), (3, die([5, 2]))])])
  expect search(tree, 4, limits).spread == [
    Outcome { score: 2, probability: Fraction(11, 24) },
    Outcome { score: 5, probability: Fraction(3, 8) },
    Outcome { score: 8, probability: Fraction(1, 6) },
  ]
}

test "of tied moves with different spreads, the spread is that of the one that's chosen" {
  (safe, risky) = (die([4, 6]), die([0, 10]))
  for tree in [player([safe, risky]), opponent([safe, risky])] {
    expect "{search(tree, 2, limits).spread}" == "[4: 1/2, 6: 1/2]"
  }

  below = chance([(1, player([risky, safe])), (2, opponent([leaf(5), risky]))])
  expect "{search(below, 3, limits).spread}" == "[0: 1/6, 5: 2/3, 10: 1/6]"
}

expect "{search(die([4, 0, 4]), 1, limits).spread}" == "[0: 1/3, 4: 2/3]"

test "without chance, one outcome is certain" {
  expect search(player([leaf(2), leaf(6)]), 1, limits).spread
    == [Outcome { score: 6, probability: Fraction(1) }]
}

test "probabilities stay exact far beyond 64 bits" {
  var tree = leaf(10)
  for _ in 0..50 { tree = chance([(1, tree), (9, leaf(0))]) }
  answer = search(tree, 50, limits)
  expect "{answer.expected_score}" == "1/1{"0".repeat(49)}"
  expect "{answer.spread[0].probability}" == "{"9".repeat(50)}/1{"0".repeat(50)}"
  expect answer.spread[0].probability.add(answer.spread[1].probability) == Fraction(1)
}

test "a turn that can't be played is an error" {
  expect search(player([opponent([])]), 2, limits) fails GameError { problem: :no_moves, .. }
  expect search(die([]), 2, limits) fails GameError { problem: :no_possible_draw, .. }
  expect search(chance([(0, leaf(1))]), 2, limits) fails GameError {
    problem: :no_possible_draw,
    ..,
  }

  expect search(chance([(2, leaf(1)), (-1, leaf(1))]), 2, limits) fails GameError {
    problem: :negative_weight(-1),
    ..,
  }
}

const wide_limits = Limits { lowest: 0, highest: 50 }

fn die_from(lowest: Int, highest: Int) -> Tree {
  die(List.filled_by(highest - lowest + 1, i => lowest + i))
}

// Each score from `lowest` to `highest`, with the same probability.
fn evenly(lowest: Int, highest: Int, probability: Fraction) -> List<Outcome> {
  List.filled_by(highest - lowest + 1, i => Outcome { score: lowest + i, probability })
}

test "a few outcomes join a long spread, whether or not it has their scores" {
  answer = search(chance([(1, die_from(1, 40)), (2, leaf(20)), (1, leaf(50))]), 2, wide_limits)
  expect answer.expected_score == Fraction(221, 8)
  expect answer.spread
    == evenly(1, 19, Fraction(1, 160))
      + evenly(20, 20, Fraction(81, 160))
      + evenly(21, 40, Fraction(1, 160))
      + evenly(50, 50, Fraction(1, 4))
}

test "the longest of short spreads mixes with the shortest of long ones" {
  answer = search(chance([(1, die_from(1, 32)), (3, die_from(1, 33))]), 2, wide_limits)
  expect answer.expected_score == Fraction(135, 8)
  expect answer.spread == evenly(1, 32, Fraction(43, 1408)) + evenly(33, 33, Fraction(1, 44))
}

test "of tied moves with long spreads, the spread is the first one's" {
  (first, second, spread) = each(
    (die_from(1, 41), die_from(2, 40), evenly(1, 41, Fraction(1, 41))),
    (die_from(2, 40), die_from(1, 41), evenly(2, 40, Fraction(1, 39))),
  )

  answer = search(opponent([first, second, leaf(21)]), 2, wide_limits)
  expect answer.best_move == 0 and answer.expected_score == Fraction(21)
  expect answer.spread == spread and answer.positions_examined == 84
}
