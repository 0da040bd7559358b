// A trap is a position that fails the search if it's examined, so these show just what's skipped.

import lookahead { Fraction, GameError, Limits, check, search }
import ./trees { Tree, chance, die, leaf, opponent, player }

const limits = Limits { lowest: 0, highest: 10 }
const trap = 99

fn is_trap_skipped(tree: Tree) -> Bool {
  expect check(tree, 9, limits) fails GameError { .. }
  _ = search(tree, 9, limits) catch _ { return false }
  true
}

test "a gamble is dropped once even the highest scores couldn't make it better" {
  expect is_trap_skipped(player([leaf(5), die([2, 3, trap])]))
  expect not is_trap_skipped(player([leaf(5), die([2, 4, trap])]))
}

test "the opponent drops a gamble once even the lowest scores couldn't make it better" {
  expect is_trap_skipped(opponent([leaf(5), die([8, 7, trap])]))
  expect not is_trap_skipped(opponent([leaf(5), die([8, 6, trap])]))
}

test "weights decide how soon a gamble is dropped" {
  expect is_trap_skipped(player([leaf(4), chance([(3, leaf(2)), (1, leaf(trap))])]))
  expect not is_trap_skipped(player([leaf(4), chance([(2, leaf(2)), (1, leaf(trap))])]))
}

test "one good reply refutes a move" {
  expect is_trap_skipped(player([leaf(5), opponent([leaf(5), leaf(trap)])]))
  expect not is_trap_skipped(player([leaf(5), opponent([leaf(6), leaf(trap)])]))
  expect is_trap_skipped(opponent([leaf(5), player([leaf(5), leaf(trap)])]))
  expect not is_trap_skipped(opponent([leaf(5), player([leaf(4), leaf(trap)])]))
}

test "a bound carries through chance events to the choices below them" {
  // To beat 9, the reply, which has a probability of 1/4, has to be worth more than 6.
  reply = each(6, 7)
  inner = chance([(1, opponent([leaf(reply), leaf(trap)])), (1, leaf(10))])
  expect is_trap_skipped(player([leaf(9), chance([(1, inner), (1, leaf(10))])])) == (reply == 6)
}

test "nothing is tried after a move that reaches the limit" {
  expect is_trap_skipped(player([die([10, 10]), leaf(trap)]))
  expect is_trap_skipped(opponent([leaf(0), leaf(trap)]))
  expect not is_trap_skipped(player([die([10, 9]), leaf(trap)]))
}

test "skipped positions aren't counted" {
  answer = search(player([leaf(8), die([1, 10, 10, 10])]), 2, limits)
  expect answer.best_move == 0 and answer.expected_score == Fraction(8)
  expect answer.positions_examined == 4
}

test "a bad score that's skipped counts for no more than an allowed one could" {
  // Taken as it's written, the gamble would be worth 104/3.
  answer = search(player([leaf(5), die([2, 3, trap])]), 2, limits)
  expect answer.best_move == 0 and answer.expected_score == Fraction(5)
}

test "a bad score is reported even where it would be pruned as soon as it was read" {
  expect search(player([leaf(5), opponent([leaf(-1)])]), 2, limits) fails GameError { .. }
  expect search(opponent([leaf(5), player([leaf(11)])]), 2, limits) fails GameError { .. }
}
