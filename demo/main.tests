import lookahead { Fraction }

// These figures come from a separate solver, which memoizes each position and doesn't prune.
test "on 7 it's still best to roll" {
  answer = lookahead.search(Tens { yours: 7 }, depth, limits)
  expect answer.best_move == :roll
  expect answer.expected_score == Fraction(-132_420_997, 362_797_056)
  expect answer.spread.map(outcome => (outcome.score, outcome.probability)) == [
    (-1, Fraction(37_046_869, 60_466_176)),
    (0, Fraction(50_655_625, 362_797_056)),
    (1, Fraction(89_860_217, 362_797_056)),
  ]

  expect answer.positions_examined * 4 < lookahead.check(Tens { yours: 7 }, depth, limits)
}

test "on 10 it's best to stand, and that can't lose" {
  answer = lookahead.search(Tens { yours: 10 }, depth, limits)
  expect answer.best_move == :stand
  expect answer.spread.map(outcome => outcome.score) == [0, 1]
}
