import lookahead { AnswerWithMemory, Fraction, Limits, Memory, Position, search_with }
import ./dice { Choice, Pot }

// The way that the README shows for a game whose limits aren't known.
pub fn search_with_unknown_limits<P: Position + Key>(
  position: P,
  depth: Size,
  edit memory: Memory<P>,
) -> AnswerWithMemory<P.Move> {
  loop {
    return search_with(position, depth, edit memory) catch error {
      :score_outside_limits(score, limits) = error.problem else fail error
      memory.widen(Limits {
        lowest: min(limits.lowest, score),
        highest: max(limits.highest, score),
      })

      continue
    }
  }
}

test "Pot is played rightly from limits of 0 to 1" {
  (pot, move, value) = each(
    (10, Choice.roll, Fraction(115, 9)),
    (5, Choice.roll, Fraction(79_313, 7776)),
    (0, Choice.roll, Fraction(379_291, 46_656)),
    (25, Choice.stop, Fraction(25)),
  )

  var memory = Memory<Pot>(Limits { lowest: 0, highest: 1 }, 1_000_000)
  answer = search_with_unknown_limits(Pot { pot }, 12, edit memory)
  expect answer.best_move == move and answer.expected_score == value
}
