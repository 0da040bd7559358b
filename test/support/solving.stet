// Calls for the programs in test/ and bench/, whose games all keep the rules.

import lookahead { Answer, AnswerWithMemory, Limits, Memory, Position }

// Each game has its own type of error, so a function that plays several can't pass them on.
pub fn or_panic<T: Owned, E: Shown>(call: fn() -> T fails E) -> T {
  call() catch error { panic("refused: {error}") }
}

pub fn solve<P: Position>(position: P, depth: Size, limits: Limits) -> Answer<P.Move> {
  or_panic(() => lookahead.search(position, depth, limits))
}

pub fn solve_with<P: Position + Key>(
  position: P,
  depth: Size,
  edit memory: Memory<P>,
) -> AnswerWithMemory<P.Move> {
  or_panic(() => lookahead.search_with(position, depth, edit memory))
}
