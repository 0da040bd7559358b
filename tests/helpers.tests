// What several files of tests share, besides their games.

import lookahead { Answer, AnswerWithMemory, Fraction, Memory, Outcome, Position }

// A capacity that no test fills.
pub const plenty = 1_000_000

// The part of an answer that's about the game, and not about the work that it took.
pub data Advice<Move: Owned> { best_move: Move?, expected_score: Fraction, spread: List<Outcome> }

pub trait Advising<Move: Owned> { advice(self) -> Advice<Move> }

pub Answer<Move: Owned + Copy> is Advising<Move> {
  fn advice(self) -> Advice<Move> {
    Advice { best_move: @best_move, expected_score: @expected_score, spread: @spread }
  }
}

pub AnswerWithMemory<Move: Owned + Copy> is Advising<Move> {
  fn advice(self) -> Advice<Move> {
    Advice { best_move: @best_move, expected_score: @expected_score, spread: @spread }
  }
}

// The way that the README shows for a game whose limits aren't known.
pub fn search_with_unknown_limits<P: Position + Key>(
  position: P,
  depth: Size,
  edit memory: Memory<P>,
) -> AnswerWithMemory<P.Move> {
  lookahead.widen_to_fit(position, depth, edit memory)
  lookahead.search_with(position, depth, edit memory)
}
