// Shows that the package doesn't panic, and what holds across calls. Nothing imports this file.
//
// These rules aren't in lookahead.stet, because a program with claims or invariants of its own has
// that file's claims proved again for its game when it's released. With these among them, it would
// always be refused if that game's code might panic.

must only panic explicitly

import ./full_search { full_chance, full_move, full_value }
import ./game
import ./lookahead {
  Answer, AnswerWithMemory, GameError, Limits, Memory, Position, TighterLimits, Turn, Weighted,
}
import ./tally

// Any game that has finitely many positions, whether or not it keeps the rules. A move or a draw is
// the index of the state that it leads to, and one that leads to no state ends the game.
pub data Graph { states: List<State>, at: Int }
pub data State { turn: Turn<Int, Int>, score: Int }

pub Graph is Position {
  Move = Int
  Draw = Int

  fn turn(self) -> Turn<Int, Int> { @states.get(@at)?.turn else :over }
  fn after_move(self, move: Int) -> Graph { Graph { ..self, at: move } }
  fn after_draw(self, draw: Int) -> Graph { Graph { ..self, at: draw } }
  fn score(self) -> Int { @states.get(@at)?.score else 0 }
}

pub fn search_any_game(graph: Graph, depth: Size, limits: Limits) -> Answer<Int>
    fails GameError<Graph> {
  claim never panics except ["deep recursion", game.count_position]

  lookahead.search(graph, depth, limits)
}

pub fn check_any_game(graph: Graph, depth: Size, limits: Limits) -> Int fails GameError<Graph> {
  claim never panics except ["deep recursion", game.count_position]

  lookahead.check(graph, depth, limits)
}

pub fn search_any_game_with(
  graph: Graph,
  depth: Size,
  edit memory: Memory<Graph>,
) -> AnswerWithMemory<Int> fails GameError<Graph> {
  claim never panics except ["deep recursion", game.count_position]

  lookahead.search_with(graph, depth, edit memory)
}

pub fn check_any_game_with(graph: Graph, depth: Size, edit memory: Memory<Graph>) -> Int
    fails GameError<Graph> {
  claim never panics except ["deep recursion", game.count_position]

  lookahead.check_with(graph, depth, edit memory)
}

pub fn widen_for_any_game(edit memory: Memory<Graph>, limits: Limits) fails TighterLimits {
  claim never panics

  memory.widen(limits)
}

pub fn fit_any_game(graph: Graph, depth: Size, edit memory: Memory<Graph>) fails GameError<Graph> {
  claim never panics except ["deep recursion", game.count_position]

  lookahead.widen_to_fit(graph, depth, edit memory)
}

// The README's way with unknown limits gives the answer of a full search, which uses no limits.
pub fn search_after_fitting(
  graph: Graph,
  depth: Size,
  edit memory: Memory<Graph>,
) -> AnswerWithMemory<Int> fails GameError<Graph> {
  claim if succeeds {
    result.expected_score.value().equals(full_value(graph, depth, none))
      and result.best_move == full_move(graph, depth, none)
      and every score: Int {
        tally.probability_of(result.spread, score).equals(full_chance(graph, depth, none, score))
      }
  }

  claim if fails error {
    error.problem is not :score_outside_limits(_, _) and full_search.is_real(error, memory.limits)
  }

  lookahead.widen_to_fit(graph, depth, edit memory)
  lookahead.search_with(graph, depth, edit memory)
}

// Once a memory is widened, no score within the new limits is reported as outside them.
pub fn search_after_widening(graph: Graph, depth: Size, edit memory: Memory<Graph>, limits: Limits)
    fails GameError<Graph> {
  claim if fails error { blames_no_score_within(error, limits) }

  memory.widen(limits) catch _ { return }
  _ = lookahead.search_with(graph, depth, edit memory)
}

pub fn check_after_widening(graph: Graph, depth: Size, edit memory: Memory<Graph>, limits: Limits)
    fails GameError<Graph> {
  claim if fails error { blames_no_score_within(error, limits) }

  memory.widen(limits) catch _ { return }
  _ = lookahead.check_with(graph, depth, edit memory)
}

spec fn blames_no_score_within(error: GameError<Graph>, limits: Limits) -> Bool {
  :score_outside_limits(score, named) = error.problem else return true
  named == limits and (score < limits.lowest or score > limits.highest)
}
