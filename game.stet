// How a user describes a game, and the rules that the description has to keep.

import ./full_search { total_weight }
import ./whole { Whole }

// A position in a game. Each member has to give the same answer every time that it's asked.
pub trait Position: Owned + Copy {
  // What a side can choose, such as "roll" or "hold".
  type Move: Owned + Copy

  // What chance can decide, such as the face of a die.
  type Draw: Owned + Copy

  // Says what happens next.
  turn(self) -> Turn<Self.Move, Self.Draw> uses nothing

  // These return the next position. They're only given what `turn` listed.
  after_move(self, move: Self.Move) -> Self uses nothing
  after_draw(self, draw: Self.Draw) -> Self uses nothing

  // How good the position is for the player, whoever's turn it is. That's the final score if the
  // game is over, and otherwise an estimate, for where a search runs out of depth.
  score(self) -> Int uses nothing
}

// The player wants a high score, and the opponent a low one. They needn't alternate.
pub type Turn<Move: Owned, Draw: Owned> =
  | player(List<Move>)
  | opponent(List<Move>)
  | chance(List<Weighted<Draw>>)
  | over

pub type Side = player | opponent

// A draw's probability is its weight divided by the total of its event's weights. One that weighs 0
// can't happen, and is never followed.
pub data Weighted<Draw: Owned> { draw: Draw, weight: Int }

// The lowest and the highest score that a position can have. Both are allowed.
pub data Limits { lowest: Int, highest: Int } where lowest <= highest

// Whether these allow every score that the others do.
internal fn Limits.covers(self, other: Limits) -> Bool {
  @lowest <= other.lowest and other.highest <= @highest
}

pub type Problem =
  | score_outside_limits(Int, Limits)
  | no_moves
  | negative_weight(Int)
  | no_possible_draw

// A position that breaks a rule, and how.
pub data GameError<P: Owned> { position: P, problem: Problem }

Problem is Shown {
  fn text(self) -> Text {
    match self {
      :score_outside_limits(score, limits) => {
        "the score {score} is outside the limits of {limits.lowest} to {limits.highest}"
      }
      :no_moves => "it's a side's turn, but it has no moves"
      :negative_weight(weight) => "a draw has the negative weight {weight}"
      :no_possible_draw => "a chance event has no draw with a positive weight"
    }
  }
}

GameError<P: Owned> is Shown {
  fn text(self) -> Text { "{@problem}" }
}

// Where a search runs out of depth, it treats the game as over.
pub fn turn_within<P: Position>(position: P, depth: Size) -> Turn<P.Move, P.Draw> {
  claim depth > 0 or result is :over

  if depth == 0 { :over } else { position.turn() }
}

pub fn checked_score<P: Position>(position: P, limits: Limits) -> Int fails GameError<P> {
  score = position.score()
  if not (limits.lowest <= score <= limits.highest) {
    fail GameError { position, problem: :score_outside_limits(score, limits) }
  }

  score
}

pub fn check_moves<P: Position>(position: P, moves: [P.Move]) fails GameError<P> {
  if moves.is_empty() { fail GameError { position, problem: :no_moves } }
}

pub fn checked_total_weight<P: Position>(position: P, draws: [Weighted<P.Draw>]) -> Whole
    fails GameError<P> {
  claim succeeds == full_search.are_weights_allowed(draws)
  claim if succeeds { result.value() == total_weight(draws) }
  claim if fails error {
    identical(error.position, position) and full_search.is_fault_of(error.problem, draws)
  }

  claim if fails error { error.problem == full_search.fault_in_weights(draws) }

  var total = Whole(0)
  for at, each in draws {
    invariant total.value() == total_weight(draws[..at]) >= 0

    if each.weight < 0 {
      fail GameError { position, problem: :negative_weight(each.weight) }
    }

    total = total.add(Whole(each.weight))
  }

  if not total.is_positive() { fail GameError { position, problem: :no_possible_draw } }
  total
}

// A count that only goes up by one would take centuries to overflow.
pub fn count_position(edit examined: Int) {
  claim examined == old examined + 1

  examined += 1
}
