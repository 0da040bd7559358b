// Picks moves in games that mix decisions with dice or draws, by their exact expected scores.

pub module

import ./checking { check_from }
import ./explore { Search, Task }
import ./fraction
import ./full_search { Mending, first_fault, full_chance, full_move, full_value, keeps_rules }
import ./game
import ./memory as stores { NoMemory, Store }
import ./proofs/mending as unmended
import ./ratio
import ./tally
import ./window { Window }

pub trait Position = game.Position
pub type Turn<Move: Owned, Draw: Owned> = game.Turn<Move, Draw>
pub type Weighted<Draw: Owned> = game.Weighted<Draw>
pub type Limits = game.Limits
pub type Problem = game.Problem
pub type GameError<P: Owned> = game.GameError<P>
pub type Outcome = tally.Outcome
pub type Fraction = fraction.Fraction
pub type Memory<P: Position + Key> = stores.Memory<P>
pub type TighterLimits = stores.TighterLimits

// A Fraction's value in a claim.
pub type Ratio = ratio.Ratio

pub data Answer<Move: Owned> {
  // The best move for the side whose turn it is, or the first listed if several tie. It's none at a
  // chance event, when the game is over, and at a depth of 0.
  best_move: Move?,

  // The player's mean score, if both sides play their best.
  expected_score: Fraction,

  // Each score that such play can end in, lowest first, with its probability.
  spread: List<Outcome>,

  positions_examined: Int,
}

// An Answer's fields, and one more. Adding that to Answer would break a program that takes one
// apart.
pub data AnswerWithMemory<Move: Owned> {
  best_move: Move?,
  expected_score: Fraction,
  spread: List<Outcome>,
  positions_examined: Int,

  // How many of the positions examined were answered from memory.
  answered_from_memory: Int,
}

// Looks `depth` steps ahead, where each move and each draw is one step. It skips what can't
// change the answer, trusting the limits there, and fails if a position that it does examine breaks
// a rule.
pub fn search<P: Position>(position: P, depth: Size, limits: Limits) -> Answer<P.Move>
    fails GameError<P> {
  // Pruning changes neither the value, the move nor the spread.
  claim if keeps_rules(position, depth, limits) {
    succeeds and is_full_answer(result, position, depth, none)
  }

  // An answer doesn't depend on any position that breaks a rule. However those are mended, it's
  // what a full search of the mended game gives.
  claim if succeeds {
    every mending: Mending<P> {
      if mending.limits == limits { is_full_answer(result, position, depth, mending) }
    }
  }

  claim if fails error { full_search.is_real(error, limits) }
  claim if succeeds {
    every outcome in result.spread { limits.lowest <= outcome.score <= limits.highest }
  }

  claim if succeeds { tally.is_distribution(result.spread) }
  claim if succeeds {
    tally.mean_score(result.spread).equals(result.expected_score.value())
  }

  claim terminates

  var store = NoMemory<P> { limits }
  (answer, _) = search_from(position, depth, edit store)
  answer
}

// Searches as `search` does, within the memory's limits. It uses what the memory knows, and adds
// what it learns, even if it then fails.
pub fn search_with<P: Position + Key>(
  position: P,
  depth: Size,
  edit memory: Memory<P>,
) -> AnswerWithMemory<P.Move> fails GameError<P> {
  spec limits = old memory.limits
  claim memory.limits == limits and memory.capacity == old memory.capacity

  // These are the claims of `search`, and they hold whatever is in the memory.
  claim if keeps_rules(position, depth, limits) {
    succeeds and is_full_answer(result.plain(), position, depth, none)
  }

  claim if succeeds {
    every mending: Mending<P> {
      if mending.limits == limits { is_full_answer(result.plain(), position, depth, mending) }
    }
  }

  claim if fails error { full_search.is_real(error, limits) }
  claim if succeeds {
    every outcome in result.spread { limits.lowest <= outcome.score <= limits.highest }
  }

  claim if succeeds { tally.is_distribution(result.spread) }
  claim if succeeds {
    tally.mean_score(result.spread).equals(result.expected_score.value())
  }

  claim terminates

  (answer, answered_from_memory) = search_from(position, depth, edit memory)
  AnswerWithMemory {
    best_move: answer.best_move,
    expected_score: answer.expected_score,
    spread: answer.spread,
    positions_examined: answer.positions_examined,
    answered_from_memory,
  }
}

// Returns the answer, and how many positions were answered from memory.
fn search_from<P: Position, S: Store<P>>(
  position: P,
  depth: Size,
  edit store: S,
) -> (Answer<P.Move>, Int) fails GameError<P> {
  spec limits = (old store).settings().limits
  claim store.settings() == (old store).settings()
  claim if keeps_rules(position, depth, limits) {
    succeeds and is_full_answer(result.0, position, depth, none)
  }

  claim if succeeds {
    every mending: Mending<P> {
      if mending.limits == limits { is_full_answer(result.0, position, depth, mending) }
    }
  }

  claim if fails error { full_search.is_real(error, limits) }
  claim if succeeds {
    every outcome in result.0.spread { limits.lowest <= outcome.score <= limits.highest }
  }

  claim if succeeds { tally.is_distribution(result.0.spread) }
  claim if succeeds {
    tally.mean_score(result.0.spread).equals(result.0.expected_score.value())
  }

  claim terminates

  var state = Search<P> { limits: store.score_limits() }
  spec task = Task { position, depth, limits, window: Window {} }
  verdict = state.explore(edit store, position, depth, Window {})
  proof task.own_terms_are_served(verdict, state.scope)
  :inside(outlook) = take verdict else never

  // The search has failed by now, if any position that it examined breaks a rule. The README relies
  // on this, so it's more than a step.
  prove state.has_met_no_fault()

  answer = Answer {
    best_move: outlook.best_move,
    expected_score: outlook.value,
    spread: outlook.tally.spread(),
    positions_examined: state.examined,
  }

  prove every mending: Mending<P> {
    if mending.limits == limits { is_full_answer(answer, position, depth, mending) }
  }

  proof if keeps_rules(position, depth, limits) {
    mending = Mending<P> { limits, scores: [] }
    unmended.changes_nothing(position, depth, mending)
    prove every score: Int {
      full_chance(position, depth, mending, score) == full_chance(position, depth, none, score)
    } by {
      unmended.chance_is_unchanged(position, depth, mending, score)
    }
  }

  (answer, state.answered_from_memory)
}

// Examines every position that a search to this depth could, and fails at the first one that breaks
// a rule. Returns how many there are. Call this in your game's tests, since `search` can't report a
// score that it skips.
pub fn check<P: Position>(position: P, depth: Size, limits: Limits) -> Int fails GameError<P> {
  claim succeeds == keeps_rules(position, depth, limits)
  claim if fails error { identical(error, first_fault(position, depth, limits)) }
  claim if fails error { full_search.is_real(error, limits) }
  claim terminates

  var examined = 0, store = NoMemory<P> { limits }
  _ = check_from(position, depth, edit store, edit examined)
  examined
}

// Checks as `check` does, within the memory's limits, but doesn't look below a position that has
// passed a check before. Returns how many positions it examined, counting each of those as one.
pub fn check_with<P: Position + Key>(position: P, depth: Size, edit memory: Memory<P>) -> Int
    fails GameError<P> {
  spec limits = old memory.limits
  claim memory.limits == limits and memory.capacity == old memory.capacity
  claim succeeds == keeps_rules(position, depth, limits)
  claim if fails error { identical(error, first_fault(position, depth, limits)) }
  claim if fails error { full_search.is_real(error, limits) }
  claim terminates

  var examined = 0
  _ = check_from(position, depth, edit memory, edit examined)
  examined
}

// Widens the memory's limits until a check passes, so that a search of this position to this depth
// gives a full search's answer. It fails as the check does at a fault that no limits would mend.
pub fn widen_to_fit<P: Position + Key>(position: P, depth: Size, edit memory: Memory<P>)
    fails GameError<P> {
  spec first = old memory.limits
  claim succeeds == keeps_rules(position, depth, memory.limits)
  claim if fails error {
    error.problem is not :score_outside_limits(_, _)
      and identical(error, first_fault(position, depth, memory.limits))
      and full_search.is_real(error, memory.limits)
  }

  claim memory.limits.covers(first) and memory.capacity == old memory.capacity
  claim if keeps_rules(position, depth, first) { memory.limits == first }
  claim terminates

  var limits = copy memory.limits
  loop {
    invariant memory.limits == limits and limits.covers(first)
    invariant memory.capacity == old memory.capacity
    invariant if keeps_rules(position, depth, first) { limits == first }
    decreases (limits.lowest - Int.min_value()) + (Int.max_value() - limits.highest)

    _ = check_with(position, depth, edit memory) catch error {
      :score_outside_limits(score, _) = error.problem else fail error

      // Doubling the span keeps the checks few, even if each meets a score just beyond the last.
      span = limits.highest.saturating_sub(limits.lowest)
      if score < limits.lowest {
        limits.lowest = min(score, limits.lowest.saturating_sub(span))
      } else if score > limits.highest {
        limits.highest = max(score, limits.highest.saturating_add(span))
      } else {
        never
      }

      memory.widen(limits) catch _ { never }
      continue
    }

    return
  }
}

spec fn AnswerWithMemory.plain<Move: Owned + Copy>(self) -> Answer<Move> {
  Answer {
    best_move: @best_move,
    expected_score: @expected_score,
    spread: @spread,
    positions_examined: @positions_examined,
  }
}

// Whether an answer has the value and the move that a full search finds, and gives each score the
// probability that best play does. This is only for claims.
spec fn is_full_answer<P: Position>(
  answer: Answer<P.Move>,
  position: P,
  depth: Int,
  mending: Mending<P>?,
) -> Bool {
  answer.expected_score.value().equals(full_value(position, depth, mending))
    and identical(answer.best_move, full_move(position, depth, mending))
    and every score: Int {
      tally.probability_of(answer.spread, score)
        .equals(full_chance(position, depth, mending, score))
    }
}
