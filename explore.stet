// The search itself. It carries the spread of outcomes up with the value, so that finding the
// spread takes no second pass.

part proofs/choices, proofs/events, proofs/other_terms, proofs/spreads

import ./depths { is_finished, serves, spare_of }
import ./fraction { Fraction }
import ./full_search {
  Mending, best_of, draw_chances, draw_values, first_best, full_chance, full_move, full_value,
  is_sound, move_values, prefers,
}
import ./game { GameError, Limits, Position, Side, Weighted }
import ./memory { Store }
import ./progress { Progress, window_follows_mean }
import ./proofs/bounds
import ./ratio { Ratio, Share, exactly, weight_of, weighted_mean, weighted_sum }
import ./scope { Scope }
import ./tally { Part, Tally, chances_of, means_of }
import ./trust { Trust }
import ./window { Miss, Window }

// What a position is worth, and how to get that.
pub data Outlook<Move: Owned> { best_move: Move?, value: Fraction, tally: Tally }

// A position is only worked out in full if its value is inside the window.
pub type Verdict<Move: Owned> = inside(Outlook<Move>) | outside(Miss)

pub fn Outlook.verdict(take self, window: Window) -> Verdict<Move> {
  if window.miss(@value) is some(miss) { :outside(miss) } else { :inside(self) }
}

// What a search has found out about a position. Only this module can make one, so a memory can
// trust it.
pub type Finding<P: Position> {
  pub readonly position: read P,
  pub readonly depth: Size,
  pub readonly scope: Scope,
  pub readonly limits: Limits,
  pub readonly window: read Window,
  pub readonly verdict: read Verdict<P.Move>,
}
  claim @scope.spare <= @depth
  claim Task<P> {
    position: @position,
    depth: @depth,
    limits: @limits,
    window: @window,
  }.is_settled_by(@verdict, @scope)

pub data Search<P: Owned> {
  limits: Limits,
  examined: Int = 0,
  answered_from_memory: Int = 0,

  // The scope of what's been found so far, at or below the position that's being worked out. Only a
  // memory needs it.
  scope: Scope = Scope { spare: -1 },

  // Each position that was examined, with the depth that was left there.
  visits: ProofOnly<List<(P, Size)>> = proof_only([]),
}

// It's inline so that a search without a memory needs no more stack for it.
// allow(deep-input): The caller's `depth` limits the recursion.
internal inline fn Search.explore<P: Position, S: Store<P>>(
  edit self,
  edit store: S,
  position: P,
  depth: Size,
  window: Window,
) -> Verdict<P.Move> fails GameError<P> {
  spec task = Task { position, depth, limits: old @limits, window }
  proved require @can_use(store)
  decreases (depth, 1)
  claim terminates
  claim @limits == old @limits and store.settings() == (old store).settings()
  claim if succeeds {
    task.is_settled_by(result, @scope) and @scope.is_within(old @scope) and @scope.spare <= depth
  }

  claim if succeeds and (old self).has_met_no_fault() { @has_met_no_fault() }
  claim if fails error { full_search.is_real(error, @limits) }
  claim if full_search.keeps_rules(position, depth, @limits) { succeeds }

  game.count_position(edit @examined)
  @visits = proof_only(@visits + [(position, depth)])
  if not S.remembers { return @work_out(edit store, position, depth, window) }
  asked = match take store.recall(position, depth, window) {
    :enough(verdict, scope) => {
      game.count_position(edit @answered_from_memory)
      @scope.narrow_to(scope)
      proof task.own_terms_are_served(verdict, scope)
      return verdict
    }
    :nothing => window

    // Each way to reach a position can bring a new window, so one miss after another could take as
    // long as having no memory. With no bounds, the second search is sure to be the last.
    :too_little => Window {}
  }

  elsewhere = replace(edit @scope, Scope { spare: spare_of(position, depth) })
  found = @work_out(edit store, position, depth, asked)
  store.learn(Finding {
    position,
    depth,
    scope: @scope,
    limits: @limits,
    window: asked,
    verdict: found,
  })

  @scope.narrow_to(elsewhere)
  spec searched = Task { ..task, window: asked }
  match take found {
    :inside(outlook) => {
      proof searched.settles_any_window(outlook, window, @scope)
      outlook.verdict(window)
    }
    :outside(miss) => :outside(miss)
  }
}

fn Search.work_out<P: Position, S: Store<P>>(
  edit self,
  edit store: S,
  position: P,
  depth: Size,
  window: Window,
) -> Verdict<P.Move> fails GameError<P> {
  spec task = Task { position, depth, limits: old @limits, window }
  proved require @can_use(store)
  proved require depth > 0 or @scope.spare < 0 or is_finished(position)
  decreases (depth, 0)
  claim terminates
  claim @limits == old @limits and store.settings() == (old store).settings()
  claim if succeeds {
    task.is_settled_by(result, @scope) and @scope.is_within(old @scope)
  }

  claim if succeeds { is_sound(position, depth, @limits) }
  claim if succeeds and (old self).has_met_no_fault() { @has_met_no_fault() }
  claim if fails error { full_search.is_real(error, @limits) }
  claim if full_search.keeps_rules(position, depth, @limits) { succeeds }

  match game.turn_within(position, depth) {
    :over => {
      score = game.checked_score(position, @limits)
      value = Fraction(score)
      proof task.ends_line(value, @scope)
      if window.miss(value) is some(miss) { return :outside(miss) }
      :inside(Outlook { best_move: none, value, tally: Tally.certain(score) })
    }
    :player(moves) => @choose(edit store, position, :player, moves, depth - 1, window)
    :opponent(moves) => @choose(edit store, position, :opponent, moves, depth - 1, window)
    :chance(draws) => @average(edit store, position, draws, depth - 1, window)
  }
}

// Finds the first of a side's best moves. Each move that's best so far narrows the window for the
// rest.
fn Search.choose<P: Position, S: Store<P>>(
  edit self,
  edit store: S,
  position: P,
  side: Side,
  moves: [P.Move],
  depth_left: Size,
  window: Window,
) -> Verdict<P.Move> fails GameError<P> {
  spec task = Task { position, depth: depth_left + 1, limits: old @limits, window }
  proved require task.is_choice(side, moves)
  proved require @can_use(store)
  decreases (depth_left, 2)
  claim @limits == old @limits and store.settings() == (old store).settings()
  claim if succeeds {
    task.is_settled_by(result, @scope) and @scope.is_within(old @scope)
  }

  claim if succeeds { moves.size > 0 }
  claim if succeeds and (old self).has_met_no_fault() { @has_met_no_fault() }
  claim if fails error { full_search.is_real(error, @limits) }
  claim if full_search.moves_keep_rules(position, moves, depth_left, @limits) { succeeds }

  game.check_moves(position, moves)
  no_better: Miss = if side is :player { :too_low } else { :too_high }
  ideal = Fraction(if side is :player { @limits.highest } else { @limits.lowest })
  var verdict: Verdict<P.Move> = :outside(no_better), narrowed = copy window
  proof task.starts_choosing(side, moves, no_better, @scope)
  for done, move in moves {
    // The search's state stays in order.
    invariant @limits == old @limits and store.settings() == (old store).settings()
    invariant @scope.is_within(old @scope) and (done == 0 or @scope.spare <= depth_left)
    invariant if (old self).has_met_no_fault() { @has_met_no_fault() }

    // The verdict is right for the moves that are done.
    invariant task.is_choosing(side, moves, done, verdict, narrowed, @scope)
    invariant verdict.has_right_tally(@limits)

    spec earlier = @scope
    moved = position.after_move(move)
    found = @explore(edit store, moved, depth_left, narrowed)
    proof task.below(moved, narrowed).own_terms_are_served(found, @scope)
    proof task.goes_on_choosing(side, moves, done, verdict, narrowed, moved, found, earlier, @scope)
    match take found {
      // If the move is too good, the other side won't let the game come here.
      :outside(miss) => if miss != no_better { return :outside(miss) }
      :inside(next) => {
        if side is :player { narrowed.floor = next.value } else { narrowed.ceiling = next.value }
        is_ideal = next.value.compare(ideal) == 0
        verdict = :inside(Outlook { ..next, best_move: move })
        if is_ideal and done + 1 < moves.size {
          @scope.trust.add(Trust { in_lowest: side is :opponent, in_highest: side is :player })
          return verdict
        }
      }
    }
  }

  proof task.ends_choosing(side, moves, verdict, narrowed, @scope)
  verdict
}

// Works out a chance event, and stops at the first draw that puts it outside the window.
fn Search.average<P: Position, S: Store<P>>(
  edit self,
  edit store: S,
  position: P,
  draws: [Weighted<P.Draw>],
  depth_left: Size,
  window: Window,
) -> Verdict<P.Move> fails GameError<P> {
  spec task = Task { position, depth: depth_left + 1, limits: old @limits, window }
  proved require task.is_event(draws)
  proved require @can_use(store)
  decreases (depth_left, 2)
  claim @limits == old @limits and store.settings() == (old store).settings()
  claim if succeeds {
    task.is_settled_by(result, @scope) and @scope.is_within(old @scope)
  }

  claim if succeeds { full_search.are_weights_allowed(draws) }
  claim if succeeds and (old self).has_met_no_fault() { @has_met_no_fault() }
  claim if fails error { full_search.is_real(error, @limits) }
  claim if full_search.draws_keep_rules(position, draws, depth_left, @limits) { succeeds }

  var progress = Progress(window, game.checked_total_weight(position, draws))
  proof task.starts_averaging(draws, progress.sum.value(), @scope)
  for at, each in draws {
    invariant @limits == old @limits and store.settings() == (old store).settings()
    invariant if (old self).has_met_no_fault() { @has_met_no_fault() }
    invariant @scope.is_within(old @scope) and task.is_averaging(draws, at, progress, @scope)

    proof task.comes_to_draw(draws, at, progress, @scope)
    if each.weight <= 0 { continue }
    progress.start_draw(each.weight)
    needed = progress.window_for_draw(@limits)
    drawn = position.after_draw(each.draw)
    spec (earlier, below) = (@scope, task.below(drawn, needed))
    found = @explore(edit store, drawn, depth_left, needed)
    proof task.goes_on_averaging(draws, at, progress, below, found, earlier, @scope)
    match take found {
      :inside(next) => progress.finish_draw(next.value, next.tally)
      :outside(miss) => {
        @scope.trust.add(progress.trust_to_stop(miss))
        return :outside(miss)
      }
    }
  }

  spec done = progress
  (value, tally) = progress.finish()
  outlook = Outlook<P.Move> { best_move: none, value, tally }
  proof task.ends_averaging(draws, done, outlook, @scope)
  :inside(outlook)
}

// The claims above are written in terms of these definitions, which are never compiled.

// Whether every position that was examined keeps the rules, and was counted.
pub spec fn Search.has_met_no_fault<P: Position>(self) -> Bool {
  @examined == @visits.size and every visit in @visits { is_sound(visit.0, visit.1, @limits) }
}

// Without a memory, no depth is ever to spare, so the claims are about the one that was asked for.
pub spec fn Search.can_use<P: Position, S: Store<P>>(self, store: S) -> Bool {
  store.settings().limits == @limits and (S.remembers or @scope.spare == -1)
}

// What one call of `explore` is asked.
pub spec data Task<P: Owned> { position: P, depth: Int, limits: Limits, window: Window }

// A depth and limits that a position could be searched with.
pub spec data Terms { depth: Int, limits: Limits } where 0 <= depth <= Int.max_value()

pub spec fn Task.at(self, terms: Terms) -> Task<P> {
  Task { ..self, depth: terms.depth, limits: terms.limits }
}

pub spec fn Task.serves(self, scope: Scope, other: Terms) -> Bool {
  serves(@depth, scope.spare, other.depth) and scope.trust.survives(@limits, other.limits)
}

// Whether a verdict is right on the task's terms, and on all others that it's said to serve.
pub spec fn Task.is_settled_by<P: Position>(self, verdict: Verdict<P.Move>, scope: Scope) -> Bool {
  opaque

  every other: Terms {
    if @serves(scope, other) { @at(other).is_done_by(verdict) }
  }
}

pub spec fn Task.is_done_by<P: Position>(self, verdict: Verdict<P.Move>) -> Bool {
  opaque

  is_sound(@position, @depth, @limits)
    and @is_answered_by(verdict)
    and @is_tallied_by(verdict)
    and verdict.has_right_tally(@limits)
}

// Whether a verdict agrees with a full search, however the positions that break a rule are mended.
pub spec fn Task.is_answered_by<P: Position>(self, verdict: Verdict<P.Move>) -> Bool {
  opaque

  every mending: Mending<P> {
    if mending.limits == @limits {
      verdict.is_right(
        @window,
        full_value(@position, @depth, mending),
        full_move(@position, @depth, mending),
      )
    }
  }
}

pub spec fn Task.is_tallied_by<P: Position>(self, verdict: Verdict<P.Move>) -> Bool {
  if verdict is :inside(outlook) {
    is_tally_of(outlook.tally, @position, @depth, @limits)
  } else {
    true
  }
}

// Whether each score has the probability that best play gives it, however the game is mended.
pub spec fn is_tally_of<P: Position>(
  tally: Tally,
  position: P,
  depth: Int,
  limits: Limits,
) -> Bool {
  opaque

  every mending: Mending<P> {
    every score: Int {
      if mending.limits == limits {
        tally.chance(score).equals(full_chance(position, depth, mending, score))
      }
    }
  }
}

pub spec fn Verdict.is_right(self, window: Window, value: Ratio, move: Move?) -> Bool {
  match self {
    :inside(outlook) => window.contains(value)
      and outlook.value.value().equals(value)
      and identical(outlook.best_move, move)
    :outside(miss) => window.is_missed(value, miss)
  }
}

pub spec fn Verdict.has_right_tally(self, limits: Limits) -> Bool {
  if self is :inside(outlook) {
    outlook.tally.is_within(limits) and outlook.tally.mean().equals(outlook.value.value())
  } else {
    true
  }
}
