// Why what a widening keeps is still true under the wider limits.

part of memory

// This is about every position at once, for the reason that's given in mending.stet.
proof fn rules_are_still_kept<P: Position>(depth: Int, limits: Limits, wider: Limits) {
  require wider.covers(limits)
  decreases max(depth, 0)
  claim every position: P {
    if keeps_rules(position, depth, limits) { keeps_rules(position, depth, wider) }
  }

  if depth > 0 { rules_are_still_kept<P>(depth - 1, limits, wider) }
}

// A game that keeps the rules has nothing to mend, so the limits make no difference to its answer.
proof fn verdict_needs_no_trust<P: Position>(
  task: Task<P>,
  verdict: Verdict<P.Move>,
  wider: Limits,
) {
  require task.is_done_by(verdict), wider.covers(task.limits)
  require keeps_rules(task.position, task.depth, task.limits)
  claim Task { ..task, limits: wider }.is_done_by(verdict)

  // Both mendings give what the game as it's written does, so they agree with each other.
  (position, depth) = (task.position, task.depth)
  tight = Mending<P> { limits: task.limits, scores: [] }
  rules_are_still_kept<P>(depth, task.limits, wider)
  unmended.changes_nothing(position, depth, tight)
  prove every mending: Mending<P> {
    if mending.limits == wider {
      full_value(position, depth, mending) == full_value(position, depth, tight)
        and identical(full_move(position, depth, mending), full_move(position, depth, tight))
    }
  }

  prove every mending: Mending<P> {
    every score: Int {
      if mending.limits == wider {
        full_chance(position, depth, mending, score) == full_chance(position, depth, tight, score)
      }
    }
  } by {
    unmended.chance_is_unchanged(position, depth, tight, score)
  }
}

// Whether what's known after a widening is nothing, or follows from what was known before it.
spec fn is_carried_over<T: Owned>(
  before: Learned<T>?,
  after: Learned<T>?,
  passed_check: Learned<()>?,
  limits: Limits,
  wider: Limits,
) -> Bool {
  kept = after else return true
  earlier = before else return false
  if earlier.trust.survives(limits, wider) { return identical(kept, earlier) }
  passed = passed_check else return false
  identical(kept.fact, earlier.fact) and every depth: Int {
    if kept.depths.has(depth) { earlier.depths.has(depth) and passed.depths.has(depth) }
  }
}

proof fn entry_is_carried_over<P: Position>(
  before: Entry<P.Move>,
  after: Entry<P.Move>,
  position: P,
  limits: Limits,
  wider: Limits,
) {
  require is_true_of(before, position, limits), wider.covers(limits)
  require identical(after.passed_check, before.passed_check)
  require is_carried_over(before.outlook, after.outlook, before.passed_check, limits, wider)
  require is_carried_over(before.bound, after.bound, before.passed_check, limits, wider)
  claim is_true_of(after, position, wider)

  if before.passed_check is some(passed) {
    prove every depth: Int {
      if passed.depths.has(depth) { keeps_rules(position, depth, wider) }
    } by {
      if passed.depths.has(depth) { rules_are_still_kept<P>(depth, limits, wider) }
    }
  }

  if before.outlook is some(earlier) and after.outlook is some(kept) {
    fact_is_carried_over(
      :outlook(kept.fact),
      position,
      earlier,
      kept,
      before.passed_check,
      limits,
      wider,
    )
  }

  if before.bound is some(earlier) and after.bound is some(kept) {
    fact_is_carried_over(
      :bound(kept.fact),
      position,
      earlier,
      kept,
      before.passed_check,
      limits,
      wider,
    )
  }
}

proof fn fact_is_carried_over<P: Position, T: Owned>(
  fact: Fact<P.Move>,
  position: P,
  earlier: Learned<T>,
  kept: Learned<T>,
  passed_check: Learned<()>?,
  limits: Limits,
  wider: Limits,
) {
  require holds(fact, position, earlier.depths, earlier.trust, limits), wider.covers(limits)
  require if passed_check is some(passed) { has_passed(position, passed.depths, limits) }

  require is_carried_over(earlier, kept, passed_check, limits, wider)
  claim holds(fact, position, kept.depths, kept.trust, wider)

  prove every terms: Terms {
    if kept.depths.has(terms.depth) and kept.trust.survives(wider, terms.limits) {
      is_true(fact, position, terms)
    }
  } by {
    if kept.depths.has(terms.depth)
        and terms.limits.covers(wider)
        and not earlier.trust.survives(limits, wider) {
      depth = terms.depth
      match fact {
        :outlook(outlook) => verdict_needs_no_trust(
          Task { position, depth, limits, window: unbounded() },
          :inside(outlook),
          terms.limits,
        )
        :bound(bound) => verdict_needs_no_trust(
          Task { position, depth, limits, window: bound.window() },
          :outside(bound.miss),
          terms.limits,
        )
      }
    }
  }
}
