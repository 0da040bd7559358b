// Giving a memory wider limits, and keeping what's still true under them.

part of memory

// A widening that was refused, since the limits that it asked for are tighter at one end or both.
pub data TighterLimits { asked: Limits, current: Limits }

TighterLimits is Shown {
  fn text(self) -> Text {
    "the limits of {@asked.lowest} to {@asked.highest} don't cover"
      + " the memory's, of {@current.lowest} to {@current.highest}"
  }
}

// Gives every later search and check these limits, and forgets what may not hold under them.
pub fn Memory.widen(edit self, limits: Limits) fails TighterLimits {
  spec current = old @limits
  claim fails == (limits.lowest > current.lowest or limits.highest < current.highest)
  claim if fails error { error == TighterLimits { asked: limits, current } }
  claim if fails or limits == current { identical(self, old self) }
  claim if succeeds { @limits == limits }
  claim @capacity == old @capacity
  claim terminates

  if not limits.covers(@limits) { fail TighterLimits { asked: limits, current: @limits } }
  if limits == @limits { return }

  @copy_to_checked_depths(limits)
  for at in 0..@entries.size {
    invariant @entries.size == old @entries.size
    invariant every i in 0..@entries.size {
      is_true_of(
        @entries.value_at(i),
        @entries.key_at(i).position,
        if i < at { limits } else { @limits },
      )
    }

    spec (position, before) = (@entries.key_at(at).position, @entries.value_at(at))
    edit entry = @entries.value_at(at)

    // A check skips nothing, so one that passed always stands.
    carry_over(edit entry.outlook, entry.passed_check, @limits, limits)
    carry_over(edit entry.bound, entry.passed_check, @limits, limits)
    proof entry_is_carried_over(before, entry, position, @limits, limits)
  }

  @limits = limits
  @remove_empty_entries()
}

// If a limit that a search trusted has moved, what it skipped could now change its answer. But
// where a check has passed, all that it skipped is known to be within the limits that it trusted.
fn carry_over<T: Owned>(
  edit known: Learned<T>?,
  passed_check: Learned<()>?,
  limits: Limits,
  wider: Limits,
) {
  claim is_carried_over(old known, known, passed_check, limits, wider)

  edit learned = known else return
  if learned.trust.survives(limits, wider) { return }
  if passed_check is some(passed) and learned.depths.shared_with(passed.depths) is some(depths) {
    learned.depths = depths
    learned.trust = Trust {}
  } else {
    known = none
  }
}

// A search may have skipped every line on which a check ran out of depth, and then the two are in
// different entries. This copies what the widening would lose to the check's entry.
fn Memory.copy_to_checked_depths(edit self, wider: Limits) {
  claim @entries.size == old @entries.size

  for at in 0..@entries.size {
    invariant @entries.size == old @entries.size
    invariant every place, entry in @entries { is_true_of(entry, place.position, @limits) }

    place = @entries.key_at(at)
    depth = place.depth else continue
    if @entries.value_at(at).passed_check is none { continue }
    general = @entries.get(Place { ..place, depth: none }) else continue
    outlook = at_risk(general.outlook, depth, @limits, wider)
    bound = at_risk(general.bound, depth, @limits, wider)
    edit entry = @entries.value_at(at)
    if take outlook is some(learned) { keep(edit entry.outlook, learned) }
    if take bound is some(learned) { keep(edit entry.bound, learned) }
  }
}

// Returns a copy for just this depth, if the fact serves it and trusted a limit that's moving.
fn at_risk<T: Owned + Copy>(
  known: Learned<T>?,
  depth: Size,
  limits: Limits,
  wider: Limits,
) -> Learned<T>? {
  learned = try known
  if learned.trust.survives(limits, wider) { return none }
  depths = try learned.depths.shared_with(:only(depth))
  Learned { ..learned, depths }
}

fn Entry.is_empty(self) -> Bool {
  @outlook is none and @bound is none and @passed_check is none
}
