// Giving a memory wider limits, and keeping what's still true under them.

part of memory

// A widening that was refused, since the limits that it asked for are tighter at one end or both.
pub data TighterLimits { asked: Limits, current: Limits }

TighterLimits is Shown {
  fn text(self) -> Text {
    "the limits of {@asked.lowest} to {@asked.highest} don't cover"
      + " the memory's, of {@current.lowest} to {@current.highest}"
  }
}

// Gives every later search and check these limits, and forgets what may not hold under them.
pub fn Memory.widen(edit self, limits: Limits) fails TighterLimits {
  spec current = old @limits
  claim fails == (limits.lowest > current.lowest or limits.highest < current.highest)
  claim if fails error { error == TighterLimits { asked: limits, current } }
  claim if fails or limits == current { identical(self, old self) }
  claim if succeeds { @limits == limits }
  claim @capacity == old @capacity
  claim terminates

  if not limits.covers(@limits) { fail TighterLimits { asked: limits, current: @limits } }
  if limits == @limits { return }

  // A check skips nothing, so one that passed always stands.
  for at in 0..@entries.size {
    edit entry = @entries.value_at(at)
    carry_over(edit entry.outlook, @limits, limits)
    carry_over(edit entry.bound, @limits, limits)
  }

  @limits = limits
  @remove_empty_entries()
}

// If a limit that a search trusted has moved, what it skipped could now change its answer.
fn carry_over<T: Owned>(edit known: Learned<T>?, limits: Limits, wider: Limits) {
  if known is some(learned) and not learned.trust.survives(limits, wider) { known = none }
}

fn Memory.remove_empty_entries(edit self) {
  if not @entries.any((_, entry) => entry.is_empty()) { return }
  @put_oldest_first()
  @entries.retain((_, entry) => not entry.is_empty())
}

// Undoes the ring that `forget_oldest` makes, which only lasts while the memory is full.
fn Memory.put_oldest_first(edit self) {
  if @oldest == 0 { return }
  var newer = replace(edit @entries, Map()).into_list()
  newest = newer.split_off(newer.size - 1)
  older = newer.split_off(@oldest)
  @entries = Map.of_pairs(older + newer + newest)
  @oldest = 0
}

fn Entry.is_empty(self) -> Bool {
  @outlook is none and @bound is none and @passed_check is none
}
