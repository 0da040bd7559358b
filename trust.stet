// Which of the limits on scores something that was learned depends on.

import ./game { Limits }

// A search trusts a limit when it skips moves or draws because no score can be beyond it.
pub data Trust { in_lowest: Bool = false, in_highest: Bool = false }

pub fn Trust.add(edit self, other: Trust) {
  @in_lowest = @in_lowest or other.in_lowest
  @in_highest = @in_highest or other.in_highest
}

// Whether what was learned under `limits` with this trust holds under `wider` too.
pub fn Trust.survives(self, limits: Limits, wider: Limits) -> Bool {
  wider.covers(limits)
    and (not @in_lowest or wider.lowest == limits.lowest)
    and (not @in_highest or wider.highest == limits.highest)
}

// The claims are written in terms of this definition, which is never compiled.

pub spec fn Trust.includes(self, other: Trust) -> Bool {
  (@in_lowest or not other.in_lowest) and (@in_highest or not other.in_highest)
}
