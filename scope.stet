// Which other searches a position's verdict would be right for.

import ./depths { Spare }
import ./trust { Trust }

// A verdict holds at each depth that `spare` allows, and under any wider limits that leave those in
// `trust` where they are.
pub data Scope { spare: Spare, trust: Trust = Trust {} }

// A verdict that rests on another holds only where that one does.
pub fn Scope.narrow_to(edit self, other: Scope) {
  @spare = min(@spare, other.spare)
  @trust.add(other.trust)
}

// The claims are written in terms of these definitions, which are never compiled.

pub spec fn Scope.is_within(self, other: Scope) -> Bool {
  @spare <= other.spare and @trust.includes(other.trust)
}

pub spec fn Scope.trusting(self, in_lowest: Bool, in_highest: Bool) -> Scope {
  trust = Trust {
    in_lowest: @trust.in_lowest or in_lowest,
    in_highest: @trust.in_highest or in_highest,
  }

  Scope { ..self, trust }
}
