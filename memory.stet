// What earlier work has learned about positions, so that it needn't be done again.

import ./explore { Outlook, Verdict }
import ./game { Limits, Position }
import ./window { Bound, Window }

// What a search asks of a memory. It's a trait so that a search without one pays nothing for it,
// and doesn't have to compare positions.
internal trait Store<P: Position> {
  const remembers: Bool

  recall(self, position: P, depth: Size, window: Window) -> Recalled<P.Move> uses nothing
  learn(edit self, position: P, depth: Size, window: Window, verdict: Verdict<P.Move>) uses nothing
}

pub type Recalled<Move: Owned> =
  | enough(Verdict<Move>)

  // An earlier search of the position was cut short, and what it learned doesn't settle this one.
  | too_little
  | nothing

pub data NoMemory<P: Position> {}

pub NoMemory<P: Position> is Store<P> {
  remembers = false

  fn recall(self, _position: P, _depth: Size, _window: Window) -> Recalled<P.Move> { :nothing }
  fn learn(edit self, _position: P, _depth: Size, _window: Window, _verdict: Verdict<P.Move>) {}
}

// Remembers positions, within a call and from one call to the next.
pub type Memory<P: Position + Key> {
  // The limits on scores, which every call with this memory uses.
  pub readonly limits: Limits,

  // The most entries that it may hold.
  pub readonly capacity: Int,

  entries: Map<Place<P>, Entry<P.Move>>,

  // Where the oldest entry is, once the memory is full.
  oldest: Int = 0,
}

data Place<P: Owned> { position: P, depth: Size }

data Entry<Move: Owned> { outlook: Outlook<Move>? = none, bound: Bound? = none }

// Makes an empty memory, which takes room only as it fills.
pub fn Memory.new(limits: Limits, capacity: Int) -> Memory<P> {
  require capacity >= 0

  Memory { limits, capacity, entries: Map() }
}

// Returns how many entries it holds.
pub fn Memory.size(self) -> Int { @entries.size }

// Forgets everything, and gives back the room that it took.
pub fn Memory.clear(edit self) { self = Memory.new(@limits, @capacity) }

pub Memory<P: Position + Key> is Store<P> {
  remembers = true

  fn recall(self, position: P, depth: Size, window: Window) -> Recalled<P.Move> {
    entry = @entries.get(Place { position, depth }) else return :nothing
    if entry.outlook is some(outlook) { return :enough(outlook.verdict(window)) }
    bound = entry.bound else return :nothing
    if bound.is_outside(window) { :enough(:outside(bound.miss)) } else { :too_little }
  }

  fn learn(edit self, position: P, depth: Size, window: Window, verdict: Verdict<P.Move>) {
    if @capacity == 0 { return }
    place = Place { position, depth }
    if @entries.size == @capacity and not @entries.has(place) { @forget_oldest() }
    edit entry = @entries.get_or_insert(place, Entry {})
    match verdict {
      :inside(outlook) => entry.outlook = outlook
      :outside(miss) => entry.bound = window.bound(miss)
    }
  }
}

// A removal moves the newest entry into the gap. So all but the last of the entries form a ring, in
// order of age.
fn Memory.forget_oldest(edit self) {
  @entries.swap_remove(@entries.key_at(@oldest))
  @oldest = if @oldest + 1 < @entries.size { @oldest + 1 } else { 0 }
}
