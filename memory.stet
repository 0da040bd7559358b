// What earlier work has learned about positions, so that it needn't be done again.

import ./depths { Depths, Spare }
import ./explore { Outlook, Verdict }
import ./game { Limits, Position }
import ./window { Bound, Window }

// What a search or a check asks of a memory. It's a trait so that a call without one pays nothing
// for it, and doesn't have to compare positions.
internal trait Store<P: Position> {
  const remembers: Bool

  recall(self, position: P, depth: Size, window: Window) -> Recalled<P.Move> uses nothing

  learn(
    edit self,
    position: P,
    depths: Depths,
    window: Window,
    verdict: Verdict<P.Move>,
  ) uses nothing

  // A search skips positions, so only what an earlier check learned can save a check any work.
  recall_check(self, position: P, depth: Size) -> Spare? uses nothing
  learn_check(edit self, position: P, depths: Depths) uses nothing
}

pub type Recalled<Move: Owned> =
  | enough(Verdict<Move>, Spare)

  // An earlier search of the position was cut short, and what it learned doesn't settle this one.
  | too_little
  | nothing

pub data NoMemory<P: Position> {}

pub NoMemory<P: Position> is Store<P> {
  remembers = false

  fn recall(self, _position: P, _depth: Size, _window: Window) -> Recalled<P.Move> { :nothing }
  fn learn(edit self, _position: P, _depths: Depths, _window: Window, _verdict: Verdict<P.Move>) {}
  fn recall_check(self, _position: P, _depth: Size) -> Spare? { none }
  fn learn_check(edit self, _position: P, _depths: Depths) {}
}

// Remembers positions, within a call and from one call to the next.
pub type Memory<P: Position + Key> {
  // The limits on scores, which every call with this memory uses.
  pub readonly limits: Limits,

  // The most entries that it may hold.
  pub readonly capacity: Int,

  entries: Map<Place<P>, Entry<P.Move>>,

  // Where the oldest entry is, once the memory is full.
  oldest: Int = 0,
}

// A position has an entry for each depth at which a line below it ran out, and one with no depth
// for what serves every greater depth too.
data Place<P: Owned> { position: P, depth: Size? }

data Entry<Move: Owned> {
  outlook: Learned<Outlook<Move>>? = none,
  bound: Learned<Bound>? = none,
  passed_check: Learned<()>? = none,
}

data Learned<Fact: Owned> { fact: Fact, depths: Depths }

// Makes an empty memory, which takes room only as it fills.
pub fn Memory.new(limits: Limits, capacity: Int) -> Memory<P> {
  require capacity >= 0

  Memory { limits, capacity, entries: Map() }
}

// Returns how many entries it holds.
pub fn Memory.size(self) -> Int { @entries.size }

// Forgets everything, and gives back the room that it took.
pub fn Memory.clear(edit self) { self = Memory.new(@limits, @capacity) }

pub Memory<P: Position + Key> is Store<P> {
  remembers = true

  fn recall(self, position: P, depth: Size, window: Window) -> Recalled<P.Move> {
    var place = Place { position, depth: none }, was_cut_short = false
    for filed_under in [none, some(depth)] {
      place.depth = filed_under
      entry = @entries.get(place) else continue
      if entry.outlook is some(outlook) and outlook.depths.spare_at(depth) is some(spare) {
        return :enough(outlook.fact.verdict(window), spare)
      }

      bound = entry.bound else continue
      if bound.depths.spare_at(depth) is some(spare) and bound.fact.is_outside(window) {
        return :enough(:outside(bound.fact.miss), spare)
      }

      was_cut_short = true
    }

    if was_cut_short { :too_little } else { :nothing }
  }

  fn learn(edit self, position: P, depths: Depths, window: Window, verdict: Verdict<P.Move>) {
    edit entry = @entry_for(position, depths) else return
    match verdict {
      :inside(outlook) => keep(edit entry.outlook, outlook, depths)
      :outside(miss) => if window.bound(miss) is some(bound) {
        keep(edit entry.bound, bound, depths)
      }
    }
  }

  fn recall_check(self, position: P, depth: Size) -> Spare? {
    var place = Place { position, depth: none }
    for filed_under in [none, some(depth)] {
      place.depth = filed_under
      entry = @entries.get(place) else continue
      if entry.passed_check is some(passed) and passed.depths.spare_at(depth) is some(spare) {
        return spare
      }
    }

    none
  }

  fn learn_check(edit self, position: P, depths: Depths) {
    edit entry = @entry_for(position, depths) else return
    keep(edit entry.passed_check, (), depths)
  }
}

// Finds an entry, or makes room for a new one. It's none only if the memory may hold nothing.
fn Memory.entry_for(edit self, position: P, depths: Depths) -> edit Entry<P.Move>? {
  if @capacity == 0 { return none }
  place = Place { position, depth: if depths is :only(depth) { depth } else { none } }
  if @entries.size == @capacity and not @entries.has(place) { @forget_oldest() }
  @entries.get_or_insert(place, Entry {})
}

// If a position comes again below itself, what was learned there may already serve more depths.
fn keep<Fact: Owned>(edit known: Learned<Fact>?, take fact: Fact, depths: Depths) {
  if known is some(earlier) and earlier.depths.least() <= depths.least() { return }
  known = Learned { fact, depths }
}

// A removal moves the newest entry into the gap. So all but the last of the entries form a ring, in
// order of age.
fn Memory.forget_oldest(edit self) {
  @entries.swap_remove(@entries.key_at(@oldest))
  @oldest = if @oldest + 1 < @entries.size { @oldest + 1 } else { 0 }
}
