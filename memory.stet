// What earlier work has learned about positions, so that it needn't be done again.

part ages, widening, proofs/facts, proofs/wider_limits

import ./checking { Pass, passes_check }
import ./depths { Depths, Spare, serves }
import ./explore { Finding, Outlook, Task, Terms, Verdict }
import ./full_search { Mending, full_chance, full_move, full_value, keeps_rules }
import ./game { Limits, Position }
import ./proofs/mending as unmended
import ./scope { Scope }
import ./trust { Trust }
import ./window { Bound, Window, unbounded }

// What a search or a check asks of a memory. It's a trait so that a call without one pays nothing
// for it, and doesn't have to compare positions.
internal trait Store<P: Position> {
  const remembers: Bool

  spec settings(self) -> Settings

  score_limits(self) -> Limits uses nothing
    claim terminates
    claim result == @settings().limits

  recall(self, position: P, depth: Size, window: Window) -> Recalled<P.Move> uses nothing
    claim terminates
    claim if result is :enough(verdict, scope) {
      scope.spare <= depth
        and Task { position, depth, limits: @settings().limits, window }.is_settled_by(
          verdict, scope,
        )
    }

  // Returns the depth that was to spare, if the position has passed a check that serves this depth.
  recall_check(self, position: P, depth: Size) -> Spare? uses nothing
    claim terminates
    claim if result is some(spare) {
      spare <= depth and passes_check(position, depth, spare, @settings().limits)
    }

  learn(edit self, finding: Finding<P>) uses nothing
    proved require finding.limits == @settings().limits
    claim terminates
    claim @settings() == (old self).settings()

  // A search skips positions, so nothing that it learns can stand in for a check.
  learn_check(edit self, pass: Pass<P>) uses nothing
    proved require pass.limits == @settings().limits
    claim terminates
    claim @settings() == (old self).settings()
}

pub type Recalled<Move: Owned> =
  | enough(Verdict<Move>, Scope)

  // An earlier search of the position was cut short, and what it learned doesn't settle this one.
  | too_little
  | nothing

pub data NoMemory<P: Position> { limits: Limits }

pub NoMemory<P: Position> is Store<P> {
  remembers = false

  fn score_limits(self) -> Limits { @limits }
  spec fn settings(self) -> Settings { Settings { limits: @limits, capacity: 0 } }
  fn recall(self, _position: P, _depth: Size, _window: Window) -> Recalled<P.Move> { :nothing }
  fn recall_check(self, _position: P, _depth: Size) -> Spare? { none }
  fn learn(edit self, _finding: Finding<P>) {}
  fn learn_check(edit self, _pass: Pass<P>) {}
}

// Remembers positions, within a call and from one call to the next.
pub type Memory<P: Position + Key> {
  // The limits on scores, which every call with this memory uses.
  pub readonly limits: Limits,

  // The most entries that it may hold.
  pub readonly capacity: Int,

  entries: Map<Place<P>, Entry<P.Move>>,

  // Where the oldest entry is. ages.stet says how the rest are ordered.
  oldest: Int = 0,
}
  claim @entries.size <= @capacity

  // The ring of ages has every entry but the last, so `oldest` is never the last one's index. It's
  // 0 while there's no ring, even in a memory that's too small ever to have one.
  claim @oldest == 0 or 0 < @oldest < @capacity - 1

  // Nothing false is remembered.
  claim every place, entry in @entries { is_true_of(entry, place.position, @limits) }

// A position has an entry for each depth at which a line below it ran out, and one with no depth
// for what serves every greater depth too.
data Place<P: Owned> { position: P, depth: Size? }

data Entry<Move: Owned> {
  outlook: Learned<Outlook<Move>>? = none,
  bound: Learned<Bound>? = none,
  passed_check: Learned<()>? = none,
}

data Learned<T: Owned> { fact: T, depths: Depths, trust: Trust }

// Makes an empty memory, which takes room only as it fills.
pub fn Memory.new(limits: Limits, capacity: Int) -> Memory<P> {
  require capacity >= 0
  claim result.limits == limits and result.capacity == capacity and result.size() == 0

  Memory { limits, capacity, entries: Map() }
}

// Returns how many entries it holds.
pub fn Memory.size(self) -> Int {
  claim result <= @capacity

  @entries.size
}

// Forgets everything, and gives back the room that it took.
pub fn Memory.clear(edit self) {
  claim @limits == old @limits and @capacity == old @capacity and @size() == 0

  @entries = Map()
  @oldest = 0
}

pub Memory<P: Position + Key> is Store<P> {
  remembers = true

  fn score_limits(self) -> Limits { @limits }
  spec fn settings(self) -> Settings { Settings { limits: @limits, capacity: @capacity } }

  fn recall(self, position: P, depth: Size, window: Window) -> Recalled<P.Move> {
    spec task = Task { position, depth, limits: @limits, window }
    var was_cut_short = false
    recalled: Recalled<P.Move>? = @ask_entries(position, depth, entry => {
      if entry.outlook is some(outlook) and outlook.scope_at(depth) is some(scope) {
        proof outlook_is_recalled(task, outlook.fact, outlook.depths, scope)
        return :enough(outlook.fact.verdict(window), scope)
      }

      bound = try entry.bound
      was_cut_short = true
      scope = try bound.scope_at(depth)
      if not bound.fact.is_outside(window) { return none }
      proof bound_is_recalled(task, bound.fact, bound.depths, scope)
      :enough(:outside(bound.fact.miss), scope)
    })

    recalled else if was_cut_short { :too_little } else { :nothing }
  }

  fn recall_check(self, position: P, depth: Size) -> Spare? {
    @ask_entries(position, depth, entry => (try entry.passed_check).depths.spare_at(depth))
  }

  fn learn(edit self, finding: Finding<P>) {
    spec task = Task<P> {
      position: finding.position,
      depth: finding.depth,
      limits: @limits,
      window: finding.window,
    }

    scope = finding.scope
    depths = Depths(finding.depth, scope.spare)
    place = @make_room(finding.position, depths) else return
    edit entry = @entries.get_or_insert(place, Entry {})
    match finding.verdict {
      :inside(outlook) => {
        proof outlook_is_learned(task, outlook, scope, depths)
        keep(edit entry.outlook, Learned { fact: outlook, depths, trust: scope.trust })
      }
      :outside(miss) => {
        proof task.own_terms_are_served(:outside(miss), scope)
        proof task.miss_has_bound(miss)
        bound = finding.window.bound(miss) else never
        proof bound_is_learned(task, bound, scope, depths)
        keep(edit entry.bound, Learned { fact: bound, depths, trust: scope.trust })
      }
    }
  }

  fn learn_check(edit self, pass: Pass<P>) {
    depths = Depths(pass.depth, pass.spare)
    place = @make_room(pass.position, depths) else return
    proof check_is_learned(pass.position, pass.depth, pass.spare, @limits, depths)
    edit entry = @entries.get_or_insert(place, Entry {})
    keep(edit entry.passed_check, Learned { fact: (), depths, trust: Trust {} })
  }
}

// Asks each of the two entries that could serve this depth in turn, and returns the first answer.
inline fn Memory.ask_entries<P: Position + Key, R: Owned>(
  self,
  position: P,
  depth: Size,
  ask: fn(Entry<P.Move>) -> R?,
) -> R? {
  var place = Place { position, depth: none }
  for filed_under in [none, some(depth)] {
    place.depth = filed_under
    entry = @entries.get(place) else continue
    if take ask(entry) is some(answer) { return answer }
  }

  none
}

// Returns the place for what's been learned, or none if the memory may hold nothing.
fn Memory.make_room(edit self, position: P, depths: Depths) -> Place<P>? {
  if @capacity == 0 { return none }
  place = Place { position, depth: if depths is :only(depth) { depth } else { none } }
  if @entries.size == @capacity and not @entries.has(place) { @forget_oldest() }
  place
}

// This is none if the fact doesn't serve that depth. Without `inline`, each recall is slower.
inline fn Learned.scope_at(self, depth: Size) -> Scope? {
  Scope { spare: try @depths.spare_at(depth), trust: @trust }
}

// If a position comes again below itself, what was learned there may already serve more depths.
fn keep<T: Owned>(edit known: Learned<T>?, take learned: Learned<T>) {
  if known is some(earlier) and earlier.depths.least() <= learned.depths.least() { return }
  known = learned
}

// The claims above are written in terms of these definitions, which are never compiled.

// What no search or check may change.
pub spec data Settings { limits: Limits, capacity: Int }

spec fn is_true_of<P: Position>(entry: Entry<P.Move>, position: P, limits: Limits) -> Bool {
  (if entry.outlook is some(known) {
    holds(:outlook(known.fact), position, known.depths, known.trust, limits)
  })
    and (if entry.bound is some(known) {
      holds(:bound(known.fact), position, known.depths, known.trust, limits)
    })
    and (if entry.passed_check is some(known) { has_passed(position, known.depths, limits) })
}

// It follows for wider limits too, but only a program that widens a memory should have to show
// that.
spec fn has_passed<P: Position>(position: P, depths: Depths, limits: Limits) -> Bool {
  opaque

  every depth: Int {
    if depths.has(depth) { keeps_rules(position, depth, limits) }
  }
}

spec type Fact<Move: Owned> = outlook(Outlook<Move>) | bound(Bound)

// Whether a fact is true of a position at each of these depths, under these limits and under all
// wider ones that leave what it trusted in place.
spec fn holds<P: Position>(
  fact: Fact<P.Move>,
  position: P,
  depths: Depths,
  trust: Trust,
  limits: Limits,
) -> Bool {
  opaque

  every terms: Terms {
    if depths.has(terms.depth) and trust.survives(limits, terms.limits) {
      is_true(fact, position, terms)
    }
  }
}

spec fn is_true<P: Position>(fact: Fact<P.Move>, position: P, terms: Terms) -> Bool {
  Terms { depth, limits } = terms
  match fact {
    :outlook(outlook) =>
      Task { position, depth, limits, window: unbounded() }.is_done_by(:inside(outlook))
    :bound(bound) =>
      Task { position, depth, limits, window: bound.window() }.is_done_by(:outside(bound.miss))
  }
}
