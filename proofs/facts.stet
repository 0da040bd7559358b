// Why what a search finds may be remembered, and may then answer a search with another window.

part of memory

proof fn outlook_is_learned<P: Position>(
  task: Task<P>,
  outlook: Outlook<P.Move>,
  spare: Int,
  depths: Depths,
) {
  require task.is_settled_by(:inside(outlook), spare)
  require every other: Int { depths.has(other) == serves(task.depth, spare, other) }
  claim holds(:outlook(outlook), task.position, depths, task.limits)

  prove every other: Int {
    if depths.has(other) {
      Task { ..task, depth: other, window: unbounded() }.is_done_by(:inside(outlook))
    }
  }
}

proof fn bound_is_learned<P: Position>(task: Task<P>, bound: Bound, spare: Int, depths: Depths) {
  require task.is_settled_by(:outside(bound.miss), spare), task.window.bound(bound.miss) == bound
  require every other: Int { depths.has(other) == serves(task.depth, spare, other) }
  claim holds(:bound(bound), task.position, depths, task.limits)
}

proof fn check_is_learned<P: Position>(
  position: P,
  depth: Int,
  spare: Int,
  limits: Limits,
  depths: Depths,
) {
  require passes_check(position, depth, spare, limits)
  require every other: Int { depths.has(other) == serves(depth, spare, other) }
  claim holds(:passed_check, position, depths, limits)
}

proof fn outlook_is_recalled<P: Position>(
  task: Task<P>,
  outlook: Outlook<P.Move>,
  depths: Depths,
  spare: Int,
) {
  require holds(:outlook(outlook), task.position, depths, task.limits)
  require every other: Int { depths.has(other) == serves(task.depth, spare, other) }
  claim task.is_settled_by(outlook.verdict(task.window), spare)

  prove every other: Int {
    if serves(task.depth, spare, other) { task.at(other).is_done_by(outlook.verdict(task.window)) }
  } by {
    if depths.has(other) {
      Task { ..task, depth: other, window: unbounded() }.outlook_fits_any_window(
        outlook, task.window,
      )
    }
  }
}

proof fn bound_is_recalled<P: Position>(task: Task<P>, bound: Bound, depths: Depths, spare: Int) {
  require holds(:bound(bound), task.position, depths, task.limits), bound.is_outside(task.window)
  require every other: Int { depths.has(other) == serves(task.depth, spare, other) }
  claim task.is_settled_by(:outside(bound.miss), spare)

  prove every other: Int {
    if serves(task.depth, spare, other) { task.at(other).is_done_by(:outside(bound.miss)) }
  } by {
    if depths.has(other) {
      prove Task { ..task, depth: other, window: bound.window() }.is_done_by(:outside(bound.miss))
    }
  }
}
