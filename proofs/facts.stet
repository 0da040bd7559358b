// Why what a search finds may be remembered, and may then answer a search with another window.

part of memory

proof fn outlook_is_learned<P: Position>(
  task: Task<P>,
  outlook: Outlook<P.Move>,
  scope: Scope,
  depths: Depths,
) {
  require task.is_settled_by(:inside(outlook), scope)
  require every other: Int { depths.has(other) == serves(task.depth, scope.spare, other) }
  claim holds(:outlook(outlook), task.position, depths, scope.trust, task.limits)

  prove every other: Terms {
    if task.serves(scope, other) {
      Task { ..task.at(other), window: unbounded() }.is_done_by(:inside(outlook))
    }
  }
}

proof fn bound_is_learned<P: Position>(task: Task<P>, bound: Bound, scope: Scope, depths: Depths) {
  require task.is_settled_by(:outside(bound.miss), scope), task.window.bound(bound.miss) == bound
  require every other: Int { depths.has(other) == serves(task.depth, scope.spare, other) }
  claim holds(:bound(bound), task.position, depths, scope.trust, task.limits)
}

proof fn check_is_learned<P: Position>(
  position: P,
  depth: Int,
  spare: Int,
  limits: Limits,
  depths: Depths,
) {
  require passes_check(position, depth, spare, limits)
  require every other: Int { depths.has(other) == serves(depth, spare, other) }
  claim has_passed(position, depths, limits)
}

proof fn outlook_is_recalled<P: Position>(
  task: Task<P>,
  outlook: Outlook<P.Move>,
  depths: Depths,
  scope: Scope,
) {
  require holds(:outlook(outlook), task.position, depths, scope.trust, task.limits)
  require every other: Int { depths.has(other) == serves(task.depth, scope.spare, other) }
  claim task.is_settled_by(outlook.verdict(task.window), scope)

  prove every other: Terms {
    if task.serves(scope, other) { task.at(other).is_done_by(outlook.verdict(task.window)) }
  } by {
    if task.serves(scope, other) {
      Task { ..task.at(other), window: unbounded() }.outlook_fits_any_window(outlook, task.window)
    }
  }
}

proof fn bound_is_recalled<P: Position>(task: Task<P>, bound: Bound, depths: Depths, scope: Scope) {
  require holds(:bound(bound), task.position, depths, scope.trust, task.limits),
    bound.is_outside(task.window)
  require every other: Int { depths.has(other) == serves(task.depth, scope.spare, other) }
  claim task.is_settled_by(:outside(bound.miss), scope)

  prove every other: Terms {
    if task.serves(scope, other) { task.at(other).is_done_by(:outside(bound.miss)) }
  } by {
    if task.serves(scope, other) {
      prove Task { ..task.at(other), window: bound.window() }.is_done_by(:outside(bound.miss))
    }
  }
}
