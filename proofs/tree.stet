// Lemmas that carry a fact about one link along a whole line of ancestors.

part of tree

// What the tree claims of a child and its parent holds for a scope and any of its ancestors.
pub proof fn descendants_are_within<Reason: Owned + Copy>(tree: Tree<Reason>, top: ScopeId) {
  claim every id, _ in tree.registry.scopes {
    if tree.family.is_under(id, top) { tree.registry.is_within(id, top) }
  } by {
    is_within_ancestor(tree, id, top)
  }
}

proof fn is_within_ancestor<Reason: Owned + Copy>(tree: Tree<Reason>, id: ScopeId, top: ScopeId) {
  decreases max(id.number - top.number, 0)
  claim if tree.registry.scopes.has(id) and tree.family.is_under(id, top) {
    tree.registry.is_within(id, top)
  }

  if id.number > top.number and tree.family.parents.get(id) is some(parent) {
    is_within_ancestor(tree, parent, top)
  }
}

// If a new child keeps the tree's rules and nothing else has changed, then every scope keeps them.
proof fn new_child_keeps_the_rules<Reason: Owned + Copy>(
  before: Tree<Reason>,
  registry: Registry<Reason>,
  family: Family,
  id: ScopeId,
  parent_id: ScopeId,
) {
  require not before.registry.scopes.has(id) and registry.keeps_others(before.registry, id)
  require family.parents.get(id) == parent_id and identical(family.orphans, before.family.orphans)
  require identical(family.orphan_deadlines, before.family.orphan_deadlines)
  require every other: ScopeId {
    other == id or family.parents.get(other) == before.family.parents.get(other)
  }

  require parent_id.number < id.number and registry.is_within(id, parent_id)
  require registry.scopes[id].state is not :overrun(_)
    and registry.scopes[id].opened_in == parent_id
  require if registry.is_running(id) {
    registry.scopes[id].grace_end
      == min(registry.scopes[id].full_grace_end(), registry.scopes[parent_id].grace_end)
  }

  claim every child, parent in family.parents {
    parent.number < child.number and registry.is_within(child, parent)
  }

  claim every other, scope in registry.scopes {
    if scope.state is :running and not family.parents.has(other) {
      scope.grace_end == scope.full_grace_end()
    }
  }

  claim every child, parent in family.parents {
    if registry.is_running(child) {
      registry.scopes[child].grace_end
        == min(registry.scopes[child].full_grace_end(), registry.scopes[parent].grace_end)
    }
  }

  claim every _, scope in registry.scopes {
    if scope.state is :overrun(_) { scope.grace_end <= before.now }
  }

  claim every other, orphan in family.orphans.by_id {
    registry.is_over_by(other, orphan.latest_end)
  }

  claim tracks_orphan_deadlines(family, registry) and runs_where_opened(registry, family)

  // The other links don't involve the new scope. Saying so makes the proof much quicker.
  prove every child, parent in family.parents {
    child == id
      or (before.family.parents.get(child) == parent
        and before.registry.is_within(child, parent)
        and identical(registry.scopes[child], before.registry.scopes[child])
        and identical(registry.scopes[parent], before.registry.scopes[parent]))
  }
}

// Whatever is under a child is in that child's branch of its parent.
proof fn is_in_branch(family: Family, id: ScopeId, child: ScopeId, parent: ScopeId) {
  require family.parents.get(child) == parent and parent.number < child.number
  decreases max(id.number - child.number, 0)
  claim if family.is_under(id, child) { id != parent and family.branch_of(id, parent) == child }

  if id.number > child.number
      and family.parents.get(id) is some(above)
      and above.number < id.number {
    is_in_branch(family, above, child, parent)
  }
}

// If none of a scope's children is running, then none of their descendants is.
proof fn stops_with_children<Reason: Owned + Copy>(tree: Tree<Reason>, id: ScopeId, top: ScopeId) {
  require every child, parent in tree.family.parents {
    parent != top or not tree.registry.is_running(child)
  }

  claim if tree.is_left_by(id, top) { not tree.registry.is_running(id) }

  if tree.family.branch_of(id, top) is some(child) { is_within_ancestor(tree, id, child) }
}

// If no scope's own cancellation cuts its grace period to before some time, then nothing above it
// does, and no deadline moves to before then either.
proof fn time_lasts_until<Reason: Owned + Copy>(
  tree: Tree<Reason>,
  before: Registry<Reason>,
  time: MonotonicTime,
) {
  require tree.gives_grace_due(before) and tree.gives_deadlines_due(before)
  require tree.registry.has_scopes_of(before)
  require every child, parent in tree.family.parents { before.is_within(child, parent) }
  require every id, scope in tree.registry.scopes {
    if scope.deadline >= min(before.scopes[id].deadline, time) {
      scope.full_grace_end() >= min(before.scopes[id].grace_end, time)
    }
  }

  claim every id, scope in tree.registry.scopes {
    scope.grace_end >= min(before.scopes[id].grace_end, time)
      and scope.deadline >= min(before.scopes[id].deadline, time)
  } by {
    one_scope_lasts_until(tree, before, time, id)
  }
}

proof fn one_scope_lasts_until<Reason: Owned + Copy>(
  tree: Tree<Reason>,
  before: Registry<Reason>,
  time: MonotonicTime,
  id: ScopeId,
) {
  require tree.gives_grace_due(before) and tree.gives_deadlines_due(before)
  require tree.registry.scopes.has(id) and tree.registry.has_scopes_of(before)
  require every child, parent in tree.family.parents { before.is_within(child, parent) }
  require every other, scope in tree.registry.scopes {
    if scope.deadline >= min(before.scopes[other].deadline, time) {
      scope.full_grace_end() >= min(before.scopes[other].grace_end, time)
    }
  }

  decreases id.number - Int.min_value()
  claim tree.registry.scopes[id].deadline >= min(before.scopes[id].deadline, time)
  claim tree.registry.scopes[id].grace_end >= min(before.scopes[id].grace_end, time)

  if tree.family.parents.get(id) is some(parent) {
    one_scope_lasts_until(tree, before, time, parent)
  }
}

// What a cancellation claims of its reports holds for two steps together, if it holds for each.
proof fn reports_add_up<Reason: Owned + Copy>(
  first: Registry<Reason>,
  second: Registry<Reason>,
  third: Registry<Reason>,
  cancellation: Cancellation<Reason>,
) {
  require second.has_scopes_of(first) and third.has_scopes_of(second)
  require second.follows(first) and third.follows(second)
  require second.only_cancelled_with(cancellation, first)
  require third.only_cancelled_with(cancellation, second)
  require second.reports_ends_since(first) and third.reports_ends_since(second)
  claim third.has_scopes_of(first) and third.follows(first)
  claim third.only_cancelled_with(cancellation, first)
  claim third.reports_ends_since(first)

  // An earlier event still stands. Saying so makes the proof much quicker.
  prove every id, _ in third.scopes {
    if not second.is_running(id) {
      second.first_reported_end(id) is some(end) and third.first_reported_end(id) == end
    }
  }
}

// If neither of two steps takes time away needlessly, then nor do both together.
proof fn cuts_add_up<Reason: Owned + Copy>(
  first: Registry<Reason>,
  second: Registry<Reason>,
  third: Registry<Reason>,
  family: Family,
) {
  require second.has_scopes_of(first) and third.has_scopes_of(second)
  require every id, scope in third.scopes {
    second.is_running(id) or identical(scope.state, second.scopes[id].state)
  }

  require cuts_no_grace_needlessly(second, family, first)
  require cuts_no_grace_needlessly(third, family, second)
  require moves_no_deadline_needlessly(second, family, first)
  require moves_no_deadline_needlessly(third, family, second)
  claim cuts_no_grace_needlessly(third, family, first)
  claim moves_no_deadline_needlessly(third, family, first)

  prove every id, scope in third.scopes {
    scope.full_grace_end() <= second.scopes[id].full_grace_end()
  }
}

// Orphans that were tracked for their next guardian are tracked once they've passed to it.
proof fn orphans_stay_tracked<Reason: Owned + Copy>(
  before: Family,
  family: Family,
  registry: Registry<Reason>,
  id: ScopeId,
  guardian_depth: Int,
) {
  require every child, parent in before.parents {
    registry.scopes.has(child)
      and registry.scopes.has(parent)
      and tracks_deadline(
        before,
        child,
        registry.scopes[child],
        if parent == id { guardian_depth } else { registry.scopes[parent].cleanup_depth },
      )
  }

  require if before.parents.get(id) is some(guardian) {
    registry.scopes.get(guardian)?.cleanup_depth == guardian_depth
  }

  require every child, parent in family.parents {
    before.parent_without(child, id) == parent
      and family.orphan_deadlines.latest_end_of(child)
        == before.orphan_deadlines.latest_end_of(child)
  }

  require every child, orphan in family.orphans.by_id {
    before.orphans.latest_end_of(child) == orphan.latest_end
  }

  claim tracks_orphan_deadlines(family, registry)
}

// A timeout is a scope's first report, so nothing that happens later changes it.
pub proof fn timeouts_stay_reported<Reason: Owned + Copy>(
  tree: Tree<Reason>,
  before: Registry<Reason>,
  after: Registry<Reason>,
) {
  require after.keeps_reports_of(before)
  claim every id, _ in tree.registry.scopes {
    if tree.is_timeout_reported(id, before) { tree.is_timeout_reported(id, after) }
  }
}

// If each of two steps reports the scopes that it stops as timeouts, then so do both together.
proof fn timeouts_add_up<Reason: Owned + Copy>(
  first: Tree<Reason>,
  second: Tree<Reason>,
  third: Registry<Reason>,
) {
  require identical(second.family, first.family) and third.keeps_reports_of(second.registry)
  require second.registry.has_scopes_of(first.registry)
  require second.registry.keeps_limits_of(first.registry)
  require every id, scope in first.registry.scopes {
    if scope.state is :running and not second.registry.is_running(id) {
      first.is_timeout_reported(id, second.registry)
    }
  }

  require every id, scope in second.registry.scopes {
    if scope.state is :running and not third.is_running(id) {
      second.is_timeout_reported(id, third)
    }
  }

  claim every id, scope in first.registry.scopes {
    if scope.state is :running and not third.is_running(id) { first.is_timeout_reported(id, third) }
  }

  timeouts_stay_reported(first, second.registry, third)
  prove every id, _ in first.registry.scopes {
    if second.is_timeout_reported(id, third) { first.is_timeout_reported(id, third) }
  }
}

// A running scope's grace period never ends before its deadline.
proof fn grace_follows_deadline<Reason: Owned + Copy>(tree: Tree<Reason>, id: ScopeId) {
  decreases id.number - Int.min_value()
  claim if tree.registry.is_running(id) {
    tree.registry.scopes[id].deadline <= tree.registry.scopes[id].grace_end
  }

  if tree.family.parents.get(id) is some(parent) { grace_follows_deadline(tree, parent) }
}

// A timeout is dated at the deadline, and so no later than the grace end.
proof fn timeouts_are_in_time<Reason: Owned + Copy>(before: Tree<Reason>, after: Tree<Reason>) {
  require before.dates_cancellations_in_time() and after.now >= before.now
  require after.registry.has_scopes_of(before.registry)
  require after.registry.keeps_limits_of(before.registry)
  require after.registry.keeps_reports_of(before.registry)
  require every id, scope in before.registry.scopes {
    if scope.state is :running and not after.registry.is_running(id) {
      scope.deadline <= after.now and before.is_timeout_reported(id, after.registry)
    }
  }

  claim after.dates_cancellations_in_time()

  prove every id, scope in after.registry.scopes {
    if scope.cancellation() is some(why) { why.at <= scope.grace_end and why.at <= after.now }
  } by {
    grace_follows_deadline(before, id)
  }
}

// Once the deadlines are applied, a cancellation that's dated now comes before every grace end that
// it sets.
pub proof fn cancelling_now_is_in_time<Reason: Owned + Copy>(
  before: Tree<Reason>,
  after: Tree<Reason>,
  cancellation: Cancellation<Reason>,
) {
  require before.dates_cancellations_in_time()
  require cancellation.at == before.now and after.now == before.now
  require every _, scope in before.registry.scopes {
    if scope.state is :running { scope.deadline > before.now }
  }

  require after.registry.only_cancelled_with(cancellation, before.registry)
  require after.registry.spares_time_until(before.now, before.registry)
  claim after.dates_cancellations_in_time()

  prove every id, scope in after.registry.scopes {
    if scope.cancellation() is some(why) { why.at <= scope.grace_end and why.at <= after.now }
  } by {
    grace_follows_deadline(before, id)
  }
}
