// Cancelling a scope, and the walk that has the scopes under it fit its new limits.

part of tree

// Cancels a scope and its descendants, each before its own children, unless it isn't running.
pub fn Tree.cancel(edit self, top: ScopeId, cancellation: Cancellation<Reason>) {
  claim @now == old @now and identical(@family, old @family)
  claim @registry.has_scopes_of(old @registry)
  claim every id: ScopeId {
    @registry.is_running(id)
      == ((old @registry).is_running(id) and not (old self).descends_from(id, top))
  }

  claim @registry.only_cancelled_with(cancellation, old @registry)
  claim @gives_grace_due(old @registry) and @gives_deadlines_due(old @registry)
  claim @registry.spares_time_until(cancellation.at, old @registry)
  claim every id: ScopeId {
    @family.is_under(id, top) or identical(@registry.scopes.get(id), (old @registry).scopes.get(id))
  }

  claim @registry.reports_ends_since(old @registry)
  claim if (old @registry).is_running(top) {
    @registry.weight() < (old @registry).weight()
      and @registry.events.size > old @registry.events.size
  } else {
    identical(self, old self)
  }

  proof descendants_are_within(self, top)
  if not @registry.is_running(top) { return }

  spread(edit @registry, @family, top, cancellation)
  prove @gives_grace_due(old @registry)
  prove @gives_deadlines_due(old @registry)
  proof descendants_are_within(self, top)
  proof time_lasts_until(self, old @registry, cancellation.at)
}

// Carries a cancellation down from a running scope. A list takes the place of recursion, so that a
// tree can be any depth. The walk goes on through scopes that were already cancelled, as long as it
// shortens their grace periods. In the cleanup scopes that those own, it only shortens the time.
fn spread<Reason: Owned + Copy>(
  edit registry: Registry<Reason>,
  family: Family,
  top: ScopeId,
  cancellation: Cancellation<Reason>,
) {
  proved require registry.is_running(top)
  proved require has_sound_links(registry, family)
  proved require knows_what_orphans_need(registry, family)
  proved require every id, scope in registry.scopes {
    if family.is_under(id, top) { scope.cleanup_depth >= registry.scopes[top].cleanup_depth }
  }

  claim not registry.is_running(top) and registry.weight() < (old registry).weight()
  claim registry.events.size > old registry.events.size
  claim registry.has_scopes_of(old registry) and registry.follows(old registry)
  claim registry.only_cancelled_with(cancellation, old registry)
  claim registry.reports_ends_since(old registry)
  claim cuts_no_grace_needlessly(registry, family, old registry)
  claim moves_no_deadline_needlessly(registry, family, old registry)
  claim only_shortens_below((old registry).scopes[top].cleanup_depth, registry, old registry)
  claim has_sound_links(registry, family)
  claim every id: ScopeId {
    family.is_under(id, top) or identical(registry.scopes.get(id), (old registry).scopes.get(id))
  }

  cancelled_depth = registry.scopes[top].cleanup_depth
  var pending: List<ScopeId> = [top]
  while pending.pop() is some(id) {
    decreases (registry.weight(), pending.size)
    invariant registry.weight() <= (old registry).weight()
    invariant registry.is_running(top) or registry.weight() < (old registry).weight()
    invariant registry.is_running(top) or registry.events.size > old registry.events.size
    invariant registry.has_scopes_of(old registry) and registry.follows(old registry)
    invariant registry.only_cancelled_with(cancellation, old registry)
    invariant registry.reports_ends_since(old registry)
    invariant cuts_no_grace_needlessly(registry, family, old registry)
    invariant moves_no_deadline_needlessly(registry, family, old registry)
    invariant only_shortens_below(cancelled_depth, registry, old registry)
    invariant every waiting in pending {
      registry.scopes.has(waiting) and family.is_under(waiting, top)
    }

    invariant pending.has(top) or not registry.is_running(top)
    invariant every child, parent in family.parents {
      pending.has(child) or registry.is_within(child, parent)
    }

    invariant every other: ScopeId {
      family.is_under(other, top)
        or identical(registry.scopes.get(other), (old registry).scopes.get(other))
    }

    spec before = registry
    prove if family.parents.get(id) is some(parent) {
      (old registry).is_within(id, parent)
        and (family.is_under(parent, top)
          or identical(registry.scopes[parent], (old registry).scopes[parent]))
        and (id == top or family.is_under(parent, top))
    }

    changed_from = fit_to_parent(edit registry, family, id, cancelled_depth, cancellation)
    proof reports_add_up(old registry, before, registry, cancellation)
    proof cuts_add_up(old registry, before, registry, family)

    // Only the links to this scope's own children can have been broken.
    prove every child, parent in family.parents {
      if child == id or (parent != id and before.is_within(child, parent)) {
        registry.is_within(child, parent)
      }
    }

    if changed_from is some(old_limits) {
      pending.append(affected_children(registry, family, id, old_limits))
    }
  }
}

// Has one scope keep to its parent's limits. If it's running, it's cancelled too, unless it's
// spared for being deeper in cleanup than `cancelled_depth`. Returns the limits that it had, or
// none if nothing changed.
fn fit_to_parent<Reason: Owned + Copy>(
  edit registry: Registry<Reason>,
  family: Family,
  id: ScopeId,
  cancelled_depth: Int,
  cancellation: Cancellation<Reason>,
) -> Limits? {
  proved require registry.scopes.has(id)
  proved require if family.parents.get(id) is some(parent) {
    parent != id
      and registry.scopes.has(parent)
      and registry.scopes[id].cleanup_depth >= registry.scopes[parent].cleanup_depth
  }

  proved require if registry.scopes[id].cleanup_depth > cancelled_depth {
    family.parents.has(id) and registry.scopes[id].cleanup_depth > 0
  }

  proved require if family.parents.get(id) is some(parent) {
    latest = latest_deadline(registry.scopes[id], registry.scopes[parent])
    registry.scopes[id].deadline <= latest
      or (registry.scopes[id].cleanup_depth > cancelled_depth
        and registry.scopes[parent].grace_end <= latest)
  }

  spec before = (old registry).scopes[id]
  spec is_spared = before.cleanup_depth > cancelled_depth

  claim registry.keeps_others(old registry, id)
  claim registry.has_scopes_of(old registry) and registry.follows(old registry)
  claim registry.is_running(id) == (is_spared and (old registry).is_running(id))
  claim is_spared or registry.scopes[id].deadline == before.deadline
  claim if family.parents.get(id) is some(parent) {
    registry.scopes[id].grace_end <= registry.scopes[parent].grace_end
      and registry.scopes[id].deadline
        <= latest_deadline(registry.scopes[id], registry.scopes[parent])
  }

  claim registry.only_cancelled_with(cancellation, old registry)
  claim registry.reports_ends_since(old registry)
  claim cuts_no_grace_needlessly(registry, family, old registry)
  claim moves_no_deadline_needlessly(registry, family, old registry)
  claim if result is not none and not is_spared { registry.events.size > old registry.events.size }
  claim if result is some(limits) {
    limits.deadline == before.deadline
      and limits.grace_end == before.grace_end
      and registry.weight() < (old registry).weight()
  } else {
    identical(registry, old registry)
  }

  scope = registry.scopes[id]
  old_limits = Limits { deadline: scope.deadline, grace_end: scope.grace_end }
  allowed = limits_from_parent(registry, family, id, scope)
  if scope.state is :running and scope.cleanup_depth <= cancelled_depth {
    registry.cancel(id, cancellation, allowed.grace_end)
  } else if allowed.deadline < scope.deadline or allowed.grace_end < scope.grace_end {
    registry.shorten(id, allowed.deadline, allowed.grace_end)
  } else {
    return none
  }

  old_limits
}

// The children that may no longer fit in a scope, which has just changed from these limits.
fn affected_children<Reason: Owned + Copy>(
  registry: Registry<Reason>,
  family: Family,
  id: ScopeId,
  old_limits: Limits,
) -> List<ScopeId> {
  proved require registry.scopes.has(id) and knows_what_orphans_need(registry, family)
  proved require registry.scopes[id].cleanup_depth > 0
    or registry.scopes[id].deadline == old_limits.deadline

  spec before = Scope {
    ..registry.scopes[id],
    deadline: old_limits.deadline,
    grace_end: old_limits.grace_end,
  }

  claim every child in result { family.parents.get(child) == id }
  claim every child, parent in family.parents {
    if parent == id and not result.has(child) and registry.scopes.get(child) is some(inner) {
      registry.is_within(child, id)
        or inner.cleanup_depth < before.cleanup_depth
        or inner.deadline > latest_deadline(inner, before)
        or inner.grace_end > before.grace_end
    }
  }

  // A limit that hasn't moved isn't checked, since an orphan's needs aren't lowered when it's
  // shortened. It would be visited again for nothing.
  Scope { deadline, grace_end, .. } = registry.scopes[id]
  family.children_that_may_not_fit(
    id,
    grace_end: if grace_end < old_limits.grace_end { grace_end } else { none },
    deadline: if deadline < old_limits.deadline { deadline } else { none },
  )
}

// Whether each grace period ends when it did before, unless the scope's own cancellation or its
// parent's grace period calls for an earlier end, in which case it ends just then.
pub spec fn Tree.gives_grace_due(self, before: Registry<Reason>) -> Bool {
  (every id, scope in @registry.scopes {
    before.scopes.has(id)
      and (@family.parents.has(id)
        or scope.grace_end == min(before.scopes[id].grace_end, scope.full_grace_end()))
  })
    and every child, parent in @family.parents {
      @registry.scopes[child].grace_end == min(
        min(before.scopes[child].grace_end, @registry.scopes[child].full_grace_end()),
        @registry.scopes[parent].grace_end,
      )
    }
}

// The half of that which holds partway through a cancellation: no grace period ends too soon.
spec fn cuts_no_grace_needlessly<Reason: Owned + Copy>(
  registry: Registry<Reason>,
  family: Family,
  before: Registry<Reason>,
) -> Bool {
  every id, scope in registry.scopes {
    before.scopes.has(id)
      and (scope.grace_end >= min(before.scopes[id].grace_end, scope.full_grace_end())
        or (family.parents.has(id)
          and registry.scopes.has(family.parents[id])
          and scope.grace_end >= registry.scopes[family.parents[id]].grace_end))
  }
}

// Whether each deadline is what it was before, unless the scope above it now calls for an earlier
// one, in which case it's just that.
pub spec fn Tree.gives_deadlines_due(self, before: Registry<Reason>) -> Bool {
  (every id, scope in @registry.scopes {
    before.scopes.has(id)
      and (@family.parents.has(id) or scope.deadline == before.scopes[id].deadline)
  })
    and every child, parent in @family.parents {
      @registry.scopes[child].deadline == min(
        before.scopes[child].deadline,
        latest_deadline(@registry.scopes[child], @registry.scopes[parent]),
      )
    }
}

// The half of that which holds partway through a cancellation: no deadline is too early.
spec fn moves_no_deadline_needlessly<Reason: Owned + Copy>(
  registry: Registry<Reason>,
  family: Family,
  before: Registry<Reason>,
) -> Bool {
  every id, scope in registry.scopes {
    before.scopes.has(id)
      and (scope.deadline == before.scopes[id].deadline
        or (family.parents.has(id)
          and registry.scopes.has(family.parents[id])
          and scope.deadline >= latest_deadline(scope, registry.scopes[family.parents[id]])))
  }
}

// Whether the scopes that are deeper in cleanup than this kept their states, and the others kept
// their deadlines.
spec fn only_shortens_below<Reason: Owned + Copy>(
  depth: Int,
  registry: Registry<Reason>,
  before: Registry<Reason>,
) -> Bool {
  every id, scope in registry.scopes {
    before.scopes.has(id)
      and if scope.cleanup_depth > depth {
        registry.is_running(id) == before.is_running(id)
      } else {
        scope.deadline == before.scopes[id].deadline
      }
  }
}
