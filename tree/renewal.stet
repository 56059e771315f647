// Renewing a scope, and the walk that passes the grace that it gains on to its descendants.

part of tree

// Moves a running scope's deadline as close to the one it wants as its parent allows, unless it's
// later already.
internal fn Tree.renew(edit self, id: ScopeId, wanted_deadline: MonotonicTime) {
  proved require @registry.is_running(id)
  claim @now == old @now and identical(@family, old @family)
  claim identical(@registry.events, old @registry.events)
  claim every other: ScopeId {
    @registry.scopes.has(other) == (old @registry).scopes.has(other)
  }

  claim @registry.scopes[id].deadline
    == max((old @registry).scopes[id].deadline, min(wanted_deadline, (old self).ceiling_of(id)))
  claim every other, scope in @registry.scopes {
    before = (old @registry).scopes[other]
    identical(scope, Scope { ..before, deadline: scope.deadline, grace_end: scope.grace_end })
      and (other == id or scope.deadline == before.deadline)
      and scope.grace_end >= before.grace_end
      and (scope.grace_end == before.grace_end
        or (scope.state is :running and @family.is_under(other, id)))
  }

  claim if @registry.scopes[id].deadline == (old @registry).scopes[id].deadline {
    identical(self, old self)
  }

  scope = @registry.scopes[id]
  allowed = limits_from_parent(@registry, @family, id, scope)
  deadline = min(wanted_deadline, allowed.deadline)
  if deadline <= scope.deadline { return }

  // No other scope is short of grace. Saying so makes the proof much quicker.
  prove every other, _ in @registry.scopes { has_full_grace(@registry, @family, other) }
  if @registry.postpone(id, deadline, allowed.grace_end) {
    spread_grace(edit @registry, @family, id)
  }
}

// Gives a scope's running descendants the grace that its later grace end has made room for. The
// walk only visits children that were held back by a scope that has gained, and so gain too.
fn spread_grace<Reason: Owned + Copy>(
  edit registry: Registry<Reason>,
  family: Family,
  top: ScopeId,
) {
  proved require registry.scopes.has(top)
  proved require has_sound_links(registry, family)
  proved require runs_where_opened(registry, family)
  proved require every id, _ in registry.scopes {
    family.parents.get(id) == top or has_full_grace(registry, family, id)
  }

  claim registry.only_adds_grace_to(old registry) and registry.follows(old registry)
  claim identical(registry.events, old registry.events)
  claim has_sound_links(registry, family)
  claim every id, _ in registry.scopes { has_full_grace(registry, family, id) }
  claim every id, scope in registry.scopes {
    family.is_under(id, top) or scope.grace_end == (old registry).scopes[id].grace_end
  }

  var pending = registry.children_held_back_by(top)
  while pending.pop() is some(id) {
    decreases (registry.headroom(), pending.size)
    invariant registry.only_adds_grace_to(old registry) and registry.follows(old registry)
    invariant has_sound_links(registry, family)
    invariant every waiting in pending {
      registry.scopes.has(waiting) and family.is_under(waiting, top)
    }

    invariant every other, _ in registry.scopes {
      pending.has(other) or has_full_grace(registry, family, other)
    }

    invariant every other, scope in registry.scopes {
      family.is_under(other, top) or scope.grace_end == (old registry).scopes[other].grace_end
    }

    if not top_up_grace(edit registry, family, id) { continue }

    // Only its children can now be short of grace that there's room for.
    children = registry.children_held_back_by(id)
    prove runs_where_opened(registry, family)
    prove every other, _ in registry.scopes {
      pending.has(other) or children.has(other) or has_full_grace(registry, family, other)
    }

    pending.append(children)
  }
}

// Gives a running scope all the grace that its parent allows. Returns whether it gained any.
fn top_up_grace<Reason: Owned + Copy>(
  edit registry: Registry<Reason>,
  family: Family,
  id: ScopeId,
) -> Bool {
  proved require registry.scopes.has(id)
  proved require has_sound_links(registry, family)

  claim registry.keeps_others(old registry, id) and registry.only_adds_grace_to(old registry)
  claim registry.follows(old registry) and identical(registry.events, old registry.events)
  claim has_sound_links(registry, family)
  claim has_full_grace(registry, family, id)

  // Only its children can have come to be short of grace.
  claim every other, _ in registry.scopes {
    if family.parents.get(other) != id and has_full_grace(old registry, family, other) {
      has_full_grace(registry, family, other)
    }
  }

  claim if result {
    registry.headroom() < (old registry).headroom()
  } else {
    identical(registry, old registry)
  }

  parent =
    family.parent_of(id) else return registry.restore_grace(id, MonotonicTime.distant_future())
  registry.restore_grace(id, registry.scopes[parent].grace_end)
}

// The latest deadline that the scope above this one allows it.
pub spec fn Tree.ceiling_of(self, id: ScopeId) -> MonotonicTime {
  parent = @family.parents.get(id) else return MonotonicTime.distant_future()
  latest_deadline(@registry.scopes[id], @registry.scopes[parent])
}

// Whether a scope, if it's running, has all the grace that it asked for or all that its parent has.
spec fn has_full_grace<Reason: Owned + Copy>(
  registry: Registry<Reason>,
  family: Family,
  id: ScopeId,
) -> Bool {
  scope = registry.scopes.get(id) else return true
  scope.state is not :running
    or scope.grace_end == scope.full_grace_end()
    or (family.parents.get(id) is some(parent)
      and registry.scopes.get(parent)?.grace_end == scope.grace_end)
}
