// The lemma for opening a scope inside another.

part of tree

// If a new child keeps the tree's rules and nothing else has changed, then every scope keeps them.
proof fn new_child_keeps_the_rules<Reason: Owned + Copy>(
  before: Tree<Reason>,
  registry: Registry<Reason>,
  family: Family,
  id: ScopeId,
  parent_id: ScopeId,
) {
  require not before.registry.scopes.has(id) and registry.keeps_others(before.registry, id)
  require family.parents.get(id) == parent_id and family.needs_of(id) is none
  require every other: ScopeId { family.needs_of(other) == before.family.needs_of(other) }
  require every other: ScopeId {
    other == id or family.parents.get(other) == before.family.parents.get(other)
  }

  require parent_id.number < id.number and registry.is_within(id, parent_id)
  require registry.scopes[id].state is not :overrun(_)
    and registry.scopes[id].opened_in == parent_id
  require if registry.is_running(id) {
    registry.scopes[id].grace_end
      == min(registry.scopes[id].full_grace_end(), registry.scopes[parent_id].grace_end)
  }

  claim has_sound_links(registry, family)

  claim every other, scope in registry.scopes {
    if scope.state is :running and not family.parents.has(other) {
      scope.grace_end == scope.full_grace_end()
    }
  }

  claim every child, parent in family.parents {
    if registry.is_running(child) {
      registry.scopes[child].grace_end
        == min(registry.scopes[child].full_grace_end(), registry.scopes[parent].grace_end)
    }
  }

  claim every _, scope in registry.scopes {
    if scope.state is :overrun(_) { scope.grace_end <= before.now }
  }

  claim knows_what_orphans_need(registry, family) and runs_where_opened(registry, family)

  // The other links don't involve the new scope. Saying so makes the proof much quicker.
  prove every child, parent in family.parents {
    child == id
      or (before.family.parents.get(child) == parent
        and before.registry.is_within(child, parent)
        and identical(registry.scopes[child], before.registry.scopes[child])
        and identical(registry.scopes[parent], before.registry.scopes[parent]))
  }
}
