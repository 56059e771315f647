// Lemmas that carry a fact about one link along a whole line of ancestors.

part of tree

// What the tree claims of a child and its parent holds for a scope and any of its ancestors.
pub proof fn descendants_are_within<Reason: Owned + Copy>(tree: Tree<Reason>, top: ScopeId) {
  claim every id, _ in tree.registry.scopes {
    if tree.family.is_under(id, top) { tree.registry.is_within(id, top) }
  } by {
    is_within_ancestor(tree, id, top)
  }
}

proof fn is_within_ancestor<Reason: Owned + Copy>(tree: Tree<Reason>, id: ScopeId, top: ScopeId) {
  decreases max(id.number - top.number, 0)
  claim if tree.registry.scopes.has(id) and tree.family.is_under(id, top) {
    tree.registry.is_within(id, top)
  }

  if id.number > top.number and tree.family.parents.get(id) is some(parent) {
    is_within_ancestor(tree, parent, top)
  }
}

// If a new child keeps the tree's rules and nothing else has changed, then every scope keeps them.
proof fn new_child_keeps_the_rules<Reason: Owned + Copy>(
  before: Tree<Reason>,
  registry: Registry<Reason>,
  family: Family,
  id: ScopeId,
  parent_id: ScopeId,
) {
  require not before.registry.scopes.has(id) and registry.keeps_others(before.registry, id)
  require family.parents.get(id) == parent_id and identical(family.orphans, before.family.orphans)
  require every other: ScopeId {
    other == id or family.parents.get(other) == before.family.parents.get(other)
  }

  require parent_id.number < id.number and registry.is_within(id, parent_id)
  require registry.scopes[id].state is not :overrun(_)
  require if registry.is_running(id) {
    registry.scopes[id].grace_end
      == min(registry.scopes[id].full_grace_end(), registry.scopes[parent_id].grace_end)
  }

  claim every child, parent in family.parents {
    parent.number < child.number and registry.is_within(child, parent)
  }

  claim every other, scope in registry.scopes {
    if scope.state is :running and not family.parents.has(other) {
      scope.grace_end == scope.full_grace_end()
    }
  }

  claim every child, parent in family.parents {
    if registry.is_running(child) {
      registry.scopes[child].grace_end
        == min(registry.scopes[child].full_grace_end(), registry.scopes[parent].grace_end)
    }
  }

  claim every _, scope in registry.scopes {
    if scope.state is :overrun(_) { scope.grace_end <= before.now }
  }

  claim every other, orphan in family.orphans.by_id {
    registry.is_over_by(other, orphan.latest_end)
  }

  // The other links don't involve the new scope. Saying so makes the proof much quicker.
  prove every child, parent in family.parents {
    child == id
      or (before.family.parents.get(child) == parent
        and before.registry.is_within(child, parent)
        and identical(registry.scopes[child], before.registry.scopes[child])
        and identical(registry.scopes[parent], before.registry.scopes[parent]))
  }
}

// Whatever is under a child is also under its parent.
proof fn is_under_parent(family: Family, id: ScopeId, child: ScopeId, parent: ScopeId) {
  require family.parents.get(child) == parent and parent.number < child.number
  decreases max(id.number - child.number, 0)
  claim if family.is_under(id, child) { id != parent and family.is_under(id, parent) }

  if id.number > child.number
      and family.parents.get(id) is some(above)
      and above.number < id.number {
    is_under_parent(family, above, child, parent)
  }
}

// If none of a scope's children is running, then none of its descendants is.
proof fn stops_with_children<Reason: Owned + Copy>(tree: Tree<Reason>, id: ScopeId, top: ScopeId) {
  require every child, parent in tree.family.parents {
    parent != top or not tree.registry.is_running(child)
  }

  decreases max(id.number - top.number, 0)
  claim if id != top and tree.family.is_under(id, top) { not tree.registry.is_running(id) }

  if id.number > top.number and tree.family.parents.get(id) is some(parent) {
    stops_with_children(tree, parent, top)
  }
}

// If no scope's own cancellation cuts its grace period to before some time, then no ancestor's
// does.
proof fn grace_lasts_until<Reason: Owned + Copy>(
  tree: Tree<Reason>,
  before: Registry<Reason>,
  time: MonotonicTime,
) {
  require tree.gives_grace_due(before)
  require every child, parent in tree.family.parents { before.is_within(child, parent) }
  require every id, scope in tree.registry.scopes {
    scope.full_grace_end() >= min(before.scopes[id].grace_end, time)
  }

  claim every id, scope in tree.registry.scopes {
    scope.grace_end >= min(before.scopes[id].grace_end, time)
  } by {
    one_grace_lasts_until(tree, before, time, id)
  }
}

proof fn one_grace_lasts_until<Reason: Owned + Copy>(
  tree: Tree<Reason>,
  before: Registry<Reason>,
  time: MonotonicTime,
  id: ScopeId,
) {
  require tree.registry.scopes.has(id) and tree.gives_grace_due(before)
  require every child, parent in tree.family.parents { before.is_within(child, parent) }
  require every other, scope in tree.registry.scopes {
    scope.full_grace_end() >= min(before.scopes[other].grace_end, time)
  }

  decreases id.number - Int.min_value()
  claim tree.registry.scopes[id].grace_end >= min(before.scopes[id].grace_end, time)

  if tree.family.parents.get(id) is some(parent) {
    one_grace_lasts_until(tree, before, time, parent)
  }
}
