// Lemmas that carry a fact about one link along a whole line of ancestors.

part of tree

// What the tree claims of a child and its parent holds for a scope and any of its ancestors.
pub proof fn descendants_are_within<Reason: Owned + Copy>(tree: Tree<Reason>, top: ScopeId) {
  claim every id, _ in tree.registry.scopes {
    if tree.family.is_under(id, top) { tree.registry.is_within(id, top) }
  } by {
    is_within_ancestor(tree, id, top)
  }
}

proof fn is_within_ancestor<Reason: Owned + Copy>(tree: Tree<Reason>, id: ScopeId, top: ScopeId) {
  decreases max(id.number - top.number, 0)
  claim if tree.registry.scopes.has(id) and tree.family.is_under(id, top) {
    tree.registry.is_within(id, top)
  }

  if id.number > top.number and tree.family.parents.get(id) is some(parent) {
    is_within_ancestor(tree, parent, top)
  }
}

// Whatever is under a child is in that child's branch of its parent.
proof fn is_in_branch(family: Family, id: ScopeId, child: ScopeId, parent: ScopeId) {
  require family.parents.get(child) == parent and parent.number < child.number
  decreases max(id.number - child.number, 0)
  claim if family.is_under(id, child) { id != parent and family.branch_of(id, parent) == child }

  if id.number > child.number
      and family.parents.get(id) is some(above)
      and above.number < id.number {
    is_in_branch(family, above, child, parent)
  }
}

// A running scope's grace period never ends before its deadline.
proof fn grace_follows_deadline<Reason: Owned + Copy>(tree: Tree<Reason>, id: ScopeId) {
  decreases id.number - Int.min_value()
  claim if tree.registry.is_running(id) {
    tree.registry.scopes[id].deadline <= tree.registry.scopes[id].grace_end
  }

  if tree.family.parents.get(id) is some(parent) { grace_follows_deadline(tree, parent) }
}

// If no scope's own cancellation cuts its grace period to before some time, then nothing above it
// does, and no deadline moves to before then either.
proof fn time_lasts_until<Reason: Owned + Copy>(
  tree: Tree<Reason>,
  before: Registry<Reason>,
  time: MonotonicTime,
) {
  require tree.gives_grace_due(before) and tree.gives_deadlines_due(before)
  require tree.registry.has_scopes_of(before)
  require has_sound_links(before, tree.family)
  require every id, scope in tree.registry.scopes {
    if scope.deadline >= min(before.scopes[id].deadline, time) {
      scope.full_grace_end() >= min(before.scopes[id].grace_end, time)
    }
  }

  claim every id, scope in tree.registry.scopes {
    scope.grace_end >= min(before.scopes[id].grace_end, time)
      and scope.deadline >= min(before.scopes[id].deadline, time)
  } by {
    one_scope_lasts_until(tree, before, time, id)
  }
}

proof fn one_scope_lasts_until<Reason: Owned + Copy>(
  tree: Tree<Reason>,
  before: Registry<Reason>,
  time: MonotonicTime,
  id: ScopeId,
) {
  require tree.gives_grace_due(before) and tree.gives_deadlines_due(before)
  require tree.registry.scopes.has(id) and tree.registry.has_scopes_of(before)
  require has_sound_links(before, tree.family)
  require every other, scope in tree.registry.scopes {
    if scope.deadline >= min(before.scopes[other].deadline, time) {
      scope.full_grace_end() >= min(before.scopes[other].grace_end, time)
    }
  }

  decreases id.number - Int.min_value()
  claim tree.registry.scopes[id].deadline >= min(before.scopes[id].deadline, time)
  claim tree.registry.scopes[id].grace_end >= min(before.scopes[id].grace_end, time)

  if tree.family.parents.get(id) is some(parent) {
    one_scope_lasts_until(tree, before, time, parent)
  }
}
