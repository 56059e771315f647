// Which scope is inside which. The links can be followed both ways.

import ./deadlines { ScopeId }
import ./orphans { Orphans }

// A scope's parent is its nearest unfinished ancestor. It's that parent's own child if it was
// opened there, and otherwise it's an orphan. A scope with no own children has no entry for them.
//
// `orphans` has every orphan, by the latest of its times that its guardian's grace end limits.
// That's its own grace end, and also its deadline if it's deeper in cleanup than the guardian is.
// An orphan in the same cleanup scope as its guardian follows the guardian's deadline, so it's in
// `orphan_deadlines` too. Outside cleanup scopes, an orphan's deadline never moves.
pub type Family {
  pub readonly parents: ProofOnly<SpecMap<ScopeId, ScopeId>>,  // Both kinds of link together.
  pub readonly orphans: Orphans,
  pub readonly orphan_deadlines: Orphans,
  own_parents: Map<ScopeId, ScopeId>,
  own_children: Map<ScopeId, Set<ScopeId>>,
}
  claim every id: ScopeId {
    @parents.get(id) == (@own_parents.get(id) else @orphans.guardian_of(id))
  }
  claim every id, _ in @orphan_deadlines.by_id {
    @orphan_deadlines.guardian_of(id) == @parents.get(id)
  }
  claim every child, _ in @own_parents { not @orphans.by_id.has(child) }
  claim every child, parent in @own_parents {
    @own_children.has(parent) and @own_children[parent].has(child)
  }
  claim every parent, children in @own_children {
    every child in children { @own_parents.get(child) == parent }
  }

pub fn Family.new() -> Family {
  claim result.parents.is_empty() and result.orphans.by_id.is_empty()

  Family {
    parents: proof_only(SpecMap<ScopeId, ScopeId>()),
    orphans: Orphans.new(),
    orphan_deadlines: Orphans.new(),
    own_parents: Map(),
    own_children: Map(),
  }
}

pub fn Family.parent_of(self, id: ScopeId) -> ScopeId? {
  claim result == @parents.get(id)

  @own_parents.get(id) else @orphans.guardian_of(id)
}

pub fn Family.own_children_of(self, parent: ScopeId) -> List<ScopeId> {
  claim every child in result { @parents.get(child) == parent }
  claim every child, its_parent in @parents {
    if its_parent == parent { result.has(child) or @orphans.by_id.has(child) }
  }

  if @own_children.get(parent) is some(children) { children.keys() } else { [] }
}

// A scope's children, apart from the orphans that are known to fit a grace period that ends at this
// time.
pub fn Family.children_that_may_outlast(
  self,
  parent: ScopeId,
  time: MonotonicTime,
) -> List<ScopeId> {
  claim every child in result { @parents.get(child) == parent }
  claim every child, its_parent in @parents {
    if its_parent == parent {
      result.has(child) or (@orphans.latest_end_of(child) is some(end) and end <= time)
    }
  }

  @own_children_of(parent) + @orphans.outlasting(parent, time)
}

// Those of a scope's orphans that are in the same cleanup scope, and may have a later deadline.
pub fn Family.orphans_due_after(self, parent: ScopeId, time: MonotonicTime) -> List<ScopeId> {
  claim every child in result { @parents.get(child) == parent }
  claim every child, its_parent in @parents {
    if its_parent == parent and @orphan_deadlines.latest_end_of(child) is some(deadline) {
      result.has(child) or deadline <= time
    }
  }

  @orphan_deadlines.outlasting(parent, time)
}

internal fn Family.link(edit self, child: ScopeId, parent: ScopeId) {
  proved require not @parents.has(child)
  claim @parents.get(child) == parent and identical(@orphans, old @orphans)
  claim identical(@orphan_deadlines, old @orphan_deadlines)
  claim every other: ScopeId {
    other == child or @parents.get(other) == (old @parents).get(other)
  }

  @parents = proof_only(@parents.with_entry(child, parent))
  @own_parents[child] = parent
  _ = @own_children.get_or_insert(parent, Set()).add(child)
}

// Makes an orphan of a child whose parent is about to be removed. It may be one already.
internal fn Family.make_orphan(
  edit self,
  child: ScopeId,
  parent: ScopeId,
  latest_end: MonotonicTime,
  deadline: MonotonicTime? = none,
) {
  proved require @parents.get(child) == parent
  claim identical(@parents, old @parents) and @orphans.latest_end_of(child) == latest_end
  claim every other: ScopeId {
    other == child or @orphans.latest_end_of(other) == (old @orphans).latest_end_of(other)
  }

  claim @orphan_deadlines.latest_end_of(child) == deadline
  claim every other: ScopeId {
    other == child or @orphan_deadlines.keeps(other, old @orphan_deadlines)
  }

  unlink(edit @own_parents, edit @own_children, child)
  @orphans.put(child, parent, latest_end)
  match deadline {
    some(time) => @orphan_deadlines.put(child, parent, time)
    none => @orphan_deadlines.remove(child)
  }
}

// Takes a scope out of the tree. Its children move up to its parent, if it has one.
internal fn Family.remove(edit self, id: ScopeId) {
  proved require every child, parent in @parents {
    if parent == id { child != id and @orphans.by_id.has(child) }
  }

  claim not @parents.has(id) and not @orphans.by_id.has(id)
  claim every other: ScopeId {
    other == id or @parents.get(other) == (old self).parent_without(other, id)
  }

  claim every other, orphan in @orphans.by_id {
    (old @orphans).latest_end_of(other) == orphan.latest_end
  }

  claim every other, _ in @parents {
    @orphan_deadlines.latest_end_of(other) == (old @orphan_deadlines).latest_end_of(other)
  }

  parent = @parent_of(id)
  @parents = proof_only(@parents_without(id, @parents.keys()))
  unlink(edit @own_parents, edit @own_children, id)
  @orphans.pass_up(id, parent)
  @orphan_deadlines.pass_up(id, parent)
}

// Does nothing if the scope is no parent's own child.
fn unlink(
  edit parents: Map<ScopeId, ScopeId>,
  edit children: Map<ScopeId, Set<ScopeId>>,
  child: ScopeId,
) {
  proved require every id, parent in parents { children.has(parent) and children[parent].has(id) }
  proved require every parent, ids in children {
    every id in ids { parents.get(id) == parent }
  }

  claim every id, parent in parents { children.has(parent) and children[parent].has(id) }
  claim every parent, ids in children {
    every id in ids { parents.get(id) == parent }
  }

  claim every id: ScopeId {
    parents.get(id) == if id == child { none } else { (old parents).get(id) }
  }

  parent = parents.swap_remove(child) else return
  edit siblings = children[parent]
  _ = siblings.swap_remove(child)
  if siblings.is_empty() { _ = children.swap_remove(parent) }
}

// The parents that some scopes have once `removed` has gone.
spec fn Family.parents_without(
  self,
  removed: ScopeId,
  ids: [ScopeId],
) -> SpecMap<ScopeId, ScopeId> {
  claim every id: ScopeId {
    result.get(id)
      == if id != removed and ids.has(id) { @parent_without(id, removed) } else { none }
  }

  id = ids.last() else return SpecMap<ScopeId, ScopeId>()
  rest = @parents_without(removed, ids[..ids.size - 1])
  if id != removed and @parent_without(id, removed) is some(parent) {
    rest.with_entry(id, parent)
  } else {
    rest
  }
}

// The nearest ancestor of a scope, not counting `skipped`.
pub spec fn Family.parent_without(self, id: ScopeId, skipped: ScopeId) -> ScopeId? {
  if @parents.get(id) == skipped { @parents.get(skipped) } else { @parents.get(id) }
}

// Whether a scope is `top`, or is linked to it through others. A parent is always older than its
// child.
pub spec fn Family.is_under(self, id: ScopeId, top: ScopeId) -> Bool {
  decreases max(id.number - top.number, 0)

  if id.number <= top.number { return id == top }
  @parents.get(id) is some(parent) and parent.number < id.number and @is_under(parent, top)
}

// The child of `top` that a scope is under, if any.
pub spec fn Family.branch_of(self, id: ScopeId, top: ScopeId) -> ScopeId? {
  decreases max(id.number - top.number, 0)
  claim if result is some(child) { @parents.get(child) == top and @is_under(id, child) }

  parent = try @parents.get(id)
  if not (top.number <= parent.number < id.number) { return none }
  if parent == top { id } else { @branch_of(parent, top) }
}
