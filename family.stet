// Which scope is inside which. The links can be followed both ways.

import ./deadlines { ScopeId }
import ./orphans { Orphans }

// How late a guardian's limits have to be for an orphan to be sure to fit them. A deadline of none
// means that any will do.
pub data Needs { grace_end: MonotonicTime, deadline: MonotonicTime? }

// A scope's parent is its nearest unfinished ancestor. It's that parent's own child if it was
// opened there, and otherwise it's an orphan. A scope with no own children has no entry for them.
pub type Family {
  pub readonly parents: ProofOnly<SpecMap<ScopeId, ScopeId>>,  // Both kinds of link together.
  own_parents: Map<ScopeId, ScopeId>,
  own_children: Map<ScopeId, Set<ScopeId>>,
  grace_needs: Orphans,     // Every orphan, by the grace end that it needs.
  deadline_needs: Orphans,  // Those that also need a deadline, by that.
}
  claim every id: ScopeId {
    @parents.get(id) == (@own_parents.get(id) else @grace_needs.guardian_of(id))
  }
  claim every id, _ in @deadline_needs.by_id {
    @grace_needs.by_id.has(id) and @deadline_needs.guardian_of(id) == @parents.get(id)
  }
  claim every child, _ in @own_parents { not @grace_needs.by_id.has(child) }
  claim every child, parent in @own_parents {
    @own_children.has(parent) and @own_children[parent].has(child)
  }
  claim every parent, children in @own_children {
    every child in children { @own_parents.get(child) == parent }
  }

pub fn Family.new() -> Family {
  claim result.parents.is_empty()

  Family {
    parents: proof_only(SpecMap<ScopeId, ScopeId>()),
    own_parents: Map(),
    own_children: Map(),
    grace_needs: Orphans.new(),
    deadline_needs: Orphans.new(),
  }
}

pub inline fn Family.parent_of(self, id: ScopeId) -> ScopeId? {
  claim result == @parents.get(id)

  @own_parents.get(id) else @grace_needs.guardian_of(id)
}

pub fn Family.own_children_of(self, parent: ScopeId) -> List<ScopeId> {
  claim every child in result { @parents.get(child) == parent }
  claim every child, its_parent in @parents {
    if its_parent == parent { result.has(child) or @needs_of(child) is not none }
  }

  if @own_children.get(parent) is some(children) { children.keys() } else { [] }
}

// A scope's own children, and those of its orphans that need a later grace end or deadline than
// these. No other orphans are visited. A limit of none isn't checked.
pub inline fn Family.children_that_may_not_fit(
  self,
  parent: ScopeId,
  grace_end: MonotonicTime?,
  deadline: MonotonicTime?,
) -> List<ScopeId> {
  claim every child in result { @parents.get(child) == parent }
  claim every child, its_parent in @parents {
    if its_parent == parent and not result.has(child) {
      @needs_of(child) is some(needs)
        and (if grace_end is some(limit) { needs.grace_end <= limit })
        and if deadline is some(limit) and needs.deadline is some(need) { need <= limit }
    }
  }

  var children = @own_children_of(parent)
  if grace_end is some(limit) {
    children.append(@grace_needs.needing_more_than(parent, limit))
  }

  if deadline is some(limit) {
    children.append(@deadline_needs.needing_more_than(parent, limit))
  }

  children
}

// Those of a scope's orphans that depend on its deadline.
pub fn Family.orphans_needing_a_deadline(self, parent: ScopeId) -> List<ScopeId> {
  claim every child in result { @parents.get(child) == parent }
  claim every child, its_parent in @parents {
    if its_parent == parent and @needs_of(child) is some(needs) and needs.deadline is not none {
      result.has(child)
    }
  }

  @deadline_needs.all_of(parent)
}

internal fn Family.link(edit self, child: ScopeId, parent: ScopeId) {
  proved require not @parents.has(child)
  claim @parents.get(child) == parent and @needs_of(child) is none
  claim every other: ScopeId {
    other == child or @parents.get(other) == (old @parents).get(other)
  }

  claim every other: ScopeId { @needs_of(other) == (old self).needs_of(other) }

  @parents = proof_only(@parents.with_entry(child, parent))
  @own_parents[child] = parent
  _ = @own_children.get_or_insert(parent, Set()).add(child)
}

// Makes an orphan of a child whose parent is about to be removed. It may be one already.
internal fn Family.make_orphan(edit self, child: ScopeId, parent: ScopeId, needs: Needs) {
  proved require @parents.get(child) == parent
  claim identical(@parents, old @parents) and @needs_of(child) == needs
  claim every other: ScopeId {
    other == child or @needs_of(other) == (old self).needs_of(other)
  }

  unlink(edit @own_parents, edit @own_children, child)
  @grace_needs.put(child, parent, needs.grace_end)
  match needs.deadline {
    some(need) => @deadline_needs.put(child, parent, need)
    none => @deadline_needs.remove(child)
  }
}

// Takes a scope out of the tree. Its children move up to its parent, if it has one.
internal fn Family.remove(edit self, id: ScopeId) {
  proved require every child, parent in @parents {
    if parent == id { child != id and @needs_of(child) is not none }
  }

  claim not @parents.has(id) and @needs_of(id) is none
  claim every other: ScopeId {
    other == id or @parents.get(other) == (old self).parent_without(other, id)
  }

  claim every other, _ in @parents { @needs_of(other) == (old self).needs_of(other) }

  parent = @parent_of(id)
  @parents = proof_only(@parents_without(id, @parents.keys()))
  unlink(edit @own_parents, edit @own_children, id)
  @grace_needs.pass_up(id, parent)
  @deadline_needs.pass_up(id, parent)
}

// Does nothing if the scope is no parent's own child.
fn unlink(
  edit parents: Map<ScopeId, ScopeId>,
  edit children: Map<ScopeId, Set<ScopeId>>,
  child: ScopeId,
) {
  proved require every id, parent in parents { children.has(parent) and children[parent].has(id) }
  proved require every parent, ids in children {
    every id in ids { parents.get(id) == parent }
  }

  claim every id, parent in parents { children.has(parent) and children[parent].has(id) }
  claim every parent, ids in children {
    every id in ids { parents.get(id) == parent }
  }

  claim every id: ScopeId {
    parents.get(id) == if id == child { none } else { (old parents).get(id) }
  }

  parent = parents.swap_remove(child) else return
  edit siblings = children[parent]
  _ = siblings.swap_remove(child)
  if siblings.is_empty() { _ = children.swap_remove(parent) }
}

// Returns none if the scope isn't an orphan.
pub spec fn Family.needs_of(self, id: ScopeId) -> Needs? {
  claim if result is not none { @parents.has(id) }

  grace_end = try @grace_needs.need_of(id)
  Needs { grace_end, deadline: @deadline_needs.need_of(id) }
}

// The parents that some scopes have once `removed` has gone.
spec fn Family.parents_without(
  self,
  removed: ScopeId,
  ids: [ScopeId],
) -> SpecMap<ScopeId, ScopeId> {
  claim every id: ScopeId {
    result.get(id)
      == if id != removed and ids.has(id) { @parent_without(id, removed) } else { none }
  }

  id = ids.last() else return SpecMap<ScopeId, ScopeId>()
  rest = @parents_without(removed, ids[..ids.size - 1])
  if id != removed and @parent_without(id, removed) is some(parent) {
    rest.with_entry(id, parent)
  } else {
    rest
  }
}

// The nearest ancestor of a scope, not counting `skipped`.
pub spec fn Family.parent_without(self, id: ScopeId, skipped: ScopeId) -> ScopeId? {
  if @parents.get(id) == skipped { @parents.get(skipped) } else { @parents.get(id) }
}

// Whether a scope is `top`, or is linked to it through others. A parent is always older than its
// child.
pub spec fn Family.is_under(self, id: ScopeId, top: ScopeId) -> Bool {
  decreases max(id.number - top.number, 0)

  if id.number <= top.number { return id == top }
  @parents.get(id) is some(parent) and parent.number < id.number and @is_under(parent, top)
}

// The child of `top` that a scope is under, if any.
pub spec fn Family.branch_of(self, id: ScopeId, top: ScopeId) -> ScopeId? {
  decreases max(id.number - top.number, 0)
  claim if result is some(child) { @parents.get(child) == top and @is_under(id, child) }

  parent = try @parents.get(id)
  if not (top.number <= parent.number < id.number) { return none }
  if parent == top { id } else { @branch_of(parent, top) }
}
