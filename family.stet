// Which scope is inside which. The links can be followed both ways.

import ./deadlines { ScopeId }

// A scope that has no children has no entry in `children`.
pub type Family {
  pub readonly parents: Map<ScopeId, ScopeId>,
  children: Map<ScopeId, Set<ScopeId>>,
}
  claim every child, parent in @parents { @children.has(parent) and @children[parent].has(child) }
  claim every parent, children in @children {
    every child in children { @parents.get(child) == parent }
  }

pub fn Family.new() -> Family {
  claim result.parents.is_empty()

  Family { parents: Map(), children: Map() }
}

pub fn Family.children_of(self, parent: ScopeId) -> List<ScopeId> {
  claim every child in result { @parents.get(child) == parent }
  claim every child, its_parent in @parents {
    if its_parent == parent { result.has(child) }
  }

  if @children.get(parent) is some(children) { children.keys() } else { [] }
}

pub fn Family.link(edit self, child: ScopeId, parent: ScopeId) {
  proved require not @parents.has(child)
  claim @parents.get(child) == parent
  claim every other: ScopeId {
    other == child or @parents.get(other) == (old @parents).get(other)
  }

  @parents[child] = parent
  _ = @children.get_or_insert(parent, Set()).add(child)
}

// Takes a scope out of the tree. Its children move up to its parent, if it has one.
pub fn Family.remove(edit self, id: ScopeId) {
  claim not @parents.has(id)
  claim every other: ScopeId {
    other == id or @parents.get(other) == (old self).parent_without(other, id)
  }

  parent = @unlink(id)
  children = @children_of(id)
  for index, child in children {
    invariant every other: ScopeId {
      other == id
        or @parents.get(other)
          == if children[..index].has(other) { parent } else { (old @parents).get(other) }
    }

    _ = @unlink(child)
    if parent is some(grandparent) { @link(child, grandparent) }
  }
}

// Returns the parent that the child had.
fn Family.unlink(edit self, child: ScopeId) -> ScopeId? {
  claim result == (old @parents).get(child) and not @parents.has(child)
  claim every other: ScopeId {
    other == child or @parents.get(other) == (old @parents).get(other)
  }

  parent = try @parents.swap_remove(child)
  edit siblings = @children[parent]
  _ = siblings.swap_remove(child)
  if siblings.is_empty() { _ = @children.swap_remove(parent) }
  parent
}

// The nearest ancestor of a scope, not counting `skipped`.
pub spec fn Family.parent_without(self, id: ScopeId, skipped: ScopeId) -> ScopeId? {
  if @parents.get(id) == skipped { @parents.get(skipped) } else { @parents.get(id) }
}

// Whether a scope is `top` or one of its descendants. A parent is always older than its child.
pub spec fn Family.is_under(self, id: ScopeId, top: ScopeId) -> Bool {
  decreases max(id.number - top.number, 0)

  if id.number <= top.number { return id == top }
  @parents.get(id) is some(parent) and parent.number < id.number and @is_under(parent, top)
}
