// Which scope is inside which. The links can be followed both ways.

import ./deadlines { ScopeId }

// A scope that has no children has no entry in `children`.
pub type Family {
  pub readonly parents: Map<ScopeId, ScopeId>,
  children: Map<ScopeId, Set<ScopeId>>,
}

pub fn Family.new() -> Family { Family { parents: Map(), children: Map() } }

pub fn Family.children_of(self, parent: ScopeId) -> List<ScopeId> {
  if @children.get(parent) is some(children) { children.keys() } else { [] }
}

pub fn Family.link(edit self, child: ScopeId, parent: ScopeId) {
  @parents[child] = parent
  _ = @children.get_or_insert(parent, Set()).add(child)
}

// Takes a scope out of the tree. Its children move up to its parent, if it has one.
pub fn Family.remove(edit self, id: ScopeId) {
  parent = @unlink(id)
  for child in @children_of(id) {
    _ = @unlink(child)
    if parent is some(grandparent) { @link(child, grandparent) }
  }
}

// Returns the parent that the child had.
fn Family.unlink(edit self, child: ScopeId) -> ScopeId? {
  parent = try @parents.swap_remove(child)
  edit siblings = @children[parent]
  _ = siblings.swap_remove(child)
  if siblings.is_empty() { _ = @children.swap_remove(parent) }
  parent
}
