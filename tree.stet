// The rules of nesting: what a scope takes from its parent, and how a cancellation spreads.

import ./deadlines { Cancellation, ScopeId }
import ./family { Family }
import ./registry { Registry, Scope }

pub type Tree<Reason: Owned + Copy> {
  pub registry: Registry<Reason>,
  family: Family,
  pub readonly now: MonotonicTime,
}

pub fn Tree.new() -> Tree<Reason> {
  Tree { registry: Registry.new(), family: Family.new(), now: MonotonicTime.distant_past() }
}

// Applies the deadlines up to `now`, earliest first. If the time has gone backwards, the tree stays
// at the latest time that it was given.
pub fn Tree.advance(edit self, now: MonotonicTime) {
  @now = max(@now, now)

  // A parent is older than its children, so it goes first when they share a deadline.
  while @registry.first_timer() is some((due, id)) and due <= @now {
    @cancel(id, Cancellation { cause: :deadline, origin: id, at: due })
  }
}

// The child of a cancelled scope is cancelled from the start, along with its parent.
pub fn Tree.add_child(edit self, parent_id: ScopeId, wanted_deadline: MonotonicTime) -> ScopeId {
  parent = @registry.scopes[parent_id]
  id = @registry.add(min(wanted_deadline, parent.deadline))
  @family.link(id, parent_id)
  if parent.state is :cleaning_up(cancellation) { @registry.cancel(id, cancellation) }
  id
}

// Cancels a running scope and its descendants, each before its own children.
pub fn Tree.cancel(edit self, top: ScopeId, cancellation: Cancellation<Reason>) {
  // A list takes the place of recursion, so that a tree can be any depth.
  var pending: List<ScopeId> = [top]
  while pending.pop() is some(id) {
    if @registry.is_running(id) {
      @registry.cancel(id, cancellation)
      pending.append(@family.children_of(id))
    }
  }
}

// Removes a scope, and cancels whatever is still running inside it.
pub fn Tree.finish(edit self, id: ScopeId) -> Scope<Reason>? {
  cancellation = Cancellation<Reason> { cause: :parent_finished, origin: id, at: @now }
  for child in @family.children_of(id) { @cancel(child, cancellation) }
  @family.remove(id)
  @registry.remove(id)
}
