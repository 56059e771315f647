// The rules of nesting: what a scope takes from its parent, and how a cancellation spreads.

import ./deadlines { Cancellation, Grace, ScopeId }
import ./family { Family }
import ./registry { Registry, Scope }

pub type Tree<Reason: Owned + Copy> {
  pub registry: Registry<Reason>,
  family: Family,
  pub readonly now: MonotonicTime,
}

pub fn Tree.new() -> Tree<Reason> {
  Tree { registry: Registry.new(), family: Family.new(), now: MonotonicTime.distant_past() }
}

// Applies the deadlines and grace periods that end by `now`, earliest first. If the time has gone
// backwards, the tree stays at the latest time that it was given.
pub fn Tree.advance(edit self, now: MonotonicTime) {
  @now = max(@now, now)

  // A parent is older than its children, so it goes first when they share a deadline.
  while @registry.first_timer() is some((due, id)) and due <= @now {
    match @registry.scopes[id].cancellation() {
      none => @cancel(id, Cancellation { cause: :deadline, origin: id, at: due })
      some(cancellation) => @registry.mark_overrun(id, cancellation)
    }
  }
}

// The child of a cancelled scope is cancelled from the start, along with its parent.
pub fn Tree.add_child(
  edit self,
  parent_id: ScopeId,
  wanted_deadline: MonotonicTime,
  grace: Grace,
) -> ScopeId {
  parent = @registry.scopes[parent_id]
  id = @registry.add(min(wanted_deadline, parent.deadline), grace, parent.grace_end)
  @family.link(id, parent_id)
  if parent.cancellation() is some(cancellation) {
    _ = @registry.cancel(id, cancellation, parent.grace_end)
  }

  id
}

// Cancels a scope and its descendants, each before its own children, unless it isn't running.
pub fn Tree.cancel(edit self, top: ScopeId, cancellation: Cancellation<Reason>) {
  if not @registry.is_running(top) { return }

  // A list takes the place of recursion, so that a tree can be any depth. The walk goes on through
  // scopes that were already cancelled, as long as it shortens their grace periods.
  var pending: List<ScopeId> = [top]
  while pending.pop() is some(id) {
    if @registry.cancel(id, cancellation, @grace_limit(id)) {
      pending.append(@family.children_of(id))
    }
  }
}

fn Tree.grace_limit(self, id: ScopeId) -> MonotonicTime {
  parent = @family.parents.get(id) else return MonotonicTime.distant_future()
  @registry.scopes[parent].grace_end
}

// Removes a scope, and cancels whatever is still running inside it.
pub fn Tree.finish(edit self, id: ScopeId) -> Scope<Reason>? {
  cancellation = Cancellation<Reason> { cause: :parent_finished, origin: id, at: @now }
  for child in @family.children_of(id) { @cancel(child, cancellation) }
  @family.remove(id)
  @registry.remove(id)
}
