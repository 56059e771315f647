// Finishing a scope, which cancels the scopes that it leaves behind.

part of tree

// Removes a scope, and cancels its running children and their descendants.
pub fn Tree.finish(edit self, id: ScopeId) -> Scope<Reason>? {
  claim @now == old @now and not @registry.scopes.has(id)
  claim (result is not none) == (old @registry).scopes.has(id)
  claim if result is some(scope) { identical(scope.state, (old @registry).scopes[id].state) }
  claim if result is not none { @registry.has_finished(id) }
  claim if result is some(scope) and scope.cancellation() is some(why) {
    @registry.has_reported(id, why)
  }

  claim if result is some(scope) and scope.state is not :running {
    @registry.last_reported_end(id) == (old @registry).scopes[id].grace_end
      and @registry.overruns(id) == if scope.state is :overrun(_) { 1 } else { 0 }
  }

  claim every other, scope in old @registry.scopes {
    other == id
      or (@registry.scopes.has(other)
        and (scope.cleanup_depth > 0 or @registry.scopes[other].deadline == scope.deadline)
        and @registry.scopes[other].cleanup_depth == scope.cleanup_depth
        and @registry.scopes[other].grace == scope.grace
        and @family.parents.get(other) == (old @family).parent_without(other, id))
  }

  claim @gives_grace_due(old @registry) and @gives_deadlines_due(old @registry)
  claim @registry.spares_time_until(@now, old @registry)
  claim @registry.only_cancelled_with(
    Cancellation { cause: :parent_finished, origin: id, at: @now },
    old @registry,
  )

  claim if (old @registry).is_running(id) { @registry.reports(id).size == 0 }
  claim every other: ScopeId {
    @registry.is_running(other)
      == ((old @registry).is_running(other)
        and other != id
        and not (old self).is_left_by(other, id))
  }

  @cancel_children(id)
  prove every child, parent in @family.parents {
    if parent == id {
      not @registry.is_running(child)
        and @registry.scopes[child].deadline == (old @registry).scopes[child].deadline
        and @registry.scopes[child].grace_end
          == min((old @registry).scopes[child].grace_end, @registry.scopes[child].full_grace_end())
    }
  }

  spec before = self
  remove_from_family(edit @family, @registry, id)
  prove every child, parent in @family.parents {
    child != id and parent != id and before.registry.is_within(child, parent)
  }

  prove every child, parent in @family.parents {
    before.family.parents.get(child) == parent or before.family.parents.get(child) == id
  }

  prove every child, parent in @family.parents { parent.number < child.number }

  @registry.remove(id)
}

// Cancels the running children of a scope that's about to finish. Its orphans needn't be
// visited, since they've been cancelled already.
fn Tree.cancel_children(edit self, id: ScopeId) {
  claim @now == old @now and identical(@family, old @family)
  claim @registry.has_scopes_of(old @registry) and @registry.follows(old @registry)
  claim identical(@registry.scopes.get(id), (old @registry).scopes.get(id))
  claim every other: ScopeId {
    @registry.is_running(other)
      == ((old @registry).is_running(other) and not (old self).is_left_by(other, id))
  }

  claim @gives_grace_due(old @registry) and @gives_deadlines_due(old @registry)
  claim @registry.spares_time_until(@now, old @registry)
  claim @registry.only_cancelled_with(
    Cancellation { cause: :parent_finished, origin: id, at: @now },
    old @registry,
  )

  cancellation = Cancellation<Reason> { cause: :parent_finished, origin: id, at: @now }
  children = @family.own_children_of(id)
  for index, child in children {
    // Only the registry changes.
    invariant @now == old @now and identical(@family, old @family)
    invariant @registry.has_scopes_of(old @registry) and @registry.follows(old @registry)
    invariant every done in children[..index] { not @registry.is_running(done) }

    // No grace period is cut to end in the past.
    invariant @registry.spares_time_until(@now, old @registry)

    // Only the children and their descendants stop.
    invariant every other: ScopeId {
      (old self).is_left_by(other, id)
        or @registry.is_running(other) == (old @registry).is_running(other)
    }

    // The finishing scope itself is left alone.
    invariant identical(@registry.scopes.get(id), (old @registry).scopes.get(id))
    invariant @gives_grace_due(old @registry)
    invariant @gives_deadlines_due(old @registry)

    prove every other: ScopeId {
      if @family.is_under(other, child) { other != id and @family.branch_of(other, id) == child }
    } by {
      is_in_branch(@family, other, child, id)
    }

    @cancel(child, cancellation)
  }

  prove every other: ScopeId {
    if @is_left_by(other, id) { not @registry.is_running(other) }
  } by {
    stops_with_children(self, other, id)
  }
}

// Whether a scope is a child or a cleanup scope of `finished`, or a descendant of one of those.
pub spec fn Tree.is_left_by(self, id: ScopeId, finished: ScopeId) -> Bool {
  @family.branch_of(id, finished) is some(child) and @registry.has_same_depth(id, child)
}
