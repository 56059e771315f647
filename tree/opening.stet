// Opening a scope, which takes its limits from the scope above it.

part of tree

pub fn Tree.add_root(edit self, deadline: MonotonicTime, grace: Grace) -> ScopeId {
  @registry.add(deadline, grace, MonotonicTime.distant_future(), opened_in: none, cleanup_depth: 0)
}

// The child of a cancelled scope is cancelled from the start, by whichever came first of its own
// deadline and its parent's cancellation.
internal fn Tree.add_child(
  edit self,
  parent_id: ScopeId,
  wanted_deadline: MonotonicTime,
  grace: Grace,
) -> ScopeId {
  proved require @registry.scopes.has(parent_id)
  claim @now == old @now and @registry.keeps_others(old @registry, result)
  claim if (old self).dates_cancellations_in_time() { @dates_cancellations_in_time() }
  claim not (old @registry).scopes.has(result) and not (old @registry).has_finished(result)
  claim @family.parents.get(result) == parent_id and @registry.has_same_depth(result, parent_id)
  claim every other: ScopeId {
    other == result or @family.parents.get(other) == (old @family).parents.get(other)
  }

  claim @registry.scopes.get(result) is some(child)
    and child.deadline == min(wanted_deadline, @registry.scopes[parent_id].deadline)
    and child.grace == grace
    and child.grace_end == min(child.full_grace_end(), @registry.scopes[parent_id].grace_end)
  claim match (old @registry).scopes[parent_id].cancellation() {
    none => @registry.is_running(result)
    some(why) => @registry.scopes.get(result) is some(child)
      and identical(
        child.cancellation(),
        some(
          if child.deadline < why.at {
            Cancellation<Reason> { cause: :deadline, origin: result, at: child.deadline }
          } else {
            why
          }
        ),
      )
  }

  parent = @registry.scopes[parent_id]
  deadline = min(wanted_deadline, parent.deadline)
  id = @registry.add(deadline, grace, parent.grace_end, parent_id, parent.cleanup_depth)
  @family.link(id, parent_id)
  if parent.cancellation() is some(inherited) {
    cancellation = if deadline < inherited.at {
      Cancellation<Reason> { cause: :deadline, origin: id, at: deadline }
    } else {
      inherited
    }

    @registry.cancel(id, cancellation, parent.grace_end)
  }

  proof new_child_keeps_the_rules(old self, @registry, @family, id, parent_id)
  id
}

// A cleanup scope runs in its owner's grace period.
internal fn Tree.add_cleanup(
  edit self,
  owner_id: ScopeId,
  wanted_deadline: MonotonicTime,
  grace: Grace,
) -> ScopeId {
  proved require @registry.scopes.has(owner_id)
  claim @now == old @now and @registry.keeps_others(old @registry, result)
  claim @registry.is_running(result)
  claim if (old self).dates_cancellations_in_time() { @dates_cancellations_in_time() }

  owner = @registry.scopes[owner_id]
  deadline = min(wanted_deadline, owner.grace_end)
  id = @registry.add(deadline, grace, owner.grace_end, owner_id, owner.cleanup_depth + 1)
  @family.link(id, owner_id)
  proof new_child_keeps_the_rules(old self, @registry, @family, id, owner_id)
  id
}
