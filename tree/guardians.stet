// The care of orphans, which are the scopes that have outlived the parent that they were opened in.
// An orphan's guardian is the nearest unfinished scope above it, and still limits its time.

part of tree

// Leaves a finishing scope's children to its parent, as orphans. Those that were orphans already
// are only visited if they've been shortened since, or the first time that they pass out of a
// cleanup scope, which changes what they need.
fn remove_from_family<Reason: Owned + Copy>(
  edit family: Family,
  registry: Registry<Reason>,
  id: ScopeId,
) {
  proved require has_sound_links(registry, family) and knows_what_orphans_need(registry, family)
  proved require every child, parent in family.parents {
    parent != id or not registry.is_running(child)
  }

  claim knows_what_orphans_need(registry, family)
  claim not family.parents.has(id) and family.needs_of(id) is none
  claim every other: ScopeId {
    other == id or family.parents.get(other) == (old family).parent_without(other, id)
  }

  scope = registry.scopes.get(id) else return
  guardian_depth = depth_above(registry, family, id, scope)
  is_in_guardians_cleanup = scope.cleanup_depth > 0 and scope.cleanup_depth == guardian_depth
  deadline = if is_in_guardians_cleanup { some(scope.deadline) } else { none }
  var children = family.children_that_may_not_fit(id, scope.grace_end, deadline)
  if scope.cleanup_depth > guardian_depth { children.append(family.orphans_needing_a_deadline(id)) }

  prove every child in children { family.parents.get(child) == id }
  for index, child in children {
    invariant identical(family.parents, old family.parents)
    invariant every other, parent in family.parents {
      parent == id or family.needs_of(other) == (old family).needs_of(other)
    }

    invariant every other, parent in family.parents {
      if parent == id and not children[index..].has(other) {
        family.needs_of(other) is some(needs)
          and covers(needs, registry.scopes[other], guardian_depth)
      }
    }

    family.make_orphan(child, id, needs_for(registry.scopes[child], guardian_depth))
  }

  spec before = family
  family.remove(id)
  proof needs_stay_known(before, family, registry, id, guardian_depth)
}

// The cleanup depth of a scope's parent, or 0 if it has none.
fn depth_above<Reason: Owned + Copy>(
  registry: Registry<Reason>,
  family: Family,
  id: ScopeId,
  scope: Scope<Reason>,
) -> Int {
  proved require if family.parents.get(id) is some(parent) { registry.scopes.has(parent) }

  // Most scopes are outside cleanup, and so are their parents, which saves looking them up.
  if scope.cleanup_depth == 0 { return 0 }
  parent = family.parent_of(id) else return 0
  registry.scopes[parent].cleanup_depth
}

// An orphan's grace end has to fit its guardian's. What limits its deadline depends on where it is.
fn needs_for<Reason: Owned + Copy>(orphan: Scope<Reason>, guardian_depth: Int) -> Needs {
  if orphan.cleanup_depth > guardian_depth {
    // It's in cleanup that runs in its guardian's grace period, so that limits its deadline too.
    Needs { grace_end: max(orphan.deadline, orphan.grace_end), deadline: none }
  } else if orphan.cleanup_depth > 0 {
    // They're in the same cleanup scope, where the guardian's deadline can come forward.
    Needs { grace_end: orphan.grace_end, deadline: orphan.deadline }
  } else {
    // Outside cleanup, no deadline comes forward.
    Needs { grace_end: orphan.grace_end, deadline: none }
  }
}

// Whether every orphan has been cancelled, and the family can find each one that has to change when
// its guardian does.
spec fn knows_what_orphans_need<Reason: Owned + Copy>(
  registry: Registry<Reason>,
  family: Family,
) -> Bool {
  every child, parent in family.parents {
    registry.scopes.has(child)
      and registry.scopes.has(parent)
      and if family.needs_of(child) is some(needs) {
        covers(needs, registry.scopes[child], registry.scopes[parent].cleanup_depth)
      }
  }
}

// Whether an orphan has been cancelled, and fits any guardian at this depth that meets these needs.
spec fn covers<Reason: Owned + Copy>(
  needs: Needs,
  orphan: Scope<Reason>,
  guardian_depth: Int,
) -> Bool {
  orphan.state is not :running
    and orphan.grace_end <= needs.grace_end
    and if orphan.cleanup_depth > guardian_depth {
      orphan.deadline <= needs.grace_end
    } else {
      orphan.cleanup_depth == 0 or (needs.deadline is some(need) and orphan.deadline <= need)
    }
}
