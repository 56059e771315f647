// The care of orphans, which are the scopes that have outlived the parent that they were opened in.
// An orphan's guardian is the nearest unfinished scope above it, and still limits its time.

part of tree

// Leaves a finishing scope's children to its parent, as orphans. Those that were orphans already
// are only visited if they've been shortened since, or the first time that they pass out of a
// cleanup scope. From then on, it's their guardian's grace end that limits their deadlines.
fn remove_from_family<Reason: Owned + Copy>(
  edit family: Family,
  registry: Registry<Reason>,
  id: ScopeId,
) {
  proved require every child, parent in family.parents {
    parent.number < child.number
      and registry.is_within(child, parent)
      and (parent != id or not registry.is_running(child))
  }

  proved require every child, orphan in family.orphans.by_id {
    registry.is_over_by(child, orphan.latest_end)
  }

  proved require tracks_orphan_deadlines(family, registry)

  claim tracks_orphan_deadlines(family, registry)
  claim not family.parents.has(id) and not family.orphans.by_id.has(id)
  claim every other: ScopeId {
    other == id or family.parents.get(other) == (old family).parent_without(other, id)
  }

  claim every child, orphan in family.orphans.by_id {
    registry.is_over_by(child, orphan.latest_end)
  }

  scope = registry.scopes.get(id) else return
  guardian_depth = if scope.cleanup_depth > 0 and family.parent_of(id) is some(guardian) {
    registry.scopes[guardian].cleanup_depth
  } else {
    0
  }

  var children = family.children_that_may_outlast(id, scope.grace_end)
  if scope.cleanup_depth > 0 {
    is_leaving_cleanup = scope.cleanup_depth > guardian_depth
    cutoff = if is_leaving_cleanup { MonotonicTime.distant_past() } else { scope.deadline }
    children.append(family.orphans_due_after(id, cutoff))
  }

  prove every child in children { family.parents.get(child) == id }
  for index, child in children {
    invariant identical(family.parents, old family.parents)
    invariant every other, parent in family.parents {
      parent != id or family.orphans.by_id.has(other) or children[index..].has(other)
    }

    invariant every other, parent in family.parents {
      if parent == id {
        children[index..].has(other)
          or tracks_deadline(family, other, registry.scopes[other], guardian_depth)
      } else {
        tracks_deadline(
          family,
          other,
          registry.scopes[other],
          registry.scopes[parent].cleanup_depth,
        )
      }
    }

    invariant every other, orphan in family.orphans.by_id {
      registry.is_over_by(other, orphan.latest_end)
    }

    Scope { cleanup_depth, deadline, grace_end, .. } = registry.scopes[child]
    if cleanup_depth > guardian_depth {
      family.make_orphan(child, id, max(deadline, grace_end))
    } else {
      family.make_orphan(child, id, grace_end, if cleanup_depth > 0 { deadline } else { none })
    }
  }

  spec before = family
  family.remove(id)
  proof orphans_stay_tracked(before, family, registry, id, guardian_depth)
}

// Whether the family can find every orphan whose deadline has to move when its guardian changes.
spec fn tracks_orphan_deadlines<Reason: Owned + Copy>(
  family: Family,
  registry: Registry<Reason>,
) -> Bool {
  every child, parent in family.parents {
    registry.scopes.has(child)
      and registry.scopes.has(parent)
      and tracks_deadline(
        family,
        child,
        registry.scopes[child],
        registry.scopes[parent].cleanup_depth,
      )
  }
}

spec fn tracks_deadline<Reason: Owned + Copy>(
  family: Family,
  id: ScopeId,
  scope: Scope<Reason>,
  guardian_depth: Int,
) -> Bool {
  end = family.orphans.latest_end_of(id) else return true
  if scope.cleanup_depth > guardian_depth { return scope.deadline <= end }
  scope.cleanup_depth == 0
    or (family.orphan_deadlines.latest_end_of(id) is some(latest) and scope.deadline <= latest)
}
