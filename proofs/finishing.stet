// Lemmas on the scopes that a finished scope leaves behind.

part of tree

// If none of a scope's children is running, then none of their descendants is.
proof fn stops_with_children<Reason: Owned + Copy>(tree: Tree<Reason>, id: ScopeId, top: ScopeId) {
  require every child, parent in tree.family.parents {
    parent != top or not tree.registry.is_running(child)
  }

  claim if tree.is_left_by(id, top) { not tree.registry.is_running(id) }

  if tree.family.branch_of(id, top) is some(child) { is_within_ancestor(tree, id, child) }
}

// Needs that were worked out for the orphans' next guardian are right once they've passed to it.
proof fn needs_stay_known<Reason: Owned + Copy>(
  before: Family,
  family: Family,
  registry: Registry<Reason>,
  id: ScopeId,
  guardian_depth: Int,
) {
  require every child, parent in before.parents {
    registry.scopes.has(child)
      and registry.scopes.has(parent)
      and if before.needs_of(child) is some(needs) {
        covers(
          needs,
          registry.scopes[child],
          if parent == id { guardian_depth } else { registry.scopes[parent].cleanup_depth },
        )
      }
  }

  require if before.parents.get(id) is some(guardian) {
    registry.scopes.get(guardian)?.cleanup_depth == guardian_depth
  }

  require every child, parent in family.parents {
    before.parent_without(child, id) == parent and family.needs_of(child) == before.needs_of(child)
  }

  claim knows_what_orphans_need(registry, family)
}
