// The rules of nesting: what a scope takes from its parent, and how a cancellation spreads.
//
// A cleanup scope is linked to its owner as a child is to its parent, so inside the package
// "parent" and "child" cover those too. What sets it apart is its greater `cleanup_depth`. A
// scope's descendants are only those under it that have the same depth as it has.

part proofs/tree

import ./deadlines { Cancellation, Event, Grace, ScopeId }
import ./family { Family }
import ./registry { Registry, Scope, latest_deadline }

pub type Tree<Reason: Owned + Copy> {
  pub readonly registry: Registry<Reason>,
  pub readonly family: Family,
  pub readonly now: MonotonicTime,
}
  claim every child, parent in @family.parents {
    parent.number < child.number and @registry.scopes.has(child) and @registry.scopes.has(parent)
  }
  claim every child, parent in @family.parents { @registry.is_within(child, parent) }
  claim runs_where_opened(@registry, @family)

  // A running scope has all of its grace period still to come, as far as its parent's allows.
  claim every id, scope in @registry.scopes {
    if scope.state is :running and not @family.parents.has(id) {
      scope.grace_end == scope.full_grace_end()
    }
  }

  claim every child, parent in @family.parents {
    if @registry.is_running(child) {
      @registry.scopes[child].grace_end
        == min(@registry.scopes[child].full_grace_end(), @registry.scopes[parent].grace_end)
    }
  }

  claim every _, scope in @registry.scopes {
    if scope.state is :overrun(_) { scope.grace_end <= @now }
  }

  // An orphan has been cancelled, and its grace period ends by the time that the family has for it.
  claim every id, orphan in @family.orphans.by_id { @registry.is_over_by(id, orphan.latest_end) }
  claim tracks_orphan_deadlines(@family, @registry)

  claim every pub method except [take_events] { @registry.follows(old @registry) }

pub fn Tree.new() -> Tree<Reason> {
  Tree { registry: Registry.new(), family: Family.new(), now: MonotonicTime.distant_past() }
}

// Applies the deadlines and grace periods that end by `now`, earliest first. If the time has gone
// backwards, the tree stays at the latest time that it was given.
pub fn Tree.advance(edit self, now: MonotonicTime) {
  claim @now == max(old @now, now) and identical(@family, old @family)
  claim @registry.has_scopes_of(old @registry) and @registry.keeps_limits_of(old @registry)
  claim every id: ScopeId { @registry.is_running(id) == (old self).runs_at(id, now) }
  claim every id, scope in old @registry.scopes {
    if scope.state is :running and not @registry.is_running(id) {
      (old self).is_timeout_reported(id, @registry)
    }
  }

  claim every _, scope in @registry.scopes {
    if scope.due() is some(due) { due > @now }
  }

  claim (@registry.events.size > old @registry.events.size)
    == (old @registry).has_change_due_by(@now)
  claim if (old self).dates_cancellations_in_time() { @dates_cancellations_in_time() } by {
    timeouts_are_in_time(old self, self)
  }

  @now = max(@now, now)

  // A parent is older than its children, so it goes first when they share a deadline.
  while @registry.first_timer() is some((due, id)) and due <= @now {
    decreases @registry.weight()
    invariant @registry.has_scopes_of(old @registry) and @registry.follows(old @registry)

    // A timeout moves no deadline or grace end.
    invariant @registry.keeps_limits_of(old @registry)
    invariant every _, scope in @registry.scopes {
      if scope.state is :overrun(_) { scope.grace_end <= @now }
    }

    invariant identical(@registry, old @registry)
      or (@registry.events.size > old @registry.events.size
        and (old @registry).has_change_due_by(@now))
    invariant every other: ScopeId { @runs_at(other, now) == (old self).runs_at(other, now) }

    // Whatever has stopped so far was reported as a timeout.
    invariant every other, scope in old @registry.scopes {
      if scope.state is :running and not @registry.is_running(other) {
        (old self).is_timeout_reported(other, @registry)
      }
    }

    spec before = self
    @apply_timer(id)
    proof timeouts_add_up(old self, before, @registry)
  }
}

// Times out the scope that's due first, or marks it as overrun.
fn Tree.apply_timer(edit self, id: ScopeId) {
  proved require @registry.first_timer() is some((due, first)) and first == id and due <= @now
  claim @now == old @now and identical(@family, old @family)
  claim @registry.has_scopes_of(old @registry) and @registry.keeps_limits_of(old @registry)
  claim @registry.follows(old @registry) and @registry.weight() < (old @registry).weight()
  claim @registry.events.size > old @registry.events.size
  claim every other: ScopeId {
    (old @registry).is_running(other) or not @registry.is_running(other)
  }

  claim every other, scope in old @registry.scopes {
    if scope.state is :running and not @registry.is_running(other) {
      scope.deadline <= @now and (old self).is_timeout_reported(other, @registry)
    }
  }

  match @registry.scopes[id].cancellation() {
    none => @time_out(id)
    some(cancellation) => @registry.mark_overrun(id, cancellation)
  }
}

// Cancels the running scope whose deadline comes first.
fn Tree.time_out(edit self, id: ScopeId) {
  proved require @registry.is_running(id) and @has_own_deadline(id, @registry.scopes[id].deadline)
  proved require every _, scope in @registry.scopes {
    if scope.state is :running { scope.deadline >= @registry.scopes[id].deadline }
  }

  claim @now == old @now and identical(@family, old @family)
  claim @registry.has_scopes_of(old @registry) and @registry.keeps_limits_of(old @registry)
  claim @registry.follows(old @registry) and @registry.weight() < (old @registry).weight()
  claim @registry.events.size > old @registry.events.size
  claim every other: ScopeId {
    (old @registry).is_running(other) or not @registry.is_running(other)
  }

  claim every other, scope in old @registry.scopes {
    if scope.state is :running and not @registry.is_running(other) {
      scope.deadline == (old @registry).scopes[id].deadline
        and (old self).is_timeout_reported(other, @registry)
    }
  }

  proof descendants_are_within(self, id)
  @cancel(id, Cancellation { cause: :deadline, origin: id, at: @registry.scopes[id].deadline })

  // No limit has moved, since a running scope's grace end was already counted from its deadline.
  proof time_lasts_until(self, old @registry, MonotonicTime.distant_future())
}

pub fn Tree.add_root(edit self, deadline: MonotonicTime, grace: Grace) -> ScopeId {
  @registry.add(deadline, grace, MonotonicTime.distant_future(), opened_in: none, cleanup_depth: 0)
}

// The child of a cancelled scope is cancelled from the start, by whichever came first of its own
// deadline and its parent's cancellation.
internal fn Tree.add_child(
  edit self,
  parent_id: ScopeId,
  wanted_deadline: MonotonicTime,
  grace: Grace,
) -> ScopeId {
  proved require @registry.scopes.has(parent_id)
  claim @now == old @now and @registry.keeps_others(old @registry, result)
  claim if (old self).dates_cancellations_in_time() { @dates_cancellations_in_time() }
  claim match (old @registry).scopes[parent_id].cancellation() {
    none => @registry.is_running(result)
    some(why) => @registry.scopes.get(result) is some(child)
      and identical(
        child.cancellation(),
        some(
          if child.deadline < why.at {
            Cancellation<Reason> { cause: :deadline, origin: result, at: child.deadline }
          } else {
            why
          }
        ),
      )
  }

  parent = @registry.scopes[parent_id]
  deadline = min(wanted_deadline, parent.deadline)
  id = @registry.add(deadline, grace, parent.grace_end, parent_id, parent.cleanup_depth)
  @family.link(id, parent_id)
  if parent.cancellation() is some(inherited) {
    cancellation = if deadline < inherited.at {
      Cancellation<Reason> { cause: :deadline, origin: id, at: deadline }
    } else {
      inherited
    }

    _ = @registry.cancel(id, cancellation, parent.grace_end)
  }

  proof new_child_keeps_the_rules(old self, @registry, @family, id, parent_id)
  id
}

// A cleanup scope runs in its owner's grace period.
internal fn Tree.add_cleanup(
  edit self,
  owner_id: ScopeId,
  wanted_deadline: MonotonicTime,
  grace: Grace,
) -> ScopeId {
  proved require @registry.scopes.has(owner_id)
  claim @now == old @now and @registry.keeps_others(old @registry, result)
  claim @registry.is_running(result)
  claim if (old self).dates_cancellations_in_time() { @dates_cancellations_in_time() }

  owner = @registry.scopes[owner_id]
  deadline = min(wanted_deadline, owner.grace_end)
  id = @registry.add(deadline, grace, owner.grace_end, owner_id, owner.cleanup_depth + 1)
  @family.link(id, owner_id)
  proof new_child_keeps_the_rules(old self, @registry, @family, id, owner_id)
  id
}

// Moves a running scope's deadline as close to the one it wants as its parent allows, unless it's
// later already.
internal fn Tree.renew(edit self, id: ScopeId, wanted_deadline: MonotonicTime) {
  proved require @registry.is_running(id)
  claim @now == old @now and identical(@family, old @family)
  claim identical(@registry.events, old @registry.events)
  claim every other: ScopeId {
    @registry.scopes.has(other) == (old @registry).scopes.has(other)
  }

  claim @registry.scopes[id].deadline
    == max((old @registry).scopes[id].deadline, min(wanted_deadline, (old self).ceiling_of(id)))
  claim every other, scope in @registry.scopes {
    before = (old @registry).scopes[other]
    identical(scope, Scope { ..before, deadline: scope.deadline, grace_end: scope.grace_end })
      and (other == id or scope.deadline == before.deadline)
      and scope.grace_end >= before.grace_end
      and (scope.grace_end == before.grace_end
        or (scope.state is :running and @family.is_under(other, id)))
  }

  claim if @registry.scopes[id].deadline == (old @registry).scopes[id].deadline {
    identical(self, old self)
  }

  scope = @registry.scopes[id]
  (deadline, grace_limit) = match @family.parent_of(id) {
    some(parent_id) => {
      parent = @registry.scopes[parent_id]
      (min(wanted_deadline, parent.deadline_limit(scope)), parent.grace_end)
    }
    none => (wanted_deadline, MonotonicTime.distant_future())
  }

  if deadline <= scope.deadline { return }

  // No other scope is short of grace. Saying so makes the proof much quicker.
  prove every other, _ in @registry.scopes { has_full_grace(@registry, @family, other) }
  if @registry.postpone(id, deadline, grace_limit) { spread_grace(edit @registry, @family, id) }
}

// Gives a scope's running descendants the grace that its later grace end has made room for. The
// walk only visits children that were held back by a scope that has gained, and so gain too.
fn spread_grace<Reason: Owned + Copy>(
  edit registry: Registry<Reason>,
  family: Family,
  top: ScopeId,
) {
  proved require registry.scopes.has(top)
  proved require every child, parent in family.parents {
    parent.number < child.number and registry.is_within(child, parent)
  }

  proved require runs_where_opened(registry, family)
  proved require every id, _ in registry.scopes {
    family.parents.get(id) == top or has_full_grace(registry, family, id)
  }

  claim registry.only_adds_grace_to(old registry) and registry.follows(old registry)
  claim identical(registry.events, old registry.events)
  claim every child, parent in family.parents { registry.is_within(child, parent) }
  claim every id, _ in registry.scopes { has_full_grace(registry, family, id) }
  claim every id, scope in registry.scopes {
    family.is_under(id, top) or scope.grace_end == (old registry).scopes[id].grace_end
  }

  var pending = registry.children_held_back_by(top)
  while pending.pop() is some(id) {
    decreases (registry.headroom(), pending.size)
    invariant registry.only_adds_grace_to(old registry) and registry.follows(old registry)
    invariant every child, parent in family.parents { registry.is_within(child, parent) }
    invariant every waiting in pending {
      registry.scopes.has(waiting) and family.is_under(waiting, top)
    }

    invariant every other, _ in registry.scopes {
      pending.has(other) or has_full_grace(registry, family, other)
    }

    invariant every other, scope in registry.scopes {
      family.is_under(other, top) or scope.grace_end == (old registry).scopes[other].grace_end
    }

    if not top_up_grace(edit registry, family, id) { continue }

    // Only its children can now be short of grace that there's room for.
    children = registry.children_held_back_by(id)
    prove runs_where_opened(registry, family)
    prove every other, _ in registry.scopes {
      pending.has(other) or children.has(other) or has_full_grace(registry, family, other)
    }

    pending.append(children)
  }
}

// Gives a running scope all the grace that its parent allows. Returns whether it gained any.
fn top_up_grace<Reason: Owned + Copy>(
  edit registry: Registry<Reason>,
  family: Family,
  id: ScopeId,
) -> Bool {
  proved require registry.scopes.has(id)
  proved require every child, parent in family.parents {
    parent.number < child.number and registry.is_within(child, parent)
  }

  claim registry.keeps_others(old registry, id) and registry.only_adds_grace_to(old registry)
  claim registry.follows(old registry) and identical(registry.events, old registry.events)
  claim every child, parent in family.parents { registry.is_within(child, parent) }
  claim has_full_grace(registry, family, id)

  // Only its children can have come to be short of grace.
  claim every other, _ in registry.scopes {
    if family.parents.get(other) != id and has_full_grace(old registry, family, other) {
      has_full_grace(registry, family, other)
    }
  }

  claim if result {
    registry.headroom() < (old registry).headroom()
  } else {
    identical(registry, old registry)
  }

  parent =
    family.parent_of(id) else return registry.restore_grace(id, MonotonicTime.distant_future())
  registry.restore_grace(id, registry.scopes[parent].grace_end)
}

// Cancels a scope and its descendants, each before its own children, unless it isn't running.
pub fn Tree.cancel(edit self, top: ScopeId, cancellation: Cancellation<Reason>) {
  claim @now == old @now and identical(@family, old @family)
  claim @registry.has_scopes_of(old @registry)
  claim every id: ScopeId {
    @registry.is_running(id)
      == ((old @registry).is_running(id) and not (old self).descends_from(id, top))
  }

  claim @registry.only_cancelled_with(cancellation, old @registry)
  claim @gives_grace_due(old @registry) and @gives_deadlines_due(old @registry)
  claim @registry.spares_time_until(cancellation.at, old @registry)
  claim every id: ScopeId {
    @family.is_under(id, top) or identical(@registry.scopes.get(id), (old @registry).scopes.get(id))
  }

  claim @registry.reports_ends_since(old @registry)
  claim if (old @registry).is_running(top) {
    @registry.weight() < (old @registry).weight()
      and @registry.events.size > old @registry.events.size
  } else {
    identical(self, old self)
  }

  proof descendants_are_within(self, top)
  if not @registry.is_running(top) { return }

  spread(edit @registry, @family, top, cancellation)
  prove @gives_grace_due(old @registry)
  prove @gives_deadlines_due(old @registry)
  proof descendants_are_within(self, top)
  proof time_lasts_until(self, old @registry, cancellation.at)
}

// Carries a cancellation down from a running scope. A list takes the place of recursion, so that a
// tree can be any depth. The walk goes on through scopes that were already cancelled, as long as it
// shortens their grace periods. In the cleanup scopes that those own, it only shortens the time.
fn spread<Reason: Owned + Copy>(
  edit registry: Registry<Reason>,
  family: Family,
  top: ScopeId,
  cancellation: Cancellation<Reason>,
) {
  proved require registry.is_running(top)
  proved require every child, parent in family.parents {
    parent.number < child.number and registry.is_within(child, parent)
  }

  proved require every id, orphan in family.orphans.by_id {
    registry.is_over_by(id, orphan.latest_end)
  }

  proved require tracks_orphan_deadlines(family, registry)
  proved require every id, scope in registry.scopes {
    if family.is_under(id, top) { scope.cleanup_depth >= registry.scopes[top].cleanup_depth }
  }

  claim not registry.is_running(top) and registry.weight() < (old registry).weight()
  claim registry.events.size > old registry.events.size
  claim registry.has_scopes_of(old registry) and registry.follows(old registry)
  claim registry.only_cancelled_with(cancellation, old registry)
  claim registry.reports_ends_since(old registry)
  claim cuts_no_grace_needlessly(registry, family, old registry)
  claim moves_no_deadline_needlessly(registry, family, old registry)
  claim only_shortens_below((old registry).scopes[top].cleanup_depth, registry, old registry)
  claim every child, parent in family.parents { registry.is_within(child, parent) }
  claim every id: ScopeId {
    family.is_under(id, top) or identical(registry.scopes.get(id), (old registry).scopes.get(id))
  }

  cancelled_depth = registry.scopes[top].cleanup_depth
  var pending: List<ScopeId> = [top]
  while pending.pop() is some(id) {
    decreases (registry.weight(), pending.size)
    invariant registry.weight() <= (old registry).weight()
    invariant registry.is_running(top) or registry.weight() < (old registry).weight()
    invariant registry.is_running(top) or registry.events.size > old registry.events.size
    invariant registry.has_scopes_of(old registry) and registry.follows(old registry)
    invariant registry.only_cancelled_with(cancellation, old registry)
    invariant registry.reports_ends_since(old registry)
    invariant cuts_no_grace_needlessly(registry, family, old registry)
    invariant moves_no_deadline_needlessly(registry, family, old registry)
    invariant only_shortens_below(cancelled_depth, registry, old registry)
    invariant every waiting in pending {
      registry.scopes.has(waiting) and family.is_under(waiting, top)
    }

    invariant pending.has(top) or not registry.is_running(top)
    invariant every child, parent in family.parents {
      pending.has(child) or registry.is_within(child, parent)
    }

    invariant every other: ScopeId {
      family.is_under(other, top)
        or identical(registry.scopes.get(other), (old registry).scopes.get(other))
    }

    spec before = registry
    Scope { cleanup_depth, deadline, grace_end, .. } = registry.scopes[id]
    prove if family.parents.get(id) is some(parent) {
      (old registry).is_within(id, parent)
        and (family.is_under(parent, top)
          or identical(registry.scopes[parent], (old registry).scopes[parent]))
        and (id == top or family.is_under(parent, top))
    }

    has_changed =
      fit_to_parent(edit registry, family, id, cleanup_depth > cancelled_depth, cancellation)
    proof reports_add_up(old registry, before, registry, cancellation)
    proof cuts_add_up(old registry, before, registry, family)

    // Only the links to this scope's own children can have been broken.
    prove every child, parent in family.parents {
      if child == id or (parent != id and before.is_within(child, parent)) {
        registry.is_within(child, parent)
      }
    }

    if has_changed {
      pending.append(affected_children(registry, family, id, deadline, grace_end))
    }
  }
}

// Has one scope keep to its parent's limits, and cancels it unless it's spared. Returns whether
// anything changed.
fn fit_to_parent<Reason: Owned + Copy>(
  edit registry: Registry<Reason>,
  family: Family,
  id: ScopeId,
  is_spared: Bool,
  cancellation: Cancellation<Reason>,
) -> Bool {
  proved require registry.scopes.has(id)
  proved require if family.parents.get(id) is some(parent) {
    parent != id
      and registry.scopes.has(parent)
      and registry.scopes[id].cleanup_depth >= registry.scopes[parent].cleanup_depth
  }

  proved require if is_spared {
    family.parents.has(id) and registry.scopes[id].cleanup_depth > 0
  }

  proved require if family.parents.get(id) is some(parent) {
    latest = latest_deadline(registry.scopes[id], registry.scopes[parent])
    registry.scopes[id].deadline <= latest
      or (is_spared and registry.scopes[parent].grace_end <= latest)
  }

  claim registry.keeps_others(old registry, id)
  claim registry.has_scopes_of(old registry) and registry.follows(old registry)
  claim registry.is_running(id) == (is_spared and (old registry).is_running(id))
  claim is_spared or registry.scopes[id].deadline == (old registry).scopes[id].deadline
  claim if family.parents.get(id) is some(parent) {
    registry.scopes[id].grace_end <= registry.scopes[parent].grace_end
      and registry.scopes[id].deadline
        <= latest_deadline(registry.scopes[id], registry.scopes[parent])
  }

  claim registry.only_cancelled_with(cancellation, old registry)
  claim registry.reports_ends_since(old registry)
  claim cuts_no_grace_needlessly(registry, family, old registry)
  claim moves_no_deadline_needlessly(registry, family, old registry)
  claim if result and not is_spared { registry.events.size > old registry.events.size }
  claim if result {
    registry.weight() < (old registry).weight()
  } else {
    identical(registry, old registry)
  }

  parent = family.parent_of(id)
    else return registry.cancel(id, cancellation, MonotonicTime.distant_future())

  grace_limit = registry.scopes[parent].grace_end
  if not is_spared { return registry.cancel(id, cancellation, grace_limit) }
  registry.shorten(id, registry.scopes[parent].deadline_limit(registry.scopes[id]), grace_limit)
}

// The children that may no longer fit in a scope, which has just changed from these limits.
fn affected_children<Reason: Owned + Copy>(
  registry: Registry<Reason>,
  family: Family,
  id: ScopeId,
  old_deadline: MonotonicTime,
  old_grace_end: MonotonicTime,
) -> List<ScopeId> {
  proved require registry.scopes.has(id) and tracks_orphan_deadlines(family, registry)
  proved require every child, orphan in family.orphans.by_id {
    registry.is_over_by(child, orphan.latest_end)
  }

  proved require registry.scopes[id].cleanup_depth > 0
    or registry.scopes[id].deadline == old_deadline

  spec before = Scope { ..registry.scopes[id], deadline: old_deadline, grace_end: old_grace_end }
  claim every child in result { family.parents.get(child) == id }
  claim every child, parent in family.parents {
    if parent == id and not result.has(child) and registry.scopes.get(child) is some(inner) {
      registry.is_within(child, id)
        or inner.cleanup_depth < before.cleanup_depth
        or inner.deadline > latest_deadline(inner, before)
        or inner.grace_end > before.grace_end
    }
  }

  scope = registry.scopes[id]
  prove every child, parent in family.parents {
    if parent == id {
      tracks_deadline(family, child, registry.scopes[child], scope.cleanup_depth)
    }
  }

  var children = family.own_children_of(id)
  if scope.grace_end < old_grace_end {
    children.append(family.orphans.outlasting(id, scope.grace_end))
  }

  if scope.deadline < old_deadline {
    children.append(family.orphans_due_after(id, scope.deadline))
  }

  prove every child, parent in family.parents {
    if parent == id and not children.has(child) {
      family.orphans.latest_end_of(child) is some(end)
        and registry.is_over_by(child, end)
        and (scope.grace_end >= old_grace_end or end <= scope.grace_end)
    }
  }

  children
}

// Removes a scope, and cancels its running children and their descendants.
pub fn Tree.finish(edit self, id: ScopeId) -> Scope<Reason>? {
  claim @now == old @now and not @registry.scopes.has(id)
  claim (result is not none) == (old @registry).scopes.has(id)
  claim if result is some(scope) { identical(scope.state, (old @registry).scopes[id].state) }
  claim if result is not none { @registry.has_finished(id) }
  claim if result is some(scope) and scope.cancellation() is some(why) {
    @registry.has_reported(id, why)
  }

  claim if result is some(scope) and scope.state is not :running {
    @registry.last_reported_end(id) == (old @registry).scopes[id].grace_end
      and @registry.overruns(id) == if scope.state is :overrun(_) { 1 } else { 0 }
  }

  claim every other, scope in old @registry.scopes {
    other == id
      or (@registry.scopes.has(other)
        and (scope.cleanup_depth > 0 or @registry.scopes[other].deadline == scope.deadline)
        and @registry.scopes[other].cleanup_depth == scope.cleanup_depth
        and @registry.scopes[other].grace == scope.grace
        and @family.parents.get(other) == (old @family).parent_without(other, id))
  }

  claim @gives_grace_due(old @registry) and @gives_deadlines_due(old @registry)
  claim @registry.spares_time_until(@now, old @registry)
  claim @registry.only_cancelled_with(
    Cancellation { cause: :parent_finished, origin: id, at: @now },
    old @registry,
  )

  claim if (old @registry).is_running(id) { @registry.reports(id).size == 0 }
  claim every other: ScopeId {
    @registry.is_running(other)
      == ((old @registry).is_running(other)
        and other != id
        and not (old self).is_left_by(other, id))
  }

  @cancel_children(id)
  prove every child, parent in @family.parents {
    if parent == id {
      not @registry.is_running(child)
        and @registry.scopes[child].deadline == (old @registry).scopes[child].deadline
        and @registry.scopes[child].grace_end
          == min((old @registry).scopes[child].grace_end, @registry.scopes[child].full_grace_end())
    }
  }

  spec before = self
  remove_from_family(edit @family, @registry, id)
  prove every child, parent in @family.parents {
    child != id and parent != id and before.registry.is_within(child, parent)
  }

  prove every child, parent in @family.parents {
    before.family.parents.get(child) == parent or before.family.parents.get(child) == id
  }

  prove every child, parent in @family.parents { parent.number < child.number }

  @registry.remove(id)
}

// Cancels the running children of a scope that's about to finish. Its orphans needn't be
// visited, since they've been cancelled already.
fn Tree.cancel_children(edit self, id: ScopeId) {
  claim @now == old @now and identical(@family, old @family)
  claim @registry.has_scopes_of(old @registry) and @registry.follows(old @registry)
  claim identical(@registry.scopes.get(id), (old @registry).scopes.get(id))
  claim every other: ScopeId {
    @registry.is_running(other)
      == ((old @registry).is_running(other) and not (old self).is_left_by(other, id))
  }

  claim @gives_grace_due(old @registry) and @gives_deadlines_due(old @registry)
  claim @registry.spares_time_until(@now, old @registry)
  claim @registry.only_cancelled_with(
    Cancellation { cause: :parent_finished, origin: id, at: @now },
    old @registry,
  )

  cancellation = Cancellation<Reason> { cause: :parent_finished, origin: id, at: @now }
  children = @family.own_children_of(id)
  for index, child in children {
    // Only the registry changes.
    invariant @now == old @now and identical(@family, old @family)
    invariant @registry.has_scopes_of(old @registry) and @registry.follows(old @registry)
    invariant every done in children[..index] { not @registry.is_running(done) }

    // No grace period is cut to end in the past.
    invariant @registry.spares_time_until(@now, old @registry)

    // Only the children and their descendants stop.
    invariant every other: ScopeId {
      (old self).is_left_by(other, id)
        or @registry.is_running(other) == (old @registry).is_running(other)
    }

    // The finishing scope itself is left alone.
    invariant identical(@registry.scopes.get(id), (old @registry).scopes.get(id))
    invariant @gives_grace_due(old @registry)
    invariant @gives_deadlines_due(old @registry)

    prove every other: ScopeId {
      if @family.is_under(other, child) { other != id and @family.branch_of(other, id) == child }
    } by {
      is_in_branch(@family, other, child, id)
    }

    @cancel(child, cancellation)
  }

  prove every other: ScopeId {
    if @is_left_by(other, id) { not @registry.is_running(other) }
  } by {
    stops_with_children(self, other, id)
  }
}

// Leaves a finishing scope's children to its parent, as orphans. Those that were orphans already
// are only visited if they've been shortened since, or the first time that they pass out of a
// cleanup scope. From then on, it's their guardian's grace end that limits their deadlines.
fn remove_from_family<Reason: Owned + Copy>(
  edit family: Family,
  registry: Registry<Reason>,
  id: ScopeId,
) {
  proved require every child, parent in family.parents {
    parent.number < child.number
      and registry.is_within(child, parent)
      and (parent != id or not registry.is_running(child))
  }

  proved require every child, orphan in family.orphans.by_id {
    registry.is_over_by(child, orphan.latest_end)
  }

  proved require tracks_orphan_deadlines(family, registry)

  claim tracks_orphan_deadlines(family, registry)
  claim not family.parents.has(id) and not family.orphans.by_id.has(id)
  claim every other: ScopeId {
    other == id or family.parents.get(other) == (old family).parent_without(other, id)
  }

  claim every child, orphan in family.orphans.by_id {
    registry.is_over_by(child, orphan.latest_end)
  }

  scope = registry.scopes.get(id) else return
  guardian_depth = if scope.cleanup_depth > 0 and family.parent_of(id) is some(guardian) {
    registry.scopes[guardian].cleanup_depth
  } else {
    0
  }

  var children = family.children_that_may_outlast(id, scope.grace_end)
  if scope.cleanup_depth > 0 {
    is_leaving_cleanup = scope.cleanup_depth > guardian_depth
    cutoff = if is_leaving_cleanup { MonotonicTime.distant_past() } else { scope.deadline }
    children.append(family.orphans_due_after(id, cutoff))
  }

  prove every child in children { family.parents.get(child) == id }
  for index, child in children {
    invariant identical(family.parents, old family.parents)
    invariant every other, parent in family.parents {
      parent != id or family.orphans.by_id.has(other) or children[index..].has(other)
    }

    invariant every other, parent in family.parents {
      if parent == id {
        children[index..].has(other)
          or tracks_deadline(family, other, registry.scopes[other], guardian_depth)
      } else {
        tracks_deadline(
          family,
          other,
          registry.scopes[other],
          registry.scopes[parent].cleanup_depth,
        )
      }
    }

    invariant every other, orphan in family.orphans.by_id {
      registry.is_over_by(other, orphan.latest_end)
    }

    Scope { cleanup_depth, deadline, grace_end, .. } = registry.scopes[child]
    if cleanup_depth > guardian_depth {
      family.make_orphan(child, id, max(deadline, grace_end))
    } else {
      family.make_orphan(child, id, grace_end, if cleanup_depth > 0 { deadline } else { none })
    }
  }

  spec before = family
  family.remove(id)
  proof orphans_stay_tracked(before, family, registry, id, guardian_depth)
}

pub fn Tree.take_events(edit self) -> List<Event<Reason>> {
  claim @registry.keeps_reports_of(old @registry)
  claim identical(@registry.polled, old @registry.polled + result) and @registry.events.is_empty()

  @registry.take_events()
}

// Whether no scope's cancellation is dated after its grace period ends, or in the future.
pub spec fn Tree.dates_cancellations_in_time(self) -> Bool {
  every _, scope in @registry.scopes {
    if scope.cancellation() is some(why) { why.at <= scope.grace_end and why.at <= @now }
  }
}

// Whether each grace period ends when it did before, unless the scope's own cancellation or its
// parent's grace period calls for an earlier end, in which case it ends just then.
pub spec fn Tree.gives_grace_due(self, before: Registry<Reason>) -> Bool {
  (every id, scope in @registry.scopes {
    before.scopes.has(id)
      and (@family.parents.has(id)
        or scope.grace_end == min(before.scopes[id].grace_end, scope.full_grace_end()))
  })
    and every child, parent in @family.parents {
      @registry.scopes[child].grace_end == min(
        min(before.scopes[child].grace_end, @registry.scopes[child].full_grace_end()),
        @registry.scopes[parent].grace_end,
      )
    }
}

// The half of that which holds partway through a cancellation: no grace period ends too soon.
spec fn cuts_no_grace_needlessly<Reason: Owned + Copy>(
  registry: Registry<Reason>,
  family: Family,
  before: Registry<Reason>,
) -> Bool {
  every id, scope in registry.scopes {
    before.scopes.has(id)
      and (scope.grace_end >= min(before.scopes[id].grace_end, scope.full_grace_end())
        or (family.parents.has(id)
          and registry.scopes.has(family.parents[id])
          and scope.grace_end >= registry.scopes[family.parents[id]].grace_end))
  }
}

// Whether each deadline is what it was before, unless the scope above it now calls for an earlier
// one, in which case it's just that.
pub spec fn Tree.gives_deadlines_due(self, before: Registry<Reason>) -> Bool {
  (every id, scope in @registry.scopes {
    before.scopes.has(id)
      and (@family.parents.has(id) or scope.deadline == before.scopes[id].deadline)
  })
    and every child, parent in @family.parents {
      @registry.scopes[child].deadline == min(
        before.scopes[child].deadline,
        latest_deadline(@registry.scopes[child], @registry.scopes[parent]),
      )
    }
}

// The half of that which holds partway through a cancellation: no deadline is too early.
spec fn moves_no_deadline_needlessly<Reason: Owned + Copy>(
  registry: Registry<Reason>,
  family: Family,
  before: Registry<Reason>,
) -> Bool {
  every id, scope in registry.scopes {
    before.scopes.has(id)
      and (scope.deadline == before.scopes[id].deadline
        or (family.parents.has(id)
          and registry.scopes.has(family.parents[id])
          and scope.deadline >= latest_deadline(scope, registry.scopes[family.parents[id]])))
  }
}

// Whether the scopes that are deeper in cleanup than this kept their states, and the others kept
// their deadlines.
spec fn only_shortens_below<Reason: Owned + Copy>(
  depth: Int,
  registry: Registry<Reason>,
  before: Registry<Reason>,
) -> Bool {
  every id, scope in registry.scopes {
    before.scopes.has(id)
      and if scope.cleanup_depth > depth {
        registry.is_running(id) == before.is_running(id)
      } else {
        scope.deadline == before.scopes[id].deadline
      }
  }
}

// Whether a scope, if it's running, has all the grace that it asked for or all that its parent has.
spec fn has_full_grace<Reason: Owned + Copy>(
  registry: Registry<Reason>,
  family: Family,
  id: ScopeId,
) -> Bool {
  scope = registry.scopes.get(id) else return true
  scope.state is not :running
    or scope.grace_end == scope.full_grace_end()
    or (family.parents.get(id) is some(parent)
      and registry.scopes.get(parent)?.grace_end == scope.grace_end)
}

// Whether each running scope still has the parent that it was opened in.
spec fn runs_where_opened<Reason: Owned + Copy>(
  registry: Registry<Reason>,
  family: Family,
) -> Bool {
  every id, scope in registry.scopes {
    if scope.state is :running { scope.opened_in == family.parents.get(id) }
  }
}

// The latest deadline that the scope above this one allows it.
pub spec fn Tree.ceiling_of(self, id: ScopeId) -> MonotonicTime {
  parent = @family.parents.get(id) else return MonotonicTime.distant_future()
  latest_deadline(@registry.scopes[id], @registry.scopes[parent])
}

// Whether the family can find every orphan whose deadline has to move when its guardian changes.
spec fn tracks_orphan_deadlines<Reason: Owned + Copy>(
  family: Family,
  registry: Registry<Reason>,
) -> Bool {
  every child, parent in family.parents {
    registry.scopes.has(child)
      and registry.scopes.has(parent)
      and tracks_deadline(
        family,
        child,
        registry.scopes[child],
        registry.scopes[parent].cleanup_depth,
      )
  }
}

spec fn tracks_deadline<Reason: Owned + Copy>(
  family: Family,
  id: ScopeId,
  scope: Scope<Reason>,
  guardian_depth: Int,
) -> Bool {
  end = family.orphans.latest_end_of(id) else return true
  if scope.cleanup_depth > guardian_depth { return scope.deadline <= end }
  scope.cleanup_depth == 0
    or (family.orphan_deadlines.latest_end_of(id) is some(latest) and scope.deadline <= latest)
}

// Whether a scope is `top` or one of its descendants, which leaves out any cleanup that they own.
pub spec fn Tree.descends_from(self, id: ScopeId, top: ScopeId) -> Bool {
  @family.is_under(id, top) and @registry.has_same_depth(id, top)
}

pub spec fn Tree.is_running_cleanup_of(self, id: ScopeId, owner: ScopeId) -> Bool {
  @registry.is_running(id)
    and @family.parents.get(id) == owner
    and not @registry.has_same_depth(id, owner)
}

// Whether a scope is a child or a cleanup scope of `finished`, or a descendant of one of those.
pub spec fn Tree.is_left_by(self, id: ScopeId, finished: ScopeId) -> Bool {
  @family.branch_of(id, finished) is some(child) and @registry.has_same_depth(id, child)
}

// Whether a scope's first event, in a later registry, is its timeout. The origin is the outermost
// of the scope and its ancestors to have that deadline.
pub spec fn Tree.is_timeout_reported(self, id: ScopeId, later: Registry<Reason>) -> Bool {
  @registry.scopes.get(id) is some(scope)
    and later.first_reported_end(id) == scope.grace_end
    and later.reports(id)[0].change is :cancelled(why)
    and why.cause is :deadline
    and why.at == scope.deadline
    and @descends_from(id, why.origin)
    and @has_own_deadline(why.origin, scope.deadline)
}

// Whether a scope has this deadline, and doesn't share it with a parent. An owner doesn't count.
pub spec fn Tree.has_own_deadline(self, id: ScopeId, deadline: MonotonicTime) -> Bool {
  @registry.scopes.get(id)?.deadline == deadline
    and not (@family.parents.get(id) is some(parent)
      and @registry.has_same_depth(id, parent)
      and @registry.scopes.get(parent)?.deadline == deadline)
}

// Whether a scope is running, and will still be once the tree has been given this time.
pub spec fn Tree.runs_at(self, id: ScopeId, now: MonotonicTime) -> Bool {
  @registry.is_running(id) and @registry.scopes[id].deadline > max(@now, now)
}
