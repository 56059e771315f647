// The passing of time, which times scopes out and then has them overrun.

part of tree

// Applies the deadlines and grace periods that end by `now`, earliest first. If the time has gone
// backwards, the tree stays at the latest time that it was given.
pub fn Tree.advance(edit self, now: MonotonicTime) {
  claim @now == max(old @now, now) and identical(@family, old @family)
  claim @registry.has_scopes_of(old @registry) and @registry.keeps_limits_of(old @registry)
  claim every id: ScopeId { @registry.is_running(id) == (old self).runs_at(id, now) }
  claim every id, scope in old @registry.scopes {
    if scope.state is :running and not @registry.is_running(id) {
      (old self).is_timeout_reported(id, @registry)
    }
  }

  claim every _, scope in @registry.scopes {
    if scope.due() is some(due) { due > @now }
  }

  claim (@registry.events.size > old @registry.events.size)
    == (old @registry).has_change_due_by(@now)
  claim if (old self).dates_cancellations_in_time() { @dates_cancellations_in_time() } by {
    timeouts_are_in_time(old self, self)
  }

  @now = max(@now, now)

  // A parent is older than its children, so it goes first when they share a deadline.
  while @registry.first_timer() is some((due, id)) and due <= @now {
    decreases @registry.weight()

    // A timeout moves no deadline or grace end.
    invariant @registry.keeps_limits_of(old @registry)

    invariant identical(@registry, old @registry)
      or (@registry.events.size > old @registry.events.size
        and (old @registry).has_change_due_by(@now))
    invariant every other: ScopeId { @runs_at(other, now) == (old self).runs_at(other, now) }

    // Whatever has stopped so far was reported as a timeout.
    invariant every other, scope in old @registry.scopes {
      if scope.state is :running and not @registry.is_running(other) {
        (old self).is_timeout_reported(other, @registry)
      }
    }

    spec before = self
    @apply_timer(id)
    proof timeouts_add_up(old self, before, @registry)
  }
}

// Times out the scope that's due first, or marks it as overrun.
fn Tree.apply_timer(edit self, id: ScopeId) {
  proved require @registry.first_timer() is some((due, first)) and first == id and due <= @now
  claim @now == old @now and identical(@family, old @family)
  claim @registry.has_scopes_of(old @registry) and @registry.keeps_limits_of(old @registry)
  claim @registry.follows(old @registry) and @registry.weight() < (old @registry).weight()
  claim @registry.events.size > old @registry.events.size
  claim every other: ScopeId {
    (old @registry).is_running(other) or not @registry.is_running(other)
  }

  claim every other, scope in old @registry.scopes {
    if scope.state is :running and not @registry.is_running(other) {
      scope.deadline <= @now and (old self).is_timeout_reported(other, @registry)
    }
  }

  match @registry.scopes[id].cancellation() {
    none => @time_out(id)
    some(cancellation) => @registry.mark_overrun(id, cancellation)
  }
}

// Cancels the running scope whose deadline comes first.
fn Tree.time_out(edit self, id: ScopeId) {
  proved require @registry.is_running(id) and @has_own_deadline(id, @registry.scopes[id].deadline)
  proved require every _, scope in @registry.scopes {
    if scope.state is :running { scope.deadline >= @registry.scopes[id].deadline }
  }

  claim @now == old @now and identical(@family, old @family)
  claim @registry.has_scopes_of(old @registry) and @registry.keeps_limits_of(old @registry)
  claim @registry.follows(old @registry) and @registry.weight() < (old @registry).weight()
  claim @registry.events.size > old @registry.events.size
  claim every other: ScopeId {
    (old @registry).is_running(other) or not @registry.is_running(other)
  }

  claim every other, scope in old @registry.scopes {
    if scope.state is :running and not @registry.is_running(other) {
      scope.deadline == (old @registry).scopes[id].deadline
        and (old self).is_timeout_reported(other, @registry)
    }
  }

  proof descendants_are_within(self, id)
  @cancel(id, Cancellation { cause: :deadline, origin: id, at: @registry.scopes[id].deadline })

  // No limit has moved, since a running scope's grace end was already counted from its deadline.
  proof time_lasts_until(self, old @registry, MonotonicTime.distant_future())
}

// Whether a scope is running, and will still be once the tree has been given this time.
pub spec fn Tree.runs_at(self, id: ScopeId, now: MonotonicTime) -> Bool {
  @registry.is_running(id) and @registry.scopes[id].deadline > max(@now, now)
}

// Whether a scope's first event, in a later registry, is its timeout. The origin is the outermost
// of the scope and its ancestors to have that deadline.
pub spec fn Tree.is_timeout_reported(self, id: ScopeId, later: Registry<Reason>) -> Bool {
  @registry.scopes.get(id) is some(scope)
    and later.first_reported_end(id) == scope.grace_end
    and later.reports(id)[0].change is :cancelled(why)
    and why.cause is :deadline
    and why.at == scope.deadline
    and @descends_from(id, why.origin)
    and @has_own_deadline(why.origin, scope.deadline)
}

// Whether a scope has this deadline, and doesn't share it with a parent. An owner doesn't count.
pub spec fn Tree.has_own_deadline(self, id: ScopeId, deadline: MonotonicTime) -> Bool {
  @registry.scopes.get(id)?.deadline == deadline
    and not (@family.parents.get(id) is some(parent)
      and @registry.has_same_depth(id, parent)
      and @registry.scopes.get(parent)?.deadline == deadline)
}
