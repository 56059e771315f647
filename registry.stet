// The unfinished scopes, with their timers and the events that are waiting to be polled. Every
// change to a scope goes through here, so that those three can't disagree.

import sorted { SortedMap }
import ./deadlines { Cancellation, Change, Event, Grace, ScopeId, State }

// While a scope is running, `grace_end` is the latest that its grace period could end.
pub data Scope<Reason: Owned + Copy> {
  deadline: MonotonicTime,
  grace: Grace,
  grace_end: MonotonicTime,
  state: State<Reason>,
}

// When the scope will next change by itself.
pub fn Scope.due(self) -> MonotonicTime? {
  match @state {
    :running => @deadline
    :cleaning_up(_) => @grace_end
    :overrun(_) => none
  }
}

pub fn Scope.cancellation(self) -> Cancellation<Reason>? {
  match @state {
    :running => none
    :cleaning_up(cancellation) | :overrun(cancellation) => cancellation
  }
}

pub type Registry<Reason: Owned + Copy> {
  pub readonly scopes: Map<ScopeId, Scope<Reason>>,
  pub readonly events: List<Event<Reason>>,
  timers: SortedMap<(MonotonicTime, ScopeId), ()>,
  next_number: Int,
}

pub fn Registry.new() -> Registry<Reason> {
  Registry { scopes: Map(), events: [], timers: SortedMap.new(), next_number: 1 }
}

pub fn Registry.is_running(self, id: ScopeId) -> Bool {
  @scopes.get(id) is some(scope) and scope.state is :running
}

// Returns the timer that's due first. Of those that tie, it's the oldest scope's.
pub fn Registry.first_timer(self) -> (MonotonicTime, ScopeId)? { @timers.first()?.key }

// Adds a running scope, whose grace period will end no later than `grace_limit`.
pub fn Registry.add(
  edit self,
  deadline: MonotonicTime,
  grace: Grace,
  grace_limit: MonotonicTime,
) -> ScopeId {
  id = ScopeId { number: @next_number }
  @next_number += 1
  @scopes[id] = Scope {
    deadline,
    grace,
    grace_end: min(deadline + grace, grace_limit),
    state: :running,
  }

  _ = @timers.put((deadline, id), ())
  id
}

// Cancels a scope if it's running, and has its grace period end no later than `grace_limit`.
// Returns whether anything changed.
pub fn Registry.cancel(
  edit self,
  id: ScopeId,
  cancellation: Cancellation<Reason>,
  grace_limit: MonotonicTime,
) -> Bool {
  scope = @scopes[id]
  if scope.state is :running {
    grace_end = min(cancellation.at + scope.grace, min(scope.grace_end, grace_limit))
    @update(
      id,
      Scope { ..scope, grace_end, state: :cleaning_up(cancellation) },
      :cancelled(cancellation),
    )
  } else if grace_limit < scope.grace_end {
    @update(id, Scope { ..scope, grace_end: grace_limit }, :grace_shortened)
  } else {
    return false
  }

  true
}

pub fn Registry.mark_overrun(edit self, id: ScopeId, cancellation: Cancellation<Reason>) {
  @update(id, Scope { ..@scopes[id], state: :overrun(cancellation) }, :overran)
}

// Any events about the scope stay in the queue.
pub fn Registry.remove(edit self, id: ScopeId) -> Scope<Reason>? {
  scope = try @scopes.swap_remove(id)
  if scope.due() is some(due) { _ = @timers.remove((due, id)) }
  scope
}

pub fn Registry.take_events(edit self) -> List<Event<Reason>> { replace(edit @events, []) }

// Replaces a scope, moves its timer and reports the change.
fn Registry.update(edit self, id: ScopeId, take scope: Scope<Reason>, take change: Change<Reason>) {
  if @scopes[id].due() is some(due) { _ = @timers.remove((due, id)) }
  if scope.due() is some(due) { _ = @timers.put((due, id), ()) }
  @events.push(Event { scope: id, change, grace_end: scope.grace_end })
  @scopes[id] = scope
}
