// The unfinished scopes, with their timers and the events that are waiting to be polled. Every
// change to a scope goes through here, so that those three can't disagree.

import sorted { SortedMap }
import ./deadlines { Cancellation, Event, ScopeId, State }

pub data Scope<Reason: Owned + Copy> { deadline: MonotonicTime, state: State<Reason> }

// When the scope will next change by itself.
pub fn Scope.due(self) -> MonotonicTime? {
  match @state {
    :running => @deadline
    :cleaning_up(_) => none
  }
}

pub type Registry<Reason: Owned + Copy> {
  pub readonly scopes: Map<ScopeId, Scope<Reason>>,
  pub readonly events: List<Event<Reason>>,
  timers: SortedMap<(MonotonicTime, ScopeId), ()>,
  next_number: Int,
}

pub fn Registry.new() -> Registry<Reason> {
  Registry { scopes: Map(), events: [], timers: SortedMap.new(), next_number: 1 }
}

pub fn Registry.is_running(self, id: ScopeId) -> Bool {
  @scopes.get(id) is some(scope) and scope.state is :running
}

// Returns the timer that's due first. Of those that tie, it's the oldest scope's.
pub fn Registry.first_timer(self) -> (MonotonicTime, ScopeId)? { @timers.first()?.key }

pub fn Registry.add(edit self, deadline: MonotonicTime) -> ScopeId {
  id = ScopeId { number: @next_number }
  @next_number += 1
  @scopes[id] = Scope { deadline, state: :running }
  _ = @timers.put((deadline, id), ())
  id
}

pub fn Registry.cancel(edit self, id: ScopeId, cancellation: Cancellation<Reason>) {
  edit scope = @scopes[id]
  _ = @timers.remove((scope.deadline, id))
  scope.state = :cleaning_up(cancellation)
  @events.push(Event { scope: id, change: :cancelled(cancellation) })
}

// Any events about the scope stay in the queue.
pub fn Registry.remove(edit self, id: ScopeId) -> Scope<Reason>? {
  scope = try @scopes.swap_remove(id)
  if scope.due() is some(due) { _ = @timers.remove((due, id)) }
  scope
}

pub fn Registry.take_events(edit self) -> List<Event<Reason>> { replace(edit @events, []) }
