import deadlines { Cancellation, Cause, Change, Event, ScopeId, Scopes, State }

pub type Why = shutdown | client_left

// The time that's `elapsed` after the start of a test.
pub fn at(elapsed: Duration) -> MonotonicTime { MonotonicTime.distant_past() + 1000h + elapsed }

pub fn timeout(origin: ScopeId, time: Duration) -> Cancellation<Why> {
  Cancellation { cause: :deadline, origin, at: at(time) }
}

pub fn client_left(origin: ScopeId, time: Duration) -> Cancellation<Why> {
  Cancellation { cause: :requested(:client_left), origin, at: at(time) }
}

pub fn shutdown(origin: ScopeId, time: Duration) -> Cancellation<Why> {
  Cancellation { cause: :requested(:shutdown), origin, at: at(time) }
}

pub fn parent_finished(origin: ScopeId, time: Duration) -> Cancellation<Why> {
  Cancellation { cause: :parent_finished, origin, at: at(time) }
}

// The cancellations among some events, with their causes.
pub fn causes(events: [Event<Why>]) -> List<(ScopeId, Cause<Why>)> {
  events.filter_map(event => {
    :cancelled(cancellation) = event.change else return none
    (event.scope, cancellation.cause)
  })
}

// Each event's scope, change and grace end.
pub fn poll(edit scopes: Scopes<Why>, time: Duration) -> List<(ScopeId, Change<Why>, Duration)> {
  scopes.poll(at(time)).map(event => (event.scope, event.change, event.grace_end - at(0s)))
}

// An unfinished scope's state, deadline and grace end.
pub fn status(
  edit scopes: Scopes<Why>,
  id: ScopeId,
  time: Duration,
) -> (State<Why>, Duration, Duration) {
  found = scopes.status(id, at(time)) else panic("the scope has finished")
  (found.state, found.deadline - at(0s), found.grace_end - at(0s))
}
