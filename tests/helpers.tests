import deadlines { Cause, Event, ScopeId }

pub type Why = shutdown | client_left

// The time that's `elapsed` after the start of a test.
pub fn at(elapsed: Duration) -> MonotonicTime { MonotonicTime.distant_past() + 1000h + elapsed }

// The cancellations among some events, with their causes.
pub fn causes(events: [Event<Why>]) -> List<(ScopeId, Cause<Why>)> {
  events.filter_map(event => {
    :cancelled(cancellation) = event.change else return none
    (event.scope, cancellation.cause)
  })
}
