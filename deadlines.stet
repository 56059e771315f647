// Tracks the time limits of work that splits into smaller jobs, as a tree of scopes.
//
// Nothing here reads a clock or stops any work. Every call takes the current time, and `poll`
// returns the scopes that were newly cancelled, for the caller to stop.

pub module

import ./registry { Registry }

// Names a scope. A tree never gives out the same id twice, so an old id can't reach a newer scope.
// Nothing ties an id to its tree, so use it only with the one that it came from.
pub type ScopeId { internal number: Int }

ScopeId is Equal
ScopeId is Ordered

ScopeId is Shown {
  fn text(self) -> Text { "scope {@number}" }
}

pub type Cause<Reason: Owned + Copy> = deadline | requested(Reason)

// Why and when a scope was cancelled. For a timeout, `at` is the deadline itself, however much
// later it was noticed.
pub data Cancellation<Reason: Owned + Copy> { cause: Cause<Reason>, at: MonotonicTime }

pub type Change<Reason: Owned + Copy> = cancelled(Cancellation<Reason>)

pub data Event<Reason: Owned + Copy> { scope: ScopeId, change: Change<Reason> }

pub type State<Reason: Owned + Copy> = running | cleaning_up(Cancellation<Reason>)

pub type Outcome<Reason: Owned + Copy> = in_time | cleaned_up(Cancellation<Reason>)

// Holds the scopes that have been opened and not yet finished.
pub type Scopes<Reason: Owned + Copy> { registry: Registry<Reason>, now: MonotonicTime }

pub fn Scopes.new() -> Scopes<Reason> {
  Scopes { registry: Registry.new(), now: MonotonicTime.distant_past() }
}

// Opens a scope that has no parent.
pub fn Scopes.open(edit self, deadline: MonotonicTime, now: MonotonicTime) -> ScopeId {
  @advance(now)
  @registry.add(deadline)
}

// Cancels a scope. It does nothing to one that's already cancelled or finished.
pub fn Scopes.cancel(edit self, id: ScopeId, take reason: Reason, now: MonotonicTime) {
  @advance(now)
  if @registry.is_running(id) {
    @registry.cancel(id, Cancellation { cause: :requested(reason), at: @now })
  }
}

// Says that a scope's work has ended, and discards the scope. Call it for every scope, even a
// cancelled one. Returns none if the scope had already finished.
pub fn Scopes.finish(edit self, id: ScopeId, now: MonotonicTime) -> Outcome<Reason>? {
  @advance(now)
  scope = try @registry.remove(id)
  match scope.state {
    :running => :in_time
    :cleaning_up(cancellation) => :cleaned_up(cancellation)
  }
}

// Returns what has happened since the last poll, in order.
pub fn Scopes.poll(edit self, now: MonotonicTime) -> List<Event<Reason>> {
  @advance(now)
  @registry.take_events()
}

// Applies the deadlines up to `now`, earliest first. If the time has gone backwards, the tree stays
// at the latest time that it was given.
fn Scopes.advance(edit self, now: MonotonicTime) {
  @now = max(@now, now)
  while @registry.first_timer() is some((due, id)) and due <= @now {
    @registry.cancel(id, Cancellation { cause: :deadline, at: due })
  }
}
