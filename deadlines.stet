// Tracks the time limits of work that splits into smaller jobs, as a tree of scopes.
//
// Nothing here reads a clock or stops any work. Every call on a tree but `next_poll` takes the
// current time, and `poll` returns the scopes that were newly cancelled, for the caller to stop.

pub module

must terminate

import ./shares
import ./tree { Tree }

// Names a scope. A tree never gives out the same id twice, so an old id can't reach a newer scope.
// Nothing ties an id to its tree, so use it only with the one that it came from.
pub type ScopeId { internal number: Int }

ScopeId is Equal
ScopeId is Ordered

ScopeId is Shown {
  fn text(self) -> Text { "scope {@number}" }
}

// A fraction from 0 to 1. `Share(1, 3)` is a third.
pub type Share = shares.Share

// The deadline that a child asks for. If its parent's is earlier, it gets that instead. A share is
// of the time that the parent has left when the child is opened. For a cleanup scope, the end of
// its owner's grace period takes the place of the parent's deadline.
pub type Limit = at(MonotonicTime) | after(Duration) | share(Share) | inherit

// How long a scope may spend on cleanup, counted from its cancellation. It gets less if its
// parent's or owner's grace period ends sooner.
pub type Grace = Duration where it >= 0s

pub type Cause<Reason: Owned + Copy> = deadline | requested(Reason) | parent_finished

// Why a scope was cancelled. The descendants that it takes with it get the same record.
pub data Cancellation<Reason: Owned + Copy> {
  cause: Cause<Reason>,
  origin: ScopeId,    // The scope that timed out, was passed to `cancel` or finished.
  at: MonotonicTime,  // For a timeout, it's the deadline, however much later that was noticed.
}

// A scope is `cancelled` at most once, and that's its first event. It has `grace_shortened` if a
// scope above it is cancelled later and leaves it less time, and `overran` if its grace period ends
// before it finishes.
pub type Change<Reason: Owned + Copy> = cancelled(Cancellation<Reason>) | grace_shortened | overran

// `grace_end` is when the scope has to have finished its cleanup, as of this change.
pub data Event<Reason: Owned + Copy> {
  scope: ScopeId,
  change: Change<Reason>,
  grace_end: MonotonicTime,
}

pub type State<Reason: Owned + Copy> =
  | running
  | cleaning_up(Cancellation<Reason>)
  | overrun(Cancellation<Reason>)

// While a scope is running, `grace_end` is the latest that its grace period could end without a
// renewal.
pub data Status<Reason: Owned + Copy> {
  state: State<Reason>,
  deadline: MonotonicTime,
  grace_end: MonotonicTime,
}

// How a scope ended: before any cancellation, within its grace period, or after that.
pub type Outcome<Reason: Owned + Copy> =
  | in_time
  | cleaned_up(Cancellation<Reason>)
  | overran(Cancellation<Reason>)

// A child can't be opened in a scope that has finished.
pub data ParentFinished { parent: ScopeId }

ParentFinished is Shown {
  fn text(self) -> Text { "{@parent} has finished, so it can't have a new child" }
}

// A cleanup scope can only be opened while its owner is cleaning up.
pub data NotCleaningUp { owner: ScopeId, state: OwnerState }

pub type OwnerState = running | overrun | finished

NotCleaningUp is Shown {
  fn text(self) -> Text {
    problem = match @state {
      :running => "is still running"
      :overrun => "has overrun"
      :finished => "has finished"
    }

    "{@owner} {problem}, so it can't have a new cleanup scope"
  }
}

// Holds the scopes that have been opened and not yet finished.
pub type Scopes<Reason: Owned + Copy> { tree: Tree<Reason> }
  // A scope's grace period never ends before the cancellation that it's told of.
  claim @tree.dates_cancellations_in_time()

  // A scope's first report stands, and a finished scope gets no more.
  claim every pub method { @tree.registry.keeps_reports_of(old @tree.registry) }

  // Every call that's given the time applies the deadlines first, so a timeout is never missed, and
  // comes before any reason that the call itself brings.
  claim every pub method except [next_poll] {
    every id, scope in old @tree.registry.scopes {
      if scope.state is :running and scope.deadline <= @tree.now {
        (old @tree).is_timeout_reported(id, @tree.registry)
      }
    }
  }

  // Only `cancel` and `finish` can stop a scope before its deadline.
  claim every pub method except [cancel, finish] {
    every id: ScopeId {
      if (old @tree).runs_at(id, @tree.now) { @tree.registry.is_running(id) }
    }
  }

  // Only `cancel`, `finish` and `renew` can move a deadline or a grace end. A timeout never does.
  claim every pub method except [cancel, finish, renew] {
    @tree.registry.keeps_limits_of(old @tree.registry)
  }

  // No call makes a scope late after the fact, by moving its deadline or its grace end into the
  // past.
  claim every pub method {
    @tree.registry.spares_time_until(@tree.now, old @tree.registry)
  }

  // Only `finish` removes a scope or changes a parent. A scope's grace and depth never change.
  claim every pub method except [finish] {
    every id, scope in old @tree.registry.scopes {
      @tree.registry.scopes.has(id)
        and @tree.registry.scopes[id].cleanup_depth == scope.cleanup_depth
        and @tree.registry.scopes[id].grace == scope.grace
        and @tree.family.parents.get(id) == (old @tree.family.parents).get(id)
    }
  }

  // Outside a cleanup scope, only `renew` moves a deadline.
  claim every pub method except [renew] {
    every id, scope in old @tree.registry.scopes {
      if scope.cleanup_depth == 0 and @tree.registry.scopes.has(id) {
        @tree.registry.scopes[id].deadline == scope.deadline
      }
    }
  }

  // Events leave only as the result of a poll, and don't change while they wait.
  claim every pub method except [poll] {
    identical(@tree.registry.polled, old @tree.registry.polled)
      and (old @tree.registry.events).is_prefix_of(@tree.registry.events)
  }

pub fn Scopes.new() -> Scopes<Reason> {
  claim result.tree.now == MonotonicTime.distant_past() and result.tree.registry.scopes.is_empty()
  claim result.tree.registry.events.is_empty() and result.tree.registry.polled.size == 0

  Scopes { tree: Tree.new() }
}

// Opens a scope that has no parent. For no deadline, pass `MonotonicTime.distant_future()`.
pub fn Scopes.open(
  edit self,
  deadline: MonotonicTime,
  now: MonotonicTime,
  grace: Grace = 0s,
) -> ScopeId {
  claim @tree.now == max(old @tree.now, now)
  claim not (old @tree.registry).scopes.has(result)
    and not (old @tree.registry).has_finished(result)
  claim @tree.registry.is_running(result) and @tree.registry.scopes[result].deadline == deadline
  claim not @tree.family.parents.has(result) and @tree.registry.scopes[result].cleanup_depth == 0
  claim @tree.registry.scopes[result].grace == grace
    and @tree.registry.scopes[result].grace_end == deadline + grace

  @tree.advance(now)
  @tree.add_root(deadline, grace)
}

// Opens a scope inside another. If the parent is already cancelled, so is the child, and the next
// poll reports it. It has timed out if its deadline is before the parent's cancellation.
pub fn Scopes.open_child(
  edit self,
  parent: ScopeId,
  limit: Limit,
  now: MonotonicTime,
  grace: Grace = 0s,
) -> ScopeId fails ParentFinished {
  claim @tree.now == max(old @tree.now, now)
  claim fails == not (old @tree.registry).scopes.has(parent)
  claim if succeeds {
    @tree.family.parents.get(result) == parent
      and @tree.registry.has_same_depth(result, parent)
      and @tree.registry.is_within(result, parent)
      and @tree.registry.is_running(result) == (old @tree).runs_at(parent, now)
  }

  claim if succeeds {
    not (old @tree.registry).scopes.has(result) and not (old @tree.registry).has_finished(result)
  }

  claim if succeeds {
    limit.gives(
      @tree.registry.scopes[result].deadline,
      @tree.registry.scopes[parent].deadline,
      @tree.now,
    )
  }

  // In a cancelled parent, it gets the first reason that applied.
  claim if succeeds and @tree.registry.scopes[parent].cancellation() is some(why) {
    deadline = @tree.registry.scopes[result].deadline
    timeout = Cancellation<Reason> { cause: :deadline, origin: result, at: deadline }
    @tree.registry.has_reported(parent, why)
      and @tree.registry.has_reported(result, if deadline < why.at { timeout } else { why })
  }

  // It gets all the grace that it asks for, unless its parent's ends sooner.
  claim if succeeds {
    child = @tree.registry.scopes[result]
    child.grace == grace
      and child.grace_end == min(child.full_grace_end(), @tree.registry.scopes[parent].grace_end)
  }

  @tree.advance(now)
  scope = @tree.registry.scopes.get(parent) else fail ParentFinished { parent }
  @tree.add_child(parent, limit.deadline(scope.deadline, @tree.now), grace)
}

// Opens a scope for the cleanup of a cancelled one, which is its owner. It starts out running, and
// has until the owner's grace period ends at most. It isn't the owner's child, so what happens
// above the owner can shorten its time but doesn't cancel it.
pub fn Scopes.open_cleanup(
  edit self,
  owner: ScopeId,
  limit: Limit,
  now: MonotonicTime,
  grace: Grace = 0s,
) -> ScopeId fails NotCleaningUp {
  claim @tree.now == max(old @tree.now, now)
  claim match (old @tree.registry).scopes.get(owner) {
    none => fails NotCleaningUp { state: :finished, .. }
    some(_) if (old @tree).runs_at(owner, now) => fails NotCleaningUp { state: :running, .. }
    some(scope) if scope.grace_end <= @tree.now => fails NotCleaningUp { state: :overrun, .. }
    some(_) => succeeds
  }

  claim if fails { @tree.registry.has_scopes_of(old @tree.registry) }
  claim if succeeds {
    not (old @tree.registry).scopes.has(result) and not (old @tree.registry).has_finished(result)
  }

  claim if succeeds { @tree.is_running_cleanup_of(result, owner) }
  claim if succeeds {
    limit.gives(
      @tree.registry.scopes[result].deadline,
      @tree.registry.scopes[owner].grace_end,
      @tree.now,
    )
  }

  claim if succeeds {
    cleanup = @tree.registry.scopes[result]
    cleanup.grace == grace
      and cleanup.grace_end == min(cleanup.deadline + grace, @tree.registry.scopes[owner].grace_end)
  }

  @tree.advance(now)
  scope = @tree.registry.scopes.get(owner) else fail NotCleaningUp { owner, state: :finished }
  match scope.state {
    :running => fail NotCleaningUp { owner, state: :running }
    :overrun(_) => fail NotCleaningUp { owner, state: :overrun }
    :cleaning_up(_) => @tree.add_cleanup(owner, limit.deadline(scope.grace_end, @tree.now), grace)
  }
}

// Moves a running scope's deadline to `duration` from now, unless it's later already, and returns
// the deadline that it then has. That's never after its parent's deadline, or for a cleanup scope,
// its owner's grace end. Returns none, and renews nothing, if the scope is cancelled or finished.
//
// The scopes that are already open in it keep their deadlines, even those that inherited theirs.
// The running ones get any grace that its old grace end denied them, as far as the new one allows.
pub fn Scopes.renew(
  edit self,
  id: ScopeId,
  duration: Duration,
  now: MonotonicTime,
) -> MonotonicTime? {
  claim @tree.now == max(old @tree.now, now)
  claim (result is not none) == (old @tree).runs_at(id, now)
  claim if result is some(deadline) {
    allowed = min(@tree.now + duration, (old @tree).ceiling_of(id))
    deadline == max((old @tree.registry).scopes[id].deadline, allowed)
      and deadline == @tree.registry.scopes[id].deadline
  }

  // Nothing is revived, nothing loses time, and no other deadline moves.
  claim every other: ScopeId {
    @tree.registry.is_running(other) == (old @tree).runs_at(other, now)
  }

  claim every other, before in old @tree.registry.scopes {
    scope = @tree.registry.scopes[other]
    scope.deadline >= before.deadline
      and scope.grace_end >= before.grace_end
      and (other == id or scope.deadline == before.deadline)
  }

  // Only the running scopes in it gain grace. The tree's own claims say how much they then have.
  claim every other, before in old @tree.registry.scopes {
    @tree.registry.scopes[other].grace_end == before.grace_end
      or (@tree.registry.is_running(other) and @tree.family.is_under(other, id))
  }

  // However long it asks for, it's never promised time that a scope above it doesn't have.
  claim every above, outer in @tree.registry.scopes {
    if result is some(deadline) and @tree.family.is_under(id, above) {
      deadline <= if @tree.descends_from(id, above) { outer.deadline } else { outer.grace_end }
    }
  } by {
    tree.descendants_are_within(@tree, above)
  }

  // It makes no event. If the deadline stays, nothing changes, apart from the passing of time.
  claim identical(@tree.registry.events, advanced(old @tree, now).registry.events)
  claim if result is none or result == (old @tree.registry).scopes[id].deadline {
    identical(@tree, advanced(old @tree, now))
  }

  @tree.advance(now)
  if not @tree.registry.is_running(id) { return none }

  @tree.renew(id, @tree.now + duration)
  @tree.registry.scopes[id].deadline
}

// Cancels a scope and its descendants. It does nothing to one that's already cancelled or finished.
// The cleanup scopes that its descendants own carry on, though they may be left less time.
pub fn Scopes.cancel(edit self, id: ScopeId, take reason: Reason, now: MonotonicTime) {
  claim @tree.now == max(old @tree.now, now)
  claim every other: ScopeId {
    @tree.registry.is_running(other)
      == ((old @tree).runs_at(other, now) and not (old @tree).descends_from(other, id))
  }

  claim every other: ScopeId {
    if (old @tree).runs_at(other, now) and (old @tree).descends_from(other, id) {
      @tree.registry.has_reported(other, Cancellation {
        cause: :requested(old reason),
        origin: id,
        at: @tree.now,
      })
    }
  }

  claim @tree.gives_grace_due(old @tree.registry) and @tree.gives_deadlines_due(old @tree.registry)

  // A scope that's cancelled early gets all of its time to clean up, or else all of its parent's.
  claim if (old @tree).runs_at(id, now) {
    before = old @tree.registry.scopes
    end = @tree.registry.scopes[id].grace_end
    end == @tree.now + before[id].grace
      or (@tree.family.parents.get(id) is some(parent) and end == before[parent].grace_end)
  }

  // Cleanup is never interrupted by the cancellation of another scope.
  claim every cleanup, owner in old @tree.family.parents {
    if (old @tree).is_running_cleanup_of(cleanup, owner) and cleanup != id {
      @tree.registry.is_running(cleanup)
        == ((old @tree.registry).scopes[cleanup].deadline > @tree.now)
    }
  } by {
    tree.descendants_are_within(old @tree, id)
  }

  // Cancelling again changes nothing, apart from the passing of time.
  claim if not (old @tree).runs_at(id, now) { identical(@tree, advanced(old @tree, now)) }

  @tree.advance(now)
  spec before = @tree
  cancellation = Cancellation { cause: :requested(reason), origin: id, at: @tree.now }
  @tree.cancel(id, cancellation)
  proof tree.cancelling_now_is_in_time(before, @tree, cancellation)
  proof tree.cancellation_is_reported(before.registry, @tree.registry, cancellation)
}

// Says that a scope's work has ended, and discards the scope. Its children, its cleanup scopes and
// their descendants are cancelled if they're still running. Call it for every scope, even a
// cancelled one. Returns none if the scope had already finished.
pub fn Scopes.finish(edit self, id: ScopeId, now: MonotonicTime) -> Outcome<Reason>? {
  claim @tree.now == max(old @tree.now, now)
  claim (result is none) == not (old @tree.registry).scopes.has(id)
  claim (result is some(:in_time)) == (old @tree).runs_at(id, now)
  claim if result is not none { @tree.registry.has_finished(id) }
  claim if (old @tree.registry).scopes.get(id) is some(scope) and not (old @tree).runs_at(id, now) {
    is_late = scope.grace_end <= @tree.now
    (result is some(:overran(_))) == is_late
      and @tree.registry.overruns(id) == if is_late { 1 } else { 0 }
  }

  claim match result {
    some(:in_time) => @tree.registry.reports(id).size == 0
    some(:cleaned_up(why)) | some(:overran(why)) => @tree.registry.has_reported(id, why)
      and @tree.registry.last_reported_end(id) == (old @tree.registry).scopes[id].grace_end
      and why.at <= (old @tree.registry).scopes[id].grace_end
    none => true
  }

  claim every other: ScopeId {
    @tree.registry.is_running(other)
      == ((old @tree).runs_at(other, now) and other != id and not (old @tree).is_left_by(other, id))
  }

  claim every other: ScopeId {
    if (old @tree).runs_at(other, now) and (old @tree).is_left_by(other, id) {
      @tree.registry.has_reported(other, Cancellation {
        cause: :parent_finished,
        origin: id,
        at: @tree.now,
      })
    }
  }

  claim every other, scope in old @tree.registry.scopes {
    other == id
      or (@tree.registry.scopes.has(other)
        and @tree.registry.scopes[other].cleanup_depth == scope.cleanup_depth
        and @tree.registry.scopes[other].grace == scope.grace
        and @tree.family.parents.get(other) == (old @tree.family).parent_without(other, id))
  }

  claim @tree.gives_grace_due(old @tree.registry) and @tree.gives_deadlines_due(old @tree.registry)

  // Of the other scopes, only its owner can interrupt cleanup by finishing.
  claim every cleanup, owner in old @tree.family.parents {
    if (old @tree).is_running_cleanup_of(cleanup, owner) and cleanup != id and owner != id {
      @tree.registry.is_running(cleanup)
        == ((old @tree.registry).scopes[cleanup].deadline > @tree.now)
    }
  } by {
    tree.descendants_are_within(old @tree, (old @tree.family).branch_of(owner, id) else id)
  }

  @tree.advance(now)
  spec before = @tree
  finished = @tree.finish(id)
  proof tree.timeouts_stay_reported(old @tree, before.registry, @tree.registry)
  spec left_behind = Cancellation<Reason> { cause: :parent_finished, origin: id, at: @tree.now }
  proof tree.cancellation_is_reported(before.registry, @tree.registry, left_behind)
  proof tree.cancelling_now_is_in_time(before, @tree, left_behind)

  scope = try finished
  match scope.state {
    :running => :in_time
    :cleaning_up(cancellation) => :cleaned_up(cancellation)
    :overrun(cancellation) => :overran(cancellation)
  }
}

// Returns what has happened since the last poll, in order.
pub fn Scopes.poll(edit self, now: MonotonicTime) -> List<Event<Reason>> {
  claim @tree.now == max(old @tree.now, now)

  // It returns every event that no earlier poll has.
  claim identical(@tree.registry.polled, old @tree.registry.polled + result)
  claim @tree.registry.events.is_empty() and (old @tree.registry.events).is_prefix_of(result)

  // A caller that sleeps until `next_poll` misses nothing, and never wakes for nothing.
  claim match (old self).next_poll() {
    some(wake) => result.is_empty() == (@tree.now < wake)
    none => result.is_empty() or @tree.now == MonotonicTime.distant_future()
  }

  // An overrun has been reported if, and only if, a cancelled scope's grace period has ended.
  claim every id, scope in @tree.registry.scopes {
    @tree.registry.overruns(id)
      == if scope.state is not :running and scope.grace_end <= @tree.now { 1 } else { 0 }
  }

  // A caller that acts on each scope's latest event has the right end for its grace period, and
  // never lets a child clean up for longer than its parent.
  claim every id, scope in @tree.registry.scopes {
    if scope.state is not :running { @tree.registry.last_reported_end(id) == scope.grace_end }
  }

  claim every child, parent in @tree.family.parents {
    if @tree.registry.last_reported_end(parent) is some(limit) {
      if @tree.is_running_cleanup_of(child, parent) {
        @tree.registry.scopes[child].grace_end <= limit  // It has had no event yet.
      } else {
        @tree.registry.last_reported_end(child) is some(end) and end <= limit
      }
    }
  }

  @tree.advance(now)
  @tree.take_events()
}

// The earliest time at which `poll` has something to return, or none if nothing is due to happen.
// That time may have come already. Any other call can change it, so ask again before each sleep.
pub fn Scopes.next_poll(self) -> MonotonicTime? {
  claim if not @tree.registry.events.is_empty() { result == @tree.now }

  // Otherwise it's the first deadline or grace end still to apply, however far off that is.
  claim every _, scope in @tree.registry.scopes {
    if @tree.registry.events.is_empty() and scope.due() is some(due) {
      (result else MonotonicTime.distant_future()) <= due
    }
  }

  claim if @tree.registry.events.is_empty() and result is some(wake) {
    wake < MonotonicTime.distant_future() and @tree.registry.has_change_due_by(wake)
  }

  if not @tree.registry.events.is_empty() { return @tree.now }
  (due, _) = try @tree.registry.first_timer()
  if due < MonotonicTime.distant_future() { due } else { none }
}

// Returns none if the scope has finished.
pub fn Scopes.status(edit self, id: ScopeId, now: MonotonicTime) -> Status<Reason>? {
  claim @tree.now == max(old @tree.now, now)
  claim (result is not none) == @tree.registry.scopes.has(id)
  claim if result is some(status) {
    @tree.registry.scopes.get(id) is some(scope)
      and identical(status.state, scope.state)
      and status.deadline == scope.deadline
      and status.grace_end == scope.grace_end
  }

  claim if result is some(status) and status.state is not :running {
    (status.state is :overrun(_)) == (status.grace_end <= @tree.now)
  }

  // Nothing in a cleanup scope, at any depth, is told that it has time that the owner doesn't.
  claim every cleanup, owner in @tree.family.parents {
    if result is some(status)
        and @tree.family.is_under(id, cleanup)
        and not @tree.registry.has_same_depth(cleanup, owner) {
      max(status.deadline, status.grace_end) <= @tree.registry.scopes[owner].grace_end
    }
  } by {
    tree.descendants_are_within(@tree, cleanup)
  }

  @tree.advance(now)
  scope = try @tree.registry.scopes.get(id)
  Status { state: scope.state, deadline: scope.deadline, grace_end: scope.grace_end }
}

// How much longer a scope may work. It's 0 once the scope is cancelled or finished.
pub fn Scopes.time_left(edit self, id: ScopeId, now: MonotonicTime) -> Duration {
  claim @tree.now == max(old @tree.now, now)
  claim result >= 0s and (result > 0s) == (old @tree).runs_at(id, now)
  claim if result > 0s { result == @tree.registry.scopes[id].deadline - @tree.now }

  @tree.advance(now)
  if @tree.registry.is_running(id) { @tree.registry.scopes[id].deadline - @tree.now } else { 0s }
}

fn Limit.deadline(self, parent_deadline: MonotonicTime, now: MonotonicTime) -> MonotonicTime {
  match self {
    :at(deadline) => deadline
    :after(timeout) => now + timeout
    :share(share) => share.deadline(now, parent_deadline)
    :inherit => parent_deadline
  }
}

// Whether this is the deadline that a child should get, if it's opened now with this limit.
spec fn Limit.gives(
  self,
  deadline: MonotonicTime,
  parent_deadline: MonotonicTime,
  now: MonotonicTime,
) -> Bool {
  match self {
    :at(wanted) => deadline == min(wanted, parent_deadline)
    :after(timeout) => deadline == min(now + timeout, parent_deadline)
    :share(_) if parent_deadline <= now => deadline == parent_deadline
    :share(share) if share.parts == 0 => deadline == now
    :share(_) if parent_deadline == MonotonicTime.distant_future() => deadline == parent_deadline
    :share(share) =>
      (deadline - now).micros() == (parent_deadline - now).micros() * share.parts / share.whole
    :inherit => deadline == parent_deadline
  }
}

// Only claims use this.
fn advanced<Reason: Owned + Copy>(take tree: Tree<Reason>, now: MonotonicTime) -> Tree<Reason> {
  tree.advance(now)
  tree
}
