// The unfinished scopes, with their timers, those that are short of grace, and the events that are
// waiting to be polled. Every change to a scope goes through here, so that those can't disagree.

import sorted { SortedMap }
import ./deadlines { Cancellation, Change, Event, Grace, ScopeId, State }

// While a scope is running, `grace_end` is the latest that its grace period could end without a
// renewal.
//
// `opened_in` is its first parent, which it keeps for as long as it's running. `Family` has that
// link too. It's repeated here so that a scope's entries in the indexes follow from this record
// alone, and the registry can move them without being given the family.
pub data Scope<Reason: Owned + Copy> {
  opened_in: ScopeId?,
  cleanup_depth: Int,  // How many cleanup scopes it was opened within, counting itself.
  deadline: MonotonicTime,
  grace: Grace,
  grace_end: MonotonicTime,
  state: State<Reason>,
}

// When the scope will next change by itself.
pub fn Scope.due(self) -> MonotonicTime? {
  match @state {
    :running => @deadline
    :cleaning_up(_) => @grace_end
    :overrun(_) => none
  }
}

// The parent whose grace end denies this scope some of its grace, if it's running. No other scope
// can gain from a renewal above it.
pub fn Scope.held_back_by(self) -> ScopeId? {
  if @state is :running and @grace_end < @deadline + @grace { @opened_in } else { none }
}

pub fn Scope.cancellation(self) -> Cancellation<Reason>? {
  match @state {
    :running => none
    :cleaning_up(cancellation) | :overrun(cancellation) => cancellation
  }
}

// The latest deadline that a scope under this one may have.
pub fn Scope.deadline_limit(self, inner: Scope<Reason>) -> MonotonicTime {
  if inner.cleanup_depth > @cleanup_depth { @grace_end } else { @deadline }
}

// When the scope's grace period would end if no ancestor limited it. It starts at the deadline, or
// at the cancellation if that's earlier.
pub spec fn Scope.full_grace_end(self) -> MonotonicTime {
  match @state {
    :running => @deadline + @grace
    :cleaning_up(why) | :overrun(why) => min(why.at, @deadline) + @grace
  }
}

// Finds scopes by when they're due, and by the parent that holds them back.
type Indexes {
  timers: SortedMap<(MonotonicTime, ScopeId), ()>,
  held_back: SortedMap<(ScopeId, ScopeId), ()>,  // Each key is a parent and then its child.
}

// Where a scope belongs in each index. A place of none means that it has no entry there.
data Places { due: MonotonicTime?, held_back_by: ScopeId? }

const no_places = Places { due: none, held_back_by: none }

fn Scope.places(self) -> Places { Places { due: @due(), held_back_by: @held_back_by() } }

pub type Registry<Reason: Owned + Copy> {
  pub readonly scopes: Map<ScopeId, Scope<Reason>>,
  pub readonly events: List<Event<Reason>>,
  indexes: Indexes,
  next_number: Int,
  pub readonly polled: ProofOnly<List<Event<Reason>>>,  // Every event that has been taken.
}
  claim every id, _ in @scopes { id.number < @next_number }
  claim every _, scope in @scopes { scope.grace_end <= scope.full_grace_end() }
  claim every _, scope in @scopes { 0 <= scope.cleanup_depth < @next_number }
  claim @next_number > 0

  // Nothing is reported about a scope until it's cancelled. That's then its first event, and no
  // later one is a cancellation.
  claim every id: ScopeId {
    if @is_running(id) or id.number >= @next_number { @reports(id).size == 0 }
  }
  claim every id, scope in @scopes {
    if scope.cancellation() is some(cancellation) { @has_reported(id, cancellation) }
  }
  claim every id: ScopeId {
    @reports(id).count(event => event.change is :cancelled(_)) <= 1
  }

  // A cancelled scope's latest event gives the end of its grace period, and each event after its
  // first says whether that end has moved.
  claim every id, scope in @scopes {
    if scope.state is not :running { @last_reported_end(id) == scope.grace_end }
  }
  claim every id: ScopeId { is_consistent(@reports(id)) }

  // An overrun is reported once, when it happens.
  claim every id, scope in @scopes {
    @overruns(id) == if scope.state is :overrun(_) { 1 } else { 0 }
  }
  claim every id: ScopeId { @overruns(id) <= 1 }

  // The timers are exactly those that the scopes need.
  claim @indexes.timers.is_valid()
  claim every id, scope in @scopes {
    if scope.due() is some(due) { @indexes.timers.has((due, id)) }
  }
  claim every timer in @indexes.timers.entries() {
    @scopes.has(timer.key.1) and @scopes[timer.key.1].due() == timer.key.0
  }

  // The same goes for the scopes that are held back.
  claim @indexes.held_back.is_valid()
  claim every id, scope in @scopes {
    if scope.held_back_by() is some(parent) { @indexes.held_back.has((parent, id)) }
  }
  claim every entry in @indexes.held_back.entries() {
    @scopes.has(entry.key.1) and @scopes[entry.key.1].held_back_by() == entry.key.0
  }

pub fn Registry.new() -> Registry<Reason> {
  claim result.scopes.is_empty() and result.polled.size == 0 and result.events.is_empty()

  Registry {
    scopes: Map(),
    events: [],
    indexes: Indexes { timers: SortedMap.new(), held_back: SortedMap.new() },
    next_number: 1,
    polled: proof_only([]),
  }
}

pub fn Registry.is_running(self, id: ScopeId) -> Bool {
  @scopes.get(id) is some(scope) and scope.state is :running
}

// Returns the timer that's due first. Of those that tie, it's the oldest scope's.
pub fn Registry.first_timer(self) -> (MonotonicTime, ScopeId)? {
  claim if result is some((due, id)) { @scopes.has(id) and @scopes[id].due() == due }
  claim every id, scope in @scopes {
    if scope.due() is some(due) {
      result is some((first, oldest))
        and (first < due or (first == due and oldest.number <= id.number))
    }
  }

  @indexes.timers.first()?.key
}

// A scope's running children that have less grace than they asked for. No others are visited.
pub fn Registry.children_held_back_by(self, parent: ScopeId) -> List<ScopeId> {
  claim every id in result { @scopes.has(id) and @scopes[id].held_back_by() == parent }
  claim every id, scope in @scopes {
    if scope.held_back_by() == parent { result.has(id) }
  }

  first = (parent, ScopeId { number: Int.min_value() })
  last = (parent, ScopeId { number: Int.max_value() })
  @indexes.held_back.iter().at_least(first).at_most(last).map((key, _) => key.1)
}

// Adds a running scope, whose grace period will end no later than `grace_limit`.
internal fn Registry.add(
  edit self,
  deadline: MonotonicTime,
  grace: Grace,
  grace_limit: MonotonicTime,
  opened_in: ScopeId?,
  cleanup_depth: Int,
) -> ScopeId {
  proved require 0 <= cleanup_depth <= @next_number
  claim every id, _ in old @scopes { id.number < result.number }
  claim @is_running(result) and @scopes[result].deadline == deadline
  claim @scopes[result].grace == grace and @scopes[result].cleanup_depth == cleanup_depth
  claim @scopes[result].grace_end == min(deadline + grace, grace_limit)
  claim @scopes[result].opened_in == opened_in
  claim @keeps_others(old self, result)
  claim @follows(old self) and not (old self).has_finished(result)

  id = ScopeId { number: @next_number }
  @next_number += 1
  scope = Scope<Reason> {
    opened_in,
    cleanup_depth,
    deadline,
    grace,
    grace_end: min(deadline + grace, grace_limit),
    state: :running,
  }

  @indexes.move(id, no_places, scope.places())
  @scopes[id] = scope
  id
}

// Cancels a running scope, and has its grace period end no later than `grace_limit`.
internal fn Registry.cancel(
  edit self,
  id: ScopeId,
  cancellation: Cancellation<Reason>,
  grace_limit: MonotonicTime,
) {
  proved require @is_running(id)
  spec before = old @scopes[id]

  claim @scopes.has(id) and @keeps_others(old self, id)
  claim identical(@scopes[id].state, :cleaning_up(cancellation))
  claim @scopes[id].deadline == before.deadline and @scopes[id].grace == before.grace
  claim @scopes[id].cleanup_depth == before.cleanup_depth
  claim @scopes[id].opened_in == before.opened_in
  claim @scopes[id].grace_end
    == min(min(before.grace_end, grace_limit), @scopes[id].full_grace_end())
  claim @events.size > old @events.size and @first_reported_end(id) == @scopes[id].grace_end
  claim @weight() < (old self).weight() and @follows(old self)

  scope = @scopes[id]
  grace_end = min(cancellation.at + scope.grace, min(scope.grace_end, grace_limit))
  cancelled = Scope { ..scope, grace_end, state: :cleaning_up(cancellation) }
  @replace_and_report(id, cancelled, :cancelled(cancellation))
}

// Brings a scope that doesn't fit these limits forward to them, without cancelling it. Only a
// cancelled scope's new grace end is reported.
internal inline fn Registry.shorten(
  edit self,
  id: ScopeId,
  deadline_limit: MonotonicTime,
  grace_limit: MonotonicTime,
) {
  proved require @scopes.has(id)
  proved require deadline_limit < @scopes[id].deadline or grace_limit < @scopes[id].grace_end
  proved require if deadline_limit < @scopes[id].deadline { grace_limit <= deadline_limit }
  spec before = old @scopes[id]

  claim @scopes.has(id) and @keeps_others(old self, id)
  claim identical(@scopes[id], Scope {
    ..before,
    deadline: min(before.deadline, deadline_limit),
    grace_end: min(before.grace_end, grace_limit),
  })

  claim if before.state is not :running and grace_limit < before.grace_end {
    @events.size > old @events.size
  }

  claim @weight() < (old self).weight() and @follows(old self)

  scope = @scopes[id]
  deadline = min(scope.deadline, deadline_limit)
  grace_end = min(scope.grace_end, grace_limit)
  if scope.state is not :running and grace_limit < scope.grace_end {
    @replace_and_report(id, Scope { ..scope, deadline, grace_end }, :grace_shortened)
  } else {
    @indexes.change(id, edit @scopes[id], (edit it) => {
      it.deadline = deadline
      it.grace_end = grace_end
    })
  }
}

// Moves a running scope's deadline later, and its grace end with it, up to `grace_limit`. Returns
// whether the grace end moved.
internal fn Registry.postpone(
  edit self,
  id: ScopeId,
  deadline: MonotonicTime,
  grace_limit: MonotonicTime,
) -> Bool {
  proved require @is_running(id) and deadline >= @scopes[id].deadline
  spec before = old @scopes[id]

  claim @scopes.has(id) and @keeps_others(old self, id)
  claim identical(@scopes[id], Scope {
    ..before,
    deadline,
    grace_end: min(deadline + before.grace, grace_limit),
  })

  claim result == (@scopes[id].grace_end > before.grace_end)
  claim @follows(old self) and identical(@events, old @events)

  edit scope = @scopes[id]
  grace_end = min(deadline + scope.grace, grace_limit)
  has_gained = grace_end > scope.grace_end
  @indexes.change(id, edit scope, (edit it) => {
    it.deadline = deadline
    it.grace_end = grace_end
  })

  has_gained
}

// Gives a running scope all of its grace, up to `grace_limit`. Returns whether it gained any.
internal fn Registry.restore_grace(edit self, id: ScopeId, grace_limit: MonotonicTime) -> Bool {
  proved require @scopes.has(id)
  spec before = old @scopes[id]
  spec allowed = min(before.full_grace_end(), grace_limit)

  claim @scopes.has(id) and @keeps_others(old self, id)
  claim result == (before.state is :running and allowed > before.grace_end)
  claim if result {
    identical(@scopes[id], Scope { ..before, grace_end: allowed })
      and @headroom() < (old self).headroom()
  } else {
    identical(self, old self)
  }

  claim @follows(old self) and identical(@events, old @events)

  edit scope = @scopes[id]
  grace_end = min(scope.deadline + scope.grace, grace_limit)
  if scope.state is not :running or grace_end <= scope.grace_end { return false }

  @indexes.change(id, edit scope, (edit it) => { it.grace_end = grace_end })
  true
}

internal fn Registry.mark_overrun(edit self, id: ScopeId, cancellation: Cancellation<Reason>) {
  proved require @scopes.has(id) and identical(@scopes[id].state, :cleaning_up(cancellation))
  claim @scopes.has(id) and @keeps_others(old self, id)
  claim identical(@scopes[id], Scope { ..old @scopes[id], state: :overrun(cancellation) })
  claim @follows(old self) and @weight() < (old self).weight() and @events.size > old @events.size

  @replace_and_report(id, Scope { ..@scopes[id], state: :overrun(cancellation) }, :overran)
}

// Any events about the scope stay in the queue.
pub fn Registry.remove(edit self, id: ScopeId) -> Scope<Reason>? {
  claim identical(result, (old @scopes).get(id))
  claim not @scopes.has(id) and @keeps_others(old self, id)
  claim @follows(old self)
  claim if result is not none {
    @has_finished(id) and identical(@reports(id), (old self).reports(id))
  }

  scope = try @scopes.swap_remove(id)
  @indexes.move(id, scope.places(), no_places)
  scope
}

pub fn Registry.take_events(edit self) -> List<Event<Reason>> {
  claim identical(@scopes, old @scopes) and @keeps_reports_of(old self)
  claim identical(@polled, old @polled + result) and @events.is_empty()

  @polled = proof_only(@polled + @events)
  replace(edit @events, [])
}

// Replaces a scope with one that's cancelled, and makes the event that tells of the change. Being
// inline lets it share the lookup that its caller has just made.
inline fn Registry.replace_and_report(
  edit self,
  id: ScopeId,
  take scope: Scope<Reason>,
  take change: Change<Reason>,
) {
  proved require @scopes.has(id) and scope.state is not :running
  proved require scope.grace_end <= scope.full_grace_end()
  proved require scope.cleanup_depth == @scopes[id].cleanup_depth
  proved require match change {
    :cancelled(cancellation) =>
      @is_running(id) and identical(scope.cancellation(), some(cancellation))
    else => identical(scope.cancellation(), @scopes[id].cancellation())
  }

  proved require if change is :grace_shortened { scope.grace_end < @scopes[id].grace_end }
  proved require if change is :overran {
    @scopes[id].state is :cleaning_up(_)
      and scope.state is :overrun(_)
      and scope.grace_end == @scopes[id].grace_end
  } else {
    (scope.state is :overrun(_)) == (@scopes[id].state is :overrun(_))
  }

  claim @follows(old self) and @events.size == old @events.size + 1
  claim if (old self).is_running(id) { @first_reported_end(id) == (old scope).grace_end }
  claim @weight() == (old self).weight() - (old @scopes[id]).weight() + (old scope).weight()
  claim @scopes.has(id) and identical(@scopes[id], old scope) and @keeps_others(old self, id)

  @events.push(Event { scope: id, change, grace_end: scope.grace_end })
  @indexes.change(id, edit @scopes[id], (edit it) => swap(edit it, edit scope))
}

// Changes a scope that's in the registry, and moves its entries to match. It's changed in place,
// since a scope is as large as the user's type of reason.
inline fn Indexes.change<Reason: Owned + Copy>(
  edit self,
  id: ScopeId,
  edit scope: Scope<Reason>,
  apply: fn(edit Scope<Reason>),
) {
  from = scope.places()
  apply(edit scope)
  @move(id, from, scope.places())
}

inline fn Indexes.move(edit self, id: ScopeId, from: Places, to: Places) {
  move_entry(edit @timers, id, from.due, to.due)
  move_entry(edit @held_back, id, from.held_back_by, to.held_back_by)
}

fn move_entry<Place: Key + Ordered + Plain>(
  edit index: SortedMap<(Place, ScopeId), ()>,
  id: ScopeId,
  old_place: Place?,
  new_place: Place?,
) {
  if old_place == new_place { return }
  if old_place is some(place) { _ = index.remove((place, id)) }
  if new_place is some(place) { _ = index.put((place, id), ()) }
}

// Whether every scope but one is as it was.
pub spec fn Registry.keeps_others(self, before: Registry<Reason>, changed: ScopeId) -> Bool {
  every id: ScopeId {
    id == changed or identical(@scopes.get(id), before.scopes.get(id))
  }
}

// Whether no scope has come or gone, none has a new grace, depth or first parent, and no grace end
// is later. A deadline can only have come forward, in a cleanup scope, and then no grace is left
// after it.
pub spec fn Registry.has_scopes_of(self, before: Registry<Reason>) -> Bool {
  (every id: ScopeId { @scopes.has(id) == before.scopes.has(id) }) and every id, scope in @scopes {
    (scope.deadline == before.scopes[id].deadline
        or (scope.cleanup_depth > 0
          and scope.grace_end <= scope.deadline < before.scopes[id].deadline))
      and scope.cleanup_depth == before.scopes[id].cleanup_depth
      and scope.opened_in == before.scopes[id].opened_in
      and scope.grace == before.scopes[id].grace
      and scope.grace_end <= before.scopes[id].grace_end
  }
}

// Whether every scope that there was is still there, with the deadline and grace end that it had.
pub spec fn Registry.keeps_limits_of(self, before: Registry<Reason>) -> Bool {
  every id, scope in before.scopes {
    @scopes.has(id)
      and @scopes[id].deadline == scope.deadline
      and @scopes[id].grace_end == scope.grace_end
  }
}

// Whether the scopes are as they were, except that running ones may have later grace ends.
pub spec fn Registry.only_adds_grace_to(self, before: Registry<Reason>) -> Bool {
  (every id: ScopeId { @scopes.has(id) == before.scopes.has(id) }) and every id, scope in @scopes {
    identical(scope, Scope { ..before.scopes[id], grace_end: scope.grace_end })
      and scope.grace_end >= before.scopes[id].grace_end
      and (scope.state is :running or scope.grace_end == before.scopes[id].grace_end)
  }
}

// Whether no deadline or grace end has been moved to before this time.
pub spec fn Registry.spares_time_until(
  self,
  time: MonotonicTime,
  before: Registry<Reason>,
) -> Bool {
  every id, scope in @scopes {
    if before.scopes.get(id) is some(earlier) {
      scope.grace_end >= min(earlier.grace_end, time)
        and scope.deadline >= min(earlier.deadline, time)
    }
  }
}

// Whether the first event of each newly cancelled scope gives a grace end between its old and new.
pub spec fn Registry.reports_ends_since(self, before: Registry<Reason>) -> Bool {
  every id, scope in @scopes {
    if before.is_running(id) and scope.state is not :running {
      @first_reported_end(id) is some(end) and scope.grace_end <= end <= before.scopes[id].grace_end
    }
  }
}

// Whether each scope is in the state that it was, or else was running and has this cancellation.
pub spec fn Registry.only_cancelled_with(
  self,
  cancellation: Cancellation<Reason>,
  before: Registry<Reason>,
) -> Bool {
  every id, scope in @scopes {
    before.scopes.has(id)
      and (identical(scope.state, before.scopes[id].state)
        or (before.is_running(id) and identical(scope.state, :cleaning_up(cancellation))))
  }
}

// Whether one scope keeps to another's limits, and only runs while the other does unless it's
// deeper in cleanup.
pub spec fn Registry.is_within(self, inner: ScopeId, outer: ScopeId) -> Bool {
  @scopes.has(inner)
    and @scopes.has(outer)
    and @scopes[inner].cleanup_depth >= @scopes[outer].cleanup_depth
    and @scopes[inner].deadline <= latest_deadline(@scopes[inner], @scopes[outer])
    and @scopes[inner].grace_end <= @scopes[outer].grace_end
    and (@is_running(outer) or not @is_running(inner) or not @has_same_depth(inner, outer))
}

// A descendant keeps to the deadline of the scope above it, and cleanup keeps to its grace end.
pub spec fn latest_deadline<Reason: Owned + Copy>(
  inner: Scope<Reason>,
  outer: Scope<Reason>,
) -> MonotonicTime {
  if inner.cleanup_depth == outer.cleanup_depth { outer.deadline } else { outer.grace_end }
}

pub spec fn Registry.has_same_depth(self, id: ScopeId, other: ScopeId) -> Bool {
  @scopes.has(id)
    and @scopes.has(other)
    and @scopes[id].cleanup_depth == @scopes[other].cleanup_depth
}

// Every event about a scope so far, whether it has been polled or is still waiting.
pub spec fn Registry.reports(self, id: ScopeId) -> [Event<Reason>] {
  (@polled + @events).filter(event => event.scope == id)
}

// Whether a scope's first event is this cancellation.
pub spec fn Registry.has_reported(self, id: ScopeId, cancellation: Cancellation<Reason>) -> Bool {
  @reports(id).size > 0 and identical(@reports(id)[0].change, :cancelled(cancellation))
}

// How many times a scope has been reported as overrunning.
pub spec fn Registry.overruns(self, id: ScopeId) -> Int {
  @reports(id).count(event => event.change is :overran)
}

// The `grace_end` in a scope's first event.
pub spec fn Registry.first_reported_end(self, id: ScopeId) -> MonotonicTime? {
  if @reports(id).size > 0 { @reports(id)[0].grace_end } else { none }
}

// The `grace_end` in a scope's latest event.
pub spec fn Registry.last_reported_end(self, id: ScopeId) -> MonotonicTime? {
  reports = @reports(id)
  if reports.size > 0 { reports[reports.size - 1].grace_end } else { none }
}

// Whether one scope's events agree with each other on when its grace period ends.
spec fn is_consistent<Reason: Owned + Copy>(reports: [Event<Reason>]) -> Bool {
  every i in 1..reports.size {
    if reports[i].change is :grace_shortened {
      reports[i].grace_end < reports[i - 1].grace_end
    } else {
      reports[i].grace_end == reports[i - 1].grace_end
    }
  }
}

// Whether any scope is due to change by this time.
pub spec fn Registry.has_change_due_by(self, time: MonotonicTime) -> Bool {
  any _, scope in @scopes { scope.due() is some(due) and due <= time }
}

pub spec fn Registry.has_finished(self, id: ScopeId) -> Bool {
  id.number < @next_number and not @scopes.has(id)
}

// What no change may undo: a scope's first report stands, and a finished scope stays finished and
// gets no more reports.
pub spec fn Registry.keeps_reports_of(self, before: Registry<Reason>) -> Bool {
  @next_number >= before.next_number
    and (every id: ScopeId {
      if before.reports(id).size > 0 {
        @reports(id).size > 0 and identical(@reports(id)[0], before.reports(id)[0])
      }
    })
    and every id: ScopeId {
      if before.has_finished(id) {
        @has_finished(id) and identical(@reports(id), before.reports(id))
      }
    }
}

// The same, where nothing has been polled in between, so the events that were waiting still are.
pub spec fn Registry.follows(self, before: Registry<Reason>) -> Bool {
  @keeps_reports_of(before)
    and identical(@polled, before.polled)
    and before.events.is_prefix_of(@events)
}

// A number that gets smaller whenever a scope gains grace, which shows that a renewal ends.
pub spec fn Registry.headroom(self) -> Int {
  claim result >= 0

  @scopes.values().sum(scope => (MonotonicTime.distant_future() - scope.grace_end).micros())
}

// A number that gets smaller whenever a scope is cancelled, shortened or marked as overrun, which
// shows that the loops that do those end.
pub spec fn Registry.weight(self) -> Int {
  claim result >= 0

  @scopes.values().sum(scope => scope.weight())
}

spec fn Scope.weight(self) -> Int {
  stages_left = match @state {
    :running => 2
    :cleaning_up(_) => 1
    :overrun(_) => 0
  }

  stages_left
    + (@deadline - MonotonicTime.distant_past()).micros()
    + (@grace_end - MonotonicTime.distant_past()).micros()
}
