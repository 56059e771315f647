// Compares the package with a slow model of SPEC.md and the README. The model counts time in ticks
// of a microsecond, visits every tick at which a limit ends, and never discards a scope.
import deadlines {
  Cancellation, Cause, Change, Event, Limit, NotCleaningUp, Outcome, ScopeId, Scopes, Share, State,
}
import random
import ./helpers { Why }

const forever = 1 << 59

// Every list of steps is run with each of these as its unit of time, in ticks. The first shows
// mistakes in rounding, and the others show a rule that only holds for short times.
const units: List<Int> = [1, 1m.micros(), (365 * 24h).micros()]

type Span = Int where 0 <= it <= 12  // A number of units.
type Pick = Int where 0 <= it <= 10  // Counts back from the newest scope, finished or not.
type Quarters = Int where 0 <= it <= 4
type Timeout = Int where -2 <= it <= 12
type Want = until(Span) | lasting(Timeout) | quarters(Quarters) | same

type Action =
  | open(Span?, Span)
  | open_child(Want, Span)
  | open_cleanup(Want, Span)
  | renew(Timeout)
  | cancel(Why)
  | finish
  | poll

// The caller's clock moves before each action, sometimes backwards. `open` and `poll` don't use the
// scope that's picked.
data Step { jump: Jump, pick: Pick, action: Action }
type Jump = Int where -1 <= it <= 3

data Stop { cause: Cause<Why>, origin: Int, tick: Int }

data Job {
  id: ScopeId,
  parent: Int?,
  owner: Int? = none,  // A cleanup scope has this, and no parent.
  deadline: Int,
  grace: Int,
  grace_end: Int,
  stop: Stop? = none,
  is_overrun: Bool = false,
  is_finished: Bool = false,
}

type Model {
  unit: Int,
  jobs: List<Job> = [],
  tick: Int = 0,
  events: List<Event<Why>> = [],
  batch_ends: Set<Int> = Set(),  // How many events there were after each action and each tick.
}

// Tick 0 is halfway through time, so that the clock has room to go either way.
fn time_of(tick: Int) -> MonotonicTime { MonotonicTime.distant_future() - (forever - tick) * 1us }

fn Model.ancestors(self, index: Int) -> List<Int> {
  parent = @jobs[index].parent else return []
  [parent].list() + @ancestors(parent)
}

// A job and all that it was opened within, through both parents and owners.
fn Model.enclosing(self, index: Int) -> List<Int> {
  outer = (@jobs[index].parent else @jobs[index].owner) else return [index]
  [index].list() + @enclosing(outer)
}

fn Model.cancellation(self, stop: Stop) -> Cancellation<Why> {
  Cancellation { cause: stop.cause, origin: @jobs[stop.origin].id, at: time_of(stop.tick) }
}

fn Model.is_running(self, index: Int) -> Bool {
  @jobs[index].stop is none and not @jobs[index].is_finished
}

// Stops a job if it's running, and its running descendants, oldest first.
fn Model.stop(edit self, top: Int, stop: Stop) {
  for index in 0..@jobs.size {
    ancestors = @ancestors(index)
    if @jobs[index].is_finished or not (index == top or ancestors.has(top)) { continue }

    var job = @jobs[index]
    for ancestor in ancestors {
      job.grace_end = min(job.grace_end, @jobs[ancestor].grace_end)
    }

    if job.stop is none {
      job.stop = stop
      job.grace_end = min(job.grace_end, stop.tick + job.grace)
      change: Change<Why> = :cancelled(@cancellation(stop))
      @events.push(Event { scope: job.id, change, grace_end: time_of(job.grace_end) })
    } else if job.grace_end < @jobs[index].grace_end {
      @events.push(Event {
        scope: job.id,
        change: :grace_shortened,
        grace_end: time_of(job.grace_end),
      })
    }

    @jobs[index] = job
  }

  @shorten_cleanup()
}

// Whatever is within a cleanup scope keeps to the grace ends of its owner and the jobs above that.
fn Model.shorten_cleanup(edit self) {
  for index in 0..@jobs.size {
    if @jobs[index].is_finished { continue }
    owner = @enclosing(index).filter_map(outer => @jobs[outer].owner).first() else continue
    end = @enclosing(owner).map(outer => @jobs[outer].grace_end).min() else forever

    edit job = @jobs[index]
    if job.stop is not none and end < job.grace_end {
      @events.push(Event { scope: job.id, change: :grace_shortened, grace_end: time_of(end) })
    }

    job.deadline = min(job.deadline, end)
    job.grace_end = min(job.grace_end, end)
  }
}

fn Model.run_until(edit self, clock: Int) {
  @apply_limits()
  while @tick < clock {
    limits = @jobs.map(job => job.deadline) + @jobs.map(job => job.grace_end)
    @tick = min(clock, limits.filter(tick => tick > @tick).min() else clock)
    @apply_limits()
  }
}

fn Model.apply_limits(edit self) {
  @batch_ends.add(@events.size)
  for index in 0..@jobs.size {
    if @is_running(index) and @jobs[index].deadline <= @tick {
      @stop(index, Stop { cause: :deadline, origin: index, tick: @jobs[index].deadline })
    }

    edit job = @jobs[index]
    if job.stop is not none
        and job.grace_end <= @tick
        and not job.is_overrun
        and not job.is_finished {
      job.is_overrun = true
      @events.push(Event { scope: job.id, change: :overran, grace_end: time_of(job.grace_end) })
    }
  }

  @batch_ends.add(@events.size)
}

fn Model.deadline(self, want: Want, clock: Int, latest: Int) -> Int {
  wanted = match want {
    :until(span) => clock + (span - 2) * @unit
    :lasting(timeout) => @tick + timeout * @unit
    :quarters(parts) if parts > 0 and latest == forever => forever
    :quarters(parts) => @tick + max(latest - @tick, 0) * parts / 4
    :same => forever
  }

  min(wanted, latest)
}

fn Model.open_child(edit self, id: ScopeId, index: Int, want: Want, clock: Int, grace: Int) {
  parent = @jobs[index]
  deadline = @deadline(want, clock, parent.deadline)
  grace_end = min(deadline + grace, parent.grace_end)
  @jobs.push(Job { id, parent: index, deadline, grace, grace_end })
  stop = parent.stop else return
  child = @jobs.size - 1
  if deadline < stop.tick {
    @stop(child, Stop { cause: :deadline, origin: child, tick: deadline })
  }

  @stop(index, stop)
}

fn Model.open_cleanup(edit self, id: ScopeId, owner: Int, want: Want, clock: Int, grace: Int) {
  deadline = @deadline(want, clock, @jobs[owner].grace_end)
  grace_end = min(deadline + grace, @jobs[owner].grace_end)
  @jobs.push(Job { id, parent: none, owner, deadline, grace, grace_end })
}

// The new deadline keeps to those of the job's ancestors, and to the grace ends of its owners.
fn Model.renew(edit self, top: Int, duration: Int) -> Int? {
  if not @is_running(top) { return none }

  var deadline = min(@tick + duration, forever)
  for ancestor in @ancestors(top) { deadline = min(deadline, @jobs[ancestor].deadline) }
  for owner in @enclosing(top).filter_map(outer => @jobs[outer].owner) {
    deadline = min(deadline, @jobs[owner].grace_end)
  }

  @jobs[top].deadline = max(@jobs[top].deadline, deadline)
  for index in 0..@jobs.size {
    if not @is_running(index) or not (index == top or @ancestors(index).has(top)) { continue }

    @jobs[index].grace_end = min(@jobs[index].deadline + @jobs[index].grace, forever)
    @jobs[index].grace_end =
      @enclosing(index).map(outer => @jobs[outer].grace_end).min() else forever
  }

  @jobs[top].deadline
}

// Why a job can't have a cleanup scope, or none if it can.
fn Job.refusal(self) -> NotCleaningUp? {
  if @is_finished { return NotCleaningUp { owner: @id, state: :finished } }
  if @is_overrun { return NotCleaningUp { owner: @id, state: :overrun } }
  if @stop is none { NotCleaningUp { owner: @id, state: :running } } else { none }
}

fn Model.finish(edit self, index: Int) -> Outcome<Why>? {
  job = @jobs[index]
  if job.is_finished { return none }
  @jobs[index].is_finished = true
  left_behind = Stop { cause: :parent_finished, origin: index, tick: @tick }
  @stop(index, left_behind)
  for other in 0..@jobs.size {
    if @jobs[other].owner == index { @stop(other, left_behind) }
  }

  stop = job.stop else return :in_time
  if job.is_overrun { :overran(@cancellation(stop)) } else { :cleaned_up(@cancellation(stop)) }
}

fn Model.state(self, job: Job) -> State<Why> {
  stop = job.stop else return :running
  if job.is_overrun { :overrun(@cancellation(stop)) } else { :cleaning_up(@cancellation(stop)) }
}

fn Model.picked(self, pick: Pick) -> Int? {
  if @jobs.is_empty() { none } else { @jobs.size - 1 - pick % @jobs.size }
}

fn limit_of(want: Want, clock: Int, unit: Int) -> Limit {
  match want {
    :until(span) => :at(time_of(clock + (span - 2) * unit))
    :lasting(timeout) => :after(timeout * unit * 1us)
    :quarters(parts) => :share(Share(parts, 4))
    :same => :inherit
  }
}

// Takes an action in both, and compares what it returns. With no scope to pick, it polls instead.
fn act(edit scopes: Scopes<Why>, edit model: Model, step: Step, clock: Int) {
  now = time_of(clock)
  model.run_until(clock)
  match (step.action, model.picked(step.pick)) {
    (:open(span, grace_span), _) => {
      deadline = span.map(n => clock + (3 * n - 2) * model.unit) else forever
      grace = grace_span * model.unit
      id = scopes.open(time_of(deadline), now, grace * 1us)
      expect model.jobs.all(job => job.id != id)
      model.jobs.push(Job {
        id,
        parent: none,
        deadline,
        grace,
        grace_end: min(deadline + grace, forever),
      })
    }
    (:open_child(want, grace_span), some(index)) => {
      parent = model.jobs[index]
      limit = limit_of(want, clock, model.unit)
      grace = grace_span * model.unit
      id = scopes.open_child(parent.id, limit, now, grace * 1us) catch _ {
        expect parent.is_finished
        return
      }

      expect not parent.is_finished
      model.open_child(id, index, want, clock, grace)
    }
    (:open_cleanup(want, grace_span), some(index)) => {
      owner = model.jobs[index]
      limit = limit_of(want, clock, model.unit)
      grace = grace_span * model.unit
      id = scopes.open_cleanup(owner.id, limit, now, grace * 1us) catch refusal {
        expect owner.refusal() == refusal
        return
      }

      expect owner.refusal() is none
      model.open_cleanup(id, index, want, clock, grace)
    }
    (:renew(timeout), some(index)) => {
      duration = timeout * model.unit
      expect scopes.renew(model.jobs[index].id, duration * 1us, now)
        == model.renew(index, duration).map(tick => time_of(tick))
    }
    (:cancel(reason), some(index)) => {
      scopes.cancel(model.jobs[index].id, reason, now)
      if model.is_running(index) {
        model.stop(index, Stop { cause: :requested(reason), origin: index, tick: model.tick })
      }
    }
    (:finish, some(index)) => expect scopes.finish(model.jobs[index].id, now) == model.finish(index)
    (:poll, _) | (_, none) => compare_polls(edit scopes, edit model, clock)
  }
}

fn compare_polls(edit scopes: Scopes<Why>, edit model: Model, clock: Int) {
  model.run_until(clock)
  events = scopes.poll(time_of(clock))

  // The sort is stable, so each scope's own events have to be in the same order.
  expect events.sorted_by(event => event.scope) == model.events.sorted_by(event => event.scope)
  expect_batches_in_order(model, events)
  expect_parents_first(model, events)
  model.events = []
  model.batch_ends = Set()
}

// What one action or one tick brings about comes before whatever a later one does.
fn expect_batches_in_order(model: Model, events: [Event<Why>]) {
  for end in model.batch_ends {
    expect events[..end].sorted_by(event => event.scope)
      == model.events[..end].sorted_by(event => event.scope)
  }
}

fn expect_parents_first(model: Model, events: [Event<Why>]) {
  cancelled = events.filter(event => event.change is :cancelled(_)).map(event => event.scope)
  for job in model.jobs {
    parent = model.jobs[job.parent else continue]
    if job.stop == parent.stop and cancelled.find(job.id) is some(position) {
      expect not cancelled[position..].has(parent.id)
    }
  }
}

// Looks at copies, since asking for a status could hide a call that forgot to apply the time.
fn expect_same_state(take scopes: Scopes<Why>, take model: Model) {
  next_poll = scopes.next_poll()
  now = time_of(model.tick)
  model.run_until(model.tick)
  for index, job in model.jobs {
    expected = (model.state(job), time_of(job.deadline), time_of(job.grace_end))
    status = scopes.status(job.id, now).map(it => (it.state, it.deadline, it.grace_end))
    expect status == if job.is_finished { none } else { some(expected) }
    expect scopes.time_left(job.id, now)
      == if model.is_running(index) { time_of(job.deadline) - now } else { 0s }
  }

  // Nothing is reported before next_poll, and something is reported then.
  wake = next_poll else MonotonicTime.distant_future()
  if wake > now { expect scopes.poll(wake - 1us).is_empty() }
  if next_poll is not none { expect not scopes.poll(wake).is_empty() }
}

fn compare(steps: [Step]) {
  for unit in units {
    var scopes = Scopes<Why>.new(), model = Model { unit }, clock = 0
    compare_polls(edit scopes, edit model, clock)
    for step in steps {
      clock += step.jump * unit
      act(edit scopes, edit model, step, clock)
      expect_same_state(scopes, model)
    }

    compare_polls(edit scopes, edit model, clock + 60 * unit)
  }
}

fn at_once(pick: Pick, action: Action) -> Step { Step { jump: 0, pick, action } }

// The steps that open a root, and then each level's scope in one of the two newest. From the third
// level on, about one in `cleanup_odds` is a cleanup scope. `draw` gives a level's limit and grace.
fn grow_tree(
  edit rng: random.Rng,
  root: Action,
  levels: Int,
  cleanup_odds: Int,
  draw: fn(edit random.Rng, Int) -> (Want, Span),
) -> List<Step> {
  var steps: List<Step> = [at_once(0, root)]
  for level in 0..levels {
    pick: Pick = rng.below(2)
    (want, grace) = draw(edit rng, level)
    if level >= 2 and rng.below(cleanup_odds) == 0 {
      steps.push(at_once(pick, :cancel(:client_left)))
      steps.push(at_once(pick, :open_cleanup(want, grace)))
    } else {
      steps.push(at_once(pick, :open_child(want, grace)))
    }
  }

  steps
}

test "the package agrees with the model" (steps: List<Step>) { compare(steps) }

// Random steps seldom build a deep tree before it times out, so this starts with one.
test "the package agrees with the model on a grown tree" (
  children: [(Pick, Want, Span); 8],
  grace: Span,
  steps: List<Step>,
) {
  var start: List<Step> = [at_once(0, :open(12, grace))]
  for (pick, want, child_grace) in children {
    start.push(at_once(pick, :open_child(want, child_grace)))
  }

  compare(start + steps)
}

// Random steps seldom nest cleanup scopes, leave some behind and then shorten them. So this grows a
// deep tree whose inner scopes tend to ask for more grace, and takes it apart as little time
// passes.
test "the package agrees with the model on nested cleanup" (seed: u64) {
  var rng = random.new(seed)
  root: Action = :open(12, rng.below(4))
  var steps = grow_tree(edit rng, root, levels: 10, cleanup_odds: 3, draw: (edit dice, level) => {
    want: Want = if dice.below(3) == 0 { :quarters(2 + dice.below(2)) } else { :same }
    grace: Span = if dice.below(4) == 0 { dice.below(2) } else { level + dice.below(4) }
    (want, grace)
  })

  // This goes roughly from the newest scope to the oldest.
  for step in 0..14 {
    pick: Pick = step / 2 + rng.below(5)
    action: Action = match rng.below(5) {
      0 | 1 => :finish
      2 | 3 => :cancel(:shutdown)
      else => :poll
    }

    steps.push(Step { jump: if rng.below(8) == 0 { 1 } else { 0 }, pick, action })
  }

  compare(steps)
}

// Random steps seldom renew a scope that has room to move and descendants that are short of grace.
// So this grows a tree of short deadlines, with some cleanup in it, and mostly renews its scopes.
test "the package agrees with the model on frequent renewals" (seed: u64) {
  var rng = random.new(seed)
  root: Action = :open(2 + rng.below(4), rng.below(8))
  var steps = grow_tree(edit rng, root, levels: 8, cleanup_odds: 4, draw: (edit dice, level) => {
    want: Want = if dice.below(2) == 0 { :lasting(2 + dice.below(4)) } else { :same }
    grace: Span = level + dice.below(5)
    (want, grace)
  })

  for _ in 0..20 {
    pick: Pick = rng.below(9)
    action: Action = match rng.below(10) {
      0 => :finish
      1 => :cancel(:shutdown)
      2 => :poll
      else => :renew(rng.below(13))
    }

    steps.push(Step { jump: if rng.below(4) == 0 { 1 } else { 0 }, pick, action })
  }

  compare(steps)
}
