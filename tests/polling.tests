import deadlines { Event, Outcome, ScopeId, Scopes }
import sim
import tasks
import ./helpers { Why, at, causes, client_left, poll }

test "next_poll is the next deadline or end of a grace period" {
  var scopes = Scopes<Why>.new()
  server = scopes.open(MonotonicTime.distant_future(), at(0s))
  expect scopes.next_poll() is none
  _ = scopes.open_child(server, :after(5s), at(0s), grace: 2s)
  expect scopes.next_poll() == at(5s)
  _ = scopes.poll(at(5s))
  expect scopes.next_poll() == at(7s)
  _ = scopes.poll(at(7s))
  expect scopes.next_poll() is none
}

test "next_poll has already come while an event is waiting" {
  var scopes = Scopes<Why>.new()
  job = scopes.open(at(5s), at(0s), grace: 2s)
  scopes.cancel(job, :shutdown, at(1s))
  _ = scopes.finish(job, at(2s))
  expect scopes.next_poll() == at(2s)
}

test "a cancellation after the clock goes back is dated at the latest time, and so is next_poll" {
  var scopes = Scopes<Why>.new()
  job = scopes.open(at(200s), at(0s), grace: 5s)
  _ = scopes.poll(at(100s))
  scopes.cancel(job, :client_left, at(40s))
  expect scopes.next_poll() == at(100s)
  expect poll(edit scopes, 40s) == [(job, :cancelled(client_left(job, 100s)), 105s)]
  expect scopes.next_poll() == at(105s)
}

type Keeper { scopes: Scopes<Why> }

shared port Shared = Keeper { cancel, finish, poll }

fn Keeper.cancel(edit self, id: ScopeId, reason: Why, now: MonotonicTime) {
  @scopes.cancel(id, reason, now)
}

fn Keeper.finish(edit self, id: ScopeId, now: MonotonicTime) -> Outcome<Why>? {
  @scopes.finish(id, now)
}

fn Keeper.poll(edit self, now: MonotonicTime) -> List<Event<Why>> { @scopes.poll(now) }

// A task reads the clock before it gets its turn, so the times can arrive out of order.
fn stale_time() -> MonotonicTime {
  _ = tasks.sleep(Sim.below(3) * 1ms)
  now = Clock.monotonic()
  _ = tasks.sleep(Sim.below(3) * 1ms)
  now
}

test "a worker that races two cancellations and a deadline is told what was reported" {
  simulate(() => {
    start = Clock.monotonic()
    var scopes = Scopes<Why>.new()
    request = scopes.open(start + 2ms, start, grace: 1h)
    call = scopes.open_child(request, :inherit, start, grace: 1h)

    with Shared = Keeper { scopes } {
      (outcome, _, _, early_events) = tasks.all(
        () => Shared.finish(call, stale_time()),
        () => Shared.cancel(request, :shutdown, stale_time()),
        () => Shared.cancel(call, :client_left, stale_time()),
        () => Shared.poll(stale_time()),
      )

      reports = causes(early_events + Shared.poll(start + 2h)).filter(((id, _)) => id == call)
      match outcome else panic("the call is finished only once") {
        :in_time => expect reports.is_empty()
        :cleaned_up(why) | :overran(why) => expect reports == [(call, why.cause)]
      }
    }
  })
}
