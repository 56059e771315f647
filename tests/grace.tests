import deadlines { Event, ScopeId, Scopes }
import ./helpers { Why, at }

// Each event's scope, its kind of change, and the end of its grace period.
fn summary(events: [Event<Why>]) -> List<(ScopeId, Text, Duration)> {
  events.map(event => {
    kind: Text = match event.change {
      :cancelled(_) => "cancelled"
      :grace_shortened => "shortened"
      :overran => "overran"
    }

    (event.scope, kind, event.grace_end - at(0s))
  })
}

test "a grace period starts at the deadline, however late that's noticed, and is overrun once" {
  var scopes = Scopes<Why>.new()
  job = scopes.open(at(5s), at(0s), grace: 2s)
  expect summary(scopes.poll(at(7s - 1us))) == [(job, "cancelled", 7s)]
  expect scopes.status(job, at(7s - 1us))?.state is some(:cleaning_up(_))
  expect summary(scopes.poll(at(7s))) == [(job, "overran", 7s)]
  expect scopes.poll(at(1h)).is_empty()
  expect scopes.status(job, at(1h))?.state is some(:overrun(_))
  expect scopes.finish(job, at(1h)) is some(:overran(_))
}

test "an early cancellation starts the grace period, and cancelling again doesn't restart it" {
  var scopes = Scopes<Why>.new()
  job = scopes.open(at(9s), at(0s), grace: 2s)
  scopes.cancel(job, :client_left, at(1s))
  scopes.cancel(job, :shutdown, at(2s))
  expect scopes.finish(job, at(2.5s)) is some(:cleaned_up(_))
  expect summary(scopes.poll(at(1h))) == [(job, "cancelled", 3s)]
}

test "a scope with no grace period overruns as soon as it's cancelled" {
  var scopes = Scopes<Why>.new()
  job = scopes.open(at(5s), at(0s))
  expect summary(scopes.poll(at(5s))) == [(job, "cancelled", 5s), (job, "overran", 5s)]
}

test "a child's grace period is cut to its parent's" {
  var scopes = Scopes<Why>.new()
  mission = scopes.open(at(10s), at(0s), grace: 1s)
  turn = scopes.open_child(mission, :after(8s), at(0s), grace: 5s)
  expect summary(scopes.poll(at(8s))) == [(turn, "cancelled", 11s)]
}

test "a parent's early cancellation shortens cleanup that's under way, even past a finished scope" {
  var scopes = Scopes<Why>.new()
  mission = scopes.open(at(60s), at(0s), grace: 1s)
  leg = scopes.open_child(mission, :inherit, at(0s), grace: 20s)
  turn = scopes.open_child(leg, :inherit, at(0s), grace: 10s)
  scopes.cancel(leg, :client_left, at(1s))
  expect summary(scopes.poll(at(1s))) == [(leg, "cancelled", 21s), (turn, "cancelled", 11s)]

  is_leg_finished = each(false, true)
  if is_leg_finished { _ = scopes.finish(leg, at(2s)) }
  scopes.cancel(mission, :shutdown, at(3s))
  expect summary(scopes.poll(at(3s)))
    == if is_leg_finished {
      [(mission, "cancelled", 4s), (turn, "shortened", 4s)]
    } else {
      [(mission, "cancelled", 4s), (leg, "shortened", 4s), (turn, "shortened", 4s)]
    }

  :overran(cancellation) =
    (scopes.finish(turn, at(4s)) else :in_time) else panic("it should overrun")
  expect cancellation.cause == :requested(:client_left)
}

test "a child that's left behind gets its grace period, within what its parent could have had" {
  var scopes = Scopes<Why>.new()
  request = scopes.open(at(5s), at(0s))
  hedge = scopes.open_child(request, :inherit, at(0s), grace: 2s)
  (finish_time, grace_end) = each((1s, 3s), (4s, 5s))
  _ = scopes.finish(request, at(finish_time))
  expect summary(scopes.poll(at(finish_time))) == [(hedge, "cancelled", grace_end)]
}

test "opening a child of a cancelled scope gains no time" {
  var scopes = Scopes<Why>.new()
  request = scopes.open(at(5s), at(0s), grace: 2s)
  _ = scopes.poll(at(6s))
  call = scopes.open_child(request, :after(1h), at(6s), grace: 1h)
  expect summary(scopes.poll(at(6s))) == [(call, "cancelled", 7s)]
}
