import deadlines { Scopes }
import ./helpers { Why, at, client_left, parent_finished, poll, shutdown, timeout }

test "a grace period starts at the deadline, however late that's noticed, and is overrun once" {
  var scopes = Scopes<Why>.new()
  job = scopes.open(at(5s), at(0s), grace: 2s)
  expect poll(edit scopes, 7s - 1us) == [(job, :cancelled(timeout(job, 5s)), 7s)]
  expect scopes.status(job, at(7s - 1us))?.state is some(:cleaning_up(_))
  expect poll(edit scopes, 7s) == [(job, :overran, 7s)]
  expect scopes.poll(at(1h)).is_empty()
  expect scopes.status(job, at(1h))?.state is some(:overrun(_))
  expect scopes.finish(job, at(1h)) is some(:overran(_))
}

test "an early cancellation starts the grace period, and cancelling again doesn't restart it" {
  var scopes = Scopes<Why>.new()
  job = scopes.open(at(9s), at(0s), grace: 2s)
  scopes.cancel(job, :client_left, at(1s))
  scopes.cancel(job, :shutdown, at(2s))
  expect scopes.finish(job, at(2.5s)) is some(:cleaned_up(_))
  expect poll(edit scopes, 1h) == [(job, :cancelled(client_left(job, 1s)), 3s)]
}

test "a scope with no grace period overruns as soon as it's cancelled" {
  var scopes = Scopes<Why>.new()
  job = scopes.open(at(5s), at(0s))
  expect poll(edit scopes, 5s) == [(job, :cancelled(timeout(job, 5s)), 5s), (job, :overran, 5s)]
}

test "a child's grace period is cut to its parent's" {
  var scopes = Scopes<Why>.new()
  mission = scopes.open(at(10s), at(0s), grace: 1s)
  turn = scopes.open_child(mission, :after(8s), at(0s), grace: 5s)
  expect poll(edit scopes, 8s) == [(turn, :cancelled(timeout(turn, 8s)), 11s)]
}

test "a parent's early cancellation shortens cleanup that's under way, even past a finished scope" {
  var scopes = Scopes<Why>.new()
  mission = scopes.open(at(60s), at(0s), grace: 1s)
  leg = scopes.open_child(mission, :inherit, at(0s), grace: 20s)
  turn = scopes.open_child(leg, :inherit, at(0s), grace: 10s)
  scopes.cancel(leg, :client_left, at(1s))
  expect poll(edit scopes, 1s)
    == [(leg, :cancelled(client_left(leg, 1s)), 21s), (turn, :cancelled(client_left(leg, 1s)), 11s)]

  is_leg_finished = each(false, true)
  if is_leg_finished { _ = scopes.finish(leg, at(2s)) }
  scopes.cancel(mission, :shutdown, at(3s))
  expect poll(edit scopes, 3s)
    == if is_leg_finished {
      [(mission, :cancelled(shutdown(mission, 3s)), 4s), (turn, :grace_shortened, 4s)]
    } else {
      [
        (mission, :cancelled(shutdown(mission, 3s)), 4s),
        (leg, :grace_shortened, 4s),
        (turn, :grace_shortened, 4s),
      ]
    }

  expect scopes.finish(turn, at(4s)) == :overran(client_left(leg, 1s))
}

test "a child that's left behind gets its grace period, within what its parent could have had" {
  var scopes = Scopes<Why>.new()
  request = scopes.open(at(5s), at(0s))
  hedge = scopes.open_child(request, :inherit, at(0s), grace: 2s)
  (finish_time, grace_end) = each((1s, 3s), (4s, 5s))
  _ = scopes.finish(request, at(finish_time))
  expect poll(edit scopes, finish_time)
    == [(hedge, :cancelled(parent_finished(request, finish_time)), grace_end)]
}
