import deadlines { NotCleaningUp, ScopeId, Scopes, Share }
import ./helpers { Why, at, client_left, parent_finished, poll, shutdown, status, timeout }

// Returns the tree, Mission and its child Dock.
fn docking(mission_grace: Duration = 2s) -> (Scopes<Why>, ScopeId, ScopeId) {
  var scopes = Scopes<Why>.new()
  mission = scopes.open(at(60s), at(0s), mission_grace)
  dock = scopes.open_child(mission, :after(20s), at(0s), grace: 6s)
  (scopes, mission, dock)
}

fn abandon(edit scopes: Scopes<Why>, dock: ScopeId) {
  scopes.cancel(dock, :client_left, at(3s))
  expect poll(edit scopes, 3s) == [(dock, :cancelled(client_left(dock, 3s)), 9s)]
}

test "parking goes in steps that share the grace period" {
  var (scopes, _, dock) = docking()
  abandon(edit scopes, dock)
  park = scopes.open_cleanup(dock, :inherit, at(3s))
  expect status(edit scopes, park, 3s) == (:running, 9s, 9s)

  arm = scopes.open_child(park, :share(Share(1, 3)), at(3s))
  expect status(edit scopes, arm, 3s) == (:running, 5s, 5s)
  expect scopes.finish(arm, at(4s)) == :in_time
  drive = scopes.open_child(park, :share(Share(1, 2)), at(4s))
  expect status(edit scopes, drive, 4s) == (:running, 6.5s, 6.5s)

  for id in [drive, park] { expect scopes.finish(id, at(6s)) == :in_time }
  expect scopes.finish(dock, at(6s)) == :cleaned_up(client_left(dock, 3s))
  expect poll(edit scopes, 10s).is_empty()
}

test "an owner whose timeout nobody polled can have several cleanup scopes" {
  var (scopes, _, dock) = docking()
  a = scopes.open_cleanup(dock, :share(Share(1, 2)), at(22s), grace: 1s)
  b = scopes.open_cleanup(dock, :after(10s), at(22s), grace: 5s)
  expect status(edit scopes, a, 22s) == (:running, 24s, 25s)
  expect status(edit scopes, b, 22s) == (:running, 26s, 26s)

  expect poll(edit scopes, 22s) == [(dock, :cancelled(timeout(dock, 20s)), 26s)]
  expect scopes.next_poll() == at(24s)
  expect poll(edit scopes, 25s) == [(a, :cancelled(timeout(a, 24s)), 25s), (a, :overran, 25s)]
}

test "a refusal says whether the owner is running, has overrun or has finished" {
  var (scopes, _, dock) = docking()
  expect scopes.open_cleanup(dock, :inherit, at(1s)) fails NotCleaningUp { state: :running, .. }
  abandon(edit scopes, dock)
  expect scopes.open_cleanup(dock, :inherit, at(9s)) fails NotCleaningUp { state: :overrun, .. }
  _ = scopes.finish(dock, at(9s))
  expect scopes.open_cleanup(dock, :inherit, at(9s)) fails NotCleaningUp { state: :finished, .. }

  // Nothing was opened, so nothing times out.
  expect poll(edit scopes, 59s) == [(dock, :overran, 9s)]
}

test "a refusal's text names the owner and its state" {
  (_, _, owner) = docking()
  (refusal, problem) = each(
    (NotCleaningUp { owner, state: :running }, "is still running"),
    (NotCleaningUp { owner, state: :overrun }, "has overrun"),
    (NotCleaningUp { owner, state: :finished }, "has finished"),
  )
  expect "{refusal}" == "scope 2 {problem}, so it can't have a new cleanup scope"
}

test "shortening an owner's grace period brings every later deadline and grace end forward" {
  var (scopes, mission, dock) = docking()
  abandon(edit scopes, dock)
  park = scopes.open_cleanup(dock, :inherit, at(3s))
  drive = scopes.open_child(park, :at(at(8s)), at(3s), grace: 0.5s)
  arm = scopes.open_child(park, :at(at(5s)), at(3s), grace: 3s)
  lamp = scopes.open_child(park, :inherit, at(3s), grace: 4s)
  scopes.cancel(lamp, :client_left, at(3.5s))
  lamp_off = client_left(lamp, 3.5s)
  expect poll(edit scopes, 3.5s) == [(lamp, :cancelled(lamp_off), 7.5s)]

  scopes.cancel(mission, :shutdown, at(4s))
  expect poll(edit scopes, 4s) == [
    (mission, :cancelled(shutdown(mission, 4s)), 6s),
    (dock, :grace_shortened, 6s),
    (lamp, :grace_shortened, 6s),
  ]

  expect scopes.next_poll() == at(5s)
  for id in [park, drive] { expect status(edit scopes, id, 4s) == (:running, 6s, 6s) }
  expect status(edit scopes, arm, 4s) == (:running, 5s, 6s)
  expect status(edit scopes, lamp, 4s) == (:cleaning_up(lamp_off), 6s, 6s)
  expect scopes.time_left(park, at(4s)) == 2s

  events = poll(edit scopes, 6s)
  expect events.sorted_by(event => event.0) == [
    (mission, :overran, 6s),
    (dock, :overran, 6s),
    (park, :cancelled(timeout(park, 6s)), 6s),
    (park, :overran, 6s),
    (drive, :cancelled(timeout(park, 6s)), 6s),
    (drive, :overran, 6s),
    (arm, :cancelled(timeout(arm, 5s)), 6s),
    (arm, :overran, 6s),
    (lamp, :overran, 6s),
  ]
}

test "finishing an owner cancels its cleanup scopes, which the scopes above still shorten" {
  var (scopes, mission, dock) = docking()
  abandon(edit scopes, dock)
  park = scopes.open_cleanup(dock, :inherit, at(3s), grace: 4s)
  arm = scopes.open_child(park, :inherit, at(3s), grace: 1s)
  expect scopes.finish(dock, at(4s)) == :cleaned_up(client_left(dock, 3s))
  left = parent_finished(dock, 4s)
  expect poll(edit scopes, 4s) == [(park, :cancelled(left), 8s), (arm, :cancelled(left), 5s)]

  scopes.cancel(mission, :shutdown, at(4.5s))
  expect poll(edit scopes, 4.5s)
    == [(mission, :cancelled(shutdown(mission, 4.5s)), 6.5s), (park, :grace_shortened, 6.5s)]

  expect status(edit scopes, park, 4.5s) == (:cleaning_up(left), 6.5s, 6.5s)
  expect status(edit scopes, arm, 4.5s) == (:cleaning_up(left), 6.5s, 5s)
}

test "a cancelled cleanup scope can own another, which outlasts the first owner" {
  var (scopes, mission, dock) = docking()
  abandon(edit scopes, dock)
  park = scopes.open_cleanup(dock, :inherit, at(3s), grace: 4s)
  scopes.cancel(park, :client_left, at(4s))
  brake = scopes.open_cleanup(park, :inherit, at(4s))
  expect status(edit scopes, brake, 4s) == (:running, 8s, 8s)
  expect poll(edit scopes, 4s) == [(park, :cancelled(client_left(park, 4s)), 8s)]

  scopes.cancel(mission, :shutdown, at(4.5s))
  expect poll(edit scopes, 4.5s) == [
    (mission, :cancelled(shutdown(mission, 4.5s)), 6.5s),
    (dock, :grace_shortened, 6.5s),
    (park, :grace_shortened, 6.5s),
  ]

  _ = scopes.finish(dock, at(5s))
  expect status(edit scopes, brake, 5s) == (:running, 6.5s, 6.5s)
  expect scopes.finish(brake, at(6s)) == :in_time
  expect poll(edit scopes, 6s).is_empty()
}

test "a cleanup scope that's left no time at all times out at once" {
  var (scopes, mission, dock) = docking(mission_grace: 0s)
  abandon(edit scopes, dock)
  park = scopes.open_cleanup(dock, :inherit, at(3s), grace: 1s)
  scopes.cancel(mission, :shutdown, at(4s))
  timed_out = timeout(park, 4s)
  expect scopes.finish(park, at(4s)) == :overran(timed_out)
  expect poll(edit scopes, 4s).filter(event => event.0 == park)
    == [(park, :cancelled(timed_out), 4s), (park, :overran, 4s)]
}

test "a scope that's left behind has its deadline shortened, even if its grace ends sooner" {
  var (scopes, mission, dock) = docking()
  abandon(edit scopes, dock)
  park = scopes.open_cleanup(dock, :inherit, at(3s), grace: 1s)
  drive = scopes.open_child(park, :inherit, at(3s), grace: 1s)
  wheel = scopes.open_child(drive, :inherit, at(3s), grace: 1s)

  // Any of the three scopes above it finish, in any order.
  for _ in 0..3 { _ = scopes.finish(each(dock, park, drive), at(3s)) }
  expect scopes.status(wheel, at(3s))?.deadline == at(9s)
  _ = scopes.poll(at(3s))

  scopes.cancel(mission, :shutdown, at(3s))
  expect poll(edit scopes, 3s).all(event => event.0 != wheel)
  (_, deadline, grace_end) = status(edit scopes, wheel, 3s)
  expect (deadline, grace_end) == (5s, 4s)
}

test "cancelling a cleanup scope moves only the deadlines of the cleanup that's nested in it" {
  var (scopes, _, dock) = docking()
  abandon(edit scopes, dock)
  park = scopes.open_cleanup(dock, :inherit, at(3s), grace: 2s)
  drive = scopes.open_child(park, :inherit, at(3s), grace: 5s)
  wheel = scopes.open_child(drive, :inherit, at(3s))
  scopes.cancel(drive, :client_left, at(3s))
  brake = scopes.open_cleanup(drive, :inherit, at(3s))
  if each(false, true) { _ = scopes.finish(drive, at(3s)) }

  scopes.cancel(park, :shutdown, at(4s))
  expect [park, wheel, brake].map(id => status(edit scopes, id, 4s).1) == [9s, 9s, 6s]
}

test "a share isn't divided again when its parent's time is shortened" {
  var scopes = Scopes<Why>.new()
  mission = scopes.open(at(60s), at(0s), grace: 2s)
  dock = scopes.open_child(mission, :after(20s), at(0s), grace: 30s)
  scopes.cancel(dock, :client_left, at(3s))
  _ = scopes.poll(at(3s))
  park = scopes.open_cleanup(dock, :inherit, at(3s))
  arm = scopes.open_child(park, :share(Share(1, 3)), at(3s))
  expect status(edit scopes, arm, 3s) == (:running, 13s, 13s)

  scopes.cancel(mission, :shutdown, at(4s))
  expect poll(edit scopes, 4s)
    == [(mission, :cancelled(shutdown(mission, 4s)), 6s), (dock, :grace_shortened, 6s)]

  expect status(edit scopes, arm, 4s) == (:running, 6s, 6s)
  expect scopes.time_left(arm, at(4s)) == 2s
  drive = scopes.open_child(park, :share(Share(1, 2)), at(4s))
  expect status(edit scopes, drive, 4s) == (:running, 5s, 5s)
}

test "a cleanup scope whose deadline has already passed times out at it, and its owner goes on" {
  var scopes = Scopes<Why>.new()
  request = scopes.open(at(60s), at(0s), grace: 10s)
  scopes.cancel(request, :client_left, at(5s))
  _ = scopes.poll(at(5s))
  flush = scopes.open_cleanup(request, :at(at(4s)), at(6s), grace: 3s)
  expect poll(edit scopes, 6s) == [(flush, :cancelled(timeout(flush, 4s)), 7s)]
  expect status(edit scopes, request, 6s) == (:cleaning_up(client_left(request, 5s)), 60s, 15s)
  expect poll(edit scopes, 7s) == [(flush, :overran, 7s)]
}
