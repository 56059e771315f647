// Children that are opened in a parent that has already been cancelled.
import deadlines { NotCleaningUp, ScopeId, Scopes }
import ./helpers { Why, at, causes, client_left, poll, status, timeout }

// Returns the tree, and a request that was cancelled at 5 with 10 s of grace.
fn cancelled_request() -> (Scopes<Why>, ScopeId) {
  var scopes = Scopes<Why>.new()
  request = scopes.open(at(60s), at(0s), grace: 10s)
  scopes.cancel(request, :client_left, at(5s))
  _ = scopes.poll(at(5s))
  (scopes, request)
}

test "the child of a cancelled scope is cancelled from the start" {
  var scopes = Scopes<Why>.new()
  request = scopes.open(at(5s), at(0s))
  scopes.cancel(request, :client_left, at(1s))
  _ = scopes.poll(at(1s))
  call = scopes.open_child(request, :after(1s), at(2s))
  expect causes(scopes.poll(at(2s))) == [(call, :requested(:client_left))]
}

test "opening a child of a cancelled scope gains no time" {
  var scopes = Scopes<Why>.new()
  request = scopes.open(at(5s), at(0s), grace: 2s)
  _ = scopes.poll(at(6s))
  call = scopes.open_child(request, :after(1h), at(6s), grace: 1h)
  expect poll(edit scopes, 6s) == [(call, :cancelled(timeout(request, 5s)), 7s)]
}

test "a job that had expired before its parent was cancelled has timed out" {
  var (scopes, request) = cancelled_request()
  job = scopes.open_child(request, :at(at(2s)), at(6s), grace: 2s)
  expect poll(edit scopes, 6s) == [(job, :cancelled(timeout(job, 2s)), 4s), (job, :overran, 4s)]
  expect scopes.finish(job, at(6s)) == :overran(timeout(job, 2s))
}

test "only a deadline that's strictly before the parent's cancellation is the child's reason" {
  var (scopes, request) = cancelled_request()
  early = scopes.open_child(request, :at(at(2s)), at(6s), grace: 20s)
  tie = scopes.open_child(request, :at(at(5s)), at(6s), grace: 2s)
  late = scopes.open_child(request, :after(30s), at(6s), grace: 2s)
  step = scopes.open_child(early, :inherit, at(6s), grace: 6s)
  expect poll(edit scopes, 6s) == [
    (early, :cancelled(timeout(early, 2s)), 15s),
    (tie, :cancelled(client_left(request, 5s)), 7s),
    (late, :cancelled(client_left(request, 5s)), 7s),
    (step, :cancelled(timeout(early, 2s)), 8s),
  ]
}

test "a child of a parent that timed out is the origin only of an earlier deadline" {
  var scopes = Scopes<Why>.new()
  request = scopes.open(at(5s), at(0s), grace: 10s)
  _ = scopes.poll(at(5s))
  early = scopes.open_child(request, :at(at(4s)), at(6s), grace: 3s)
  same = scopes.open_child(request, :inherit, at(6s), grace: 3s)
  expect poll(edit scopes, 6s)
    == [(early, :cancelled(timeout(early, 4s)), 7s), (same, :cancelled(timeout(request, 5s)), 8s)]
}

test "a child of a parent that has overrun has overrun too" {
  var scopes = Scopes<Why>.new()
  request = scopes.open(at(5s), at(0s), grace: 2s)
  _ = scopes.poll(at(8s))
  job = scopes.open_child(request, :after(30s), at(8s), grace: 9s)
  expect poll(edit scopes, 8s) == [(job, :cancelled(timeout(request, 5s)), 7s), (job, :overran, 7s)]
  expect scopes.open_cleanup(job, :inherit, at(8s)) fails NotCleaningUp {
    owner: job,
    state: :overrun,
  }

  expect scopes.finish(job, at(8s)) == :overran(timeout(request, 5s))
}

test "an expired child of a cancelled cleanup scope has timed out, and can have its own cleanup" {
  var (scopes, request) = cancelled_request()
  flush = scopes.open_cleanup(request, :after(3s), at(5s), grace: 4s)
  scopes.cancel(flush, :client_left, at(7s))
  expect poll(edit scopes, 7s) == [(flush, :cancelled(client_left(flush, 7s)), 11s)]

  write = scopes.open_child(flush, :at(at(6s)), at(8s), grace: 3s)
  expect poll(edit scopes, 8s) == [(write, :cancelled(timeout(write, 6s)), 9s)]
  undo = scopes.open_cleanup(write, :inherit, at(8s))
  expect status(edit scopes, undo, 8s) == (:running, 9s, 9s)
}
