import deadlines { ScopeId, Scopes, Share }
import ./helpers { Why, at, causes, client_left, poll, status, timeout }

// Returns the tree, Request and its child Download.
fn downloading() -> (Scopes<Why>, ScopeId, ScopeId) {
  var scopes = Scopes<Why>.new()
  request = scopes.open(at(60s), at(0s), grace: 5s)
  download = scopes.open_child(request, :after(10s), at(0s), grace: 2s)
  (scopes, request, download)
}

test "a download goes on while data keeps coming" {
  var (scopes, _, download) = downloading()
  expect scopes.renew(download, 10s, at(4s)) == at(14s)
  expect scopes.next_poll() == at(14s)
  expect status(edit scopes, download, 4s) == (:running, 14s, 16s)

  expect scopes.renew(download, 10s, at(12s)) == at(22s)
  expect poll(edit scopes, 21s).is_empty()
  expect scopes.time_left(download, at(21s)) == 1s
  expect scopes.finish(download, at(21s)) == :in_time
}

test "after silence it times out, and its grace counts from the new deadline" {
  var (scopes, _, download) = downloading()
  _ = scopes.renew(download, 10s, at(4s))
  expect poll(edit scopes, 15s) == [(download, :cancelled(timeout(download, 14s)), 16s)]
  expect poll(edit scopes, 16s) == [(download, :overran, 16s)]
}

test "a renewal never makes a deadline earlier, and counts from the latest time" {
  var (scopes, _, download) = downloading()
  for duration in [3s, 0s, -1s] { expect scopes.renew(download, duration, at(2s)) == at(10s) }
  _ = scopes.poll(at(8s))
  expect scopes.renew(download, 10s, at(5s)) == at(18s)
}

test "it's too late to renew a scope that has timed out, finished or been cancelled" {
  var (scopes, request, download) = downloading()
  expect scopes.renew(download, 10s, at(10s)) is none
  expect poll(edit scopes, 10s) == [(download, :cancelled(timeout(download, 10s)), 12s)]

  _ = scopes.finish(download, at(11s))
  scopes.cancel(request, :client_left, at(11s))
  for id in [download, request] { expect scopes.renew(id, 10s, at(11s)) is none }
  expect status(edit scopes, request, 11s) == (:cleaning_up(client_left(request, 11s)), 60s, 16s)
}

test "children keep their deadlines, and the running ones get the grace that they were denied" {
  var (scopes, _, download) = downloading()
  parse = scopes.open_child(download, :inherit, at(0s), grace: 4s)
  log = scopes.open_child(download, :inherit, at(0s), grace: 20s)
  scopes.cancel(log, :client_left, at(1s))
  expect poll(edit scopes, 1s) == [(log, :cancelled(client_left(log, 1s)), 12s)]
  expect status(edit scopes, parse, 1s) == (:running, 10s, 12s)

  _ = scopes.renew(download, 10s, at(4s))
  expect status(edit scopes, parse, 4s) == (:running, 10s, 14s)
  expect status(edit scopes, log, 4s) == (:cleaning_up(client_left(log, 1s)), 10s, 12s)
  expect poll(edit scopes, 4s).is_empty()

  half = scopes.open_child(download, :share(Share(1, 2)), at(8s))
  expect status(edit scopes, half, 8s) == (:running, 11s, 11s)
  expect poll(edit scopes, 10s) == [(parse, :cancelled(timeout(parse, 10s)), 14s)]
}

test "a scope with no parent can be renewed, and one with no deadline still has none" {
  var (scopes, request, download) = downloading()
  expect scopes.renew(request, 100s, at(5s)) == at(105s)
  expect status(edit scopes, request, 5s) == (:running, 105s, 110s)
  expect status(edit scopes, download, 5s) == (:running, 10s, 12s)

  endless = scopes.open(MonotonicTime.distant_future(), at(5s))
  expect scopes.renew(endless, 10s, at(5s)) == MonotonicTime.distant_future()
  expect scopes.status(endless, at(5s))?.deadline == MonotonicTime.distant_future()
}

test "a cleanup scope can be renewed" {
  var (scopes, _, download) = downloading()
  scopes.cancel(download, :client_left, at(1s))
  flush = scopes.open_cleanup(download, :after(0.5s), at(1s))
  expect scopes.renew(flush, 1s, at(1.25s)) == at(2.25s)
  expect poll(edit scopes, 2s) == [(download, :cancelled(client_left(download, 1s)), 3s)]
  expect scopes.finish(flush, at(2s)) == :in_time
}

test "a renewal stops at the parent's deadline, and they then time out together" {
  var (scopes, request, download) = downloading()
  expect scopes.renew(download, 100s, at(4s)) == at(60s)
  expect status(edit scopes, request, 4s) == (:running, 60s, 65s)
  expect poll(edit scopes, 60s) == [
    (request, :cancelled(timeout(request, 60s)), 65s),
    (download, :cancelled(timeout(request, 60s)), 62s),
  ]
}

test "a child that was held back goes further if it's renewed after its parent" {
  var (scopes, request, download) = downloading()
  _ = scopes.renew(download, 100s, at(4s))
  _ = scopes.renew(request, 200s, at(4s))
  expect status(edit scopes, download, 4s) == (:running, 60s, 62s)
  expect scopes.renew(download, 100s, at(4s)) == at(104s)
}

test "renewed cleanup stops at its owner's grace end, and is still shortened with it" {
  var (scopes, request, _) = downloading()
  upload = scopes.open_child(request, :after(2s), at(0s), grace: 20s)
  scopes.cancel(upload, :client_left, at(1s))
  flush = scopes.open_cleanup(upload, :after(0.5s), at(1s), grace: 1s)
  expect scopes.renew(flush, 100s, at(1s)) == at(21s)
  expect status(edit scopes, flush, 1s) == (:running, 21s, 21s)

  scopes.cancel(request, :shutdown, at(2s))
  expect status(edit scopes, flush, 2s) == (:running, 7s, 7s)
  expect scopes.renew(flush, 100s, at(3s)) == at(7s)
}

test "grace reaches running descendants at any depth, and not the cleanup of a cancelled one" {
  var (scopes, _, download) = downloading()
  parse = scopes.open_child(download, :inherit, at(0s), grace: 20s)
  decode = scopes.open_child(parse, :inherit, at(0s), grace: 20s)
  log = scopes.open_child(parse, :inherit, at(0s), grace: 20s)
  scopes.cancel(log, :client_left, at(1s))
  flush = scopes.open_cleanup(log, :inherit, at(1s), grace: 20s)

  _ = scopes.renew(download, 10s, at(4s))
  for id in [parse, decode] { expect status(edit scopes, id, 4s) == (:running, 10s, 16s) }
  expect status(edit scopes, flush, 4s) == (:running, 12s, 12s)
}

test "a renewal that reaches past either end of time doesn't wrap around" {
  var (scopes, request, download) = downloading()
  expect scopes.renew(request, Duration.from_seconds(Int.min_value()), at(1s)) == at(60s)
  for id in [request, download] {
    expect scopes.renew(id, Duration.from_seconds(Int.max_value()), at(1s))
      == MonotonicTime.distant_future()
  }

  expect scopes.next_poll() is none
  expect causes(scopes.poll(MonotonicTime.distant_future() - 1us)).is_empty()
}

test "a child gains grace from each renewal of its parent until it has all that it asked for" {
  var scopes = Scopes<Why>.new()
  batch = scopes.open(at(60s), at(0s))
  plain = scopes.open_child(batch, :after(10s), at(0s))
  short = scopes.open_child(batch, :inherit, at(0s), grace: 4s)
  gone = scopes.open_child(batch, :after(10s), at(0s), grace: 100s)
  scopes.cancel(gone, :client_left, at(1s))
  _ = scopes.poll(at(1s))

  _ = scopes.renew(batch, 60s, at(2s))
  expect status(edit scopes, short, 2s) == (:running, 60s, 62s)
  _ = scopes.renew(batch, 60s, at(5s))
  expect status(edit scopes, short, 5s) == (:running, 60s, 64s)
  expect status(edit scopes, plain, 5s) == (:running, 10s, 10s)
  expect status(edit scopes, gone, 5s) == (:cleaning_up(client_left(gone, 1s)), 10s, 60s)

  // Its own renewal leaves it short again.
  expect scopes.renew(short, 100s, at(6s)) == at(65s)
  expect status(edit scopes, short, 6s) == (:running, 65s, 65s)
  _ = scopes.renew(batch, 60s, at(7s))
  expect status(edit scopes, short, 7s) == (:running, 65s, 67s)
  expect poll(edit scopes, 7s).is_empty()
}

test "a child that was cut short by its parent's deadline isn't carried along by its renewals" {
  var (scopes, _, download) = downloading()
  parse = scopes.open_child(download, :after(30s), at(0s))
  expect scopes.renew(download, 10s, at(4s)) == at(14s)
  expect scopes.renew(download, 10s, at(8s)) == at(18s)
  expect status(edit scopes, parse, 8s) == (:running, 10s, 10s)
  expect poll(edit scopes, 10s)
    == [(parse, :cancelled(timeout(parse, 10s)), 10s), (parse, :overran, 10s)]
  expect status(edit scopes, download, 10s) == (:running, 18s, 20s)
}

test "a renewal can use up the room for grace" {
  var scopes = Scopes<Why>.new()
  request = scopes.open(at(10s), at(0s))
  download = scopes.open_child(request, :after(5s), at(0s), grace: 3s)
  expect status(edit scopes, download, 0s) == (:running, 5s, 8s)
  expect scopes.renew(download, 10s, at(4s)) == at(10s)
  expect status(edit scopes, download, 4s) == (:running, 10s, 10s)
  expect poll(edit scopes, 10s) == [
    (request, :cancelled(timeout(request, 10s)), 10s),
    (download, :cancelled(timeout(request, 10s)), 10s),
    (request, :overran, 10s),
    (download, :overran, 10s),
  ]
}
