import deadlines { Limit, ParentFinished, Scopes }
import ./helpers { Why, at, causes, poll, timeout }

test "a child that asks for more time than its parent has times out with its parent" {
  var scopes = Scopes<Why>.new()
  request = scopes.open(at(5s), at(0s), grace: 1s)
  limit: Limit = each(:at(at(5s)), :at(at(1h)), :after(1h), :inherit)
  call = scopes.open_child(request, limit, at(1s), grace: 1s)
  expect scopes.poll(at(5s - 1us)).is_empty()
  expect poll(edit scopes, 5s) == [
    (request, :cancelled(timeout(request, 5s)), 6s),
    (call, :cancelled(timeout(request, 5s)), 6s),
  ]
}

test "a child's timeout leaves its parent and its siblings running" {
  var scopes = Scopes<Why>.new()
  request = scopes.open(at(5s), at(0s))
  quick = scopes.open_child(request, :after(1s), at(1s))
  slow = scopes.open_child(request, :inherit, at(1s))
  expect scopes.poll(at(2s - 1us)).is_empty()
  expect causes(scopes.poll(at(2s))) == [(quick, :deadline)]
  expect scopes.finish(slow, at(3s)) == :in_time and scopes.finish(request, at(3s)) == :in_time
}

test "cancelling reaches every running descendant, and skips the finished and the cancelled" {
  var scopes = Scopes<Why>.new()
  server = scopes.open(MonotonicTime.distant_future(), at(0s))
  request = scopes.open_child(server, :after(5s), at(0s))
  call = scopes.open_child(request, :inherit, at(0s))
  done = scopes.open_child(request, :inherit, at(0s))
  abandoned = scopes.open_child(server, :inherit, at(0s))
  _ = scopes.finish(done, at(1s))
  scopes.cancel(abandoned, :client_left, at(1s))
  scopes.cancel(server, :shutdown, at(2s))

  expect causes(scopes.poll(at(1h))) == [
    (abandoned, :requested(:client_left)),
    (server, :requested(:shutdown)),
    (request, :requested(:shutdown)),
    (call, :requested(:shutdown)),
  ]
}

test "finishing a scope cancels the children that it leaves behind" {
  var scopes = Scopes<Why>.new()
  request = scopes.open(at(5s), at(0s))
  hedge = scopes.open_child(request, :inherit, at(0s))
  expect scopes.finish(request, at(1s)) == :in_time
  expect causes(scopes.poll(at(1h))) == [(hedge, :parent_finished)]
}

test "a finished scope can't have a new child" {
  var scopes = Scopes<Why>.new()
  request = scopes.open(at(5s), at(0s))
  _ = scopes.finish(request, at(1s))
  expect scopes.open_child(request, :inherit, at(2s)) fails ParentFinished { parent: request }
  expect "{ParentFinished { parent: request }}"
    == "scope 1 has finished, so it can't have a new child"
}
