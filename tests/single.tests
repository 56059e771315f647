// Scopes that have no parent and no children.
import deadlines { Scopes }
import ./helpers { Why, at, causes, timeout }

test "a scope times out at its deadline, and is reported once" {
  var scopes = Scopes<Why>.new()
  job = scopes.open(at(5s), at(0s), grace: 2h)
  expect scopes.poll(at(5s - 1us)).is_empty()
  expect causes(scopes.poll(at(5s))) == [(job, :deadline)]
  expect scopes.poll(at(1h)).is_empty()
}

test "timeouts are reported in the order of their deadlines" {
  var scopes = Scopes<Why>.new()
  slow = scopes.open(at(9s), at(0s))
  quick = scopes.open(at(2s), at(0s))
  expect causes(scopes.poll(at(10s))) == [(quick, :deadline), (slow, :deadline)]
}

test "a scope that finished in time is never reported" {
  var scopes = Scopes<Why>.new()
  job = scopes.open(at(5s), at(0s))
  expect scopes.finish(job, at(5s - 1us)) == :in_time
  scopes.cancel(job, :shutdown, at(6s))
  expect scopes.poll(at(1h)).is_empty()
  expect scopes.finish(job, at(1h)) is none
}

test "a scope that finished late is reported, even if nobody polled before it finished" {
  var scopes = Scopes<Why>.new()
  job = scopes.open(at(5s), at(0s), grace: 2s)
  expect scopes.finish(job, at(each(5s, 6s))) == :cleaned_up(timeout(job, 5s))
  expect causes(scopes.poll(at(7s))) == [(job, :deadline)]
}

test "the first reason stays" {
  var scopes = Scopes<Why>.new()
  job = scopes.open(at(5s), at(0s))
  scopes.cancel(job, :client_left, at(1s))
  scopes.cancel(job, :shutdown, at(2s))
  expect causes(scopes.poll(at(9s))) == [(job, :requested(:client_left))]
}

test "a deadline that nobody had noticed comes before a later request" {
  var scopes = Scopes<Why>.new()
  job = scopes.open(at(5s), at(0s))
  scopes.cancel(job, :shutdown, at(each(5s, 6s)))
  expect causes(scopes.poll(at(6s))) == [(job, :deadline)]
}

test "a finished scope's id doesn't reach a newer scope" {
  var scopes = Scopes<Why>.new()
  first = scopes.open(at(5s), at(0s))
  _ = scopes.finish(first, at(1s))
  second = scopes.open(at(5s), at(1s))
  scopes.cancel(first, :shutdown, at(2s))
  expect scopes.finish(second, at(3s)) == :in_time
}

test "a time that goes backwards counts as the latest time so far" {
  var scopes = Scopes<Why>.new()
  expect scopes.poll(at(10s)).is_empty()
  job = scopes.open(at(5s), at(0s))
  expect causes(scopes.poll(at(1s))) == [(job, :deadline)]
}
