import deadlines { Scopes, Share }
import ./helpers { Why, at, causes }

test "a share is of the time that the parent has left" {
  var scopes = Scopes<Why>.new()
  request = scopes.open(at(9s), at(0s))
  first = scopes.open_child(request, :share(Share(1, 3)), at(0s))
  expect scopes.time_left(first, at(0s)) == 3s

  // The time that the first call didn't need goes to the others.
  _ = scopes.finish(first, at(1s))
  second = scopes.open_child(request, :share(Share(1, 2)), at(1s))
  expect scopes.status(second, at(1s))?.deadline == at(5s)
}

test "a share is rounded down, and is exact however large its numbers are" {
  var scopes = Scopes<Why>.new()
  short = scopes.open(at(10us), at(0s))
  expect scopes.time_left(scopes.open_child(short, :share(Share(2, 3)), at(0s)), at(0s)) == 6us

  long = scopes.open(at(1_000_000h), at(0s))
  nearly_all = Share(Int.max_value() - 1, Int.max_value())
  call = scopes.open_child(long, :share(nearly_all), at(0s))
  expect scopes.time_left(call, at(0s)) == 1_000_000h - 1us
}

test "a share of a parent with no deadline has no deadline" {
  var scopes = Scopes<Why>.new()
  server = scopes.open(MonotonicTime.distant_future(), at(0s))
  request = scopes.open_child(server, :share(Share(1, 2)), at(0s))
  expect scopes.status(request, at(0s))?.deadline == MonotonicTime.distant_future()
}

test "a share of nothing times out at once" {
  var scopes = Scopes<Why>.new()
  request = scopes.open(each(at(9s), MonotonicTime.distant_future()), at(0s))
  call = scopes.open_child(request, :share(Share(0, 2)), at(1s))
  expect causes(scopes.poll(at(1s))) == [(call, :deadline)]
}

test "a time that goes backwards doesn't change a share" {
  var scopes = Scopes<Why>.new()
  request = scopes.open(at(10s), at(6s))
  call = scopes.open_child(request, :share(Share(1, 2)), at(0s))
  expect scopes.time_left(call, at(0s)) == 2s
}

test "a scope that's cancelled or finished has no time left" {
  var scopes = Scopes<Why>.new()
  job = scopes.open(at(9s), at(0s))
  scopes.cancel(job, :shutdown, at(1s))
  expect scopes.time_left(job, at(1s)) == 0s
  _ = scopes.finish(job, at(1s))
  expect scopes.time_left(job, at(1s)) == 0s and scopes.status(job, at(1s)) is none
}
