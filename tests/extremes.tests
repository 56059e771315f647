import deadlines { ScopeId, Scopes, Share }
import ./helpers { Why, at, causes, poll, timeout }

test "limits that reach past the end of time don't wrap around" {
  longest = Duration.from_seconds(Int.max_value())
  first = MonotonicTime.distant_past()
  last = MonotonicTime.distant_future() - 1us

  var scopes = Scopes<Why>.new()
  root = scopes.open(last, first, grace: longest)
  whole = scopes.open_child(root, each(:after(longest), :share(Share(1, 1))), first, grace: longest)
  expect scopes.time_left(whole, first) == last - first
  expect scopes.status(whole, first)?.grace_end == MonotonicTime.distant_future()
  expect scopes.poll(last - 1us).is_empty()
  expect causes(scopes.poll(last)) == [(root, :deadline), (whole, :deadline)]
}

test "a child whose deadline has already passed is cancelled alone" {
  var scopes = Scopes<Why>.new()
  root = scopes.open(at(9s), at(5s))
  late = scopes.open_child(root, each(:after(-1s), :at(MonotonicTime.distant_past())), at(5s))
  expect scopes.finish(late, at(5s)) is some(:overran(_))
  expect causes(scopes.poll(at(5s))) == [(late, :deadline)]
}

test "a reason that owns memory reaches each descendant" {
  var scopes = Scopes<Text>.new()
  root = scopes.open(at(9s), at(0s), grace: 1s)
  child = scopes.open_child(root, :inherit, at(0s), grace: 1s)
  scopes.cancel(root, "disk {1 + 1} is full", at(1s))
  for id in [child, root] {
    expect scopes.finish(id, at(1s)) is some(:cleaned_up(why))
      and why.cause == :requested("disk 2 is full")
  }
}

test "a deadline that has already passed is kept, so some of the grace period is gone" {
  var scopes = Scopes<Why>.new()
  root = scopes.open(at(9s), at(5s))
  late = scopes.open_child(root, each(:after(-2s), :at(at(3s))), at(5s), grace: 3s)
  expect poll(edit scopes, 5s) == [(late, :cancelled(timeout(late, 3s)), 6s)]
}

test "a caller that sleeps until next_poll hears of a long deadline and a long grace period" {
  long = each(1h, 1_000_000h)
  var scopes = Scopes<Why>.new()
  server = scopes.open(MonotonicTime.distant_future(), at(0s))
  backup = scopes.open_child(server, :after(long), at(0s), grace: long)

  var heard = List<(MonotonicTime, ScopeId, MonotonicTime)>()
  while scopes.next_poll() is some(wake) {
    [event] = scopes.poll(wake) else panic("there should be one event each time")
    heard.push((wake, event.scope, event.grace_end))
  }

  expect heard == [(at(long), backup, at(2 * long)), (at(2 * long), backup, at(2 * long))]
}
