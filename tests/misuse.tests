// A caller's mistakes, which are checked at run time.
import deadlines { Scopes, Share }
import sim
import tasks
import ./helpers { Why, at }

test "a share outside 0 to 1 is refused" {
  sim.allow_panics(1)
  (parts, whole) = each((-1, 2), (3, 2), (0, 0), (-1, -2))
  expect tasks.isolated(() => Share(parts, whole)) fails tasks.StopReport { reason: :panic, .. }
}

test "a negative grace period is refused" {
  sim.allow_panics(2)
  grace = each(-1us, -1h)
  expect tasks.isolated(() => {
    var scopes = Scopes<Why>.new()
    scopes.open(at(5s), at(0s), grace)
  }) fails tasks.StopReport { reason: :panic, .. }

  expect tasks.isolated(() => {
    var scopes = Scopes<Why>.new()
    scopes.open_child(scopes.open(at(5s), at(0s)), :inherit, at(0s), grace)
  }) fails tasks.StopReport { reason: :panic, .. }
}
