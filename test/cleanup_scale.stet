// Runs large numbers of cleanup scopes through the package. The work has to stay in proportion to
// the number of scopes, in whatever order they finish and however often their time is shortened.
import deadlines { ScopeId, Scopes }
import tasks
import ./harness { Order, Reason, WrongDeadline, start, timed }

// In a comb, each nested cleanup scope has a child, which finishes last. A deep job is the same
// shape, made of ordinary scopes in one cleanup scope.
type Shape = side_by_side | nested | comb | deep_job

// Where some scopes are left behind, before the time of those above them is shortened.
type Leftovers = of_the_owner | with_early_deadlines | already_shortened

const size = 100_000

// A run takes under a second. One whose work grows with the square of the size takes minutes.
const limits = tasks.Limits { cpu: :total(10s) }

fn check_deadlines(edit scopes: Scopes<Reason>, ids: [ScopeId], expected: Duration) {
  for scope in ids {
    if scopes.status(scope, start)?.deadline != start + expected {
      fail WrongDeadline { scope, expected }
    }
  }
}

fn abandon(edit scopes: Scopes<Reason>, owner: ScopeId, cleanup_grace: Duration) -> ScopeId {
  scopes.cancel(owner, :shutdown, start)
  scopes.open_cleanup(owner, :inherit, start, cleanup_grace)
}

fn take_apart(shape: Shape, order: Order) {
  var scopes = Scopes<Reason>.new(), leaves = List<ScopeId>()
  root = scopes.open(start + 9h, start, grace: 1m)
  middle = scopes.open_child(root, :inherit, start, grace: 2m)
  owner = scopes.open_child(middle, :inherit, start, grace: 1h)
  var ids: List<ScopeId> = [abandon(edit scopes, owner, 1h)]
  for i in 1..size {
    if shape is :comb | :deep_job { leaves.push(scopes.open_child(ids[i - 1], :inherit, start)) }
    ids.push(match shape {
      :side_by_side => abandon(edit scopes, owner, 1h)
      :nested | :comb => abandon(edit scopes, ids[i - 1], 1h)
      :deep_job => scopes.open_child(ids[i - 1], :inherit, start, grace: 1s)
    })
  }

  scopes.cancel(middle, :shutdown, start)
  check_deadlines(edit scopes, ids + leaves, 2m)
  for step in 0..size {
    if step == size / 2 { _ = scopes.finish(owner, start) }
    id = ids[order.nth(step, size)]
    scopes.cancel(id, :shutdown, start)
    _ = scopes.finish(id, start)
  }

  scopes.cancel(root, :shutdown, start)
  check_deadlines(edit scopes, leaves, 1m)
}

// Each ancestor in turn shortens a cleanup scope a little, and doesn't change the leftovers.
fn shorten_often(kind: Leftovers) {
  var scopes = Scopes<Reason>.new()
  var chain: List<ScopeId> = [scopes.open(start + 9h, start, grace: 1h)]
  for i in 1..size {
    chain.push(scopes.open_child(chain[i - 1], :inherit, start, grace: 1h + i * 1ms))
  }

  owner = scopes.open_child(chain[size - 1], :inherit, start, grace: 2h)
  cleanup = abandon(edit scopes, owner, 1s)
  parent = if kind is :of_the_owner { owner } else { cleanup }
  step = scopes.open_child(parent, :inherit, start, grace: 2h)
  if kind is not :with_early_deadlines { scopes.cancel(step, :shutdown, start) }
  leftovers = List.filled_by(size, _ => match kind {
    :of_the_owner => scopes.open_cleanup(step, :after(1s), start)
    :with_early_deadlines => scopes.open_child(step, :after(1s), start)
    :already_shortened => scopes.open_cleanup(step, :inherit, start)
  })

  _ = scopes.finish(step, start)
  if kind is :already_shortened { scopes.cancel(cleanup, :shutdown, start) }
  for id in reverse chain {
    scopes.cancel(id, :shutdown, start)
    _ = scopes.finish(id, start)
  }

  check_deadlines(edit scopes, [cleanup], 1h)
  check_deadlines(edit scopes, leftovers, 1s)
}

fn main() {
  for shape in Shape.all {
    for order in Order.all {
      timed("{shape}, {order}", limits, () => take_apart(shape, order))
    }
  }

  for kind in Leftovers.all { timed("leftovers {kind}", limits, () => shorten_often(kind)) }
}
