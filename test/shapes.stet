// Takes trees of many shapes apart in many ways. However that's done, the work has to stay in
// proportion to the number of scopes.
import deadlines { ScopeId, Scopes }
import tasks
import ./harness { Order, Reason, expect_cancellations, start, stride, timed }

// A comb is a chain with a leaf at each level, and a broom has all of its leaves at the bottom.
type Shape = comb | broom | binary | ragged

// What happens to each scope that has children, just before it finishes.
type Ending = nothing | cancelled | timed_out | sometimes_cancelled | root_cancelled

const size = 100_000
const graces: List<Duration> = [1s, 0s, 2s]

// A run takes about 0.2 s. One whose work grows with the square of the size takes 20 s or more.
const limits = tasks.Limits { cpu: :total(5s) }

fn Shape.parent_of(self, index: Int) -> Int {
  match self {
    :comb => (index - 1) / 2 * 2
    :broom => min(index - 1, size / 2)
    :binary => (index - 1) / 2
    :ragged => max(index - 1 - index * index % stride % 4, 0)
  }
}

// Each scope's deadline is before its parent's, so that the levels time out one at a time.
fn deadline_of(index: Int) -> MonotonicTime { start + (size - index) * 1ms }

// The scopes that have children finish in this order, and the leaves all finish after them.
fn take_apart(shape: Shape, order: Order, ending: Ending) {
  var scopes = Scopes<Reason>.new(), is_leaf = List.filled(size, true)
  var ids: List<ScopeId> = [scopes.open(deadline_of(0), start, grace: 1s)]
  for index in 1..size {
    parent = shape.parent_of(index)
    is_leaf[parent] = false
    grace = graces[index % graces.size]
    ids.push(scopes.open_child(ids[parent], :at(deadline_of(index)), start, grace))
  }

  var now = start, late = 0
  for step in 0..size {
    index = order.nth(step, size)
    if is_leaf[index] { continue }

    match ending {
      :nothing => {}
      :cancelled => scopes.cancel(ids[index], :shutdown, now)
      :timed_out => now = max(now, deadline_of(index))
      :sometimes_cancelled => if step % 4 < 2 { scopes.cancel(ids[index], :shutdown, now) }
      :root_cancelled => scopes.cancel(ids[0], :shutdown, now)
    }

    if scopes.finish(ids[index], now) != :in_time { late += 1 }
  }

  for index, id in ids {
    if is_leaf[index] and scopes.finish(id, now) != :in_time { late += 1 }
  }

  expect_cancellations(scopes.poll(now), late)
}

fn main() {
  for shape in Shape.all {
    for order in Order.all {
      for ending in Ending.all {
        timed("{shape}, {order}, {ending}", limits, () => take_apart(shape, order, ending))
      }
    }
  }
}
