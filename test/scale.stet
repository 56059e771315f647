// Runs large trees of each shape through the package. Work that grew with the square of a tree's
// size, or recursion on its depth, wouldn't get through these.
import deadlines { ScopeId, Scopes, Share }
import tasks
import ./harness { Order, Reason, WrongCount, expect_cancellations, start, timed }

const size = 1_000_000

// Each run takes a few seconds at most, so the limit leaves room for a much slower machine.
const limits = tasks.Limits { cpu: :total(40s) }

fn finish_all(edit scopes: Scopes<Reason>, ids: [ScopeId], now: MonotonicTime) {
  found = ids.count(id => scopes.finish(id, now) is not none)
  if found != ids.size { fail WrongCount { expected: ids.size, found } }
}

// Half of the children time out in a scattered order, and the rest go with their parent.
fn wide() {
  var scopes = Scopes<Reason>.new()
  root = scopes.open(start + 1h, start, grace: 1h)
  children = List.filled_by(size, i => {
    timeout = (1 + Order.scattered.nth(i, size)) * 1us
    scopes.open_child(root, :after(timeout), start, grace: 1s)
  })

  now = start + size / 2 * 1us
  expect_cancellations(scopes.poll(now), size / 2)
  scopes.cancel(root, :shutdown, now)
  expect_cancellations(scopes.poll(now), size / 2 + 1)
  finish_all(edit scopes, children, now)
}

fn deep(is_from_the_bottom: Bool) {
  var scopes = Scopes<Reason>.new()
  var chain: List<ScopeId> = [scopes.open(start + 1h, start, grace: 1s)]
  for i in 1..size {
    chain.push(scopes.open_child(chain[i - 1], :inherit, start, grace: 1s))
  }

  if is_from_the_bottom { chain.reverse() }
  for id in chain { scopes.cancel(id, :shutdown, start) }
  expect_cancellations(scopes.poll(start), size)
  finish_all(edit scopes, chain, start)
}

// A recursive job starts a side job at each level. It's cancelled, and returns from the bottom up
// while the side jobs are still cleaning up.
fn unwinding() {
  var scopes = Scopes<Reason>.new(), side_jobs = List<ScopeId>()
  var chain: List<ScopeId> = [scopes.open(start + 1h, start, grace: 1s)]
  for i in 1..size / 2 {
    side_jobs.push(scopes.open_child(chain[i - 1], :inherit, start, grace: 1s))
    chain.push(scopes.open_child(chain[i - 1], :inherit, start, grace: 1s))
  }

  scopes.cancel(chain[0], :shutdown, start)
  expect_cancellations(scopes.poll(start), chain.size + side_jobs.size)
  finish_all(edit scopes, chain.reversed(), start)
  finish_all(edit scopes, side_jobs, start)
}

// A server's requests come and go, each with one call that finishes in time.
fn turnover() {
  var scopes = Scopes<Reason>.new()
  server = scopes.open(MonotonicTime.distant_future(), start)
  for i in 0..size {
    now = start + i * 1ms
    request = scopes.open_child(server, :after(2s), now)
    call = scopes.open_child(request, :share(Share(1, 2)), now)
    finish_all(edit scopes, [call, request], now)
    expect_cancellations(scopes.poll(now), 0)
  }
}

fn main() {
  timed("turnover", limits, () => turnover())
  timed("wide", limits, () => wide())
  timed("deep, from the top", limits, () => deep(false))
  timed("deep, from the bottom", limits, () => deep(true))
  timed("unwinding", limits, () => unwinding())
}
