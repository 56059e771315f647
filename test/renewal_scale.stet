// Renews scopes very often, and in large trees. A heartbeat mustn't leave anything behind, or do
// work for scopes that it can't change.
import deadlines { ScopeId, Scopes }
import tasks

type Reason = shutdown

data WrongDeadline { scope: ScopeId, expected: Duration }
data WrongGraceEnd { scope: ScopeId, expected: Duration }

const start = MonotonicTime.distant_past()
const heartbeats = 1_000_000
const size = 100_000

// A run takes under a second. One whose work grows with the square of the size takes minutes.
const cpu_limit = 10s

// Renewals that kept even 4 bytes each wouldn't fit.
const heartbeat_memory = 1 << 20

// Data arrives every millisecond, and nothing polls.
fn keep_alive(edit scopes: Scopes<Reason>, scope: ScopeId) {
  for i in 1..=heartbeats {
    expected = i * 1ms + 10s
    if scopes.renew(scope, 10s, start + i * 1ms) != start + expected {
      fail WrongDeadline { scope, expected }
    }
  }
}

// The download has this many ancestors.
fn download(depth: Int) {
  var scopes = Scopes<Reason>.new()
  var parent = scopes.open(start + 9h, start, grace: 1s)
  for _ in 1..depth {
    parent = scopes.open_child(parent, :inherit, start, grace: 1s)
  }

  keep_alive(edit scopes, scopes.open_child(parent, :after(10s), start, grace: 1s))
}

// The download's only child has finished, and left many scopes behind.
fn download_with_leftovers() {
  var scopes = Scopes<Reason>.new()
  root = scopes.open(start + 10s, start, grace: 1s)
  child = scopes.open_child(root, :inherit, start, grace: 1h)
  for _ in 0..size { _ = scopes.open_child(child, :inherit, start, grace: 1h) }
  _ = scopes.finish(child, start)
  keep_alive(edit scopes, root)
}

// Every scope in a chain gains grace from the first few renewals, and none from the rest.
fn download_with_descendants() {
  var scopes = Scopes<Reason>.new()
  root = scopes.open(start + 1h, start)
  var chain: List<ScopeId> = [root]
  for i in 0..size {
    chain.push(scopes.open_child(chain[i], :inherit, start, grace: 3s))
  }

  for i in 1..=heartbeats { _ = scopes.renew(root, 1h + i * 1s, start) }

  expected = 1h + 3s
  for scope in chain[1..] {
    if scopes.status(scope, start)?.grace_end != start + expected {
      fail WrongGraceEnd { scope, expected }
    }
  }
}

fn timed<E: Copy>(name: Str, limits: tasks.Limits, run: fn() fails E) {
  began = Clock.monotonic()
  tasks.isolated(limits, () => run())
  Console.print("{name}: {(Clock.monotonic() - began).ms()} ms")
}

fn main() {
  limits = tasks.Limits { cpu: :total(cpu_limit) }
  timed("no children", tasks.Limits { ..limits, memory: heartbeat_memory }, () => download(1))
  timed("many ancestors", limits, () => download(size))
  timed("many leftovers", limits, () => download_with_leftovers())
  timed("many descendants", limits, () => download_with_descendants())
}
