// Renews scopes very often, and in large trees. A heartbeat mustn't leave anything behind, or do
// work for scopes that it can't change.
import deadlines { ScopeId, Scopes }
import tasks
import ./harness { Reason, WrongDeadline, start, timed }

data WrongGraceEnd { scope: ScopeId, expected: Duration }
data UnexpectedEvent { scope: ScopeId }

const heartbeats = 1_000_000
const size = 100_000
const batch_size = 10_000

// A run takes under a second. One whose work grows with the square of the size takes minutes.
const limits = tasks.Limits { cpu: :total(10s) }

// Renewals that kept even 4 bytes each wouldn't fit.
const heartbeat_memory = 1 << 20

// Renews a scope that has room for the whole duration.
fn expect_renewal(edit scopes: Scopes<Reason>, scope: ScopeId, duration: Duration, time: Duration) {
  expected = time + duration
  if scopes.renew(scope, duration, start + time) != start + expected {
    fail WrongDeadline { scope, expected }
  }
}

fn expect_grace_end(edit scopes: Scopes<Reason>, scope: ScopeId, expected: Duration) {
  if scopes.status(scope, start)?.grace_end != start + expected {
    fail WrongGraceEnd { scope, expected }
  }
}

// Data arrives every millisecond, and nothing polls.
fn keep_alive(edit scopes: Scopes<Reason>, scope: ScopeId) {
  for i in 1..=heartbeats { expect_renewal(edit scopes, scope, 10s, i * 1ms) }
}

// The download has this many ancestors.
fn download(depth: Int) {
  var scopes = Scopes<Reason>.new()
  var parent = scopes.open(start + 9h, start, grace: 1s)
  for _ in 1..depth {
    parent = scopes.open_child(parent, :inherit, start, grace: 1s)
  }

  keep_alive(edit scopes, scopes.open_child(parent, :after(10s), start, grace: 1s))
}

// The download's only child has finished, and left many scopes behind.
fn download_with_leftovers() {
  var scopes = Scopes<Reason>.new()
  root = scopes.open(start + 10s, start, grace: 1s)
  child = scopes.open_child(root, :inherit, start, grace: 1h)
  for _ in 0..size { _ = scopes.open_child(child, :inherit, start, grace: 1h) }
  _ = scopes.finish(child, start)
  keep_alive(edit scopes, root)
}

// Every scope in a chain gains grace from the first few renewals, and none from the rest.
fn download_with_descendants() {
  var scopes = Scopes<Reason>.new()
  root = scopes.open(start + 1h, start)
  var chain: List<ScopeId> = [root]
  for i in 0..size {
    chain.push(scopes.open_child(chain[i], :inherit, start, grace: 3s))
  }

  for i in 1..=heartbeats { _ = scopes.renew(root, 1h + i * 1s, start) }
  for scope in chain[1..] { expect_grace_end(edit scopes, scope, 1h + 3s) }
}

// The step gets all of its grace from each renewal of the download, and its own leaves it short.
fn download_with_a_renewed_step() {
  var scopes = Scopes<Reason>.new()
  root = scopes.open(start + 10s, start)
  step = scopes.open_child(root, :inherit, start, grace: 1us)
  for i in 1..=heartbeats {
    for scope in [root, step] { expect_renewal(edit scopes, scope, 10s, i * 1ms) }
  }
}

// A batch is renewed every 10 µs, and then the next of its downloads in turn.
fn busy_batch() {
  var scopes = Scopes<Reason>.new()
  batch = scopes.open(start + 60s, start)
  downloads = List.filled_by(batch_size, _ => scopes.open_child(batch, :after(10s), start))
  for i in 1..=heartbeats {
    expect_renewal(edit scopes, batch, 60s, i * 10us)
    expect_renewal(edit scopes, downloads[(i - 1) % batch_size], 10s, i * 10us)
  }

  if scopes.poll(start + 10s).first() is some(event) { fail UnexpectedEvent { scope: event.scope } }
}

// The downloads were denied some grace, but have been cancelled and so can't gain any.
fn batch_of_cancelled() {
  var scopes = Scopes<Reason>.new()
  batch = scopes.open(start + 60s, start)
  downloads = List.filled_by(batch_size, _ => scopes.open_child(batch, :after(10s), start, 100s))
  for id in downloads { scopes.cancel(id, :shutdown, start) }
  for i in 1..=heartbeats { expect_renewal(edit scopes, batch, 60s, i * 10us) }
  for id in downloads { expect_grace_end(edit scopes, id, 60s) }
}

// Each way that a child can come to have nothing to gain from a renewal, and its grace end then.
table Bystander     | grace_end: Duration? {
  never_short       | 31s
  topped_up         | 60s + 1ms
  renewed_then_full | 60s + 1ms
  cancelled         | 60s
  timed_out         | 60s
  left_behind       | 60s
  finished          | none
}

// The parent's deadline and grace end are both 60 s.
fn open_bystander(edit scopes: Scopes<Reason>, parent: ScopeId, kind: Bystander) -> ScopeId {
  id = match kind {
    :never_short => scopes.open_child(parent, :after(30s), start, grace: 1s)
    :topped_up => scopes.open_child(parent, :inherit, start, grace: 1ms)
    :renewed_then_full => scopes.open_child(parent, :after(30s), start, grace: 1ms)
    :timed_out => scopes.open_child(parent, :after(1us), start, grace: 1h)
    :cancelled | :left_behind | :finished => scopes.open_child(parent, :inherit, start, grace: 1h)
  }

  match kind {
    :never_short | :topped_up | :timed_out => {}
    :renewed_then_full => expect_renewal(edit scopes, id, 60s, 0s)
    :cancelled => scopes.cancel(id, :shutdown, start)
    :finished => _ = scopes.finish(id, start)
    :left_behind => {
      orphan = scopes.open_child(id, :inherit, start, grace: 1h)
      _ = scopes.finish(id, start)
      return orphan
    }
  }

  id
}

// Both the renewed scope and a child that gains from every renewal have a batch of bystanders.
fn batch_of(kind: Bystander, is_cleanup: Bool) {
  var scopes = Scopes<Reason>.new()
  var batch = scopes.open(start + 60s, start, grace: if is_cleanup { 1h } else { 0s })
  if is_cleanup {
    scopes.cancel(batch, :shutdown, start)
    batch = scopes.open_cleanup(batch, :after(60s), start)
  }

  gainer = scopes.open_child(batch, :inherit, start, grace: 1h)
  var bystanders = List<ScopeId>()
  for parent in [batch, gainer] {
    for _ in 0..batch_size { bystanders.push(open_bystander(edit scopes, parent, kind)) }
  }

  for i in 1..=100_000 { expect_renewal(edit scopes, batch, 60s, i * 10us) }
  expect_grace_end(edit scopes, gainer, 61s)
  if kind.grace_end is some(expected) {
    for id in bystanders { expect_grace_end(edit scopes, id, expected) }
  }
}

fn main() {
  small = tasks.Limits { ..limits, memory: heartbeat_memory }
  timed("no children", small, () => download(1))
  timed("a renewed child", small, () => download_with_a_renewed_step())
  timed("many ancestors", limits, () => download(size))
  timed("many leftovers", limits, () => download_with_leftovers())
  timed("many descendants", limits, () => download_with_descendants())
  timed("a busy batch", limits, () => busy_batch())
  timed("a batch of cancelled children", limits, () => batch_of_cancelled())
  for kind in Bystander.all {
    timed("bystanders, {kind.name}", limits, () => batch_of(kind, is_cleanup: false))
    timed("bystanders in cleanup, {kind.name}", limits, () => batch_of(kind, is_cleanup: true))
  }
}
