# deadlines
A Stet package that tracks the time limits of work that splits into smaller jobs, as a tree of
scopes. Each scope has a deadline, or a share of its parent's remaining time, and may have a grace
period for cleanup. You bring a type for reasons and pass in the time, and `poll` tells you what was
newly cancelled. It never reads a clock, and stopping the work is up to you.

Add it to your project with `stet add PATH/TO/THIS/FOLDER local/deadlines`.

```stet
import local/deadlines { Scopes, Share }

type Reason = client_left | shutting_down

fn main() {
  var scopes = Scopes<Reason>.new()
  start = Clock.monotonic()
  request = scopes.open(start + 900ms, start, grace: 100ms)
  lookup = scopes.open_child(request, :share(Share(1, 3)), start, grace: 50ms)
  Console.print("the lookup has {scopes.time_left(lookup, start)}")

  // A real program would read the clock again. Here, 120 ms go by.
  now = start + 120ms
  scopes.cancel(request, :client_left, now)
  for event in scopes.poll(now) {
    match event.change {
      :cancelled(_) => Console.print("stop {event.scope} within {event.grace_end - now}")
      :grace_shortened => Console.print("hurry {event.scope}")
      :overran => Console.print("kill {event.scope}")
    }
  }

  // Finish every scope once its work has ended, even a cancelled one.
  _ = scopes.finish(lookup, now + 10ms)
  _ = scopes.finish(request, now + 10ms)
}
```
```
the lookup has 300ms
stop scope 1 within 100ms
stop scope 2 within 50ms
```
examples/request.stet divides a request's time among backend calls, and examples/robot.stet abandons
a manoeuvre and parks in steps. Run one with `stet run examples/robot.stet`.

## The calls
| Call | What it does |
|-|-|
| `open(deadline, now, grace: d)` | Opens a scope with no parent, and returns its id. For no deadline, pass `MonotonicTime.distant_future()`. |
| `open_child(parent, limit, now, grace: d)` | Opens a child. The limit is `:at(time)`, `:after(duration)`, `:share(Share(1, 3))` or `:inherit`. It fails if the parent has finished. |
| `open_cleanup(owner, limit, now, grace: d)` | Opens a cleanup scope for an owner that's cleaning up. Otherwise it fails with `NotCleaningUp`, whose `state` is `:running`, `:overrun` or `:finished`. |
| `renew(id, duration, now)` | Moves a running scope's deadline to `duration` from now, within the limits under Heartbeats below, and returns the deadline that it then has. Returns none if the scope is cancelled or has finished. |
| `cancel(id, reason, now)` | Cancels a scope and its descendants. |
| `finish(id, now)` | Ends a scope, and returns `:in_time`, `:cleaned_up(why)` or `:overran(why)`, or none if it had already finished. Its children, its cleanup scopes and their descendants are cancelled if they're still running. |
| `poll(now)` | Returns the events since the last poll. Events are kept until then, so poll regularly. |
| `next_poll()` | Says when `poll` will next have something, so that you can sleep until then. |
| `status(id, now)` | Returns a scope's state, deadline and grace end, or none if it has finished. |
| `time_left(id, now)` | Says how much longer a scope may work, as a timeout to pass on. |

- **Reasons.** A cancellation has a cause, which is `:deadline`, `:requested(reason)` or
  `:parent_finished`, along with the scope where it began and its time. Every call that takes `now`
  applies the deadlines first, so the outcome doesn't depend on how often you poll.
- **Grace periods** start at the cancellation, and are 0 unless you give one. A parent's covers its
  children's, so give the parent enough. If cancelling an ancestor leaves less time to a scope
  that's already cleaning up, that scope gets a `:grace_shortened` event.
- **A child of a cancelled scope** is cancelled from the start. If its deadline is strictly before
  its parent's cancellation, it timed out at that deadline. Otherwise it shares that cancellation.
  Its grace period counts from then, so it may have overrun by the time it's opened. For cleanup,
  use `open_cleanup`.
- **Overrun cleanup.** A cancelled scope that hasn't finished when its grace period ends gets one
  `:overran` event, and its state becomes `:overrun`. With no grace period, that happens at once.
- **Ids and discarding.** Finishing a scope discards it, and nothing else does. Its id is never used
  again. An event that was already waiting is still delivered, so it may name a finished scope. Use
  an id only with the tree that gave it out: in another, it silently names an unrelated scope.
- **Time that goes backwards** counts as the latest time that the tree has been given. So a time
  that's too far ahead can't be taken back. Never pass `distant_future()` as `now`.

Averaged over many calls, a call costs about log n for each scope that it changes, and for each
unfinished child or cleanup scope that was opened in one of those. A renewal only pays for the scopes
that it changes. A tree may be any depth, and its scopes may finish in any order. Opening, timing out
and finishing a million scopes takes a few seconds, and about 350 MB if all are open at once.
That's for small reasons, and Large reasons below covers the others.

## Heartbeats
To time out after 10 s of silence, renew a scope whenever data arrives. It keeps its id and its
children.

```stet
download = scopes.open_child(request, :after(10s), now)

// Each time that data arrives:
if scopes.renew(download, 10s, now) is none { return }  // It has already stopped.
```

- **A deadline that's already later stays,** so a duration of 0 or less changes nothing.
- **A renewal stops at the parent's deadline,** or for a cleanup scope, at its owner's grace end. So
  the deadline that's returned may be earlier than you asked for. To go further, renew the parent
  first.
- **Scopes that are already open in it keep their deadlines, even those that inherited theirs.** To
  keep one going, renew it too, after its parent.
- **Its grace period counts from the new deadline.** Its running descendants get any grace that its
  old grace end denied them, as far as the new one allows. A cancelled scope keeps its grace end.
- **A renewal makes no event,** but `status`, `time_left` and `next_poll` show it at once.

Renew as often as you like. A million renewals take about 0.1 s, and memory doesn't grow with them.
A scope's children don't slow its renewals down, apart from those that gain grace.

## Cleanup scopes
Cleanup that needs time limits of its own opens a *cleanup scope* for the cancelled scope, which is
its *owner*.

```stet
scopes.cancel(docking, :obstacle, now)
parking = scopes.open_cleanup(docking, :inherit, now)
arm = scopes.open_child(parking, :share(Share(1, 3)), now)  // A third of docking's grace period.
```

- **It starts out running.** Its limit works as a child's does, with the owner's grace end in place
  of the parent's deadline. Its own grace period ends no later than its owner's.
- **It heads its own family,** and isn't its owner's child or descendant. Cancelling, timing out or
  finishing a scope above the owner doesn't cancel it. Otherwise it's an ordinary scope, and once it's
  cancelled it can own cleanup scopes too. An owner may have several.
- **Its time can be shortened.** When the owner's grace end comes forward, so does every later
  deadline and grace end within its cleanup scopes. A running scope gets no event for that, so when
  the owner gets `:grace_shortened`, ask for `time_left` again.
- **Finishing the owner** cancels its running cleanup scopes and their descendants, with
  `:parent_finished`. They get their own grace, up to the owner's grace end, and the scopes above
  can still shorten them.

## Large reasons
A reason is copied twice for each scope that it cancels, along with any text, list or map in it. The
scope keeps one copy until it finishes, and its event has the other. So cancelling 100,000 children
with a 10 KB text takes 2 GB or more. Put whatever is large in a `Frozen`, whose copies all share one
value, and the same work takes about 30 MB.

```stet
type Reason = client_left | crashed(Frozen<Text>)

scopes.cancel(batch, :crashed(Frozen.of(stack_trace)), now)
```
Where you match `:crashed(trace)`, the text is `trace.value`. Do the same for a large record or
array, since every scope, even a running one, has room for the largest case of your type.

## What's proved
These hold for any sequence of calls and for times of any size. "The time" is the latest that the
tree has been given, and a sum that would pass either end of time stops there. A scope has "stopped"
once it's cancelled or finished, whether or not you've stopped its work.

**Deadlines**
- A child's deadline never falls after its parent's. Once a parent finishes, the nearest unfinished
  ancestor takes its place.
- A child gets exactly the deadline that its limit asks for, even one in the past, or its parent's if
  that's earlier. Outside a cleanup scope, only `renew` moves a deadline. `time_left` is the time
  until the deadline, or 0 once the scope has stopped.
- The first call that's given a time at or past a running scope's deadline times it out.

**Cancellation**
- Cancelling or finishing a scope stops every running descendant. Finishing it also stops its own
  cleanup scopes and their descendants. No other scope stops before its deadline.
- Each cancellation is reported exactly once, by `poll`. A deadline that has been reached comes
  before a request, and a scope's reason never changes. Cancelling it again changes nothing.
- A scope that finished in time is never reported.
- A timeout is dated at the deadline, and its origin is the outermost ancestor that shares that
  deadline, or else the scope itself.
- A scope that's cancelled by `cancel` or `finish` gets that call's cause and time, and its origin is
  the scope that the call named.
- A child that's opened in a cancelled parent, with a deadline strictly before that cancellation, has
  timed out at its deadline, and is its own origin. Any other gets the parent's cause, time and origin.

**Grace periods**
- A scope's grace period never ends before the cancellation that it's told of.
- A child's grace period never ends after its parent's does. If the parent finishes in time, its
  grace period counts from its deadline, so its children may still be cleaning up long after it
  finished.
- A scope gets all the grace that it asked for, counted from its cancellation or its deadline,
  whichever is earlier. If its parent's grace period ends sooner, it gets until then, even once that
  parent has finished.
- Only `cancel` and `finish` can make a grace end earlier, and they never move it into the past. Only
  `renew` can make one later. A cancelled scope gets no more grace, even if its parent is renewed.
- The `grace_end` in a scope's latest event is when its grace period really ends, so after a poll a
  child's is never later than its parent's. A `:grace_shortened` event gives an earlier end than the
  scope's event before it, and `:overran` gives the same one. An event never changes while it waits.
- A cancelled scope that hasn't finished overruns exactly when its grace period ends, and gets one
  `:overran` event. `status` and `finish` say `:cleaning_up` and `:cleaned_up` before that time, and
  `:overrun` and `:overran` from then on.

**Cleanup scopes**
- `open_cleanup` succeeds exactly when the owner is cleaning up, once the deadlines are applied.
  Otherwise it opens nothing, and its failure has the owner's state.
- A cleanup scope starts out running, with exactly the deadline and grace that it asks for, up to
  its owner's grace end.
- No deadline or grace end in a cleanup scope, at any depth, falls after the owner's grace end. Once
  the owner finishes, the nearest unfinished scope above takes its place.
- Only `cancel` and `finish` can make a deadline earlier. They move it just far enough to fit the
  owner's grace end, and never into the past. A running scope gets no event for that.
- A cleanup scope runs until its deadline, unless it's itself cancelled or finished, or its owner
  finishes.
- The other rules here hold in its family too. An owner isn't an ancestor, so a timeout's origin is
  never above the cleanup scope.

**Renewals**
- `renew` returns a deadline exactly when the scope is running, once the deadlines are applied. It's
  the time plus the duration, up to the parent's deadline or the owner's grace end, or the old
  deadline if that's later. The scope then has that deadline.
- A renewal never makes a deadline or a grace end earlier, never revives a scope that has stopped,
  and changes no other scope's deadline.
- It never gives a scope a deadline after that of any ancestor, or the grace end of any owner above it.
- The scope and its running descendants then have all the grace that they asked for, up to their
  parents' grace ends. A scope that's cancelled, or isn't within the renewed one, keeps its grace end.
- It makes no event. If the deadline stays, nothing changes but what the passing of time brings.

**Polling and panics**
- `next_poll` is exact, however far off it is: a poll before that time returns nothing, and one at or
  after it returns something. It's none only if nothing is due before `distant_future()`.
- Every call ends, and the package's own code can't panic, short of opening 2^63 scopes.

The proofs take each id to be from the tree that it's given to, which nothing checks. They're checked
in this folder, for reasons of type Int and for those of the examples.

**In your own project,** `stet prove` and `stet release` don't do these proofs again, so they pass
whatever your type of reason is. That's also why `stet add` counts unproved guards and loops, which
are proved here. It's different only if you ask for a proof about the package's calls.
- **A claim of your own that relies on them** has the package's claims proved again for your type,
  in about a minute. That can't be promised for every type, since the search may reach its limit. If
  it does, use an Int as the reason and keep the details in a Map of your own, or make yours a
  `tested claim`.
- **`must not panic` and `must terminate`** are refused in code that calls the package.
  `must only panic explicitly` works.

**Checked at run time:** a negative grace period, or a share outside 0 to 1, is a caller's mistake
that panics where it's made.

**Only tested** (the gate doesn't run slow/)
- The order of different scopes' events, and that the outcome doesn't depend on how often you poll.
  tests/model.tests compares every call with a slow model, on scales from microseconds to years.
- That finished scopes leave no empty entries behind.
- That a program in another project can be released, even one that makes every call, and is left
  none of the package's claims to prove (slow/importing.sh).
- Speed. Trees of a million scopes (test/scale.stet), smaller ones of many shapes
  (test/shapes.stet), 100,000 cleanup scopes (test/cleanup_scale.stet) and a million renewals
  (test/renewal_scale.stet) have to get through within a generous limit on CPU time. So do renewals
  above 10,000 children of each kind that can't gain grace. Those of a scope with one child or none
  also have a limit of 1 MB on memory. The figures above for time and memory were measured.
- That a frozen 10 KB reason cancels 100,000 children within 50 MB (slow/importing.sh).
- What the examples print, the id in a failure, and the text of an id or a failure.
