# deadlines
This Stet package tracks the time limits of work that splits into smaller jobs. A request handler
can use it to divide its time among backend calls, and a robot can use it to abandon a manoeuvre and
still have time to park.

Each job gets a *scope*, which holds its deadline, and the scopes form a tree. A child never has
longer than its parent, and cancelling a scope cancels its descendants too. You supply a type for
the reasons to cancel, and you pass in the time. The package never reads a clock and never stops any
work. It tells you which scopes have been cancelled, and stopping their work is up to you.

## A first program
Start a project, and add the package to it. Put the path of the folder that holds this README in
place of `PATH/TO/THIS/FOLDER`. The first `stet add` on a machine takes a few minutes.

```sh
stet new app tool empty
cd app
stet add PATH/TO/THIS/FOLDER local/deadlines
```

Save this program as src/main.stet, in place of the file that's there. It gives a lookup a third of
a request's time, and then cancels the request. Each scope's `grace` is how long it may then take to
clean up.

```stet
import local/deadlines { Scopes, Share }

type Reason = client_left | shutting_down

fn main() {
  var scopes = Scopes<Reason>.new()
  start = Clock.monotonic()
  request = scopes.open(start + 900ms, start, grace: 100ms)
  lookup = scopes.open_child(request, :share(Share(1, 3)), start, grace: 50ms)
  Console.print("the lookup has {scopes.time_left(lookup, start)}")

  // A real program would read the clock again. Here, 120 ms go by.
  now = start + 120ms
  scopes.cancel(request, :client_left, now)
  for event in scopes.poll(now) {
    match event.change {
      :cancelled(_) => Console.print("stop {event.scope} within {event.grace_end - now}")
      :grace_shortened => Console.print("hurry {event.scope}")
      :overran => Console.print("kill {event.scope}")
    }
  }

  // Finish every scope once its work has ended, even a cancelled one.
  _ = scopes.finish(lookup, now + 10ms)
  _ = scopes.finish(request, now + 10ms)
}
```

Run it with `stet run`, and it prints these lines.

```
the lookup has 300ms
stop scope 1 within 100ms
stop scope 2 within 50ms
```

That's the only whole program on this page. The later blocks of code are fragments, which don't run
by themselves. There are two more programs in the package's folder, where you can run one with a
command such as `stet run examples/robot.stet`. examples/request.stet divides a request's time among
backend calls, and examples/robot.stet abandons a manoeuvre and parks in steps.

## The words that this page uses
- A scope is **running** from when it's opened until it's cancelled or finished. After either, it
  has **stopped**, whether or not you've stopped its work.
- A running scope is **cancelled** when you cancel it or an ancestor, when an ancestor finishes, or
  when it reaches its deadline. In that last case, it **times out**.
- A **cancellation** is the record of why and when that happened. Its **cause** is
  `:requested(reason)`, `:parent_finished` or `:deadline`. Its **origin** is the scope where it
  began: the one that you cancelled, the one that finished, or the one that timed out.
- A cancelled scope is **cleaning up** during its **grace period**, which starts at the
  cancellation. Its **grace end** is the time at which that period ends. While a scope is running,
  its grace end is the one that it would have if it timed out.
- A cancelled scope that hasn't finished by its grace end **overruns**.
- You **finish** a scope to say that its work has ended. It finishes **in time** if it was still
  running.
- An **event** tells you that a scope was `:cancelled`, had its `:grace_shortened` or `:overran`. It
  also gives the scope's grace end. You **poll** to collect the events.
- A **share** is a fraction of the time that a parent has left when its child is opened.
- A **renewal** moves a running scope's deadline later.
- A **cleanup scope** is opened for the cleanup of a cancelled scope, which is its **owner**.
- The scopes **above** a scope are its parent or owner, that one's parent or owner, and so on.

## The calls
`Scopes<Reason>.new()` makes an empty tree, which has these methods. Each one but `next_poll` takes
the current time as `now`.

| Call | What it does |
|-|-|
| `open(deadline, now, grace: d)` | Opens a scope with no parent, and returns its id. For no deadline, pass `MonotonicTime.distant_future()`. |
| `open_child(parent, limit, now, grace: d)` | Opens a child. The limit is `:at(time)`, `:after(duration)`, `:share(Share(1, 3))` or `:inherit`, which takes the parent's deadline. A later deadline than the parent's is cut short to that. It fails if the parent has finished. |
| `open_cleanup(owner, limit, now, grace: d)` | Opens a cleanup scope for an owner that's cleaning up. Otherwise it fails with `NotCleaningUp`, whose `state` is `:running`, `:overrun` or `:finished`. |
| `renew(id, duration, now)` | Moves a running scope's deadline to `duration` from now, within the limits under Heartbeats below, and returns the deadline that it then has. Returns none if the scope is cancelled or has finished. |
| `cancel(id, reason, now)` | Cancels a scope and its descendants. |
| `finish(id, now)` | Ends a scope, and returns `:in_time`, `:cleaned_up(why)` or `:overran(why)`, where `why` is its cancellation. Returns none if it had already finished. Its children, its cleanup scopes and their descendants are cancelled if they're still running. |
| `poll(now)` | Returns the events since the last poll. Events are kept until then, so poll regularly. |
| `next_poll()` | Says when `poll` will next have something, so that you can sleep until then. |
| `status(id, now)` | Returns a scope's state, deadline and grace end, or none if it has finished. |
| `time_left(id, now)` | Says how much longer a scope may work, as a timeout to pass on. |

- **Deadlines come first.** Every call that takes `now` begins by timing out the scopes whose
  deadlines have been reached, so the outcome doesn't depend on how often you poll.
- **Grace periods** last for no time at all unless you give one. A parent's has to cover its
  children's, so give the parent enough. If cancelling an ancestor leaves less time to a scope
  that's already cleaning up, that scope gets a `:grace_shortened` event.
- **A child of a cancelled scope** is cancelled from the start. If its deadline is strictly before
  its parent's cancellation, it timed out at that deadline. Otherwise it shares that cancellation.
  Its grace period counts from then, so it may have overrun by the time it's opened. For cleanup,
  use `open_cleanup`.
- **A scope that overruns** gets one `:overran` event, and its state becomes `:overrun`. With no
  grace period, that happens as soon as it's cancelled.
- **Finishing a scope discards it,** and nothing else does. Its id is never used again. An event
  that was already waiting is still delivered, so it may name a finished scope.
- **Use an id only with the tree that gave it out.** In another tree, it silently names an unrelated
  scope.
- **Time that goes backwards** counts as the latest time that the tree has been given. So a time
  that's too far ahead can't be taken back. Never pass `distant_future()` as `now`.

A tree may be any depth, and its scopes may finish in any order. Opening, timing out and finishing a
million scopes takes a few seconds, and about 350 MB if all are open at once. That's for small
reasons, and Large reasons below covers the others.

In a tree of n scopes, a call costs about log n for each scope that it changes, averaged over many
calls. It costs the same again for each unfinished child or cleanup scope that was opened in one of
those. A renewal only pays for the scopes that it changes.

## Heartbeats
To time out after 10 s of silence, renew a scope whenever data arrives. Each such renewal is a
heartbeat. The scope keeps its id and its children, as in this fragment.

```stet
download = scopes.open_child(request, :after(10s), now)

// Each time that data arrives:
if scopes.renew(download, 10s, now) is none { return }  // It has already stopped.
```

- **A deadline that's already later stays,** so a duration of 0 or less changes nothing.
- **A renewal stops at the parent's deadline,** or for a cleanup scope, at its owner's grace end. So
  the deadline that's returned may be earlier than you asked for. To go further, renew the parent
  first.
- **Scopes that are already open in it keep their deadlines.** A child that inherited its deadline
  isn't carried along, and nor is one whose deadline was cut short by its parent's. If a child asked
  for 30 s in a download that had 10 s left, it times out after 10 s, however often the download is
  renewed. To keep it going, renew it too, after its parent.
- **Its grace period counts from the new deadline,** but still ends no later than its parent's. So a
  renewal can leave it less time to clean up.
- **Its running descendants get any grace that its old grace end denied them,** as far as the new
  one allows. A cancelled scope keeps its grace end.
- **A renewal makes no event,** but `status`, `time_left` and `next_poll` show it at once.

Renew as often as you like. A million renewals take about 0.1 s, and memory doesn't grow with them.
A scope's children don't slow its renewals down, apart from those that gain grace.

## Cleanup scopes
When cleanup needs time limits of its own, open a cleanup scope for the scope that was cancelled. In
this fragment, `docking` is the owner.

```stet
scopes.cancel(docking, :obstacle, now)
parking = scopes.open_cleanup(docking, :inherit, now)
arm = scopes.open_child(parking, :share(Share(1, 3)), now)  // A third of docking's grace period.
```

- **It starts out running.** Its limit works as a child's does, with the owner's grace end in place
  of the parent's deadline. Its own grace period ends no later than its owner's.
- **It isn't its owner's child or descendant,** but heads a family of its own. Cancelling, timing
  out or finishing a scope above the owner doesn't cancel it. Otherwise it's an ordinary scope, and
  once it's cancelled it can own cleanup scopes too. An owner may have several.
- **Its time can be shortened.** When the owner's grace end comes forward, so does every later
  deadline and grace end within its cleanup scopes. A running scope gets no event for that, so when
  the owner gets `:grace_shortened`, ask for `time_left` again.
- **Finishing the owner** cancels its running cleanup scopes and their descendants, with
  `:parent_finished`. They get their own grace, up to the owner's grace end, and the scopes above
  can still shorten them.

## Large reasons
A reason is copied twice for each scope that it cancels, along with any text, list or map in it. The
scope keeps one copy until it finishes, and its event has the other. So cancelling 100,000 children
with a 10 KB text takes 2 GB or more. Put whatever is large in a `Frozen`, whose copies all share
one value, and the same work takes about 30 MB. This fragment declares such a reason and passes one.

```stet
type Reason = client_left | crashed(Frozen<Text>)

scopes.cancel(batch, :crashed(Frozen.of(stack_trace)), now)
```
Where you match `:crashed(trace)`, the text is `trace.value`. Do the same for a large record or
array, since every scope, even a running one, has room for the largest case of your type.

## What's proved
Stet's compiler proves that these rules hold for any sequence of calls and for times of any size.
"The time" is the latest that the tree has been given, and "the deadlines are applied" once every
scope that's due by then has timed out or overrun. A sum that would pass the earliest or the latest
possible time stops there.

**Deadlines**
- A child's deadline never falls after its parent's. Once a parent finishes, the nearest unfinished
  ancestor takes its place.
- A child gets exactly the deadline that its limit asks for, even one in the past, or its parent's
  if that's earlier. Outside a cleanup scope, only `renew` moves a deadline. `time_left` is the time
  until the deadline, or 0 once the scope has stopped.
- The first call that's given a time at or past a running scope's deadline times it out.

**Cancellation**
- Cancelling or finishing a scope stops every running descendant. Finishing it also stops its own
  cleanup scopes and their descendants. No other scope stops before its deadline.
- Each cancellation is reported exactly once, by `poll`. A deadline that has been reached comes
  before a request, and a scope's reason never changes. Cancelling it again changes nothing.
- A scope that finished in time is never reported.
- A timeout is dated at the deadline, and its origin is the outermost ancestor that shares that
  deadline, or else the scope itself.
- A scope that's cancelled by `cancel` or `finish` gets that call's cause and time, and its origin
  is the scope that the call named.
- A child that's opened in a cancelled parent, with a deadline strictly before that cancellation,
  has timed out at its deadline, and is its own origin. Any other gets the parent's cause, time and
  origin.

**Grace periods**
- A scope's grace period never ends before the cancellation that it's told of.
- A child's grace period never ends after its parent's does. If the parent finishes in time, its
  grace period counts from its deadline, so its children may still be cleaning up long after it
  finished.
- A scope gets all the grace that it asked for, counted from its cancellation or its deadline,
  whichever is earlier. If its parent's grace period ends sooner, it gets until then, even once that
  parent has finished.
- Only `cancel` and `finish` can make a grace end earlier, and they never move it into the past.
  Only `renew` can make one later. A cancelled scope gets no more grace, even if its parent is
  renewed.
- The `grace_end` in a scope's latest event is when its grace period really ends, so after a poll a
  child's is never later than its parent's. A `:grace_shortened` event gives an earlier end than the
  scope's event before it, and `:overran` gives the same one. An event never changes while it waits.
- A cancelled scope that hasn't finished overruns exactly when its grace period ends, and gets one
  `:overran` event. `status` and `finish` say `:cleaning_up` and `:cleaned_up` before that time, and
  `:overrun` and `:overran` from then on.

**Cleanup scopes**
- `open_cleanup` succeeds exactly when the owner is cleaning up, once the deadlines are applied.
  Otherwise it opens nothing, and its failure has the owner's state.
- A cleanup scope starts out running, with exactly the deadline and grace that it asks for, up to
  its owner's grace end.
- No deadline or grace end in a cleanup scope, at any depth, falls after the owner's grace end. Once
  the owner finishes, the nearest unfinished scope above takes its place.
- Only `cancel` and `finish` can make a deadline earlier. They move it just far enough to fit the
  owner's grace end, and never into the past. A running scope gets no event for that.
- A cleanup scope runs until its deadline, unless it's itself cancelled or finished, or its owner
  finishes.
- The other rules here hold in its family too. An owner isn't an ancestor, so a timeout's origin is
  never above the cleanup scope.

**Renewals**
- `renew` returns a deadline exactly when the scope is running, once the deadlines are applied. It's
  the time plus the duration, up to the parent's deadline or the owner's grace end, or the old
  deadline if that's later. The scope then has that deadline.
- A renewal never makes a deadline or a grace end earlier, never revives a scope that has stopped,
  and changes no other scope's deadline.
- It never gives a scope a deadline after that of any ancestor, or the grace end of any owner above
  it.
- The scope and its running descendants then have all the grace that they asked for, up to their
  parents' grace ends. A scope that's cancelled, or isn't within the renewed one, keeps its grace
  end.
- It makes no event. If the deadline stays, nothing changes but what the passing of time brings.

**Polling and panics**
- `next_poll` is exact, however far off it is: a poll before that time returns nothing, and one at
  or after it returns something. It's none only if nothing is due before `distant_future()`.
- Every call ends, and the package's own code can't panic, short of opening 2^63 scopes.

The proofs take each id to be from the tree that it's given to, which nothing checks. They're
checked in this folder, for reasons of type Int and for those of the examples.

### Proofs in your own project
`stet prove` and `stet release` don't do these proofs again, so they pass whatever your type of
reason is. That's also why `stet add` says that the package has unproved loops and unproved guards
(checks at run time), though they're proved here. It's different only if you ask for a proof about
the package's calls.
- **A claim of your own that relies on them** has the package's claims proved again for your type,
  in about a minute. That can't be promised for every type, since the search may reach its limit. If
  it does, use an Int as the reason and keep the details in a Map of your own, or make yours a
  `tested claim`.
- **`must not panic` and `must terminate`** are refused in code that calls the package.
  `must only panic explicitly` works.

## What's checked at run time
A negative grace period, or a share outside 0 to 1, is a caller's mistake. It panics where it's
made.

## What's only tested
The tests in tests/ check these, partly by comparing random sequences of calls with a slow, simple
model, on scales from microseconds to years.
- The events of different scopes come in the order in which they happened.
- The outcome doesn't depend on how often you poll.
- A failure names the right scope, and ids and failures print as they should.

Other tests check that the examples print the right lines, and that finished scopes leave no empty
entries behind in the package's tables.

Speed and memory aren't proved, and the figures on this page were measured. Each of these scripts
fails if a run takes more than a generous amount of CPU time.

| Script | What it runs |
|-|-|
| test/scale.stet | It opens, cancels and finishes a million scopes. |
| test/shapes.stet | It takes apart trees of 100,000 scopes, in many shapes and orders. |
| test/cleanup_scale.stet | It shortens and finishes 100,000 cleanup scopes. |
| test/renewal_scale.stet | It renews a scope up to a million times, in trees both small and large. Some have 10,000 children that can't gain grace. Two runs, where the scope has one child or none, also have to fit in 1 MB. |

slow/importing.sh uses the package from other projects, and checks these.
- The first program above runs as shown.
- A program can be released, even if it makes every call, and is left none of the package's claims
  to prove.
- A frozen 10 KB reason cancels 100,000 children within 50 MB.

## Working on the package
In this folder, `stet prove --thorough` checks the proofs, and `stet test --thorough --scripts` runs
the tests and the scripts in test/. Neither runs `sh slow/importing.sh`, which takes a few minutes,
so run that too. AGENTS.md says where things are, and NOTES.md has the rules that must always hold.
