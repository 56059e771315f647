# Reviews

## 2027-01-06, at da4db13
No call gave a wrong answer. Both bugs stop another project from shipping with the package, and the
gate sees neither.

### Bugs, worst first
**1. A program that imports the package can't be released.**
- *Input.* Outside this folder, run `stet new app tool`. In app, empty src/ and test/, and run
  `stet add PATH/TO/THIS/FOLDER local/deadlines`. Save the README's first example, unchanged, as
  src/main.stet, and run `stet release`.
- *Right answer.* It builds out/main. SPEC.md asks for "a package that other programs import", and
  that's how the README says to import it.
- *What it did.* `stet run`, `stet build` and `stet prove` pass, but the release fails, with 14
  errors like this one in registry.stet and tree.stet:
  ```
  deps/local.deadlines/registry.stet:178:11: error: unproved: This index may be out of range, and
  `must only panic explicitly` covers it. This is in package `local/deadlines`. Its author needs to fix it.
  ```
  It's the same with `--thorough`, with `--fresh`, and after `stet prove deps`, which passes. Every
  outside program whose release I tried failed, even one that only opens a scope in a `Scopes<Int>`
  (11 errors). One that makes every call gets 22. It also fails at c281a4a, before `renew`. Inside
  this folder, `stet release` passes for the package and for both examples.

**2. With one allowed type of reason, the user's `stet prove` fails inside the package.**
- *Input.* In the same project, change the example's type to this, and run `stet prove`:
  ```
  type Reason = client_left | failed(Text) | hot(F64) | many(List<Reason>) | tags(Map<Text, Int>)
  ```
- *Right answer.* It passes. SPEC.md says that "the user brings a type for cancellation reasons",
  and the example compiles and prints the right lines with this one.
- *What it did.* It exits with 3: "the claim at deps/local.deadlines/tree.stet:18 isn't proved", for
  `Tree.finish<Reason>`. That repeats in a new project, with `--fresh --thorough --time-limit none`.
  It seems rare, since 29 other types passed, some of them very like this one.

### For the owner to decide
The README or NOTES.md allows each of these. I tried them, and each could hurt a user.
- **Heartbeats are slow on a parent with many children.** Open a 60 s batch with 10,000 downloads of
  10 s, none with any grace. Every 10 µs, renew the batch for 60 s and then one download for 10 s, in
  the order that the README advises. A million heartbeats, or 10 s of traffic, took 4 minutes. With
  1,000 downloads they took 19 s, and with 10,000 under a batch with no deadline, 0.2 s. Cancelled
  children cost as much. The ticket only promises speed for a scope with no children.
- **A renewal stops at the parent's deadline** (the open question in NOTES.md). In a 60 s request,
  renewing a download for 10 at 55 returns 60, where the ticket's words give 65. SPEC.md supports 60.
- **Running cleanup loses time with no event of its own.** A cleanup scope had 19 s left, and
  cancelling its owner's parent left it 2 s. Work that already has its timeout won't notice, unless
  the caller acts on the owner's `:grace_shortened`.
- **Finishing a parent can give its children far longer than cancelling it.** A parent has deadline
  60 and grace 2, and its child has grace 20. Cancelling the parent at 1 ends the child's grace at 3.
  Finishing it at 1 ends the child's at 21.
- **An id from another tree silently names the wrong scope.** Cancelling tree A's first scope in
  tree B cancelled B's own first scope.
- **One time that's too far ahead ruins a tree.** After `poll(distant_future())`, even a new scope
  with no deadline times out and overruns at once.

### What I tried
- 1.5 million random calls, in 10,000 runs, against a new model in Python, with no difference. They
  mixed renewals, nested cleanup and finished parents, with many ties, past deadlines, a clock that
  goes backwards, both ends of time, and shares with a whole of 2^63 - 1.
- A million scopes open at once, in four shapes: about 1 s, and 260 to 390 MB. A million renewals:
  0.1 s. A million requests, each with cleanup and scopes left behind: 1.8 s, with memory flat.
- Both examples, the plain tests, and the README's example in outside projects.

## 2027-01-06, a second look, at 25a8b1e
This looked where the review above didn't. It found one small bug. The code hasn't changed since
that review, so its two bugs are still open, and they matter more.

### Bug
**3. A child's grace period can end before the cancellation that it's told of.**
- *Input.* At 0, open Request (deadline 60, grace 10), and at 5 cancel it. At 6, open a child with
  the limit `:at(2)` and grace 2, as for a queued job whose own deadline has passed. Then poll.
- *Right answer.* The child timed out (origin itself, at 2, grace end 4). SPEC.md asks for "the
  first reason that applied", and NOTES.md says that a scope whose deadline has already passed "times
  out at that deadline". That's what it gets if it's opened at 1 or at 4. The owner might instead
  want Request's reason, at 5, but then the grace end is 7, since the README says that such a child's
  "grace period counts from its parent's cancellation".
- *What it did.* It gave half of each: Request's reason and origin, at 5, with grace end 4, and then
  `:overran`. `open_cleanup` on the child fails with `:overrun`. The README's proved rules allow each
  half, and NOTES.md allows that grace end, so the documents also disagree with each other.

### More on bug 1
I found no way for a user to get round it. `stet publish` passes on a clone, and says that programs
that trust the package will assume its claims. But the README's first example still can't be
released:

| The package is added from | Its entry in package.stet | `stet release` fails with |
|-|-|-|
| the published archive | as `stet add` wrote it | the 14 "unproved" errors |
| this folder | marked `trusted` | 14 "unproved" errors |
| the published archive | marked `trusted` | "the claim at deps/local.deadlines/registry.stet:275 isn't proved", after the search reaches its limit in `Tree.apply_timer<Reason>` |

### For the owner to decide
None of these breaks a rule, but each could hurt a user.
- **A large reason takes memory for every descendant.** Cancelling a parent of 100,000 children with
  a 10 KB Text, such as a stack trace, took 1.9 GB, against 31 MB with 10 bytes. As a `Frozen<Text>`,
  it took 23 MB. The README's figure for memory doesn't say that it's for small reasons.
- **A share isn't divided again when cleanup is shortened.** A robot's first parking step has a
  third of a 30 s grace period. The mission is then cancelled with 2 s of grace, and that step gets
  all 2 s. If it uses them, the step that sets the brake is cancelled from the start.
- **A child of a renewed scope times out sooner than it asked to.** In a 10 s download, open a child
  for 30 s, and renew the download every second. The child times out at 10, and names itself as the
  origin, though the limit was the download's. The README warns of inherited deadlines by name, but
  not of those that were cut short.
- **A heartbeat can use up the scope's time for cleanup.** In a 10 s request with no grace, a
  download has deadline 5 and grace end 8. Renewing it for 10 at 4 makes both 10.
- **After the clock goes back, a caller that sleeps hears of a cancellation late.** If the tree has
  seen 100, and a scope is cancelled at 40, `next_poll` says 100, though a poll at 40 returns the event.
- **Cancelling a deep chain from the bottom makes about n²/2 events,** if each level has a little
  more grace than its parent. 5,000 scopes made 12.5 million events, in 4.5 s and 576 MB.
- **A cause can't be printed.** `"{why.cause}"` doesn't compile in a user's project, even with Text
  reasons, so logging one takes a `match`.

### What I tried
All of it ran in outside projects that import the package.
- 10,000 random runs of 120 steps, each repeated with one thing changed: waking at every `next_poll`
  in place of one poll at the end, going on from a copy of the tree at each step, and moving all the
  times to the middle or the end of their range. The answers and the order of events never differed.
- 1,000 of those runs in JavaScript and WebAssembly builds, which matched the native one.
- 400 tasks on four cores, sharing a tree through a locked port, with stale readings of the real
  clock. For each of 176,000 scopes, the cancellations and overruns reported matched what `finish` said.
- Two million requests with Text reasons, each leaving a scope behind in its cleanup: 8 s, in under
  15 MB. Renewals stayed quick down a chain of 1,000, and after a million children had come and gone.
- A user's own generated tests and claims over the package's calls, an id that a tree hadn't given
  out, the text and id of the failures, and the `time_left` of an endless scope as a real timeout.
