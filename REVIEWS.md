# Reviews

## 2027-01-06, at da4db13
No call gave a wrong answer. Both bugs stop another project from shipping with the package, and the
gate sees neither.

### Bugs, worst first
**1. A program that imports the package can't be released.**
- *Input.* Outside this folder, run `stet new app tool`. In app, empty src/ and test/, and run
  `stet add PATH/TO/THIS/FOLDER local/deadlines`. Save the README's first example, unchanged, as
  src/main.stet, and run `stet release`.
- *Right answer.* It builds out/main. SPEC.md asks for "a package that other programs import", and
  that's how the README says to import it.
- *What it did.* `stet run`, `stet build` and `stet prove` pass, but the release fails, with 14
  errors like this one in registry.stet and tree.stet:
  ```
  deps/local.deadlines/registry.stet:178:11: error: unproved: This index may be out of range, and
  `must only panic explicitly` covers it. This is in package `local/deadlines`. Its author needs to fix it.
  ```
  It's the same with `--thorough`, with `--fresh`, and after `stet prove deps`, which passes. Every
  outside program whose release I tried failed, even one that only opens a scope in a `Scopes<Int>`
  (11 errors). One that makes every call gets 22. It also fails at c281a4a, before `renew`. Inside
  this folder, `stet release` passes for the package and for both examples.

**2. With one allowed type of reason, the user's `stet prove` fails inside the package.**
- *Input.* In the same project, change the example's type to this, and run `stet prove`:
  ```
  type Reason = client_left | failed(Text) | hot(F64) | many(List<Reason>) | tags(Map<Text, Int>)
  ```
- *Right answer.* It passes. SPEC.md says that "the user brings a type for cancellation reasons",
  and the example compiles and prints the right lines with this one.
- *What it did.* It exits with 3: "the claim at deps/local.deadlines/tree.stet:18 isn't proved", for
  `Tree.finish<Reason>`. That repeats in a new project, with `--fresh --thorough --time-limit none`.
  It seems rare, since 29 other types passed, some of them very like this one.

### For the owner to decide
The README or NOTES.md allows each of these. I tried them, and each could hurt a user.
- **Heartbeats are slow on a parent with many children.** Open a 60 s batch with 10,000 downloads of
  10 s, none with any grace. Every 10 µs, renew the batch for 60 s and then one download for 10 s, in
  the order that the README advises. A million heartbeats, or 10 s of traffic, took 4 minutes. With
  1,000 downloads they took 19 s, and with 10,000 under a batch with no deadline, 0.2 s. Cancelled
  children cost as much. The ticket only promises speed for a scope with no children.
- **A renewal stops at the parent's deadline** (the open question in NOTES.md). In a 60 s request,
  renewing a download for 10 at 55 returns 60, where the ticket's words give 65. SPEC.md supports 60.
- **Running cleanup loses time with no event of its own.** A cleanup scope had 19 s left, and
  cancelling its owner's parent left it 2 s. Work that already has its timeout won't notice, unless
  the caller acts on the owner's `:grace_shortened`.
- **Finishing a parent can give its children far longer than cancelling it.** A parent has deadline
  60 and grace 2, and its child has grace 20. Cancelling the parent at 1 ends the child's grace at 3.
  Finishing it at 1 ends the child's at 21.
- **An id from another tree silently names the wrong scope.** Cancelling tree A's first scope in
  tree B cancelled B's own first scope.
- **One time that's too far ahead ruins a tree.** After `poll(distant_future())`, even a new scope
  with no deadline times out and overruns at once.

### What I tried
- 1.5 million random calls, in 10,000 runs, against a new model in Python, with no difference. They
  mixed renewals, nested cleanup and finished parents, with many ties, past deadlines, a clock that
  goes backwards, both ends of time, and shares with a whole of 2^63 - 1.
- A million scopes open at once, in four shapes: about 1 s, and 260 to 390 MB. A million renewals:
  0.1 s. A million requests, each with cleanup and scopes left behind: 1.8 s, with memory flat.
- Both examples, the plain tests, and the README's example in outside projects.
