# Notes

## Open questions about the spec
- **What happens to unfinished children when their parent finishes?** The spec doesn't say. They're
  cancelled, with the cause `:parent_finished`, so that no work outlives the job that wanted it.
- **Is a scope that finishes exactly at its deadline in time?** No. A deadline has passed as soon as
  it's reached, and so has the end of a grace period.
- **When does a grace period start?** At the cancellation, so it comes after the deadline and isn't
  taken out of the time before it. A parent's early cancellation can therefore shorten the grace
  period of a child that's already cleaning up. The child keeps its reason.
- **Should an id from another tree be refused?** It isn't. Every tree numbers its scopes from 1, so
  the id reaches an unrelated scope with no warning. To tell trees apart, `new` would need a name
  from its caller, or a random number.
- **Should cleanup be able to open scopes of its own?** It can't. A child that's opened in a
  cancelled scope is cancelled from the start, with its parent's reason. Its grace period counts
  from the parent's cancellation, or from its own deadline if that's earlier, so it may be over
  already. Cleanup can open a new root whose deadline is the `grace_end` that it was told, but that
  root won't follow a later `:grace_shortened`. The child's grace could count from its opening.
- **How long may the children of a scope that finishes in time clean up?** They get their own grace
  periods, up to the latest that the parent's could have ended, which is counted from its deadline.
  So a child can get 10 minutes from a parent whose grace is 1 second, where `cancel` would give it
  that second. The parent's grace could count from its finish.

## Rules that must always hold
1. A child's deadline never falls after its parent's.
2. A child's grace period never ends after its parent's does.
3. Cancelling a scope cancels every unfinished descendant, and nothing else.
4. Each cancellation is reported exactly once.
5. A scope keeps the first reason that applied, so cancelling it again changes nothing.
6. A scope that finished in time is never reported.
7. A scope times out when its deadline is reached: never sooner, and never missed.
8. A scope gets all the grace that it asked for, unless an ancestor's grace period ends sooner.
9. A scope's latest event says when its grace period really ends.
10. A cancelled scope overruns when its grace period ends, and never sooner. That's reported once.
11. A caller that sleeps until `next_poll` misses nothing.
12. The scopes that a finished scope leaves behind don't slow down each ancestor in turn.

## Other rules that a user would notice
- A child that shares its parent's deadline times out with the parent as the origin.
- A parent's cancellation is reported before those that it causes. Siblings come in no promised order.
- A deadline that has already passed is accepted. The scope times out at that deadline, so some or
  all of its grace period is already gone.
- A share is rounded down to a microsecond. Any share but 0 of a parent with no deadline has none.
- Cancelling a finished scope does nothing.
