# Notes

## Open questions about the spec
None.

## Rules that must always hold
A cleanup scope heads a family of its own, and isn't its owner's child or descendant. The rules on
children hold within each family.

1. A child's deadline never falls after its parent's.
2. A child's grace period never ends after its parent's does.
3. Cancelling a scope cancels every unfinished descendant, and nothing else.
4. Each cancellation is reported exactly once.
5. A scope keeps the first reason that applied, so cancelling it again changes nothing.
6. A scope that finished in time is never reported.
7. A scope times out when its deadline is reached: never sooner, and never missed.
8. A scope gets all the grace that it asked for, unless that of a scope above it ends sooner.
9. A scope's latest event says when its grace period really ends.
10. A cancelled scope overruns when its grace period ends, and never sooner. That's reported once.
11. A caller that sleeps until `next_poll` misses nothing.
12. The scopes that a finished scope leaves behind don't slow down each scope above them in turn.
13. Cleanup never has time that its owner doesn't. No deadline or grace end in a cleanup scope, at
    any depth, falls after the owner's grace end, even once that's shortened.
14. A cleanup scope runs until its deadline, unless it's itself cancelled or finished, or its owner
    finishes.
15. A deadline moves only in a cleanup scope, and only to an owner's new grace end.

## Other rules that a user would notice
- Finishing a parent cancels its running children, with the cause `:parent_finished`.
- Reaching a deadline or a grace end exactly is late.
- Grace counts from the cancellation, or from the deadline if that's earlier.
- An id from another tree isn't detected. The README has to warn of that.
- The children of a parent that finishes in time get their own grace, up to the latest that the
  parent's could have ended.
- A child that shares its parent's deadline times out with the parent as the origin, even if they
  only came to share it when an owner's grace period was shortened.
- A parent's cancellation is reported before those that it causes. Siblings come in no promised order.
- A deadline that has already passed is accepted, for a cleanup scope too. The scope times out at
  that deadline, so some or all of its grace period is already gone.
- A share is rounded down to a microsecond. Any share but 0 of a parent with no deadline has none,
  and nor has such a share of a grace period with no end.
- Cancelling a finished scope does nothing.
- What a finished cleanup scope leaves behind is still shortened with the owner's grace period.
