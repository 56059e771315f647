# Notes

## Open questions about the spec
None.

## Rules that must always hold
A cleanup scope heads a family of its own, and isn't its owner's child or descendant. The rules on
children hold within each family.

1. A child's deadline never falls after its parent's.
2. A child's grace period never ends after its parent's does.
3. Cancelling a scope cancels every unfinished descendant, and nothing else.
4. Each cancellation is reported exactly once.
5. A scope keeps the first reason that applied, so cancelling it again changes nothing.
6. A scope that finished in time is never reported.
7. A scope times out when its deadline is reached: never sooner, and never missed.
8. A scope gets all the grace that it asked for, unless that of a scope above it ends sooner. Once
   it's cancelled, a renewal above it gives it no more.
9. A scope's latest event says when its grace period really ends.
10. A cancelled scope overruns when its grace period ends, and never sooner. That's reported once.
11. A caller that sleeps until `next_poll` misses nothing.
12. The scopes that a finished scope leaves behind don't slow down each scope above them in turn.
13. Cleanup never has time that its owner doesn't. No deadline or grace end in a cleanup scope, at
    any depth, falls after the owner's grace end, even once that's shortened.
14. A cleanup scope runs until its deadline, unless it's itself cancelled or finished, or its owner
    finishes.
15. A deadline moves in only two ways: forward to an owner's new grace end, in a cleanup scope, or
    later, when its own scope is renewed.
16. A renewal never brings a deadline forward, and never revives a scope that has stopped.
17. Renewing a scope changes no other scope's deadline.
18. Memory doesn't grow with the number of renewals.
19. A program that imports the package as documented can be released.
20. A scope's grace period never ends before the cancellation that it's told of.
21. Children that a renewal leaves unchanged don't slow it down.

## Other rules that a user would notice
- Finishing a parent cancels its running children, with the cause `:parent_finished`.
- Reaching a deadline or a grace end exactly is late.
- Grace counts from the time in the scope's cancellation, which for a timeout is its deadline.
- An id from another tree isn't detected. The README has to warn of that.
- The children of a parent that finishes in time get their own grace, up to the latest that the
  parent's could have ended.
- A child that shares its parent's deadline times out with the parent as the origin, even if they
  only came to share it when the child was renewed or an owner's grace period was shortened.
- A parent's cancellation is reported before those that it causes. Siblings come in no promised order.
- A deadline that has already passed is accepted, for a cleanup scope too. The scope times out at
  that deadline, so some or all of its grace period is already gone.
- A share is rounded down to a microsecond. Any share but 0 of a parent with no deadline has none,
  and nor has such a share of a grace period with no end.
- Cancelling a finished scope does nothing.
- What a finished cleanup scope leaves behind is still shortened with the owner's grace period.
- A renewal that was cut short isn't remembered. If the parent is renewed later, the child keeps its
  deadline until it's renewed again.
- A renewal that would pass the end of time leaves a scope with no deadline, if nothing above limits it.
