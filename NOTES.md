# Notes

## Rules that must always hold
A cleanup scope heads a family of its own, and isn't its owner's child or descendant. The rules on
children hold within each family.

1. A child's deadline never falls after its parent's, and its grace period never ends after its
   parent's does.
2. Cancelling a scope cancels every unfinished descendant, and nothing else.
3. Each cancellation is reported exactly once, with the first reason that applied, so cancelling
   again changes nothing. A scope that finished in time is never reported.
4. A scope times out when its deadline is reached, and a cancelled one overruns when its grace period
   ends. Neither comes sooner or is missed, and each is reported once.
5. A scope gets all the grace that it asked for, unless that of a scope above it ends sooner. Once
   it's cancelled, a renewal above it gives it no more.
6. A scope's latest event says when its grace period really ends, which is never before the
   cancellation that it's told of.
7. A caller that sleeps until `next_poll` misses nothing.
8. Cleanup never has time that its owner doesn't. No deadline or grace end in a cleanup scope, at
   any depth, falls after the owner's grace end, even once that's shortened.
9. A cleanup scope runs until its deadline, unless it's itself cancelled or finished, or its owner
   finishes.
10. A deadline moves in only two ways. In a cleanup scope, it comes forward to an owner's new grace
    end. A renewal moves that of the renewed scope alone, only later, and never once it has stopped.
11. The scopes that a finished scope leaves behind don't slow down each scope above them in turn.
12. Memory doesn't grow with the number of renewals, and the children that a renewal leaves unchanged
    don't slow it down.
13. A program that imports the package as documented can be released.

## Other rules that a user would notice
- A parent's cancellation is reported before those that it causes. Siblings come in no promised order.
- Any scope may be opened with a deadline that has already passed. It times out at that deadline, so
  some or all of its grace period is already gone.
- A share is rounded down to a microsecond. Any share but 0 of a parent with no deadline has none,
  and nor has such a share of a grace period with no end.
- A share is worked out once. If its parent's time is shortened later, it isn't divided again.
- Cancelling a finished scope does nothing.
- What a finished cleanup scope leaves behind is still shortened with the owner's grace period.
- A renewal that would pass the end of time leaves a scope with no deadline, if nothing above limits it.
- While an event is waiting, `next_poll` gives the latest time that the tree has been given, even if
  the caller's clock has since gone back.
