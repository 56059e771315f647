// The tree of scopes, and the rules that hold between each scope and the one above it. Each job
// that changes the tree has a part in tree/, which ends with the spec functions for that job. The
// lemmas are in proofs/.
//
// A cleanup scope is linked to its owner as a child is to its parent, so inside the package
// "parent" and "child" cover those too. What sets it apart is its greater `cleanup_depth`. A
// scope's descendants are only those under it that have the same depth as it has.

part tree/opening, tree/timeouts, tree/renewal, tree/cancellation, tree/finishing, tree/guardians
part proofs/ancestors, proofs/opening, proofs/timeouts, proofs/cancellation, proofs/finishing

import ./deadlines { Cancellation, Event, Grace, ScopeId }
import ./family { Family, Needs }
import ./registry { Registry, Scope, latest_deadline }

pub type Tree<Reason: Owned + Copy> {
  pub readonly registry: Registry<Reason>,
  pub readonly family: Family,
  pub readonly now: MonotonicTime,
}
  claim has_sound_links(@registry, @family)
  claim knows_what_orphans_need(@registry, @family)
  claim runs_where_opened(@registry, @family)

  // A running scope has all of its grace period still to come, as far as its parent's allows.
  claim every id, scope in @registry.scopes {
    if scope.state is :running and not @family.parents.has(id) {
      scope.grace_end == scope.full_grace_end()
    }
  }

  claim every child, parent in @family.parents {
    if @registry.is_running(child) {
      @registry.scopes[child].grace_end
        == min(@registry.scopes[child].full_grace_end(), @registry.scopes[parent].grace_end)
    }
  }

  claim every _, scope in @registry.scopes {
    if scope.state is :overrun(_) { scope.grace_end <= @now }
  }

  claim every pub method except [take_events] { @registry.follows(old @registry) }

data Limits { deadline: MonotonicTime, grace_end: MonotonicTime }

const no_limits = Limits {
  deadline: MonotonicTime.distant_future(),
  grace_end: MonotonicTime.distant_future(),
}

pub fn Tree.new() -> Tree<Reason> {
  Tree { registry: Registry.new(), family: Family.new(), now: MonotonicTime.distant_past() }
}

pub fn Tree.take_events(edit self) -> List<Event<Reason>> {
  claim @registry.keeps_reports_of(old @registry)
  claim identical(@registry.polled, old @registry.polled + result) and @registry.events.is_empty()

  @registry.take_events()
}

// The latest deadline and grace end that a scope's parent allows it.
inline fn limits_from_parent<Reason: Owned + Copy>(
  registry: Registry<Reason>,
  family: Family,
  id: ScopeId,
  scope: Scope<Reason>,
) -> Limits {
  parent_id = family.parent_of(id) else return no_limits
  parent = registry.scopes[parent_id]
  Limits { deadline: parent.deadline_limit(scope), grace_end: parent.grace_end }
}

// Whether each scope is younger than its parent, and keeps to its parent's limits.
spec fn has_sound_links<Reason: Owned + Copy>(registry: Registry<Reason>, family: Family) -> Bool {
  every child, parent in family.parents {
    parent.number < child.number and registry.is_within(child, parent)
  }
}

// Whether each running scope still has the parent that it was opened in.
spec fn runs_where_opened<Reason: Owned + Copy>(
  registry: Registry<Reason>,
  family: Family,
) -> Bool {
  every id, scope in registry.scopes {
    if scope.state is :running { scope.opened_in == family.parents.get(id) }
  }
}

// Whether no scope's cancellation is dated after its grace period ends, or in the future.
pub spec fn Tree.dates_cancellations_in_time(self) -> Bool {
  every _, scope in @registry.scopes {
    if scope.cancellation() is some(why) { why.at <= scope.grace_end and why.at <= @now }
  }
}

// Whether a scope is `top` or one of its descendants, which leaves out any cleanup that they own.
pub spec fn Tree.descends_from(self, id: ScopeId, top: ScopeId) -> Bool {
  @family.is_under(id, top) and @registry.has_same_depth(id, top)
}

pub spec fn Tree.is_running_cleanup_of(self, id: ScopeId, owner: ScopeId) -> Bool {
  @registry.is_running(id)
    and @family.parents.get(id) == owner
    and not @registry.has_same_depth(id, owner)
}
