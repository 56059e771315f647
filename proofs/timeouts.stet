// Lemmas on how timeouts are reported and dated.

part of tree

// A timeout is a scope's first report, so nothing that happens later changes it.
pub proof fn timeouts_stay_reported<Reason: Owned + Copy>(
  tree: Tree<Reason>,
  before: Registry<Reason>,
  after: Registry<Reason>,
) {
  require after.keeps_reports_of(before)
  claim every id, _ in tree.registry.scopes {
    if tree.is_timeout_reported(id, before) { tree.is_timeout_reported(id, after) }
  }
}

// If each of two steps reports the scopes that it stops as timeouts, then so do both together.
proof fn timeouts_add_up<Reason: Owned + Copy>(
  first: Tree<Reason>,
  second: Tree<Reason>,
  third: Registry<Reason>,
) {
  require identical(second.family, first.family) and third.keeps_reports_of(second.registry)
  require second.registry.has_scopes_of(first.registry)
  require second.registry.keeps_limits_of(first.registry)
  require every id, scope in first.registry.scopes {
    if scope.state is :running and not second.registry.is_running(id) {
      first.is_timeout_reported(id, second.registry)
    }
  }

  require every id, scope in second.registry.scopes {
    if scope.state is :running and not third.is_running(id) {
      second.is_timeout_reported(id, third)
    }
  }

  claim every id, scope in first.registry.scopes {
    if scope.state is :running and not third.is_running(id) { first.is_timeout_reported(id, third) }
  }

  timeouts_stay_reported(first, second.registry, third)
  prove every id, _ in first.registry.scopes {
    if second.is_timeout_reported(id, third) { first.is_timeout_reported(id, third) }
  }
}

// A timeout is dated at the deadline, and so no later than the grace end.
proof fn timeouts_are_in_time<Reason: Owned + Copy>(before: Tree<Reason>, after: Tree<Reason>) {
  require before.dates_cancellations_in_time() and after.now >= before.now
  require after.registry.has_scopes_of(before.registry)
  require after.registry.keeps_limits_of(before.registry)
  require after.registry.keeps_reports_of(before.registry)
  require every id, scope in before.registry.scopes {
    if scope.state is :running and not after.registry.is_running(id) {
      scope.deadline <= after.now and before.is_timeout_reported(id, after.registry)
    }
  }

  claim after.dates_cancellations_in_time()

  prove every id, scope in after.registry.scopes {
    if scope.cancellation() is some(why) { why.at <= scope.grace_end and why.at <= after.now }
  } by {
    grace_follows_deadline(before, id)
  }
}
