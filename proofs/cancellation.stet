// Lemmas that join the steps of a cancellation, and say what holds once it has spread.

part of tree

// What a cancellation claims of its reports holds for two steps together, if it holds for each.
proof fn reports_add_up<Reason: Owned + Copy>(
  first: Registry<Reason>,
  second: Registry<Reason>,
  third: Registry<Reason>,
  cancellation: Cancellation<Reason>,
) {
  require second.has_scopes_of(first) and third.has_scopes_of(second)
  require second.follows(first) and third.follows(second)
  require second.only_cancelled_with(cancellation, first)
  require third.only_cancelled_with(cancellation, second)
  require second.reports_ends_since(first) and third.reports_ends_since(second)
  claim third.has_scopes_of(first) and third.follows(first)
  claim third.only_cancelled_with(cancellation, first)
  claim third.reports_ends_since(first)

  // An earlier event still stands. Saying so makes the proof much quicker.
  prove every id, _ in third.scopes {
    if not second.is_running(id) {
      second.first_reported_end(id) is some(end) and third.first_reported_end(id) == end
    }
  }
}

// If neither of two steps takes time away needlessly, then nor do both together.
proof fn cuts_add_up<Reason: Owned + Copy>(
  first: Registry<Reason>,
  second: Registry<Reason>,
  third: Registry<Reason>,
  family: Family,
) {
  require second.has_scopes_of(first) and third.has_scopes_of(second)
  require every id, scope in third.scopes {
    second.is_running(id) or identical(scope.state, second.scopes[id].state)
  }

  require cuts_no_grace_needlessly(second, family, first)
  require cuts_no_grace_needlessly(third, family, second)
  require moves_no_deadline_needlessly(second, family, first)
  require moves_no_deadline_needlessly(third, family, second)
  claim cuts_no_grace_needlessly(third, family, first)
  claim moves_no_deadline_needlessly(third, family, first)

  prove every id, scope in third.scopes {
    scope.full_grace_end() <= second.scopes[id].full_grace_end()
  }
}

// The scopes that a cancellation stopped hold it, so it's the one that they reported.
pub proof fn cancellation_is_reported<Reason: Owned + Copy>(
  before: Registry<Reason>,
  after: Registry<Reason>,
  cancellation: Cancellation<Reason>,
) {
  require after.only_cancelled_with(cancellation, before)
  claim every id, scope in after.scopes {
    if before.is_running(id) and scope.state is not :running {
      identical(scope.cancellation(), some(cancellation)) and after.has_reported(id, cancellation)
    }
  }
}

// Once the deadlines are applied, a cancellation that's dated now comes before every grace end that
// it sets.
pub proof fn cancelling_now_is_in_time<Reason: Owned + Copy>(
  before: Tree<Reason>,
  after: Tree<Reason>,
  cancellation: Cancellation<Reason>,
) {
  require before.dates_cancellations_in_time()
  require cancellation.at == before.now and after.now == before.now
  require every _, scope in before.registry.scopes {
    if scope.state is :running { scope.deadline > before.now }
  }

  require after.registry.only_cancelled_with(cancellation, before.registry)
  require after.registry.spares_time_until(before.now, before.registry)
  claim after.dates_cancellations_in_time()

  prove every id, scope in after.registry.scopes {
    if scope.cancellation() is some(why) { why.at <= scope.grace_end and why.at <= after.now }
  } by {
    grace_follows_deadline(before, id)
  }
}
