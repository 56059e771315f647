test "the children of a removed scope move up, and no link is left once all are removed" {
  top = ScopeId { number: 1 }
  middle = ScopeId { number: 2 }
  left = ScopeId { number: 3 }
  right = ScopeId { number: 4 }
  var family = Family.new()
  family.link(middle, top)
  family.link(left, middle)
  family.link(right, middle)

  start = MonotonicTime.distant_past()
  needs = Needs { grace_end: start + 1s, deadline: start + 2s }
  for child in [left, right] { family.make_orphan(child, middle, needs) }
  family.remove(middle)
  expect family.children_that_may_not_fit(top, grace_end: start, deadline: none).sorted()
    == [left, right]
  expect family.children_that_may_not_fit(top, grace_end: none, deadline: start + 1s).sorted()
    == [left, right]
  expect family.children_that_may_not_fit(top, needs.grace_end, needs.deadline).is_empty()
  expect family.orphans_needing_a_deadline(top).sorted() == [left, right]
  expect [top, middle, left, right].map(id => family.parent_of(id)) == [none, none, top, top]

  for id in each([top, left, right], [left, right, top]) { family.remove(id) }
  expect family.own_parents.is_empty() and family.own_children.is_empty()
  expect family.grace_needs.by_id.is_empty() and family.deadline_needs.by_id.is_empty()
}
