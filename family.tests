test "the children of a removed scope move up, and no link is left once all are removed" {
  top = ScopeId { number: 1 }
  middle = ScopeId { number: 2 }
  left = ScopeId { number: 3 }
  right = ScopeId { number: 4 }
  var family = Family.new()
  family.link(middle, top)
  family.link(left, middle)
  family.link(right, middle)

  family.remove(middle)
  expect family.children_of(top).sorted() == [left, right]
  expect family.parents == Map.of_pairs([(left, top), (right, top)])

  for id in each([top, left, right], [left, right, top]) { family.remove(id) }
  expect family.parents.is_empty() and family.children.is_empty()
}
