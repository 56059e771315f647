fn id(number: Int) -> ScopeId { ScopeId { number } }

fn at(seconds: Int) -> MonotonicTime { MonotonicTime.distant_past() + seconds * 1s }

test "only a guardian's own orphans that need a later limit are found" {
  var orphans = Orphans.new()
  orphans.put(id(3), id(1), at(9))
  orphans.put(id(4), id(1), at(5))
  orphans.put(id(5), id(1), at(6))
  orphans.put(id(6), id(2), at(9))
  expect orphans.needing_more_than(id(1), at(5)).sorted() == [id(3), id(5)]

  orphans.remove(id(3))
  expect orphans.needing_more_than(id(1), at(5)) == [id(5)] and orphans.guardian_of(id(3)) is none
}

test "orphans are handed over whichever group is larger, and nothing is left once they're released" {
  giver = id(2)
  receiver = id(1)
  given = List.filled_by(each(0..3), i => id(10 + i))
  held = List.filled_by(each(0..3), i => id(20 + i))
  var orphans = Orphans.new()
  for orphan in given { orphans.put(orphan, giver, at(5)) }
  for orphan in held { orphans.put(orphan, receiver, at(7)) }

  orphans.hand_over(giver, receiver)
  expect (given + held).all(orphan => orphans.guardian_of(orphan) == receiver)
  expect orphans.needing_more_than(receiver, at(5)).sorted() == held
  expect orphans.needing_more_than(giver, at(0)).is_empty()

  expect orphans.release(receiver).size == given.size + held.size
  expect orphans.by_id.is_empty() and orphans.groups.is_empty() and orphans.group_of.is_empty()
}
