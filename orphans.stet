// The scopes that have outlived the parent that they were opened in. Each has a guardian, which is
// its nearest unfinished ancestor.
//
// As a deep job returns, its orphans pass up through every level. So they're kept in groups, and a
// whole group can change guardians without its members being visited.

import sorted { SortedMap }
import ./deadlines { ScopeId }

// An orphan is sure to fit as long as one of its guardian's limits is no earlier than `need`. Each
// `Orphans` tracks one limit, such as the grace end.
pub data Orphan { group: Int, need: MonotonicTime }

type Group { guardian: ScopeId, members: SortedMap<(MonotonicTime, ScopeId), ()> }

// A guardian has one group, which lasts until it's handed over or released.
pub type Orphans {
  pub readonly by_id: Map<ScopeId, Orphan>,
  groups: Map<Int, Group>,
  group_of: Map<ScopeId, Int>,
  next_group: Int,
}
  claim every guardian, group in @group_of { @groups.get(group)?.guardian == guardian }
  claim every number, group in @groups {
    number < @next_group and @group_of.get(group.guardian) == number and group.members.is_valid()
  }

  claim every id, orphan in @by_id {
    @groups.has(orphan.group) and @groups[orphan.group].members.has((orphan.need, id))
  }
  claim every number, group in @groups {
    every member in group.members.entries() {
      @by_id.get(member.key.1) == Orphan { group: number, need: member.key.0 }
    }
  }

pub fn Orphans.new() -> Orphans {
  claim result.by_id.is_empty()

  Orphans { by_id: Map(), groups: Map(), group_of: Map(), next_group: 0 }
}

// Returns none if the scope isn't an orphan.
pub fn Orphans.guardian_of(self, id: ScopeId) -> ScopeId? {
  orphan = try @by_id.get(id)
  @groups[orphan.group].guardian
}

// Returns none if the scope isn't an orphan.
pub spec fn Orphans.need_of(self, id: ScopeId) -> MonotonicTime? { @by_id.get(id)?.need }

pub fn Orphans.all_of(self, guardian: ScopeId) -> List<ScopeId> {
  claim every id in result { @guardian_of(id) == guardian }
  claim every id, _ in @by_id {
    if @guardian_of(id) == guardian { result.has(id) }
  }

  group = @group_of.get(guardian) else return []
  @groups[group].members.iter().map((key, _) => key.1)
}

// A guardian's orphans that need a later limit than this. No others are visited.
pub fn Orphans.needing_more_than(self, guardian: ScopeId, limit: MonotonicTime) -> List<ScopeId> {
  claim every id in result { @guardian_of(id) == guardian }
  claim every id, orphan in @by_id {
    if @guardian_of(id) == guardian and orphan.need > limit { result.has(id) }
  }

  group = @group_of.get(guardian) else return []
  last_id = ScopeId { number: Int.max_value() }
  @groups[group].members.iter().greater_than((limit, last_id)).map((key, _) => key.1)
}

// Adds an orphan, or replaces what's known of one.
pub fn Orphans.put(edit self, id: ScopeId, guardian: ScopeId, need: MonotonicTime) {
  claim @guardian_of(id) == guardian and @need_of(id) == need
  claim every other: ScopeId { other == id or @keeps(other, old self) }

  @remove(id)
  group = @group_for(guardian)
  _ = @groups[group].members.put((need, id), ())
  @by_id[id] = Orphan { group, need }
}

// Does nothing if the scope isn't an orphan.
pub fn Orphans.remove(edit self, id: ScopeId) {
  claim not @by_id.has(id)
  claim every other: ScopeId { other == id or @keeps(other, old self) }

  orphan = @by_id.swap_remove(id) else return
  _ = @groups[orphan.group].members.remove((orphan.need, id))
}

// Forgets a finished scope. Its orphans go to its parent, or are released if it has none.
internal fn Orphans.pass_up(edit self, finished: ScopeId, parent: ScopeId?) {
  proved require parent != finished
  claim not @by_id.has(finished)
  claim every id: ScopeId {
    guardian = (old self).guardian_of(id)
    id == finished or @guardian_of(id) == if guardian == finished { parent } else { guardian }
  }

  claim every id, orphan in @by_id { (old self).need_of(id) == orphan.need }

  if @groups.is_empty() { return }

  @remove(finished)
  match parent {
    some(receiver) => @hand_over(finished, receiver)
    none => _ = @release(finished)
  }
}

// Gives one guardian's orphans to another. Only the smaller of their two groups is visited, so an
// orphan is moved about log n times on average, however many guardians it has.
internal fn Orphans.hand_over(edit self, giver: ScopeId, receiver: ScopeId) {
  proved require giver != receiver
  claim every id: ScopeId {
    guardian = (old self).guardian_of(id)
    @guardian_of(id) == (if guardian == giver { some(receiver) } else { guardian })
      and @need_of(id) == (old self).need_of(id)
  }

  if not @group_of.has(giver) { return }

  moving = @release(if @count(giver) > @count(receiver) { receiver } else { giver })
  if @group_of.has(giver) { @reassign_group(giver, receiver) }

  spec before = self
  for index, (need, id) in moving {
    invariant every (time, moved) in moving[..index] {
      @guardian_of(moved) == receiver and @need_of(moved) == time
    }

    invariant every other: ScopeId {
      @keeps(other, before) or any (_, moved) in moving { moved == other }
    }

    @put(id, receiver, need)
  }
}

// Removes all of a guardian's orphans, and returns them.
pub fn Orphans.release(edit self, guardian: ScopeId) -> List<(MonotonicTime, ScopeId)> {
  claim not @group_of.has(guardian)
  claim every other: ScopeId {
    other == guardian or @group_of.get(other) == (old @group_of).get(other)
  }

  claim every id: ScopeId {
    if (old self).guardian_of(id) == guardian { not @by_id.has(id) } else { @keeps(id, old self) }
  }

  claim every (time, id) in result {
    (old self).guardian_of(id) == guardian and (old self).need_of(id) == time
  }

  claim every id, orphan in old @by_id {
    if (old self).guardian_of(id) == guardian { result.has((orphan.need, id)) }
  }

  group = @group_of.swap_remove(guardian) else return []
  members = @groups[group].members.keys()
  _ = @groups.swap_remove(group)
  prove every (time, id) in members { @by_id.get(id) == Orphan { group, need: time } }
  prove every id, orphan in @by_id {
    if orphan.group == group { members.has((orphan.need, id)) }
  }

  for index, (_, id) in members {
    invariant every (_, done) in members[..index] { not @by_id.has(done) }
    invariant every other: ScopeId {
      @by_id.get(other) == (old @by_id).get(other)
        or (not @by_id.has(other) and (old @by_id).get(other)?.group == group)
    }

    _ = @by_id.swap_remove(id)
  }

  members
}

fn Orphans.count(self, guardian: ScopeId) -> Int {
  if @group_of.get(guardian) is some(group) { @groups[group].members.size } else { 0 }
}

fn Orphans.reassign_group(edit self, giver: ScopeId, receiver: ScopeId) {
  proved require @group_of.has(giver) and not @group_of.has(receiver)
  claim identical(@by_id, old @by_id)
  claim every id: ScopeId {
    guardian = (old self).guardian_of(id)
    @guardian_of(id) == if guardian == giver { some(receiver) } else { guardian }
  }

  group = @group_of[giver]
  _ = @group_of.swap_remove(giver)
  @group_of[receiver] = group
  @groups[group].guardian = receiver
}

// Starts a group if the guardian has none.
fn Orphans.group_for(edit self, guardian: ScopeId) -> Int {
  if @group_of.get(guardian) is some(group) { return group }

  group = @next_group
  @next_group += 1
  @group_of[guardian] = group
  @groups[group] = Group { guardian, members: SortedMap.new() }
  group
}

// Whether a scope has the guardian and the need that it had, if any.
pub spec fn Orphans.keeps(self, id: ScopeId, before: Orphans) -> Bool {
  @guardian_of(id) == before.guardian_of(id) and @need_of(id) == before.need_of(id)
}
