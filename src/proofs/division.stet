part of division

// All that it has met is in its group, and joined to its start.
spec fn Search.is_valid(self, ledger: Ledger) -> Bool {
  (every company in @met {
    ledger.group(company) == @group and is_joined(ledger.stakes, @start, company, @is_forward)
  }) and every lead in @leads.items() { lead.is_forward == @is_forward and @met.has(lead.company) }
}

proof fn searches_meet(stakes: [Stake], from: Int, to: Int) {
  claim every middle: CompanyId {
    if reaches(stakes, from, middle) and reaches(stakes, middle, to) { reaches(stakes, from, to) }
  } by {
    reach_is_transitive(stakes, from, middle, to)
  }
}

// The first `count` members are in the groups for their ranks, and nobody else has moved.
spec fn are_rehomed(
  was: Ledger,
  now: Ledger,
  members: [CompanyId],
  ranks: [Size],
  successors: [GroupId],
  count: Int,
) -> Bool {
  ranks.size == members.size
    and (every at, member in members {
      if at < count {
        ranks[at] < successors.size and now.homes.get(member) == successors[ranks[at]]
      } else {
        now.homes.get(member) == was.homes.get(member)
      }
    })
    and every company: Int {
      now.homes.get(company) == was.homes.get(company)
        or any member in members { member == company }
    }
}

// Each is a different group, and is new unless it's the one that's being divided.
spec fn are_successors(was: Ledger, now: Ledger, group: GroupId, successors: [GroupId]) -> Bool {
  are_distinct(successors)
    and (every other in was.groups.keys() { now.groups.has(other) })
    and every successor in successors {
      now.groups.has(successor) and (successor == group or not was.groups.has(successor))
    }
}

proof fn split_is_right(
  was: Ledger,
  now: Ledger,
  group: GroupId,
  members: [CompanyId],
  ranks: [Size],
  successors: [GroupId],
) {
  require was.is_whole(),
    was.is_ordered(was.stakes),
    was.are_joined_except(group),
    was.are_members(members, group)
  require are_circles(was.stakes, members, ranks),
    identical(now.stakes, was.stakes),
    identical(now.ids, was.ids)
  require are_successors(was, now, group, successors)
  require are_rehomed(was, now, members, ranks, successors, members.size)
  require is_reordered(was.positions, now.positions, group, [group], successors)
  claim now.is_whole()
  claim now.is_ordered(now.stakes)
  claim now.are_joined()
}
