part of division

// All that it has met is in its group, and joined to its start.
spec fn Search.is_valid(self, ledger: Ledger) -> Bool {
  (every company in @met {
    ledger.group(company) == @group and is_joined(ledger.stakes, @start, company, @is_forward)
  }) and every lead in @leads.items() { lead.is_forward == @is_forward and @met.has(lead.company) }
}

proof fn searches_meet(stakes: [Stake], from: Int, to: Int) {
  claim every middle: CompanyId {
    if reaches(stakes, from, middle) and reaches(stakes, middle, to) { reaches(stakes, from, to) }
  } by {
    reach_is_transitive(stakes, from, middle, to)
  }
}

pub spec fn has_only_real(inside: [Stake], stakes: [Stake], members: [CompanyId]) -> Bool {
  every stake in inside {
    stake.owner < members.size
      and stake.company < members.size
      and holds(stakes, members[stake.owner], members[stake.company])
  }
}

// Whether `inside` has all the stakes that the first `count` members hold in members.
pub spec fn has_all_real(
  inside: [Stake],
  stakes: [Stake],
  members: [CompanyId],
  count: Int,
) -> Bool {
  every a, owner in members {
    every b, company in members {
      if a < count and holds(stakes, owner, company) { holds(inside, a, b) }
    }
  }
}

proof fn reach_is_real(inside: [Stake], stakes: [Stake], members: [CompanyId], a: Int, b: Int) {
  require has_only_real(inside, stakes, members), reaches(inside, a, b)
  require 0 <= a < members.size, 0 <= b < members.size
  claim reaches(stakes, members[a], members[b])

  routes.reaches_itself(stakes, members[a])
  prove every stake in inside {
    if reaches(stakes, members[a], members[stake.owner]) {
      reaches(stakes, members[a], members[stake.company])
    }
  } by {
    joins_through(stakes, members[a], members[stake.owner], members[stake.company], true)
  }

  routes.carries_along(
    inside,
    a,
    b,
    at => 0 <= at < members.size and reaches(stakes, members[a], members[at]),
  )
}

// Each rank's members are in a circle, and hold no stake in an earlier rank.
pub spec fn are_circles(stakes: [Stake], members: [CompanyId], ranks: [Size]) -> Bool {
  ranks.size == members.size and every a, owner in members {
    every b, company in members {
      (ranks[a] != ranks[b] or reaches(stakes, owner, company))
        and (ranks[a] <= ranks[b] or not holds(stakes, owner, company))
    }
  }
}

pub proof fn pieces_are_circles(
  stakes: [Stake],
  members: [CompanyId],
  holdings: Holdings,
  pieces: Pieces,
) {
  require pieces.are_right(holdings), holdings.count == members.size
  require has_only_real(holdings.stakes, stakes, members),
    has_all_real(holdings.stakes, stakes, members, members.size)
  claim are_circles(stakes, members, pieces.ranks)

  prove every a, owner in members {
    every b, company in members {
      if pieces.ranks[a] == pieces.ranks[b] { reaches(stakes, owner, company) }
    }
  } by {
    reach_is_real(holdings.stakes, stakes, members, a, b)
  }
}

pub spec fn has_rank(members: [CompanyId], ranks: [Size], company: Int, rank: Int) -> Bool {
  any at, member in members { member == company and ranks.get(at) == rank }
}

// Each list has just the members of one rank, and each member is in its rank's list.
pub spec fn are_gathered(found: [List<CompanyId>], members: [CompanyId], ranks: [Size]) -> Bool {
  (every rank, listed in found {
    every company in listed { has_rank(members, ranks, company, rank) }
  })
    and every at, member in members {
      at < ranks.size and ranks[at] < found.size and found[ranks[at]].has(member)
    }
}

// The first `count` members are in the groups for their ranks, and nobody else has moved.
spec fn are_rehomed(
  was: Ledger,
  now: Ledger,
  members: [CompanyId],
  ranks: [Size],
  successors: [GroupId],
  count: Int,
) -> Bool {
  ranks.size == members.size
    and (every at, member in members {
      if at < count {
        ranks[at] < successors.size and now.homes.get(member) == successors[ranks[at]]
      } else {
        now.homes.get(member) == was.homes.get(member)
      }
    })
    and every company: Int {
      now.homes.get(company) == was.homes.get(company)
        or any member in members { member == company }
    }
}

// Each is a different group, and is new unless it's the one that's being divided.
spec fn are_successors(was: Ledger, now: Ledger, group: GroupId, successors: [GroupId]) -> Bool {
  are_distinct(successors)
    and (every other in was.groups.keys() { now.groups.has(other) })
    and every successor in successors {
      now.groups.has(successor) and (successor == group or not was.groups.has(successor))
    }
}

proof fn split_is_right(
  was: Ledger,
  now: Ledger,
  group: GroupId,
  members: [CompanyId],
  ranks: [Size],
  successors: [GroupId],
) {
  require was.is_whole(),
    was.is_ordered(was.stakes),
    was.are_joined_except(group),
    was.are_members(members, group)
  require are_circles(was.stakes, members, ranks),
    identical(now.stakes, was.stakes),
    identical(now.ids, was.ids)
  require are_successors(was, now, group, successors)
  require are_rehomed(was, now, members, ranks, successors, members.size)
  require is_reordered(was.positions, now.positions, group, [group], successors)
  claim now.is_whole()
  claim now.is_ordered(now.stakes)
  claim now.are_joined()
}
