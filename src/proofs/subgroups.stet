part of subgroups

proof fn counted_stakes_are_held(ledger: Ledger, least: Percent?) {
  claim every owner: CompanyId {
    every company: CompanyId {
      holds(counted_stakes(ledger, least), owner, company)
        == may_be_at_least(ledger.holding(Stake { owner, company }), least)
    }
  }

  claim every stake in counted_stakes(ledger, least) {
    holds(ledger.stakes, stake.owner, stake.company)
  }
}

spec fn are_numbered(members: [CompanyId], numbers: Numbers) -> Bool {
  (every member in members { numbers.has(member) })
    and every member, number in numbers { members.get(number) == member }
}

// It has only real stakes among the members. It has all those of the members that have been read,
// and those that the next one holds in the companies that have been `seen`.
spec fn has_read(
  holdings: Holdings,
  stakes: [Stake],
  members: [CompanyId],
  seen: [CompanyId],
) -> Bool {
  has_only_real(holdings.stakes, stakes, members)
    and has_all_real(holdings.stakes, stakes, members, holdings.count)
    and every number, member in members {
      if seen.has(member)
          and members.get(holdings.count) is some(owner)
          and holds(stakes, owner, member) {
        holds(holdings.stakes, holdings.count, number)
      }
    }
}

spec fn has_only_real(inside: [Stake], stakes: [Stake], members: [CompanyId]) -> Bool {
  every stake in inside {
    stake.owner < members.size
      and stake.company < members.size
      and holds(stakes, members[stake.owner], members[stake.company])
  }
}

// Whether `inside` has all the stakes that the first `count` members hold in members.
spec fn has_all_real(inside: [Stake], stakes: [Stake], members: [CompanyId], count: Int) -> Bool {
  every a, owner in members {
    every b, company in members {
      if a < count and holds(stakes, owner, company) { holds(inside, a, b) }
    }
  }
}

proof fn reach_is_real(inside: [Stake], stakes: [Stake], members: [CompanyId], a: Int, b: Int) {
  require has_only_real(inside, stakes, members), reaches(inside, a, b)
  require 0 <= a < members.size, 0 <= b < members.size
  claim reaches(stakes, members[a], members[b])

  routes.reaches_itself(stakes, members[a])
  prove every stake in inside {
    if reaches(stakes, members[a], members[stake.owner]) {
      reaches(stakes, members[a], members[stake.company])
    }
  } by {
    joins_through(stakes, members[a], members[stake.owner], members[stake.company], true)
  }

  routes.carries_along(
    inside,
    a,
    b,
    at => 0 <= at < members.size and reaches(stakes, members[a], members[at]),
  )
}

// Each rank's members are in a circle, and hold no stake in an earlier rank.
pub spec fn are_circles(stakes: [Stake], members: [CompanyId], ranks: [Size]) -> Bool {
  ranks.size == members.size and every a, owner in members {
    every b, company in members {
      (ranks[a] != ranks[b] or reaches(stakes, owner, company))
        and (ranks[a] <= ranks[b] or not holds(stakes, owner, company))
    }
  }
}

proof fn pieces_are_circles(
  stakes: [Stake],
  members: [CompanyId],
  holdings: Holdings,
  pieces: Pieces,
) {
  require pieces.are_right(holdings), holdings.count == members.size
  require has_only_real(holdings.stakes, stakes, members),
    has_all_real(holdings.stakes, stakes, members, members.size)
  claim are_circles(stakes, members, pieces.ranks)

  prove every a, owner in members {
    every b, company in members {
      if pieces.ranks[a] == pieces.ranks[b] { reaches(stakes, owner, company) }
    }
  } by {
    reach_is_real(holdings.stakes, stakes, members, a, b)
  }
}

pub spec fn has_rank(members: [CompanyId], ranks: [Size], company: Int, rank: Int) -> Bool {
  any at, member in members { member == company and ranks.get(at) == rank }
}

// Each list has just the members of one rank, and each member is in its rank's list.
pub spec fn are_gathered(found: [List<CompanyId>], members: [CompanyId], ranks: [Size]) -> Bool {
  (every rank, listed in found {
    every company in listed { has_rank(members, ranks, company, rank) }
  })
    and every at, member in members {
      at < ranks.size and ranks[at] < found.size and found[ranks[at]].has(member)
    }
}
