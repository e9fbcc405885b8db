part of thresholds

proof fn groups_only_divide(ledger: Ledger, least: Percent, a: Int, b: Int) {
  require ledger.is_ordered(ledger.stakes)
  claim if ledger.are_together_at(least, a, b) { ledger.group(a) == ledger.group(b) }

  large = ledger.stakes_of_at_least(least)
  if ledger.are_together_at(least, a, b) {
    no_route_leads_back(ledger, large, a, b)
    no_route_leads_back(ledger, large, b, a)  // So neither group is before the other.
  }
}

// Whether the company is in this group, at this rank or a later one, or else in a later group.
spec fn is_no_earlier(
  ledger: Ledger,
  group: GroupId,
  members: [CompanyId],
  ranks: [Size],
  rank: Int,
  company: Int,
) -> Bool {
  is_before(ledger.positions, group, ledger.group(company))
    or any at, member in members { member == company and rank <= (ranks.get(at) else 0) }
}

// A route from a member never goes back to an earlier piece, or to an earlier group.
proof fn pieces_rise(
  ledger: Ledger,
  large: [Stake],
  group: GroupId,
  members: [CompanyId],
  ranks: [Size],
  from: Int,
  to: Int,
) {
  require ledger.is_whole(), ledger.is_ordered(large), ledger.are_members(members, group)
  require every stake in large { ledger.homes.has(stake.company) }
  require are_circles(large, members, ranks)
  require 0 <= from < members.size, reaches(large, members[from], to)
  claim is_no_earlier(ledger, group, members, ranks, ranks[from], to)

  routes.carries_along(large, members[from], to, company => {
    is_no_earlier(ledger, group, members, ranks, ranks[from], company)
  })
}

proof fn piece_is_group(
  ledger: Ledger,
  least: Percent,
  group: GroupId,
  members: [CompanyId],
  ranks: [Size],
  at: Int,
  other: Int,
) {
  spec large = ledger.stakes_of_at_least(least)

  require ledger.is_whole(), ledger.is_ordered(ledger.stakes), ledger.are_members(members, group)
  require are_circles(large, members, ranks), 0 <= at < members.size

  claim ledger.are_together_at(least, members[at], other)
    == has_rank(members, ranks, other, ranks[at])

  if ledger.are_together_at(least, members[at], other) {
    pieces_rise(ledger, large, group, members, ranks, at, other)
    groups_only_divide(ledger, least, members[at], other)
    prove every number, member in members {
      if member == other { ranks[number] <= ranks[at] }
    } by {
      pieces_rise(ledger, large, group, members, ranks, number, members[at])
    }
  }
}

proof fn pieces_are_groups(
  ledger: Ledger,
  least: Percent,
  group: GroupId,
  members: [CompanyId],
  ranks: [Size],
  found: [List<CompanyId>],
) {
  require ledger.is_whole(), ledger.is_ordered(ledger.stakes), ledger.are_members(members, group)
  require are_circles(ledger.stakes_of_at_least(least), members, ranks)
  require are_gathered(found, members, ranks)
  claim every listed in found {
    every member in listed { is_group_of(ledger, least, member, listed) }
  }

  prove every at, member in members {
    every other: CompanyId {
      ledger.are_together_at(least, member, other) == has_rank(members, ranks, other, ranks[at])
    }
  } by {
    piece_is_group(ledger, least, group, members, ranks, at, other)
  }
}
