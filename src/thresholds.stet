// The groups that there would be if the only stakes were the large ones and the unsized ones.
//
// Leaving stakes out can only divide groups, so each ordinary group is sorted into pieces by
// itself, in memory. Nothing is written.
part proofs/thresholds

import ./books { Books }
import ./layout { CompanyId, GroupId }
import ./ledger { Ledger, is_before, no_route_leads_back }
import ./percent { Percent }
import ./routes { Stake, reaches }
import ./storage/pager { Pager }
import ./subgroups { are_circles, are_gathered, has_rank }

// Whether the list has just the companies that this one can reach, and be reached from, through
// stakes that are that large or unsized.
spec fn is_group_of(
  ledger: Ledger,
  least: Percent,
  company: CompanyId,
  listed: [CompanyId],
) -> Bool {
  every other: CompanyId {
    listed.has(other) == ledger.are_together_at(least, company, other)
  }
}

// Returns the members of each group that this ordinary one falls into.
pub fn groups_in(
  edit books: Books,
  edit pager: Pager,
  group: GroupId,
  least: Percent,
) -> List<List<CompanyId>> {
  spec was = old books.ledger
  proved require if books.agrees { was.is_right() }
  claim books.has_only_read(old books)

  // Each list is a whole group, and no member is left out.
  claim if succeeds and books.agrees {
    every listed in result {
      every member in listed { is_group_of(was, least, member, listed) }
    }
  }

  claim if succeeds and books.agrees {
    every company: CompanyId {
      (was.homes.get(company) == group) == any listed in result { listed.has(company) }
    }
  }

  members = books.members_of(edit pager, group)
  pieces = subgroups.sort_into_pieces(edit books, edit pager, members, least)
  found = subgroups.gather(members, pieces)
  proof if books.agrees {
    pieces_are_groups(was, least, group, members, pieces.ranks, found)
  }

  found
}

// Returns the members of this company's group, including itself.
pub fn group_with(
  edit books: Books,
  edit pager: Pager,
  company: CompanyId,
  least: Percent,
) -> List<CompanyId> {
  proved require if books.agrees { books.ledger.is_right() }
  claim books.has_only_read(old books)
  claim if succeeds and books.agrees { is_group_of(books.ledger, least, company, result) }

  group = books.group_of(edit pager, company)
  groups_in(edit books, edit pager, group, least).first_where(members => members.has(company))
    else panic("a company is a member of its group")
}

pub fn are_together(
  edit books: Books,
  edit pager: Pager,
  first: CompanyId,
  second: CompanyId,
  least: Percent,
) -> Bool {
  proved require if books.agrees { books.ledger.is_right() }
  claim books.has_only_read(old books)
  claim if succeeds and books.agrees {
    result == books.ledger.are_together_at(least, first, second)
  }

  proof if books.agrees { groups_only_divide(books.ledger, least, first, second) }

  // Asking this first keeps it quick if either company's ordinary group is small.
  books.group_of(edit pager, first) == books.group_of(edit pager, second)
    and group_with(edit books, edit pager, first, least).has(second)
}
