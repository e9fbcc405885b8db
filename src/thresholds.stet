// The groups that there would be if the only stakes were the large ones and the unsized ones.
//
// Leaving stakes out can only divide groups, so each ordinary group is sorted into pieces by
// itself, in memory. Nothing is written.
part proofs/thresholds

import ./books { Books }
import ./division {
  are_circles, are_gathered, gather, has_all_real, has_rank, has_only_real, number_members,
}
import ./layout { CompanyId, GroupId, stakes }
import ./ledger { Holding, Ledger, are_distinct, is_before, no_route_leads_back }
import ./percent { Percent }
import ./pieces { Holdings }
import ./routes { Stake, holds, reaches }
import ./storage/pager { Pager }

// Whether the list has just the companies that this one can reach, and be reached from, through
// stakes that are that large or unsized.
spec fn is_group_of(
  ledger: Ledger,
  least: Percent,
  company: CompanyId,
  listed: [CompanyId],
) -> Bool {
  every other: CompanyId {
    listed.has(other) == ledger.are_together_at(least, company, other)
  }
}

fn may_be_at_least(holding: Holding, least: Percent) -> Bool {
  match holding {
    :nothing => false
    :unsized => true
    :sized(size) => size.points >= least.points
  }
}

// The companies to look for this owner's stakes in. A fund in a small group may hold very many
// stakes outside it, and then the members are the shorter list.
fn candidates(
  edit books: Books,
  edit pager: Pager,
  owner: CompanyId,
  members: [CompanyId],
) -> List<CompanyId> {
  claim books.has_only_read(old books)
  claim if succeeds and books.agrees {
    every member in members {
      if holds(books.ledger.stakes, owner, member) { result.has(member) }
    }
  }

  if stakes.forward.chain.is_longer_than(edit pager, owner, members.size) { return members }
  held = books.neighbors(edit pager, owner, is_forward: true)
  proof if books.agrees { ledger.neighbors_are_held(books.ledger.stakes, owner, held) }
  held
}

// Reads the stakes that count among a group's members, who are numbered by their places in this
// list.
fn read_holdings(
  edit books: Books,
  edit pager: Pager,
  members: [CompanyId],
  least: Percent,
) -> Holdings {
  spec large = old books.ledger.stakes_of_at_least(least)
  claim books.has_only_read(old books)
  claim if succeeds { result.count == members.size }
  claim if succeeds and books.agrees and are_distinct(members) {
    has_only_real(result.stakes, large, members)
      and has_all_real(result.stakes, large, members, members.size)
  }

  proof large_stakes_are_held(books.ledger, least)
  numbers = number_members(members)
  var holdings = Holdings.new()
  for count, member in members {
    // It has just the large stakes that the members so far hold in members.
    invariant books.has_only_read(old books) and holdings.count == count
    invariant if books.agrees and are_distinct(members) {
      has_only_real(holdings.stakes, large, members)
        and has_all_real(holdings.stakes, large, members, count)
    }

    possible = candidates(edit books, edit pager, member, members)
    spec start = books
    for at, company in possible {
      invariant books.has_only_read(start) and holdings.count == count
      invariant if books.agrees and are_distinct(members) {
        has_only_real(holdings.stakes, large, members)
          and has_all_real(holdings.stakes, large, members, count)
      }

      invariant every done in 0..at {
        if books.agrees
            and holds(large, member, possible[done])
            and numbers.get(possible[done]) is some(number) {
          holds(holdings.stakes, count, number)
        }
      }

      number = numbers.get(company) else continue
      if may_be_at_least(books.holding(edit pager, member, company), least) { holdings.add(number) }
    }

    holdings.end_company()
  }

  holdings
}

// Returns the members of each group that this ordinary one falls into.
pub fn groups_in(
  edit books: Books,
  edit pager: Pager,
  group: GroupId,
  least: Percent,
) -> List<List<CompanyId>> {
  spec was = old books.ledger
  proved require if books.agrees { was.is_right() }
  claim books.has_only_read(old books)

  // Each list is a whole group, and no member is left out.
  claim if succeeds and books.agrees {
    every listed in result {
      every member in listed { is_group_of(was, least, member, listed) }
    }
  }

  claim if succeeds and books.agrees {
    every company: CompanyId {
      (was.homes.get(company) == group) == any listed in result { listed.has(company) }
    }
  }

  members = books.members_of(edit pager, group)
  holdings = read_holdings(edit books, edit pager, members, least)
  pieces = holdings.pieces()
  found = gather(members, pieces)
  proof if books.agrees {
    division.pieces_are_circles(was.stakes_of_at_least(least), members, holdings, pieces)
    pieces_are_groups(was, least, group, members, pieces.ranks, found)
  }

  found
}

// Returns the members of this company's group, including itself.
pub fn group_with(
  edit books: Books,
  edit pager: Pager,
  company: CompanyId,
  least: Percent,
) -> List<CompanyId> {
  proved require if books.agrees { books.ledger.is_right() }
  claim books.has_only_read(old books)
  claim if succeeds and books.agrees { is_group_of(books.ledger, least, company, result) }

  group = books.group_of(edit pager, company)
  groups_in(edit books, edit pager, group, least).first_where(members => members.has(company))
    else panic("a company is a member of its group")
}

pub fn are_together(
  edit books: Books,
  edit pager: Pager,
  first: CompanyId,
  second: CompanyId,
  least: Percent,
) -> Bool {
  proved require if books.agrees { books.ledger.is_right() }
  claim books.has_only_read(old books)
  claim if succeeds and books.agrees {
    result == books.ledger.are_together_at(least, first, second)
  }

  proof if books.agrees { groups_only_divide(books.ledger, least, first, second) }

  // Asking this first keeps it quick if either company's ordinary group is small.
  books.group_of(edit pager, first) == books.group_of(edit pager, second)
    and group_with(edit books, edit pager, first, least).has(second)
}
