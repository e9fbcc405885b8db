// The groups that there would be if the only stakes were the large ones and the unsized ones.
//
// Leaving stakes out can only divide groups, so each ordinary group is sorted into pieces by
// itself, in memory. Nothing is written.
import ./books { Books }
import ./division { number_members }
import ./layout { CompanyId, GroupId, stakes }
import ./ledger { Holding }
import ./percent { Percent }
import ./pieces { Holdings }
import ./storage/pager { Pager }

fn may_be_at_least(holding: Holding, least: Percent) -> Bool {
  match holding {
    :nothing => false
    :unsized => true
    :sized(size) => size.points >= least.points
  }
}

// The companies to look for this owner's stakes in. A fund in a small group may hold very many
// stakes outside it, and then the members are the shorter list.
fn candidates(
  edit books: Books,
  edit pager: Pager,
  owner: CompanyId,
  members: [CompanyId],
) -> List<CompanyId> {
  if stakes.forward.chain.is_longer_than(edit pager, owner, members.size) { return members }
  books.neighbors(edit pager, owner, is_forward: true)
}

// Reads the stakes that count among a group's members, who are numbered by their places in this
// list.
fn read_holdings(
  edit books: Books,
  edit pager: Pager,
  members: [CompanyId],
  least: Percent,
) -> Holdings {
  numbers = number_members(members)
  var holdings = Holdings.new()
  for member in members {
    for company in candidates(edit books, edit pager, member, members) {
      number = numbers.get(company) else continue
      if may_be_at_least(books.holding(edit pager, member, company), least) { holdings.add(number) }
    }

    holdings.end_company()
  }

  holdings
}

// Returns the members of each group that this ordinary one falls into.
pub fn groups_in(
  edit books: Books,
  edit pager: Pager,
  group: GroupId,
  least: Percent,
) -> List<List<CompanyId>> {
  members = books.members_of(edit pager, group)
  pieces = read_holdings(edit books, edit pager, members, least).pieces()
  var found = List<List<CompanyId>>.filled(pieces.sizes.size, [])
  for number, member in members { found[pieces.ranks[number]].push(member) }
  found
}

// Returns the members of this company's group, including itself.
pub fn group_with(
  edit books: Books,
  edit pager: Pager,
  company: CompanyId,
  least: Percent,
) -> List<CompanyId> {
  group = books.group_of(edit pager, company)
  groups_in(edit books, edit pager, group, least).first_where(members => members.has(company))
    else panic("a company is a member of its group")
}

pub fn are_together(
  edit books: Books,
  edit pager: Pager,
  first: CompanyId,
  second: CompanyId,
  least: Percent,
) -> Bool {
  // Asking this first keeps it quick if either company's ordinary group is small.
  books.group_of(edit pager, first) == books.group_of(edit pager, second)
    and group_with(edit books, edit pager, first, least).has(second)
}
