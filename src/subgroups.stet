// Sorts one group's members into the circles that the stakes among them make. A division counts
// every stake. A report with a threshold, `least`, counts only the large ones and the unsized ones.
part proofs/subgroups

import ./books { Books }
import ./layout { CompanyId }
import ./ledger { Holding, Ledger, are_distinct }
import ./percent { Percent }
import ./pieces { Holdings, Pieces }
import ./routes { Stake, holds, joins_through, reaches }
import ./storage/pager { Pager }

// Each member's place in the list of members.
type Numbers = Map<CompanyId, u32>

pub spec fn counted_stakes(ledger: Ledger, least: Percent?) -> [Stake] {
  if least is some(size) { ledger.stakes_of_at_least(size) } else { ledger.stakes }
}

// The result's ranks are in the order of `members`.
pub fn sort_into_pieces(
  edit books: Books,
  edit pager: Pager,
  members: [CompanyId],
  least: Percent?,
) -> Pieces {
  spec counted = counted_stakes(old books.ledger, least)
  claim books.has_only_read(old books)
  claim if succeeds and books.agrees and are_distinct(members) {
    are_circles(counted, members, result.ranks)
  }

  holdings = read_holdings(edit books, edit pager, members, least)
  pieces = holdings.pieces()
  proof if books.agrees and are_distinct(members) {
    pieces_are_circles(counted, members, holdings, pieces)
  }

  pieces
}

// Returns the members of each piece.
pub fn gather(members: [CompanyId], pieces: Pieces) -> List<List<CompanyId>> {
  claim are_gathered(result, members, pieces.ranks)

  var found = List<List<CompanyId>>.filled(pieces.count, [])
  for number, member in members { found[pieces.ranks[number]].push(member) }

  found
}

// Reads the stakes that count among the members, who are numbered by their places in this list.
fn read_holdings(
  edit books: Books,
  edit pager: Pager,
  members: [CompanyId],
  least: Percent?,
) -> Holdings {
  spec counted = counted_stakes(old books.ledger, least)
  claim books.has_only_read(old books)
  claim if succeeds { result.count == members.size }
  claim if succeeds and books.agrees and are_distinct(members) {
    has_read(result, counted, members, [])
  }

  numbers = number_members(members)
  var holdings = Holdings.new()
  for count in 0..members.size {
    invariant books.has_only_read(old books) and holdings.count == count

    // It has just the stakes that count, of those that the members so far hold in members.
    invariant if books.agrees and are_distinct(members) { has_read(holdings, counted, members, []) }

    read_owner(edit books, edit pager, edit holdings, members, numbers, least)
    holdings.end_company()
  }

  holdings
}

fn number_members(members: [CompanyId]) -> Numbers {
  claim are_numbered(members, result)

  var numbers = Numbers()
  for number, member in members { numbers[member] = u32(number) }
  numbers
}

// Looking a stake up takes about as long as listing this many.
const lookup_cost = 8

// How many of an owner's stakes are too many to list. A fund in a small group may hold very many
// outside it, and then it's quicker to look each member up. With a threshold, the members that are
// listed have to be looked up anyway, for their sizes. So then only a shorter list is sure to help.
fn too_many_to_list(member_count: Size, least: Percent?) -> Size {
  if least is none { lookup_cost * member_count } else { member_count + 1 }
}

// Adds the stakes that count, of those that the next member holds in members.
inline fn read_owner(
  edit books: Books,
  edit pager: Pager,
  edit holdings: Holdings,
  members: [CompanyId],
  numbers: Numbers,
  least: Percent?,
) {
  spec counted = counted_stakes(old books.ledger, least)
  proved require holdings.count < members.size, are_numbered(members, numbers)
  proved require if books.agrees and are_distinct(members) {
    has_read(holdings, counted, members, [])
  }

  claim books.has_only_read(old books) and holdings.count == old holdings.count
  claim if succeeds and books.agrees and are_distinct(members) {
    has_read(holdings, counted, members, members)
  }

  proof counted_stakes_are_held(books.ledger, least)
  (owner, too_many) = (members[holdings.count], too_many_to_list(members.size, least))
  listed = books.neighbors(edit pager, owner, is_forward: true, at_most: too_many)
  if listed.size == too_many {
    for number, member in members {
      invariant if books.agrees and are_distinct(members) {
        has_read(holdings, counted, members, members[..number])
      }

      if may_be_at_least(books.holding(edit pager, owner, member), least) {
        holdings.add(u32(number))
      }
    }

    return
  }

  proof if books.agrees {
    ledger.neighbors_are_held(books.ledger.stakes, owner, listed)
  }

  spec start = books
  for at, company in listed {
    invariant books.has_only_read(start) and holdings.count == old holdings.count
    invariant if books.agrees and are_distinct(members) {
      has_read(holdings, counted, members, listed[..at])
    }

    number = numbers.get(company) else continue
    if least is none or may_be_at_least(books.holding(edit pager, owner, company), least) {
      holdings.add(number)
    }
  }
}

// With no threshold, any stake that's held is large enough.
fn may_be_at_least(holding: Holding, least: Percent?) -> Bool {
  match holding {
    :nothing => false
    :unsized => true
    :sized(size) => size.points >= percent.points_in(least)
  }
}
