// Divides a group, if the sale of a stake inside it has broken its circle.
//
// A path between two members never leaves their group, so no search here goes outside it.
part proofs/division

import ./books { Books, StakeCursor, first_stake }
import ./layout { CompanyId, GroupId }
import ./ledger { Ledger, are_distinct, is_reordered }
import ./moves { move_company }
import ./pieces { Pieces }
import ./routes { Stake, is_joined, joins_through, reach_is_transitive, reaches }
import ./storage/pager { Pager }
import ./subgroups { are_circles, gather }
import ./weights

// A breadth-first search that follows one stake at a time.
type Search {
  group: GroupId,
  start: CompanyId,
  is_forward: Bool,
  met: Set<CompanyId> = Set(),
  leads: Deque<StakeCursor> = Deque(),  // the next stake of each company that has more to follow
}

fn Search.meet(edit self, edit books: Books, edit pager: Pager, company: CompanyId) {
  proved require if books.agrees {
    @is_valid(books.ledger) and is_joined(books.ledger.stakes, @start, company, @is_forward)
  }

  claim books.has_only_read(old books)
  claim if succeeds and books.agrees { @is_valid(books.ledger) }

  if @met.has(company) or books.group_of(edit pager, company) != @group { return }
  @met.add(company)
  if first_stake(edit pager, company, @is_forward) is some(stake) { @leads.push_back(stake) }
}

// Returns the company that the stake leads to, or none if the search is over.
fn Search.follow_one_stake(edit self, edit books: Books, edit pager: Pager) -> CompanyId? {
  proved require if books.agrees { @is_valid(books.ledger) }
  claim books.has_only_read(old books)
  claim if succeeds and books.agrees { @is_valid(books.ledger) }
  claim if succeeds and books.agrees and result is some(found) {
    is_joined(books.ledger.stakes, @start, found, @is_forward)
  }

  lead = try @leads.pop_front()
  (found, next) = books.follow_stake(edit pager, lead)
  proof if books.agrees {
    joins_through(books.ledger.stakes, @start, lead.company, found, @is_forward)
  }

  if next is some(stake) { @leads.push_front(stake) }
  @meet(edit books, edit pager, found)
  found
}

// Searches from both ends, which in a large group usually meet after seeing little of it.
fn has_path(
  edit books: Books,
  edit pager: Pager,
  group: GroupId,
  from: CompanyId,
  to: CompanyId,
) -> Bool {
  claim books.has_only_read(old books)
  claim if succeeds and books.agrees and result { reaches(books.ledger.stakes, from, to) }

  proof routes.reaches_itself(books.ledger.stakes, from)
  proof routes.reaches_itself(books.ledger.stakes, to)
  proof searches_meet(books.ledger.stakes, from, to)
  if from == to { return true }
  var down = Search { group, start: from, is_forward: true }
  var up = Search { group, start: to, is_forward: false }
  down.meet(edit books, edit pager, from)
  up.meet(edit books, edit pager, to)
  loop {
    invariant books.has_only_read(old books)
    invariant if books.agrees { down.is_valid(books.ledger) and up.is_valid(books.ledger) }

    if up.met.has(down.follow_one_stake(edit books, edit pager) else return false) { return true }
    if down.met.has(up.follow_one_stake(edit books, edit pager) else return false) { return true }
  }
}

// All is right but the owner's group, and so is that if the owner still reaches the company.
pub spec fn may_need_division(ledger: Ledger, owner: CompanyId, company: CompanyId) -> Bool {
  ledger.homes.has(owner)
    and ledger.is_right_except(ledger.group(owner))
    and (ledger.are_joined() or not reaches(ledger.stakes, owner, company))
}

// Restores the groups after `owner` has sold its stake in another member of its group. Returns the
// number of groups that it was divided into, or none if it's still a circle.
pub fn reexamine(
  edit books: Books,
  edit pager: Pager,
  owner: CompanyId,
  company: CompanyId,
) -> Size? {
  spec was = old books.ledger
  proved require if books.agrees { may_need_division(was, owner, company) }
  claim if books.agrees { old books.agrees }
  claim if succeeds and books.agrees {
    books.ledger.is_right() and books.ledger.has_only_divided(was, was.group(owner))
  }

  // It follows no stakes but those of the companies in that group.
  claim before Books.follow_stake(now, _, lead) {
    if now.agrees {
      old books.agrees and was.group(lead.company) == was.group(owner)
    }
  }

  claim before Books.neighbors(now, _, member, _, _) {
    if now.agrees { old books.agrees and was.group(member) == was.group(owner) }
  }

  group = books.group_of(edit pager, owner)

  // Any path that used the stake can take this one in its place.
  if has_path(edit books, edit pager, group, owner, company) { return none }

  members = books.members_of(edit pager, group)
  pieces = subgroups.sort_into_pieces(edit books, edit pager, members, least: none)
  split(edit books, edit pager, group, members, pieces)
  pieces.count
}

fn split(
  edit books: Books,
  edit pager: Pager,
  group: GroupId,
  members: [CompanyId],
  pieces: Pieces,
) {
  spec was = old books.ledger
  proved require if books.agrees {
    was.is_right_except(group)
      and was.positions.has(group)
      and was.are_members(members, group)
      and are_circles(was.stakes, members, pieces.ranks)
  }

  claim if books.agrees { old books.agrees }
  claim if succeeds and books.agrees {
    books.ledger.is_right() and books.ledger.has_only_divided(was, group)
  }

  successors = add_successors(edit books, edit pager, group, gather(members, pieces))
  spec start = books
  for number, member in members {
    invariant books.has_only_moved(start)
    invariant if books.agrees {
      books.ledger.has_right_counts()
        and are_rehomed(was, books.ledger, members, pieces.ranks, successors, number)
    }

    successor = successors[pieces.ranks[number]]
    if successor != group { move_company(edit books, edit pager, member, successor) }
  }

  books.reorder(edit pager, group, [group], successors)
  proof if books.agrees {
    split_is_right(was, books.ledger, group, members, pieces.ranks, successors)
  }
}

// Returns a group for each piece. The heaviest keeps the old one, so that its members needn't move.
fn add_successors(
  edit books: Books,
  edit pager: Pager,
  group: GroupId,
  pieces: [List<CompanyId>],
) -> List<GroupId> {
  spec was = old books.ledger
  proved require if books.agrees { was.groups.has(group) }
  claim if books.agrees { old books.agrees }
  claim if succeeds {
    identical(books.ledger, Ledger { ..was, groups: books.ledger.groups })
  }

  claim if succeeds and books.agrees { are_successors(was, books.ledger, group, result) }

  heaviest = weights.heaviest_piece(edit pager, pieces) else panic("a group has members")
  var successors = List<GroupId>()
  for rank in 0..pieces.size {
    invariant if books.agrees and rank <= heaviest { not successors.has(group) }
    invariant if books.agrees {
      old books.agrees and are_successors(was, books.ledger, group, successors)
    }

    successors.push(if rank == heaviest { group } else { books.add_group(edit pager) })
  }

  successors
}
