// Divides a group, if the sale of a stake inside it has broken its circle.
//
// A path between two members never leaves their group, so no search here goes outside it.
import ./books { Books, StakeCursor, first_stake }
import ./layout { CompanyId, GroupId, stakes }
import ./moves { move_company }
import ./pieces { Holdings, Pieces }
import ./storage/pager { Pager }

// A breadth-first search that follows one stake at a time.
type Search {
  group: GroupId,
  is_forward: Bool,
  met: Set<CompanyId> = Set(),
  leads: Deque<StakeCursor> = Deque(),  // the next stake of each company that has more to follow
}

fn Search.meet(edit self, edit books: Books, edit pager: Pager, company: CompanyId) {
  if @met.has(company) or books.group_of(edit pager, company) != @group { return }
  @met.add(company)
  if first_stake(edit pager, company, @is_forward) is some(stake) { @leads.push_back(stake) }
}

// Returns the company that the stake leads to, or none if the search is over.
fn Search.follow_one_stake(edit self, edit books: Books, edit pager: Pager) -> CompanyId? {
  (found, next) = books.follow_stake(edit pager, try @leads.pop_front())
  if next is some(stake) { @leads.push_front(stake) }
  @meet(edit books, edit pager, found)
  found
}

// Searches from both ends, which in a large group usually meet after seeing little of it.
fn has_path(
  edit books: Books,
  edit pager: Pager,
  group: GroupId,
  from: CompanyId,
  to: CompanyId,
) -> Bool {
  if from == to { return true }
  var down = Search { group, is_forward: true }
  var up = Search { group, is_forward: false }
  down.meet(edit books, edit pager, from)
  up.meet(edit books, edit pager, to)
  loop {
    if up.met.has(down.follow_one_stake(edit books, edit pager) else return false) { return true }
    if down.met.has(up.follow_one_stake(edit books, edit pager) else return false) { return true }
  }
}

// Reads the stakes among a group's members, who are numbered by their places in this list.
fn read_holdings(edit books: Books, edit pager: Pager, members: [CompanyId]) -> Holdings {
  var numbers = Map<CompanyId, u32>(), holdings = Holdings.new()
  for number, member in members { numbers[member] = u32(number) }
  for member in members {
    for held in books.neighbors(edit pager, member, is_forward: true) {
      if numbers.get(held) is some(number) { holdings.add(number) }
    }

    holdings.end_company()
  }

  holdings
}

// Restores the groups after `owner` has sold its stake in another member of its group. Returns the
// number of groups that it was divided into, or none if it's still a circle.
pub fn reexamine(
  edit books: Books,
  edit pager: Pager,
  owner: CompanyId,
  company: CompanyId,
) -> Size? {
  group = books.group_of(edit pager, owner)

  // Any path that used the stake can take this one in its place.
  if has_path(edit books, edit pager, group, owner, company) { return none }

  members = books.members_of(edit pager, group)
  pieces = read_holdings(edit books, edit pager, members).pieces()
  split(edit books, edit pager, group, members, pieces)
  pieces.sizes.size
}

// The largest piece stays as it is, and only the others' members move.
fn split(
  edit books: Books,
  edit pager: Pager,
  group: GroupId,
  members: [CompanyId],
  pieces: Pieces,
) {
  largest = pieces.sizes.find_max_by(size => size) else panic("a group has members")
  var successors = List<GroupId>()
  for rank in 0..pieces.sizes.size {
    successors.push(if rank == largest { group } else { books.add_group(edit pager) })
  }

  for number, member in members {
    successor = successors[pieces.ranks[number]]
    if successor != group { move_company(edit books, edit pager, member, successor) }
  }

  books.reorder(edit pager, group, [group], successors)
}
