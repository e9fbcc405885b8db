// Divides a group, if the sale of a stake inside it has broken its circle.
//
// A path between two members never leaves their group, so no search here goes outside it.
import graph
import ./books { Books, StakeCursor, first_stake }
import ./layout { CompanyId, GroupId, stakes }
import ./moves { move_company }
import ./storage/pager { Pager }

// A breadth-first search that follows one stake at a time.
type Search {
  group: GroupId,
  is_forward: Bool,
  met: Set<CompanyId> = Set(),
  leads: Deque<StakeCursor> = Deque(),  // the next stake of each company that has more to follow
}

fn Search.meet(edit self, edit books: Books, edit pager: Pager, company: CompanyId) {
  if @met.has(company) or books.group_of(edit pager, company) != @group { return }
  @met.add(company)
  if first_stake(edit pager, company, @is_forward) is some(stake) { @leads.push_back(stake) }
}

// Returns the company that the stake leads to, or none if the search is over.
fn Search.follow_one_stake(edit self, edit books: Books, edit pager: Pager) -> CompanyId? {
  (found, next) = books.follow_stake(edit pager, try @leads.pop_front())
  if next is some(stake) { @leads.push_front(stake) }
  @meet(edit books, edit pager, found)
  found
}

// Searches from both ends, which in a large group usually meet after seeing little of it.
fn has_path(
  edit books: Books,
  edit pager: Pager,
  group: GroupId,
  from: CompanyId,
  to: CompanyId,
) -> Bool {
  if from == to { return true }
  var down = Search { group, is_forward: true }
  var up = Search { group, is_forward: false }
  down.meet(edit books, edit pager, from)
  up.meet(edit books, edit pager, to)
  loop {
    if up.met.has(down.follow_one_stake(edit books, edit pager) else return false) { return true }
    if down.met.has(up.follow_one_stake(edit books, edit pager) else return false) { return true }
  }
}

// Sorts a group's members into the groups that they now form, each before those that it holds
// stakes in.
fn pieces_of(edit books: Books, edit pager: Pager, group: GroupId) -> List<List<CompanyId>> {
  members = books.members_of(edit pager, group)
  var nodes = Map<CompanyId, Int>(), inside = graph.Graph.new()
  for node, member in members { nodes[member] = node }
  for member in members {
    for held in books.neighbors(edit pager, member, is_forward: true) {
      if nodes.get(held) is some(node) { inside.add(node) }
    }

    inside.end_node()
  }

  found = inside.strongly_connected_components()
  List.filled_by(found.count, at => found.members(found.count - 1 - at).map(node => members[node]))
}

// Restores the groups after `owner` has sold its stake in another member of its group. Returns the
// number of groups that it was divided into, or none if it's still a circle.
pub fn reexamine(
  edit books: Books,
  edit pager: Pager,
  owner: CompanyId,
  company: CompanyId,
) -> Size? {
  group = books.group_of(edit pager, owner)

  // Any path that used the stake can take this one in its place.
  if has_path(edit books, edit pager, group, owner, company) { return none }

  // The largest piece stays as it is, and only the others' members move.
  pieces = pieces_of(edit books, edit pager, group)
  largest = pieces.find_max_by(piece => piece.size) else panic("a group has members")
  var successors = List<GroupId>()
  for at, piece in pieces {
    successors.push(if at == largest { group } else { split_off(edit books, edit pager, piece) })
  }

  books.reorder(edit pager, group, [group], successors)
  pieces.size
}

fn split_off(edit books: Books, edit pager: Pager, piece: [CompanyId]) -> GroupId {
  group = books.add_group(edit pager)
  for company in piece { move_company(edit books, edit pager, company, group) }
  group
}
