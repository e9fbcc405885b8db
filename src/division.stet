// Divides a group, if the sale of a stake inside it has broken its circle.
//
// A path between two members never leaves their group, so no search here goes outside it.
import graph
import ./edges { Direction }
import ./groups { group_of }
import ./layout { CompanyId, GroupId, stakes }
import ./order
import ./storage/pager { Pager }
import ./storage/records { Id }

// A breadth-first search that follows one stake at a time.
type Search {
  group: GroupId,
  direction: Direction,
  met: Set<CompanyId> = Set(),
  leads: Deque<Id> = Deque(),  // the next stake of each company that has more to follow
}

fn Search.meet(edit self, edit pager: Pager, company: CompanyId) {
  if @met.has(company) or group_of(edit pager, company) != @group { return }
  @met.add(company)
  if @direction.chain.first.link(edit pager, company) is some(stake) { @leads.push_back(stake) }
}

// Returns the company that the stake leads to, or none if the search is over.
fn Search.follow_one_stake(edit self, edit pager: Pager) -> CompanyId? {
  stake = try @leads.pop_front()
  if @direction.chain.next.link(edit pager, stake) is some(next) { @leads.push_front(next) }
  found = @direction.far_end.get(edit pager, stake)
  @meet(edit pager, found)
  found
}

// Searches from both ends, which in a large group usually meet after seeing little of it.
fn has_path(edit pager: Pager, group: GroupId, from: CompanyId, to: CompanyId) -> Bool {
  if from == to { return true }
  var down = Search { group, direction: stakes.forward }
  var up = Search { group, direction: stakes.backward }
  down.meet(edit pager, from)
  up.meet(edit pager, to)
  loop {
    if up.met.has(down.follow_one_stake(edit pager) else return false) { return true }
    if down.met.has(up.follow_one_stake(edit pager) else return false) { return true }
  }
}

// Sorts a group's members into the groups that they now form, each before those that it holds
// stakes in.
fn pieces_of(edit pager: Pager, group: GroupId) -> List<List<CompanyId>> {
  // In the order of their records, so that each page of companies is read once.
  members = groups.members_of(edit pager, group).sorted()
  var nodes = Map<CompanyId, Int>(), inside = graph.Graph.new()
  for node, member in members { nodes[member] = node }
  for member in members {
    for held in stakes.forward.neighbors(edit pager, member) {
      if nodes.get(held) is some(node) { inside.add(node) }
    }

    inside.end_node()
  }

  found = inside.strongly_connected_components()
  List.filled_by(found.count, at => found.members(found.count - 1 - at).map(node => members[node]))
}

// Restores the groups after `owner` has sold its stake in another member of its group. Returns the
// number of groups that it was divided into, or none if it's still a circle.
pub fn reexamine(edit pager: Pager, owner: CompanyId, company: CompanyId) -> Size? {
  group = group_of(edit pager, owner)

  // Any path that used the stake can take this one in its place.
  if has_path(edit pager, group, owner, company) { return none }

  // The largest piece stays as it is, and only the others' members move.
  pieces = pieces_of(edit pager, group)
  largest = pieces.find_max_by(piece => piece.size) else panic("a group has members")
  var successors = List<GroupId>()
  for at, piece in pieces {
    successors.push(if at == largest { group } else { split_off(edit pager, piece) })
  }

  anchor = order.previous(edit pager, group)
  order.remove(edit pager, group)
  order.insert_all(edit pager, anchor, successors)
  pieces.size
}

fn split_off(edit pager: Pager, piece: [CompanyId]) -> GroupId {
  group = groups.add_group(edit pager)
  for company in piece { groups.move_company(edit pager, company, group) }
  group
}
