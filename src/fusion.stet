// Fuses the groups on any loop that a new stake closes.
//
// The groups are kept in an order with every owner before the groups that it holds stakes in. A
// stake that agrees with the order can't close a loop. For one that doesn't, we search the graph of
// groups from both of its ends, and only until the searches pass each other in the order (Haeupler
// et al., "Incremental cycle detection, topological ordering, and strong component maintenance").
// They take one link each in turn, so neither pays for a huge group that the other doesn't reach.
import graph
import ./books { Books, LinkCursor }
import ./groups
import ./layout { GroupId, links }
import ./moves { move_company }
import ./storage/pager { Pager }

// The position of a group that a search has met, and the next of its links to follow.
data Lead { position: Int, link: LinkCursor }

type Search {
  is_forward: Bool,
  met: Map<GroupId, Int> = Map(),  // with each one's position
  leads: Heap<Lead> = Heap(),
  followed: List<(GroupId, GroupId)> = [],  // each link's source and target
}

// A forward search goes on from its earliest lead, and a backward one from its latest.
fn comes_first(is_forward: Bool, a: Lead, b: Lead) -> Bool {
  if is_forward { a.position < b.position } else { a.position > b.position }
}

fn Search.meet(edit self, edit books: Books, edit pager: Pager, group: GroupId) {
  if @met.has(group) { return }
  position = books.position(edit pager, group)
  @met[group] = position
  link = books.first_link(edit pager, group, @is_forward) else return
  @add_lead(Lead { position, link })
}

fn Search.add_lead(edit self, lead: Lead) {
  is_forward = @is_forward
  @leads.push(lead, (a, b) => comes_first(is_forward, a, b))
}

fn Search.follow_one_link(edit self, edit books: Books, edit pager: Pager) {
  is_forward = @is_forward
  lead = @leads.pop((a, b) => comes_first(is_forward, a, b)) else panic("the search has a lead")
  (found, next) = books.follow_link(edit pager, lead.link)
  if next is some(link) { @add_lead(Lead { ..lead, link }) }
  @followed.push(if is_forward { (lead.link.group, found) } else { (found, lead.link.group) })
  @meet(edit books, edit pager, found)
}

// The groups that have to move, in their new order, which is these three lists one after another.
// They go where the pivot is now, and it's one of them.
data Plan {
  pivot: GroupId,
  above: List<GroupId>,    // those that only lead to the stake's owner
  on_loop: List<GroupId>,  // those that the stake leads to, and that lead back to its owner
  below: List<GroupId>,    // those that the stake only leads to
}

fn plan(edit books: Books, edit pager: Pager, source: GroupId, target: GroupId) -> Plan {
  var down = Search { is_forward: true }, up = Search { is_forward: false }
  down.meet(edit books, edit pager, target)
  up.meet(edit books, edit pager, source)
  while down.leads.peek() is some(a) and up.leads.peek() is some(b) and a.position < b.position {
    down.follow_one_link(edit books, edit pager)
    up.follow_one_link(edit books, edit pager)
  }

  // Every link has been followed out of the groups that `down` met before the pivot, and into those
  // that `up` met after it. So every path from the target to the source has been followed in full.
  (pivot, pivot_position) = match down.leads.peek() {
    some(lead) if lead.position < up.met[source] => (lead.link.group, lead.position)
    else => (source, up.met[source])
  }

  var moving = down.met
  moving.retain((_, position) => position <= pivot_position)
  for group, position in up.met {
    if position >= pivot_position { moving[group] = position }
  }

  followed = down.followed + up.followed
  is_below = reached(target, followed)
  is_above = reached(source, followed.map(((from, to)) => (to, from)))
  in_order = moving.keys().sorted_by(group => moving[group])
  Plan {
    pivot,
    above: in_order.filter(group => not is_below.has(group)),
    on_loop: in_order.filter(group => is_below.has(group) and is_above.has(group)),
    below: in_order.filter(group => not is_above.has(group)),
  }
}

fn reached(start: GroupId, steps: [(GroupId, GroupId)]) -> Set<GroupId> {
  var targets = Map<GroupId, List<GroupId>>()
  for (from, to) in steps { targets.get_or_insert(from, []).push(to) }
  graph.reachable([start], group => copy (targets.get(group) else []))
}

// Restores the groups and their order after a stake has been counted from `source` to `target`.
// Returns the number of groups that were fused into one, or none if it closed no loop.
pub fn absorb_stake(
  edit books: Books,
  edit pager: Pager,
  source: GroupId,
  target: GroupId,
) -> Size? {
  if books.position(edit pager, source) <= books.position(edit pager, target) { return none }

  Plan { pivot, above, on_loop, below } = plan(edit books, edit pager, source, target)
  moving = above + on_loop + below
  sizes = on_loop.map(group => groups.size_of(edit pager, group))
  at = sizes.find_max_by(size => size) else {
    books.reorder(edit pager, pivot, moving, moving)
    return none
  }

  books.reorder(edit pager, pivot, moving, above + [on_loop[at]] + below)
  fuse(edit books, edit pager, on_loop, on_loop[at])
  on_loop.size
}

// Moves the members of the smaller groups into the largest.
fn fuse(edit books: Books, edit pager: Pager, parts: [GroupId], largest: GroupId) {
  for group in parts {
    if group == largest { continue }
    for company in books.members_of(edit pager, group) {
      move_company(edit books, edit pager, company, largest)
    }

    books.remove_group(edit pager, group)
  }
}
