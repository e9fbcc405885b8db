// Fuses the groups on any loop that a new stake closes.
//
// The groups are kept in an order with every owner before the groups that it holds stakes in. A
// stake that agrees with the order can't close a loop. For one that doesn't, we search the graph of
// groups from both of its ends, and only until the searches pass each other in the order (Haeupler
// et al., "Incremental cycle detection, topological ordering, and strong component maintenance").
// They take one link each in turn, so neither pays for a huge group that the other doesn't reach.
import graph
import ./edges { Direction }
import ./groups
import ./layout { GroupId, links }
import ./order
import ./storage/pager { Pager }
import ./storage/records { Id }

// A group that a search has met, and the next of its links to follow.
data Lead { group: GroupId, position: Int, link: Id }

type Search {
  is_forward: Bool,
  met: Map<GroupId, Int> = Map(),  // with each one's position
  leads: Heap<Lead> = Heap(),
  followed: List<(GroupId, GroupId)> = [],  // each link's source and target
}

// A forward search goes on from its earliest lead, and a backward one from its latest.
fn comes_first(is_forward: Bool, a: Lead, b: Lead) -> Bool {
  if is_forward { a.position < b.position } else { a.position > b.position }
}

fn Search.direction(self) -> Direction {
  if @is_forward { links.forward } else { links.backward }
}

fn Search.meet(edit self, edit pager: Pager, group: GroupId) {
  if @met.has(group) { return }
  position = order.position(edit pager, group)
  @met[group] = position
  link = @direction().chain.first.link(edit pager, group) else return
  @add_lead(Lead { group, position, link })
}

fn Search.add_lead(edit self, lead: Lead) {
  is_forward = @is_forward
  @leads.push(lead, (a, b) => comes_first(is_forward, a, b))
}

fn Search.follow_one_link(edit self, edit pager: Pager) {
  is_forward = @is_forward
  lead = @leads.pop((a, b) => comes_first(is_forward, a, b)) else panic("the search has a lead")
  if @direction().chain.next.link(edit pager, lead.link) is some(link) {
    @add_lead(Lead { ..lead, link })
  }

  found = @direction().far_end.get(edit pager, lead.link)
  @followed.push(if is_forward { (lead.group, found) } else { (found, lead.group) })
  @meet(edit pager, found)
}

// The groups that have to move, in their new order, which is these three lists one after another.
// They go where the pivot is now, and it's one of them.
data Plan {
  pivot: GroupId,
  above: List<GroupId>,    // those that only lead to the stake's owner
  on_loop: List<GroupId>,  // those that the stake leads to, and that lead back to its owner
  below: List<GroupId>,    // those that the stake only leads to
}

fn plan(edit pager: Pager, source: GroupId, target: GroupId) -> Plan {
  var down = Search { is_forward: true }, up = Search { is_forward: false }
  down.meet(edit pager, target)
  up.meet(edit pager, source)
  while down.leads.peek() is some(a) and up.leads.peek() is some(b) and a.position < b.position {
    down.follow_one_link(edit pager)
    up.follow_one_link(edit pager)
  }

  // Every link has been followed out of the groups that `down` met before the pivot, and into those
  // that `up` met after it. So every path from the target to the source has been followed in full.
  (pivot, pivot_position) = match down.leads.peek() {
    some(lead) if lead.position < up.met[source] => (lead.group, lead.position)
    else => (source, up.met[source])
  }

  var moving = down.met
  moving.retain((_, position) => position <= pivot_position)
  for group, position in up.met {
    if position >= pivot_position { moving[group] = position }
  }

  followed = down.followed + up.followed
  is_below = reached(target, followed)
  is_above = reached(source, followed.map(((from, to)) => (to, from)))
  in_order = moving.keys().sorted_by(group => moving[group])
  Plan {
    pivot,
    above: in_order.filter(group => not is_below.has(group)),
    on_loop: in_order.filter(group => is_below.has(group) and is_above.has(group)),
    below: in_order.filter(group => not is_above.has(group)),
  }
}

fn reached(start: GroupId, steps: [(GroupId, GroupId)]) -> Set<GroupId> {
  var targets = Map<GroupId, List<GroupId>>()
  for (from, to) in steps { targets.get_or_insert(from, []).push(to) }
  graph.reachable([start], group => copy (targets.get(group) else []))
}

// Restores the groups and their order after a stake has been counted from `source` to `target`.
// Returns the number of groups that were fused into one, or none if it closed no loop.
pub fn absorb_stake(edit pager: Pager, source: GroupId, target: GroupId) -> Size? {
  if order.position(edit pager, source) <= order.position(edit pager, target) { return none }

  Plan { pivot, above, on_loop, below } = plan(edit pager, source, target)
  for group in above + on_loop + below {
    if group != pivot { order.remove(edit pager, group) }
  }

  anchor = order.previous(edit pager, pivot)
  order.remove(edit pager, pivot)
  if on_loop.is_empty() {
    order.insert_all(edit pager, anchor, above + below)
    return none
  }

  fused = fuse(edit pager, on_loop)
  order.insert_all(edit pager, anchor, above + [fused] + below)
  on_loop.size
}

// Moves the members of the smaller groups into the largest, and returns that.
fn fuse(edit pager: Pager, parts: [GroupId]) -> GroupId {
  sizes = parts.map(group => groups.size_of(edit pager, group))
  largest = parts[sizes.find_max_by(size => size) else panic("a loop has groups on it")]
  for group in parts {
    if group == largest { continue }
    for company in groups.members_of(edit pager, group) {
      groups.move_company(edit pager, company, largest)
    }

    groups.remove_group(edit pager, group)
  }

  largest
}
