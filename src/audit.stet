// Reads a whole store, and checks its pages, its lists and indexes, its sizes, and then its groups
// and counts.
import ./edges { Edges }
import ./groups
import ./layout {
  CompanyId, GroupId, group_members, group_order, group_table, link_count, links, stakes,
}
import ./names
import ./order
import ./percent { Points }
import ./sizes
import ./storage/damage { Damage }
import ./storage/pager { Pager }
import ./storage/records { Chain, Id }
import ./verdict { Counts }
import ./routes

// Each group's place in the order, from 0.
type Ranks = Map<GroupId, Size>

data Edge { id: Id, source: Id, target: Id }

fn insist(is_true: Bool, problem: Str) {
  if not is_true { fail Damage { problem } }
}

pub fn check(edit pager: Pager) {
  claim if succeeds {
    verdict.are_groups_right returned true and verdict.are_counts_right returned true
  }

  pager.check_every_page()
  companies = names.all_companies(edit pager)
  check_names(edit pager, companies)
  group_ranks = read_order(edit pager)
  ranks = read_members(edit pager, companies, group_ranks)

  records = read_edges(edit pager, stakes, companies)
  check_sizes(edit pager, companies, records)

  held = records.map(edge => routes.Stake { owner: edge.source - 1, company: edge.target - 1 })
  var counts = Counts()
  for link in read_edges(edit pager, links, group_ranks.keys()) {
    counts[(group_ranks[link.source], group_ranks[link.target])] =
      link_count.get(edit pager, link.id)
  }

  insist(verdict.are_groups_right(held, ranks), "the groups or their order don't match the stakes")
  insist(verdict.are_counts_right(held, ranks, counts), "the counts don't match the stakes")
}

fn check_names(edit pager: Pager, companies: [CompanyId]) {
  for company in companies {
    name = names.name_of(edit pager, company)
    is_found = names.is_name(name) and names.find_company(edit pager, name) == company
    insist(is_found, "a company can't be found by its name")
  }
}

// Reading a size tests its range.
fn check_sizes(edit pager: Pager, companies: [CompanyId], held: [Edge]) {
  var totals = List<Points>.filled(companies.size, 0)
  for stake in held {
    totals[stake.target - 1] += percent.points_in(sizes.size_of(edit pager, stake.id))
  }

  for company in companies {
    total = totals[company - 1]
    insist(total <= percent.whole, "the stakes in a company total more than 100%")
    insist(
      total == sizes.total_in(edit pager, company),
      "a company's total doesn't match its stakes",
    )
  }
}

// Each item has to point back to the one before it, which also stops a list that runs in a loop.
fn read_chain(edit pager: Pager, chain: Chain, head: Id) -> List<Id> {
  var items = List<Id>()
  while chain.after(edit pager, head, items.last()) is some(item) {
    insist(chain.previous.link(edit pager, item) == items.last(), "a linked list is broken")
    items.push(item)
  }

  items
}

fn read_order(edit pager: Pager) -> Ranks {
  in_order = read_chain(edit pager, group_order, order.head)
  is_whole =
    in_order.size == group_table.count(edit pager) and in_order.last() == order.last(edit pager)
  insist(is_whole, "a group is missing from the order")

  var ranks = Ranks(), last_position = -1
  for rank, group in in_order {
    position = order.position(edit pager, group)
    insist(position > last_position, "the groups' positions don't rise")
    (ranks[group], last_position) = (rank, position)
  }

  ranks
}

// Returns the rank of each company's group.
fn read_members(edit pager: Pager, companies: [CompanyId], group_ranks: Ranks) -> List<Size> {
  var ranks = List<Size?>.filled(companies.size, none)
  for group, rank in group_ranks {
    members = read_chain(edit pager, group_members, group)
    is_counted = not members.is_empty() and members.size == groups.size_of(edit pager, group)
    insist(is_counted, "a group has the wrong size")
    for member in members {
      is_member = member <= companies.size and groups.group_of(edit pager, member) == group
      insist(is_member, "a group lists a company that isn't its member")
      ranks[member - 1] = rank
    }
  }

  ranks.map(rank => rank else fail Damage { problem: "a company is in no group" })
}

fn read_edges(edit pager: Pager, edges: Edges, nodes: [Id]) -> List<Edge> {
  var found = List<Edge>(), incoming_count = 0
  for source in nodes {
    for id in read_chain(edit pager, edges.forward.chain, source) {
      target = edges.target(edit pager, id)
      insist(edges.find(edit pager, source, target) == id, "a stake or a link isn't in its index")
      found.push(Edge { id, source, target })
    }
  }

  ids = Set.of(found.map(edge => edge.id))
  for target in nodes {
    for id in read_chain(edit pager, edges.backward.chain, target) {
      is_listed = ids.has(id) and edges.target(edit pager, id) == target
      insist(is_listed, "a stake or a link is in the wrong list")
      incoming_count += 1
    }
  }

  count = edges.table.count(edit pager)
  insist(
    found.size == count and incoming_count == count,
    "a stake or a link is missing from a list",
  )
  found
}
