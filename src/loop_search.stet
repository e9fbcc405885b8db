// Finds the groups that have to move when a new stake goes against their order.
//
// We search the graph of groups from both ends of the stake, and only until the searches pass each
// other in the order (Haeupler et al., "Incremental cycle detection, topological ordering, and
// strong component maintenance"). They take one link each in turn, so neither pays for a huge group
// that the other doesn't reach.
part proofs/loop_search

import ./books { Books, LinkCursor }
import ./layout { GroupId }
import ./ledger { Ledger, is_before }
import ./routes { Stake, holds, leads_to }
import ./storage/pager { Pager }

// The position of a group that a search has met, and the next of its links to follow.
data Lead { position: Int, link: LinkCursor }

type Search {
  start: GroupId,
  is_forward: Bool,
  met: Map<GroupId, Int> = Map(),  // with each one's position
  leads: Heap<Lead> = Heap(),
  followed: List<Stake> = [],  // each link, as a stake of one group in another
}

// A forward search goes on from its earliest lead, and a backward one from its latest.
fn comes_first(is_forward: Bool, a: Lead, b: Lead) -> Bool {
  if is_forward { a.position < b.position } else { a.position > b.position }
}

fn Search.meet(edit self, edit books: Books, edit pager: Pager, group: GroupId) {
  spec ledger = old books.ledger
  proved require if books.agrees { @is_sound(ledger) and @is_ahead(ledger, group) }
  claim books.has_only_read(old books)
  claim if succeeds {
    @met.has(group) and every other, _ in old @met { @met.has(other) }
  }

  claim if succeeds and books.agrees { @is_sound(ledger) }
  claim if succeeds and books.agrees {
    every other, _ in @met {
      @covers(ledger, other) or ((old @met).has(other) and not (old self).covers(ledger, other))
    }
  }

  if @met.has(group) { return }
  position = books.position(edit pager, group)
  @met[group] = position
  link = books.first_link(edit pager, group, @is_forward) else return
  push_lead(edit @leads, @is_forward, Lead { position, link })
}

fn push_lead(edit leads: Heap<Lead>, is_forward: Bool, lead: Lead) {
  claim if is_in_order(old leads, is_forward) { is_in_order(leads, is_forward) }
  claim is_permutation(leads.items(), (old leads).items() + [lead])

  leads.push(lead, (a, b) => comes_first(is_forward, a, b))
}

fn pop_lead(edit leads: Heap<Lead>, is_forward: Bool) -> Lead {
  claim if is_in_order(old leads, is_forward) { is_in_order(leads, is_forward) }
  claim is_permutation(leads.items() + [result], (old leads).items())

  leads.pop((a, b) => comes_first(is_forward, a, b)) else panic("the search has a lead")
}

fn Search.follow_one_link(edit self, edit books: Books, edit pager: Pager) {
  proved require if books.agrees { @is_valid(books.ledger) }
  claim books.has_only_read(old books)
  claim if succeeds and books.agrees { @is_valid(books.ledger) }

  lead = pop_lead(edit @leads, @is_forward)
  near = lead.link.group

  (far, next) = books.follow_link(edit pager, lead.link)
  @followed.push(
    if @is_forward {
      Stake { owner: near, company: far }
    } else {
      Stake { owner: far, company: near }
    }
  )
  prove if books.agrees {
    every group, _ in @met { group == near or @covers(books.ledger, group) }
  }

  @meet(edit books, edit pager, far)
  prove if books.agrees {
    @has_followed(near, far) and every group in lead.link.passed { @has_followed(near, group) }
  }

  if next is some(link) { push_lead(edit @leads, @is_forward, Lead { ..lead, link }) }
}

// The groups that have to move, with their positions. They go where the pivot is now.
pub data Findings { pivot: GroupId, moving: Map<GroupId, Int>, followed: List<Stake> }

// Whether a link from `source` to `target` is the only one that goes against the order.
pub spec fn goes_against(ledger: Ledger, source: GroupId, target: GroupId) -> Bool {
  is_before(ledger.positions, target, source) and every a: GroupId {
    every b: GroupId {
      if ledger.count(a, b) > 0 {
        is_before(ledger.positions, a, b) or (a == source and b == target)
      }
    }
  }
}

pub spec fn are_links(ledger: Ledger, links: [Stake]) -> Bool {
  every link in links {
    u32.of(link.owner) is some(a) and u32.of(link.company) is some(b) and ledger.count(a, b) > 0
  }
}

// Every other link between two moving groups has been followed, and one between a moving group and
// any other will still agree with the order.
pub spec fn Findings.are_complete(self, ledger: Ledger, source: GroupId, target: GroupId) -> Bool {
  @moving.has(@pivot)
    and @moving.has(source)
    and @moving.has(target)
    and (every group, position in @moving { ledger.positions.get(group) == position })
    and are_links(ledger, @followed)
    and every a: GroupId {
      every b: GroupId {
        if ledger.count(a, b) > 0 and is_before(ledger.positions, a, b) {
          if @moving.has(a) and @moving.has(b) {
            holds(@followed, a, b)
          } else if @moving.has(a) {
            is_before(ledger.positions, @pivot, b)
          } else {
            not @moving.has(b) or is_before(ledger.positions, a, @pivot)
          }
        }
      }
    }
}

pub fn search(edit books: Books, edit pager: Pager, source: GroupId, target: GroupId) -> Findings {
  spec ledger = old books.ledger
  proved require if books.agrees { goes_against(ledger, source, target) }
  claim books.has_only_read(old books)
  claim if succeeds and books.agrees { result.are_complete(ledger, source, target) }

  var down = Search { start: target, is_forward: true }
  var up = Search { start: source, is_forward: false }
  down.meet(edit books, edit pager, target)
  up.meet(edit books, edit pager, source)
  while down.leads.peek() is some(a) and up.leads.peek() is some(b) and a.position < b.position {
    invariant books.has_only_read(old books)
    invariant if books.agrees { down.is_valid(ledger) and up.is_valid(ledger) }

    down.follow_one_link(edit books, edit pager)
    up.follow_one_link(edit books, edit pager)
  }

  (pivot, pivot_position) = match down.leads.peek() {
    some(lead) if lead.position < up.met[source] => (lead.link.group, lead.position)
    else => (source, up.met[source])
  }

  // Every link has been followed out of the groups that `down` met before the pivot, and into those
  // that `up` met after it. So every path from the target to the source has been followed in full.
  proof if books.agrees {
    finishes_short_of_leads(down, ledger, pivot_position)
    finishes_short_of_leads(up, ledger, pivot_position)
  }

  spec sides = (down, up)
  findings = Findings {
    pivot,
    moving: on_wrong_side(down.met, up.met, pivot_position),
    followed: down.followed + up.followed,
  }

  proof if books.agrees {
    findings_are_complete(findings, sides.0, sides.1, ledger, pivot_position)
  }

  findings
}

fn on_wrong_side(
  below: Map<GroupId, Int>,
  above: Map<GroupId, Int>,
  pivot_position: Int,
) -> Map<GroupId, Int> {
  claim are_on_wrong_side(result, below, above, pivot_position)

  var moving = copy below
  moving.retain((_, position) => position <= pivot_position)
  for group, position in above {
    invariant every other, at in below { at > pivot_position or moving.has(other) }

    invariant every other, at in moving {
      (below.get(other) == at and at <= pivot_position)
        or (above.get(other) == at and at >= pivot_position)
    }

    if position >= pivot_position { moving[group] = position }
  }

  moving
}
