// Finds the groups that have to move when a new stake goes against their order.
//
// We search the graph of groups from both ends of the stake, and only until the searches pass each
// other in the order (Haeupler et al., "Incremental cycle detection, topological ordering, and
// strong component maintenance"). They take one link each in turn, so neither pays for a huge group
// that the other doesn't reach. Where the groups then go is up to us, within limits, and decides
// how often later stakes need a search.
part proofs/loop_search

import ./books { Books, LinkCursor }
import ./layout { GroupId }
import ./ledger { Ledger, is_before }
import ./routes { Stake, holds, leads_to }
import ./storage/pager { Pager }

// The position of a group that a search has met, and the next of its links to follow.
data Lead { position: Int, link: LinkCursor }

type Search {
  start: GroupId,
  is_forward: Bool,
  met: Map<GroupId, Int> = Map(),  // with each one's position
  leads: Heap<Lead> = Heap(),
  followed: List<Stake> = [],  // each link, as a stake of one group in another
}

// A forward search goes on from its earliest lead, and a backward one from its latest.
fn comes_first(is_forward: Bool, a: Lead, b: Lead) -> Bool {
  if is_forward { a.position < b.position } else { a.position > b.position }
}

fn Search.meet(edit self, edit books: Books, edit pager: Pager, group: GroupId) {
  spec ledger = old books.ledger
  proved require if books.agrees { @is_sound(ledger) and @is_ahead(ledger, group) }
  claim books.has_only_read(old books)
  claim if succeeds {
    @met.has(group) and every other, _ in old @met { @met.has(other) }
  }

  claim if succeeds and books.agrees { @is_sound(ledger) }
  claim if succeeds and books.agrees {
    every other, _ in @met {
      @covers(ledger, other) or ((old @met).has(other) and not (old self).covers(ledger, other))
    }
  }

  claim every limit: Int {
    if succeeds and books.agrees and (old self).has_come_to(limit) {
      @has_come_to(limit)
        or (not (old @met).has(group) and is_short_of(@is_forward, ledger.position(group), limit))
    }
  }

  if @met.has(group) { return }
  position = books.position(edit pager, group)
  @met[group] = position
  link = books.first_link(edit pager, group, @is_forward) else return
  push_lead(edit @leads, @is_forward, Lead { position, link })
}

fn push_lead(edit leads: Heap<Lead>, is_forward: Bool, lead: Lead) {
  claim if is_in_order(old leads, is_forward) { is_in_order(leads, is_forward) }
  claim is_permutation(leads.items(), (old leads).items() + [lead])

  leads.push(lead, (a, b) => comes_first(is_forward, a, b))
}

fn pop_lead(edit leads: Heap<Lead>, is_forward: Bool) -> Lead {
  claim if is_in_order(old leads, is_forward) { is_in_order(leads, is_forward) }
  claim is_permutation(leads.items() + [result], (old leads).items())

  leads.pop((a, b) => comes_first(is_forward, a, b)) else panic("the search has a lead")
}

fn Search.follow_one_link(edit self, edit books: Books, edit pager: Pager) {
  proved require if books.agrees { @is_valid(books.ledger) }
  claim books.has_only_read(old books)
  claim if succeeds and books.agrees { @is_valid(books.ledger) and @has_gone_on_from(old self) }

  lead = pop_lead(edit @leads, @is_forward)
  near = lead.link.group

  (far, next) = books.follow_link(edit pager, lead.link)
  @followed.push(
    if @is_forward {
      Stake { owner: near, company: far }
    } else {
      Stake { owner: far, company: near }
    }
  )
  prove if books.agrees {
    every group, _ in @met { group == near or @covers(books.ledger, group) }
  }

  @meet(edit books, edit pager, far)
  prove if books.agrees {
    @has_followed(near, far) and every group in lead.link.passed { @has_followed(near, group) }
  }

  if next is some(link) { push_lead(edit @leads, @is_forward, Lead { ..lead, link }) }
}

// A search is long once each side has followed this many links. A short one is cheap to repeat, so
// its groups move no further than they must, and stay near those that they trade with.
const long_search = 4

// Picks a pivot well beyond the stake's other end, which is at `goal`. A bank that only just passed
// one fund would have to search its owners again at the next. It goes as far as it can by moving at
// most twice the groups that have to move, so a bank that keeps gathering owners moves seldom.
fn Search.overshoot(edit self, edit books: Books, edit pager: Pager, goal: Int) -> GroupId {
  proved require if books.agrees { @is_valid(books.ledger) }
  claim books.has_only_read(old books)
  claim if succeeds and books.agrees {
    @is_valid(books.ledger) and @has_gone_on_from(old self) and books.ledger.positions.has(result)
  }

  spare = @met.count((_, position) => @distance_past(goal, position) <= 0)
  for _ in 0..spare {
    if @leads.peek() is none { break }
    @follow_one_link(edit books, edit pager)
  }

  var beyond = @met.map((group, position) => (@distance_past(goal, position), group))
  beyond.retain(((distance, _)) => distance > 0)
  beyond.sort_by_int(((distance, _)) => distance)
  beyond.get(spare)?.1 else books.end_of_order(edit pager, is_last: @is_forward)
}

fn Search.distance_past(self, goal: Int, position: Int) -> Int {
  if @is_forward { position - goal } else { goal - position }
}

// Returns the group, with its position, where those that move will go. Any will do, if neither
// search has a lead short of it.
fn choose_pivot(
  edit books: Books,
  edit pager: Pager,
  edit down: Search,
  edit up: Search,
) -> (GroupId, Int) {
  spec ledger = old books.ledger
  proved require down.is_forward, not up.is_forward
  proved require if books.agrees {
    down.is_valid(ledger) and up.is_valid(ledger) and have_passed(down, up)
  }

  claim books.has_only_read(old books)
  claim if succeeds and books.agrees {
    down.is_valid(ledger)
      and up.is_valid(ledger)
      and ledger.positions.get(result.0) == result.1
      and down.has_come_to(result.1)
      and up.has_come_to(result.1)
  }

  // After a long search, the side that has more room goes further than it must.
  (source_position, target_position) = (up.met[up.start], down.met[down.start])
  aim = if down.followed.size < long_search {
    up.start
  } else if down.leads.peek() is some(lead)
      and (lead.position <= source_position or up.leads.peek() is none) {
    up.overshoot(edit books, edit pager, target_position)
  } else {
    down.overshoot(edit books, edit pager, source_position)
  }

  prove if books.agrees { have_passed(down, up) }
  aim_position = books.position(edit pager, aim)
  proof if books.agrees {
    first_lead_is_nearest(down, ledger)
    first_lead_is_nearest(up, ledger)
  }

  match (down.leads.peek(), up.leads.peek()) {
    (some(lead), _) if lead.position < aim_position => (lead.link.group, lead.position)
    (_, some(lead)) if lead.position > aim_position => (lead.link.group, lead.position)
    else => (aim, aim_position)
  }
}

// The groups that have to move, with their positions. They go where the pivot is now.
pub data Findings { pivot: GroupId, moving: Map<GroupId, Int>, followed: List<Stake> }

// Whether a link from `source` to `target` is the only one that goes against the order.
pub spec fn goes_against(ledger: Ledger, source: GroupId, target: GroupId) -> Bool {
  is_before(ledger.positions, target, source) and every a: GroupId {
    every b: GroupId {
      if ledger.count(a, b) > 0 {
        is_before(ledger.positions, a, b) or (a == source and b == target)
      }
    }
  }
}

pub spec fn are_links(ledger: Ledger, links: [Stake]) -> Bool {
  every link in links {
    u32.of(link.owner) is some(a) and u32.of(link.company) is some(b) and ledger.count(a, b) > 0
  }
}

// Every other link between two moving groups has been followed, and one between a moving group and
// any other will still agree with the order.
pub spec fn Findings.are_complete(self, ledger: Ledger, source: GroupId, target: GroupId) -> Bool {
  @moving.has(@pivot)
    and (@moving.has(source) or is_before(ledger.positions, source, @pivot))
    and (@moving.has(target) or is_before(ledger.positions, @pivot, target))
    and (every group, position in @moving { ledger.positions.get(group) == position })
    and are_links(ledger, @followed)
    and every a: GroupId {
      every b: GroupId {
        if ledger.count(a, b) > 0 and is_before(ledger.positions, a, b) {
          if @moving.has(a) and @moving.has(b) {
            holds(@followed, a, b)
          } else if @moving.has(a) {
            is_before(ledger.positions, @pivot, b)
          } else {
            not @moving.has(b) or is_before(ledger.positions, a, @pivot)
          }
        }
      }
    }
}

pub fn search(edit books: Books, edit pager: Pager, source: GroupId, target: GroupId) -> Findings {
  spec ledger = old books.ledger
  proved require if books.agrees { goes_against(ledger, source, target) }
  claim books.has_only_read(old books)
  claim if succeeds and books.agrees { result.are_complete(ledger, source, target) }

  var down = Search { start: target, is_forward: true }
  var up = Search { start: source, is_forward: false }
  down.meet(edit books, edit pager, target)
  up.meet(edit books, edit pager, source)
  while down.leads.peek() is some(a) and up.leads.peek() is some(b) and a.position < b.position {
    invariant books.has_only_read(old books)
    invariant if books.agrees { down.is_valid(ledger) and up.is_valid(ledger) }

    down.follow_one_link(edit books, edit pager)
    up.follow_one_link(edit books, edit pager)
  }

  proof if books.agrees {
    first_lead_is_nearest(down, ledger)
    first_lead_is_nearest(up, ledger)
  }

  (pivot, pivot_position) = choose_pivot(edit books, edit pager, edit down, edit up)

  // Every link has been followed out of the groups that `down` met before the pivot, and into those
  // that `up` met after it. So every path from the target to the source has been followed in full.
  proof if books.agrees {
    finishes_short_of_leads(down, ledger, pivot_position)
    finishes_short_of_leads(up, ledger, pivot_position)
  }

  spec sides = (down, up)
  moving = on_wrong_side(down.met, up.met, pivot, pivot_position)
  followed = among(down.followed + up.followed, moving)
  findings = Findings { pivot, moving, followed }

  proof if books.agrees {
    findings_are_complete(findings, sides.0, sides.1, ledger, pivot_position)
  }

  findings
}

// Only the links among the groups that move matter to their new order.
fn among(take links: List<Stake>, groups: Map<GroupId, Int>) -> List<Stake> {
  claim are_among(result, old links, groups)

  links.retain(link => groups.has(u32(link.owner)) and groups.has(u32(link.company)))
  links
}

// Returns the groups that are on the wrong side of the pivot, and the pivot itself.
fn on_wrong_side(
  below: Map<GroupId, Int>,
  above: Map<GroupId, Int>,
  pivot: GroupId,
  pivot_position: Int,
) -> Map<GroupId, Int> {
  claim are_on_wrong_side(result, below, above, pivot, pivot_position)

  var moving = copy below
  moving.retain((_, position) => position <= pivot_position)
  for group, position in above {
    invariant every other, at in moving {
      (below.get(other) == at and at <= pivot_position)
        or (above.get(other) == at and at >= pivot_position)
    }

    if position >= pivot_position { moving[group] = position }
  }

  moving[pivot] = pivot_position
  moving
}
