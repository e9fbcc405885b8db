// Finds the groups that have to move when a new stake goes against their order.
//
// We search the graph of groups from both ends of the stake, and only until the searches pass each
// other in the order (Haeupler et al., "Incremental cycle detection, topological ordering, and
// strong component maintenance"). They take one link each in turn, so neither pays for a huge group
// that the other doesn't reach.
//
// The stake leads from the group `source` to the group `target`, which is the earlier of the two.
// The search `down` goes forward from the target, through holdings, to later groups. The search
// `up` goes backward from the source, through owners, to earlier ones. Then one group is chosen as
// the pivot, and the groups that they met on the wrong side of it move to its place.
part proofs/loop_search

import ./books { Books, LinkCursor }
import ./group_links { Link, leads_to }
import ./layout { GroupId }
import ./ledger { Ledger, is_before }
import ./storage/pager { Pager }

// ## Searching

// The position of a group that a search has met, and the next of its links to follow.
data Lead { position: Int, link: LinkCursor }

type Search {
  start: GroupId,
  is_forward: Bool,
  met: Map<GroupId, Int> = Map(),  // with each one's position
  leads: Heap<Lead> = Heap(),
  followed: List<Link> = [],
}

// A forward search goes on from its earliest lead, and a backward one from its latest.
fn comes_first(is_forward: Bool, a: Lead, b: Lead) -> Bool {
  if is_forward { a.position < b.position } else { a.position > b.position }
}

fn Search.meet(edit self, edit books: Books, edit pager: Pager, group: GroupId) {
  spec ledger = old books.ledger
  proved require if books.agrees { @is_sound(ledger) and @is_ahead(ledger, group) }
  claim books.has_only_read(old books)
  claim if succeeds {
    @met.has(group) and every other, _ in old @met { @met.has(other) }
  }

  claim if succeeds and books.agrees { @is_sound(ledger) }
  claim if succeeds and books.agrees {
    every other, _ in @met {
      @covers(ledger, other) or ((old @met).has(other) and not (old self).covers(ledger, other))
    }
  }

  claim every limit: Int {
    if succeeds and books.agrees and (old self).has_come_to(limit) {
      @has_come_to(limit)
        or (not (old @met).has(group) and is_short_of(@is_forward, ledger.position(group), limit))
    }
  }

  if @met.has(group) { return }
  position = books.position(edit pager, group)
  @met[group] = position
  link = books.first_link(edit pager, group, @is_forward) else return
  push_lead(edit @leads, @is_forward, Lead { position, link })
}

fn push_lead(edit leads: Heap<Lead>, is_forward: Bool, lead: Lead) {
  claim if is_in_order(old leads, is_forward) { is_in_order(leads, is_forward) }
  claim is_permutation(leads.items(), (old leads).items() + [lead])

  leads.push(lead, (a, b) => comes_first(is_forward, a, b))
}

fn pop_lead(edit leads: Heap<Lead>, is_forward: Bool) -> Lead {
  claim if is_in_order(old leads, is_forward) { is_in_order(leads, is_forward) }
  claim is_permutation(leads.items() + [result], (old leads).items())

  leads.pop((a, b) => comes_first(is_forward, a, b)) else panic("the search has a lead")
}

fn Search.follow_one_link(edit self, edit books: Books, edit pager: Pager) {
  proved require if books.agrees { @is_valid(books.ledger) }
  claim books.has_only_read(old books)
  claim if succeeds and books.agrees { @is_valid(books.ledger) and @has_gone_on_from(old self) }

  lead = pop_lead(edit @leads, @is_forward)
  near = lead.link.group

  (far, next) = books.follow_link(edit pager, lead.link)
  @followed.push(Link.between(near, far, @is_forward))
  prove if books.agrees {
    every group, _ in @met { group == near or @covers(books.ledger, group) }
  }

  @meet(edit books, edit pager, far)
  prove if books.agrees {
    @has_followed(near, far) and every group in lead.link.passed { @has_followed(near, group) }
  }

  if next is some(link) { push_lead(edit @leads, @is_forward, Lead { ..lead, link }) }
  prove if books.agrees { @is_sound(books.ledger) }
  prove if books.agrees { @covers(books.ledger, near) }
}

// ## Choosing the pivot

// Returns the pivot, with its position. It's the group that's aimed at, or else the nearest to that
// which keeps the order right. Only a group whose links have all been followed can move, so the
// pivot can't be later than a lead of `down`, or earlier than a lead of `up`.
fn pivot_near(
  edit books: Books,
  edit pager: Pager,
  aim: GroupId,
  down: Search,
  up: Search,
) -> (GroupId, Int) {
  spec ledger = old books.ledger
  proved require down.is_forward, not up.is_forward
  proved require if books.agrees {
    down.is_valid(ledger)
      and up.is_valid(ledger)
      and have_passed(down, up)
      and ledger.positions.has(aim)
  }

  claim books.has_only_read(old books)
  claim if succeeds and books.agrees {
    ledger.positions.get(result.0) == result.1
      and down.has_come_to(result.1)
      and up.has_come_to(result.1)
  }

  aim_position = books.position(edit pager, aim)
  match (down.leads.peek(), up.leads.peek()) {
    (some(lead), _) if lead.position < aim_position => (lead.link.group, lead.position)
    (_, some(lead)) if lead.position > aim_position => (lead.link.group, lead.position)
    else => (aim, aim_position)
  }
}

// A search is long once each side has followed this many links.
const long_search = 4

// Returns the group that would make the best pivot. This is only for speed, and any group would do.
// A short search is cheap to repeat, so its groups move no further than they must, and stay near
// those that they trade with. After a long one, one side's groups go further, to spare later
// searches.
fn choose_aim(edit books: Books, edit pager: Pager, edit down: Search, edit up: Search) -> GroupId {
  spec ledger = old books.ledger
  proved require down.is_forward, not up.is_forward
  proved require if books.agrees {
    down.is_valid(ledger) and up.is_valid(ledger) and have_passed(down, up)
  }

  claim books.has_only_read(old books)
  claim if succeeds and books.agrees {
    down.is_valid(ledger)
      and up.is_valid(ledger)
      and have_passed(down, up)
      and ledger.positions.has(result)
  }

  if down.followed.size < long_search { return up.start }
  if has_room_after_source(down, up) {
    down.overshoot(edit books, edit pager, goal: up.start_position())
  } else {
    up.overshoot(edit books, edit pager, goal: down.start_position())
  }
}

// Whether to look for the pivot after the source, and not before the target. The next lead of
// `down` limits how late the pivot can be, and the next lead of `up` how early.
fn has_room_after_source(down: Search, up: Search) -> Bool {
  match (down.leads.peek(), up.leads.peek()) {
    // There's no limit on how late it can be.
    (none, _) => true
    // There's no limit on how early, so that way has more room.
    (some(_), none) => false
    // Both ways have a limit, and the late one leaves room only if it's past the source.
    (some(lead), some(_)) => lead.position > up.start_position()
  }
}

// Picks a group well beyond the stake's other end, which is at `goal`. A bank that only just passed
// one fund would have to search its owners again at the next. It goes as far as it can by moving at
// most twice the groups that have to move, so a bank that keeps gathering owners moves seldom.
fn Search.overshoot(edit self, edit books: Books, edit pager: Pager, goal: Int) -> GroupId {
  proved require if books.agrees { @is_valid(books.ledger) }
  claim books.has_only_read(old books)
  claim if succeeds and books.agrees {
    @is_valid(books.ledger) and @has_gone_on_from(old self) and books.ledger.positions.has(result)
  }

  // These groups move in any case. It may follow as many more links, and move as many more groups.
  must_move_count = @met.count((_, position) => @distance_past(goal, position) <= 0)
  for _ in 0..must_move_count {
    if @leads.peek() is none { break }
    @follow_one_link(edit books, edit pager)
  }

  var beyond = @met.map((group, position) => (@distance_past(goal, position), group))
  beyond.retain(((distance, _)) => distance > 0)
  beyond.sort_by_int(((distance, _)) => distance)
  beyond.get(must_move_count)?.1 else books.end_of_order(edit pager, is_last: @is_forward)
}

fn Search.start_position(self) -> Int { @met[@start] }

fn Search.distance_past(self, goal: Int, position: Int) -> Int {
  if @is_forward { position - goal } else { goal - position }
}

// ## The groups that move

// The groups that have to move, with their positions. They go where the pivot is now.
pub data Findings { pivot: GroupId, moving: Map<GroupId, Int>, followed: List<Link> }

// Whether a link from `source` to `target` is the only one that goes against the order.
pub spec fn goes_against(ledger: Ledger, source: GroupId, target: GroupId) -> Bool {
  is_before(ledger.positions, target, source) and every a: GroupId {
    every b: GroupId {
      if ledger.count(a, b) > 0 {
        is_before(ledger.positions, a, b) or (a == source and b == target)
      }
    }
  }
}

pub spec fn are_links(ledger: Ledger, links: [Link]) -> Bool {
  every link in links { ledger.count(link.source, link.target) > 0 }
}

// Every other link between two moving groups has been followed, and one between a moving group and
// any other will still agree with the order.
pub spec fn Findings.are_complete(self, ledger: Ledger, source: GroupId, target: GroupId) -> Bool {
  @moving.has(@pivot)
    and (@moving.has(source) or is_before(ledger.positions, source, @pivot))
    and (@moving.has(target) or is_before(ledger.positions, @pivot, target))
    and (every group, position in @moving { ledger.positions.get(group) == position })
    and are_links(ledger, @followed)
    and every a: GroupId {
      every b: GroupId {
        if ledger.count(a, b) > 0 and is_before(ledger.positions, a, b) {
          if @moving.has(a) and @moving.has(b) {
            @followed.has(Link { source: a, target: b })
          } else if @moving.has(a) {
            is_before(ledger.positions, @pivot, b)
          } else {
            not @moving.has(b) or is_before(ledger.positions, a, @pivot)
          }
        }
      }
    }
}

pub fn search(edit books: Books, edit pager: Pager, source: GroupId, target: GroupId) -> Findings {
  spec ledger = old books.ledger
  proved require if books.agrees { goes_against(ledger, source, target) }
  claim books.has_only_read(old books)
  claim if succeeds and books.agrees { result.are_complete(ledger, source, target) }

  var down = Search { start: target, is_forward: true }
  var up = Search { start: source, is_forward: false }
  down.meet(edit books, edit pager, target)
  up.meet(edit books, edit pager, source)
  while down.leads.peek() is some(a) and up.leads.peek() is some(b) and a.position < b.position {
    invariant books.has_only_read(old books)
    invariant if books.agrees { down.is_valid(ledger) and up.is_valid(ledger) }

    down.follow_one_link(edit books, edit pager)
    up.follow_one_link(edit books, edit pager)
  }

  proof if books.agrees {
    first_lead_is_nearest(down, ledger)
    first_lead_is_nearest(up, ledger)
  }

  aim = choose_aim(edit books, edit pager, edit down, edit up)
  (pivot, pivot_position) = pivot_near(edit books, edit pager, aim, down, up)

  // Every link has been followed out of the groups that `down` met before the pivot, and into those
  // that `up` met after it. So every path from the target to the source has been followed in full.
  proof if books.agrees {
    finishes_short_of_leads(down, ledger, pivot_position)
    finishes_short_of_leads(up, ledger, pivot_position)
  }

  spec sides = (down, up)
  moving = on_wrong_side(down.met, up.met, pivot, pivot_position)
  followed = among(down.followed + up.followed, moving)
  findings = Findings { pivot, moving, followed }

  proof if books.agrees {
    findings_are_complete(findings, sides.0, sides.1, ledger, pivot_position)
  }

  findings
}

// Only the links among the groups that move matter to their new order.
fn among(take links: List<Link>, groups: Map<GroupId, Int>) -> List<Link> {
  claim are_among(result, old links, groups)

  links.retain(link => groups.has(link.source) and groups.has(link.target))
  links
}

// Returns the pivot, the groups that `down` met before it, and those that `up` met after it.
fn on_wrong_side(
  met_down: Map<GroupId, Int>,
  met_up: Map<GroupId, Int>,
  pivot: GroupId,
  pivot_position: Int,
) -> Map<GroupId, Int> {
  claim are_on_wrong_side(result, met_down, met_up, pivot, pivot_position)

  var moving = copy met_down
  moving.retain((_, position) => position <= pivot_position)
  for group, position in met_up {
    invariant every other, at in moving {
      (met_down.get(other) == at and at <= pivot_position)
        or (met_up.get(other) == at and at >= pivot_position)
    }

    if position >= pivot_position { moving[group] = position }
  }

  moving[pivot] = pivot_position
  moving
}
