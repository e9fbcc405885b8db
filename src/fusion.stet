// Fuses the groups on any loop that a new stake closes.
//
// The groups are kept in an order with every owner before the groups that it holds stakes in. A
// stake that agrees with the order can't close a loop, so only one that doesn't needs a search.
part proofs/fusion

import ./books { Books }
import ./group_links { Link, as_graph, leads_to }
import ./layout { GroupId }
import ./ledger { Ledger, are_distinct, is_before, is_reordered }
import ./loop_search { Findings, are_links, goes_against }
import ./moves { move_company }
import ./routes { is_joined, reaches }
import ./storage/pager { Pager }
import ./weights

// The groups that have to move, in their new order, which is these three lists one after another.
// They go where the pivot is now, and it's one of them.
data Plan {
  pivot: GroupId,
  above: List<GroupId>,    // those that only lead to the stake's owner
  on_loop: List<GroupId>,  // those that the stake leads to, and that lead back to its owner
  below: List<GroupId>,    // those that the stake only leads to
}

fn make_plan(
  findings: Findings,
  source: GroupId,
  target: GroupId,
  ledger: ProofOnly<Ledger>,
) -> Plan {
  claim if findings.are_complete(ledger, source, target) and has_new_link(ledger, source, target) {
    result.is_right(ledger)
  }

  is_below = reached(findings.followed, target, is_forward: true)
  is_above = reached(findings.followed, source, is_forward: false)
  in_order = findings.moving.keys().sorted_by(group => findings.moving[group])
  plan = Plan {
    pivot: findings.pivot,
    above: in_order.filter(group => not is_below.has(group)),
    on_loop: in_order.filter(group => is_below.has(group) and is_above.has(group)),
    below: in_order.filter(group => is_below.has(group) and not is_above.has(group)),
  }

  proof if findings.are_complete(ledger, source, target) and has_new_link(ledger, source, target) {
    prove plan.sorts_out(findings, is_above, is_below)
    prove is_rising(ledger, in_order)
    plan_keeps_links(plan, findings, is_above, is_below, ledger, source, target)
    loop_is_joined(ledger, findings.followed, plan.on_loop, source, target)
  }

  plan
}

fn reached(links: [Link], start: GroupId, is_forward: Bool) -> Set<GroupId> {
  claim result.has(start) and is_closed(result, links, is_forward)
  claim every group in result { is_joined(as_graph(links), start, group, is_forward) }

  // Often just one end of the stake moves, and then the other has no links to go through.
  proof routes.reaches_itself(as_graph(links), start)
  if not links.any(link => link.ends(is_forward).0 == start) { return Set.of([start]) }

  proof group_links.links_are_in_graph(links)
  targets = targets_of(links, is_forward)
  var met = Set<GroupId>(), waiting: List<GroupId> = [start]
  while waiting.pop() is some(near) {
    invariant every group in met { is_joined(as_graph(links), start, group, is_forward) }
    invariant every group in waiting { is_joined(as_graph(links), start, group, is_forward) }
    invariant met.has(start) or waiting.has(start)
    invariant every link in links {
      if met.has(link.ends(is_forward).0) {
        met.has(link.ends(is_forward).1) or waiting.has(link.ends(is_forward).1)
      }
    }

    if met.has(near) { continue }
    met.add(near)
    next = targets.get(near) else continue
    prove every far in next { is_joined(as_graph(links), start, far, is_forward) } by {
      routes.joins_through(as_graph(links), start, near, far, is_forward)
    }

    waiting.extend(next)
  }

  met
}

fn targets_of(links: [Link], is_forward: Bool) -> Map<GroupId, List<GroupId>> {
  claim every near, targets in result {
    every far in targets { leads_to(links, near, far, is_forward) }
  }

  claim every link in links {
    result.get(link.ends(is_forward).0) is some(targets) and targets.has(link.ends(is_forward).1)
  }

  var targets = Map<GroupId, List<GroupId>>()
  for link in links {
    (near, far) = link.ends(is_forward)
    targets.get_or_insert(near, []).push(far)
  }

  targets
}

// Restores the groups and their order after a stake has been counted from `source` to `target`.
// Returns the number of groups that were fused into one, or none if it closed no loop.
pub fn absorb_stake(
  edit books: Books,
  edit pager: Pager,
  source: GroupId,
  target: GroupId,
) -> Size? {
  spec was = old books.ledger
  proved require if books.agrees { was.is_right_but_for_order(source, target) }
  claim if succeeds and books.agrees { old books.agrees }
  claim if succeeds {
    identical(books.ledger.stakes, was.stakes)
      and identical(books.ledger.sizes, was.sizes)
      and identical(books.ledger.ids, was.ids)
  }

  claim if succeeds and books.agrees { books.ledger.is_right() }

  if source == target or books.position(edit pager, source) < books.position(edit pager, target) {
    return none
  }

  proof if books.agrees { link_is_new(was, source, target) }
  findings = loop_search.search(edit books, edit pager, source, target)
  plan = make_plan(findings, source, target, books.ledger)

  // The heaviest group on the loop takes in the others, so that its members needn't move.
  heaviest = weights.heaviest_group(edit pager, plan.on_loop)
  proof if books.agrees { plan_can_be_carried_out(was, plan, heaviest) }
  books.reorder(
    edit pager,
    plan.pivot,
    plan.above + plan.on_loop + plan.below,
    plan.placed(heaviest),
  )
  spec reordered = books.ledger
  if heaviest is some(survivor) { fuse(edit books, edit pager, plan.on_loop, survivor) }
  proof if books.agrees {
    fusion_is_right(was, reordered, books.ledger, plan, heaviest)
  }

  if heaviest is none { none } else { plan.on_loop.size }
}

fn Plan.placed(self, survivor: GroupId?) -> List<GroupId> {
  claim result == @new_order(survivor)

  if survivor is some(group) { @above + [group] + @below } else { @above + @below }
}

fn fuse(edit books: Books, edit pager: Pager, parts: [GroupId], survivor: GroupId) {
  spec was = old books.ledger
  proved require if books.agrees {
    was.has_right_counts() and are_distinct(parts) and every group in parts {
      was.groups.has(group) and (group == survivor or not was.positions.has(group))
    }
  }

  claim if succeeds { has_only_regrouped(books, old books) }
  claim if succeeds and books.agrees { are_fused(was, books.ledger, parts, survivor) }

  for at, group in parts {
    invariant if books.agrees { are_fused(was, books.ledger, parts[..at], survivor) }

    if group == survivor { continue }
    move_members(edit books, edit pager, group, survivor)
    books.remove_group(edit pager, group)
  }
}

fn move_members(edit books: Books, edit pager: Pager, from: GroupId, to: GroupId) {
  spec was = old books.ledger
  proved require if books.agrees { was.has_right_counts() }
  claim if succeeds { books.has_only_moved(old books) }
  claim if succeeds and books.agrees {
    books.ledger.has_right_counts() and every company: Int {
      books.ledger.homes.get(company)
        == if was.homes.get(company) == from { some(to) } else { was.homes.get(company) }
    }
  }

  members = books.members_of(edit pager, from)
  for at, member in members {
    invariant if books.agrees {
      books.ledger.has_right_counts() and was.are_members(members, from)
    }

    invariant every done in 0..at { books.ledger.homes.get(members[done]) == to }
    invariant if books.agrees {
      every company: Int {
        was.homes.get(company) == from or books.ledger.homes.get(company) == was.homes.get(company)
      }
    }

    move_company(edit books, edit pager, member, to)
  }
}
