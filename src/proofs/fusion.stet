part of fusion

spec fn has_new_link(ledger: Ledger, source: GroupId, target: GroupId) -> Bool {
  ledger.is_whole()
    and ledger.has_right_counts()
    and ledger.are_joined()
    and ledger.count(source, target) > 0
    and goes_against(ledger, source, target)
}

proof fn link_is_new(was: Ledger, source: GroupId, target: GroupId) {
  require was.is_right_but_for_order(source, target),
    source != target,
    not is_before(was.positions, source, target)
  claim has_new_link(was, source, target)
}

// ## The groups on the loop make one circle

spec fn reaches_group(ledger: Ledger, from: Int, group: Int) -> Bool {
  every company, home in ledger.homes { home != group or reaches(ledger.stakes, from, company) }
}

proof fn reach_crosses_link(was: Ledger, from: Int, source: GroupId, target: GroupId) {
  require was.is_whole(), was.has_right_counts(), was.are_joined()
  require was.count(source, target) > 0, reaches_group(was, from, source)
  claim reaches_group(was, from, target)

  if was.stakes.first_where(
    stake => was.group(stake.owner) == source and was.group(stake.company) == target
  ) is some(stake) {
    routes.joins_through(was.stakes, from, stake.owner, stake.company, true)
    prove every company, home in was.homes {
      if home == target { reaches(was.stakes, from, company) }
    } by {
      routes.reach_is_transitive(was.stakes, from, stake.company, company)
    }
  }
}

proof fn reach_crosses_links(
  ledger: Ledger,
  links: [Link],
  from: Int,
  source: GroupId,
  target: GroupId,
) {
  require ledger.is_whole(), ledger.has_right_counts(), ledger.are_joined()
  require are_links(ledger, links),
    reaches(as_graph(links), source, target),
    reaches_group(ledger, from, source)
  claim reaches_group(ledger, from, target)

  prove every link in links {
    if reaches_group(ledger, from, link.source) { reaches_group(ledger, from, link.target) }
  } by {
    reach_crosses_link(ledger, from, link.source, link.target)
  }

  routes.carries_along(as_graph(links), source, target, group => reaches_group(ledger, from, group))
}

spec fn is_one_circle(ledger: Ledger, parts: [GroupId]) -> Bool {
  every company, home in ledger.homes {
    every group in parts {
      if parts.has(home) { reaches_group(ledger, company, group) }
    }
  }
}

proof fn loop_is_joined(
  ledger: Ledger,
  links: [Link],
  on_loop: [GroupId],
  source: GroupId,
  target: GroupId,
) {
  require has_new_link(ledger, source, target), are_links(ledger, links)
  require every group in on_loop {
    reaches(as_graph(links), target, group) and reaches(as_graph(links), group, source)
  }

  claim is_one_circle(ledger, on_loop)

  prove every company, home in ledger.homes {
    every group in on_loop {
      if on_loop.has(home) { reaches_group(ledger, company, group) }
    }
  } by {
    reach_crosses_links(ledger, links, company, home, source)
    reach_crosses_link(ledger, company, source, target)
    reach_crosses_links(ledger, links, company, target, group)  // and on around the loop
  }
}

// ## The new order agrees with every link

spec fn is_closed(met: Set<GroupId>, links: [Link], is_forward: Bool) -> Bool {
  every link in links {
    if met.has(link.ends(is_forward).0) { met.has(link.ends(is_forward).1) }
  }
}

spec fn is_rising(ledger: Ledger, row: [GroupId]) -> Bool {
  are_distinct(row)
    and (every group in row { ledger.positions.has(group) })
    and every j in 0..row.size {
      every i in 0..j { ledger.position(row[i]) <= ledger.position(row[j]) }
    }
}

// Which of the three lists a group is in, from 1, or 0 if it doesn't move.
spec fn Plan.stage(self, group: GroupId) -> Int {
  if @on_loop.has(group) {
    2
  } else if @above.has(group) {
    1
  } else if @below.has(group) {
    3
  } else {
    0
  }
}

spec fn Plan.sorts_out(
  self,
  findings: Findings,
  is_above: Set<GroupId>,
  is_below: Set<GroupId>,
) -> Bool {
  @pivot == findings.pivot and every group: GroupId {
    @stage(group)
      == if not findings.moving.has(group) {
        0
      } else if not is_below.has(group) {
        1
      } else if is_above.has(group) {
        2
      } else {
        3
      }
  }
}

// Whether `a` will be before `b`, or be fused with it.
spec fn Plan.puts_before(self, ledger: Ledger, a: GroupId, b: GroupId) -> Bool {
  if @stage(a) == @stage(b) { return @stage(a) == 2 or is_before(ledger.positions, a, b) }
  if @stage(a) == 0 { return is_before(ledger.positions, a, @pivot) }
  if @stage(b) == 0 { return is_before(ledger.positions, @pivot, b) }
  @stage(a) < @stage(b)
}

spec fn Plan.keeps_links(self, ledger: Ledger) -> Bool {
  every a: GroupId {
    every b: GroupId {
      if ledger.count(a, b) > 0 { @puts_before(ledger, a, b) }
    }
  }
}

spec fn Plan.has_rising_lists(self, ledger: Ledger) -> Bool {
  is_rising(ledger, @above)
    and is_rising(ledger, @on_loop)
    and is_rising(ledger, @below)
    and (every group in @above { @stage(group) == 1 })
    and (every group in @below { @stage(group) == 3 })
    and @stage(@pivot) > 0
}

spec fn Plan.is_right(self, ledger: Ledger) -> Bool {
  @has_rising_lists(ledger) and @keeps_links(ledger) and is_one_circle(ledger, @on_loop)
}

proof fn plan_keeps_links(
  plan: Plan,
  findings: Findings,
  is_above: Set<GroupId>,
  is_below: Set<GroupId>,
  ledger: Ledger,
  source: GroupId,
  target: GroupId,
) {
  require goes_against(ledger, source, target), findings.are_complete(ledger, source, target)
  require is_below.has(target), is_closed(is_below, findings.followed, true)
  require is_above.has(source), is_closed(is_above, findings.followed, false)
  require plan.sorts_out(findings, is_above, is_below)
  claim plan.keeps_links(ledger)
}

spec fn Plan.new_order(self, survivor: GroupId?) -> [GroupId] {
  if survivor is some(group) { @above + [group] + @below } else { @above + @below }
}

proof fn plan_can_be_carried_out(was: Ledger, plan: Plan, survivor: GroupId?) {
  require was.is_whole(), plan.has_rising_lists(was)
  require if survivor is some(group) { plan.on_loop.has(group) }

  spec leaving = plan.above + plan.on_loop + plan.below
  claim was.can_reorder(plan.pivot, leaving, plan.new_order(survivor))
  claim every group in plan.on_loop {
    leaving.has(group) and (survivor == group or not plan.new_order(survivor).has(group))
  }
}

spec fn Plan.is_carried_out(self, was: Ledger, now: ledger.Positions, survivor: GroupId?) -> Bool {
  (if survivor is some(group) { @on_loop.has(group) } else { @on_loop.size == 0 })
    and is_reordered(was.positions, now, @pivot, @above + @on_loop + @below, @new_order(survivor))
}

// The group that this one's members end up in.
spec fn Plan.heir(self, survivor: GroupId?, group: GroupId) -> GroupId {
  if @on_loop.has(group) { survivor else group } else { group }
}

// Where a moving group's heir is in the new order.
spec fn Plan.index_of(self, survivor: GroupId?, group: GroupId) -> Int {
  if @on_loop.has(group) { return @above.size }
  @above.find_where(other => other == group)
    else (
      @above.size + Int(survivor is not none) + (@below.find_where(other => other == group) else 0)
    )
}

proof fn heir_is_placed(plan: Plan, survivor: GroupId?, group: GroupId) {
  require survivor is not none or plan.on_loop.size == 0

  spec at = plan.index_of(survivor, group)
  claim (plan.above + plan.on_loop + plan.below).has(group) == (plan.stage(group) > 0)
  claim if plan.stage(group) > 0 {
    0 <= at < plan.new_order(survivor).size
      and plan.new_order(survivor)[at] == plan.heir(survivor, group)
  }
}

proof fn heirs_are_in_order(
  was: Ledger,
  now: ledger.Positions,
  plan: Plan,
  survivor: GroupId?,
  a: GroupId,
  b: GroupId,
) {
  require plan.has_rising_lists(was),
    plan.is_carried_out(was, now, survivor),
    plan.puts_before(was, a, b)
  claim plan.heir(survivor, a) == plan.heir(survivor, b)
    or is_before(now, plan.heir(survivor, a), plan.heir(survivor, b))

  heir_is_placed(plan, survivor, a)
  heir_is_placed(plan, survivor, b)  // If both move, their indexes decide the order.
  prove if plan.stage(a) > 0
      and plan.stage(b) > 0
      and not (plan.stage(a) == 2 and plan.stage(b) == 2) {
    plan.index_of(survivor, a) < plan.index_of(survivor, b)
  }
}

// ## The fusion itself

spec fn has_only_regrouped(now: Books, was: Books) -> Bool {
  identical(now.ledger, Ledger {
    ..was.ledger,
    groups: now.ledger.groups,
    homes: now.ledger.homes,
    counts: now.ledger.counts,
  }) and (was.agrees or not now.agrees)
}

spec fn are_fused(was: Ledger, now: Ledger, parts: [GroupId], survivor: GroupId) -> Bool {
  now.has_right_counts()
    and (every group: GroupId {
      now.groups.has(group)
        == (was.groups.has(group) and (group == survivor or not parts.has(group)))
    })
    and every company: Int {
      now.homes.get(company)
        == if was.homes.get(company) is some(home) and parts.has(home) {
          some(survivor)
        } else {
          was.homes.get(company)
        }
    }
}

proof fn fusion_is_right(
  was: Ledger,
  reordered: Ledger,
  now: Ledger,
  plan: Plan,
  survivor: GroupId?,
) {
  require was.is_whole(), was.has_right_counts(), was.are_joined(), plan.is_right(was)
  require plan.is_carried_out(was, now.positions, survivor)
  require identical(now.stakes, was.stakes), identical(now.ids, was.ids)
  require identical(reordered, was.with_next_positions())
  require if survivor is some(group) {
    are_fused(reordered, now, plan.on_loop, group)
  } else {
    identical(now, reordered)
  }

  claim now.is_right()

  prove every company: Int { now.homes.has(company) == was.homes.has(company) }
  prove every company, home in was.homes { now.homes.get(company) == plan.heir(survivor, home) }
  prove every group, _ in was.positions { now.positions.has(plan.heir(survivor, group)) } by {
    heir_is_placed(plan, survivor, group)
  }

  prove every group in plan.new_order(survivor) { now.groups.has(group) }
  prove every group, _ in now.positions { now.groups.has(group) } by {
    heir_is_placed(plan, survivor, group)
  }

  prove now.is_whole()
  prove now.are_joined()
  prove every stake in was.stakes {
    if was.group(stake.owner) != was.group(stake.company) {
      now.group(stake.owner) == now.group(stake.company)
        or is_before(now.positions, now.group(stake.owner), now.group(stake.company))
    }
  } by {
    ledger.links_are_stakes(was)
    heirs_are_in_order(
      was,
      now.positions,
      plan,
      survivor,
      was.group(stake.owner),
      was.group(stake.company),
    )
  }
}
