part of register

// All is still right, and the stakes, their sizes and the earlier companies' ids are as they were.
spec fn has_only_added_companies(was: Ledger, now: Ledger) -> Bool {
  now.is_right()
    and identical(now.stakes, was.stakes)
    and identical(now.sizes, was.sizes)
    and every name, id in was.ids { now.ids.get(name) == id }
}

proof fn newcomer_breaks_nothing(
  was: Ledger,
  name: Str,
  company: CompanyId,
  group: layout.GroupId,
) {
  spec now = was.with_company(name, company, group)

  require was.is_right(), ledger.is_newcomer(was, now, company, group)

  claim now.is_right()

  prove every stake in was.stakes {
    now.group(stake.owner) == was.group(stake.owner)
      and now.group(stake.company) == was.group(stake.company)
  }

  prove now.has_right_counts()
  routes.reaches_itself(was.stakes, company)
}

proof fn purchase_breaks_only_order(was: Ledger, now: Ledger, bought: Stake) {
  require was.is_right(), was.homes.has(bought.owner), was.homes.has(bought.company)
  require identical(now, Ledger {
    ..was,
    stakes: was.stakes + [bought],
    sizes: now.sizes,
    counts: now.counts,
  })

  require ledger.is_counted(was, now, was.group(bought.owner), was.group(bought.company), 1)
  claim now.is_right_but_for_order(was.group(bought.owner), was.group(bought.company))

  prove now.has_right_counts()
  prove every stake in was.stakes { reaches(now.stakes, stake.owner, stake.company) } by {
    routes.stake_reaches(now.stakes, stake.owner, stake.company)
  }

  prove every a, group in was.homes {
    every b, other in was.homes {
      if group == other { reaches(now.stakes, a, b) }
    }
  } by {
    routes.reach_survives(was.stakes, now.stakes, a, b)
  }
}

proof fn one_stake_is_gone(was: [Stake], now: [Stake], sold: Stake) {
  require holds(was, sold.owner, sold.company), now == routes.without_stake(was, sold)
  claim is_permutation(now + [sold], was)
  claim every stake in now { holds(was, stake.owner, stake.company) }
  claim every stake in was { stake == sold or holds(now, stake.owner, stake.company) }
}

// A route between two members of a group never leaves it, so a sale elsewhere can't break it.
proof fn route_avoids_sale(was: Ledger, left: [Stake], sold: Stake, a: Int, b: Int) {
  require was.is_ordered(was.stakes), reaches(was.stakes, a, b), was.group(a) == was.group(b)
  require every stake in was.stakes { stake == sold or holds(left, stake.owner, stake.company) }
  require was.group(sold.owner) != was.group(a) or was.group(sold.company) != was.group(a)
  claim reaches(left, a, b)

  routes.reaches_itself(left, a)
  prove every stake in left {
    if reaches(left, a, stake.owner) { reaches(left, a, stake.company) }
  } by {
    routes.stake_reaches(left, stake.owner, stake.company)
    routes.reach_is_transitive(left, a, stake.owner, stake.company)
  }

  routes.carries_along(was.stakes, a, b, company => {
    if was.group(company) == was.group(a) {
      reaches(left, a, company)
    } else {
      is_before(was.positions, was.group(a), was.group(company))
    }
  })
}

// A sale can only break the group that it's inside, and only if no other route takes its place.
proof fn sale_breaks_one_group(was: Ledger, now: Ledger, sold: Stake) {
  require was.is_right(), holds(was.stakes, sold.owner, sold.company)
  require identical(now, Ledger {
    ..was,
    stakes: routes.without_stake(was.stakes, sold),
    sizes: now.sizes,
    counts: now.counts,
  })

  require ledger.is_counted(was, now, was.group(sold.owner), was.group(sold.company), -1)
  claim is_permutation(now.stakes + [sold], was.stakes)
  claim now.is_right_except(was.group(sold.owner))
  claim if was.group(sold.owner) != was.group(sold.company)
      or reaches(now.stakes, sold.owner, sold.company) {
    now.are_joined()
  }

  one_stake_is_gone(was.stakes, now.stakes, sold)
  prove now.has_right_counts()
  prove every stake in now.stakes { reaches(now.stakes, stake.owner, stake.company) } by {
    routes.stake_reaches(now.stakes, stake.owner, stake.company)
  }

  has_detour = reaches(now.stakes, sold.owner, sold.company)
  prove every a, group in was.homes {
    every b, other in was.homes {
      if group == other
          and (has_detour or group != was.group(sold.owner) or group != was.group(sold.company)) {
        reaches(now.stakes, a, b)
      }
    }
  } by {
    if has_detour {
      routes.reach_survives(was.stakes, now.stakes, a, b)
    } else {
      route_avoids_sale(was, now.stakes, sold, a, b)
    }
  }
}

// The groups and counts don't depend on the sizes.
proof fn resizing_breaks_nothing(was: Ledger, now: Ledger) {
  require was.is_right(), identical(now, Ledger { ..was, sizes: now.sizes })
  claim now.is_right() and now.has_right_groups()

  ledger.groups_are_right(now)
}
