part of ledger

pub proof fn neighbors_are_held(stakes: [Stake], owner: Int, found: [CompanyId]) {
  require is_permutation(found.map(id => Int(id)), neighbors_in(stakes, owner, true))
  claim every company in found { holds(stakes, owner, company) }
  claim every stake in stakes {
    if stake.owner == owner {
      any company in found { company == stake.company }
    }
  }
}

pub proof fn no_route_leads_back(ledger: Ledger, stakes: [Stake], a: Int, b: Int) {
  require ledger.is_ordered(stakes), reaches(stakes, a, b)
  claim ledger.group(a) == ledger.group(b)
    or is_before(ledger.positions, ledger.group(a), ledger.group(b))

  routes.carries_along(stakes, a, b, company => {
    ledger.group(a) == ledger.group(company)
      or is_before(ledger.positions, ledger.group(a), ledger.group(company))
  })
}

pub proof fn groups_are_right(ledger: Ledger) {
  require ledger.is_right()
  claim ledger.has_right_groups()

  prove every a, group in ledger.homes {
    every b, other in ledger.homes {
      if reaches(ledger.stakes, a, b) and reaches(ledger.stakes, b, a) { group == other }
    }
  } by {
    no_route_leads_back(ledger, ledger.stakes, a, b)
    no_route_leads_back(ledger, ledger.stakes, b, a)  // So neither group is before the other.
  }
}

pub proof fn links_are_stakes(ledger: Ledger) {
  require ledger.has_right_counts()
  claim every source: GroupId {
    every target: GroupId {
      (ledger.count(source, target) > 0)
        == (source != target and any stake in ledger.stakes {
          ledger.group(stake.owner) == source and ledger.group(stake.company) == target
        })
    }
  }

  claim every stake in ledger.stakes {
    ledger.group(stake.owner) == ledger.group(stake.company)
      or ledger.count(ledger.group(stake.owner), ledger.group(stake.company)) > 0
  }
}

proof fn sum_follows_size(was: Sizes, now: Sizes, stake: Stake, size: Percent?, company: Int) {
  require identical(now.of_stakes, was.with_size(stake, size))
  claim now.units_in(company)
    == was.units_in(company)
      + if company == stake.company { points_in(size).units - was.units_of(stake) } else { 0 }

  if size is some(given) {
    sum_with_size(was, stake, given, company)
  } else {
    sum_without_size(was, stake, company)
  }
}

proof fn sum_with_size(was: Sizes, stake: Stake, size: Percent, company: Int) {
  claim Sizes { of_stakes: was.of_stakes.with_entry(stake, size) }.units_in(company)
    == was.units_in(company)
      + if company == stake.company { size.points.units - was.units_of(stake) } else { 0 }
}

proof fn sum_without_size(was: Sizes, stake: Stake, company: Int) {
  claim Sizes { of_stakes: was.of_stakes.without(stake) }.units_in(company)
    == was.units_in(company) - if company == stake.company { was.units_of(stake) } else { 0 }
}

pub proof fn resizing_keeps_sizes(was: Ledger, now: Ledger, stake: Stake, size: Percent?) {
  require was.has_right_sizes(), holds(was.stakes, stake.owner, stake.company)
  require identical(now.stakes, was.stakes), now.sizes.has_set(was.sizes, stake, size)
  require was.sizes.units_in(stake.company) - was.sizes.units_of(stake) + points_in(size).units
    <= 100 * 10_000
  claim now.has_right_sizes()
  claim now.sizes.has_resized(was.sizes, stake, points_in(size).units - was.sizes.units_of(stake))

  prove every company: CompanyId {
    now.sizes.total(company).units == now.sizes.units_in(company) <= 100 * 10_000
  } by {
    sum_follows_size(was.sizes, now.sizes, stake, size, company)
  }
}

// Sizes stay right for as long as the sized stakes are still held.
pub proof fn sizes_survive(was: Ledger, now: Ledger) {
  require was.has_right_sizes(), identical(now.sizes, was.sizes)
  require every stake in was.stakes {
    holds(now.stakes, stake.owner, stake.company) or not was.sizes.of_stakes.has(stake)
  }

  claim now.has_right_sizes()
}

pub proof fn sizes_are_right(ledger: Ledger, owner: CompanyId, company: CompanyId) {
  require ledger.has_right_sizes()
  claim ledger.sizes.total(company).units == ledger.sizes.units_in(company) <= 100 * 10_000
  claim holds(ledger.stakes, owner, company)
    or not ledger.sizes.of_stakes.has(Stake { owner, company })
}
