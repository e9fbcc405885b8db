part of ledger

pub proof fn neighbors_are_held(stakes: [Stake], owner: Int, found: [CompanyId]) {
  require is_permutation(found.map(id => Int(id)), neighbors_in(stakes, owner, true))
  claim every company in found { holds(stakes, owner, company) }
  claim every stake in stakes {
    if stake.owner == owner {
      any company in found { company == stake.company }
    }
  }
}

proof fn no_route_leads_back(ledger: Ledger, a: Int, b: Int) {
  require ledger.is_ordered(ledger.stakes), reaches(ledger.stakes, a, b)
  claim ledger.group(a) == ledger.group(b)
    or is_before(ledger.positions, ledger.group(a), ledger.group(b))

  routes.carries_along(ledger.stakes, a, b, company => {
    ledger.group(a) == ledger.group(company)
      or is_before(ledger.positions, ledger.group(a), ledger.group(company))
  })
}

pub proof fn groups_are_right(ledger: Ledger) {
  require ledger.is_right()
  claim ledger.has_right_groups()

  prove every a, group in ledger.homes {
    every b, other in ledger.homes {
      if reaches(ledger.stakes, a, b) and reaches(ledger.stakes, b, a) { group == other }
    }
  } by {
    no_route_leads_back(ledger, a, b)
    no_route_leads_back(ledger, b, a)  // So neither group is before the other.
  }
}

pub proof fn links_are_stakes(ledger: Ledger) {
  require ledger.has_right_counts()
  claim every source: GroupId {
    every target: GroupId {
      (ledger.count(source, target) > 0)
        == (source != target and any stake in ledger.stakes {
          ledger.group(stake.owner) == source and ledger.group(stake.company) == target
        })
    }
  }

  claim every stake in ledger.stakes {
    ledger.group(stake.owner) == ledger.group(stake.company)
      or ledger.count(ledger.group(stake.owner), ledger.group(stake.company)) > 0
  }
}
