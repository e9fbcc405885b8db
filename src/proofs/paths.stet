part of verdict

proof fn route_shows_reach(stakes: [Stake], route: Route, from: Int, to: Int) {
  require is_route(stakes, route.companies, from, to)
  claim reaches(stakes, from, to)
}

proof fn reaches_itself(stakes: [Stake], company: Int) {
  claim reaches(stakes, company, company)

  route_shows_reach(stakes, Route { companies: [company] }, company, company)
}

proof fn routes_join(stakes: [Stake], first: [Int], second: [Int], a: Int, b: Int, c: Int) {
  require is_route(stakes, first, a, b), is_route(stakes, second, b, c)
  claim reaches(stakes, a, c)

  route_shows_reach(stakes, Route { companies: first + second[1..] }, a, c)
}

proof fn reach_is_transitive(stakes: [Stake], a: Int, b: Int, c: Int) {
  require reaches(stakes, a, b), reaches(stakes, b, c)
  claim reaches(stakes, a, c)
  prove every first: Route {
    every second: Route {
      if is_route(stakes, first.companies, a, b) and is_route(stakes, second.companies, b, c) {
        reaches(stakes, a, c)
      }
    }
  } by {
    routes_join(stakes, first.companies, second.companies, a, b, c)
  }
}

proof fn joins_through(stakes: [Stake], at: Int, leader: Int, is_forward: Bool) {
  require 0 <= at < stakes.size
  require is_joined(stakes, leader, stakes[at].ends(is_forward).0, is_forward)
  claim is_joined(stakes, leader, stakes[at].ends(is_forward).1, is_forward)

  Stake { owner, company } = stakes[at]
  route_shows_reach(stakes, Route { companies: [owner, company] }, owner, company)
  if is_forward {
    reach_is_transitive(stakes, leader, owner, company)
  } else {
    reach_is_transitive(stakes, owner, company, leader)
  }
}

spec fn never_leads_back(stakes: [Stake], ranks: [Size]) -> Bool {
  every stake in stakes {
    stake.owner < ranks.size
      and stake.company < ranks.size
      and ranks[stake.owner] <= ranks[stake.company]
  }
}

proof fn ranks_rise_along(stakes: [Stake], ranks: [Size], route: [Int], from: Int, to: Int) {
  require never_leads_back(stakes, ranks), 0 <= from < ranks.size
  require is_route(stakes, route, from, to)
  claim 0 <= to < ranks.size and ranks[from] <= ranks[to]
  decreases route.size

  if route.size > 1 {
    ranks_rise_along(stakes, ranks, route[..route.size - 1], from, route[route.size - 2])
  }
}

proof fn ranks_rise(stakes: [Stake], ranks: [Size], from: Int, to: Int) {
  require never_leads_back(stakes, ranks), 0 <= from < ranks.size, 0 <= to < ranks.size
  require reaches(stakes, from, to)
  claim ranks[from] <= ranks[to]
  prove every route: Route {
    if is_route(stakes, route.companies, from, to) { ranks[from] <= ranks[to] }
  } by {
    ranks_rise_along(stakes, ranks, route.companies, from, to)
  }
}

proof fn shares_group_exactly(stakes: [Stake], ranks: [Size], leaders: [Size], a: Int, b: Int) {
  require never_leads_back(stakes, ranks), 0 <= a < ranks.size, 0 <= b < ranks.size
  require ranks[a] < leaders.size, ranks[b] < leaders.size
  require reaches(stakes, leaders[ranks[a]], a), reaches(stakes, a, leaders[ranks[a]])
  require reaches(stakes, leaders[ranks[b]], b), reaches(stakes, b, leaders[ranks[b]])
  claim (ranks[a] == ranks[b]) == (reaches(stakes, a, b) and reaches(stakes, b, a))

  if ranks[a] == ranks[b] {
    reach_is_transitive(stakes, a, leaders[ranks[a]], b)
    reach_is_transitive(stakes, b, leaders[ranks[a]], a)
  } else if reaches(stakes, a, b) and reaches(stakes, b, a) {
    ranks_rise(stakes, ranks, a, b)
    ranks_rise(stakes, ranks, b, a)  // So neither rank is above the other.
  }
}
