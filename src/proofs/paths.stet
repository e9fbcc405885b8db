part of verdict

import ../routes

proof fn joins_through(stakes: [routes.Stake], at: Int, leader: Int, is_forward: Bool) {
  require 0 <= at < stakes.size
  require is_joined(stakes, leader, stakes[at].ends(is_forward).0, is_forward)
  claim is_joined(stakes, leader, stakes[at].ends(is_forward).1, is_forward)

  routes.Stake { owner, company } = stakes[at]
  routes.route_shows_reach(stakes, routes.Route { companies: [owner, company] }, owner, company)
  if is_forward {
    routes.reach_is_transitive(stakes, leader, owner, company)
  } else {
    routes.reach_is_transitive(stakes, owner, company, leader)
  }
}

spec fn never_leads_back(stakes: [routes.Stake], ranks: [Size]) -> Bool {
  every stake in stakes {
    stake.owner < ranks.size
      and stake.company < ranks.size
      and ranks[stake.owner] <= ranks[stake.company]
  }
}

proof fn ranks_rise_along(stakes: [routes.Stake], ranks: [Size], route: [Int], from: Int, to: Int) {
  require never_leads_back(stakes, ranks), 0 <= from < ranks.size
  require routes.is_route(stakes, route, from, to)
  claim 0 <= to < ranks.size and ranks[from] <= ranks[to]
  decreases route.size

  if route.size > 1 {
    ranks_rise_along(stakes, ranks, route[..route.size - 1], from, route[route.size - 2])
  }
}

proof fn ranks_rise(stakes: [routes.Stake], ranks: [Size], from: Int, to: Int) {
  require never_leads_back(stakes, ranks), 0 <= from < ranks.size, 0 <= to < ranks.size
  require routes.reaches(stakes, from, to)
  claim ranks[from] <= ranks[to]
  prove every route: routes.Route {
    if routes.is_route(stakes, route.companies, from, to) { ranks[from] <= ranks[to] }
  } by {
    ranks_rise_along(stakes, ranks, route.companies, from, to)
  }
}

proof fn shares_group_exactly(
  stakes: [routes.Stake],
  ranks: [Size],
  leaders: [Size],
  a: Int,
  b: Int,
) {
  require never_leads_back(stakes, ranks), 0 <= a < ranks.size, 0 <= b < ranks.size
  require ranks[a] < leaders.size, ranks[b] < leaders.size
  require routes.reaches(stakes, leaders[ranks[a]], a), routes.reaches(stakes, a, leaders[ranks[a]])
  require routes.reaches(stakes, leaders[ranks[b]], b), routes.reaches(stakes, b, leaders[ranks[b]])
  claim (ranks[a] == ranks[b]) == (routes.reaches(stakes, a, b) and routes.reaches(stakes, b, a))

  if ranks[a] == ranks[b] {
    routes.reach_is_transitive(stakes, a, leaders[ranks[a]], b)
    routes.reach_is_transitive(stakes, b, leaders[ranks[a]], a)
  } else if routes.reaches(stakes, a, b) and routes.reaches(stakes, b, a) {
    ranks_rise(stakes, ranks, a, b)
    ranks_rise(stakes, ranks, b, a)  // So neither rank is above the other.
  }
}
