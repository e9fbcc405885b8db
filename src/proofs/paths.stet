part of verdict

import ../routes

spec fn never_leads_back(stakes: [Stake], ranks: [Size]) -> Bool {
  every stake in stakes {
    stake.owner < ranks.size
      and stake.company < ranks.size
      and ranks[stake.owner] <= ranks[stake.company]
  }
}

proof fn ranks_rise_along(stakes: [Stake], ranks: [Size], route: [Int], from: Int, to: Int) {
  require never_leads_back(stakes, ranks), 0 <= from < ranks.size
  require is_route(stakes, route, from, to)
  claim 0 <= to < ranks.size and ranks[from] <= ranks[to]
  decreases route.size

  if route.size > 1 {
    ranks_rise_along(stakes, ranks, route[..route.size - 1], from, route[route.size - 2])
  }
}

proof fn ranks_rise(stakes: [Stake], ranks: [Size], from: Int, to: Int) {
  require never_leads_back(stakes, ranks), 0 <= from < ranks.size, 0 <= to < ranks.size
  require reaches(stakes, from, to)
  claim ranks[from] <= ranks[to]
  prove every route: Route {
    if is_route(stakes, route.companies, from, to) { ranks[from] <= ranks[to] }
  } by {
    ranks_rise_along(stakes, ranks, route.companies, from, to)
  }
}

proof fn shares_group_exactly(stakes: [Stake], ranks: [Size], leaders: [Size], a: Int, b: Int) {
  require never_leads_back(stakes, ranks), 0 <= a < ranks.size, 0 <= b < ranks.size
  require ranks[a] < leaders.size, ranks[b] < leaders.size
  require reaches(stakes, leaders[ranks[a]], a), reaches(stakes, a, leaders[ranks[a]])
  require reaches(stakes, leaders[ranks[b]], b), reaches(stakes, b, leaders[ranks[b]])
  claim (ranks[a] == ranks[b]) == (reaches(stakes, a, b) and reaches(stakes, b, a))

  if ranks[a] == ranks[b] {
    routes.reach_is_transitive(stakes, a, leaders[ranks[a]], b)
    routes.reach_is_transitive(stakes, b, leaders[ranks[a]], a)
  } else if reaches(stakes, a, b) and reaches(stakes, b, a) {
    ranks_rise(stakes, ranks, a, b)
    ranks_rise(stakes, ranks, b, a)  // So neither rank is above the other.
  }
}
