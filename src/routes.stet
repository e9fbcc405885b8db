// What it means for one company to be reached from another through stakes.

pub data Stake { owner: Size, company: Size }

pub spec data Route { companies: List<Int> }

pub spec fn holds(stakes: [Stake], owner: Int, company: Int) -> Bool {
  any stake in stakes { stake.owner == owner and stake.company == company }
}

pub spec fn without_stake(stakes: [Stake], stake: Stake) -> [Stake] {
  at = stakes.find_where(held => held == stake) else return stakes
  stakes.without(at)
}

pub spec fn is_route(stakes: [Stake], companies: [Int], from: Int, to: Int) -> Bool {
  companies.size > 0
    and companies[0] == from
    and companies[companies.size - 1] == to
    and every at in 1..companies.size { holds(stakes, companies[at - 1], companies[at]) }
}

pub spec fn reaches(stakes: [Stake], from: Int, to: Int) -> Bool {
  opaque
  any route: Route { is_route(stakes, route.companies, from, to) }
}

pub fn Stake.ends(self, is_forward: Bool) -> (Size, Size) {
  if is_forward { (@owner, @company) } else { (@company, @owner) }
}

pub spec fn leads_to(stakes: [Stake], near: Int, far: Int, is_forward: Bool) -> Bool {
  if is_forward { holds(stakes, near, far) } else { holds(stakes, far, near) }
}

pub spec fn is_joined(stakes: [Stake], start: Int, company: Int, is_forward: Bool) -> Bool {
  if is_forward { reaches(stakes, start, company) } else { reaches(stakes, company, start) }
}

pub proof fn route_shows_reach(stakes: [Stake], route: Route, from: Int, to: Int) {
  require is_route(stakes, route.companies, from, to)
  claim reaches(stakes, from, to)
}

pub proof fn reaches_itself(stakes: [Stake], company: Int) {
  claim reaches(stakes, company, company)

  route_shows_reach(stakes, Route { companies: [company] }, company, company)
}

pub proof fn stake_reaches(stakes: [Stake], owner: Int, company: Int) {
  require holds(stakes, owner, company)
  claim reaches(stakes, owner, company)

  route_shows_reach(stakes, Route { companies: [owner, company] }, owner, company)
}

proof fn routes_join(stakes: [Stake], first: [Int], second: [Int], a: Int, b: Int, c: Int) {
  require is_route(stakes, first, a, b), is_route(stakes, second, b, c)
  claim reaches(stakes, a, c)

  route_shows_reach(stakes, Route { companies: first + second[1..] }, a, c)
}

pub proof fn reach_is_transitive(stakes: [Stake], a: Int, b: Int, c: Int) {
  require reaches(stakes, a, b), reaches(stakes, b, c)
  claim reaches(stakes, a, c)
  prove every first: Route {
    every second: Route {
      if is_route(stakes, first.companies, a, b) and is_route(stakes, second.companies, b, c) {
        reaches(stakes, a, c)
      }
    }
  } by {
    routes_join(stakes, first.companies, second.companies, a, b, c)
  }
}

pub proof fn joins_through(stakes: [Stake], start: Int, near: Int, far: Int, is_forward: Bool) {
  require is_joined(stakes, start, near, is_forward)
  require leads_to(stakes, near, far, is_forward)
  claim is_joined(stakes, start, far, is_forward)

  // The route grows at its end, or going backward, at its start.
  if is_forward {
    stake_reaches(stakes, near, far)
    reach_is_transitive(stakes, start, near, far)
  } else {
    stake_reaches(stakes, far, near)
    reach_is_transitive(stakes, far, near, start)
  }
}

// What's passed on by every stake is passed on to all that can be reached.
pub proof fn carries_along(stakes: [Stake], from: Int, to: Int, is_kept: fn(Int) -> Bool) {
  require reaches(stakes, from, to), is_kept(from)
  require every stake in stakes {
    if is_kept(stake.owner) { is_kept(stake.company) }
  }

  claim is_kept(to)
  prove every route: Route {
    if is_route(stakes, route.companies, from, to) { is_kept(to) }
  } by {
    prove every at in 0..route.companies.size { is_kept(route.companies[at]) }
  }
}

// No reach is lost if each stake has a route to take its place.
pub proof fn reach_survives(was: [Stake], now: [Stake], from: Int, to: Int) {
  require reaches(was, from, to), every stake in was { reaches(now, stake.owner, stake.company) }
  claim reaches(now, from, to)

  reaches_itself(now, from)
  prove every stake in was {
    if reaches(now, from, stake.owner) { reaches(now, from, stake.company) }
  } by {
    reach_is_transitive(now, from, stake.owner, stake.company)
  }

  carries_along(was, from, to, company => reaches(now, from, company))
}
