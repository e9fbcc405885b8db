// What it means for one company to be reached from another through stakes.

pub data Stake { owner: Size, company: Size }

pub spec data Route { companies: List<Int> }

pub spec fn holds(stakes: [Stake], owner: Int, company: Int) -> Bool {
  any stake in stakes { stake.owner == owner and stake.company == company }
}

pub spec fn without_stake(stakes: [Stake], stake: Stake) -> [Stake] {
  at = stakes.find_where(held => held == stake) else return stakes
  stakes.without(at)
}

pub spec fn is_route(stakes: [Stake], companies: [Int], from: Int, to: Int) -> Bool {
  companies.size > 0
    and companies[0] == from
    and companies[companies.size - 1] == to
    and every at in 1..companies.size { holds(stakes, companies[at - 1], companies[at]) }
}

pub spec fn reaches(stakes: [Stake], from: Int, to: Int) -> Bool {
  opaque
  any route: Route { is_route(stakes, route.companies, from, to) }
}

pub fn Stake.ends(self, is_forward: Bool) -> (Size, Size) {
  if is_forward { (@owner, @company) } else { (@company, @owner) }
}

pub proof fn route_shows_reach(stakes: [Stake], route: Route, from: Int, to: Int) {
  require is_route(stakes, route.companies, from, to)
  claim reaches(stakes, from, to)
}

pub proof fn reaches_itself(stakes: [Stake], company: Int) {
  claim reaches(stakes, company, company)

  route_shows_reach(stakes, Route { companies: [company] }, company, company)
}

pub proof fn stake_reaches(stakes: [Stake], owner: Int, company: Int) {
  require holds(stakes, owner, company)
  claim reaches(stakes, owner, company)

  route_shows_reach(stakes, Route { companies: [owner, company] }, owner, company)
}

proof fn routes_join(stakes: [Stake], first: [Int], second: [Int], a: Int, b: Int, c: Int) {
  require is_route(stakes, first, a, b), is_route(stakes, second, b, c)
  claim reaches(stakes, a, c)

  route_shows_reach(stakes, Route { companies: first + second[1..] }, a, c)
}

pub proof fn reach_is_transitive(stakes: [Stake], a: Int, b: Int, c: Int) {
  require reaches(stakes, a, b), reaches(stakes, b, c)
  claim reaches(stakes, a, c)
  prove every first: Route {
    every second: Route {
      if is_route(stakes, first.companies, a, b) and is_route(stakes, second.companies, b, c) {
        reaches(stakes, a, c)
      }
    }
  } by {
    routes_join(stakes, first.companies, second.companies, a, b, c)
  }
}
