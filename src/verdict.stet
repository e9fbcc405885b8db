// Judges groups and counts from the stakes alone, for the `check` command. It shares no search with
// fusion and division.
//
// Companies are numbered from 0 here, and `ranks[company]` is its group's place in the order.
part proofs/paths

import graph
import ./routes { Route, Stake, is_joined, is_route, reaches }

// The number of stakes from one rank to another.
pub type Counts = Map<(Size, Size), Int>

pub fn are_groups_right(stakes: [Stake], ranks: [Size]) -> Bool {
  require stakes.all(stake => stake.owner < ranks.size and stake.company < ranks.size)

  // Two companies share a group exactly when each can be reached from the other.
  claim if result {
    every a in 0..ranks.size {
      every b in 0..ranks.size {
        (ranks[a] == ranks[b]) == (reaches(stakes, a, b) and reaches(stakes, b, a))
      }
    }
  }

  // If no stake leads to an earlier group, no loop passes through two groups.
  if not stakes.all(stake => ranks[stake.owner] <= ranks[stake.company]) { return false }

  leaders = choose_leaders(ranks)
  if not are_all_joined(stakes, ranks, leaders, is_forward: true) { return false }
  if not are_all_joined(stakes, ranks, leaders, is_forward: false) { return false }

  prove every a in 0..ranks.size {
    every b in 0..ranks.size {
      (ranks[a] == ranks[b]) == (reaches(stakes, a, b) and reaches(stakes, b, a))
    }
  } by {
    shares_group_exactly(stakes, ranks, leaders, a, b)
  }

  true
}

// Returns one member for each rank. Any will do.
fn choose_leaders(ranks: [Size]) -> List<Size> {
  var leaders = List<Size>.filled((ranks.max() else return []) + 1, 0)
  for company, rank in ranks { leaders[rank] = company }
  leaders
}

// Whether each group's leader reaches all of its members, or going backward, they all reach it.
fn are_all_joined(stakes: [Stake], ranks: [Size], leaders: [Size], is_forward: Bool) -> Bool {
  require ranks.all(rank => rank < leaders.size)
  claim if result {
    every company in 0..ranks.size {
      is_joined(stakes, leaders[ranks[company]], company, is_forward)
    }
  }

  var is_marked = List.filled_by(ranks.size, company => leaders[ranks[company]] == company)
  prove every company in 0..ranks.size { reaches(stakes, company, company) } by {
    routes.reaches_itself(stakes, company)
  }

  for at in search_order(stakes, ranks, leaders, is_forward) {
    invariant every company in 0..ranks.size {
      if is_marked[company] {
        is_joined(stakes, leaders[ranks[company]], company, is_forward)
      }
    }

    (near, far) = stakes[at].ends(is_forward)
    if is_marked[near] and ranks[near] == ranks[far] {
      proof routes.joins_through(stakes, leaders[ranks[near]], near, far, is_forward)
      is_marked[far] = true
    }
  }

  is_marked.all(marked => marked)
}

// The indexes of the stakes inside groups, in the order that a search from the leaders meets them.
// Nothing is proved about this. A bad order could only make good groups fail the check.
fn search_order(stakes: [Stake], ranks: [Size], leaders: [Size], is_forward: Bool) -> List<Size> {
  var inside = List<Size>(), steps = List<(Int, Int)>()
  for at, stake in stakes {
    if ranks[stake.owner] != ranks[stake.company] { continue }
    inside.push(at)
    steps.push(stake.ends(is_forward))
  }

  network = graph.Graph.from_edges(ranks.size, steps) else panic("there are at most 2^30 stakes")
  var times = List.filled(ranks.size, ranks.size)

  // allow(slow-guard): the search takes longer than the test of its starts.
  for time, company in network.reachable(ranks.map(rank => Int(leaders[rank]))) {
    times[company] = time
  }

  inside.sort_by_int(at => times[stakes[at].ends(is_forward).0])
  inside
}

pub spec fn stakes_between(stakes: [Stake], ranks: [Size], source: Int, target: Int) -> Int {
  stakes.count(stake => ranks.get(stake.owner) == source and ranks.get(stake.company) == target)
}

pub fn are_counts_right(stakes: [Stake], ranks: [Size], counts: Counts) -> Bool {
  // Every count between groups equals the stakes that it stands for.
  claim if result {
    every source: Size {
      every target: Size {
        source == target
          or (counts.get((source, target)) else 0) == stakes_between(stakes, ranks, source, target)
      }
    }
  }

  var found = Counts()
  for at, stake in stakes {
    invariant every source: Size {
      every target: Size {
        source == target
          or (found.get((source, target)) else 0)
            == stakes_between(stakes[..at], ranks, source, target)
      }
    }

    ends = (ranks[stake.owner], ranks[stake.company])
    if ends.0 != ends.1 { found.increment(ends) }
  }

  found == counts
}
