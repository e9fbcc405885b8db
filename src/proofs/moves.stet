part of moves

// How many of a company's neighbors are in a group, leaving out the company itself.
spec fn count_in(ledger: Ledger, neighbors: [Int], company: Int, group: GroupId) -> Int {
  neighbors.count(other => other != company and ledger.group(other) == group)
}

// What a count gains once a moving company's stakes in `held`, and those of `owners` in it, are
// moved.
spec fn gain(
  was: Ledger,
  company: Int,
  to: GroupId,
  held: [Int],
  owners: [Int],
  source: GroupId,
  target: GroupId,
) -> Int {
  from = was.group(company)
  (outgoing, incoming) =
    (count_in(was, held, company, target), count_in(was, owners, company, source))
  (if source == to { outgoing } else { 0 })
    - (if source == from { outgoing } else { 0 })
    + (if target == to { incoming } else { 0 })
    - (if target == from { incoming } else { 0 })
}

spec fn has_moved(
  was: Ledger,
  now: Ledger,
  company: Int,
  to: GroupId,
  held: [Int],
  owners: [Int],
) -> Bool {
  every source: GroupId {
    every target: GroupId {
      now.count(source, target)
        == was.count(source, target)
          + if source == target { 0 } else { gain(was, company, to, held, owners, source, target) }
    }
  }
}

proof fn gain_is_exact(
  was: Ledger,
  now: Ledger,
  stakes: [Stake],
  company: CompanyId,
  to: GroupId,
  source: GroupId,
  target: GroupId,
) {
  require identical(now.homes, was.homes.with_entry(company, to)), source != target
  claim now.count_among(stakes, source, target)
    == was.count_among(stakes, source, target) + gain(
      was,
      company,
      to,
      neighbors_in(stakes, company, true),
      neighbors_in(stakes, company, false),
      source,
      target,
    )
  decreases stakes.size

  if stakes.size > 0 {
    gain_is_exact(was, now, stakes[..stakes.size - 1], company, to, source, target)
  }
}

proof fn counts_follow_move(
  was: Ledger,
  now: Ledger,
  company: CompanyId,
  to: GroupId,
  held: [Int],
  owners: [Int],
) {
  require was.has_right_counts(), identical(now.stakes, was.stakes)
  require identical(now.homes, was.homes.with_entry(company, to))
  require is_permutation(held, neighbors_in(was.stakes, company, true))
  require is_permutation(owners, neighbors_in(was.stakes, company, false))
  require has_moved(was, now, company, to, held, owners)
  claim now.has_right_counts()

  prove every source: GroupId {
    every target: GroupId {
      now.count(source, target)
        == if source == target { 0 } else { now.count_among(now.stakes, source, target) }
    }
  } by {
    if source != target {
      gain_is_exact(was, now, was.stakes, company, to, source, target)
    }
  }
}
