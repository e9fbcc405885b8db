import ./verdict

type Company = u32 where it < 7

// The proof leaves out the sizes, and that the search ends without a panic.
test "the pieces pass the check, and have their sizes" (pairs: List<(Company, Company)>) {
  var holdings = Holdings()
  for next in 0..7 {
    for (owner, company) in pairs {
      if owner == next { holdings.add(company) }
    }

    holdings.end_company()
  }

  Pieces { ranks, sizes } = holdings.pieces()
  expect verdict.are_groups_right(pairs.map(((owner, company)) => Stake { owner, company }), ranks)
  for piece, size in sizes {
    expect size > 0 and size == ranks.count(rank => rank == piece)
  }
}
