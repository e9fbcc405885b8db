import ./verdict

type Company = u32 where it < 7

// The proof leaves out that no piece is empty, and that the search ends without a panic.
test "the pieces pass the check, and are as many as their count says" (
  pairs: List<(Company, Company)>,
) {
  var holdings = Holdings()
  for next in 0..7 {
    for (owner, company) in pairs {
      if owner == next { holdings.add(company) }
    }

    holdings.end_company()
  }

  Pieces { ranks, count } = holdings.pieces()
  expect verdict.are_groups_right(pairs.map(((owner, company)) => Stake { owner, company }), ranks)
  expect Set.of(ranks).keys().sorted() == List.filled_by(count, piece => piece)
}
