import ./model { Model }
import ./routes

type Company = Int where 0 <= it < 4

fn as_stakes(pairs: [(Company, Company)]) -> List<Stake> {
  pairs.map(((owner, company)) => Stake { owner, company })
}

// The proof says that it never accepts wrong groups. This also shows that it accepts right ones.
test "of all the ways to rank four companies, it accepts just the right ones" (
  pairs: List<(Company, Company)>,
) {
  var model = Model { companies: Set.of(List.filled_by(4, company => "{company}")) }
  for (owner, company) in pairs { model.buy("{owner}", "{company}") }
  circles = model.groups()
  homes = List.filled_by(4, company => circles.find_where(group => group.has("{company}")))

  var accepted = 0
  for choice in 0..256 {
    ranks = List.filled_by(4, company => Size((choice >> (2 * company)) % 4))
    var is_right = pairs.all(((owner, company)) => ranks[owner] <= ranks[company])
    for a in 0..4 {
      for b in 0..4 {
        is_right = is_right and (ranks[a] == ranks[b]) == (homes[a] == homes[b])
      }
    }

    expect are_groups_right(as_stakes(pairs), ranks) == is_right
    accepted += Int(is_right)
  }

  expect accepted > 0
}

expect are_groups_right([], [])

// Rank 0 has no members, so it has no leader to search from.
expect are_groups_right(as_stakes([(1, 0), (0, 2), (2, 1)]), [1, 1, 1])

test "a count that's wrong, missing or needless is refused" {
  stakes = as_stakes([(0, 1), (1, 0), (0, 2), (1, 2)])
  expect are_counts_right(stakes, [0, 0, 1], Map.of_pairs([((0, 1), 2)]))
  expect not are_counts_right(stakes, [0, 0, 1], Map.of_pairs([((0, 1), 1)]))
  expect not are_counts_right(stakes, [0, 0, 1], Map())
  expect not are_counts_right(stakes, [0, 0, 1], Map.of_pairs([((0, 1), 2), ((1, 0), 0)]))
}
