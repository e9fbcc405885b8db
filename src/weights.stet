// Which part of a fusion or a division should stay where it is, while the others' members move.
//
// Moving a company recounts each of its stakes, so a part's weight is its members and their stakes.
// No weight is stored. The parts are weighed up to a limit that rises until just one reaches it, so
// choosing takes time in proportion to what will move.
import ./layout { CompanyId, GroupId, group_members, stakes }
import ./storage/pager { Pager }

pub fn heaviest_group(edit pager: Pager, groups: [GroupId]) -> GroupId? {
  claim if succeeds {
    if result is some(group) { groups.has(group) } else { groups.size == 0 }
  }

  at = try heaviest(edit pager, groups.size, (edit pages, part, limit) => {
    members = group_members.items(edit pages, groups[part], at_most: limit)
    weigh(edit pages, members, limit)
  })

  groups[at]
}

// Returns its index.
pub fn heaviest_piece(edit pager: Pager, pieces: [List<CompanyId>]) -> Size? {
  heaviest(
    edit pager,
    pieces.size,
    (edit pages, part, limit) => weigh(edit pages, pieces[part], limit),
  )
}

fn heaviest<E>(
  edit pager: Pager,
  count: Size,
  weight_up_to: fn(edit Pager, Size, Size) -> Size fails E,
) -> Size? {
  claim if succeeds { (result is none) == (count == 0) }

  var rivals: List<Size> = List.filled_by(count, part => part), limit: Size = 16
  loop {
    invariant (rivals.size == 0) == (count == 0)

    weights = rivals.map(part => (part, weight_up_to(edit pager, part, limit)))
    heavy = weights.filter(((_, weight)) => weight == limit)
    if heavy.size <= 1 { return weights.max_by(((_, weight)) => weight)?.0 }
    rivals = heavy.map(((part, _)) => part)
    limit *= 2
  }
}

// Returns the weight, or `limit` if that's less.
fn weigh(edit pager: Pager, members: [CompanyId], limit: Size) -> Size {
  var weight: Size = 0
  for member in members {
    if weight == limit { break }
    weight += 1
    weight += stakes.forward.chain.size_up_to(edit pager, member, limit - weight)
    weight += stakes.backward.chain.size_up_to(edit pager, member, limit - weight)
  }

  weight
}
