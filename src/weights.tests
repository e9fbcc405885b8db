import system { FakeDisk }
import ./groups
import ./storage/scratch { in_new_store }

with Fs, Disk, FileInfo, FileControl = FakeDisk.new()

type Count = Int where 0 <= it <= 40
data Part { more_members: Count, owners: Count, holdings: Count }
type Parts = List<Part> where it.size <= 4

fn Part.weight(self) -> Int { 1 + @more_members + @owners + @holdings }

test "the part that stays has the most members and stakes" (parts: Parts) {
  in_new_store((edit pager) => {
    var ids = List<GroupId>(), pieces = List<List<CompanyId>>()
    for at, part in parts {
      members = List.filled_by(1 + part.more_members, number => u32(100 * (at + 1) + number))
      homes = members.map(member => groups.add_group_for(edit pager, member))
      for member in members { groups.set_group(edit pager, member, homes[0]) }
      for other in 0..part.owners {
        _ = stakes.add(edit pager, u32(other + 1), members[other % members.size])
      }

      for other in 0..part.holdings { _ = stakes.add(edit pager, members[0], u32(other + 1)) }
      ids.push(homes[0])
      pieces.push(members)
    }

    heaviest_at = parts.find_max_by(part => part.weight())
    expect heaviest_piece(edit pager, pieces) == heaviest_at
    expect heaviest_group(edit pager, ids) == heaviest_at.map(at => ids[at])
  })
}
