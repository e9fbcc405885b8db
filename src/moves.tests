import system { FakeDisk }
import ./groups { add_group_for, counts_from, members_of, size_of }
import ./layout { stakes }
import ./storage/scratch { in_new_store }

with Fs, Disk, FileInfo, FileControl = FakeDisk.new()

type Company = u32 where 1 <= it <= 4
type Group = u32 where 1 <= it <= 4

test "the counts equal the stakes, wherever the companies are moved" (
  held: Set<(Company, Company)>,
  moves: List<(Company, Group)>,
) {
  in_new_store((edit pager) => {
    var books = Books()
    ids: List<u32> = [1, 2, 3, 4]
    for company in ids { expect add_group_for(edit pager, company) == company }
    for (owner, company) in held {
      _ = stakes.add(edit pager, owner, company)
      books.count_stake(edit pager, owner, company)
    }

    var homes = Map.of(ids, id => (id, id))
    for (company, group) in moves {
      move_company(edit books, edit pager, company, group)
      homes[company] = group
    }

    for source in ids {
      members = ids.filter(company => homes[company] == source)
      expect members_of(edit pager, source).sorted() == members
      expect size_of(edit pager, source) == members.size

      var expected = List<(GroupId, u32)>()
      for target in ids {
        count = held.count(((a, b)) => homes[a] == source and homes[b] == target)
        if target != source and count > 0 { expected.push((target, u32(count))) }
      }

      expect counts_from(edit pager, source).sorted() == expected
    }
  })
}
