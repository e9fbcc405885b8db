import system { FakeDisk }
import ./books { Books }
import ./layout { companies_by_name, company_group, group_size }
import ./register
import ./storage/scratch { in_new_store }

with Fs, Disk, FileInfo, FileControl = FakeDisk.new()

// Companies 1 and 2 own each other, and both own 3. Then `spoil` breaks something, as a bug might.
fn expect_found(problem: Str, spoil: fn(edit Pager)) {
  in_new_store((edit pager) => {
    var books = Books()
    for (owner, company) in [("A", "B"), ("B", "A"), ("A", "C"), ("B", "C")] {
      _ = register.buy(edit books, edit pager, owner, company)
    }

    expect check(edit pager) succeeds
    spoil(edit pager)
    expect check(edit pager) fails Damage { problem }
  })
}

const wrong_groups = "the groups or their order don't match the stakes"

test "a group that should have been divided is found" {
  expect_found(wrong_groups, (edit pager) => stakes.remove(edit pager, 1))
}

test "groups that should have been fused are found" {
  expect_found(wrong_groups, (edit pager) => { _ = stakes.add(edit pager, 3, 1) })
}

test "a wrong count is found" {
  expect_found("the counts don't match the stakes", (edit pager) => {
    (source, target) = (groups.group_of(edit pager, 1), groups.group_of(edit pager, 3))
    var books = Books()
    books.uncount_stake(edit pager, source, target)
  })
}

test "one wrong word in the structure is found" {
  (field, id, value, problem) = each(
    (stakes.forward.chain.next, u32(1), u32(3), "a linked list is broken"),
    (stakes.forward.far_end, u32(1), u32(9), "a stake or a link isn't in its index"),
    (stakes.backward.chain.first, u32(3), u32(0), "a stake or a link is missing from a list"),
    (stakes.backward.chain.first, u32(1), u32(1), "a stake or a link is in the wrong list"),
    (companies_by_name.hash, u32(2), u32(0), "a company can't be found by its name"),
    (company_group, u32(3), u32(9), "a group lists a company that isn't its member"),
    (group_size, u32(1), u32(5), "a group has the wrong size"),
    (layout.group_position_high, u32(1), u32(1 << 30), "the groups' positions don't rise"),
    (layout.last_group, u32(1), u32(0), "a group is missing from the order"),
  )
  expect_found(problem, (edit pager) => field.set(edit pager, id, value))
}

// Stakes 3 and 4 are those in company 3.
test "sizes that are out of range, over 100% in all, or not in their total are found" {
  (first, second, total, problem) = each(
    (1_000_001, 0, 1_000_001, "a stake's size is out of range"),
    (0xffff_ffff, 1, 0, "a stake's size is out of range"),
    (600_000, 400_001, 1_000_001, "the stakes in a company total more than 100%"),
    (600_000, 400_001, 1_000_000, "the stakes in a company total more than 100%"),
    (600_000, 400_000, 999_999, "a company's total doesn't match its stakes"),
    (0, 0, 1, "a company's total doesn't match its stakes"),
  )
  expect_found(problem, (edit pager) => {
    layout.stake_size.set(edit pager, 3, u32(first))
    layout.stake_size.set(edit pager, 4, u32(second))
    layout.company_total.set(edit pager, 3, u32(total))
  })
}
