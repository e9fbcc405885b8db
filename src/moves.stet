// Moves companies between groups. The counts stay exact, wherever they're moved to.
import ./books { Books }
import ./layout { CompanyId, GroupId }
import ./storage/pager { Pager }

// Moves a company to another group, and each of its stakes to the count that it now belongs in.
pub fn move_company(edit books: Books, edit pager: Pager, company: CompanyId, to: GroupId) {
  from = books.group_of(edit pager, company)
  for held in books.neighbors(edit pager, company, is_forward: true) {
    if held == company { continue }
    target = books.group_of(edit pager, held)
    books.uncount_stake(edit pager, from, target)
    books.count_stake(edit pager, to, target)
  }

  for owner in books.neighbors(edit pager, company, is_forward: false) {
    if owner == company { continue }
    source = books.group_of(edit pager, owner)
    books.uncount_stake(edit pager, source, from)
    books.count_stake(edit pager, source, to)
  }

  books.set_group(edit pager, company, to)
}
