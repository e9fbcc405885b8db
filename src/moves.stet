// Moves companies between groups. The counts stay exact, wherever they're moved to.
part proofs/moves

import ./books { Books }
import ./layout { CompanyId, GroupId }
import ./ledger { Ledger, neighbors_in }
import ./routes { Stake }
import ./storage/pager { Pager }

// Moves a company to another group, and each of its stakes to the count that it now belongs in.
pub fn move_company(edit books: Books, edit pager: Pager, company: CompanyId, to: GroupId) {
  spec was = old books.ledger
  claim if books.agrees { old books.agrees }
  claim if succeeds {
    identical(books.ledger, Ledger {
      ..was,
      homes: was.homes.with_entry(company, to),
      counts: books.ledger.counts,
    })
  }

  claim if succeeds and books.agrees and was.has_right_counts() { books.ledger.has_right_counts() }

  from = books.group_of(edit pager, company)
  holdings = books.neighbors(edit pager, company, is_forward: true)
  owners = books.neighbors(edit pager, company, is_forward: false)
  spec start = books
  spec (held_ids, owner_ids) = (holdings.map(id => Int(id)), owners.map(id => Int(id)))

  for at, held in holdings {
    invariant books.has_only_counted(start)
    invariant if books.agrees {
      has_moved(was, books.ledger, company, to, held_ids[..at], [])
    }

    if held == company { continue }
    target = books.group_of(edit pager, held)
    books.uncount_stake(edit pager, from, target)
    books.count_stake(edit pager, to, target)
  }

  for at, owner in owners {
    invariant books.has_only_counted(start)
    invariant if books.agrees {
      has_moved(was, books.ledger, company, to, held_ids, owner_ids[..at])
    }

    if owner == company { continue }
    source = books.group_of(edit pager, owner)
    books.uncount_stake(edit pager, source, from)
    books.count_stake(edit pager, source, to)
  }

  books.set_group(edit pager, company, to)
  proof if books.agrees and was.has_right_counts() {
    counts_follow_move(was, books.ledger, company, to, held_ids, owner_ids)
  }
}
