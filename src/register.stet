// The changes that can be made to a register of companies. Call them inside `pager.change`.
part proofs/register

import ./books { Books }
import ./division { may_need_division }
import ./edges
import ./fusion
import ./groups
import ./layout { CompanyId, GroupId }
import ./ledger { Holding, Ledger, is_before }
import ./names { Name, PlainName }
import ./order
import ./percent { Percent, Points, points_in, whole }
import ./routes { Stake, holds, reaches }
import ./storage/pager { Pager }

pub type Refusal =
  | already_held(Text, Text)
  | not_held(Text, Text)
  | unknown(Text)
  | oversubscribed(Text, Points)
  | holds_less(Text, Text, Percent)
  | has_no_size(Text, Text)

pub fn Refusal.message(self) -> Text {
  match self {
    :already_held(owner, company) => "{owner} already holds a stake in {company}"
    :not_held(owner, company) => "{owner} holds no stake in {company}"
    :unknown(name) => "no company is named {name}"
    :oversubscribed(company, total) =>
      "the stakes in {company} would total {percent.printed(total)}%"
    :holds_less(owner, company, held) => "{owner} holds only {held}% of {company}"
    :has_no_size(owner, company) => "{owner}'s stake in {company} has no size"
  }
}

// What a change did to the groups, with the number that it fused, or that it divided one into.
pub type Regrouping = unchanged | fused(Size) | divided(Size)

// ## Purchases

// Records a stake, or adds to a sized one. It adds either company if it's new.
pub fn buy(
  edit books: Books,
  edit pager: Pager,
  owner_name: PlainName,
  company_name: PlainName,
  size: Percent? = none,
) -> Regrouping {
  spec was = old books.ledger
  proved require if books.agrees { was.is_right() and was.has_right_sizes() }
  claim if succeeds and books.agrees { books.ledger.is_right() and books.ledger.has_right_sizes() }
  claim if succeeds and books.agrees {
    is_bought(was, books.ledger, owner_name, company_name, size)
  }

  // It never reports a division.
  claim if succeeds { result is not :divided(_) }

  // It's refused just if it's a second purchase that can't be added to the first, or else if the
  // company's total would be over 100%.
  claim if succeeds and books.agrees {
    may_buy(was.holding(books.ledger.stake_named(owner_name, company_name)), size)
  }

  claim if fails Refusal(refusal) and books.agrees {
    is_purchase_refusal(refusal, was, owner_name, company_name, size)
  }

  // A refusal changes nothing, since a list may go on to commit after one.
  claim if fails Refusal(_) {
    books.has_only_read(old books) and Pager.set_word never called
  }

  known = check_purchase(edit books, edit pager, owner_name, company_name, size)
  (owner, company) = add_newcomers(edit books, edit pager, owner_name, company_name, known)
  if known.held is :sized(had) and size is some(bought) {
    grown = Percent { points: had.points + bought.points }
    resize_stake(edit books, edit pager, owner, company, grown)
    return :unchanged
  }

  (source, target) = record_stake(edit books, edit pager, owner, company, size)
  regroup_after_purchase(edit books, edit pager, source, target)
}

// Just that stake is added, unless it's held, and it grows by just what was bought. The groups and
// counts are right for the stakes as they now are.
spec fn is_bought(was: Ledger, now: Ledger, owner: Name, company: Name, size: Percent?) -> Bool {
  named = now.stake_named(owner, company)
  now.stakes == (if was.holding(named) is :nothing { was.stakes + [named] } else { was.stakes })
    and now.sizes.has_resized(was.sizes, named, points_in(size).units)
    and (every name, id in was.ids { now.id(name) == id })
    and now.has_right_groups()
    and now.has_right_counts()
}

// Buying with a size adds to a sized stake. Any other second purchase is refused.
spec fn may_buy(held: Holding, size: Percent?) -> Bool {
  held is :nothing or (held is :sized(_) and size is not none)
}

spec fn is_purchase_refusal(
  refusal: Refusal,
  ledger: Ledger,
  owner: Name,
  company: Name,
  size: Percent?,
) -> Bool {
  named = ledger.stake_named(owner, company)
  ledger.ids.has(company)
    and if not ledger.ids.has(owner) or may_buy(ledger.holding(named), size) {
      refusal is :oversubscribed(name, total)
        and name == company
        and total.units == ledger.sizes.units_in(named.company) + points_in(size).units
        and total > 100
    } else {
      refusal == :already_held(owner, company)
    }
}

// What the register has on a purchase's two companies before it's made.
data Known { owner: CompanyId?, company: CompanyId?, held: Holding }

// Refuses the purchase, or returns what it looked up.
inline fn check_purchase(
  edit books: Books,
  edit pager: Pager,
  owner_name: Name,
  company_name: Name,
  size: Percent?,
) -> Known {
  spec was = old books.ledger
  proved require if books.agrees { was.has_right_sizes() }
  claim books.has_only_read(old books)
  claim if succeeds and books.agrees and result.company is some(id) {
    was.sizes.units_in(id) + points_in(size).units <= 100 * 10_000
  }

  owner = books.find_company(edit pager, owner_name)
  company = books.find_company(edit pager, company_name)
  held: Holding = match (owner, company) {
    (some(owner_id), some(company_id)) => books.holding(edit pager, owner_id, company_id)
    else => :nothing
  }

  if held is :unsized or (held is :sized(_) and size is none) {
    fail Refusal.already_held(owner_name, company_name)
  }

  if size is some(bought) and company is some(id) {
    total = books.total_in(edit pager, id) + bought.points
    if total > whole { fail Refusal.oversubscribed(company_name, total) }
  }

  Known { owner, company, held }
}

// Returns the owner and the company, after adding whichever isn't known.
inline fn add_newcomers(
  edit books: Books,
  edit pager: Pager,
  owner_name: PlainName,
  company_name: PlainName,
  known: Known,
) -> (CompanyId, CompanyId) {
  spec was = old books.ledger
  proved require if books.agrees {
    was.is_right()
      and was.has_right_sizes()
      and known.owner == was.ids.get(owner_name)
      and known.company == was.ids.get(company_name)
      and known.held
        == if known.owner is none or known.company is none {
          :nothing
        } else {
          was.holding(was.stake_named(owner_name, company_name))
        }
  }

  claim if succeeds and books.agrees { old books.agrees }
  claim if succeeds and books.agrees {
    has_only_added_companies(was, books.ledger)
      and books.ledger.has_right_sizes()
      and books.ledger.ids.get(owner_name) == result.0
      and books.ledger.ids.get(company_name) == result.1
      and books.ledger.holding(Stake { owner: result.0, company: result.1 }) == known.held
      and (known.company is not none or was.sizes.units_in(result.1) == 0)
  }

  owner = known.owner else add_newcomer(edit books, edit pager, owner_name, is_owner: true)
  company = if company_name == owner_name {
    owner
  } else {
    known.company else add_newcomer(edit books, edit pager, company_name, is_owner: false)
  }

  (owner, company)
}

// A new owner goes first in the order, and any other new company last, so that its first stake
// needs no search.
fn add_newcomer(
  edit books: Books,
  edit pager: Pager,
  name: PlainName,
  is_owner: Bool,
) -> CompanyId {
  spec was = old books.ledger
  proved require if books.agrees { was.is_right() and not was.ids.has(name) }
  claim if succeeds and books.agrees {
    old books.agrees
      and has_only_added_companies(was, books.ledger)
      and books.ledger.ids.get(name) == result
  }

  company = books.add_company(edit pager, name, is_first: is_owner)
  proof if books.agrees {
    newcomer_breaks_nothing(was, name, company, books.ledger.group(company))
  }

  company
}

// Adds a stake that isn't held, and counts it. Returns the owner's group and the company's.
fn record_stake(
  edit books: Books,
  edit pager: Pager,
  owner: CompanyId,
  company: CompanyId,
  size: Percent?,
) -> (GroupId, GroupId) {
  spec was = old books.ledger
  spec stake = Stake { owner, company }
  proved require if books.agrees {
    was.is_right()
      and was.has_right_sizes()
      and was.homes.has(owner)
      and was.homes.has(company)
      and was.holding(stake) is :nothing
      and has_room_for(was, stake, size)
  }

  claim if succeeds and books.agrees { old books.agrees }
  claim if succeeds and books.agrees {
    now = books.ledger
    now.is_right_but_for_order(result.0, result.1)
      and now.stakes == was.stakes + [stake]
      and identical(now.ids, was.ids)
      and now.has_right_sizes()
      and now.sizes.has_resized(was.sizes, stake, points_in(size).units)
  }

  books.add_stake(edit pager, owner, company)
  spec added = books.ledger
  if size is not none { books.set_size(edit pager, owner, company, size) }
  spec sized = books.ledger
  (source, target) = (books.group_of(edit pager, owner), books.group_of(edit pager, company))
  books.count_stake(edit pager, source, target)

  proof if books.agrees {
    ledger.sizes_are_right(was, owner, company)
    if size is not none { ledger.resizing_keeps_sizes(added, sized, stake, size) }
    purchase_breaks_only_order(was, books.ledger, stake)
  }

  (source, target)
}

fn regroup_after_purchase(
  edit books: Books,
  edit pager: Pager,
  source: GroupId,
  target: GroupId,
) -> Regrouping {
  spec was = old books.ledger
  proved require if books.agrees {
    was.is_right_but_for_order(source, target) and was.has_right_sizes()
  }

  claim if succeeds and books.agrees { old books.agrees }
  claim if succeeds and books.agrees {
    now = books.ledger
    now.is_right()
      and now.has_right_groups()
      and now.has_right_sizes()
      and identical(now.stakes, was.stakes)
      and identical(now.sizes, was.sizes)
      and identical(now.ids, was.ids)
  }

  parts = fusion.absorb_stake(edit books, edit pager, source, target)
  proof if books.agrees { ledger.groups_are_right(books.ledger) }

  :fused(parts else return :unchanged)
}

// ## Sales

// Sells that much of a stake, or with no size, all of it. Both companies stay in the register.
pub fn sell(
  edit books: Books,
  edit pager: Pager,
  owner_name: Name,
  company_name: Name,
  size: Percent? = none,
) -> Regrouping {
  spec was = old books.ledger
  spec stake = was.stake_named(owner_name, company_name)
  proved require if books.agrees { was.is_right() and was.has_right_sizes() }
  claim if succeeds and books.agrees { books.ledger.is_right() and books.ledger.has_right_sizes() }
  claim if succeeds and books.agrees { is_sold(was, books.ledger, stake, size) }

  // It never reports a fusion.
  claim if succeeds { result is not :fused(_) }

  // It's refused just if there's no such stake, or that much of it isn't known to be held.
  claim if succeeds and books.agrees { sale_refusal(was, owner_name, company_name, size) is none }
  claim if fails Refusal(refusal) and books.agrees {
    sale_refusal(was, owner_name, company_name, size) == refusal
  }

  // A refusal changes nothing.
  claim if fails Refusal(_) {
    books.has_only_read(old books) and Pager.set_word never called
  }

  // No company leaves its group, unless the stake was inside that group.
  claim if succeeds and books.agrees { keeps_other_groups(was, books.ledger, stake) }

  // It follows no stakes but those of the companies in the seller's group.
  claim before Books.follow_stake(now, _, lead) {
    if now.agrees { was.group(lead.company) == was.group(stake.owner) }
  }

  claim before Books.neighbors(now, _, member, _, _) {
    if now.agrees { was.group(member) == was.group(stake.owner) }
  }

  claim never uses edges.Direction.follow except [Books.follow_stake]
  claim never uses edges.Direction.neighbors except [Books.neighbors]

  // A sale reexamines one group at most, and only if it found both companies in that group.
  claim division.reexamine.calls.size <= 1
  claim before division.reexamine(_, _, seller, sold) {
    any Books.group_of(_, _, asked) returned group {
      asked == seller and Books.group_of(_, _, sold) returned group
    }
  }

  // It has no other way to move a company, or to add, remove or reorder a group.
  claim never uses groups.set_group except [division.reexamine]
  claim never uses groups.add_group except [division.reexamine]
  claim never uses groups.remove_group except [division.reexamine]
  claim never uses order.insert except [division.reexamine]
  claim never uses order.remove except [division.reexamine]

  (owner, company, held) = check_sale(edit books, edit pager, owner_name, company_name, size)
  if held is some(had) {
    left = Percent.of(had.points - (size else had).points)
    resize_stake(edit books, edit pager, owner, company, left)
    if left is not none { return :unchanged }
  }

  (source, target) = erase_stake(edit books, edit pager, owner, company)
  if source != target { return :unchanged }
  prove if books.agrees {
    owner == stake.owner and identical(books.ledger.homes, was.homes)
  }

  regroup_after_sale(edit books, edit pager, owner, company)
}

// Just that stake shrinks, by just what was sold, and it's gone if nothing is left. The groups and
// counts are right for the stakes as they now are.
spec fn is_sold(was: Ledger, now: Ledger, stake: Stake, size: Percent?) -> Bool {
  units_sold = if size is some(sold) { sold.points.units } else { was.sizes.units_of(stake) }
  now.sizes.has_resized(was.sizes, stake, -units_sold)
    and (if units_sold < was.sizes.units_of(stake) {
      now.stakes == was.stakes
    } else {
      is_permutation(now.stakes + [stake], was.stakes)
    })
    and now.has_right_groups()
    and now.has_right_counts()
}

spec fn keeps_other_groups(was: Ledger, now: Ledger, sold: Stake) -> Bool {
  every other, group in was.homes {
    now.homes.get(other) == group or was.group(sold.owner) == group == was.group(sold.company)
  }
}

spec fn sale_refusal(ledger: Ledger, owner: Name, company: Name, size: Percent?) -> Refusal? {
  if not ledger.ids.has(owner) { return :unknown(owner) }
  if not ledger.ids.has(company) { return :unknown(company) }
  held = ledger.holding(ledger.stake_named(owner, company))
  if held is :nothing { return :not_held(owner, company) }
  sold = size else return none
  :sized(had) = held else return :has_no_size(owner, company)
  if had.points < sold.points { :holds_less(owner, company, had) } else { none }
}

// Refuses the sale, or returns the owner, the company and the stake's size if it has one.
inline fn check_sale(
  edit books: Books,
  edit pager: Pager,
  owner_name: Name,
  company_name: Name,
  size: Percent?,
) -> (CompanyId, CompanyId, Percent?) {
  owner = books.find_company(edit pager, owner_name) else fail Refusal.unknown(owner_name)
  company = books.find_company(edit pager, company_name) else fail Refusal.unknown(company_name)
  match books.holding(edit pager, owner, company) {
    :nothing => fail Refusal.not_held(owner_name, company_name)
    :unsized if size is not none => fail Refusal.has_no_size(owner_name, company_name)
    :unsized => (owner, company, none)
    :sized(had) if points_in(size) > had.points =>
      fail Refusal.holds_less(owner_name, company_name, had)
    :sized(had) => (owner, company, had)
  }
}

// The opposite of `record_stake`, for a stake that has no size.
fn erase_stake(
  edit books: Books,
  edit pager: Pager,
  owner: CompanyId,
  company: CompanyId,
) -> (GroupId, GroupId) {
  spec was = old books.ledger
  spec stake = Stake { owner, company }
  proved require if books.agrees {
    was.is_right() and was.has_right_sizes() and was.holding(stake) is :unsized
  }

  claim if succeeds and books.agrees {
    now = books.ledger
    now.has_right_sizes()
      and identical(now.sizes, was.sizes)
      and identical(now.homes, was.homes)
      and result == (was.group(owner), was.group(company))
      and is_permutation(now.stakes + [stake], was.stakes)
      and if result.0 == result.1 {
        may_need_division(now, owner, company)
      } else {
        now.is_right() and now.has_right_groups()
      }
  }

  books.remove_stake(edit pager, owner, company)
  (source, target) = (books.group_of(edit pager, owner), books.group_of(edit pager, company))
  books.uncount_stake(edit pager, source, target)

  proof if books.agrees {
    sale_breaks_one_group(was, books.ledger, stake)
    ledger.sizes_survive(was, books.ledger)
    if source != target { ledger.groups_are_right(books.ledger) }
  }

  (source, target)
}

// For a sale inside a group.
fn regroup_after_sale(
  edit books: Books,
  edit pager: Pager,
  owner: CompanyId,
  company: CompanyId,
) -> Regrouping {
  spec was = old books.ledger
  proved require if books.agrees {
    may_need_division(was, owner, company) and was.has_right_sizes()
  }

  claim if succeeds and books.agrees {
    now = books.ledger
    now.is_right()
      and now.has_right_groups()
      and now.has_right_sizes()
      and now.has_only_divided(was, was.group(owner))
  }

  pieces = division.reexamine(edit books, edit pager, owner, company)
  proof if books.agrees { ledger.groups_are_right(books.ledger) }

  :divided(pieces else return :unchanged)
}

// ## Sizes

// Changes the size of a stake that's held, or takes its size away.
fn resize_stake(
  edit books: Books,
  edit pager: Pager,
  owner: CompanyId,
  company: CompanyId,
  size: Percent?,
) {
  spec was = old books.ledger
  spec stake = Stake { owner, company }
  proved require if books.agrees {
    was.is_right()
      and was.has_right_sizes()
      and holds(was.stakes, owner, company)
      and has_room_for(was, stake, size)
  }

  claim if succeeds and books.agrees { old books.agrees }
  claim if succeeds and books.agrees {
    now = books.ledger
    now.is_right()
      and now.has_right_groups()
      and now.has_right_sizes()
      and identical(now, Ledger { ..was, sizes: now.sizes })
      and now.sizes.has_resized(was.sizes, stake, points_in(size).units - was.sizes.units_of(stake))
  }

  books.set_size(edit pager, owner, company, size)
  proof if books.agrees {
    ledger.resizing_keeps_sizes(was, books.ledger, stake, size)
    resizing_breaks_nothing(was, books.ledger)
  }
}

// Whether the stake could have that size, without taking its company over 100%.
spec fn has_room_for(ledger: Ledger, stake: Stake, size: Percent?) -> Bool {
  ledger.sizes.units_in(stake.company) - ledger.sizes.units_of(stake) + points_in(size).units
    <= 100 * 10_000
}
