// The changes that can be made to a register of companies. Call them inside `pager.change`.
import ./division
import ./fusion
import ./groups { group_of }
import ./layout { CompanyId, stakes }
import ./names { Name }
import ./order
import ./storage/pager { Pager }

pub type Refusal = already_held(Text, Text) | not_held(Text, Text) | unknown(Text)

pub fn Refusal.message(self) -> Text {
  match self {
    :already_held(owner, company) => "{owner} already holds a stake in {company}"
    :not_held(owner, company) => "{owner} holds no stake in {company}"
    :unknown(name) => "no company is named {name}"
  }
}

// What a change did to the groups, with the number that it fused, or that it divided one into.
pub type Regrouping = unchanged | fused(Size) | divided(Size)

pub fn known_company(edit pager: Pager, name: Name) -> CompanyId {
  names.find_company(edit pager, name) else fail Refusal.unknown(name)
}

type Role = owner | owned

// A new owner goes first in the order, and any other new company last, so that its first stake
// needs no search.
fn find_or_add(edit pager: Pager, name: Name, role: Role) -> CompanyId {
  if names.find_company(edit pager, name) is some(company) { return company }
  company = names.add_company(edit pager, name)
  anchor = if role is :owner { none } else { order.last(edit pager) }
  group = groups.add_group_for(edit pager, company)
  order.insert(edit pager, anchor, group)
  company
}

// Records a stake, and adds either company if it's new.
pub fn buy(edit pager: Pager, owner_name: Name, company_name: Name) -> Regrouping {
  owner = find_or_add(edit pager, owner_name, :owner)
  company = find_or_add(edit pager, company_name, :owned)
  if stakes.find(edit pager, owner, company) is not none {
    fail Refusal.already_held(owner_name, company_name)
  }

  _ = stakes.add(edit pager, owner, company)
  (source, target) = (group_of(edit pager, owner), group_of(edit pager, company))
  groups.count_stake(edit pager, source, target)
  :fused(fusion.absorb_stake(edit pager, source, target) else return :unchanged)
}

// Removes a stake. Both companies stay in the register.
pub fn sell(edit pager: Pager, owner_name: Name, company_name: Name) -> Regrouping {
  // A sale reexamines one group at most, and only if it found both companies in that group.
  claim division.reexamine.calls.size <= 1
  claim before division.reexamine(_, seller, sold) {
    any group_of(_, asked) returned group { asked == seller and group_of(_, sold) returned group }
  }

  // It has no other way to move a company, or to add, remove or reorder a group.
  claim never uses groups.move_company except [division.reexamine]
  claim never uses groups.add_group except [division.reexamine]
  claim never uses groups.remove_group except [division.reexamine]
  claim never uses order.insert except [division.reexamine]
  claim never uses order.remove except [division.reexamine]

  owner = known_company(edit pager, owner_name)
  company = known_company(edit pager, company_name)
  stake =
    stakes.find(edit pager, owner, company) else fail Refusal.not_held(owner_name, company_name)
  stakes.remove(edit pager, stake)

  (source, target) = (group_of(edit pager, owner), group_of(edit pager, company))
  if source != target {
    groups.uncount_stake(edit pager, source, target)
    return :unchanged
  }

  :divided(division.reexamine(edit pager, owner, company) else return :unchanged)
}
