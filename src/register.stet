// The changes that can be made to a register of companies. Call them inside `pager.change`.
import ./fusion
import ./groups { group_of }
import ./layout { CompanyId, stakes }
import ./names { Name }
import ./order
import ./storage/pager { Pager }

pub type Refusal = already_held(Text, Text) | unknown(Text)

pub fn Refusal.message(self) -> Text {
  match self {
    :already_held(owner, company) => "{owner} already holds a stake in {company}"
    :unknown(name) => "no company is named {name}"
  }
}

// What a change did to the groups, with the number that it fused.
pub type Regrouping = unchanged | fused(Size)

pub fn known_company(edit pager: Pager, name: Name) -> CompanyId {
  names.find_company(edit pager, name) else fail Refusal.unknown(name)
}

type Role = owner | owned

// A new owner goes first in the order, and any other new company last, so that its first stake
// needs no search.
fn find_or_add(edit pager: Pager, name: Name, role: Role) -> CompanyId {
  if names.find_company(edit pager, name) is some(company) { return company }
  company = names.add_company(edit pager, name)
  anchor = if role is :owner { none } else { order.last(edit pager) }
  group = groups.add_group_for(edit pager, company)
  order.insert(edit pager, anchor, group)
  company
}

// Records a stake, and adds either company if it's new.
pub fn buy(edit pager: Pager, owner_name: Name, company_name: Name) -> Regrouping {
  owner = find_or_add(edit pager, owner_name, :owner)
  company = find_or_add(edit pager, company_name, :owned)
  if stakes.find(edit pager, owner, company) is not none {
    fail Refusal.already_held(owner_name, company_name)
  }

  _ = stakes.add(edit pager, owner, company)
  (source, target) = (group_of(edit pager, owner), group_of(edit pager, company))
  groups.count_stake(edit pager, source, target)
  :fused(fusion.absorb_stake(edit pager, source, target) else return :unchanged)
}
