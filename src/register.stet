// The changes that can be made to a register of companies. Call them inside `pager.change`.
import ./layout { CompanyId, stakes }
import ./names { Name }
import ./storage/pager { Pager }

pub type Refusal = already_held(Text, Text)

pub fn Refusal.message(self) -> Text {
  match self {
    :already_held(owner, company) => "{owner} already holds a stake in {company}"
  }
}

fn find_or_add(edit pager: Pager, name: Name) -> CompanyId {
  names.find_company(edit pager, name) else names.add_company(edit pager, name)
}

// Records a stake, and adds either company if it's new.
pub fn buy(edit pager: Pager, owner_name: Name, company_name: Name) {
  owner = find_or_add(edit pager, owner_name)
  company = find_or_add(edit pager, company_name)
  if stakes.find(edit pager, owner, company) is not none {
    fail Refusal.already_held(owner_name, company_name)
  }

  _ = stakes.add(edit pager, owner, company)
}
