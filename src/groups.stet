// The groups and their members. Which companies belong together is decided elsewhere.
import ./layout {
  CompanyId, GroupId, company_group, group_members, group_size, group_table, link_count, links,
  stakes,
}
import ./storage/pager { Pager }

pub fn group_of(edit pager: Pager, company: CompanyId) -> GroupId {
  company_group.get(edit pager, company)
}

pub fn size_of(edit pager: Pager, group: GroupId) -> u32 { group_size.get(edit pager, group) }

pub fn members_of(edit pager: Pager, group: GroupId) -> List<CompanyId> {
  group_members.items(edit pager, group)
}

// Adds a group that has no members, and no place in the order yet.
pub fn add_group(edit pager: Pager) -> GroupId { group_table.add(edit pager) }

// Removes a group that has been emptied and taken out of the order.
pub fn remove_group(edit pager: Pager, group: GroupId) {
  if size_of(edit pager, group) > 0 { panic("only an empty group is removed") }
  group_table.remove(edit pager, group)
}

// Gives a company that has no stakes yet a group of its own.
pub fn add_group_for(edit pager: Pager, company: CompanyId) -> GroupId {
  group = add_group(edit pager)
  add_member(edit pager, group, company)
  group
}

fn add_member(edit pager: Pager, group: GroupId, company: CompanyId) {
  company_group.set(edit pager, company, group)
  group_members.add(edit pager, group, company)
  group_size.set(edit pager, group, size_of(edit pager, group) + 1)
}

pub fn set_group(edit pager: Pager, company: CompanyId, to: GroupId) {
  from = group_of(edit pager, company)
  group_members.remove(edit pager, from, company)
  group_size.set(edit pager, from, size_of(edit pager, from) - 1)
  add_member(edit pager, to, company)
}

// Returns each group that this one holds stakes in, with the number of those stakes.
pub fn counts_from(edit pager: Pager, group: GroupId) -> List<(GroupId, u32)> {
  links.forward.chain.items(edit pager, group)
    .map(link => (links.target(edit pager, link), link_count.get(edit pager, link)))
}
