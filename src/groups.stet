// The groups, their members, and the counts of the stakes between them. Which companies belong
// together is decided elsewhere. The counts stay exact however the companies are moved.
import ./layout {
  CompanyId, GroupId, company_group, group_members, group_size, group_table, link_count, links,
  stakes,
}
import ./storage/pager { Pager }

pub fn group_of(edit pager: Pager, company: CompanyId) -> GroupId {
  company_group.get(edit pager, company)
}

pub fn size_of(edit pager: Pager, group: GroupId) -> u32 { group_size.get(edit pager, group) }

pub fn members_of(edit pager: Pager, group: GroupId) -> List<CompanyId> {
  group_members.items(edit pager, group)
}

// Adds a group that has no members, and no place in the order yet.
pub fn add_group(edit pager: Pager) -> GroupId { group_table.add(edit pager) }

// Removes a group that has been emptied and taken out of the order.
pub fn remove_group(edit pager: Pager, group: GroupId) {
  if size_of(edit pager, group) > 0 { panic("only an empty group is removed") }
  group_table.remove(edit pager, group)
}

// Gives a company that has no stakes yet a group of its own.
pub fn add_group_for(edit pager: Pager, company: CompanyId) -> GroupId {
  group = add_group(edit pager)
  add_member(edit pager, group, company)
  group
}

fn add_member(edit pager: Pager, group: GroupId, company: CompanyId) {
  company_group.set(edit pager, company, group)
  group_members.add(edit pager, group, company)
  group_size.set(edit pager, group, size_of(edit pager, group) + 1)
}

// Counts one more stake from one group to another. Stakes inside a group aren't counted.
pub fn count_stake(edit pager: Pager, source: GroupId, target: GroupId) {
  if source == target { return }
  link = links.find(edit pager, source, target) else links.add(edit pager, source, target)
  link_count.set(edit pager, link, link_count.get(edit pager, link) + 1)
}

// The opposite of `count_stake`. A link goes with its last stake.
pub fn uncount_stake(edit pager: Pager, source: GroupId, target: GroupId) {
  if source == target { return }
  link = links.find(edit pager, source, target) else panic("each stake between groups is counted")
  count = link_count.get(edit pager, link) - 1
  if count == 0 { links.remove(edit pager, link) } else { link_count.set(edit pager, link, count) }
}

// Moves a company to another group, and each of its stakes to the count that it now belongs in.
pub fn move_company(edit pager: Pager, company: CompanyId, to: GroupId) {
  from = group_of(edit pager, company)
  for held in stakes.forward.neighbors(edit pager, company) {
    if held == company { continue }
    target = group_of(edit pager, held)
    uncount_stake(edit pager, from, target)
    count_stake(edit pager, to, target)
  }

  for owner in stakes.backward.neighbors(edit pager, company) {
    if owner == company { continue }
    source = group_of(edit pager, owner)
    uncount_stake(edit pager, source, from)
    count_stake(edit pager, source, to)
  }

  group_members.remove(edit pager, from, company)
  group_size.set(edit pager, from, size_of(edit pager, from) - 1)
  add_member(edit pager, to, company)
}

// Returns each group that this one holds stakes in, with the number of those stakes.
pub fn counts_from(edit pager: Pager, group: GroupId) -> List<(GroupId, u32)> {
  links.forward.chain.items(edit pager, group)
    .map(link => (links.target(edit pager, link), link_count.get(edit pager, link)))
}
