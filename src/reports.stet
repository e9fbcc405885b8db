// Answers to questions about a register. Fields are separated by tabs. Everything is sorted by
// name, so an answer depends only on the companies and stakes, and not on how they came about.
import ./books { Books }
import ./groups { group_of }
import ./layout { CompanyId, GroupId, companies, group_table, links, stakes }
import ./names { Name, all_companies, name_of }
import ./order
import ./percent { Percent }
import ./register { Refusal }
import ./sizes
import ./storage/pager { Pager }
import ./storage/records { Id }
import ./thresholds

fn sorted_lines(take lines: List<Text>) -> Text {
  lines.sort()
  var text = ""
  for line in lines { text.add("{line}\n") }
  text
}

// What ends a stake's line: a tab and its size, or nothing if it's unsized.
fn size_field(edit pager: Pager, stake: Id) -> Text {
  if sizes.size_of(edit pager, stake) is some(size) { "\t{size}" } else { "" }
}

// A line for each stake, with its owner, its company and any size.
pub fn all_stakes(edit pager: Pager) -> Text {
  var lines = List<Text>()
  for owner in all_companies(edit pager) {
    owner_name = name_of(edit pager, owner)
    for stake in stakes.forward.chain.items(edit pager, owner) {
      company_name = name_of(edit pager, stakes.target(edit pager, stake))
      lines.push("{owner_name}\t{company_name}{size_field(edit pager, stake)}")
    }
  }

  sorted_lines(lines)
}

// A line for each direct owner of this company, with any size.
pub fn owners(edit pager: Pager, name: Name) -> Text {
  company = company_named(edit pager, name)
  sorted_lines(stakes.backward.chain.items(edit pager, company).map(stake => {
    owner = stakes.source(edit pager, stake)
    name_of(edit pager, owner) + size_field(edit pager, stake)
  }))
}

fn company_named(edit pager: Pager, name: Name) -> CompanyId {
  names.find_company(edit pager, name) else fail Refusal.unknown(name)
}

fn names_of(edit pager: Pager, members: [CompanyId]) -> List<Text> {
  members.map(member => name_of(edit pager, member))
}

fn member_names(edit pager: Pager, group: GroupId) -> List<Text> {
  members = groups.members_of(edit pager, group)
  names_of(edit pager, members)
}

// A line for each company in this one's group, including itself.
pub fn group_members(edit pager: Pager, name: Name, at_least: Percent?) -> Text {
  company = company_named(edit pager, name)
  members = if at_least is some(least) {
    var books = Books()
    thresholds.group_with(edit books, edit pager, company, least)
  } else {
    group = group_of(edit pager, company)
    groups.members_of(edit pager, group)
  }

  sorted_lines(names_of(edit pager, members))
}

pub fn are_together(edit pager: Pager, first: Name, second: Name, at_least: Percent?) -> Text {
  (a, b) = (company_named(edit pager, first), company_named(edit pager, second))
  share_group = if at_least is some(least) {
    var books = Books()
    thresholds.are_together(edit books, edit pager, a, b, least)
  } else {
    group_of(edit pager, a) == group_of(edit pager, b)
  }

  if share_group { "yes\n" } else { "no\n" }
}

// A line for each group of two or more, with its members.
pub fn all_circles(edit pager: Pager, at_least: Percent?) -> Text {
  ordinary = order.all_groups(edit pager).filter(group => groups.size_of(edit pager, group) > 1)
  circles = if at_least is some(least) {
    var books = Books()
    ordinary
      .flat_map(group => thresholds.groups_in(edit books, edit pager, group, least))
      .filter(members => members.size > 1)
  } else {
    ordinary.map(group => groups.members_of(edit pager, group))
  }

  sorted_lines(circles.map(members => names_of(edit pager, members).sorted().join("\t")))
}

// A line for each group that holds stakes in another, with both groups and the number of stakes.
// A group goes by the name of its first member.
pub fn all_counts(edit pager: Pager) -> Text {
  titles = Map.of(order.all_groups(edit pager), group => {
    (group, member_names(edit pager, group).min() else panic("a group has members"))
  })

  var lines = List<Text>()
  for source, title in titles {
    for (target, count) in groups.counts_from(edit pager, source) {
      lines.push("{title}\t{titles[target]}\t{count}")
    }
  }

  sorted_lines(lines)
}

pub fn totals(edit pager: Pager) -> Text {
  tables = [
    ("companies", companies),
    ("stakes", stakes.table),
    ("groups", group_table),
    ("links", links.table),
  ]
  tables.map(((title, table)) => "{title}\t{table.count(edit pager)}\n").join("")
}
