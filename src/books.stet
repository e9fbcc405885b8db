// Each read and write of the records that a trade makes, with what it means in a ledger.
//
// This is where the proofs of trades stop. A write is also made in the ledger, and a read is
// compared with it. `agrees` stays true for as long as the records give back what was put in them,
// which is only tested, and every claim about trades has it as a condition. So that a misuse
// of the records can't excuse itself by making them disagree, the calls that could tangle their
// lists have a `proved require`. Nothing stops a cursor from being followed after a write has made
// it stale, so keep cursors inside searches that only read.
import ./groups
import ./layout { CompanyId, GroupId, link_count, links, stakes }
import ./ledger { Holding, Ledger, Sizes, is_reordered, keeps_order, neighbors_in }
import ./names { Name, PlainName }
import ./order
import ./percent { Percent, Points, points_in }
import ./routes { Stake, holds }
import ./sizes
import ./storage/pager { Pager }
import ./storage/records { Id }

// It's unique, since a write through a copy would be missing from the ledger.
pub unique type Books {
  pub readonly ledger: ProofOnly<Ledger>,
  pub readonly agrees: ProofOnly<Bool>,
}
  claim every method {
    if @agrees { old @agrees }
  }

// No code can read the ledger, so a trade does the same whichever one it's given. This is an empty
// store's, and the claims hold for all of them, including the one for the store that's really open.
pub fn Books.new() -> Books {
  claim result.ledger.is_right() and result.ledger.has_right_sizes()

  Books { ledger: proof_only(Ledger {}), agrees: proof_only(true) }
}

fn Books.rely_on(edit self, fact: ProofOnly<Bool>) { @agrees = proof_only(@agrees and fact) }

// Whether nothing has been written since the books were as in `was`.
pub spec fn Books.has_only_read(self, was: Books) -> Bool {
  identical(@ledger, was.ledger) and (was.agrees or not @agrees)
}

pub spec fn Books.has_only_counted(self, was: Books) -> Bool {
  identical(@ledger, Ledger { ..was.ledger, counts: @ledger.counts })
    and (was.agrees or not @agrees)
}

pub spec fn Books.has_only_moved(self, was: Books) -> Bool {
  identical(@ledger, Ledger { ..was.ledger, homes: @ledger.homes, counts: @ledger.counts })
    and (was.agrees or not @agrees)
}

// ## Companies

pub fn Books.find_company(edit self, edit pager: Pager, name: Name) -> CompanyId? {
  claim @has_only_read(old self)
  claim if succeeds and @agrees { result == @ledger.ids.get(name) }

  company = names.find_company(edit pager, name)
  @rely_on(proof_only(company == @ledger.ids.get(name)))
  company
}

// Adds a company in a group of its own, which goes first in the order, or else last.
pub fn Books.add_company(
  edit self,
  edit pager: Pager,
  name: PlainName,
  is_first: Bool,
) -> CompanyId {
  proved require if @agrees { not @ledger.ids.has(name) }
  claim if succeeds {
    identical(@ledger, (old @ledger).with_company(name, result, @ledger.group(result)))
  }

  claim if succeeds and @agrees {
    ledger.is_newcomer(old @ledger, @ledger, result, @ledger.group(result))
  }

  company = names.add_company(edit pager, name)
  anchor = if is_first { none } else { order.last(edit pager) }
  group = groups.add_group_for(edit pager, company)
  order.insert(edit pager, anchor, group)

  spec next = @ledger.with_company(name, company, group)
  @rely_on(proof_only(ledger.is_newcomer(@ledger, next, company, group)))
  @ledger = proof_only(next)
  company
}

// ## Stakes

// Adds an unsized stake.
pub fn Books.add_stake(edit self, edit pager: Pager, owner: CompanyId, company: CompanyId) {
  proved require if @agrees {
    @ledger.homes.has(owner)
      and @ledger.homes.has(company)
      and not holds(@ledger.stakes, owner, company)
  }

  claim if succeeds {
    identical(@ledger, Ledger {
      ..old @ledger,
      stakes: old @ledger.stakes + [Stake { owner, company }],
    })
  }

  _ = stakes.add(edit pager, owner, company)
  @ledger = proof_only(Ledger { ..@ledger, stakes: @ledger.stakes + [Stake { owner, company }] })
}

// Its size has to be taken away first, or the next stake to get its record would inherit that.
pub fn Books.remove_stake(edit self, edit pager: Pager, owner: CompanyId, company: CompanyId) {
  proved require if @agrees { @ledger.holding(Stake { owner, company }) is :unsized }
  claim if succeeds {
    identical(@ledger, Ledger {
      ..old @ledger,
      stakes: routes.without_stake(old @ledger.stakes, Stake { owner, company }),
    })
  }

  stake = stakes.find(edit pager, owner, company) else panic("only a stake that's held is removed")
  stakes.remove(edit pager, stake)
  @ledger = proof_only(
    Ledger { ..@ledger, stakes: routes.without_stake(@ledger.stakes, Stake { owner, company }) }
  )
}

// If it returns `at_most` companies, there may be more.
pub fn Books.neighbors(
  edit self,
  edit pager: Pager,
  company: CompanyId,
  is_forward: Bool,
  at_most: Size? = none,
) -> List<CompanyId> {
  claim @has_only_read(old self)
  claim if succeeds and @agrees and at_most != result.size {
    is_permutation(result.map(id => Int(id)), neighbors_in(@ledger.stakes, company, is_forward))
  }

  found = stakes.direction(is_forward).neighbors(edit pager, company, at_most)
  @rely_on(
    proof_only(
      at_most == found.size
        or is_permutation(
          found.map(id => Int(id)),
          neighbors_in(@ledger.stakes, company, is_forward),
        )
    )
  )
  found
}

// One of a company's stakes, for a search that can't afford to list them all.
pub type StakeCursor {
  id: Id,
  pub readonly is_forward: Bool,
  pub readonly company: ProofOnly<CompanyId>,
}

pub spec fn StakeCursor.leads_to(self, ledger: Ledger, far: CompanyId) -> Bool {
  if @is_forward {
    holds(ledger.stakes, @company, far)
  } else {
    holds(ledger.stakes, far, @company)
  }
}

pub fn first_stake(edit pager: Pager, company: CompanyId, is_forward: Bool) -> StakeCursor? {
  claim if succeeds and result is some(stake) {
    stake.company == company and stake.is_forward == is_forward
  }

  id = try stakes.direction(is_forward).chain.first.link(edit pager, company)
  StakeCursor { id, is_forward, company: proof_only(company) }
}

// Returns the company that the stake leads to, and the next stake.
pub fn Books.follow_stake(
  edit self,
  edit pager: Pager,
  stake: StakeCursor,
) -> (CompanyId, StakeCursor?) {
  claim @has_only_read(old self)
  claim if succeeds and @agrees { stake.leads_to(@ledger, result.0) }
  claim if succeeds and result.1 is some(next) {
    next.company == stake.company and next.is_forward == stake.is_forward
  }

  (far, next) = stakes.direction(stake.is_forward).follow(edit pager, stake.id)
  @rely_on(proof_only(stake.leads_to(@ledger, far)))
  (far, next.map(id => StakeCursor { ..stake, id }))
}

// ## Sizes

pub fn Books.holding(
  edit self,
  edit pager: Pager,
  owner: CompanyId,
  company: CompanyId,
) -> Holding {
  claim @has_only_read(old self)
  claim if succeeds and @agrees { result == @ledger.holding(Stake { owner, company }) }

  holding: Holding = match stakes.find(edit pager, owner, company) {
    none => :nothing
    some(stake) => if sizes.size_of(edit pager, stake) is some(size) {
      :sized(size)
    } else {
      :unsized
    }
  }

  @rely_on(proof_only(holding == @ledger.holding(Stake { owner, company })))
  holding
}

// The total of the sized stakes in a company. It's kept, since a company may have very many owners.
pub fn Books.total_in(edit self, edit pager: Pager, company: CompanyId) -> Points {
  claim @has_only_read(old self)
  claim if succeeds and @agrees { result == @ledger.sizes.total(company) }

  total = sizes.total_in(edit pager, company)
  @rely_on(proof_only(total == @ledger.sizes.total(company)))
  total
}

// Gives a stake a size, or takes its size away, and keeps the company's total in step.
pub fn Books.set_size(
  edit self,
  edit pager: Pager,
  owner: CompanyId,
  company: CompanyId,
  size: Percent?,
) {
  spec was = old @ledger
  spec ends = Stake { owner, company }
  proved require if @agrees { holds(was.stakes, owner, company) }
  claim if succeeds { identical(@ledger, Ledger { ..was, sizes: @ledger.sizes }) }
  claim if succeeds and @agrees { @ledger.sizes.has_set(was.sizes, ends, size) }

  stake = stakes.find(edit pager, owner, company) else panic("only a stake that's held has a size")
  had = sizes.size_of(edit pager, stake)
  @rely_on(proof_only(had == @ledger.sizes.of_stakes.get(ends)))
  total = @total_in(edit pager, company) - points_in(had) + points_in(size)
  sizes.set_size(edit pager, stake, size)
  sizes.set_total(edit pager, company, total)

  spec next = Sizes {
    of_stakes: @ledger.sizes.with_size(ends, size),
    totals: @ledger.sizes.totals.with_entry(company, total),
  }

  @ledger = proof_only(Ledger { ..@ledger, sizes: next })
}

// ## Groups

pub fn Books.group_of(edit self, edit pager: Pager, company: CompanyId) -> GroupId {
  claim @has_only_read(old self)
  claim if succeeds and @agrees { result == @ledger.group(company) }

  group = groups.group_of(edit pager, company)
  @rely_on(proof_only(group == @ledger.group(company)))
  group
}

// In the order of their records, so that a walk through them reads each page of companies once.
pub fn Books.members_of(edit self, edit pager: Pager, group: GroupId) -> List<CompanyId> {
  claim @has_only_read(old self)
  claim if succeeds and @agrees { @ledger.are_members(result, group) }

  members = groups.members_of(edit pager, group).sorted()
  @rely_on(proof_only(@ledger.are_members(members, group)))
  members
}

// Leaves the counts as they are.
pub fn Books.set_group(edit self, edit pager: Pager, company: CompanyId, group: GroupId) {
  claim if succeeds {
    identical(@ledger, Ledger {
      ..old @ledger,
      homes: (old @ledger).homes.with_entry(company, group),
    })
  }

  groups.set_group(edit pager, company, group)
  @ledger = proof_only(Ledger { ..@ledger, homes: @ledger.homes.with_entry(company, group) })
}

// Adds a group that has no members, and no place in the order yet.
pub fn Books.add_group(edit self, edit pager: Pager) -> GroupId {
  claim if succeeds and @agrees { not (old @ledger).groups.has(result) }
  claim if succeeds {
    identical(@ledger, Ledger { ..old @ledger, groups: (old @ledger).groups.with_key(result) })
  }

  group = groups.add_group(edit pager)
  @rely_on(proof_only(not @ledger.groups.has(group)))
  @ledger = proof_only(Ledger { ..@ledger, groups: @ledger.groups.with_key(group) })
  group
}

pub fn Books.remove_group(edit self, edit pager: Pager, group: GroupId) {
  proved require if @agrees { @ledger.is_unused(group) }
  claim if succeeds {
    identical(@ledger, Ledger { ..old @ledger, groups: (old @ledger).groups.without(group) })
  }

  groups.remove_group(edit pager, group)
  @ledger = proof_only(Ledger { ..@ledger, groups: @ledger.groups.without(group) })
}

// ## The order of the groups

pub fn Books.position(edit self, edit pager: Pager, group: GroupId) -> Int {
  claim @has_only_read(old self)
  claim if succeeds and @agrees and @ledger.positions.has(group) {
    result == @ledger.position(group)
  }

  position = order.position(edit pager, group)
  @rely_on(proof_only(not @ledger.positions.has(group) or position == @ledger.position(group)))
  position
}

// Returns the last group in the order, or else the first.
pub fn Books.end_of_order(edit self, edit pager: Pager, is_last: Bool) -> GroupId {
  claim @has_only_read(old self)
  claim if succeeds and @agrees { @ledger.positions.has(result) }

  found = if is_last { order.last(edit pager) } else { order.first(edit pager) }
  group = found else panic("the order isn't empty")
  @rely_on(proof_only(@ledger.positions.has(group)))
  group
}

// Takes some groups out of the order, and puts `placed` where one of them, the pivot, was.
pub fn Books.reorder(
  edit self,
  edit pager: Pager,
  pivot: GroupId,
  leaving: [GroupId],
  placed: [GroupId],
) {
  proved require if @agrees { @ledger.can_reorder(pivot, leaving, placed) }
  claim if succeeds { identical(@ledger, (old @ledger).with_next_positions()) }
  claim if succeeds and @agrees {
    is_reordered(old @ledger.positions, @ledger.positions, pivot, leaving, placed)
  }

  order.replace(edit pager, pivot, leaving, placed)
  spec next = @ledger.with_next_positions()
  @rely_on(proof_only(is_reordered(@ledger.positions, next.positions, pivot, leaving, placed)))
  @ledger = proof_only(next)
}

// ## Counts

// Counts one more stake from one group to another. Stakes inside a group aren't counted.
pub fn Books.count_stake(edit self, edit pager: Pager, source: GroupId, target: GroupId) {
  claim @has_only_counted(old self)
  claim if succeeds and @agrees { ledger.is_counted(old @ledger, @ledger, source, target, 1) }

  if source == target { return }
  link = links.find(edit pager, source, target) else links.add(edit pager, source, target)
  count = link_count.get(edit pager, link)
  link_count.set(edit pager, link, count + 1)
  @note_count(source, target, count, count + 1)
}

// The opposite of `count_stake`. A link goes with its last stake.
pub fn Books.uncount_stake(edit self, edit pager: Pager, source: GroupId, target: GroupId) {
  claim @has_only_counted(old self)
  claim if succeeds and @agrees { ledger.is_counted(old @ledger, @ledger, source, target, -1) }

  if source == target { return }
  link = links.find(edit pager, source, target) else panic("each stake between groups is counted")
  count = link_count.get(edit pager, link)
  if count == 1 {
    links.remove(edit pager, link)
  } else {
    link_count.set(edit pager, link, count - 1)
  }

  @note_count(source, target, count, count - 1)
}

fn Books.note_count(edit self, source: GroupId, target: GroupId, was: u32, now: u32) {
  @rely_on(proof_only(was == @ledger.count(source, target)))
  @ledger =
    proof_only(Ledger { ..@ledger, counts: @ledger.counts.with_entry((source, target), now) })
}

// One of a group's links. `passed` has the groups that its earlier links lead to.
pub type LinkCursor {
  id: Id,
  pub readonly is_forward: Bool,
  pub readonly group: GroupId,
  pub readonly passed: ProofOnly<List<GroupId>>,
}

pub fn Books.first_link(
  edit self,
  edit pager: Pager,
  group: GroupId,
  is_forward: Bool,
) -> LinkCursor? {
  claim @has_only_read(old self)
  claim if succeeds and result is some(link) {
    link.group == group and link.is_forward == is_forward and link.passed.size == 0
  }

  claim if succeeds and @agrees and result is none { @ledger.links_only_to(group, [], is_forward) }

  first = links.direction(is_forward).chain.first.link(edit pager, group)
  @rely_on(proof_only(first is not none or @ledger.links_only_to(group, [], is_forward)))
  LinkCursor { id: try first, is_forward, group, passed: proof_only([]) }
}

// Returns the group that the link leads to, and the next link.
pub fn Books.follow_link(edit self, edit pager: Pager, link: LinkCursor) -> (GroupId, LinkCursor?) {
  claim @has_only_read(old self)
  claim if succeeds and @agrees { @ledger.has_link(link.group, result.0, link.is_forward) }
  claim if succeeds and result.1 is some(next) {
    next.group == link.group
      and next.is_forward == link.is_forward
      and next.passed == link.passed + [result.0]
  }

  claim if succeeds and @agrees and result.1 is none {
    @ledger.links_only_to(link.group, link.passed + [result.0], link.is_forward)
  }

  (far, next) = links.direction(link.is_forward).follow(edit pager, link.id)
  spec passed = link.passed + [far]
  @rely_on(proof_only(@ledger.has_link(link.group, far, link.is_forward)))
  @rely_on(
    proof_only(next is not none or @ledger.links_only_to(link.group, passed, link.is_forward))
  )
  (far, LinkCursor { ..link, id: next else return (far, none), passed: proof_only(passed) })
}
