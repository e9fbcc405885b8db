// What a register's records stand for, as plain values that claims can speak of. None of it runs.
part proofs/ledger

import ./layout { CompanyId, GroupId }
import ./percent { Percent, Points, points_in }
import ./routes { Stake, holds, reaches }

pub type Positions = SpecMap<GroupId, Int>

// What one company holds in another.
pub type Holding = nothing | unsized | sized(Percent)

// The size of each stake that has one, and the running total that's kept for each company.
pub spec data Sizes {
  of_stakes: SpecMap<Stake, Percent> = SpecMap(),
  totals: SpecMap<CompanyId, Points> = SpecMap(),
}

pub spec fn Sizes.total(self, company: CompanyId) -> Points { @totals.get(company) else 0 }

// In ten-thousandths of a percent. It's 0 for just the stakes that are unsized or aren't held.
pub spec fn Sizes.units_of(self, stake: Stake) -> Int {
  if @of_stakes.get(stake) is some(size) { size.points.units } else { 0 }
}

// The sizes of the stakes in a company, added up afresh.
pub spec fn Sizes.units_in(self, company: Int) -> Int {
  @of_stakes.entry_list().sum(entry => {
    if entry.key.company == company { entry.value.points.units } else { 0 }
  })
}

// Whether one stake's size has changed by this much, and no other has.
pub spec fn Sizes.has_resized(self, was: Sizes, stake: Stake, change: Int) -> Bool {
  every other: Stake {
    @units_of(other) == was.units_of(other) + if other == stake { change } else { 0 }
  }
}

pub spec fn Sizes.with_size(self, stake: Stake, size: Percent?) -> SpecMap<Stake, Percent> {
  if size is some(given) { @of_stakes.with_entry(stake, given) } else { @of_stakes.without(stake) }
}

// Whether one stake now has that size, and its company's total has changed by as much as it did.
pub spec fn Sizes.has_set(self, was: Sizes, stake: Stake, size: Percent?) -> Bool {
  change = points_in(size).units - was.units_of(stake)
  identical(@of_stakes, was.with_size(stake, size)) and every company: CompanyId {
    @total(company).units
      == was.total(company).units + if company == stake.company { change } else { 0 }
  }
}

pub spec data Ledger {
  ids: SpecMap<Text, CompanyId> = SpecMap(),
  stakes: List<Stake> = [],
  sizes: Sizes = Sizes {},
  groups: SpecSet<GroupId> = SpecSet(),
  homes: SpecMap<Int, GroupId> = SpecMap(),  // each company's group
  counts: SpecMap<(GroupId, GroupId), u32> = SpecMap(),
  positions: Positions = SpecMap(),  // of the groups that are in the order

  // The positions after each change to the order that's still to come. These stand for whatever
  // numbers order.stet will choose.
  later_positions: List<Positions> = [],
}

pub spec fn Ledger.id(self, name: Str) -> CompanyId { @ids.get(name) else 0 }
pub spec fn Ledger.group(self, company: Int) -> GroupId { @homes.get(company) else 0 }
pub spec fn Ledger.position(self, group: GroupId) -> Int { @positions.get(group) else 0 }

pub spec fn Ledger.stake_named(self, owner: Str, company: Str) -> Stake {
  Stake { owner: @id(owner), company: @id(company) }
}

pub spec fn Ledger.holding(self, stake: Stake) -> Holding {
  if not holds(@stakes, stake.owner, stake.company) { return :nothing }
  if @sizes.of_stakes.get(stake) is some(size) { :sized(size) } else { :unsized }
}

pub spec fn Ledger.count(self, source: GroupId, target: GroupId) -> u32 {
  @counts.get((source, target)) else 0
}

pub spec fn Ledger.count_among(self, stakes: [Stake], source: GroupId, target: GroupId) -> Int {
  stakes.count(stake => @group(stake.owner) == source and @group(stake.company) == target)
}

// Every count between two groups equals the stakes that it stands for.
pub spec fn Ledger.has_right_counts(self) -> Bool {
  opaque
  every source: GroupId {
    every target: GroupId {
      @count(source, target)
        == if source == target { 0 } else { @count_among(@stakes, source, target) }
    }
  }
}

// Two companies share a group exactly when each can be reached from the other through stakes.
pub spec fn Ledger.has_right_groups(self) -> Bool {
  opaque
  every a, group in @homes {
    every b, other in @homes {
      (group == other) == (reaches(@stakes, a, b) and reaches(@stakes, b, a))
    }
  }
}

// The stakes of that size or more, and the unsized ones.
pub spec fn Ledger.stakes_of_at_least(self, least: Percent) -> [Stake] {
  @stakes.filter(stake => {
    not @sizes.of_stakes.has(stake) or @sizes.units_of(stake) >= least.points.units
  })
}

// Whether each can be reached from the other through those stakes.
pub spec fn Ledger.are_together_at(self, least: Percent, a: Int, b: Int) -> Bool {
  reaches(@stakes_of_at_least(least), a, b) and reaches(@stakes_of_at_least(least), b, a)
}

// The sized stakes in a company never total more than 100%, and only a stake that's held has a
// size.
pub spec fn Ledger.has_right_sizes(self) -> Bool {
  opaque
  (every company: CompanyId {
    @sizes.total(company).units == @sizes.units_in(company) <= 100 * 10_000
  }) and every stake, _ in @sizes.of_stakes { holds(@stakes, stake.owner, stake.company) }
}

// Nothing refers to a company or a group that isn't there, and no two groups share a position.
pub spec fn Ledger.is_whole(self) -> Bool {
  (every _, company in @ids { @homes.has(company) })
    and (every stake in @stakes { @homes.has(stake.owner) and @homes.has(stake.company) })
    and (every _, group in @homes { @positions.has(group) })
    and has_no_ties(@positions)
    and every group, _ in @positions { @groups.has(group) }
}

// Each of these stakes is inside a group, or leads to a later one.
pub spec fn Ledger.is_ordered(self, stakes: [Stake]) -> Bool {
  every stake in stakes {
    @group(stake.owner) == @group(stake.company)
      or is_before(@positions, @group(stake.owner), @group(stake.company))
  }
}

// In each group, with at most one exception, the members all reach one another.
pub spec fn Ledger.are_joined_except(self, exception: GroupId?) -> Bool {
  every a, group in @homes {
    every b, other in @homes {
      if group == other and exception != group { reaches(@stakes, a, b) }
    }
  }
}

pub spec fn Ledger.are_joined(self) -> Bool { @are_joined_except(none) }

// What every trade keeps true.
pub spec fn Ledger.is_right(self) -> Bool { @is_right_except(none) }

pub spec fn Ledger.is_right_except(self, broken: GroupId?) -> Bool {
  @is_whole() and @has_right_counts() and @is_ordered(@stakes) and @are_joined_except(broken)
}

// All is right, except that the stakes from `source` to `target` may go against the order.
pub spec fn Ledger.is_right_but_for_order(self, source: GroupId, target: GroupId) -> Bool {
  @is_whole()
    and @has_right_counts()
    and @are_joined()
    and @positions.has(source)
    and @positions.has(target)
    and (source == target or @count(source, target) > 0)
    and every stake in @stakes {
      (from, to) = (@group(stake.owner), @group(stake.company))
      from == to or is_before(@positions, from, to) or (from == source and to == target)
    }
}

// The stakes are as they were, and so is the group of each company outside this one.
pub spec fn Ledger.has_only_divided(self, was: Ledger, group: GroupId) -> Bool {
  identical(@stakes, was.stakes)
    and identical(@sizes, was.sizes)
    and identical(@ids, was.ids)
    and every company, home in was.homes { home == group or @homes.get(company) == home }
}

pub spec fn Ledger.are_members(self, members: [CompanyId], group: GroupId) -> Bool {
  are_distinct(members)
    and (every member in members { @homes.get(member) == group })
    and every company, home in @homes {
      home != group or any member in members { member == company }
    }
}

// Whether one count has changed by this much, and no other has. A group has no count to itself.
pub spec fn is_counted(
  was: Ledger,
  now: Ledger,
  source: GroupId,
  target: GroupId,
  change: Int,
) -> Bool {
  every a: GroupId {
    every b: GroupId {
      now.count(a, b)
        == was.count(a, b) + if a == source and b == target and a != b { change } else { 0 }
    }
  }
}

// Whether there's a count from `near` to `far`, or going backward, from `far` to `near`.
pub spec fn Ledger.has_link(self, near: GroupId, far: GroupId, is_forward: Bool) -> Bool {
  if is_forward { @count(near, far) > 0 } else { @count(far, near) > 0 }
}

pub spec fn Ledger.links_only_to(self, near: GroupId, listed: [GroupId], is_forward: Bool) -> Bool {
  every far: GroupId {
    if @has_link(near, far, is_forward) { listed.has(far) }
  }
}

// The companies that this one holds stakes in, or going backward, its owners.
pub spec fn neighbors_in(stakes: [Stake], company: Int, is_forward: Bool) -> [Int] {
  stakes
    .filter(stake => stake.ends(is_forward).0 == company)
    .map(stake => Int(stake.ends(is_forward).1))
}

pub spec fn Ledger.with_next_positions(self) -> Ledger {
  positions = @later_positions.first() else return self
  Ledger { ..self, positions, later_positions: @later_positions[1..] }
}

pub spec fn Ledger.with_company(self, name: Str, company: CompanyId, group: GroupId) -> Ledger {
  Ledger {
    ..@with_next_positions(),
    ids: @ids.with_entry(name, company),
    groups: @groups.with_key(group),
    homes: @homes.with_entry(company, group),
  }
}

pub spec fn is_newcomer(was: Ledger, now: Ledger, company: CompanyId, group: GroupId) -> Bool {
  not was.homes.has(company)
    and not was.groups.has(group)
    and keeps_order(was.positions, now.positions, [], [group])
}

pub spec fn are_distinct(ids: [u32]) -> Bool {
  every j in 0..ids.size {
    every i in 0..j { ids[i] != ids[j] }
  }
}

// Only groups that are in the order leave it, and no group would be in it twice.
pub spec fn Ledger.can_reorder(
  self,
  pivot: GroupId,
  leaving: [GroupId],
  placed: [GroupId],
) -> Bool {
  leaving.has(pivot)
    and are_distinct(leaving)
    and are_distinct(placed)
    and (every group in leaving { @positions.has(group) })
    and every group in placed {
      @groups.has(group) and (leaving.has(group) or not @positions.has(group))
    }
}

// The group has no place in the order and no members, and so no counts either.
pub spec fn Ledger.is_unused(self, group: GroupId) -> Bool {
  @groups.has(group)
    and not @positions.has(group)
    and @has_right_counts()
    and every _, home in @homes { home != group }
}

// Some groups have left the order and some have been placed in it, and the rest are as they were.
pub spec fn keeps_order(
  was: Positions,
  now: Positions,
  leaving: [GroupId],
  placed: [GroupId],
) -> Bool {
  (every group: GroupId {
    now.has(group) == (placed.has(group) or (was.has(group) and not leaving.has(group)))
  })
    and has_no_ties(now)
    and every a, a_position in was {
      every b, b_position in was {
        if a_position < b_position and not leaving.has(a) and not leaving.has(b) {
          is_before(now, a, b)
        }
      }
    }
}

pub spec fn has_no_ties(positions: Positions) -> Bool {
  opaque
  every a, position in positions {
    every b, other in positions { a == b or position != other }
  }
}

pub spec fn is_before(positions: Positions, a: GroupId, b: GroupId) -> Bool {
  positions.has(a) and positions.has(b) and positions[a] < positions[b]
}

// The same, and those that were placed stand in their given order, where the pivot was.
pub spec fn is_reordered(
  was: Positions,
  now: Positions,
  pivot: GroupId,
  leaving: [GroupId],
  placed: [GroupId],
) -> Bool {
  keeps_order(was, now, leaving, placed)
    and (every j in 0..placed.size {
      every i in 0..j { is_before(now, placed[i], placed[j]) }
    })
    and every other, _ in was {
      leaving.has(other) or every group in placed {
        (not is_before(was, other, pivot) or is_before(now, other, group))
          and (not is_before(was, pivot, other) or is_before(now, group, other))
      }
    }
}
