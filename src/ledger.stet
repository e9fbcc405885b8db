// What a register's records stand for, as plain values that claims can speak of. None of it runs.
import ./layout { CompanyId, GroupId }
import ./routes { Stake }

pub type Positions = SpecMap<GroupId, Int>

pub spec data Ledger {
  ids: SpecMap<Text, CompanyId> = SpecMap(),
  stakes: List<Stake> = [],
  groups: SpecSet<GroupId> = SpecSet(),
  homes: SpecMap<Int, GroupId> = SpecMap(),  // each company's group
  counts: SpecMap<(GroupId, GroupId), u32> = SpecMap(),
  positions: Positions = SpecMap(),  // of the groups that are in the order

  // The positions after each change to the order that's still to come. These stand for whatever
  // numbers order.stet will choose.
  later_positions: List<Positions> = [],
}

pub spec fn Ledger.id(self, name: Str) -> CompanyId { @ids.get(name) else 0 }
pub spec fn Ledger.group(self, company: Int) -> GroupId { @homes.get(company) else 0 }
pub spec fn Ledger.position(self, group: GroupId) -> Int { @positions.get(group) else 0 }

pub spec fn Ledger.count(self, source: GroupId, target: GroupId) -> u32 {
  @counts.get((source, target)) else 0
}

pub spec fn Ledger.count_among(self, stakes: [Stake], source: GroupId, target: GroupId) -> Int {
  stakes.count(stake => @group(stake.owner) == source and @group(stake.company) == target)
}

// Every count between two groups equals the stakes that it stands for.
pub spec fn Ledger.has_right_counts(self) -> Bool {
  opaque
  every source: GroupId {
    every target: GroupId {
      @count(source, target)
        == if source == target { 0 } else { @count_among(@stakes, source, target) }
    }
  }
}

// Whether one count has changed by this much, and no other has. A group has no count to itself.
pub spec fn is_counted(
  was: Ledger,
  now: Ledger,
  source: GroupId,
  target: GroupId,
  change: Int,
) -> Bool {
  every a: GroupId {
    every b: GroupId {
      now.count(a, b)
        == was.count(a, b) + if a == source and b == target and a != b { change } else { 0 }
    }
  }
}

// Whether there's a count from `near` to `far`, or going backward, from `far` to `near`.
pub spec fn Ledger.has_link(self, near: GroupId, far: GroupId, is_forward: Bool) -> Bool {
  if is_forward { @count(near, far) > 0 } else { @count(far, near) > 0 }
}

// The companies that this one holds stakes in, or going backward, its owners.
pub spec fn neighbors_in(stakes: [Stake], company: Int, is_forward: Bool) -> [Int] {
  stakes
    .filter(stake => stake.ends(is_forward).0 == company)
    .map(stake => Int(stake.ends(is_forward).1))
}

pub spec fn Ledger.with_next_positions(self) -> Ledger {
  positions = @later_positions.first() else return self
  Ledger { ..self, positions, later_positions: @later_positions[1..] }
}

pub spec fn are_distinct(ids: [u32]) -> Bool {
  every j in 0..ids.size {
    every i in 0..j { ids[i] != ids[j] }
  }
}

// Some groups have left the order and some have been placed in it, and the rest are as they were.
pub spec fn keeps_order(
  was: Positions,
  now: Positions,
  leaving: [GroupId],
  placed: [GroupId],
) -> Bool {
  (every group: GroupId {
    now.has(group) == (placed.has(group) or (was.has(group) and not leaving.has(group)))
  })
    and every a, a_position in was {
      every b, b_position in was {
        if a_position < b_position and not leaving.has(a) and not leaving.has(b) {
          is_before(now, a, b)
        }
      }
    }
}

pub spec fn is_before(positions: Positions, a: GroupId, b: GroupId) -> Bool {
  positions.has(a) and positions.has(b) and positions[a] < positions[b]
}

// The same, and those that were placed stand in their given order, where the pivot was.
pub spec fn is_reordered(
  was: Positions,
  now: Positions,
  pivot: GroupId,
  leaving: [GroupId],
  placed: [GroupId],
) -> Bool {
  keeps_order(was, now, leaving, placed)
    and (every j in 0..placed.size {
      every i in 0..j { is_before(now, placed[i], placed[j]) }
    })
    and every other, _ in was {
      leaving.has(other) or every group in placed {
        (not is_before(was, other, pivot) or is_before(now, other, group))
          and (not is_before(was, pivot, other) or is_before(now, group, other))
      }
    }
}
