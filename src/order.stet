// Keeps the groups in a list, with a number for each that rises along it. So any two groups can be
// compared at once, and a group can be put anywhere.
//
// Where there's no number left between two neighbors, the groups around them are spread out. That
// takes logarithmic time on average (Bender et al., "Two simplified algorithms for maintaining
// order in a list").
import ./layout { GroupId, group_order, group_position_high, group_position_low, last_group }
import ./storage/pager { Pager }

pub const head = 1
const position_limit = 1 << 62

// The gap beside a group that's added at either end, which is where new companies go.
const end_gap = 1 << 28

pub fn position(edit pager: Pager, group: GroupId) -> Int {
  (Int(group_position_high.get(edit pager, group)) << 32)
    + group_position_low.get(edit pager, group)
}

fn set_position(edit pager: Pager, group: GroupId, value: Int) {
  group_position_high.set(edit pager, group, u32(value >> 32))
  group_position_low.set(edit pager, group, u32.wrap(value))
}

pub fn all_groups(edit pager: Pager) -> List<GroupId> { group_order.items(edit pager, head) }

pub fn first(edit pager: Pager) -> GroupId? { group_order.after(edit pager, head, none) }
pub fn last(edit pager: Pager) -> GroupId? { last_group.link(edit pager, head) }

fn previous(edit pager: Pager, group: GroupId) -> GroupId? {
  group_order.previous.link(edit pager, group)
}

fn remove(edit pager: Pager, group: GroupId) {
  if last(edit pager) == group {
    last_group.set_link(edit pager, head, previous(edit pager, group))
  }

  group_order.remove(edit pager, head, group)
}

// Takes some groups out of the list, and puts `placed` where one of them, the pivot, was.
pub fn replace(edit pager: Pager, pivot: GroupId, leaving: [GroupId], placed: [GroupId]) {
  for group in leaving {
    if group != pivot { remove(edit pager, group) }
  }

  anchor = previous(edit pager, pivot)
  remove(edit pager, pivot)
  insert_all(edit pager, anchor, placed)
}

// Puts groups that aren't in the list after `anchor`, or first if that's none.
fn insert_all(edit pager: Pager, anchor: GroupId?, groups: [GroupId]) {
  var left = anchor
  for at, group in groups {
    insert(edit pager, left, group, run_size: groups.size - at)
    left = group
  }
}

// It leaves room for the rest of a run of groups, which this one begins, if they all fit.
pub fn insert(edit pager: Pager, left: GroupId?, group: GroupId, run_size: Size = 1) {
  right = group_order.after(edit pager, head, left)
  group_order.insert_after(edit pager, head, left, group)
  if right is none { last_group.set_link(edit pager, head, group) }

  low = if left is some(neighbor) { position(edit pager, neighbor) } else { 0 }
  high = if right is some(neighbor) { position(edit pager, neighbor) } else { position_limit }
  count = if run_size < high - low { run_size } else { 1 }
  gap = (high - low) / (count + 1)
  if gap == 0 { return spread_around(edit pager, group, low) }

  chosen = match (left, right) {
    (none, some(_)) => high - min(gap, end_gap) * count
    (some(_), none) => low + min(gap, end_gap)
    else => low + gap
  }

  set_position(edit pager, group, chosen)
}

// Gives `group` a position near `crowded`. It finds the smallest aligned range there that's sparse
// enough, and spaces its groups evenly.
fn spread_around(edit pager: Pager, group: GroupId, crowded: Int) {
  var nearby = Deque<GroupId>(), width = 1
  nearby.push_back(group)
  loop {
    width *= 2
    start = crowded - crowded % width
    while previous(edit pager, nearby[0]) is some(left) and position(edit pager, left) >= start {
      nearby.push_front(left)
    }

    while group_order.after(edit pager, head, nearby.last()) is some(right)
        and position(edit pager, right) < start + width {
      nearby.push_back(right)
    }

    gap = width / nearby.size
    if gap > nearby.size or width == position_limit {
      for at, moved in nearby { set_position(edit pager, moved, start + at * gap + gap / 2) }
      return
    }
  }
}
