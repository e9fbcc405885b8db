import system { FakeDisk }
import ./storage/scratch { in_new_store }

with Fs, Disk, FileInfo, FileControl = FakeDisk.new()

fn expect_order(edit pager: Pager, model: [GroupId]) {
  expect all_groups(edit pager) == model and last(edit pager) == model.last()
  positions = model.map(group => position(edit pager, group))
  for at in 1..positions.size { expect positions[at - 1] < positions[at] }
}

// A burst of inserts at one spot soon uses up the numbers there.
type Burst = Int where 1 <= it <= 40
type Step = insert(u8, Burst) | remove(u8)
type Steps = List<Step> where it.size <= 12

test "the order agrees with a plain list" (steps: Steps) {
  in_new_store((edit pager) => {
    var model = List<GroupId>(), next_group: GroupId = 1
    for step in steps {
      match step {
        :insert(spot, burst) => {
          at = Int(spot) % (model.size + 1)
          for _ in 0..burst {
            insert(edit pager, model.get(at - 1), next_group)
            model.insert(at, next_group)
            next_group += 1
          }
        }
        :remove(spot) => if not model.is_empty() {
          remove(edit pager, model.remove(Int(spot) % model.size))
        }
      }

      expect_order(edit pager, model)
    }
  })
}

test "a long run fits between two neighbors" {
  in_new_store((edit pager) => {
    run = List.filled_by(400, at => u32(at + 3))
    insert_all(edit pager, none, [1, 2])
    insert_all(edit pager, 1, run)
    expect_order(edit pager, [u32(1)] + run + [u32(2)])
  })
}

test "a long run fits anywhere, however little room is there" {
  (anchor, room) = (each(none, some(u32(1)), some(u32(2))), each(1, 2, 50, 100, 101, 1 << 40))
  in_new_store((edit pager) => {
    insert_all(edit pager, none, [1, 2])
    (low, high) = match anchor {
      none => (room, 2 * room)
      some(1) => (1 << 50, (1 << 50) + room)
      else => (0, position_limit - room)
    }

    set_position(edit pager, 1, low)
    set_position(edit pager, 2, high)
    run = List.filled_by(100, at => u32(at + 3))
    insert_all(edit pager, anchor, run)
    ends: List<GroupId> = [1, 2]
    expect_order(edit pager, ends[..(anchor else 0)] + run + ends[(anchor else 0)..])
  })
}

test "there's still room at either end when the numbers there have run out" {
  in_new_store((edit pager) => {
    insert_all(edit pager, none, [1, 2])
    set_position(edit pager, 1, 0)
    set_position(edit pager, 2, position_limit - 1)
    insert(edit pager, none, 3)
    insert(edit pager, 2, 4)
    expect_order(edit pager, [3, 1, 2, 4])
  })
}
