import system { FakeDisk }
import ./scratch { in_new_store }

with Fs, Disk, FileInfo, FileControl = FakeDisk.new()

const heads = Table { area: 1, words: 1 }
const items = Table { area: 2, words: 3 }
const chain = Chain { first: heads.field(0), next: items.field(0), previous: items.field(1) }
const mark = items.field(2)

type Head = Int where 0 <= it < 2
type Step = insert(Head, u8) | remove(Head, u8)

test "chains agree with plain lists, and removed records are reused" (steps: List<Step>) {
  in_new_store((edit pager) => {
    head_ids = [heads.add(edit pager), heads.add(edit pager)]
    var model = [List<Id>(), List<Id>()], most_alive = 0
    for step in steps {
      match step {
        :insert(head, position) => {
          item = items.add(edit pager)
          for word in 0..items.words { expect items.field(word).get(edit pager, item) == 0 }
          mark.set(edit pager, item, 99)
          at = Int(position) % (model[head].size + 1)
          chain.insert_after(edit pager, head_ids[head], model[head].get(at - 1), item)
          model[head].insert(at, item)
        }
        :remove(head, position) => if not model[head].is_empty() {
          item = model[head].remove(Int(position) % model[head].size)
          chain.remove(edit pager, head_ids[head], item)
          items.remove(edit pager, item)
        }
      }

      alive = model[0] + model[1]
      most_alive = max(most_alive, alive.size)
      expect items.count(edit pager) == alive.size and alive.all(item => item <= most_alive)
      for head, id in head_ids { expect chain.items(edit pager, id) == model[head] }
    }
  })
}

test "records keep their fields across the ends of pages" {
  in_new_store((edit pager) => {
    expect items.add_run(edit pager, 1000) == 1
    for id in 1..=1000 { mark.set(edit pager, u32(id), u32(id * 7)) }
    for id in 1..=1000 { expect mark.get(edit pager, u32(id)) == id * 7 }
  })
}

test "a table that runs out of ids says so" {
  in_new_store((edit pager) => {
    _ = items.add_run(edit pager, u32.max_value())
    expect items.add(edit pager) fails Full {}
  })
}
