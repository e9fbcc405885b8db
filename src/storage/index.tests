import system { FakeDisk }
import ./records { Table }
import ./scratch { in_new_store }

with Fs, Disk, FileInfo, FileControl = FakeDisk.new()

const entries = Table { area: 1, words: 3 }
const key_field = entries.field(2)

const by_key = Index {
  first: Table { area: 2, words: 1 }.field(0),
  hash: entries.field(0),
  next: entries.field(1),
}

type Key = u32 where it < 24

// Every two keys share a hash.
fn hash_of(key: u32) -> u32 { key / 2 *% 0x9e3779b1 }

fn look_up(edit pager: Pager, key: u32) -> Id? {
  by_key.find(edit pager, hash_of(key), (edit pages, id) => key_field.get(edit pages, id) == key)
}

fn add_entry(edit pager: Pager, key: u32) -> Id {
  id = entries.add(edit pager)
  key_field.set(edit pager, id, key)
  by_key.add(edit pager, id, hash_of(key))
  id
}

test "the index agrees with a Map" (toggled: List<Key>) {
  in_new_store((edit pager) => {
    var model = Map<u32, Id>()
    for key in toggled {
      if model.swap_remove(key) is some(id) {
        by_key.remove(edit pager, id)
        entries.remove(edit pager, id)
      } else {
        model[key] = add_entry(edit pager, key)
      }

      for other in 0..24 {
        expect look_up(edit pager, u32(other)) == model.get(u32(other))
      }
    }
  })
}

test "every record is still found after the index has grown past a page" {
  in_new_store((edit pager) => {
    ids = List.filled_by(1100, key => add_entry(edit pager, u32(key)))
    expect by_key.first.table.count(edit pager) == 1100
    for key, id in ids { expect look_up(edit pager, u32(key)) == id }
  })
}
