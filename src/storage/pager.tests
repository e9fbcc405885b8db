import system { FakeDisk }
import tasks

with Fs, Disk, FileInfo, FileControl = FakeDisk.new()

pub data GaveUp {}

pub fn first_word(store: Path) -> u32 { view(store, 1, (edit pager) => pager.word(0, 0)) }

// Two words on each of three pages, in each of two areas.
type Spot = Int where 0 <= it < 12
type SmallCache = Int where 1 <= it <= 7
data Change { writes: List<(Spot, u32)>, gives_up: Bool }

fn locate(spot: Spot) -> (Area, Size) {
  (spot % 2, spot / 4 * words_per_page + (spot / 2 % 2) * (words_per_page - 1))
}

fn all_words(edit pager: Pager) -> List<u32> {
  List.filled_by(12, spot => {
    (area, at) = locate(spot)
    pager.word(area, at)
  })
}

test "the pages agree with a plain list" (changes: List<Change>, cache_size: SmallCache) {
  create("store")
  var model = List.filled(12, u32(0))
  for next in changes {
    var draft = copy model
    change("store", cache_size, (edit pager) => {
      for (spot, value) in next.writes {
        (area, at) = locate(spot)
        pager.set_word(area, at, value)
        draft[spot] = value
      }

      expect all_words(edit pager) == draft
      if next.gives_up { fail GaveUp {} }
    }) catch GaveUp(_) {}

    if not next.gives_up { model = draft }
    Disk.restart(0)
    expect view("store", cache_size, (edit pager) => all_words(edit pager)) == model
  }
}

test "slots are reused, so the file stays within twice the size of its pages" {
  create("store")
  for round in 0..10 {
    change(
      "store",
      1,
      (edit pager) => for write in 0..9 {
        pager.set_word(0, write % 3 * words_per_page, u32(round))
      },
    )
  }

  expect io.read("store/pages").size <= 6 * page_size
}

test "a store is never made over another, even if that has lost its journal" {
  expect first_word("store") fails :no_store
  create("store")
  change("store", 1, (edit pager) => pager.set_word(0, 0, 5))
  expect create("store") fails :store_exists
  io.remove("store/journal")
  expect first_word("store") fails Damage { .. }
  expect create("store") fails :store_exists
}

test "a backup that's moved into a store's place gets none of the changes that had started" {
  create("store")
  create("backup")
  _ = tasks.map_index(3, task => {
    _ = tasks.sleep(100ms * task)
    if task < 2 {
      change("store", 1, (edit pager) => {
        _ = tasks.sleep(1s)
        count = pager.word(0, 0)
        pager.set_word(0, 0, count + 1)
      })
    } else {
      io.rename("store", "old")
      io.rename("backup", "store")
    }
  })

  expect (first_word("old"), first_word("store")) == (2, 0)
}
