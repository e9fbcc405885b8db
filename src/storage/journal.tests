import system { FakeDisk }
import ./journal_format { PageId, Place }

with Fs, Disk, FileInfo, FileControl = FakeDisk.new()

// A power cut closes what's open, so each use opens the folder afresh.
fn here() -> Folder { Folder.open_to_edit(".") }

fn pages_at(first_slot: u32, count: Size = 1) -> PageMap {
  Map.of_pairs(
    List.filled_by(
      count,
      number => (
        PageId { area: 0, number: u32(number) },
        Place { slot: first_slot + u32(number), checksum: 7 },
      ),
    )
  )
}

fn commit_places(places: PageMap) {
  folder = here()
  (journal, _) = open_to_commit(folder)
  journal.commit(places)
}

test "a commit survives a power cut" {
  create(here())
  expect read_places(here()).is_empty()
  commit_places(pages_at(1))
  commit_places(pages_at(2))
  Disk.restart(0)
  expect read_places(here()) == pages_at(2)
}

test "a commit whose sync failed is made durable before anything builds on it" {
  create(here())
  folder = here()
  (journal, _) = open_to_commit(folder)
  Disk.failing_syncs = 1
  expect journal.commit(pages_at(1)) fails Uncertain { .. }

  (_, places) = open_to_commit(folder)
  expect places == pages_at(1)
  Disk.restart(0)
  expect read_places(here()) == pages_at(1)
}

test "the journal doesn't grow without end" {
  create(here())
  commit_places(pages_at(0, 600))
  one_commit_size = io.read("journal").size
  for round in 1..=12 { commit_places(pages_at(u32(round), 600)) }
  expect io.read("journal").size < 6 * one_commit_size
  expect read_places(here()) == pages_at(12, 600)
}

test "no power cut looks like damage, even if it garbles what it tears" {
  create(here())
  commit_places(pages_at(1, 100))
  Disk.garbles_torn_writes = each(false, true)
  Disk.power_loss_after = each(0..6)

  var is_saved = true
  commit_places(pages_at(2, 100)) catch _ { is_saved = false }
  Disk.restart(each(0..12))

  places = read_places(here())
  expect places == pages_at(2, 100) or (places == pages_at(1, 100) and not is_saved)
}
