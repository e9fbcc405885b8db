import system { FakeDisk }
import ./journal_format { PageId }

with Fs, Disk, FileInfo, FileControl = FakeDisk.new()

fn page_of(byte: u8) -> List<u8> { List.filled(page_size, byte) }

// Writes five pages, each filled with its number, and returns a map that names only the odd ones.
fn save_odd_pages(folder: Folder) -> PageMap {
  create(folder)
  var pages = open_to_write(folder, Map()), saved = PageMap()
  for number in 0..5 {
    place = pages.write(page_of(u8(number)), none)
    if number % 2 == 1 { saved[PageId { area: 0, number: u32(number) }] = place }
  }

  saved
}

test "new pages fill the spare slots, and leave the saved ones alone" {
  folder = Folder.open_to_edit(".")
  saved = save_odd_pages(folder)
  var pages = open_to_write(folder, saved)
  expect io.read("pages").size == 4 * page_size

  first = pages.write(page_of(9), none)
  expect first.slot == 0 and pages.write(page_of(8), first).slot == 0
  expect pages.write(page_of(9), saved.values()[0]).slot == 2
  expect pages.write(page_of(9), none).slot == 4
  for page, place in saved { expect pages.read(place) == page_of(u8(page.number)) }
}

test "a changed byte or a missing end is damage" {
  folder = Folder.open_to_edit(".")
  saved = save_odd_pages(folder)
  io.open_to_write("pages").write_at(page_size + 100, [77])
  expect open_to_read(folder, saved).read(saved.values()[0]) fails Damage { .. }

  io.open_to_write("pages").resize(4 * page_size - 1)
  expect open_to_read(folder, saved) fails Damage { .. }
}
