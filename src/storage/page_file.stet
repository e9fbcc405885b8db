// The file of pages. It's a row of slots, and each slot is either saved, which means that the
// journal names it, or spare. Only spare slots are written, so no crash can harm a saved page.
import crc
import io { Folder }
import ./damage { Damage }
import ./journal_format { PageMap, Place }

pub const page_size = 4096

pub data Full {}

pub type PageFile {
  file: io.File,
  is_saved: List<Bool>,              // by slot. All slots past its end are spare.
  pub readonly next_slot: Size = 0,  // the spare slots before this one are taken
  pub readonly saved: ProofOnly<PageMap>,
}
  claim every _, place in @saved { place.slot < @is_saved.size and @is_saved[place.slot] }

const file_name = "pages"

pub fn has_pages(folder: Folder) -> Bool { folder.stat(file_name) is some(stat) and stat.size > 0 }

pub fn create(folder: Folder) { _ = folder.open_to_write(file_name) }

// The file is made before the journal, so no crash leaves a store without it. It's the only one of
// a store's that's never replaced.
pub fn open(folder: Folder, may_write: Bool) -> io.File {
  {
    if may_write { folder.open_to_write(file_name, create: false) } else { folder.open(file_name) }
  } catch io.Error { reason: :missing, .. } {
    fail Damage { problem: "the page file is missing" }
  }
}

pub fn open_to_read(folder: Folder, saved: PageMap) -> PageFile {
  with_saved_slots(open(folder, may_write: false), saved)
}

pub fn open_to_write(folder: Folder, saved: PageMap) -> PageFile {
  claim if succeeds { identical(result.saved, saved) }
  claim before io.File.resize(_, size) {
    every _, place in saved { (place.slot + 1) * page_size <= size }
  }

  pages = with_saved_slots(open(folder, may_write: true), saved)

  // Besides freeing space, this drops any blocks that were added before a sync that failed, which
  // the disk might never save, even if they were written again.
  saved_size = pages.is_saved.size * page_size
  if pages.file.size() > saved_size { pages.file.resize(saved_size) }
  pages
}

fn with_saved_slots(take file: io.File, saved: PageMap) -> PageFile {
  claim if succeeds { identical(result.saved, saved) }

  slot_count = file.size() / page_size
  var is_saved = List<Bool>()
  for _, place in saved {
    if place.slot >= slot_count { fail Damage { problem: "the page file has been cut short" } }
    if place.slot >= is_saved.size { is_saved.grow_to(Int(place.slot) + 1, false) }
    is_saved[place.slot] = true
  }

  PageFile { file, is_saved, saved: proof_only(saved) }
}

fn checksum_of(bytes: [u8]) -> u32 { crc.crc32c(0, bytes) }

pub fn PageFile.read(self, place: Place) -> List<u8> {
  claim if succeeds {
    result.size == page_size and crc.crc32c(0, result) == place.checksum
  }

  bytes = @file.read_exact(Int(place.slot) * page_size, page_size)
    else fail Damage { problem: "the page file has been cut short" }
  if checksum_of(bytes) != place.checksum {
    fail Damage { problem: "the page in slot {place.slot} doesn't match its checksum" }
  }

  bytes
}

// Writes a page to a spare slot, and returns its place. If this change has written the page before,
// `earlier` says where, and that slot is used again.
pub fn PageFile.write(edit self, bytes: [u8], earlier: Place?) -> Place {
  require bytes.size == page_size
  claim identical(@saved, old @saved)

  // The place says where these bytes went, and has their checksum.
  claim if succeeds {
    result.checksum == crc.crc32c_of(0, bytes) and any io.File.write_at(_, at, written) returned _ {
      at == result.slot * page_size and written == bytes
    }
  }

  // Any slot but the earlier one hasn't been taken before.
  claim @next_slot >= old @next_slot
  claim if succeeds {
    result.slot == earlier?.slot or old @next_slot <= result.slot < @next_slot
  }

  // No byte of a saved page is ever overwritten.
  claim before io.File.write_at(_, at, written) {
    every _, place in old @saved {
      at + written.size <= place.slot * page_size or at >= (place.slot + 1) * page_size
    }
  }

  slot = if earlier is some(place) and @is_spare(place.slot) { place.slot } else { @take_spare() }
  @file.write_at(Int(slot) * page_size, bytes)
  Place { slot, checksum: checksum_of(bytes) }
}

fn PageFile.is_spare(self, slot: Size) -> Bool { slot >= @is_saved.size or not @is_saved[slot] }

// Takes the lowest spare slot, so that the file has no holes and its end can be given back.
fn PageFile.take_spare(edit self) -> u32 {
  claim if succeeds {
    @is_spare(result) and result >= old @next_slot and result < @next_slot
  }

  while not @is_spare(@next_slot) { @next_slot += 1 }
  slot = u32.of(@next_slot) else fail Full {}
  @next_slot += 1
  slot
}

pub fn PageFile.sync(self) { @file.sync() }
