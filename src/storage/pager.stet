// Pages of 32-bit words, with a cache, and changes that are saved whole or not at all.
//
// A changed page goes to a spare slot when it leaves the cache, so a change may be far larger than
// memory. None of it counts until one commit in the journal lists the new places.
import crc
import io { Folder }
import ./damage { Damage }
import ./journal { Journal }
import ./journal_format { Area, PageId, PageMap, area_count }
import ./page_file { Full, PageFile, page_size }
import ./turns

pub const words_per_page = page_size / 4

// The most pages to keep in memory.
pub type CacheSize = Int where 1 <= it < 1 << 32

pub type FolderProblem = no_store | store_exists

type Frame { page: PageId, bytes: List<u8>, is_changed: Bool = false, was_used: Bool = true }

pub type Pager {
  file: PageFile,
  saved: PageMap,
  prepared: PageMap = Map(),  // the pages that this change has written to spare slots
  cache_size: CacheSize,
  frames: List<Frame> = [],
  frame_numbers: List<List<u32?>> = List.filled(area_count, []),  // by area, and then by page
  clock_hand: Size = 0,

  // Each page that this change has set a word in, with its checksum after the latest of those.
  changed: ProofOnly<SpecMap<PageId, u32>> = proof_only(SpecMap()),
}
  // The frames and their index agree.
  claim @frame_numbers.size == area_count
    and every numbers in @frame_numbers { numbers.size <= 1 << 32 }
  claim every number, frame in @frames { frame_of(@frame_numbers, frame.page) == number }
  claim every page: PageId {
    if frame_of(@frame_numbers, page) is some(number) { @frames.get(number)?.page == page }
  }
  // No change is dropped. It's waiting in the cache, or has been written to a spare slot.
  claim every page, checksum in @changed {
    if frame_of(@frame_numbers, page) is some(number) {
      @frames.get(number) is some(frame)
        and crc.crc32c_of(0, frame.bytes) == checksum
        and (frame.is_changed or lists(@prepared, page, checksum))
    } else {
      lists(@prepared, page, checksum)
    }
  }
  claim every frame in @frames {
    if frame.is_changed { @changed.has(frame.page) }
  }
  // Only changed pages are prepared, and each has a slot of its own.
  claim every page, place in @prepared { @changed.has(page) and place.slot < @file.next_slot }
  claim every page, place in @prepared {
    every other, other_place in @prepared { other == page or other_place.slot != place.slot }
  }
  claim every method except [set_word] { identical(@changed, old @changed) }

spec fn frame_of(frame_numbers: [List<u32?>], page: PageId) -> Int? {
  number = try (try (try frame_numbers.get(page.area)).get(page.number))
  Int(number)
}

spec fn lists(places: PageMap, page: PageId, checksum: u32) -> Bool {
  places.get(page) is some(place) and place.checksum == checksum
}

// Makes an empty store, and the folder if it's missing.
pub fn create(path: Path) {
  folder = Folder.open_or_create(path)
  _lock = folder.lock()

  // Pages without a journal are somebody's data too.
  if journal.exists(folder) or has_had_journal(folder) { fail FolderProblem.store_exists }
  page_file.create(folder)
  journal.create(folder)
}

// A store has its journal before it has any pages, or a copy of a seal.
fn has_had_journal(folder: Folder) -> Bool {
  page_file.has_pages(folder) or journal.has_seal_copy(folder)
}

// The open folder stays the same store, wherever its path leads later.
fn open_folder(path: Path, may_write: Bool) -> Folder {
  {
    if may_write { Folder.open_to_edit(path) } else { Folder.open_to_read(path) }
  } catch io.Error { reason: :missing | :not_folder, .. } {
    fail FolderProblem.no_store
  }
}

fn lock_store(folder: Folder, is_shared: Bool) -> io.Lock {
  // Ask this first, since another run may be making the store.
  needs_journal = has_had_journal(folder)
  if not journal.exists(folder) {
    if needs_journal { fail Damage { problem: "the journal is missing" } }
    fail FolderProblem.no_store
  }

  turns.lock(folder, is_shared)
}

// Runs `look` on the last commit. Readers run side by side, and wait for the earlier changes to
// end.
pub fn view<T: Owned, E>(
  path: Path,
  cache_size: CacheSize,
  look: fn(edit Pager) -> T fails E | io.Error | Damage | Full,
) -> T {
  folder = open_folder(path, may_write: false)
  _lock = lock_store(folder, is_shared: true)
  saved = journal.read_places(folder)
  var pager = Pager { file: page_file.open_to_read(folder, saved), saved, cache_size }
  look(edit pager)
}

// Runs `work`, and commits all that it wrote. If `work` fails, nothing is changed.
pub fn change<T: Owned, E>(
  path: Path,
  cache_size: CacheSize,
  work: fn(edit Pager) -> T fails E | io.Error | Damage | Full,
) -> T {
  claim if succeeds { Pager.commit returned _ }

  // The pages that are kept from harm are those that the journal names.
  claim before page_file.open_to_write(_, kept) {
    any journal.open_to_commit(_) returned opened { identical(opened.1, kept) }
  }

  // If it fails, it has added no commit, unless the journal itself failed.
  claim if fails { Journal.commit never returned _ }

  folder = open_folder(path, may_write: true)
  _lock = lock_store(folder, is_shared: false)
  (log, saved) = journal.open_to_commit(folder)
  var pager = Pager { file: page_file.open_to_write(folder, saved), saved, cache_size }
  outcome = work(edit pager)
  pager.commit(log)
  outcome
}

fn Pager.commit(edit self, take log: Journal) {
  // The journal names new pages only after they've been synced, and no page is written after that.
  claim before Journal.commit(_, _) { PageFile.sync returned _ and io.File.sync returned _ }
  claim before PageFile.write(_, _, _) { not io.File.sync called }
  claim Journal.commit.calls.size <= 1
  claim if succeeds { Journal.commit never failed }
  claim if fails { Journal.commit never returned _ }

  // Success means that the journal has every changed page, as it was last set, and no other.
  claim if succeeds {
    every page, checksum in old @changed {
      any Journal.commit(_, places) returned _ { lists(places, page, checksum) }
    }
  }

  claim if succeeds {
    every Journal.commit(_, places) returned _ { identical(places, @prepared) }
  }

  claim before Journal.commit(_, places) {
    every page, _ in places { (old @changed).has(page) }
  }

  for number in 0..@frames.size {
    invariant every done in 0..number { not @frames[done].is_changed }

    @write_back(number)
  }

  if @prepared.is_empty() { return }
  @file.sync()
  log.commit(@prepared)
}

// Tests every saved page against its checksum, including those that no record leads to.
pub fn Pager.check_every_page(self) {
  for _, place in @saved { _ = @file.read(place) }
}

// Returns a word of an area. A word that has never been set is 0.
pub inline fn Pager.word(edit self, area: Area, at: Size) -> u32 {
  number = @frame_for(area, at / words_per_page)
  @frames[number].bytes.load_le32(at % words_per_page * 4)
}

pub inline fn Pager.set_word(edit self, area: Area, at: Size, value: u32) {
  claim if succeeds {
    any frame in @frames {
      frame.page.area == area
        and frame.page.number == at / words_per_page
        and frame.bytes.le32(at % words_per_page * 4) == value
        and @changed.has(frame.page)
    }
  }

  number = @frame_for(area, at / words_per_page)
  edit frame = @frames[number]
  frame.bytes.store_le32(at % words_per_page * 4, value)
  frame.is_changed = true
  @changed = proof_only(@changed.with_entry(frame.page, crc.crc32c_of(0, frame.bytes)))
}

inline fn Pager.frame_for(edit self, area: Area, page_number: Size) -> u32 {
  claim if succeeds {
    @frames.get(result) is some(frame)
      and frame.page.area == area
      and frame.page.number == page_number
      and frame_of(@frame_numbers, frame.page) == result
  }

  if @frame_numbers[area].get(page_number) is some(some(number)) {
    @frames[number].was_used = true
    return number
  }

  @load(PageId { area, number: u32(page_number) })
}

fn Pager.load(edit self, page: PageId) -> u32 {
  proved require frame_of(@frame_numbers, page) is none
  claim if succeeds { frame_of(@frame_numbers, page) == result }

  place = @prepared.get(page) else @saved.get(page)
  bytes = if place is some(found) { @file.read(found) } else { List.filled(page_size, u8(0)) }

  number = if @frames.size < @cache_size { @frames.size } else { @evict() }
  if number == @frames.size {
    @frames.push(Frame { page, bytes })
  } else {
    leaving = @frames[number].page
    @frame_numbers[leaving.area][leaving.number] = none
    @frames[number] = Frame { page, bytes }
  }

  edit numbers = @frame_numbers[page.area]
  if page.number >= numbers.size { numbers.grow_to(Int(page.number) + 1, none) }
  numbers[page.number] = u32(number)
  u32(number)
}

// Writes back the next frame that hasn't been used since the clock hand last passed it.
fn Pager.evict(edit self) -> Size {
  claim @frames.size == old @frames.size
  claim if succeeds { result < @frames.size and not @frames[result].is_changed }

  loop {
    number = @clock_hand
    @clock_hand = (number + 1) % @frames.size
    if replace(edit @frames[number].was_used, false) { continue }

    @write_back(number)
    return number
  }
}

fn Pager.write_back(edit self, number: Size) {
  require number < @frames.size
  claim if succeeds {
    @frames
      == (old @frames).with_item_at(number, Frame { ..(old @frames)[number], is_changed: false })
  }

  // A page's place changes only to one that was just written.
  claim every page, place in @prepared {
    (old @prepared).get(page) == place or PageFile.write returned place
  }

  edit frame = @frames[number]
  if not frame.is_changed { return }
  place = @file.write(frame.bytes, @prepared.get(frame.page))
  @prepared[frame.page] = place
  frame.is_changed = false
}
