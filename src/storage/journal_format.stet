// The bytes of the journal, which says where each page is.
//
//     journal = signature, commit, seal, commit, seal, ...
//     commit  = size of the body (8 bytes), CRC-32C of the body (4), body
//     seal    = "SEAL", the commit's number (8), CRC-32C of those 12 bytes (4)
//
// The first commit lists every page, and each later one lists the pages that it changed.
//
// A seal is written only once its commit has been synced. So a journal that ends in a seal is known
// to be durable, and a fault before a seal is damage, and not a write that a crash cut short.
must only panic explicitly

import bytes { Bytes }
import crc
import ./damage { Damage }

pub const area_count = 16

// Each area has its own run of pages, numbered from 0.
pub type Area = Int where 0 <= it < area_count
pub data PageId { area: Area, number: u32 }

// The slot of the page file that holds a page, and the checksum of its bytes.
pub data Place { slot: u32, checksum: u32 }
pub type PageMap = Map<PageId, Place>

pub data Commit { number: u64, places: PageMap }
pub Commit is Bytes { is_saved = true }

// What a journal's whole commits add up to.
pub data Replay {
  places: PageMap,
  last_number: u64,
  listed_count: i128,  // the number of places that the commits list, including outdated ones
  is_sealed: Bool,     // whether the journal ends in the last commit's seal
}

pub const signature = "circles journal 1\n"
const commit_header_size = 12
const seal_mark = "SEAL"
const seal_size = 16

pub fn encode_commit(commit: Commit) -> List<u8> {
  claim is_record_of(result, commit)

  body = bytes.encode(commit)
  concat([u64(body.size).le_bytes(), crc.crc32c(0, body).le_bytes(), body])
}

pub fn encode_seal(number: u64) -> List<u8> {
  claim result == seal_of(number)

  var seal = concat([seal_mark, number.le_bytes()])
  seal.put_le32(crc.crc32c(0, seal))
  seal
}

// Returns the commit at the start of `input` and the bytes after it, if it's whole.
fn decode_commit(input: [u8]) -> (Commit, [u8])? {
  claim if result is some((_, rest)) {
    rest.size <= input.size
      and rest == input[input.size - rest.size..]
      and is_intact(input[..input.size - rest.size])
  }

  claim every end in 0..=input.size {
    every written: Commit {
      if is_record_of(input[..end], written) {
        result is some((commit, rest))
          and identical(commit, written)
          and rest.size == input.size - end
      }
    }
  }

  proof maps_go_by_entries()
  size = try input.le64(0)
  checksum = try input.le32(8)
  rest = input[commit_header_size..]
  if size > u64(rest.size) { return none }
  body = rest[..Int(size)]
  if crc.crc32c(0, body) != checksum { return none }
  (try bytes.try_decode<Commit>(body), rest[body.size..])
}

// Returns the number in the seal at the start of `input`, if that's whole.
pub fn decode_seal(input: [u8]) -> u64? {
  claim if result is some(number) { seal_of(number).is_prefix_of(input) }
  claim every number: u64 {
    if seal_of(number).is_prefix_of(input) { result == number }
  }

  number = try input.le64(seal_mark.size)
  if input.starts_with(encode_seal(number)) { number } else { none }
}

fn has_seal_after(input: [u8], last_number: u64) -> Bool {
  claim if result { has_later_seal(input, last_number) }

  var rest = input
  while rest.find_bytes(seal_mark) is some(at) {
    invariant rest.size <= input.size and rest == input[input.size - rest.size..]

    if decode_seal(rest[at..]) is some(number) and number > last_number { return true }
    rest = rest[at + 1..]
  }

  false
}

fn move_pages(edit places: PageMap, moved: PageMap) {
  claim every page: PageId {
    places.get(page) == (moved.get(page) else (old places).get(page))
  }

  for page, place in moved { places[page] = place }
}

// Returns the commit that follows the one which ends at `end`, and where that ends in turn.
fn next_commit(journal: [u8], end: Size, last_number: u64) -> (Commit, Size)? {
  require end <= journal.size
  claim if result is some((commit, next_end)) {
    commit.number == last_number + 1
      and next_end <= journal.size
      and has_next_record(journal[end..])
  }

  claim every entry: Entry {
    if entry.is_in(journal) and entry.follows(journal, end, last_number) {
      result is some((commit, next_end))
        and identical(commit, entry.commit)
        and next_end == entry.end
    }
  }

  after_seal = try journal[end..].strip_prefix(encode_seal(last_number))
  (commit, rest) = try decode_commit(after_seal)
  if commit.number != last_number.checked_add(1) { return none }
  (commit, journal.size - rest.size)
}

// Applies each whole commit in turn, and ignores what a crash left after the last one.
pub fn replay(journal: [u8]) -> Replay {
  // No whole commit is passed over, whatever follows it.
  claim every written: History {
    if succeeds and begins_with(journal, written.entries) {
      result.last_number >= written.entries[written.entries.size - 1].commit.number
    }
  }

  // If the rest is torn, it shows all of every whole commit and nothing else. Only the seal of a
  // later commit can make it refuse such a journal.
  claim every written: History {
    if begins_with(journal, written.entries)
        and written.entries.last() is some(last)
        and not has_next_record(journal[last.end..]) {
      if succeeds {
        result.last_number == last.commit.number
          and result.is_sealed == (journal[last.end..] == seal_of(last.commit.number))
          and every page: PageId {
            result.places.get(page) == latest_place(written.entries, page)
          }
      } else {
        has_later_seal(journal[last.end..], last.commit.number)
      }
    }
  }

  commits = journal.strip_prefix(signature)
    else fail Damage { problem: "the journal doesn't begin with its signature" }
  (first, after_first) = decode_commit(commits)
    else fail Damage { problem: "the journal's first commit can't be read" }

  var state = Replay {
    places: first.places,
    last_number: first.number,
    listed_count: first.places.size,
    is_sealed: false,
  }

  var end = journal.size - after_first.size
  spec var count = 1
  while next_commit(journal, end, state.last_number) is some((commit, next_end)) {
    invariant count >= 1 and 0 <= end <= journal.size
    invariant every written: History {
      if begins_with(journal, written.entries) {
        has_read(journal, written.entries, count, state, end)
      }
    }

    prove every written: History {
      if begins_with(journal, written.entries) and count < written.entries.size {
        identical(commit, written.entries[count].commit) and next_end == written.entries[count].end
      }
    }

    move_pages(edit state.places, commit.places)
    state.last_number = commit.number
    state.listed_count += commit.places.size
    end = next_end
    spec count += 1
  }

  state.is_sealed = journal[end..] == encode_seal(state.last_number)
  if has_seal_after(journal[end..], state.last_number) {
    fail Damage { problem: "the journal can't be read after commit {state.last_number}" }
  }

  state
}

// ## The terms of the claims

// Whether a record has the size and the checksum that its header gives.
pub spec fn is_intact(record: [u8]) -> Bool {
  commit_header_size <= record.size <= 1 << 48
    and record.le64(0) is some(size)
    and size == record.size - commit_header_size
    and record.le32(8) == crc.crc32c_of(0, record[commit_header_size..])
}

pub spec fn is_record_of(record: [u8], commit: Commit) -> Bool {
  opaque
  is_intact(record) and bytes.spells(record[commit_header_size..], commit)
}

pub spec fn seal_of(number: u64) -> [u8] {
  opaque

  claim result.size == seal_size

  start = seal_mark.bytes + number.le_bytes()
  start + crc.crc32c_of(0, start).le_bytes()
}

// A commit, and the bytes of a journal that it was written to.
pub spec data Entry { commit: Commit, start: Int, end: Int }
pub spec data History { entries: List<Entry> }

pub spec fn Entry.is_in(self, journal: [u8]) -> Bool {
  0 <= @start <= @end <= journal.size and is_record_of(journal[@start..@end], @commit)
}

pub spec fn Entry.follows(self, journal: [u8], last_end: Int, last_number: u64) -> Bool {
  @commit.number == last_number + 1
    and appears_at(journal, seal_of(last_number), last_end)
    and @start == last_end + seal_size
}

// Whether the journal begins with these commits as they were written. Anything may follow them.
pub spec fn begins_with(journal: [u8], entries: [Entry]) -> Bool {
  journal.starts_with(signature)
    and entries.size > 0
    and entries[0].start == signature.size
    and (every entry in entries { entry.is_in(journal) })
    and every at in 1..entries.size {
      entries[at].follows(journal, entries[at - 1].end, entries[at - 1].commit.number)
    }
}

// Where the last of these commits to list a page put it.
pub spec fn latest_place(entries: [Entry], page: PageId) -> Place? {
  last = try entries.last()
  last.commit.places.get(page) else latest_place(entries[..entries.size - 1], page)
}

// Whether an intact record comes next, past the room for a seal.
pub spec fn has_next_record(tail: [u8]) -> Bool {
  any end in seal_size..=tail.size { is_intact(tail[seal_size..end]) }
}

pub spec fn has_later_seal(tail: [u8], last_number: u64) -> Bool {
  any at in 0..tail.size {
    any number: u64 {
      number > last_number and appears_at(tail, seal_of(number), at)
    }
  }
}

// What `replay` knows of these entries when it has read `count` commits, which end at `at`.
spec fn has_read(journal: [u8], entries: [Entry], count: Int, state: Replay, at: Int) -> Bool {
  require begins_with(journal, entries), count >= 1

  last = entries[min(count, entries.size) - 1]
  if count > entries.size {
    return state.last_number > last.commit.number and has_next_record(journal[last.end..])
  }

  at == last.end and state.last_number == last.commit.number and every page: PageId {
    state.places.get(page) == latest_place(entries[..count], page)
  }
}
