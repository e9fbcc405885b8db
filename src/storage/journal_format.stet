// The bytes of the journal, which says where each page is.
//
//     journal = signature, commit, seal, commit, seal, ...
//     commit  = size of the body (8 bytes), CRC-32C of the body (4), body
//     seal    = "SEAL", the commit's number (8), CRC-32C of those 12 bytes (4)
//
// The first commit lists every page, and each later one lists the pages that it changed.
//
// A seal is written only once its commit has been synced. So a journal that ends in a seal is known
// to be durable, and a fault before a seal is damage, and not a write that a crash cut short.
must only panic explicitly

import bytes { Bytes }
import crc
import ./damage { Damage }

pub const area_count = 16

// Each area has its own run of pages, numbered from 0.
pub type Area = Int where 0 <= it < area_count
pub data PageId { area: Area, number: u32 }

// The slot of the page file that holds a page, and the checksum of its bytes.
pub data Place { slot: u32, checksum: u32 }
pub type PageMap = Map<PageId, Place>

pub data Commit { number: u64, places: PageMap }
pub Commit is Bytes { is_saved = true }

// What a journal's whole commits add up to.
pub data Replay {
  places: PageMap,
  last_number: u64,
  listed_count: i128,  // the number of places that the commits list, including outdated ones
  is_sealed: Bool,     // whether the journal ends in the last commit's seal
}

pub const signature = "circles journal 1\n"
const commit_header_size = 12
const seal_mark = "SEAL"

pub fn encode_commit(commit: Commit) -> List<u8> {
  body = bytes.encode(commit)
  concat([u64(body.size).le_bytes(), crc.crc32c(0, body).le_bytes(), body])
}

pub fn encode_seal(number: u64) -> List<u8> {
  var seal = concat([seal_mark, number.le_bytes()])
  seal.put_le32(crc.crc32c(0, seal))
  seal
}

// Returns the commit at the start of `input` and the bytes after it, if it's whole.
fn decode_commit(input: [u8]) -> (Commit, [u8])? {
  size = try input.le64(0)
  checksum = try input.le32(8)
  rest = input[commit_header_size..]
  if size > u64(rest.size) { return none }
  body = rest[..Int(size)]
  if crc.crc32c(0, body) != checksum { return none }
  (try bytes.try_decode<Commit>(body), rest[body.size..])
}

// Returns the number in the seal at the start of `input`, if that's whole.
pub fn decode_seal(input: [u8]) -> u64? {
  number = try input.le64(seal_mark.size)
  if input.starts_with(encode_seal(number)) { number } else { none }
}

fn has_seal_after(input: [u8], last_number: u64) -> Bool {
  var rest = input
  while rest.find_bytes(seal_mark) is some(at) {
    if decode_seal(rest[at..]) is some(number) and number > last_number { return true }
    rest = rest[at + 1..]
  }

  false
}

// Applies each whole commit in turn, and ignores what a crash left after the last one.
pub fn replay(journal: [u8]) -> Replay {
  commits = journal.strip_prefix(signature)
    else fail Damage { problem: "the journal doesn't begin with its signature" }
  (first, after_first) = decode_commit(commits)
    else fail Damage { problem: "the journal's first commit can't be read" }

  var state = Replay {
    places: first.places,
    last_number: first.number,
    listed_count: first.places.size,
    is_sealed: false,
  }

  var rest = after_first
  while rest.strip_prefix(encode_seal(state.last_number)) is some(after_seal) {
    state.is_sealed = after_seal.is_empty()
    rest = after_seal
    (commit, after_commit) = decode_commit(rest) else break
    if commit.number != state.last_number.checked_add(1) { break }
    for page, place in commit.places { state.places[page] = place }
    state.last_number = commit.number
    state.listed_count += commit.places.size
    rest = after_commit
  }

  if has_seal_after(rest, state.last_number) {
    fail Damage { problem: "the journal can't be read after commit {state.last_number}" }
  }

  state
}
