// The journal's file. The caller holds the folder's lock.
//
// A journal whose end has been cut off or overwritten can look just like one that a crash tore. So
// each seal is also copied to a file of its own, and a journal that stops short of that is damaged.
// The copy is durable before a commit is reported as saved. A crash in between leaves it behind the
// journal, and nothing puts it ahead.
import io { Folder }
import ./damage { Damage }
import ./journal_format { Commit, PageMap, Replay, decode_seal, encode_commit, encode_seal }

// The disk failed while a commit was being saved, so the next run may or may not find it.
pub data Uncertain { cause: io.Error }

// A journal that's ready for one more commit. All that it holds already is durable.
pub type Journal { folder: read Folder, file: io.File, size: Size, next_number: u64 }

// A journal is left to grow by this many places beyond twice what a new copy would list.
const slack = 1024

const file_name = "journal"
const seal_name = "seal"

pub fn exists(folder: Folder) -> Bool { folder.exists(file_name) }
pub fn has_seal_copy(folder: Folder) -> Bool { folder.exists(seal_name) }

pub fn create(folder: Folder) {
  _ = start_afresh(folder, Commit { number: 0, places: Map() })
}

// Returns the number of a commit that's known to have been saved.
fn read_seal_copy(folder: Folder) -> u64? {
  claim if succeeds {
    every Folder.read(_, _, _) returned contents {
      every number: u64 {
        if journal_format.seal_of(number).is_prefix_of(contents) { result == number }
      }
    }
  }

  seal = folder.read(seal_name) catch io.Error { reason: :missing, .. } { return none }
  decode_seal(seal)
}

fn replay(folder: Folder) -> Replay {
  claim if succeeds {
    last journal_format.replay returned found and identical(result, found)
  }

  // No commit that the copy of the seal vouches for is missing.
  claim if succeeds {
    any read_seal_copy(_) returned sealed { (sealed else 0) <= result.last_number }
  }

  state = journal_format.replay(folder.read(file_name))
  if read_seal_copy(folder) is some(sealed) and sealed > state.last_number {
    fail Damage { problem: "the journal has lost commit {sealed}" }
  }

  state
}

// Returns where each page is. It writes nothing, even after a crash.
pub fn read_places(folder: Folder) -> PageMap {
  claim if succeeds {
    last replay returned found and identical(result, found.places)
  }

  replay(folder).places
}

// Recovers the journal if it needs that, and returns it with the place of each page.
pub fn open_to_commit(folder: Folder) -> (Journal, PageMap) {
  // A new copy of the journal lists all that was recovered from the old one.
  claim before start_afresh(_, commit) {
    last replay returned found
      and identical(commit.places, found.places)
      and commit.number > found.last_number
  }

  claim if succeeds {
    last replay returned found and identical(result.1, found.places)
  }

  // No commit is added after one that isn't known to be durable.
  claim if succeeds {
    last replay returned found and (found.is_sealed or start_afresh returned _)
  }

  state = replay(folder)
  next_number = state.last_number + 1

  // Without a seal, the last commit may be only in the system's cache, and if its sync failed, no
  // later sync will save it. A new copy makes it durable, before the slots that it freed are
  // reused.
  if not state.is_sealed or state.listed_count > 2 * state.places.size + slack {
    return (
      start_afresh(folder, Commit { number: next_number, places: state.places }),
      state.places,
    )
  }

  (open_at_end(folder, next_number), state.places)
}

fn open_at_end(folder: Folder, next_number: u64) -> Journal {
  file = folder.open_to_write(file_name, create: false)
  size = file.size()
  Journal { folder, file, size, next_number }
}

// Replaces the journal with one that has a single commit, which lists every page.
fn start_afresh(folder: Folder, commit: Commit) -> Journal {
  from folder
  claim before Journal.seal(_, sealed) {
    sealed == commit.number
      and any Folder.save(_, name, _, _, is_durable) returned _ { name == file_name and is_durable }
  }

  claim if succeeds { Journal.seal returned _ }
  claim if succeeds { result.next_number == commit.number + 1 }
  claim before Folder.save(_, name, contents, _, _) {
    name == seal_name or journal_format.begins_with(contents, [
      journal_format.Entry { commit, start: journal_format.signature.size, end: contents.size },
    ])
  }

  folder.save(file_name, concat([journal_format.signature, encode_commit(commit)]))
  var journal = open_at_end(folder, commit.number + 1)
  journal.seal(commit.number)
  journal
}

fn Journal.append(edit self, bytes: [u8]) {
  @file.write_at(@size, bytes)
  @size += bytes.size
}

// Marks a commit as saved. It has to be durable already.
fn Journal.seal(edit self, number: u64) {
  claim if succeeds {
    any Folder.save(_, name, contents, _, is_durable) returned _ {
      name == seal_name and contents == journal_format.seal_of(number) and is_durable
    }
  }

  seal = encode_seal(number)
  @folder.save(seal_name, seal)
  @append(seal)
}

// Switches these pages to their new places, all at once. The places have to be durable already.
pub fn Journal.commit(take self, places: PageMap) {
  claim before io.File.sync(_) { Journal.append returned _ }
  claim if succeeds { io.File.sync returned _ }

  // What's synced is a record of just these places, under the next number, at the journal's end.
  claim before io.File.sync(synced) {
    synced.name == @file.name and any io.File.write_at(file, at, record) returned _ {
      file.name == @file.name
        and at == @size
        and journal_format.is_record_of(record, Commit { number: @next_number, places })
    }
  }

  // A seal never gets ahead of the disk, or a crash could look like damage.
  claim before Journal.seal(_, sealed) { sealed == @next_number and io.File.sync returned _ }

  // Success means that a durable seal vouches for the commit, so its loss would be noticed.
  claim if succeeds { Journal.seal returned _ }

  var journal = take self
  number = journal.next_number
  {
    journal.append(encode_commit(Commit { number, places }))
    journal.file.sync()
    journal.seal(number)
  } catch cause {
    fail Uncertain { cause }
  }
}
