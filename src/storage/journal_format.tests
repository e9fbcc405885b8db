// Commit n moves page 0 and adds page n, so a mixture of two commits is no commit's map.
fn sample_commit(number: u32) -> Commit {
  var places = PageMap()
  places[PageId { area: 1, number: 0 }] = Place { slot: 2 * number, checksum: 70 + number }
  places[PageId { area: 2, number }] = Place { slot: 2 * number + 1, checksum: 80 + number }
  Commit { number, places }
}

fn places_after(last: u32) -> PageMap {
  var places = PageMap()
  for number in 0..=last {
    for page, place in sample_commit(number).places { places[page] = place }
  }

  places
}

fn sealed_journal(last: u32) -> List<u8> {
  var journal = copy signature.bytes
  for number in 0..=last {
    journal.extend(encode_commit(sample_commit(number)))
    journal.extend(encode_seal(number))
  }

  journal
}

test "later commits replace the places of earlier ones" {
  expect replay(sealed_journal(2))
    == Replay { places: places_after(2), last_number: 2, listed_count: 6, is_sealed: true }
}

test "a journal that's cut anywhere shows all of its last commit or none" {
  start = sealed_journal(1).size
  commit_end = start + encode_commit(sample_commit(2)).size
  whole = sealed_journal(2)
  for size in start..=whole.size {
    state = replay(whole[..size])
    expect state.places == places_after(if size < commit_end { 1 } else { 2 })
    expect state.is_sealed == (size == start or size == whole.size)
  }
}

test "a torn commit that has no seal is ignored" {
  start = sealed_journal(1).size
  unsealed = sealed_journal(1) + encode_commit(sample_commit(2))
  for at in start..unsealed.size {
    var torn = copy unsealed
    torn[at] ^= 0x40
    expect replay(torn).places == places_after(1) and not replay(torn).is_sealed
  }
}

test "a changed byte before the last seal is damage, and one in it loses nothing" {
  whole = sealed_journal(2)
  for at in 0..whole.size {
    var changed = copy whole
    changed[at] ^= 0x01
    if at < whole.size - encode_seal(2).size {
      expect replay(changed) fails Damage { .. }
    } else {
      expect replay(changed).places == places_after(2)
    }
  }
}

test "an older commit that turns up after a power cut isn't applied" {
  stale = sealed_journal(2) + encode_commit(sample_commit(1)) + encode_seal(1)
  expect replay(stale).places == places_after(2)
}
