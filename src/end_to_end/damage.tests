// Stores whose files have been overwritten, cut off or lost.
import server/scenarios {
  CommandResult, power_loss, read_file_bytes, remove_file, run_command, write_file,
}
import ./harness { failure, output_of, store_files, with_store }

// ## Overwritten bytes

// For a store with the stakes AB, BA and BC.
fn expect_no_wrong_answer() {
  is_sound = run_command("check s").exit_code != 3
  for (report, expected) in [("check", "ok\n"), ("list", "A\tB\n"), ("counts", "A\tC\t1\n")] {
    outcome = run_command("{report} s")
    is_reported = outcome.exit_code == 3 and outcome.stdout == "" and not is_sound
    expect is_reported or outcome == CommandResult { stdout: expected }
  }
}

test "a changed byte is reported, or has no effect on the answers" (
  is_in_journal: Bool,
  position: u32,
  flipped: u8,
) with scenarios {
  with_store("AB BA BC", () => {
    path = if is_in_journal { "s/journal" } else { "s/pages" }
    var bytes = read_file_bytes(path) else panic("the store has this file")
    bytes[Int(position) % bytes.size] ^= flipped
    write_file(path, bytes)
    expect_no_wrong_answer()
  })
}

test "a run of overwritten bytes is reported, or has no effect on the answers" (
  from_end: u16,
  size: u16,
  filler: u8,
) with scenarios {
  set_time_limit(120s)
  with_store("AB BA BC", () => {
    for path in ["s/journal", "s/pages", "s/seal"] {
      sound = read_file_bytes(path) else panic("the store has this file")
      end = sound.size - Int(from_end) % sound.size
      var bytes = copy sound
      for at in max(end - size, 0)..end { bytes[at] = filler }
      write_file(path, bytes)
      expect_no_wrong_answer()
      write_file(path, sound)
    }
  })
}

test "a damaged store says what's wrong, and isn't written to" with scenarios {
  with_store("AB", () => {
    var pages = read_file_bytes("s/pages") else panic("the store has this file")
    pages[0] ^= 1
    write_file("s/pages", pages)
    for arguments in ["check s", "buy s B A", "apply s --skip-bad"] {
      expect run_command(arguments, input: "?\nbuy\tB\tA\n")
        == failure(3, "the store is damaged: the page in slot 0 doesn't match its checksum")
    }

    expect read_file_bytes("s/pages") == pages
  })
}

// ## Lost files and lost commits

const store_commands: List<Text> = [
  "buy s A C",
  "sell s A B",
  "apply s",
  "group s A",
  "together s A B",
  "list s",
  "counts s",
  "stakes s",
  "stats s",
  "check s",
  "owners s A",
  "list s --at-least 1",
]

// Every command reports the damage, and leaves the files as they are.
fn expect_damage(problem: Str) {
  files = store_files()
  for arguments in store_commands {
    expect run_command(arguments) == failure(3, "the store is damaged: {problem}")
  }

  expect run_command("init s") == failure(1, "that folder already has a store")
  expect store_files() == files
}

test "a store that has lost a file is damaged" with scenarios {
  (name, title) = each(("journal", "journal"), ("pages", "page file"))
  with_store(each("", "AB BA"), () => {
    remove_file("s/{name}")
    expect_damage("the {title} is missing")
  })
}

// A seal has 16 bytes, so each of these reaches into a commit, and the longest into the one before.
test "a journal whose end is zeroed, overwritten or cut off is damaged" with scenarios {
  (size, filler) = (each(17, 20, 200), each(some(u8(0)), some(u8(0xff)), none))
  with_store("AB BA", () => {
    var bytes = read_file_bytes("s/journal") else panic("the store has this file")
    bytes.truncate(bytes.size - size)
    if filler is some(byte) { bytes.grow_by(size, byte) }
    write_file("s/journal", bytes)
    expect_damage("the journal has lost commit 2")
  })
}

test "a copy of the seal that's missing, torn or old is no damage, and the next change mends it"
    with scenarios {
  with_store("AB", () => {
    older_seal = read_file_bytes("s/seal") else panic("the store has this file")
    _ = output_of("buy s B A")
    match each(none, some(0), some(9), some(older_seal.size)) {
      some(size) => write_file("s/seal", older_seal[..size])
      none => remove_file("s/seal")
    }

    expect output_of("together s A B") == "yes\n" and output_of("check s") == "ok\n"

    older_journal = read_file_bytes("s/journal") else panic("the store has this file")
    _ = output_of("buy s B C")
    write_file("s/journal", older_journal)
    expect_damage("the journal has lost commit 3")
  })
}

test "one bad byte after a power cut doesn't quietly undo the last change" with scenarios {
  with_store("AB BA", () => {
    power_loss()
    var bytes = read_file_bytes("s/journal") else panic("the store has this file")
    bytes[bytes.size - 20] ^= 1  // This is in the last commit, whether or not its seal survived.
    write_file("s/journal", bytes)
    expect run_command("together s A B").exit_code == 3
  })
}
