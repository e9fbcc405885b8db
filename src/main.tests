// These tests run the real main on a simulated machine.
import file_details
import io
import sim
import server/scenarios {
  CommandResult, check_all_or_nothing, check_concurrent, main_host, power_loss, read_file_bytes,
  remove_file, run_command, write_file,
}
import ./end_to_end/harness { as_lines, failure, output_of, store_files, with_store }

pub fn on_empty_machine(scene: fn()) { scenarios.run(main, autostart: false, scene) }

test "apply's summary prints each of its numbers in its place" (numbers: [Size; 4]) {
  [bought, sold, fusions, divisions] = numbers
  printed = summarize(Summary { bought, sold, fusions, divisions }).replace(",", "")
  expect printed.words().filter_map(word => word.to_int()) == [bought, sold, fusions, divisions]
}

// ## Crashes, failing disks and other runs

const state_reports: List<Text> = ["check s", "stakes s", "list s", "counts s"]

// The copy of the seal is saved after its commit, so a fault may leave it behind the journal.
const may_lag: List<Text> = ["s/seal"]

table Change | arguments: Str                       | input: Str {
  fusion     | "buy s D A"                          | ""
  division   | "sell s C A"                         | ""
  spilled    | "--cache-pages 8 apply s"            | "sell\tC\tA\nbuy\tD\tB\nbuy\tE\tA\n"
  sized      | "buy s D A 60"                       | ""
  skipping   | "--cache-pages 8 apply s --skip-bad" | "buy\tD\tB\t60\nbuy\tE\tB\t60\nsell\tC\tA\n"
}

test "whatever fails, a change is saved whole or not at all" with scenarios {
  set_time_limit(120s)
  change = each(Change.all)
  with_store("AB BC CA CD", () => {
    check_all_or_nothing(
      change.arguments,
      input: change.input,
      reads: state_reports,
      ignored_files: may_lag,
    )
  })
}

test "whatever fails, init leaves an empty store or none" with scenarios {
  on_empty_machine(() => {
    check_all_or_nothing("init s", reads: ["stats s"], ignored_files: may_lag)
  })
}

test "a regrouping that's larger than the cache is never half shown" with scenarios {
  set_time_limit(120s)
  with_store("", () => {
    ring = List.filled_by(150, at => "buy\tc{at}\tc{(at + 1) % 150}")
    _ = output_of("apply s", as_lines(ring))
    outcome = simulate(() => run_command("--cache-pages 12 sell s c0 c1"))
    power_loss()

    expect output_of("check s") == "ok\n"
    totals = output_of("stats s")
    if totals != "companies\t150\nstakes\t149\ngroups\t150\nlinks\t149\n" {
      expect outcome.exit_code != 0
      expect totals == "companies\t150\nstakes\t150\ngroups\t1\nlinks\t0\n"
    }
  })
}

test "a failed sync is exit code 2 before the commit is written, and 4 after" with scenarios {
  (good_syncs, exit_code, circles) = each((0, 2, ""), (1, 4, "A\tB\n"))
  with_store("AB", () => {
    main_host().edit_disk((edit disk) => disk.syncs_before_failure = good_syncs)
    expect run_command("buy s B A").exit_code == exit_code
    main_host().edit_disk((edit disk) => disk.syncs_before_failure = none)
    expect output_of("list s") == circles

    // A later change mustn't rest on anything that the failed sync lost.
    _ = output_of("buy s B C")
    power_loss()
    expect output_of("list s") == circles and output_of("check s") == "ok\n"
    expect output_of("group s C") == "C\n"
  })
}

test "a change whose pages fill the disk saves nothing, and the next one takes back the space"
    with scenarios {
  with_store("AB", () => {
    main_host().edit_disk((edit disk) => disk.free_bytes = 60_000)
    ring = List.filled_by(600, at => "buy\tc{at}\tc{(at + 1) % 600}")
    expect run_command("apply s", input: as_lines(ring))
      == failure(2, "\"s/pages\": the disk is full")
    expect output_of("stakes s") == "A\tB\n"
    expect output_of("buy s B A") == "fused 2 groups into one\n" and output_of("check s") == "ok\n"
  })
}

table Concurrent | arguments: Str {
  fusion         | "buy s D A"
  division       | "sell s C A"
  report         | "counts s"
}

test "two commands at once act as if one ran after the other" with scenarios {
  set_time_limit(120s)
  (first, second) = (each(Concurrent.all), each(Concurrent.all))
  with_store("AB BC CA CD", () => {
    check_concurrent(first.arguments, second.arguments, reads: state_reports)
  })
}

test "two purchases at once can't take a company over 100%" with scenarios {
  set_time_limit(120s)
  with_store("AB", () => {
    check_concurrent("buy s C B 60", each("buy s D B 60", "buy s C B 40"), reads: state_reports)
  })
}

test "two lists at once skip what the earlier one bought" with scenarios {
  set_time_limit(120s)
  with_store("AB", () => {
    check_concurrent(
      "apply s --skip-bad",
      "apply s --skip-bad",
      reads: state_reports + ["stats s"],
      first_input: "buy\tC\tB\t60\nbuy\tB\tA\n",
      second_input: "buy\tB\tA\nbuy\tD\tB\t60\nbuy\tA\tE\n",
    )
  })
}

// ## Stores that are moved while they're in use

// A way to put the store in the folder a, and later the one in b, at the path s.
type Swap = renaming | linking

fn Swap.put_in_place(self, store: Path) {
  if self is :renaming { io.rename(store, "s") } else { file_details.make_symlink(store, "s") }
}

fn Swap.take_away(self, store: Path) {
  if self is :renaming { io.rename("s", store) } else { io.remove("s") }
}

test "a command uses one store, whenever another takes its place" with scenarios {
  set_time_limit(120s)
  (swap, is_change, operation) = (each(Swap.all), each(true, false), each(1..=50))
  on_empty_machine(() => {
    for step in ["init a", "buy a A B", "init b", "buy b C D", "buy b C E"] { _ = output_of(step) }
    (a_files, b_files) = (store_files("a"), store_files("b"))
    swap.put_in_place("a")
    (printed, swapped) = sim.pause_at_file_operation(
      operation,
      1m,
      () => output_of(if is_change { "buy s X Y" } else { "stakes s" }),
      _ => {
        swap.take_away("a")
        swap.put_in_place("b")
      },
    )

    if operation == 50 { expect swapped is none }  // So no operation was left out.
    swap.take_away(if swapped is none { "a" } else { "b" })
    if not is_change {
      expect printed is "A\tB\n" | "C\tD\nC\tE\n"
    } else if store_files("b") == b_files {
      expect output_of("stakes a") == "A\tB\nX\tY\n"
    } else {
      expect output_of("stakes b") == "C\tD\nC\tE\nX\tY\n" and store_files("a") == a_files
    }
  })
}

// ## Damage

// For a store with the stakes AB, BA and BC.
fn expect_no_wrong_answer() {
  is_sound = run_command("check s").exit_code != 3
  for (report, expected) in [("check", "ok\n"), ("list", "A\tB\n"), ("counts", "A\tC\t1\n")] {
    outcome = run_command("{report} s")
    is_reported = outcome.exit_code == 3 and outcome.stdout == "" and not is_sound
    expect is_reported or outcome == CommandResult { stdout: expected }
  }
}

test "a changed byte is reported, or has no effect on the answers" (
  is_in_journal: Bool,
  position: u32,
  flipped: u8,
) with scenarios {
  with_store("AB BA BC", () => {
    path = if is_in_journal { "s/journal" } else { "s/pages" }
    var bytes = read_file_bytes(path) else panic("the store has this file")
    bytes[Int(position) % bytes.size] ^= flipped
    write_file(path, bytes)
    expect_no_wrong_answer()
  })
}

test "a run of overwritten bytes is reported, or has no effect on the answers" (
  from_end: u16,
  size: u16,
  filler: u8,
) with scenarios {
  set_time_limit(120s)
  with_store("AB BA BC", () => {
    for path in ["s/journal", "s/pages", "s/seal"] {
      sound = read_file_bytes(path) else panic("the store has this file")
      end = sound.size - Int(from_end) % sound.size
      var bytes = copy sound
      for at in max(end - size, 0)..end { bytes[at] = filler }
      write_file(path, bytes)
      expect_no_wrong_answer()
      write_file(path, sound)
    }
  })
}

test "a damaged store says what's wrong, and isn't written to" with scenarios {
  with_store("AB", () => {
    var pages = read_file_bytes("s/pages") else panic("the store has this file")
    pages[0] ^= 1
    write_file("s/pages", pages)
    for arguments in ["check s", "buy s B A", "apply s --skip-bad"] {
      expect run_command(arguments, input: "?\nbuy\tB\tA\n")
        == failure(3, "the store is damaged: the page in slot 0 doesn't match its checksum")
    }

    expect read_file_bytes("s/pages") == pages
  })
}

const store_commands: List<Text> = [
  "buy s A C",
  "sell s A B",
  "apply s",
  "group s A",
  "together s A B",
  "list s",
  "counts s",
  "stakes s",
  "stats s",
  "check s",
  "owners s A",
  "list s --at-least 1",
]

// Every command reports the damage, and leaves the files as they are.
fn expect_damage(problem: Str) {
  files = store_files()
  for arguments in store_commands {
    expect run_command(arguments) == failure(3, "the store is damaged: {problem}")
  }

  expect run_command("init s") == failure(1, "that folder already has a store")
  expect store_files() == files
}

test "a store that has lost a file is damaged" with scenarios {
  (name, title) = each(("journal", "journal"), ("pages", "page file"))
  with_store(each("", "AB BA"), () => {
    remove_file("s/{name}")
    expect_damage("the {title} is missing")
  })
}

// A seal has 16 bytes, so each of these reaches into a commit, and the longest into the one before.
test "a journal whose end is zeroed, overwritten or cut off is damaged" with scenarios {
  (size, filler) = (each(17, 20, 200), each(some(u8(0)), some(u8(0xff)), none))
  with_store("AB BA", () => {
    var bytes = read_file_bytes("s/journal") else panic("the store has this file")
    bytes.truncate(bytes.size - size)
    if filler is some(byte) { bytes.grow_by(size, byte) }
    write_file("s/journal", bytes)
    expect_damage("the journal has lost commit 2")
  })
}

test "a copy of the seal that's missing, torn or old is no damage, and the next change mends it"
    with scenarios {
  with_store("AB", () => {
    older_seal = read_file_bytes("s/seal") else panic("the store has this file")
    _ = output_of("buy s B A")
    match each(none, some(0), some(9), some(older_seal.size)) {
      some(size) => write_file("s/seal", older_seal[..size])
      none => remove_file("s/seal")
    }

    expect output_of("together s A B") == "yes\n" and output_of("check s") == "ok\n"

    older_journal = read_file_bytes("s/journal") else panic("the store has this file")
    _ = output_of("buy s B C")
    write_file("s/journal", older_journal)
    expect_damage("the journal has lost commit 3")
  })
}

test "one bad byte after a power cut doesn't quietly undo the last change" with scenarios {
  with_store("AB BA", () => {
    power_loss()
    var bytes = read_file_bytes("s/journal") else panic("the store has this file")
    bytes[bytes.size - 20] ^= 1  // This is in the last commit, whether or not its seal survived.
    write_file("s/journal", bytes)
    expect run_command("together s A B").exit_code == 3
  })
}

test "whatever fails, the journal can't quietly lose a change that was reported as saved"
    with scenarios {
  set_time_limit(120s)
  change = each(Change.all)
  with_store("AB BC CA CD", () => {
    older_journal = read_file_bytes("s/journal") else panic("the store has this file")
    outcome = simulate(() => run_command(change.arguments, input: change.input))
    power_loss()
    expect output_of("check s") == "ok\n"

    if outcome.exit_code == 0 {
      write_file("s/journal", older_journal)
      expect run_command("check s")
        == failure(3, "the store is damaged: the journal has lost commit 5")
    }
  })
}
