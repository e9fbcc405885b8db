// Crashes, power cuts and failing disks.
import server/scenarios {
  check_all_or_nothing, main_host, power_loss, read_file_bytes, run_command, write_file,
}
import ../main { on_empty_machine }
import ./harness { as_lines, failure, output_of, state_reports, with_store }

// The copy of the seal is saved after its commit, so a fault may leave it behind the journal.
const may_lag: List<Text> = ["s/seal"]

table Change | arguments: Str                       | input: Str {
  fusion     | "buy s D A"                          | ""
  division   | "sell s C A"                         | ""
  spilled    | "--cache-pages 8 apply s"            | "sell\tC\tA\nbuy\tD\tB\nbuy\tE\tA\n"
  sized      | "buy s D A 60"                       | ""
  skipping   | "--cache-pages 8 apply s --skip-bad" | "buy\tD\tB\t60\nbuy\tE\tB\t60\nsell\tC\tA\n"
}

test "whatever fails, a change is saved whole or not at all" with scenarios {
  set_time_limit(120s)
  change = each(Change.all)
  with_store("AB BC CA CD", () => {
    check_all_or_nothing(
      change.arguments,
      input: change.input,
      reads: state_reports,
      ignored_files: may_lag,
    )
  })
}

test "whatever fails, init leaves an empty store or none" with scenarios {
  on_empty_machine(() => {
    check_all_or_nothing("init s", reads: ["stats s"], ignored_files: may_lag)
  })
}

test "whatever fails, the journal can't quietly lose a change that was reported as saved"
    with scenarios {
  set_time_limit(120s)
  change = each(Change.all)
  with_store("AB BC CA CD", () => {
    older_journal = read_file_bytes("s/journal") else panic("the store has this file")
    outcome = simulate(() => run_command(change.arguments, input: change.input))
    power_loss()
    expect output_of("check s") == "ok\n"

    if outcome.exit_code == 0 {
      write_file("s/journal", older_journal)
      expect run_command("check s")
        == failure(3, "the store is damaged: the journal has lost commit 5")
    }
  })
}

test "a regrouping that's larger than the cache is never half shown" with scenarios {
  set_time_limit(120s)
  with_store("", () => {
    ring = List.filled_by(150, at => "buy\tc{at}\tc{(at + 1) % 150}")
    _ = output_of("apply s", as_lines(ring))
    outcome = simulate(() => run_command("--cache-pages 12 sell s c0 c1"))
    power_loss()

    expect output_of("check s") == "ok\n"
    totals = output_of("stats s")
    if totals != "companies\t150\nstakes\t149\ngroups\t150\nlinks\t149\n" {
      expect outcome.exit_code != 0
      expect totals == "companies\t150\nstakes\t150\ngroups\t1\nlinks\t0\n"
    }
  })
}

test "a failed sync is exit code 2 before the commit is written, and 4 after" with scenarios {
  (good_syncs, exit_code, circles) = each((0, 2, ""), (1, 4, "A\tB\n"))
  with_store("AB", () => {
    main_host().edit_disk((edit disk) => disk.syncs_before_failure = good_syncs)
    expect run_command("buy s B A").exit_code == exit_code
    main_host().edit_disk((edit disk) => disk.syncs_before_failure = none)
    expect output_of("list s") == circles

    // A later change mustn't rest on anything that the failed sync lost.
    _ = output_of("buy s B C")
    power_loss()
    expect output_of("list s") == circles and output_of("check s") == "ok\n"
    expect output_of("group s C") == "C\n"
  })
}

test "a change whose pages fill the disk saves nothing, and the next one takes back the space"
    with scenarios {
  with_store("AB", () => {
    main_host().edit_disk((edit disk) => disk.free_bytes = 60_000)
    ring = List.filled_by(600, at => "buy\tc{at}\tc{(at + 1) % 600}")
    expect run_command("apply s", input: as_lines(ring))
      == failure(2, "\"s/pages\": the disk is full")
    expect output_of("stakes s") == "A\tB\n"
    expect output_of("buy s B A") == "fused 2 groups into one\n" and output_of("check s") == "ok\n"
  })
}
