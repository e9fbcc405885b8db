// Making a store and finding it, wrong command lines, and output that's lost.
import server/scenarios { run_command, start_command }
import ../main { on_empty_machine }
import ./harness { failure, output_of, with_store }

test "only init makes a store, and never over another" with scenarios {
  with_store("AB", () => {
    expect run_command("init s") == failure(1, "that folder already has a store")
    expect run_command("buy t A B") == failure(2, "there's no store there, and init makes one")
    expect output_of("stakes s") == "A\tB\n"
  })
}

test "a store's folder can be spelled in any usual way" with scenarios {
  folder = each("s", "s/", "s/.", "s/./", "./s", "s//", "s/./.")
  on_empty_machine(() => {
    _ = output_of("init {folder}")
    _ = output_of("buy {folder} A B")
    expect output_of("stakes {folder}") == "A\tB\n" and output_of("stakes s") == "A\tB\n"
  })
}

test "a wrong command line is refused" with scenarios {
  with_store("", () => {
    for arguments in ["", "buy s A", "buy s 'A ' B", "buy s '' B", "--cache-pages 0 stakes s"] {
      expect run_command(arguments).exit_code == 2
    }

    expect output_of("stakes s") == "" and output_of("--help").contains("usage")
  })
}

test "output that nobody reads has its own exit code" with scenarios {
  with_store("AB", () => {
    process = start_command("stakes s")
    process.close_output()
    expect process.wait_for_exit(1m) == 5
  })
}
