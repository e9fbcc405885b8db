// The tests in this folder run the real main on a simulated machine. These are their helpers.
import server/scenarios { CommandResult, read_file_bytes, run_command }
import ../main { on_empty_machine }

pub fn output_of(arguments: Str, input: Str = "") -> Text {
  outcome = run_command(arguments, input: input)
  expect outcome.exit_code == 0 and outcome.stderr == ""
  outcome.stdout
}

pub fn failure(exit_code: Int, message: Str) -> CommandResult {
  CommandResult { exit_code, stderr: "circles: {message}\n" }
}

pub fn as_lines(lines: [Text]) -> Text { lines.map(line => "{line}\n").join("") }

// Runs a scene with a store named s, which has a stake for each pair of letters, such as "AB".
pub fn with_store(pairs: Str, scene: fn()) {
  on_empty_machine(() => {
    _ = output_of("init s")
    for pair in pairs.words() { _ = output_of("buy s {pair[..1]} {pair[1..]}") }
    scene()
  })
}

pub fn store_files(store: Str = "s") -> List<List<u8>?> {
  ["journal", "pages", "seal"].map(name => read_file_bytes("{store}/{name}"))
}

// For a store with just the stake AB.
pub fn expect_line_refused(line: [u8], problem: Str) {
  // With a cache of one page, the good lines have reached the disk when the bad one is read.
  input = concat(["buy\tB\tA\nbuy\tB\tC\n", line, "\n"])
  expect run_command("--cache-pages 1 apply s", input: input) == failure(1, "line 3: {problem}")
  expect output_of("stats s") == "companies\t2\nstakes\t1\ngroups\t2\nlinks\t1\n"
  expect output_of("counts s") == "A\tB\t1\n"
}

// Names that a purchase refuses, and that golden/look_alikes has.
pub const look_alikes: List<Text> = ["Cafe\u{301}", "P\u{a0}Q", "V\u{200b}"]

// Between them, these show the state of a store.
pub const state_reports: List<Text> = ["check s", "stakes s", "list s", "counts s"]
