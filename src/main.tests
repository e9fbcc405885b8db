// The tests of whole commands are in end_to_end/, with a file for each subject.
import server/scenarios

// Runs a scene on a simulated machine that has the real main, and no files.
pub fn on_empty_machine(scene: fn()) { scenarios.run(main, autostart: false, scene) }

test "apply's summary prints each of its numbers in its place" (numbers: [Size; 4]) {
  [bought, sold, fusions, divisions] = numbers
  outcome = Outcome { summary: Summary { bought, sold, fusions, divisions }, skipped: [] }
  printed = summarize(outcome, skips_bad: false).replace(",", "")
  expect printed.words().filter_map(word => word.to_int()) == [bought, sold, fusions, divisions]
}
