// Commands at the same time, and stores that are moved while a command runs.
import file_details
import io
import sim
import server/scenarios { check_concurrent }
import ../main { on_empty_machine }
import ./harness { output_of, state_reports, store_files, with_store }

// ## Commands at the same time

table Concurrent | arguments: Str {
  fusion         | "buy s D A"
  division       | "sell s C A"
  report         | "counts s"
}

test "two commands at once act as if one ran after the other" with scenarios {
  set_time_limit(120s)
  (first, second) = (each(Concurrent.all), each(Concurrent.all))
  with_store("AB BC CA CD", () => {
    check_concurrent(first.arguments, second.arguments, reads: state_reports)
  })
}

test "two purchases at once can't take a company over 100%" with scenarios {
  set_time_limit(120s)
  with_store("AB", () => {
    check_concurrent("buy s C B 60", each("buy s D B 60", "buy s C B 40"), reads: state_reports)
  })
}

test "two lists at once skip what the earlier one bought" with scenarios {
  set_time_limit(120s)
  with_store("AB", () => {
    check_concurrent(
      "apply s --skip-bad",
      "apply s --skip-bad",
      reads: state_reports + ["stats s"],
      first_input: "buy\tC\tB\t60\nbuy\tB\tA\n",
      second_input: "buy\tB\tA\nbuy\tD\tB\t60\nbuy\tA\tE\n",
    )
  })
}

// ## Stores that are moved

// A way to put the store in the folder a, and later the one in b, at the path s.
type Swap = renaming | linking

fn Swap.put_in_place(self, store: Path) {
  if self is :renaming { io.rename(store, "s") } else { file_details.make_symlink(store, "s") }
}

fn Swap.take_away(self, store: Path) {
  if self is :renaming { io.rename("s", store) } else { io.remove("s") }
}

test "a command uses one store, whenever another takes its place" with scenarios {
  set_time_limit(120s)
  (swap, is_change, operation) = (each(Swap.all), each(true, false), each(1..=50))
  on_empty_machine(() => {
    for step in ["init a", "buy a A B", "init b", "buy b C D", "buy b C E"] { _ = output_of(step) }
    (a_files, b_files) = (store_files("a"), store_files("b"))
    swap.put_in_place("a")
    (printed, swapped) = sim.pause_at_file_operation(
      operation,
      1m,
      () => output_of(if is_change { "buy s X Y" } else { "stakes s" }),
      _ => {
        swap.take_away("a")
        swap.put_in_place("b")
      },
    )

    if operation == 50 { expect swapped is none }  // So no operation was left out.
    swap.take_away(if swapped is none { "a" } else { "b" })
    if not is_change {
      expect printed is "A\tB\n" | "C\tD\nC\tE\n"
    } else if store_files("b") == b_files {
      expect output_of("stakes a") == "A\tB\nX\tY\n"
    } else {
      expect output_of("stakes b") == "C\tD\nC\tE\nX\tY\n" and store_files("a") == a_files
    }
  })
}
