// Stores that earlier versions made. Don't make them again to get a test to pass, since a change to
// the layout or to a hash function would misread real stores too.
import server/scenarios { run_command, write_file }
import ../main { on_empty_machine }
import ./complaints { look_alike }
import ./harness { failure, look_alikes, output_of }

// It has no sizes, and no copy of its seal.
const first_version_store = embed "../golden/first_version/"

// U holds 10% of each look-alike, which holds an unsized stake in U.
const look_alike_store = embed "../golden/look_alikes/"

fn with_old_store(files: [(Str, [u8])], scene: fn()) {
  on_empty_machine(() => {
    for (name, bytes) in files { write_file("s/{name}", bytes) }
    scene()
  })
}

test "a store from the first version can still be read and changed" with scenarios {
  with_old_store(first_version_store, () => {
    expect output_of("check s") == "ok\n" and output_of("list s") == "Acme Ltd\tBolt\n"
    expect output_of("counts s") == "Acme Ltd\tCrane\t2\nCrane\tDelta\t1\n"
    expect output_of("buy s Delta Bolt") == "fused 3 groups into one\n"
    expect output_of("check s") == "ok\n"
  })
}

test "the stakes in a store from before sizes are unsized" with scenarios {
  with_old_store(first_version_store, () => {
    expect run_command("sell s Crane Delta 1") == failure(1, "Crane's stake in Delta has no size")
    _ = output_of("buy s Echo Delta 100")
    expect output_of("stakes s").ends_with("Crane\tDelta\nEcho\tDelta\t100\n")
    expect output_of("check s") == "ok\n"
  })
}

test "a stake that's recorded under a look-alike can be found and sold, but not added to"
    with scenarios {
  name = each(look_alikes)
  with_old_store(look_alike_store, () => {
    expect output_of("check s") == "ok\n" and output_of("owners s '{name}'") == "U\t10\n"
    expect output_of("together s U '{name}'") == "yes\n"
    expect run_command("buy s U '{name}' 1").exit_code == 2
    expect output_of(
      "apply s --skip-bad",
      "buy\tU\t{name}\t1\nsell\t{name}\tU\nsell\tU\t{name}\t4\n",
    ) == "line 1: {look_alike}\n0 bought, 2 sold, 0 fusions, 1 division, 1 skipped\n"
    expect output_of("sell s U '{name}' 6") == "no regrouping\n"
    expect output_of("group s '{name}'") == "{name}\n" and output_of("owners s '{name}'") == ""
  })
}
