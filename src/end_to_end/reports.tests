// The commands that only read a store.
import server/scenarios { run_command }
import ../model { Model }
import ./deals { Deal, Listing, OneOfFive }
import ./harness { as_lines, failure, output_of, store_files, with_store }

// ## Groups, counts and stakes

test "the reports show the groups, and the counts between them" with scenarios {
  with_store("DC CD BA AB AC BD BC DE EE", () => {
    expect output_of("list s") == "A\tB\nC\tD\n"
    expect output_of("counts s") == "A\tC\t3\nC\tE\t1\n"
    expect output_of("group s D") == "C\nD\n" and output_of("group s E") == "E\n"
    expect output_of("together s A B") == "yes\n" and output_of("together s A C") == "no\n"
    expect output_of("stats s") == "companies\t5\nstakes\t9\ngroups\t3\nlinks\t2\n"
    expect run_command("group s Z") == failure(1, "no company is named Z")
    expect run_command("together s A Z") == failure(1, "no company is named Z")
  })
}

test "an empty store has empty reports" with scenarios {
  with_store("", () => {
    for report in ["list", "counts", "stakes"] { expect output_of("{report} s") == "" }
    expect output_of("stats s") == "companies\t0\nstakes\t0\ngroups\t0\nlinks\t0\n"
  })
}

test "owners lists the direct owners by name, with their sizes" with scenarios {
  with_store("ZA", () => {
    _ = output_of("apply s", "buy\tA Ltd\tB\t0.50\nbuy\tC\tB\nbuy\tA\tB\t25\nbuy\tB\tB\t1\n")
    expect output_of("owners s B") == "A\t25\nA Ltd\t0.5\nB\t1\nC\n"
    expect output_of("owners s Z") == ""
    expect run_command("owners s Y") == failure(1, "no company is named Y")
  })
}

type Commits = List<List<Deal<OneOfFive>>> where it.size <= 4

test "the output agrees with the model from one commit to the next" (commits: Commits)
    with scenarios {
  with_store("", () => {
    var model = Model {}
    for deals in commits {
      var listing = Listing { model }
      for deal in deals { listing.add_deal(deal.toggled(listing.model)) }
      _ = output_of("apply s", listing.text)
      model = listing.model

      expect output_of("check s") == "ok\n"
      circles = model.groups().filter(group => group.size > 1)
      expect output_of("list s") == as_lines(circles.map(group => group.join("\t")))
      expect output_of("counts s") == as_lines(model.counts().map(((a, b, n)) => "{a}\t{b}\t{n}"))
      expect output_of("stakes s") == as_lines(model.stake_lines())
    }
  })
}

// ## Thresholds

const sized_trades = "buy\tAcme\tBolt\t60\nbuy\tBolt\tCrane\t20.5\nbuy\tBolt\tCrane\t4.50\n"
  + "buy\tCrane\tAcme\t30\nbuy\tCrane\tFund\t0.1\nbuy\tFund\tBolt\t0.2\nbuy\tDelta\tAcme\n"
  + "buy\tAcme\tDelta\t24.9999\nbuy\tEcho\tBolt\t39.8\nsell\tCrane\tAcme\t5\n"
  + "buy\tEcho\tDelta\t51\nbuy\tDelta\tEcho\t100\nsell\tDelta\tEcho\nbuy\tDelta\tEcho\n"

test "a register with sizes, from its first list to its reports" with scenarios {
  with_store("", () => {
    expect output_of("apply s", sized_trades) == "12 bought, 2 sold, 5 fusions, 1 division\n"
    expect run_command("buy s Gale Bolt 0.0001")
      == failure(1, "the stakes in Bolt would total 100.0001%")
    expect output_of("list s --at-least 25") == "Acme\tBolt\tCrane\nDelta\tEcho\n"
    trades = "sell\tEcho\tBolt\t9.8\nbuy\tGale\tBolt\t9.8\nsell\tAcme\tBolt\t60.5\n"
    expect run_command("apply s", input: trades)
      == failure(1, "line 3: Acme holds only 60% of Bolt")
    expect output_of("sell s Fund Bolt 0.20") == "divided one group into 2\n"
    expect output_of("owners s Acme") == "Crane\t25\nDelta\n"
    expect output_of("stakes s")
      == "Acme\tBolt\t60\nAcme\tDelta\t24.9999\nBolt\tCrane\t25\nCrane\tAcme\t25\nCrane\tFund\t0.1\n"
        + "Delta\tAcme\nDelta\tEcho\nEcho\tBolt\t39.8\nEcho\tDelta\t51\n"
  })
}

test "a threshold judges each stake alone, keeps the unsized ones and changes nothing"
    with scenarios {
  with_store("", () => {
    _ = output_of("apply s", sized_trades)
    files = store_files()
    expect output_of("list s") == "Acme\tBolt\tCrane\tDelta\tEcho\tFund\n"
    expect output_of("list s --at-least 24.9999") == "Acme\tBolt\tCrane\tDelta\tEcho\n"
    expect output_of("list s --at-least 25.0001") == "Delta\tEcho\n"
    expect output_of("list s --at-least 100") == ""
    expect output_of("group s Crane --at-least 25") == "Acme\nBolt\nCrane\n"
    expect output_of("group --at-least 25 s Fund") == "Fund\n"
    expect output_of("together s Acme Delta --at-least 24.9999") == "yes\n"
    expect output_of("together s Acme Delta --at-least 25") == "no\n"
    expect output_of("together s Fund Fund --at-least 100") == "yes\n"
    for question in ["group s Z", "together s Acme Z", "together s Z Y"] {
      expect run_command("{question} --at-least 1") == failure(1, "no company is named Z")
    }

    expect run_command("counts s --at-least 1").exit_code == 2
    expect store_files() == files
  })
}
