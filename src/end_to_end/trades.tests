// `buy` and `sell`.
import server/scenarios { run_command }
import ../model { Model }
import ./deals { Deal, OneOfThree }
import ./harness { as_lines, failure, output_of, with_store }

// ## Groups

test "stakes are kept between runs, and each only once" with scenarios {
  with_store("BC AB AA", () => {
    expect run_command("buy s A B") == failure(1, "A already holds a stake in B")
    expect output_of("stakes s") == "A\tA\nA\tB\nB\tC\n"
  })
}

test "a stake that closes a loop says how many groups it fused" with scenarios {
  with_store("AB BC CD", () => {
    expect output_of("buy s A C") == "no regrouping\n"
    expect output_of("buy s C A") == "fused 3 groups into one\n"
    expect output_of("buy s D B") == "fused 2 groups into one\n"
  })
}

test "a sale divides a group only if it breaks the circle" with scenarios {
  with_store("AB BA BC CD DA AC AA DE", () => {
    for pair in ["D E", "A A", "A C"] { expect output_of("sell s {pair}") == "no regrouping\n" }
    expect output_of("list s") == "A\tB\tC\tD\n"
    expect output_of("sell s C D") == "divided one group into 3\n"
    expect output_of("list s") == "A\tB\n" and output_of("counts s") == "A\tC\t1\nD\tA\t1\n"
    expect output_of("group s E") == "E\n"
    expect run_command("sell s C D") == failure(1, "C holds no stake in D")
    expect run_command("sell s C Z") == failure(1, "no company is named Z")
  })
}

test "a bank trades with its owners, and buys into funds" with scenarios {
  with_store("", () => {
    var trades = "buy\tH1\tBank\t1\nbuy\tH2\tBank\t1\nbuy\tH3\tBank\t1\nbuy\tBank\tH1\t1\n"
      + "sell\tBank\tH1\nbuy\tBank\tH2\t1\nsell\tBank\tH2\nbuy\tBank\tH3\t1\n"
    expect output_of("apply s", trades) == "6 bought, 2 sold, 3 fusions, 2 divisions\n"

    trades = "buy\tH4\tTrust\nbuy\tFund 1\tFirm\nbuy\tFund 2\tFirm\nbuy\tBank\tFund 1\n"
      + "buy\tBank\tFund 2\nbuy\tTrust\tFund 1\nbuy\tTrust\tFund 2\nbuy\tFirm\tH4\n"
    expect output_of("apply s", trades) == "8 bought, 0 sold, 1 fusion, 0 divisions\n"
    expect output_of("counts s") == "Bank\tFirm\t2\nH1\tBank\t1\nH2\tBank\t1\n"
    expect output_of("stats s") == "companies\t9\nstakes\t12\ngroups\t4\nlinks\t3\n"
  })
}

// ## Sizes

test "a purchase adds to a sized stake, and any other second purchase is refused" with scenarios {
  with_store("CB", () => {
    for size in ["20.5", "4.50"] { expect output_of("buy s A B {size}") == "no regrouping\n" }
    expect run_command("buy s A B") == failure(1, "A already holds a stake in B")

    // This would also go over 100%.
    expect run_command("buy s C B 80") == failure(1, "C already holds a stake in B")
    expect output_of("stakes s") == "A\tB\t25\nC\tB\n"
    expect output_of("counts s") == "A\tB\t1\nC\tB\t1\n"
  })
}

test "the sized stakes in a company, with its own, can reach 100% and no more" with scenarios {
  with_store("", () => {
    for trade in ["A B 60", "B B 39.9999", "C B 0.0001", "D B", "B A 100"] {
      _ = output_of("buy s {trade}")
    }

    for owner in ["A", "B", "New"] {
      expect run_command("buy s {owner} B 0.0001")
        == failure(1, "the stakes in B would total 100.0001%")
    }

    expect run_command("buy s A B 100") == failure(1, "the stakes in B would total 200%")
    expect run_command("group s New") == failure(1, "no company is named New")
    for trade in ["sell s A B 10", "sell s B B", "buy s New B 49.9999"] { _ = output_of(trade) }
    expect output_of("stakes s") == "A\tB\t50\nB\tA\t100\nC\tB\t0.0001\nD\tB\nNew\tB\t49.9999\n"
  })
}

test "a stake goes when nothing is left of it, and leaves no size behind" with scenarios {
  with_store("BA", () => {
    expect output_of("buy s A B 60") == "fused 2 groups into one\n"
    expect run_command("sell s A B 60.0001") == failure(1, "A holds only 60% of B")
    expect run_command("sell s B A 1") == failure(1, "B's stake in A has no size")
    expect run_command("sell s A A 1") == failure(1, "A holds no stake in A")
    expect run_command("sell s A Z 1") == failure(1, "no company is named Z")
    expect output_of("sell s A B 59.9999") == "no regrouping\n" and output_of("list s") == "A\tB\n"
    expect output_of(each("sell s A B 0.0001", "sell s A B")) == "divided one group into 2\n"

    // This takes the record that the sale freed.
    _ = output_of("buy s C B")
    expect output_of("stakes s") == "B\tA\nC\tB\n"
  })
}

test "trades with and without sizes agree with the model" (deals: List<Deal<OneOfThree>>)
    with scenarios {
  set_time_limit(120s)
  with_store("", () => {
    var model = Model {}
    for deal in deals {
      expect run_command(deal.arguments()) == deal.make(edit model).command_result()
      expect output_of("stakes s") == as_lines(model.stake_lines())
    }

    for company in model.companies {
      expect output_of("owners s {company}") == as_lines(model.owner_lines(company))
    }

    expect output_of("counts s") == as_lines(model.counts().map(((a, b, n)) => "{a}\t{b}\t{n}"))
    expect output_of("check s") == "ok\n"
  })
}
