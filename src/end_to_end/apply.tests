// Lists of trades.
import server/scenarios { CommandResult, read_file_bytes, run_command, write_file }
import ../model { Model }
import ./complaints { bad_name, bad_shape, bad_size, no_line_end }
import ./deals { Deal, Fault, Listing, OneOfThree }
import ./harness { as_lines, expect_line_refused, failure, output_of, store_files, with_store }

// ## Good lists

test "apply makes its trades in order, from a file or from standard input" with scenarios {
  with_store("", () => {
    write_file("trades", "\u{feff}buy\tAcme Ltd\tBolt\r\n\nbuy\tBolt\tAcme Ltd\n")
    expect output_of("apply s trades") == "2 bought, 0 sold, 1 fusion, 0 divisions\n"
    expect output_of("list s") == "Acme Ltd\tBolt\n"
    expect output_of("apply s", "buy\tBolt\tC\nsell\tBolt\tC\nsell\tBolt\tAcme Ltd\n")
      == "1 bought, 2 sold, 0 fusions, 1 division\n"
    for nothing in ["", "\u{feff}"] {
      expect output_of("apply s", nothing) == "0 bought, 0 sold, 0 fusions, 0 divisions\n"
    }

    expect run_command("apply s absent") == failure(2, "\"absent\": no such file or folder")
    expect output_of("stakes s") == "Acme Ltd\tBolt\n"
  })
}

const list_with_empty_lines = "buy\tA\tB\nbuy\tB\tA\n\nbuy\tC\tD\r\n\r\n\nbuy\tD\tC\nbuy\tB\tC\n"
  + "buy\tD\tA\nsell\tD\tA\nsell\tB\tA\n\n"

test "apply goes on past empty lines, and counts all its trades" with scenarios {
  with_store("", () => {
    expect output_of("apply s", list_with_empty_lines)
      == "6 bought, 2 sold, 3 fusions, 2 divisions\n"
    expect output_of("stakes s") == "A\tB\nB\tC\nC\tD\nD\tC\n"
    expect output_of("stats s") == "companies\t4\nstakes\t4\ngroups\t3\nlinks\t2\n"
  })
}

// A line with no deal is empty.
data Line { deal: Deal<OneOfThree>?, has_cr: Bool }

fn good_listing(has_mark: Bool, lines: [Line]) -> Listing {
  var listing = Listing { text: if has_mark { "\u{feff}" } else { "" } }
  for line in lines {
    match line.deal {
      some(deal) => listing.add_deal(deal.toggled(listing.model), line.has_cr)
      none => listing.add_empty_line(line.has_cr)
    }
  }

  listing
}

test "apply makes just the trades that are listed, and counts what they did" (
  has_mark: Bool,
  lines: List<Line>,
) with scenarios {
  listing = good_listing(has_mark, lines)
  with_store("", () => {
    expect output_of("apply s", listing.text) == "{listing.summary()}\n"
    expect output_of("stakes s") == as_lines(listing.model.stake_lines())
    expect output_of("stats s").starts_with("companies\t{listing.model.companies.size}\n")
  })
}

// ## A bad line refuses the list

test "one bad line cancels all the trades" with scenarios {
  with_store("AB", () => {
    expect_line_refused("buy\tB\tC", "B already holds a stake in C")
    expect_line_refused("sell\tC\tB", "C holds no stake in B")
    expect_line_refused([0xff], "it isn't UTF-8")
    expect_line_refused("buy\tA\t", bad_name)
    for line in ["buy A C", "own\tA\tC", "buy\tA\tC\t5\t5", "buy\tA\tC\t5\t"] {
      expect_line_refused(line, bad_shape)
    }
  })
}

test "apply counts empty lines when it names a bad one" with scenarios {
  with_store("", () => {
    _ = output_of("apply s", list_with_empty_lines)
    expect run_command("apply s", input: "\nbuy\tB\tA\n\n\r\nsell\tD\tA\n")
      == failure(1, "line 5: D holds no stake in A")
    expect output_of("stats s") == "companies\t4\nstakes\t4\ngroups\t3\nlinks\t2\n"
  })
}

test "apply names the first bad line by its place in the input" (
  has_mark: Bool,
  earlier: List<Line>,
  first: Fault,
  second: Fault?,
  is_cut: Bool,
) with scenarios {
  var text = good_listing(has_mark, earlier).text + first.line
  if second is some(fault) { text.add("\n\n{fault.line}") }
  if not is_cut { text.add("\n") }
  problem = if is_cut and second is none { no_line_end } else { first.problem }
  with_store("AB", () => {
    expect run_command("apply s", input: text) == failure(1, "line {earlier.size + 1}: {problem}")
    expect output_of("stats s") == "companies\t2\nstakes\t1\ngroups\t2\nlinks\t1\n"
  })
}

test "a later sale doesn't excuse a purchase that goes over 100%" with scenarios {
  with_store("", () => {
    expect run_command("apply s", input: "buy\tA\tB\t60\nbuy\tC\tB\t50\nsell\tA\tB\t10\n")
      == failure(1, "line 2: the stakes in B would total 110%")
    expect output_of("apply s", "buy\tA\tB\t60\r\nsell\tA\tB\t10\r\nbuy\tC\tB\t50\r\n")
      == "2 bought, 1 sold, 0 fusions, 0 divisions\n"

    // Cut off, 25 would be a good size too.
    expect run_command("apply s", input: "sell\tA\tB\t2") == failure(1, "line 1: {no_line_end}")
    expect output_of("stakes s") == "A\tB\t50\nC\tB\t50\n"
  })
}

test "a list with sizes does what its trades would do in turn" (deals: List<Deal<OneOfThree>>)
    with scenarios {
  with_store("", () => {
    var good = Listing {}
    for deal in deals {
      var longer = good
      longer.add_deal(deal)
      match longer.complaints.first() {
        some(complaint) =>
          expect run_command("apply s", input: longer.text) == failure(1, complaint)
        none => good = longer
      }
    }

    expect output_of("apply s", good.text) == "{good.summary()}\n"
    expect output_of("stakes s") == as_lines(good.model.stake_lines())
  })
}

// ## Lists that are cut off

test "a list whose last line has no line end is refused" with scenarios {
  with_store("", () => {
    write_file("trades", "buy\tAcme\tBolt\nbuy\tBolt\tCrane Ltd\nbuy\tCrane Ltd\tAcm")
    expect run_command("apply s trades") == failure(1, "line 3: {no_line_end}")
    expect run_command("apply s", input: "buy\tAcme\tBolt\r\nbuy\tBolt\tAcme\r")
      == failure(1, "line 2: {no_line_end}")
    expect output_of("stats s") == "companies\t0\nstakes\t0\ngroups\t0\nlinks\t0\n"
  })
}

test "a missing line end is reported after earlier lines, and before its own line's other faults"
    with scenarios {
  with_store("AB", () => {
    expect run_command("apply s", input: "buy\tB\tA\nbuy\tA\tB\nbuy\tD\tA")
      == failure(1, "line 2: A already holds a stake in B")
    for last_line in ["buy\tA\tB", "sell\tB\tA", "sell\tA\tZ", "buy\tA\t", "own", " ", "\r"] {
      expect run_command("apply s", input: "\n{last_line}") == failure(1, "line 2: {no_line_end}")
    }
  })
}

// The cuts fall inside a byte-order mark, a verb, a name, a character and a CR LF.
test "a list that's cut off anywhere inside a line is refused, and changes nothing" with scenarios {
  list = "\u{feff}buy\tB\tA\r\n\nsell\tA\tB\n\r\nbuy\tB\tCafé Ltd\r\n".bytes
  arguments = each("apply s trades", "--cache-pages 1 apply s") + each("", " --skip-bad")
  with_store("AB", () => {
    for size in 1..list.size {
      kept = list[..size]
      if kept.ends_with("\n") or kept == "\u{feff}".bytes { continue }
      write_file("trades", kept)
      number = kept.count(byte => byte == '\n') + 1
      expect run_command(arguments, input: kept) == failure(1, "line {number}: {no_line_end}")
      expect output_of("stats s") == "companies\t2\nstakes\t1\ngroups\t2\nlinks\t1\n"
      expect output_of("stakes s") == "A\tB\n"
    }
  })
}

test "a list that's cut off is refused, whatever was skipped before the cut" with scenarios {
  with_store("AB", () => {
    expect run_command("apply s --skip-bad", input: "buy\tB\tA\nbuy\tA\tB\nbuy\tD\tA")
      == failure(1, "line 3: {no_line_end}")
    expect output_of("stakes s") == "A\tB\n"
  })
}

// ## Skipping bad lines

test "lists with bad lines, from the first to the reports" with scenarios {
  with_store("", () => {
    var trades = "buy\tAcme\tBolt\nbuy\tAcme\tBolt\nbuy\tBolt\tAcme\t33.34\n"
    expect output_of("apply s --skip-bad", trades) == as_lines([
      "line 2: Acme already holds a stake in Bolt",
      "2 bought, 0 sold, 1 fusion, 0 divisions, 1 skipped",
    ])

    trades = "buy\tCrane\tAcme\t33.34\r\nbuy\tAcme\tDelta\t51\r\n\r\nbuy\tDelta\tAcme\t33.34\r\n"
      + "sell\tDelta\tAcme\t10\r\nbuy Acme Crane\r\nbuy\tAcme\tCrane\t5%\r\n"
      + "sell\tCrane\tAcme\t0.02\r\nbuy\tDelta\tCrane\t25\r\nsell\tBolt\tAcme\r\n"
    write_file("trades.tsv", trades)
    expect output_of("apply s trades.tsv --skip-bad") == as_lines([
      "line 4: the stakes in Acme would total 100.02%",
      "line 5: Delta holds no stake in Acme",
      "line 6: {bad_shape}",
      "line 7: {bad_size}",
      "3 bought, 2 sold, 1 fusion, 1 division, 4 skipped",
    ])

    trades = "sell\tAcme\tBolt\t5\n\nsell\tAcme\tDelta\t51.5\nsell\tZed\tAcme\n"
    expect output_of("apply s --skip-bad", trades) == as_lines([
      "line 1: Acme's stake in Bolt has no size",
      "line 3: Acme holds only 51% of Delta",
      "line 4: no company is named Zed",
      "0 bought, 0 sold, 0 fusions, 0 divisions, 3 skipped",
    ])

    expect run_command("apply s", input: "buy\tBolt\tEcho\t40\nbuy\tAcme\tBolt\n")
      == failure(1, "line 2: Acme already holds a stake in Bolt")
    expect output_of("apply s --skip-bad", "\nbuy\tBolt\tEcho\t10\n")
      == "1 bought, 0 sold, 0 fusions, 0 divisions, 0 skipped\n"
    expect output_of("stakes s")
      == "Acme\tBolt\nAcme\tDelta\t51\nBolt\tEcho\t10\nCrane\tAcme\t33.32\nDelta\tCrane\t25\n"
    expect output_of("list s") == "Acme\tCrane\tDelta\n"
  })
}

test "a skipped line writes nothing, and adds no company" with scenarios {
  with_store("", () => {
    _ = output_of("buy s A B 60")
    files = store_files()
    trades = concat(["buy\tNew\tB\t41\nsell\tNew\tB\nbuy\tNew\tOther\t0\nbuy\tNew\t", [0xff], "\n"])
    expect run_command("apply s --skip-bad", input: trades) == CommandResult {
      stdout: as_lines([
        "line 1: the stakes in B would total 101%",
        "line 2: no company is named New",
        "line 3: {bad_size}",
        "line 4: it isn't UTF-8",
        "0 bought, 0 sold, 0 fusions, 0 divisions, 4 skipped",
      ]),
    }

    expect store_files() == files
  })
}

test "the number skipped has commas, and a line's number has none" with scenarios {
  with_store("", () => {
    expect output_of("apply s --skip-bad", "?\n".repeat(1000)).ends_with(
      "line 1000: {bad_shape}\n0 bought, 0 sold, 0 fusions, 0 divisions, 1,000 skipped\n"
    )
    for nothing in ["", "\u{feff}", "\n\r\n"] {
      expect output_of("apply s --skip-bad", nothing)
        == "0 bought, 0 sold, 0 fusions, 0 divisions, 0 skipped\n"
    }
  })
}

type Entry = deal(Deal<OneOfThree>) | fault(Fault) | empty

test "each line is carried out or reported, as the model judges it in its turn" (
  entries: List<Entry>,
  has_cr: Bool,
) with scenarios {
  var listing = Listing {}
  listing.model.buy("A", "B")
  for entry in entries {
    match entry {
      :deal(deal) => listing.add_deal(deal, has_cr)
      :fault(fault) => listing.add_fault(fault, has_cr)
      :empty => listing.add_empty_line(has_cr)
    }
  }

  summary = "{listing.summary()}, {listing.complaints.size.with_commas()} skipped"
  with_store("AB", () => {
    expect output_of("apply s --skip-bad", listing.text) == as_lines(listing.complaints + [summary])
    expect output_of("stakes s") == as_lines(listing.model.stake_lines())
    expect output_of("stats s").starts_with("companies\t{listing.model.companies.size}\n")
    expect output_of("check s") == "ok\n"
  })
}

test "a list with no bad line leaves the same pages with the option as without it" (
  deals: List<Deal<OneOfThree>>,
) with scenarios {
  var model = Model {}, listing = Listing {}
  for deal in deals {
    if deal.make(edit model) is not :refused(_) { listing.add_deal(deal) }
  }

  with_store("", () => {
    _ = output_of("init t")
    expect output_of("apply t --skip-bad", listing.text)
      == output_of("apply s", listing.text).replace("\n", ", 0 skipped\n")
    expect read_file_bytes("t/pages") == read_file_bytes("s/pages")
    for report in ["stats", "stakes", "list"] {
      expect output_of("{report} t") == output_of("{report} s")
    }
  })
}
