// How a name or a size may be written, on the command line and in a list.
import server/scenarios { CommandResult, run_command }
import ./complaints { bad_name, bad_size, look_alike, name_form, plain_form, size_form }
import ./harness {
  as_lines, expect_line_refused, failure, look_alikes, output_of, store_files, with_store,
}

// ## Names

test "a name that could pass for another can't hide a circle" with scenarios {
  with_store("", () => {
    trades = as_lines([
      "buy\tCaf\u{e9}\tBolt",
      "buy\tBolt\tCafe\u{301}",
      "buy\tBolt\tCaf\u{e9}\u{200b}",
      "buy\tCrane\u{a0}Ltd\tBolt\t0",
      "buy\t\u{feff}Bolt\tCaf\u{e9}",
      "buy\tBo\u{2060}lt\tCaf\u{e9} ",
      "sell\tBolt\tCafe\u{301}",
      "buy\tBolt\tCaf\u{e9}\t10",
      "buy\tMi\u{200c}nu\tBolt",
    ])

    expect output_of("apply s --skip-bad", trades) == as_lines([
      "line 2: {look_alike}",
      "line 3: {look_alike}",
      "line 4: {look_alike}",
      "line 5: {look_alike}",
      "line 6: {bad_name}",
      "line 7: no company is named Cafe\u{301}",
      "3 bought, 0 sold, 1 fusion, 0 divisions, 6 skipped",
    ])

    outcome = run_command("buy s Bolt Ac\u{ad}me")
    expect outcome.exit_code == 2 and outcome.stdout == "" and outcome.stderr.contains("NFC")
    expect run_command("apply s", input: "buy\tBolt\tDelta\nbuy\tDelta\tBo\u{2060}lt\t5\n")
      == failure(1, "line 2: {look_alike}")
    expect output_of("stakes s") == "Bolt\tCaf\u{e9}\t10\nCaf\u{e9}\tBolt\nMi\u{200c}nu\tBolt\n"
  })
}

test "a purchase is refused with a look-alike on either side" with scenarios {
  with_store("AB", () => {
    files = store_files()
    for name in look_alikes + ["Ac\u{ad}me", "\u{2060}", "\u{feff}A", "A\u{a0}"] {
      for (owner, company) in [(name, "A"), ("A", name)] {
        outcome = run_command("buy s '{owner}' '{company}'")
        expect outcome.exit_code == 2 and outcome.stderr.contains("NFC")

        // At the end of a name, a no-break space is a space like any other.
        problem = if name == "A\u{a0}" { bad_name } else { look_alike }
        expect run_command("apply s", input: "buy\t{owner}\t{company}\t0\n")
          == failure(1, "line 1: {problem}")
      }
    }

    expect store_files() == files
  })
}

fn wrong_operand(operand: Str, form: Str) -> CommandResult {
  failure(2, "{operand}: {form} (see --help)")
}

test "a malformed name is a wrong command line, which says where it is" with scenarios {
  with_store("AB", () => {
    for (arguments, operand) in [
      ("buy s 'A ' B", "OWNER"),
      ("--cache-pages 1 buy s -- A '' 0", "COMPANY"),
      ("sell s ' A' ''", "OWNER"),
      ("sell s A 'B\u{a0}'", "COMPANY"),
      ("group --at-least 1 s ''", "COMPANY"),
      ("owners s 'V\u{200b} '", "COMPANY"),
      ("together s '' B", "FIRST"),
      ("together s A ''", "SECOND"),
    ] {
      expect run_command(arguments) == wrong_operand(operand, name_form)
    }
  })
}

test "a name that's malformed and a look-alike gets one complaint from buy, and the other from apply"
    with scenarios {
  with_store("AB", () => {
    for name in ["A\u{a0}", "V\u{200b} "] {
      expect run_command("buy s '{name}' B") == wrong_operand("OWNER", plain_form)
      expect run_command("buy s A '{name}'") == wrong_operand("COMPANY", plain_form)
      expect_line_refused("buy\t{name}\tB", bad_name)
    }
  })
}

// ## Sizes

const bad_sizes: List<Text> = [
  "0", ".5", "5.", "5%", "12,5", "", "100.0001", "1.00000", "-5", "1e1",
]

test "a size in any other form is a wrong command line" with scenarios {
  with_store("AB", () => {
    for size in bad_sizes {
      for command in [
        "buy s B A",
        "sell s A B",
        "list s --at-least",
        "group s A --at-least",
        "together s A B --at-least",
      ] {
        outcome = run_command("{command} '{size}'")
        expect outcome.exit_code == 2 and outcome.stderr.contains(size_form)
      }
    }

    expect output_of("stakes s") == "A\tB\n"
  })
}

test "a size in any other form is a bad line" with scenarios {
  with_store("AB", () => {
    for size in bad_sizes + ["D"] {
      for trade in ["buy\tA\tC", "sell\tA\tB"] { expect_line_refused("{trade}\t{size}", bad_size) }
    }
  })
}
