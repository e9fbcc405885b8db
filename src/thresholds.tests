import random
import system { FakeDisk }
import ./model { Model }
import ./page_reads { page_reads, store_with }
import ./percent { Points }
import ./register
import ./reports
import ./storage/scratch { in_new_store }

with Fs, Disk, FileInfo, FileControl = FakeDisk.new()

fn from_units(units: Int) -> Percent { Percent { points: Points.units(units) } }

// Early companies hold many stakes and late ones few, so both ways of finding them are used.
test "at each threshold, the reports agree with the model" (seed: u64) {
  set_time_limit(120s)
  in_new_store((edit pages) => {
    var books = Books(), model = Model {}, rng = random.new(seed)
    for _ in 0..rng.below(30) {
      (owner, company) = ("c{rng.below(1 + rng.below(8))}", "c{rng.below(8)}")
      size = if rng.below(5) == 0 { none } else { some(1 + rng.below(3)) }
      if model.try_to_buy(owner, company, size) is none {
        _ = register.buy(edit books, edit pages, owner, company, size.map(from_units))
      }
    }

    for units in 1..=4 {
      (least, expected) = (from_units(units), model.at_least(units).groups())
      circles = expected.filter(group => group.size > 1).map(group => group.join("\t") + "\n")
      expect reports.all_circles(edit pages, least) == circles.join("")
      for group in expected {
        for member in group {
          expect reports.group_members(edit pages, member, least) == group.join("\n") + "\n"
        }

        for other in model.companies {
          expect reports.are_together(edit pages, other, group[0], least)
            == if group.has(other) { "yes\n" } else { "no\n" }
        }
      }
    }
  })
}

// A fund and a bank own each other, and the fund holds stakes in a ring of other companies.
fn page_reads_of_questions(ring_size: Int) -> Int {
  store: Path = "ring-{ring_size}"
  var held: List<(Text, Text)> = [("Fund", "Bank"), ("Bank", "Fund")]
  for at in 0..ring_size {
    held.push(("Fund", "c{at}"))
    held.push(("c{at}", "c{(at + 1) % ring_size}"))
  }

  store_with(store, held)
  page_reads(store, (edit pages) => {
    expect reports.group_members(edit pages, "Fund", from_units(1)) == "Bank\nFund\n"
    expect reports.are_together(edit pages, "c0", "Fund", from_units(1)) == "no\n"
  })
}

test "a question about a small group reads little, however many stakes lead out of it" {
  expect page_reads_of_questions(300) < 2 * page_reads_of_questions(3)
}
