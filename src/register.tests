import random
import system { FakeDisk }
import ./audit
import ./model { Model }
import ./page_reads { page_reads, store_with }
import ./storage/scratch { in_new_store }

with Fs, Disk, FileInfo, FileControl = FakeDisk.new()

fn member_names(edit pages: Pager, group: layout.GroupId) -> List<Text> {
  groups.members_of(edit pages, group).map(member => names.name_of(edit pages, member)).sorted()
}

fn expect_same_as(edit pages: Pager, model: Model) {
  members = Map.of(order.all_groups(edit pages), group => (group, member_names(edit pages, group)))
  expect members.values().sorted() == model.groups()

  var counts = List<(Text, Text, Int)>()
  for source, _ in members {
    for (target, count) in groups.counts_from(edit pages, source) {
      expect order.position(edit pages, source) < order.position(edit pages, target)
      counts.push((members[source][0], members[target][0], count))
    }
  }

  expect counts.sorted() == model.counts()
  expect audit.check(edit pages) succeeds
}

// Each company's group, and each group's position.
fn grouping(edit pages: Pager) -> List<(layout.GroupId, Int)> {
  names.all_companies(edit pages).map(company => {
    group = groups.group_of(edit pages, company)
    (group, order.position(edit pages, group))
  })
}

fn expect_sale(edit pages: Pager, edit model: Model, owner: Name, company: Name) {
  var books = Books()
  (groups_before, grouping_before) = (model.groups(), grouping(edit pages))
  model.sell(owner, company)
  gained = model.groups().size - groups_before.size
  expect sell(edit books, edit pages, owner, company)
    == if gained == 0 { :unchanged } else { :divided(gained + 1) }
  if gained == 0 { expect grouping(edit pages) == grouping_before }
}

fn expect_purchase(edit pages: Pager, edit model: Model, owner: Name, company: Name) {
  var books = Books()
  model.companies.extend([owner, company])
  count_before = model.groups().size
  model.buy(owner, company)
  lost = count_before - model.groups().size
  expect buy(edit books, edit pages, owner, company)
    == if lost == 0 { :unchanged } else { :fused(lost + 1) }
}

// Sells the stake if it's held, and otherwise buys it, in both the register and the model.
fn trade(edit pages: Pager, edit model: Model, from: Int, to: Int) {
  var books = Books()
  (owner, company) = ("c{from}", "c{to}")
  if model.stakes.has((owner, company)) {
    expect buy(edit books, edit pages, owner, company) fails :already_held(_, _)
    expect_sale(edit pages, edit model, owner, company)
  } else {
    expect sell(edit books, edit pages, owner, company) fails Refusal(_)
    expect_purchase(edit pages, edit model, owner, company)
  }

  expect_same_as(edit pages, model)
}

test "a refused purchase leaves no new company behind, even if the change goes on" {
  in_new_store(cache_size: 16, (edit pages) => {
    var books = Books(), model = Model {}
    _ = buy(edit books, edit pages, "A", "B", Percent { points: 60 })
    model.buy("A", "B")
    expect buy(edit books, edit pages, "New", "B", Percent { points: 41 }) fails :oversubscribed(
      "B",
      _,
    )
    expect_same_as(edit pages, model)
  })
}

type Company = Int where 0 <= it < 6

test "a few companies agree with the model" (trades: List<(Company, Company)>) {
  set_time_limit(120s)
  in_new_store(cache_size: 16, (edit pages) => {
    var model = Model {}
    for (from, to) in trades { trade(edit pages, edit model, from, to) }
  })
}

// Stakes mostly point one way, so that there are many groups to reorder before loops fuse them.
test "a larger register agrees with the model" (seed: u64) {
  set_time_limit(120s)
  in_new_store(cache_size: 16, (edit pages) => {
    var model = Model {}, rng = random.new(seed)
    for _ in 0..60 {
      (a, b) = (rng.below(16), rng.below(16))
      if rng.below(5) == 0 {
        trade(edit pages, edit model, max(a, b), min(a, b))
      } else {
        trade(edit pages, edit model, min(a, b), max(a, b))
      }
    }

    var held = model.stakes.keys()
    rng.shuffle(edit held)
    for (owner, company) in held {
      expect_sale(edit pages, edit model, owner, company)
      expect_same_as(edit pages, model)
    }
  })
}

test "a sale divides a circle rightly when a member holds far more stakes than it has members" {
  in_new_store(cache_size: 16, (edit pages) => {
    var model = Model {}
    for at in 0..40 { expect_purchase(edit pages, edit model, "c0", "held{at}") }
    for (from, to) in [(0, 0), (0, 1), (1, 0), (1, 2), (2, 0), (0, 3), (3, 2)] {
      trade(edit pages, edit model, from, to)
    }

    for (from, to) in [(1, 2), (2, 0), (0, 1)] { trade(edit pages, edit model, from, to) }
  })
}

// ## How much work a trade does

// Breaks a circle of two that has a chain of owners above it and a chain of holdings below.
fn page_reads_of_sale(chain_length: Int) -> Int {
  store: Path = "chains-{chain_length}"
  var held: List<(Text, Text)> = [("up0", "down0"), ("down0", "up0")]
  for at in 0..chain_length {
    held.push(("up{at + 1}", "up{at}"))
    held.push(("down{at}", "down{at + 1}"))
  }

  store_with(store, held)
  page_reads(store, (edit pages) => {
    var books = Books()
    expect sell(edit books, edit pages, "down0", "up0") == :divided(2)
  })
}

test "a sale's search doesn't leave its group" {
  expect page_reads_of_sale(300) < 2 * page_reads_of_sale(1)
}

// Trades among a few companies, of which c0 has this many owners and holdings besides.
fn page_reads_beside_hub(trades: [(Int, Int)], owners: Size, holdings: Size) -> Int {
  store: Path = "hub-{owners}-{holdings}"
  store_with(
    store,
    List.filled_by(owners, at => ("owner{at}", "c0"))
      + List.filled_by(holdings, at => ("c0", "held{at}")),
  )

  page_reads(store, (edit pages) => {
    var books = Books()
    for (from, to) in trades {
      _ = buy(edit books, edit pages, "c{from}", "c{to}") catch Refusal(_) {
        sell(edit books, edit pages, "c{from}", "c{to}")
      }
    }
  })
}

test "a small circle costs no more when one member has many more stakes outside it" (seed: u64) {
  set_time_limit(120s)
  var rng = random.new(seed)
  trades = List.filled_by(20, _ => (rng.below(4), rng.below(4)))
  (owners, holdings) = each((1, 0), (0, 1), (1, 1))
  few = page_reads_beside_hub(trades, 40 * owners, 40 * holdings)
  expect page_reads_beside_hub(trades, 240 * owners, 240 * holdings) < 2 * few
}

fn goes_against_order(edit pages: Pager, owner: Name, company: Name) -> Bool {
  positions = [owner, company].filter_map(name => {
    group = groups.group_of(edit pages, try names.find_company(edit pages, name))
    order.position(edit pages, group)
  })

  positions is [first, second] and first > second
}

// Each of 24 banks buys into each of 24 funds. Their owners and holdings are drawn, and so are the
// order of the lines and the direction of the stakes.
test "companies with many links aren't searched through at each purchase" (seed: u64) {
  set_time_limit(120s)
  var rng = random.new(seed), earlier = List<(Text, Text)>(), later = List<(Text, Text)>()
  (owner_count, holding_count) = (8 + rng.below(16), 8 + rng.below(16))
  (is_by_bank, shares_firms, is_reversed) =
    (rng.below(2) == 0, rng.below(2) == 0, rng.below(2) == 0)
  for at in 0..24 {
    for other in 0..owner_count { earlier.push(("holder{at}-{other}", "bank{at}")) }
    for other in 0..holding_count {
      earlier.push(("fund{at}", if shares_firms { "firm{other}" } else { "firm{at}-{other}" }))
    }

    for other in 0..24 {
      later.push(if is_by_bank { ("bank{at}", "fund{other}") } else { ("bank{other}", "fund{at}") })
    }
  }

  match rng.below(4) {
    0 => earlier.sort()
    1 => earlier.reverse()
    2 => rng.shuffle(edit earlier)
    else => {}
  }

  in_new_store(cache_size: 1000, (edit pages) => {
    var books = Books(), search_count = 0
    for at, (a, b) in earlier + later {
      (owner, company) = if is_reversed { (b, a) } else { (a, b) }
      if at >= earlier.size and goes_against_order(edit pages, owner, company) { search_count += 1 }
      expect buy(edit books, edit pages, owner, company) == :unchanged
    }

    expect search_count < later.size / 4
    expect audit.check(edit pages) succeeds
  })
}
