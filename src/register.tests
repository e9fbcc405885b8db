import random
import system { FakeDisk }
import ./model { Model }
import ./storage/pager

with Fs, Disk, FileInfo, FileControl = FakeDisk.new()

fn in_new_register(work: fn(edit Pager)) {
  pager.create("store")
  pager.change("store", 16, work)
}

fn member_names(edit pages: Pager, group: layout.GroupId) -> List<Text> {
  groups.members_of(edit pages, group).map(member => names.name_of(edit pages, member)).sorted()
}

fn expect_same_as(edit pages: Pager, model: Model) {
  members = Map.of(order.all_groups(edit pages), group => (group, member_names(edit pages, group)))
  expect members.values().sorted() == model.groups()

  var counts = List<(Text, Text, Int)>()
  for source, _ in members {
    for (target, count) in groups.counts_from(edit pages, source) {
      expect order.position(edit pages, source) < order.position(edit pages, target)
      counts.push((members[source][0], members[target][0], count))
    }
  }

  expect counts.sorted() == model.counts()
}

// Buys a stake in both the register and the model, and compares them.
fn trade(edit pages: Pager, edit model: Model, from: Int, to: Int) {
  (owner, company) = ("c{from}", "c{to}")
  if model.stakes.has((owner, company)) {
    expect buy(edit pages, owner, company) fails :already_held(_, _)
    return
  }

  var before = copy model
  before.companies.extend([owner, company])
  model.buy(owner, company)
  lost = before.groups().size - model.groups().size
  expect buy(edit pages, owner, company) == if lost == 0 { :unchanged } else { :fused(lost + 1) }
  expect_same_as(edit pages, model)
}

type Company = Int where 0 <= it < 6

test "a few companies agree with the model" (trades: List<(Company, Company)>) {
  in_new_register((edit pages) => {
    var model = Model {}
    for (from, to) in trades { trade(edit pages, edit model, from, to) }
  })
}

// Stakes mostly point one way, so that there are many groups to reorder before loops fuse them.
test "a larger register agrees with the model" (seed: u64) {
  set_time_limit(120s)
  in_new_register((edit pages) => {
    var model = Model {}, rng = random.new(seed)
    for _ in 0..40 {
      (a, b) = (rng.below(16), rng.below(16))
      if rng.below(8) == 0 {
        trade(edit pages, edit model, max(a, b), min(a, b))
      } else {
        trade(edit pages, edit model, min(a, b), max(a, b))
      }
    }
  })
}
