// Tests what the proofs of trades rely on: that each read gives what a ledger would.
import random { Rng }
import system { FakeDisk }
import ./storage/scratch { in_new_store }

with Fs, Disk, FileInfo, FileControl = FakeDisk.new()

// A ledger that can run.
data Plain {
  ids: Map<Text, CompanyId> = Map(),
  stakes: Set<(CompanyId, CompanyId)> = Set(),
  sizes: Map<(CompanyId, CompanyId), Percent> = Map(),
  homes: Map<CompanyId, GroupId> = Map(),
  counts: Map<(GroupId, GroupId), Int> = Map(),
  order: List<GroupId> = [],
}

fn pick(edit rng: Rng, ids: [Id]) -> Id { ids[rng.below(ids.size)] }

fn far_ends(pairs: [(Id, Id)], near: Id, is_forward: Bool) -> List<Id> {
  oriented = pairs.map(((a, b)) => if is_forward { (a, b) } else { (b, a) })
  oriented.filter(pair => pair.0 == near).map(pair => pair.1).sorted()
}

fn Plain.add_company(edit self, edit books: Books, edit pager: Pager, is_first: Bool) {
  name = "c{@ids.size}"
  expect books.find_company(edit pager, name) is none
  company = books.add_company(edit pager, name, is_first)
  group = books.group_of(edit pager, company)
  expect not @homes.has(company) and not @order.has(group)
  @ids[name] = company
  @homes[company] = group
  @order.insert(if is_first { 0 } else { @order.size }, group)
}

fn Plain.toggle_stake(edit self, edit books: Books, edit pager: Pager, edit rng: Rng) {
  (owner, company) = (pick(edit rng, @homes.keys()), pick(edit rng, @homes.keys()))
  if @stakes.has((owner, company)) {
    expect books.holding(edit pager, owner, company) is not :nothing
    books.set_size(edit pager, owner, company, none)
    @sizes.swap_remove((owner, company))
    books.remove_stake(edit pager, owner, company)
    @stakes.swap_remove((owner, company))
  } else {
    expect books.holding(edit pager, owner, company) is :nothing
    books.add_stake(edit pager, owner, company)
    @stakes.add((owner, company))
  }
}

fn Plain.resize_stake(edit self, edit books: Books, edit pager: Pager, edit rng: Rng) {
  (owner, company) = rng.choice(@stakes.keys()) else return
  size = Percent { points: Points.units(1 + rng.below(1_000_000)) }
  books.set_size(edit pager, owner, company, size)
  @sizes[(owner, company)] = size
}

fn Plain.change_count(edit self, edit books: Books, edit pager: Pager, edit rng: Rng) {
  (source, target) = (pick(edit rng, @order), pick(edit rng, @order))
  if @counts.has((source, target)) and rng.below(2) == 0 {
    books.uncount_stake(edit pager, source, target)
    @counts[(source, target)] -= 1
    @counts.retain((_, count) => count > 0)
  } else {
    books.count_stake(edit pager, source, target)
    if source != target { @counts.increment((source, target)) }
  }
}

// Shuffles some of the groups with a new one, and removes those of them that nothing refers to.
fn Plain.reorder(edit self, edit books: Books, edit pager: Pager, edit rng: Rng) {
  pivot = pick(edit rng, @order)
  leaving = @order.filter(group => group == pivot or rng.below(2) == 0)
  used = @homes.values() + @counts.keys().flat_map(((source, target)) => [source, target])
  added = books.add_group(edit pager)
  expect not @order.has(added)

  var placed = leaving.filter(group => used.has(group)) + [added]
  rng.shuffle(edit placed)
  books.reorder(edit pager, pivot, leaving, placed)
  for group in leaving {
    if not used.has(group) { books.remove_group(edit pager, group) }
  }

  for group in replace(edit @order, []) {
    if group == pivot { @order.extend(placed) }
    if not leaving.has(group) { @order.push(group) }
  }
}

fn Plain.expect_companies(self, edit books: Books, edit pager: Pager) {
  for name, company in @ids {
    expect books.find_company(edit pager, name) == company
    expect books.group_of(edit pager, company) == @homes[company]
    for is_forward in [true, false] {
      var followed = List<CompanyId>(), cursor = first_stake(edit pager, company, is_forward)
      while cursor is some(stake) {
        (far, next) = books.follow_stake(edit pager, stake)
        followed.push(far)
        cursor = next
      }

      expected = far_ends(@stakes.keys(), company, is_forward)
      expect followed.sorted() == expected
      expect books.neighbors(edit pager, company, is_forward).sorted() == expected
      expect books.neighbors(edit pager, company, is_forward, at_most: 2) == followed.first_items(2)
    }
  }
}

fn Plain.expect_sizes(self, edit books: Books, edit pager: Pager) {
  for company, _ in @homes {
    var total: Points = 0
    for owner, _ in @homes {
      holding = books.holding(edit pager, owner, company)
      if @sizes.get((owner, company)) is some(size) {
        expect holding == :sized(size)
        total += size.points
      } else {
        expect holding == if @stakes.has((owner, company)) { :unsized } else { :nothing }
      }
    }

    expect books.total_in(edit pager, company) == total
  }
}

fn Plain.expect_groups(self, edit books: Books, edit pager: Pager) {
  positions = @order.map(group => books.position(edit pager, group))
  for at in 1..positions.size { expect positions[at - 1] < positions[at] }
  expect books.end_of_order(edit pager, is_last: false) == @order.first()
  expect books.end_of_order(edit pager, is_last: true) == @order.last()

  for group in @order {
    members = @homes.keys().filter(company => @homes[company] == group)
    expect books.members_of(edit pager, group) == members.sorted()
    for (target, count) in groups.counts_from(edit pager, group) {
      expect @counts.get((group, target)) == count
    }

    for is_forward in [true, false] {
      var followed = List<GroupId>(), cursor = books.first_link(edit pager, group, is_forward)
      while cursor is some(link) {
        (far, next) = books.follow_link(edit pager, link)
        followed.push(far)
        cursor = next
      }

      expect followed.sorted() == far_ends(@counts.keys(), group, is_forward)
    }
  }
}

test "the records give back what was put in them" (seed: u64) {
  in_new_store((edit pager) => {
    var books = Books(), plain = Plain {}, rng = random.new(seed)
    plain.add_company(edit books, edit pager, is_first: false)
    for step in 1..=50 {
      match rng.below(11) {
        0 => plain.add_company(edit books, edit pager, is_first: rng.below(2) == 0)
        1 => plain.reorder(edit books, edit pager, edit rng)
        2 => {
          (company, group) = (pick(edit rng, plain.homes.keys()), pick(edit rng, plain.order))
          books.set_group(edit pager, company, group)
          plain.homes[company] = group
        }
        3..=5 => plain.toggle_stake(edit books, edit pager, edit rng)
        6..=7 => plain.resize_stake(edit books, edit pager, edit rng)
        else => plain.change_count(edit books, edit pager, edit rng)
      }

      if step % 10 == 0 {
        plain.expect_companies(edit books, edit pager)
        plain.expect_sizes(edit books, edit pager)
        plain.expect_groups(edit books, edit pager)
      }
    }
  })
}
