// The spec, worked out slowly from the stakes alone. It calls nothing of the program's.
pub data Model {
  companies: Set<Text> = Set(),
  stakes: Set<(Text, Text)> = Set(),
  sizes: Map<(Text, Text), Int> = Map(),  // in ten-thousandths of a percent
}

pub fn Model.buy(edit self, owner: Str, company: Str) {
  @companies.add(owner)
  @companies.add(company)
  @stakes.add((owner, company))
}

pub fn Model.sell(edit self, owner: Str, company: Str) {
  @stakes.swap_remove((owner, company))
  _ = @sizes.swap_remove((owner, company))
}

pub fn as_percent(size: Int) -> Text {
  var text = "{size / 10_000}.{(size % 10_000).zero_pad(4)}"
  while text.ends_with("0") { text.truncate(text.size - 1) }
  text.trim_suffix(".")
}

// Makes the purchase, or returns why it's refused.
pub fn Model.try_to_buy(edit self, owner: Str, company: Str, size: Int?) -> Text? {
  if @stakes.has((owner, company)) and not (@sizes.has((owner, company)) and size is not none) {
    return "{owner} already holds a stake in {company}"
  }

  if size is some(bought) {
    total = bought + @sizes.map(((_, held), each) => if held == company { each } else { 0 }).sum()
    if total > 1_000_000 {
      return "the stakes in {company} would total {as_percent(total)}%"
    }

    @sizes.get_or_insert((owner, company), 0) += bought
  }

  @buy(owner, company)
  none
}

// Makes the sale, or returns why it's refused.
pub fn Model.try_to_sell(edit self, owner: Str, company: Str, size: Int?) -> Text? {
  for name in [owner, company] {
    if not @companies.has(name) { return "no company is named {name}" }
  }

  if not @stakes.has((owner, company)) { return "{owner} holds no stake in {company}" }
  if size is some(sold) {
    held = @sizes.get((owner, company)) else return "{owner}'s stake in {company} has no size"
    if sold > held { return "{owner} holds only {as_percent(held)}% of {company}" }
    @sizes[(owner, company)] = held - sold
    if sold < held { return none }
  }

  @sell(owner, company)
  none
}

fn Model.size_field(self, owner: Str, company: Str) -> Text {
  if @sizes.get((owner, company)) is some(size) { "\t{as_percent(size)}" } else { "" }
}

pub fn Model.stake_lines(self) -> List<Text> {
  @stakes.keys().sorted().map(((a, b)) => "{a}\t{b}{@size_field(a, b)}")
}

fn Model.reached_from(self, start: Str) -> Set<Text> {
  var reached = Set<Text>()
  reached.add(start)
  loop {
    size = reached.size
    for (owner, company) in @stakes {
      if reached.has(owner) { reached.add(company) }
    }

    if reached.size == size { return reached }
  }
}

// Each group's members, with both levels sorted.
pub fn Model.groups(self) -> List<List<Text>> {
  all = @companies.keys().sorted()
  reach = Map.of(all, company => (company, @reached_from(company)))
  Set.of(all.map(a => all.filter(b => reach[a].has(b) and reach[b].has(a)))).keys()
}

// The number of stakes from one group to another, in order. A group goes by its first member.
pub fn Model.counts(self) -> List<(Text, Text, Int)> {
  var leaders = Map<Text, Text>(), counts = Map<(Text, Text), Int>()
  for group in @groups() {
    for member in group { leaders[member] = group[0] }
  }

  for (owner, company) in @stakes {
    if leaders[owner] != leaders[company] { counts.increment((leaders[owner], leaders[company])) }
  }

  counts.map(((source, target), count) => (source, target, count)).sorted()
}

pub fn Model.owner_lines(self, company: Str) -> List<Text> {
  owners = @companies.keys().sorted().filter(owner => @stakes.has((owner, company)))
  owners.map(owner => owner + @size_field(owner, company))
}

// The same companies, with only the stakes of that size or more, and the unsized ones.
pub fn Model.at_least(self, least: Int) -> Model {
  var kept = copy self
  for (owner, company), size in @sizes {
    if size < least { kept.sell(owner, company) }
  }

  kept
}
