// The spec, worked out slowly from the stakes alone. It calls nothing of the program's.
pub data Model { companies: Set<Text> = Set(), stakes: Set<(Text, Text)> = Set() }

pub fn Model.buy(edit self, owner: Str, company: Str) {
  @companies.add(owner)
  @companies.add(company)
  @stakes.add((owner, company))
}

pub fn Model.sell(edit self, owner: Str, company: Str) { @stakes.swap_remove((owner, company)) }

fn Model.reached_from(self, start: Str) -> Set<Text> {
  var reached = Set<Text>()
  reached.add(start)
  loop {
    size = reached.size
    for (owner, company) in @stakes {
      if reached.has(owner) { reached.add(company) }
    }

    if reached.size == size { return reached }
  }
}

// Each group's members, with both levels sorted.
pub fn Model.groups(self) -> List<List<Text>> {
  all = @companies.keys().sorted()
  reach = Map.of(all, company => (company, @reached_from(company)))
  Set.of(all.map(a => all.filter(b => reach[a].has(b) and reach[b].has(a)))).keys()
}

// The number of stakes from one group to another, in order. A group goes by its first member.
pub fn Model.counts(self) -> List<(Text, Text, Int)> {
  var leaders = Map<Text, Text>(), counts = Map<(Text, Text), Int>()
  for group in @groups() {
    for member in group { leaders[member] = group[0] }
  }

  for (owner, company) in @stakes {
    if leaders[owner] != leaders[company] { counts.increment((leaders[owner], leaders[company])) }
  }

  counts.map(((source, target), count) => (source, target, count)).sorted()
}
