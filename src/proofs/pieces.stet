part of pieces

spec fn Search.is_valid(self, holdings: Holdings) -> Bool {
  @marks.size == holdings.count
    and @are_marks_right()
    and @are_blocks_in_order()
    and @are_open_joined(holdings.stakes)
    and @are_leads_right(holdings.stakes)
    and @is_no_stake_missed(holdings.stakes)
    and @are_closed_right(holdings.stakes)
}

spec fn Search.has_gone_on_from(self, was: Search) -> Bool {
  @marks.size == was.marks.size
    and every company, mark in @marks { mark != :unseen or was.marks[company] == :unseen }
}

spec fn Search.are_marks_right(self) -> Bool {
  (every at, company in @open { @marks.get(company) is some(:open(index)) and index == at })
    and every company, mark in @marks {
      match mark {
        :unseen => true
        :open(index) => index < @open.size and @open[index] == company
        :closed(piece) => piece < @closed_count
      }
    }
}

spec fn Search.are_blocks_in_order(self) -> Bool {
  (if @blocks.size == 0 { @open.size == 0 } else { @blocks[0].start == 0 })
    and (every block in @blocks {
      block.start < @open.size and block.leads_start <= @leads.size
    })
    and every j in 0..@blocks.size {
      every i in 0..j { @blocks[i].start < @blocks[j].start }
    }
}

// Whether the open company at `from` is in the same block as the one at `to`, or an earlier one.
spec fn is_no_later(blocks: [Block], from: Int, to: Int) -> Bool {
  every block in blocks { not (to < block.start <= from) }
}

spec fn Search.are_open_joined(self, stakes: [Stake]) -> Bool {
  every from, a in @open {
    every to, b in @open {
      if is_no_later(@blocks, from, to) { reaches(stakes, a, b) }
    }
  }
}

spec fn Search.are_leads_right(self, stakes: [Stake]) -> Bool {
  @lead_owners.size == @leads.size and every at, owner in @lead_owners {
    owner < @open.size
      and holds(stakes, @open[owner], @leads[at])
      and every block in @blocks { (block.leads_start <= at) == (block.start <= owner) }
  }
}

spec fn is_lead(leads: [u32], owners: [Size], owner: Int, company: Int) -> Bool {
  any at, lead in leads { lead == company and owners.get(at) == owner }
}

// Each stake of an open company is still a lead, or goes to no earlier block.
spec fn Search.is_no_stake_missed(self, stakes: [Stake]) -> Bool {
  every stake in stakes {
    if @marks.get(stake.owner) is some(:open(from)) {
      is_lead(@leads, @lead_owners, from, stake.company)
        or @marks.get(stake.company) is some(:closed(_))
        or (@marks.get(stake.company) is some(:open(to)) and is_no_later(@blocks, from, to))
    }
  }
}

spec fn Search.are_closed_right(self, stakes: [Stake]) -> Bool {
  (every stake in stakes {
    if @marks.get(stake.owner) is some(:closed(from)) {
      @marks.get(stake.company) is some(:closed(to)) and to <= from
    }
  })
    and every a, mark in @marks {
      every b, other in @marks {
        if mark is :closed(_) and other == mark { reaches(stakes, a, b) }
      }
    }
}

proof fn all_reach_last_lead(search: Search, holdings: Holdings) {
  require search.is_valid(holdings), search.has_lead()
  claim every company in search.open {
    reaches(holdings.stakes, company, search.leads[search.leads.size - 1])
  }

  (lead, at) = (search.leads[search.leads.size - 1], search.lead_owners[search.leads.size - 1])
  routes.stake_reaches(holdings.stakes, search.open[at], lead)
  prove every from, company in search.open { reaches(holdings.stakes, company, lead) } by {
    prove is_no_later(search.blocks, from, at)
    reach_is_transitive(holdings.stakes, company, search.open[at], lead)
  }
}
