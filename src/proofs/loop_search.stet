part of loop_search

spec fn is_in_order(leads: Heap<Lead>, is_forward: Bool) -> Bool {
  opaque
  is_heap(leads.items(), (a, b) => comes_first(is_forward, a, b))
}

spec fn Search.is_ahead(self, ledger: Ledger, group: GroupId) -> Bool {
  ledger.positions.has(group)
    and not is_short_of(@is_forward, ledger.position(group), ledger.position(@start))
}

spec fn is_short_of(is_forward: Bool, position: Int, limit: Int) -> Bool {
  if is_forward { position < limit } else { position > limit }
}

spec fn Search.has_followed(self, near: GroupId, far: GroupId) -> Bool {
  @met.has(far) and leads_to(@followed, near, far, @is_forward)
}

// All that it has noted is true.
spec fn Search.is_sound(self, ledger: Ledger) -> Bool {
  is_in_order(@leads, @is_forward)
    and are_links(ledger, @followed)
    and (every group, position in @met {
      @is_ahead(ledger, group) and position == ledger.position(group)
    })
    and every lead in @leads.items() {
      lead.link.is_forward == @is_forward
        and @met.get(lead.link.group) == lead.position
        and every far in lead.link.passed { @has_followed(lead.link.group, far) }
    }
}

spec fn Search.has_finished(self, ledger: Ledger, group: GroupId) -> Bool {
  every far: GroupId {
    if ledger.has_link(group, far, @is_forward) { @has_followed(group, far) }
  }
}

// It has followed all of a group's links, or will come back to it.
spec fn Search.covers(self, ledger: Ledger, group: GroupId) -> Bool {
  @has_finished(ledger, group) or any lead in @leads.items() { lead.link.group == group }
}

// No link leads back, except to its start.
spec fn leads_onward(ledger: Ledger, start: GroupId, is_forward: Bool) -> Bool {
  every near: GroupId {
    every far: GroupId {
      if ledger.has_link(near, far, is_forward) {
        far == start
          or (ledger.positions.has(far)
            and is_short_of(is_forward, ledger.position(near), ledger.position(far)))
      }
    }
  }
}

spec fn Search.is_valid(self, ledger: Ledger) -> Bool {
  leads_onward(ledger, @start, @is_forward)
    and @is_sound(ledger)
    and @met.has(@start)
    and every group, _ in @met { @covers(ledger, group) }
}

spec fn Search.has_finished_short_of(self, ledger: Ledger, limit: Int) -> Bool {
  every group, position in @met {
    if is_short_of(@is_forward, position, limit) { @has_finished(ledger, group) }
  }
}

spec fn Search.has_come_to(self, limit: Int) -> Bool {
  every lead in @leads.items() { not is_short_of(@is_forward, lead.position, limit) }
}

spec fn Search.has_gone_on_from(self, was: Search) -> Bool {
  every limit: Int {
    if was.has_come_to(limit) { @has_come_to(limit) }
  }
}

spec fn have_passed(down: Search, up: Search) -> Bool {
  (every lead in down.leads.items() { up.has_come_to(lead.position) })
    and every lead in up.leads.items() { down.has_come_to(lead.position) }
}

proof fn first_lead_is_nearest(side: Search, ledger: Ledger) {
  require side.is_valid(ledger)
  claim if side.leads.items().first() is some(lead) { side.has_come_to(lead.position) }
}

proof fn finishes_short_of_leads(side: Search, ledger: Ledger, limit: Int) {
  require side.is_valid(ledger), side.has_come_to(limit)
  claim side.has_finished_short_of(ledger, limit)
}

spec fn are_on_wrong_side(
  moving: Map<GroupId, Int>,
  met_down: Map<GroupId, Int>,
  met_up: Map<GroupId, Int>,
  pivot: GroupId,
  pivot_position: Int,
) -> Bool {
  moving.get(pivot) == pivot_position
    and (every group, position in met_down { position > pivot_position or moving.has(group) })
    and (every group, position in met_up { position < pivot_position or moving.has(group) })
    and every group, position in moving {
      group == pivot
        or (met_down.get(group) == position and position <= pivot_position)
        or (met_up.get(group) == position and position >= pivot_position)
    }
}

spec fn are_among(kept: [Link], links: [Link], groups: Map<GroupId, Int>) -> Bool {
  (every link in kept { links.has(link) }) and every link in links {
    if groups.has(link.source) and groups.has(link.target) { kept.has(link) }
  }
}

proof fn findings_are_complete(
  findings: Findings,
  down: Search,
  up: Search,
  ledger: Ledger,
  pivot_position: Int,
) {
  require down.is_forward, down.is_sound(ledger), down.has_finished_short_of(ledger, pivot_position)
  require not up.is_forward, up.is_sound(ledger), up.has_finished_short_of(ledger, pivot_position)
  require down.met.has(down.start), up.met.has(up.start)
  require ledger.positions.get(findings.pivot) == pivot_position
  require are_on_wrong_side(findings.moving, down.met, up.met, findings.pivot, pivot_position)
  require are_among(findings.followed, down.followed + up.followed, findings.moving)
  claim findings.are_complete(ledger, up.start, down.start)
}
