// Sorts companies into the groups that their stakes make, in one depth-first search (Gabow,
// "Path-based depth-first search for strong and biconnected components").
//
// Companies are numbered from 0 here.
part proofs/pieces

import ./routes { Stake, holds, reach_is_transitive, reaches }

// The stakes of one company after another.
pub type Holdings {
  pub readonly count: Size = 0,  // of the companies whose stakes have all been added
  starts: List<Size> = [0],      // where each company's are in `held`
  held: List<u32> = [],
  pub readonly stakes: ProofOnly<List<Stake>> = proof_only([]),
}
  claim @starts.size == @count + 1 and @stakes.size == @held.size
  claim every start in @starts { start <= @held.size }
  claim every at, stake in @stakes {
    @held.get(at) == stake.company
      and stake.owner <= @count
      and every owner, start in @starts { (start <= at) == (owner <= stake.owner) }
  }

pub fn Holdings.new() -> Holdings { Holdings {} }

// Adds a stake that's held by the next company, whose number is `count`.
pub fn Holdings.add(edit self, company: u32) {
  claim @stakes == old @stakes + [Stake { owner: @count, company }] and @count == old @count

  @held.push(company)
  @stakes = proof_only(@stakes + [Stake { owner: @count, company }])
}

pub fn Holdings.end_company(edit self) {
  claim identical(@stakes, old @stakes) and @count == old @count + 1

  @starts.push(@held.size)
  @count += 1
}

fn Holdings.of(self, owner: u32) -> [u32] {
  require owner < @count
  claim every company in result { holds(@stakes, owner, company) }
  claim every stake in @stakes {
    if stake.owner == owner {
      any company in result { company == stake.company }
    }
  }

  @held[@starts[owner]..@starts[Int(owner) + 1]]
}

// A company is open from when it's met until its piece is complete. Its mark has its index in
// `open` until then, and afterward the number of pieces that closed before its own.
type Mark = unseen | open(u32) | closed(u32)

// Open companies that are known to be in one circle, and the stakes of theirs that are left to
// follow. Each list runs to where the next block's starts.
data Block { start: Size, leads_start: Size }

type Search {
  marks: List<Mark>,
  open: List<u32> = [],
  blocks: List<Block> = [],
  leads: List<u32> = [],
  lead_owners: ProofOnly<List<Size>> = proof_only([]),  // as indexes in `open`
  closed_count: Size = 0,
}

fn Search.enter(edit self, holdings: Holdings, company: u32) {
  proved require @is_valid(holdings), @marks.get(company) == :unseen
  proved require every other in @open { reaches(holdings.stakes, other, company) }
  claim @is_valid(holdings), @has_gone_on_from(old self), @marks.get(company) != :unseen

  proof routes.reaches_itself(holdings.stakes, company)
  held = holdings.of(company)
  @marks[company] = :open(u32(@open.size))
  @blocks.push(Block { start: @open.size, leads_start: @leads.size })
  @lead_owners = proof_only(@lead_owners + held.map(_ => @open.size))
  @leads.extend(held)
  @open.push(company)
}

// Drops the last lead, which goes to a company that has been met. If that's open, the lead closes a
// circle through every block from its own on.
fn Search.drop_lead(edit self, holdings: Holdings) {
  proved require @is_valid(holdings), @has_lead(), @marks.get(@leads.last() else 0) != :unseen
  claim @is_valid(holdings), @has_gone_on_from(old self)

  proof all_reach_last_lead(self, holdings)
  if @marks[@leads[@leads.size - 1]] is :open(index) {
    while @blocks[@blocks.size - 1].start > index {
      invariant 0 < @blocks.size <= old @blocks.size and @blocks == (old @blocks)[..@blocks.size]
      invariant every at in @blocks.size..old @blocks.size { (old @blocks)[at].start > index }

      @blocks.truncate(@blocks.size - 1)
    }
  }

  @leads.truncate(@leads.size - 1)
  @lead_owners = proof_only(@lead_owners[..@leads.size])
}

// The last block has no leads left, so it's a whole piece.
fn Search.close_block(edit self, holdings: Holdings) {
  proved require @is_valid(holdings), @blocks.size > 0, not @has_lead()
  claim @is_valid(holdings), @has_gone_on_from(old self)

  start = @blocks[@blocks.size - 1].start
  piece = u32(@closed_count)
  for at in start..@open.size {
    invariant every company, mark in old @marks {
      @marks[company]
        == if mark is :open(index) and start <= index < at { :closed(piece) } else { mark }
    }

    @marks[@open[at]] = :closed(piece)
  }

  @closed_count += 1
  @open.truncate(start)
  @blocks.truncate(@blocks.size - 1)
}

fn Search.has_lead(self) -> Bool {
  @blocks.last() is some(block) and block.leads_start < @leads.size
}

fn Search.step(edit self, holdings: Holdings) {
  proved require @is_valid(holdings), @blocks.size > 0
  claim @is_valid(holdings), @has_gone_on_from(old self)

  if not @has_lead() { return @close_block(holdings) }
  proof all_reach_last_lead(self, holdings)
  lead = @leads[@leads.size - 1]
  if @marks[lead] is :unseen { @enter(holdings, lead) } else { @drop_lead(holdings) }
}

// `ranks` has the number of each company's piece.
pub data Pieces { ranks: List<Size>, count: Size }

// Each piece is a circle, and comes before any other that it holds stakes in.
pub spec fn Pieces.are_right(self, holdings: Holdings) -> Bool {
  @ranks.size == holdings.count
    and (every rank in @ranks { rank < @count })
    and every a, a_rank in @ranks {
      every b, b_rank in @ranks {
        (a_rank != b_rank or reaches(holdings.stakes, a, b))
          and (a_rank <= b_rank or not holds(holdings.stakes, a, b))
      }
    }
}

pub fn Holdings.pieces(self) -> Pieces {
  claim result.are_right(self)

  var search = Search { marks: List.filled(@count, :unseen) }
  for company in 0..@count {
    // Between one start and the next, every company that has been met is in a complete piece.
    invariant search.is_valid(self) and search.blocks.size == 0

    if search.marks[company] is :unseen { search.enter(self, u32(company)) }
    while search.blocks.size > 0 {
      invariant search.is_valid(self)

      search.step(self)
    }
  }

  // A piece is closed after all those that it holds stakes in.
  ranks = search.marks.map(mark => {
    :closed(piece) = mark else panic("every company's piece has been closed")
    Size(search.closed_count - 1 - piece)
  })

  Pieces { ranks, count: search.closed_count }
}
