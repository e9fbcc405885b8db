// The edges of a directed graph, as linked records. Each is in a list at both of its ends, and in
// an index, so finding, adding or removing one takes no longer at a node that has many.
import xxh
import ./storage/index { Index }
import ./storage/pager { Pager }
import ./storage/records { Chain, Field, Id, Table }

// One way to follow edges: `chain` lists a node's, and `far_end` is where each one leads.
pub data Direction { chain: Chain, far_end: Field }

pub data Edges { table: Table, by_ends: Index, forward: Direction, backward: Direction }

pub fn Direction.neighbors(self, edit pager: Pager, node: Id, at_most: Size? = none) -> List<Id> {
  var found = @chain.items(edit pager, node, at_most)
  for edit item in found { item = @far_end.get(edit pager, item) }
  found
}

// Returns where an edge leads, and its node's next edge.
pub fn Direction.follow(self, edit pager: Pager, edge: Id) -> (Id, Id?) {
  (@far_end.get(edit pager, edge), @chain.next.link(edit pager, edge))
}

pub fn Edges.direction(self, is_forward: Bool) -> Direction {
  if is_forward { @forward } else { @backward }
}

fn hash_of(source: Id, target: Id) -> u32 {
  xxh.xxh32(((u64(source) << 32) | u64(target)).le_bytes())
}

pub fn Edges.source(self, edit pager: Pager, edge: Id) -> Id {
  @backward.far_end.get(edit pager, edge)
}

pub fn Edges.target(self, edit pager: Pager, edge: Id) -> Id {
  @forward.far_end.get(edit pager, edge)
}

pub fn Edges.find(self, edit pager: Pager, source: Id, target: Id) -> Id? {
  @by_ends.find(edit pager, hash_of(source, target), (edit pages, edge) => {
    @source(edit pages, edge) == source and @target(edit pages, edge) == target
  })
}

// Adds an edge between two nodes that have none in this direction.
pub fn Edges.add(self, edit pager: Pager, source: Id, target: Id) -> Id {
  edge = @table.add(edit pager)
  @backward.far_end.set(edit pager, edge, source)
  @forward.far_end.set(edit pager, edge, target)
  @forward.chain.add(edit pager, source, edge)
  @backward.chain.add(edit pager, target, edge)
  @by_ends.add(edit pager, edge, hash_of(source, target))
  edge
}

pub fn Edges.remove(self, edit pager: Pager, edge: Id) {
  @forward.chain.remove(edit pager, @source(edit pager, edge), edge)
  @backward.chain.remove(edit pager, @target(edit pager, edge), edge)
  @by_ends.remove(edit pager, edge)
  @table.remove(edit pager, edge)
}
