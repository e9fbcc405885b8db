import system { FakeDisk }
import ./layout { stakes }
import ./storage/scratch { in_new_store }

with Fs, Disk, FileInfo, FileControl = FakeDisk.new()

type Node = u32 where 1 <= it <= 3

test "edges agree with a set of pairs" (toggled: List<(Node, Node)>) {
  in_new_store((edit pager) => {
    var model = Set<(Id, Id)>()
    for (source, target) in toggled {
      found = stakes.find(edit pager, source, target)
      expect (found is not none) == model.has((source, target))
      if found is some(edge) {
        stakes.remove(edit pager, edge)
        model.swap_remove((source, target))
      } else {
        _ = stakes.add(edit pager, source, target)
        model.add((source, target))
      }
    }

    nodes: List<Id> = [1, 2, 3]
    for node in nodes {
      expect stakes.forward.neighbors(edit pager, node).sorted()
        == nodes.filter(other => model.has((node, other)))
      expect stakes.backward.neighbors(edit pager, node).sorted()
        == nodes.filter(other => model.has((other, node)))
    }
  })
}
