// Follows chains of `before` and `after`.

import bitset { BitSet }
import ./sorting { is_order }

// Returns all that each system is ordered after, directly or not.
internal fn find_ancestors(predecessors: [List<Size>], order: [Size]) -> List<BitSet> {
  proved require is_order(predecessors, order)
  claim result.size == predecessors.size
  claim every id in 0..predecessors.size { inherits(predecessors, result, id) }

  var ancestors = List.filled(predecessors.size, BitSet())
  for done, id in order {
    invariant every at in 0..done { inherits(predecessors, ancestors, order[at]) }

    ancestors[id] = inherited(predecessors[id], ancestors)
  }

  ancestors
}

fn inherited(direct: [Size], ancestors: [BitSet]) -> BitSet {
  claim every earlier: Size {
    result.has(earlier) == comes_through(direct, ancestors, earlier)
  }

  var found = BitSet()
  for id in direct {
    found.add(id)
    found.add_all(ancestors[id])
  }

  found
}

// A system's ancestors are its predecessors and theirs, and no others.
internal spec fn inherits(predecessors: [List<Size>], ancestors: [BitSet], id: Size) -> Bool {
  id < min(predecessors.size, ancestors.size) and every earlier: Size {
    ancestors[id].has(earlier) == comes_through(predecessors[id], ancestors, earlier)
  }
}

spec fn comes_through(direct: [Size], ancestors: [BitSet], earlier: Size) -> Bool {
  any id in direct {
    id == earlier or (id < ancestors.size and ancestors[id].has(earlier))
  }
}

// Any order that has each system after its predecessors has it after all of its ancestors.
internal proof fn ancestors_come_first(
  predecessors: [List<Size>],
  ancestors: [BitSet],
  order: [Size],
  count: Size,
) {
  require is_order(predecessors, order), count <= order.size
  require every id in 0..predecessors.size { inherits(predecessors, ancestors, id) }
  claim every at in 0..count {
    every earlier: Size {
      if ancestors[order[at]].has(earlier) { order[..at].has(earlier) }
    }
  }

  if count > 0 {
    ancestors_come_first(predecessors, ancestors, order, count - 1)
  }
}
