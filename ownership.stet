// What's claimed of a forest.

part of forests

// An owner's parts are in the order of their turns.
spec data Turn { number: Int }

internal spec data Steps { count: Int }

spec fn node_in(nodes: [Node], index: u32) -> Node { nodes.get(index) else Node {} }

spec fn turn_in(nodes: [Node], index: u32) -> Int { node_in(nodes, index).turn.number }

spec fn are_siblings(nodes: [Node], a: u32, b: u32) -> Bool {
  node_in(nodes, a).owner is not none and node_in(nodes, a).owner == node_in(nodes, b).owner
}

spec fn comes_before(nodes: [Node], a: u32, b: u32) -> Bool {
  are_siblings(nodes, a, b) and turn_in(nodes, a) < turn_in(nodes, b)
}

// Each owner's list starts at its earliest part, and ends at its latest.
spec fn has_right_ends(nodes: [Node]) -> Bool {
  (every index: u32 {
    if node_in(nodes, index).owner is some(owner) {
      node_in(nodes, owner).first_part is some(first)
        and node_in(nodes, owner).last_part is some(last)
        and turn_in(nodes, first) <= turn_in(nodes, index) <= turn_in(nodes, last)
    }
  })
    and every owner: u32 {
      every index: u32 {
        if node_in(nodes, owner).first_part == index or node_in(nodes, owner).last_part == index {
          node_in(nodes, index).owner == owner
        }
      }
    }
}

// `next` and `previous` lead through an owner's parts in order, and skip none.
spec fn has_right_neighbors(nodes: [Node]) -> Bool {
  every a: u32 {
    every b: u32 {
      (node_in(nodes, a).next == b) == (node_in(nodes, b).previous == a)
        and (if node_in(nodes, a).next == b { comes_before(nodes, a, b) })
        and (if a != b and are_siblings(nodes, a, b) { turn_in(nodes, a) != turn_in(nodes, b) })
        and (if comes_before(nodes, a, b) {
          node_in(nodes, a).next is some(next)
            and turn_in(nodes, next) <= turn_in(nodes, b)
            and node_in(nodes, b).previous is not none
        })
    }
  }
}

// Whether going from owner to owner leads from `index` to `root`, which may be `index` itself.
spec fn is_within(nodes: [Node], index: u32, root: u32) -> Bool {
  opaque

  any steps: Steps { reaches(nodes, index, root, steps) }
}

spec fn reaches(nodes: [Node], index: u32, root: u32, steps: Steps) -> Bool {
  decreases steps.count

  if steps.count <= 0 { return index == root }
  node_in(nodes, index).owner is some(owner)
    and reaches(nodes, owner, root, Steps { count: steps.count - 1 })
}

spec fn has_no_cycle(nodes: [Node]) -> Bool {
  every index: u32 {
    if node_in(nodes, index).owner is some(owner) { not is_within(nodes, owner, index) }
  }
}

internal spec fn Forest.is_within(self, index: u32, root: u32) -> Bool {
  is_within(@nodes, index, root)
}

internal spec fn Forest.reaches(self, index: u32, root: u32, steps: Steps) -> Bool {
  reaches(@nodes, index, root, steps)
}

internal spec fn Forest.comes_before(self, a: u32, b: u32) -> Bool { comes_before(@nodes, a, b) }

// Every other index has the owner that it had, and the same turn among that owner's parts.
internal spec fn Forest.moves_only(self, part: u32, earlier: Forest) -> Bool {
  every other: u32 {
    other == part
      or (node_in(@nodes, other).owner == node_in(earlier.nodes, other).owner
        and turn_in(@nodes, other) == turn_in(earlier.nodes, other))
  }
}

internal spec fn Forest.is_last_part(self, part: u32, owner: u32) -> Bool {
  node_in(@nodes, part).owner == owner and every other: u32 { not @comes_before(part, other) }
}
