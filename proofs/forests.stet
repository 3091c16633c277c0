// Lemmas about chains of owners.

part of forests

proof fn within_itself(nodes: [Node], index: u32) { claim is_within(nodes, index, index) }

proof fn within_by_owner(nodes: [Node], index: u32, root: u32) {
  claim is_within(nodes, index, root)
    == (index == root
      or (node_in(nodes, index).owner is some(owner) and is_within(nodes, owner, root)))

  if node_in(nodes, index).owner is some(owner) {
    prove every steps: Steps {
      if reaches(nodes, owner, root, steps) { is_within(nodes, index, root) }
    } by {
      prove reaches(nodes, index, root, Steps { count: max(steps.count, 0) + 1 })
    }
  }
}

internal proof fn climb(forest: Forest, index: u32, root: u32) {
  claim forest.is_within(index, root)
    == (index == root or (forest.owner_of(index) is some(owner) and forest.is_within(owner, root)))

  within_by_owner(forest.nodes, index, root)
}

proof fn within_through(nodes: [Node], index: u32, middle: u32, root: u32) {
  claim if is_within(nodes, index, middle) and is_within(nodes, middle, root) {
    is_within(nodes, index, root)
  }

  prove every steps: Steps {
    if reaches(nodes, index, middle, steps) and is_within(nodes, middle, root) {
      is_within(nodes, index, root)
    }
  } by {
    reaches_through(nodes, index, middle, root, steps)
  }
}

proof fn reaches_through(nodes: [Node], index: u32, middle: u32, root: u32, steps: Steps) {
  require reaches(nodes, index, middle, steps), is_within(nodes, middle, root)
  claim is_within(nodes, index, root)
  decreases steps.count

  within_by_owner(nodes, index, root)
  if steps.count > 0 and node_in(nodes, index).owner is some(owner) {
    reaches_through(nodes, owner, middle, root, Steps { count: steps.count - 1 })
  }
}

spec fn is_within_a_part(nodes: [Node], index: u32, root: u32) -> Bool {
  any part: u32 {
    node_in(nodes, part).owner == root and is_within(nodes, index, part)
  }
}

proof fn within_by_part(nodes: [Node], index: u32, root: u32) {
  claim if is_within(nodes, index, root) { index == root or is_within_a_part(nodes, index, root) }

  prove every steps: Steps {
    if reaches(nodes, index, root, steps) { index == root or is_within_a_part(nodes, index, root) }
  } by {
    reaches_by_part(nodes, index, root, steps)
  }
}

proof fn reaches_by_part(nodes: [Node], index: u32, root: u32, steps: Steps) {
  require reaches(nodes, index, root, steps)
  claim index == root or is_within_a_part(nodes, index, root)
  decreases steps.count

  within_itself(nodes, index)
  if steps.count > 0 and node_in(nodes, index).owner is some(owner) {
    reaches_by_part(nodes, owner, root, Steps { count: steps.count - 1 })
    prove every part: u32 {
      if is_within(nodes, owner, part) { is_within(nodes, index, part) }
    } by {
      within_by_owner(nodes, index, part)
    }
  }
}

spec fn keeps_other_owners(before: [Node], after: [Node], part: u32) -> Bool {
  every other: u32 {
    other == part or node_in(after, other).owner == node_in(before, other).owner
  }
}

// A new chain of owners has to go through the link that changed.
proof fn reaches_after_move(
  before: [Node],
  after: [Node],
  part: u32,
  index: u32,
  root: u32,
  steps: Steps,
) {
  require keeps_other_owners(before, after, part), reaches(after, index, root, steps)
  claim is_within(before, index, root)
    or (is_within(before, index, part)
      and node_in(after, part).owner is some(owner)
      and is_within(before, owner, root))
  decreases steps.count

  within_by_owner(before, index, root)
  if steps.count > 0 and node_in(after, index).owner is some(owner) {
    reaches_after_move(before, after, part, owner, root, Steps { count: steps.count - 1 })
  }
}

proof fn detaching_joins_nothing(before: [Node], after: [Node], part: u32, index: u32) {
  require keeps_other_owners(before, after, part)
  claim if is_within(after, index, part) { is_within(before, index, part) }

  prove every steps: Steps {
    if reaches(after, index, part, steps) { is_within(before, index, part) }
  } by {
    reaches_after_move(before, after, part, index, part, steps)
  }
}

proof fn move_makes_no_cycle(before: [Node], after: [Node], part: u32) {
  require has_no_cycle(before), keeps_other_owners(before, after, part)
  require if node_in(after, part).owner is some(owner) { not is_within(before, owner, part) }
  claim has_no_cycle(after)

  prove every index: u32 {
    every steps: Steps {
      if node_in(after, index).owner is some(above) { not reaches(after, above, index, steps) }
    }
  } by {
    if node_in(after, index).owner is some(above) and reaches(after, above, index, steps) {
      reaches_after_move(before, after, part, above, index, steps)
    }

    within_by_owner(before, index, part)
    if node_in(after, part).owner is some(owner) { within_through(before, owner, index, part) }
  }
}

// Whether a tour of `root` could get this far without meeting `sought`. It has been through the
// earlier siblings of each index on the way down from the root.
spec fn has_missed(nodes: [Node], tour: Visit, sought: u32, root: u32) -> Bool {
  opaque

  is_within(nodes, tour.index, root)
    and not (tour.is_leaving and is_within(nodes, sought, tour.index))
    and every above: u32 {
      if is_within(nodes, tour.index, above) and is_within(nodes, above, root) and above != root {
        node_in(nodes, above).owner != sought and every earlier: u32 {
          if comes_before(nodes, earlier, above) { not is_within(nodes, sought, earlier) }
        }
      }
    }
}

proof fn tour_begins(nodes: [Node], sought: u32, root: u32) {
  require has_no_cycle(nodes)
  claim has_missed(nodes, Visit { index: root, is_leaving: false }, sought, root)

  prove every above: u32 {
    if is_within(nodes, root, above) and is_within(nodes, above, root) { above == root }
  } by {
    if node_in(nodes, root).owner is some(owner) { within_through(nodes, owner, above, root) }
  }
}

proof fn tour_goes_on(forest: Forest, tour: Visit, next: Visit, sought: u32, root: u32) {
  require has_missed(forest.nodes, tour, sought, root), tour.index != sought
  require not (tour.is_leaving and tour.index == root), next == forest.visit_after(tour)
  claim has_missed(forest.nodes, next, sought, root)

  nodes = forest.nodes
  all_above(nodes, tour.index)
  all_above(nodes, next.index)
  within_by_part(nodes, sought, next.index)
}

proof fn all_above(nodes: [Node], index: u32) {
  claim every root: u32 {
    is_within(nodes, index, root)
      == (index == root
        or (node_in(nodes, index).owner is some(owner) and is_within(nodes, owner, root)))
  } by {
    within_by_owner(nodes, index, root)
  }
}
