// Which entities own which, by their indexes.
//
// An owner's parts are a doubly linked list, so one can leave without a search or a shift. Nothing
// here recurses, since parts can be nested to any depth.

part ownership, proofs/forests

// `previous` and `next` are its neighbors among its owner's parts.
type Node {
  owner: u32? = none,
  previous: u32? = none,
  next: u32? = none,
  first_part: u32? = none,
  last_part: u32? = none,
  turn: ProofOnly<Turn> = proof_only(Turn { number: 0 }),
}

// It has nodes only as far as the highest index that was ever linked.
internal type Forest { nodes: List<Node> }
  claim has_right_ends(@nodes)
  claim has_right_neighbors(@nodes)
  claim has_no_cycle(@nodes)

internal fn Forest.new() -> Forest {
  claim every index: u32 { result.owner_of(index) is none }

  Forest { nodes: [] }
}

fn Forest.node(self, index: u32) -> Node { @nodes.get(index) else Node {} }

internal fn Forest.owner_of(self, part: u32) -> u32? { @node(part).owner }

internal fn Forest.first_part_of(self, owner: u32) -> u32? {
  claim if result is some(first) {
    @owner_of(first) == owner
  } else {
    every index: u32 { @owner_of(index) != owner }
  }

  @node(owner).first_part
}

internal fn Forest.parts_of(self, owner: u32) -> List<u32> {
  claim every index: u32 { result.has(index) == (@owner_of(index) == owner) }
  claim every later in 0..result.size {
    every earlier in 0..later { @comes_before(result[earlier], result[later]) }
  }

  var parts = List<u32>(), next = @first_part_of(owner)
  while next is some(part) {
    invariant if next is some(index) { @owner_of(index) == owner }
    invariant every index: u32 {
      parts.has(index)
        == if next is some(later) { @comes_before(index, later) } else { @owner_of(index) == owner }
    }

    invariant every later in 0..parts.size {
      every earlier in 0..later { @comes_before(parts[earlier], parts[later]) }
    }

    parts.push(part)
    next = @node(part).next
  }

  parts
}

// Makes `part` the last of the owner's parts. It returns false if `part` would then own itself.
internal fn Forest.attach(edit self, part: u32, owner: u32) -> Bool {
  claim result == not (old self).is_within(owner, part)
  claim if result {
    @is_last_part(part, owner) and @moves_only(part, old self)
  } else {
    identical(self, old self)
  }

  if @is_in_tree(owner, root: part) { return false }
  @detach(part)
  proof detaching_joins_nothing(old @nodes, @nodes, part, owner)
  @append(part, owner)
  true
}

fn Forest.append(edit self, part: u32, owner: u32) {
  proved require @owner_of(part) is none, not @is_within(owner, part)
  claim @is_last_part(part, owner) and @moves_only(part, old self)

  @nodes.grow_to(Int(max(part, owner)) + 1, Node {})
  previous = replace(edit @nodes[owner].last_part, part)
  @nodes[part].owner = owner
  @nodes[part].previous = previous
  if previous is some(before) {
    @nodes[before].next = part
    @nodes[part].turn = proof_only(Turn { number: turn_in(@nodes, before) + 1 })
  } else {
    @nodes[owner].first_part = part
  }

  proof move_makes_no_cycle(old @nodes, @nodes, part)
}

// Returns false if it had no owner.
internal fn Forest.detach(edit self, part: u32) -> ignorable Bool {
  claim result == ((old self).owner_of(part) is not none)
  claim @owner_of(part) is none and @moves_only(part, old self)
  claim never panics

  owner = @owner_of(part) else return false
  Node { previous, next, .. } = @nodes[part]
  @nodes[part] = Node { ..@nodes[part], owner: none, previous: none, next: none }
  if previous is some(before) {
    @nodes[before].next = next
  } else {
    @nodes[owner].first_part = next
  }

  if next is some(after) {
    @nodes[after].previous = previous
  } else {
    @nodes[owner].last_part = previous
  }

  proof move_makes_no_cycle(old @nodes, @nodes, part)
  true
}

// Whether `sought` is `root`, or a part of it at any depth. Climbing from `sought` would tell, and
// so would touring the tree. Either alone would make some long chain take quadratic time to build,
// so they take turns, and the shorter one decides.
fn Forest.is_in_tree(self, sought: u32, root: u32) -> Bool {
  claim result == @is_within(sought, root)

  proof tour_begins(@nodes, sought, root)
  var climber = sought, tour = Visit { index: root, is_leaving: false }
  while climber != root and tour.index != sought {
    invariant @is_within(climber, root) == @is_within(sought, root)

    // So a tour that leaves the root has ruled out the whole tree.
    invariant has_missed(@nodes, tour, sought, root)

    proof within_by_owner(@nodes, climber, root)
    if tour.is_leaving and tour.index == root { return false }
    climber = @owner_of(climber) else return false
    spec last = tour
    tour = @visit_after(tour)
    proof tour_goes_on(self, last, tour, sought, root)
  }

  true
}

// A tour enters an index, tours each of its parts in order, and then leaves it.
type Visit { index: u32, is_leaving: Bool }

fn Forest.visit_after(self, visit: Visit) -> Visit {
  node = @node(visit.index)
  entered = if visit.is_leaving { node.next } else { node.first_part }
  if entered is some(index) { return Visit { index, is_leaving: false } }
  if not visit.is_leaving { return Visit { ..visit, is_leaving: true } }
  Visit { index: node.owner else panic("a tour ends when it leaves its root"), is_leaving: true }
}
