// Which entities own which, by their indexes.
//
// An owner's parts are a doubly linked list, so one can leave without a search or a shift. Nothing
// here recurses, since parts can be nested to any depth.

// `previous` and `next` are its neighbors among its owner's parts.
type Node {
  owner: u32? = none,
  previous: u32? = none,
  next: u32? = none,
  first_part: u32? = none,
  last_part: u32? = none,
}

// It has nodes only as far as the highest index that was ever linked.
internal type Forest { nodes: List<Node> }

internal fn Forest.new() -> Forest { Forest { nodes: [] } }

fn Forest.node(self, index: u32) -> Node { @nodes.get(index) else Node {} }

internal fn Forest.owner_of(self, part: u32) -> u32? { @node(part).owner }

internal fn Forest.first_part_of(self, owner: u32) -> u32? { @node(owner).first_part }

internal fn Forest.parts_of(self, owner: u32) -> List<u32> {
  var parts = List<u32>(), next = @first_part_of(owner)
  while next is some(part) {
    parts.push(part)
    next = @node(part).next
  }

  parts
}

// Makes `part` the last of the owner's parts. It returns false if `part` would then own itself.
internal fn Forest.attach(edit self, part: u32, owner: u32) -> Bool {
  if @is_in_tree(owner, root: part) { return false }
  @detach(part)
  @append(part, owner)
  true
}

fn Forest.append(edit self, part: u32, owner: u32) {
  @nodes.grow_to(Int(max(part, owner)) + 1, Node {})
  previous = replace(edit @nodes[owner].last_part, part)
  @nodes[part].owner = owner
  @nodes[part].previous = previous
  if previous is some(before) {
    @nodes[before].next = part
  } else {
    @nodes[owner].first_part = part
  }
}

// Returns false if it had no owner.
internal fn Forest.detach(edit self, part: u32) -> ignorable Bool {
  owner = @owner_of(part) else return false
  Node { previous, next, .. } = @nodes[part]
  @nodes[part] = Node { ..@nodes[part], owner: none, previous: none, next: none }
  if previous is some(before) {
    @nodes[before].next = next
  } else {
    @nodes[owner].first_part = next
  }

  if next is some(after) {
    @nodes[after].previous = previous
  } else {
    @nodes[owner].last_part = previous
  }

  true
}

// Whether `sought` is `root`, or a part of it at any depth. Climbing from `sought` would tell, and
// so would touring the tree. Either alone would make some long chain take quadratic time to build,
// so they take turns, and the shorter one decides.
fn Forest.is_in_tree(self, sought: u32, root: u32) -> Bool {
  var climber = sought, tour = Visit { index: root, is_leaving: false }
  while climber != root and tour.index != sought {
    if tour.is_leaving and tour.index == root { return false }
    climber = @owner_of(climber) else return false
    tour = @visit_after(tour)
  }

  true
}

// A tour enters an index, tours each of its parts in order, and then leaves it.
type Visit { index: u32, is_leaving: Bool }

fn Forest.visit_after(self, visit: Visit) -> Visit {
  node = @node(visit.index)
  entered = if visit.is_leaving { node.next } else { node.first_part }
  if entered is some(index) { return Visit { index, is_leaving: false } }
  if not visit.is_leaving { return Visit { ..visit, is_leaving: true } }
  Visit { index: node.owner else panic("a tour ends when it leaves its root"), is_leaving: true }
}
