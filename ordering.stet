// Turns the names in `before` and `after` into one order of the systems.

import graph { Graph }
import ./systems { Problem }

internal data Constraints {
  name: Text,
  groups: List<Text> = [],
  after: List<Text> = [],
  before: List<Text> = [],
}

// Returns, for each system, the systems that it's directly ordered after.
internal fn find_predecessors(declared: [Constraints]) -> List<List<Size>> fails Problem {
  members = members_by_name(declared)
  var predecessors = List.filled(declared.size, List<Size>())
  for id, system in declared {
    for name in system.after {
      predecessors[id].extend(members.get(name) else fail :unknown_system(system.name, name))
    }

    for name in system.before {
      later_ones = members.get(name) else fail :unknown_system(system.name, name)
      for later in later_ones { predecessors[later].push(id) }
    }
  }

  predecessors
}

// A system's own name stands for a group of one.
fn members_by_name(declared: [Constraints]) -> Map<Text, List<Size>> fails Problem {
  var members = Map<Text, List<Size>>()
  for id, system in declared {
    for group in system.groups { members.get_or_insert(group, []).push(id) }
  }

  for id, system in declared {
    if members.has(system.name) { fail :duplicate_name(system.name) }
    members[system.name] = [id]
  }

  members
}

// Lists each system after its predecessors.
internal fn sort_systems(declared: [Constraints], predecessors: [List<Size>]) -> List<Size>
    fails Problem {
  order = sort_by_rank(predecessors, List<Size>.filled(predecessors.size, 0))
  if order.size < predecessors.size {
    fail :cycle(find_cycle(predecessors).map(id => declared[id].name))
  }

  order
}

// Lists each system after its predecessors, and leaves out any that a cycle holds back. Of those
// that could come next, it takes the one with the lowest rank, and then the one that was declared
// first. A game's results depend on that choice, so it isn't left to the graph library.
internal fn sort_by_rank(predecessors: [List<Size>], ranks: [Size]) -> List<Size> {
  successors = find_successors(predecessors)
  var unsorted = predecessors.map(earlier => earlier.size)
  var ready = Heap<Ranked>()
  var order = List<Size>()
  for id, count in unsorted {
    if count == 0 { ready.push(Ranked { rank: ranks[id], id }, goes_first) }
  }

  while ready.pop(goes_first) is some(next) {
    order.push(next.id)
    for id in successors[next.id] {
      unsorted[id] -= 1
      if unsorted[id] == 0 { ready.push(Ranked { rank: ranks[id], id }, goes_first) }
    }
  }

  order
}

type Ranked { rank: Size, id: Size }

fn goes_first(a: Ranked, b: Ranked) -> Bool {
  a.rank < b.rank or (a.rank == b.rank and a.id < b.id)
}

fn find_successors(predecessors: [List<Size>]) -> List<List<Size>> {
  var successors = List.filled(predecessors.size, List<Size>())
  for later, earlier_ones in predecessors {
    for earlier in earlier_ones { successors[earlier].push(later) }
  }

  successors
}

fn find_cycle(predecessors: [List<Size>]) -> List<u32> {
  leads_to = Graph.of(find_successors(predecessors), (edges, later_ones) => {
    for id in later_ones { edges.add(id) }
  })

  _ = leads_to.reverse_toposort() catch cycle { return cycle.nodes }
  panic("systems that can't be sorted have a cycle")
}
