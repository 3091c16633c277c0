// Turns the names in `before` and `after` into one order of the systems.

import graph { Graph }
import ./systems { Problem }

internal data Constraints {
  name: Text,
  groups: List<Text> = [],
  after: List<Text> = [],
  before: List<Text> = [],
}

// Returns, for each system, the systems that it's directly ordered after.
internal fn find_predecessors(declared: [Constraints]) -> List<List<Size>> fails Problem {
  members = members_by_name(declared)
  var predecessors = List.filled(declared.size, List<Size>())
  for id, system in declared {
    for name in system.after {
      predecessors[id].extend(members.get(name) else fail :unknown_system(system.name, name))
    }

    for name in system.before {
      later_ones = members.get(name) else fail :unknown_system(system.name, name)
      for later in later_ones { predecessors[later].push(id) }
    }
  }

  predecessors
}

// A system's own name stands for a group of one.
fn members_by_name(declared: [Constraints]) -> Map<Text, List<Size>> fails Problem {
  var members = Map<Text, List<Size>>()
  for id, system in declared {
    for group in system.groups { members.get_or_insert(group, []).push(id) }
  }

  for id, system in declared {
    if members.has(system.name) { fail :duplicate_name(system.name) }
    members[system.name] = [id]
  }

  members
}

// Lists each system after its predecessors. Of those that could come next, it takes the one that
// was declared first. A game's results depend on that choice, so it isn't left to the graph
// library.
internal fn sort_systems(declared: [Constraints], predecessors: [List<Size>]) -> List<Size>
    fails Problem {
  leads_to = Graph
    .of(predecessors, (edges, earlier) => {
      for id in earlier { edges.add(id) }
    })
    .reversed()
  _ = leads_to.reverse_toposort() catch cycle {
    fail :cycle(cycle.nodes.map(id => declared[id].name))
  }

  var unsorted = predecessors.map(earlier => earlier.size)
  var ready = Heap<Size>()
  var order = List<Size>()
  for id, count in unsorted {
    if count == 0 { ready.push(id, is_earlier) }
  }

  while ready.pop(is_earlier) is some(id) {
    order.push(id)
    for later in leads_to.successors(id) {
      unsorted[later] -= 1
      if unsorted[later] == 0 { ready.push(later, is_earlier) }
    }
  }

  order
}

fn is_earlier(a: Size, b: Size) -> Bool { a < b }
