// Turns the names in `before` and `after` into one order of the systems.

import graph { Graph }
import ./sorting { are_ids, find_successors, is_order, sort_by_rank }
import ./systems { Problem }

internal data Constraints {
  name: Text,
  groups: List<Text> = [],
  after: List<Text> = [],
  before: List<Text> = [],
}

// A system's own name stands for a group of one.
spec fn Constraints.answers_to(self, name: Text) -> Bool { @name == name or @groups.has(name) }

// Whether either of the two says that `later` comes after this one.
internal spec fn Constraints.precedes(self, later: Constraints) -> Bool {
  (any name in later.after { @answers_to(name) }) or any name in @before { later.answers_to(name) }
}

// Returns, for each system, the systems that it's directly ordered after.
internal fn find_predecessors(declared: [Constraints]) -> List<List<Size>> fails Problem {
  claim if succeeds { result.size == declared.size }
  claim if succeeds {
    every later in 0..declared.size {
      every earlier: Size {
        result[later].has(earlier)
          == (earlier < declared.size and declared[earlier].precedes(declared[later]))
      }
    }
  }

  members = members_by_name(declared)
  var predecessors = List.filled(declared.size, List<Size>())
  for id, system in declared {
    invariant has_found(declared, predecessors, id, 0, 0)

    for at, name in system.after {
      invariant has_found(declared, predecessors, id, at, 0)

      predecessors[id].extend(members.get(name) else fail :unknown_system(system.name, name))
    }

    for at, name in system.before {
      invariant has_found(declared, predecessors, id, system.after.size, at)

      later_ones = members.get(name) else fail :unknown_system(system.name, name)
      add_to_each(edit predecessors, later_ones, id)
    }
  }

  predecessors
}

// Whether the lists have just what's said by the systems before `id`, and by that one's first
// names.
spec fn has_found(
  declared: [Constraints],
  predecessors: [List<Size>],
  id: Int,
  afters: Int,
  befores: Int,
) -> Bool {
  predecessors.size == declared.size and every later, found in predecessors {
    every earlier: Size {
      found.has(earlier)
        == (earlier < declared.size
          and ((any at, name in declared[later].after {
            (later < id or (later == id and at < afters)) and declared[earlier].answers_to(name)
          })
            or any at, name in declared[earlier].before {
              (earlier < id or (earlier == id and at < befores))
                and declared[later].answers_to(name)
            }))
    }
  }
}

fn add_to_each(edit lists: [List<Size>], ids: [Size], item: Size) {
  claim every id, list in lists {
    every other: Size {
      list.has(other) == ((old lists)[id].has(other) or (other == item and ids.has(id)))
    }
  }

  for each in ids { lists[each].push(item) }
}

fn members_by_name(declared: [Constraints]) -> Map<Text, List<Size>> fails Problem {
  claim if succeeds {
    every name: Text {
      every id: Size {
        is_listed(result, name, id) == (id < declared.size and declared[id].answers_to(name))
      }
    }
  }

  var members = Map<Text, List<Size>>()
  for id, system in declared {
    for at, group in system.groups {
      invariant every name: Text {
        every other: Size {
          is_listed(members, name, other)
            == ((other < id and declared[other].groups.has(name))
              or (other == id and system.groups[..at].has(name)))
        }
      }

      members.get_or_insert(group, []).push(id)
    }
  }

  for id, system in declared {
    invariant every name: Text {
      every other: Size {
        is_listed(members, name, other)
          == (other < declared.size
            and (declared[other].groups.has(name) or (other < id and declared[other].name == name)))
      }
    }

    if members.has(system.name) { fail :duplicate_name(system.name) }
    members[system.name] = [id]
  }

  members
}

spec fn is_listed(members: Map<Text, List<Size>>, name: Text, id: Size) -> Bool {
  members.get(name) is some(ids) and ids.has(id)
}

// Lists each system after its predecessors.
internal fn sort_systems(declared: [Constraints], predecessors: [List<Size>]) -> List<Size>
    fails Problem {
  proved require are_ids(predecessors)
  claim if succeeds { is_order(predecessors, result) }
  claim if fails {
    every order: List<Size> { not is_order(predecessors, order) }
  }

  sort_by_rank(predecessors, List<Size>.filled(predecessors.size, 0))
    else fail :cycle(find_cycle(predecessors).map(id => declared[id].name))
}

fn find_cycle(predecessors: [List<Size>]) -> List<u32> {
  leads_to = Graph.of(find_successors(predecessors), (edges, later_ones) => {
    for id in later_ones { edges.add(id) }
  })

  _ = leads_to.reverse_toposort() catch cycle { return cycle.nodes }
  panic("systems that can't be sorted have a cycle")
}
