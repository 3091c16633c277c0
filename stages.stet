// Lays out a frame: the systems of each stage in order, and the syncs between them. `defers` says
// which systems buffer changes.

import bitset { BitSet }
import ./ancestry { inherits }
import ./layering { Step, assign_stages, is_layering }
import ./sorting { are_ids, is_order, ranks_agree, ranks_never_fall, sort_by_rank, takes_first }

// A system's id is its position among the declarations. A sync lists the systems whose changes it
// applies, in order.
internal type Node = system(Size) | sync(List<Size>)

// Returns each system's stage, which is the earliest that it can have.
internal fn find_stages(defers: [Bool], predecessors: [List<Size>], order: [Size]) -> List<Size> {
  proved require defers.size == predecessors.size, is_order(predecessors, order)
  claim is_staging(defers, predecessors, result)
  claim every other: List<Size> {
    if is_staging(defers, predecessors, other) {
      every id, stage in result { stage <= other[id] }
    }
  }

  positions = positions_in(order, predecessors.size)
  steps = order.map(id => Step {
    defers: defers[id],
    after: predecessors[id].map(earlier => positions[earlier]),
  })

  stages = assign_stages(steps)
  prove every other: List<Size> {
    if is_staging(defers, predecessors, other) { is_layering(steps, order.map(id => other[id])) }
  }

  positions.map(position => stages[position])
}

fn positions_in(order: [Size], count: Size) -> List<Size> {
  proved require every at, id in order { not order[..at].has(id) }
  claim result.size == count and every at, id in order { result[id] == at }

  var positions = List<Size>.filled(count, 0)
  for position, id in order { positions[id] = position }
  positions
}

// Whether `later` is in no earlier stage than `earlier`, and has a sync between them if it needs
// one.
internal spec fn is_staged_after(
  defers: [Bool],
  stage_of: [Size],
  later: Size,
  earlier: Size,
) -> Bool {
  max(later, earlier) < min(defers.size, stage_of.size)
    and stage_of[earlier] + Int(defers[earlier]) <= stage_of[later]
}

internal spec fn is_staging(defers: [Bool], predecessors: [List<Size>], stage_of: [Size]) -> Bool {
  stage_of.size == predecessors.size and every later, direct in predecessors {
    every earlier in direct { is_staged_after(defers, stage_of, later, earlier) }
  }
}

// Sorts the systems by stage. A sync frees all that wait for it at once, so their order can only be
// settled once the stages are.
internal fn sort_by_stage(predecessors: [List<Size>], stage_of: [Size]) -> List<Size> {
  proved require are_ids(predecessors), ranks_agree(predecessors, stage_of)
  claim is_order(predecessors, result) and takes_first(predecessors, stage_of, result)
  claim is_by_stage(result, stage_of)

  order = sort_by_rank(predecessors, stage_of) else panic("staged systems have no cycle")
  prove every at in 0..order.size {
    every later in at..order.size { stage_of[order[at]] <= stage_of[order[later]] }
  } by {
    ranks_never_fall(predecessors, stage_of, order, at, order.size)
  }

  order
}

internal spec fn is_by_stage(order: [Size], stage_of: [Size]) -> Bool {
  (every id in order { id < stage_of.size }) and every later in 0..order.size {
    every earlier in 0..later { stage_of[order[earlier]] <= stage_of[order[later]] }
  }
}

internal fn group_by_stage(order: [Size], stage_of: [Size]) -> List<List<Size>> {
  proved require is_by_stage(order, stage_of)
  claim joined(result) == order
  claim are_grouped(result, stage_of)

  var stages = List<List<Size>>()
  for at, id in order {
    invariant joined(stages) == order[..at] and are_grouped(stages, stage_of)
    invariant stages.size == if at == 0 { 0 } else { stage_of[order[at - 1]] + 1 }

    while stages.size <= stage_of[id] {
      invariant joined(stages) == order[..at] and are_grouped(stages, stage_of)

      stages.push([])
    }

    spec before = stages
    stages[stage_of[id]].push(id)
    prove stages == before[..stage_of[id]] + [before[stage_of[id]] + [id]]
    prove before == before[..stage_of[id]] + [before[stage_of[id]]]
  }

  stages
}

internal spec fn joined(stages: [List<Size>]) -> [Size] { stages.flat_map(stage => stage) }

internal spec fn are_grouped(stages: [List<Size>], stage_of: [Size]) -> Bool {
  every number, stage in stages {
    every id in stage { stage_of.get(id) == number }
  }
}

// Ends a stage with a sync if any of its systems defers changes.
internal fn insert_syncs(defers: [Bool], order: [Size], stage_of: [Size]) -> List<Node> {
  proved require is_by_stage(order, stage_of), defers.size == stage_of.size
  claim keeps_order(result, order)
  claim every at, node in result {
    if node is :system(id) and defers[id] { is_synced(result, stage_of, at, id) }
  }

  claim every limit: Size {
    if defers_below(defers, stage_of, limit) { count_syncs(result) <= limit }
  }

  var nodes = List<Node>(), deferring = List<Size>()
  for done, id in order {
    invariant keeps_order(nodes, order[..done])
    invariant every each in deferring {
      done < order.size
        and each < defers.size
        and defers[each]
        and stage_of[each] == stage_of[order[done]]
    }

    invariant every at, node in nodes {
      if node is :system(each) and defers[each] {
        deferring.has(each) or is_synced(nodes, stage_of, at, each)
      }
    }

    invariant done == order.size or count_syncs(nodes) <= stage_of[order[done]]
    invariant every limit: Size {
      if defers_below(defers, stage_of, limit) { count_syncs(nodes) <= limit }
    }

    nodes.push(:system(id))
    if defers[id] { deferring.push(id) }
    ends_stage = done + 1 == order.size or stage_of[order[done + 1]] > stage_of[id]
    if ends_stage and not deferring.is_empty() { nodes.push(:sync(deferring.take())) }
  }

  nodes
}

// The nodes have just these systems, in this order.
internal spec fn keeps_order(nodes: [Node], order: [Size]) -> Bool {
  (every id: Size { nodes.has(:system(id)) == order.has(id) }) and every later in 0..nodes.size {
    every earlier in 0..later {
      if nodes[earlier] is :system(first) and nodes[later] is :system(second) {
        any at, id in order { id == second and order[..at].has(first) }
      }
    }
  }
}

// Whether a sync applies the changes of the system at node `at`, ahead of any later stage.
internal spec fn is_synced(nodes: [Node], stage_of: [Size], at: Int, id: Size) -> Bool {
  any sync, node in nodes {
    at < sync and node is :sync(ids) and ids.has(id) and every earlier in 0..sync {
      if nodes[earlier] is :system(other) {
        max(id, other) < stage_of.size and stage_of[other] <= stage_of[id]
      }
    }
  }
}

internal spec fn defers_below(defers: [Bool], stage_of: [Size], limit: Int) -> Bool {
  every id, stage in stage_of {
    if defers.get(id) == true { stage < limit }
  }
}

internal spec fn count_syncs(nodes: [Node]) -> Int { nodes.count(node => node is :sync(_)) }

// What holds of a system's predecessors holds of all its ancestors.
internal proof fn ancestors_are_staged(
  defers: [Bool],
  predecessors: [List<Size>],
  ancestors: [BitSet],
  stage_of: [Size],
  order: [Size],
  count: Size,
) {
  require is_order(predecessors, order),
    is_staging(defers, predecessors, stage_of),
    count <= order.size
  require every id in 0..predecessors.size { inherits(predecessors, ancestors, id) }
  claim every later in order[..count] {
    every earlier: Size {
      if ancestors[later].has(earlier) { is_staged_after(defers, stage_of, later, earlier) }
    }
  }

  if count > 0 {
    ancestors_are_staged(defers, predecessors, ancestors, stage_of, order, count - 1)
  }
}
