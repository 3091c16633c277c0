// Works out a frame's stages and its wait graph, once, from what the systems declare.
//
// The systems are put in one fixed order, and of two that conflict, the later one waits. So however
// a frame is spread over threads, it has the result of running them one at a time in that order.

import bitset { BitSet }
import ./access { Access }
import ./layering { Step, assign_stages }
import ./ordering { Constraints, find_predecessors, sort_systems }
import ./sketches { Sketch, no_conflict_is_ruled_out }
import ./sorting { sort_by_rank }
import ./systems { Problem }
import ./waiting { WaitGraph }

internal data Declaration { constraints: Constraints, access: Access, defers: Bool }

// A system's id is its position among the declarations. A sync lists the systems whose changes it
// applies, in order.
internal type Node = system(Size) | sync(List<Size>)

internal data Plan {
  declared: List<Declaration>,
  ancestors: List<BitSet>,  // All that each system is ordered after, directly or not.
  stages: List<List<Size>>,
  nodes: List<Node>,
  graph: WaitGraph,
}

internal fn Plan.new(take declared: List<Declaration>) -> Plan fails Problem {
  constraints = declared.map(system => system.constraints)
  predecessors = find_predecessors(constraints)
  order = sort_systems(constraints, predecessors)
  ancestors = find_ancestors(order, predecessors)
  stage_of = find_stages(declared, order, predecessors)

  // A sync frees all that wait for it at once, so the order is only settled once the stages are.
  by_stage = sort_by_rank(predecessors, stage_of) else panic("they were sorted once already")
  stages = group_by_stage(by_stage, stage_of)
  nodes = insert_syncs(declared, stages)
  graph = find_waits(declared, ancestors, nodes)
  Plan { declared, ancestors, stages, nodes, graph }
}

fn find_waits(declared: [Declaration], ancestors: [BitSet], nodes: [Node]) -> WaitGraph {
  require ancestors.size == declared.size
  require every node in nodes {
    if node is :system(id) { id < declared.size }
  }

  claim result.size == nodes.size
  claim every later in 0..nodes.size {
    every earlier in 0..later {
      result.has_wait(later, earlier)
        == must_wait(declared, ancestors, nodes[later], nodes[earlier])
    }
  }

  sketches = declared.map(system => Sketch(system.access))
  prove every first in 0..declared.size {
    every second in 0..declared.size {
      if declared[first].access.conflicts_with(declared[second].access) {
        sketches[first].may_conflict(sketches[second])
      }
    }
  } by {
    no_conflict_is_ruled_out(
      declared[first].access,
      declared[second].access,
      sketches[first],
      sketches[second],
    )
  }

  WaitGraph(nodes.size, (later, earlier) => {
    :system(first) = nodes[earlier] else return true
    :system(second) = nodes[later] else return true
    if ancestors[second].has(first) { return true }
    sketches[first].may_conflict(sketches[second])
      and declared[first].access.conflicts_with(declared[second].access)
  })
}

// A sync moves rows between tables, so it needs the whole world to itself.
spec fn must_wait(
  declared: [Declaration],
  ancestors: [BitSet],
  later: Node,
  earlier: Node,
) -> Bool {
  :system(first) = earlier else return true
  :system(second) = later else return true
  max(first, second) < min(declared.size, ancestors.size)
    and (ancestors[second].has(first)
      or declared[first].access.conflicts_with(declared[second].access))
}

// Flags the nodes that a frame runs. A sync is skipped if all of its systems are.
internal fn Plan.active_nodes(self, should_run: [Bool]) -> List<Bool> {
  @nodes.map(node => match node {
    :system(id) => should_run[id]
    :sync(ids) => ids.any(id => should_run[id])
  })
}

fn find_ancestors(order: [Size], predecessors: [List<Size>]) -> List<BitSet> {
  var ancestors = List.filled(order.size, BitSet())
  for id in order {
    var found = BitSet.of(predecessors[id])
    for earlier in predecessors[id] { found.add_all(ancestors[earlier]) }
    ancestors[id] = found
  }

  ancestors
}

// Returns each system's stage.
fn find_stages(declared: [Declaration], order: [Size], predecessors: [List<Size>]) -> List<Size> {
  claim result.size == predecessors.size

  var positions = List<Size>.filled(predecessors.size, 0)
  for position, id in order { positions[id] = position }
  steps = order.map(id => Step {
    defers: declared[id].defers,
    after: predecessors[id].map(earlier => positions[earlier]),
  })

  stages = assign_stages(steps)
  positions.map(position => stages[position])
}

fn group_by_stage(order: [Size], stage_of: [Size]) -> List<List<Size>> {
  var stages = List<List<Size>>()
  for id in order {
    stages.grow_to(stage_of[id] + 1, [])
    stages[stage_of[id]].push(id)
  }

  stages
}

fn insert_syncs(declared: [Declaration], stages: [List<Size>]) -> List<Node> {
  var nodes = List<Node>()
  for stage in stages {
    for id in stage { nodes.push(:system(id)) }
    deferring = stage.filter(id => declared[id].defers)
    if not deferring.is_empty() { nodes.push(:sync(deferring)) }
  }

  nodes
}
