// Works out a frame's stages and its wait graph, once, from what the systems declare.
//
// The systems are put in one fixed order, and of two that conflict, the later one waits. So however
// a frame is spread over threads, it has the result of running them one at a time in that order.

import bitset { BitSet }
import ./access { Access }
import ./ancestry { ancestors_come_first, find_ancestors }
import ./ordering { Constraints, find_predecessors, sort_systems }
import ./sketches { Sketch, no_conflict_is_ruled_out }
import ./stages {
  Node, ancestors_are_staged, count_syncs, defers_below, find_stages, group_by_stage, insert_syncs,
  is_staging, joined, keeps_order, sort_by_stage,
}
import ./systems { Problem }
import ./waiting { WaitGraph }

internal data Declaration {
  constraints: Constraints,
  access: Access,
  defers: Bool,
  asks_for_numbers: Bool = false,
}

internal type Plan {
  internal readonly declared: List<Declaration>,
  // All that each system is ordered after, directly or not.
  internal readonly ancestors: List<BitSet>,
  internal readonly order: List<Size>,
  internal readonly stages: List<List<Size>>,
  internal readonly nodes: List<Node>,
  internal readonly graph: WaitGraph,
}
  claim are_ancestors(@declared, @ancestors)
  // The order has each system once, after its ancestors. The stages and the nodes both follow it.
  claim every id: Size { @order.has(id) == (id < @declared.size) }
  claim every at, id in @order {
    not @order[..at].has(id) and every earlier: Size {
      if @ancestors[id].has(earlier) { @order[..at].has(earlier) }
    }
  }
  claim joined(@stages) == @order and keeps_order(@nodes, @order)
  // A system's changes are applied in the same frame, and before any that's ordered after it
  // starts.
  claim every at, node in @nodes {
    if node is :system(id) and @declared[id].defers { is_applied(@nodes, @ancestors, at, id) }
  }
  // The same, for a frame that runs in turn, with a sync after each stage.
  claim every number, stage in @stages {
    every later in stage {
      every earlier in 0..@declared.size {
        if @ancestors[later].has(earlier) and @declared[earlier].defers {
          any before in 0..number { @stages[before].has(earlier) }
        }
      }
    }
  }
  // The graph has every wait that's needed, and no other.
  claim @graph.size == @nodes.size
  claim every later in 0..@nodes.size {
    every earlier in 0..later {
      @graph.has_wait(later, earlier)
        == must_wait(@declared, @ancestors, @nodes[later], @nodes[earlier])
    }
  }

internal fn Plan.new(take declared: List<Declaration>) -> Plan fails Problem {
  claim if succeeds { identical(result.declared, old declared) }

  // No way of placing syncs that keeps the declared order has fewer.
  claim if succeeds {
    every syncs_before: List<Size> {
      every total: Size {
        if has_enough_syncs(result.declared, syncs_before, total) {
          count_syncs(result.nodes) <= total
        }
      }
    }
  }

  constraints = declared.map(system => system.constraints)
  defers = declared.map(system => system.defers)
  predecessors = find_predecessors(constraints)
  first_order = sort_systems(constraints, predecessors)
  ancestors = find_ancestors(predecessors, first_order)
  stage_of = find_stages(defers, predecessors, first_order)
  order = sort_by_stage(predecessors, stage_of)
  stages = group_by_stage(order, stage_of)
  nodes = insert_syncs(defers, order, stage_of)
  graph = find_waits(declared, ancestors, nodes)
  proof ancestors_come_first(predecessors, ancestors, order, order.size)
  proof ancestors_are_staged(defers, predecessors, ancestors, stage_of, order, order.size)

  // A system's successors are in later stages than its sync. Without this, the proof is slow.
  prove every at, node in nodes {
    if node is :system(id) and defers[id] { is_applied(nodes, ancestors, at, id) }
  }

  Plan { declared, ancestors, order, stages, nodes, graph }
}

// A system's ancestors are those that it's directly ordered after, and their ancestors.
spec fn are_ancestors(declared: [Declaration], ancestors: [BitSet]) -> Bool {
  ancestors.size == declared.size and every later, system in declared {
    every earlier: Size {
      ancestors[later].has(earlier) == any id, other in declared {
        other.constraints.precedes(system.constraints)
          and (id == earlier or ancestors[id].has(earlier))
      }
    }
  }
}

// Whether a later sync lists the system at node `at`, and none of its successors comes before that.
spec fn is_applied(nodes: [Node], ancestors: [BitSet], at: Int, id: Size) -> Bool {
  any sync, node in nodes {
    at < sync and node is :sync(ids) and ids.has(id) and every earlier in 0..sync {
      if nodes[earlier] is :system(other) {
        other < ancestors.size and not ancestors[other].has(id)
      }
    }
  }
}

// Whether a frame with `total` syncs, and this many ahead of each system, would keep the declared
// order and apply every change.
spec fn has_enough_syncs(declared: [Declaration], syncs_before: [Size], total: Size) -> Bool {
  syncs_before.size == declared.size and every earlier, first in declared {
    syncs_before[earlier] + Int(first.defers) <= total and every later, second in declared {
      if first.constraints.precedes(second.constraints) {
        syncs_before[earlier] + Int(first.defers) <= syncs_before[later]
      }
    }
  }
}

fn find_waits(declared: [Declaration], ancestors: [BitSet], nodes: [Node]) -> WaitGraph {
  proved require ancestors.size == declared.size
  proved require every node in nodes {
    if node is :system(id) { id < declared.size }
  }

  claim result.size == nodes.size
  claim every later in 0..nodes.size {
    every earlier in 0..later {
      result.has_wait(later, earlier)
        == must_wait(declared, ancestors, nodes[later], nodes[earlier])
    }
  }

  sketches = declared.map(system => Sketch(system.access))
  prove every first in 0..declared.size {
    every second in 0..declared.size {
      if declared[first].access.conflicts_with(declared[second].access) {
        sketches[first].may_conflict(sketches[second])
      }
    }
  } by {
    no_conflict_is_ruled_out(
      declared[first].access,
      declared[second].access,
      sketches[first],
      sketches[second],
    )
  }

  WaitGraph(nodes.size, (later, earlier) => {
    :system(first) = nodes[earlier] else return true
    :system(second) = nodes[later] else return true
    if ancestors[second].has(first) { return true }
    sketches[first].may_conflict(sketches[second])
      and declared[first].access.conflicts_with(declared[second].access)
  })
}

// A sync moves rows between tables, so it needs the whole world to itself.
internal spec fn must_wait(
  declared: [Declaration],
  ancestors: [BitSet],
  later: Node,
  earlier: Node,
) -> Bool {
  :system(first) = earlier else return true
  :system(second) = later else return true
  max(first, second) < min(declared.size, ancestors.size)
    and (ancestors[second].has(first)
      or declared[first].access.conflicts_with(declared[second].access))
}

// Flags the nodes that a frame runs. A sync is skipped if all of its systems are.
internal fn Plan.active_nodes(self, should_run: [Bool]) -> List<Bool> {
  claim result.size == @nodes.size
    and every at, node in @nodes { result[at] == is_active(node, should_run) }

  @nodes.map(node => match node {
    :system(id) => should_run[id]
    :sync(ids) => ids.any(id => should_run[id])
  })
}

internal spec fn is_active(node: Node, should_run: [Bool]) -> Bool {
  match node {
    :system(id) => should_run.get(id) == true
    :sync(ids) => any id in ids { should_run.get(id) == true }
  }
}
