// What's claimed of a frame that follows the wait graph, in terms of what its systems declared.

import ./plans { Plan, is_active, must_wait }
import ./waiting { Progress }

internal spec fn is_idle(progress: Progress) -> Bool {
  every node: Size { not progress.is_unfinished(node) }
}

// Whatever runs at once is two systems that don't conflict, so a sync runs alone.
internal spec fn runs_no_clash(plan: Plan, progress: Progress) -> Bool {
  opaque

  every later in 0..plan.nodes.size {
    every earlier in 0..later {
      if progress.running.has(earlier) and progress.running.has(later) {
        plan.nodes[earlier] is :system(first)
          and plan.nodes[later] is :system(second)
          and not plan.declared[first].access.conflicts_with(plan.declared[second].access)
      }
    }
  }
}

// A skipped node is never unfinished, so nothing waits for it. Any other has started only if all
// that it must wait for has finished, so two that conflict always run in the plan's order.
internal spec fn keeps_waits(plan: Plan, progress: Progress, should_run: [Bool]) -> Bool {
  every at, node in plan.nodes {
    if not is_active(node, should_run) {
      not progress.is_unfinished(at)
    } else {
      is_waiting(progress, at) or not is_held_up(plan, progress, at)
    }
  }
}

internal spec fn is_waiting(progress: Progress, node: Int) -> Bool {
  progress.is_unfinished(node) and not progress.running.has(node)
}

internal spec fn is_held_up(plan: Plan, progress: Progress, node: Int) -> Bool {
  node < plan.nodes.size and any earlier in 0..node {
    progress.is_unfinished(earlier)
      and must_wait(plan.declared, plan.ancestors, plan.nodes[node], plan.nodes[earlier])
  }
}

internal spec fn has_nothing_to_start(plan: Plan, progress: Progress) -> Bool {
  every node in 0..plan.nodes.size {
    if is_waiting(progress, node) { is_held_up(plan, progress, node) }
  }
}

// Whether every system but the one at `node` is as far along as it was.
internal spec fn moves_only(plan: Plan, before: Progress, after: Progress, node: Size?) -> Bool {
  every at, each in plan.nodes {
    if each is :system(_) and node != at {
      after.is_unfinished(at) == before.is_unfinished(at)
        and after.running.has(at) == before.running.has(at)
    }
  }
}

// A frame can't get stuck. If nothing is running or can start, everything has finished.
internal proof fn never_stuck(plan: Plan, progress: Progress, count: Size) {
  require has_nothing_to_start(plan, progress), count <= plan.nodes.size
  require every node in 0..count { not progress.running.has(node) }
  claim every node in 0..count { not progress.is_unfinished(node) }

  if count > 0 { never_stuck(plan, progress, count - 1) }
}

proof fn the_graph_prevents_clashes(plan: Plan, progress: Progress) {
  about runs_no_clash(plan, progress)

  require progress.follows(plan.graph)

  claim runs_no_clash(plan, progress)

  prove every later in 0..plan.nodes.size {
    every earlier in 0..later {
      if progress.running.has(earlier) and progress.running.has(later) {
        not plan.graph.has_wait(later, earlier)
      }
    }
  }
}
