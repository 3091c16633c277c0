// The wait graph, and a frame's progress through it.
//
// A node has a bit for everything that it waits for, even what another wait implies. So skipping a
// node just clears its bit, and the rest of the graph is still right. To avoid visiting all of
// those edges, a waiting node watches only its last unfinished one, and looks again when that
// finishes.

import bitset { BitSet }

// Nodes wait only for nodes with lower numbers, so there's no cycle.
internal type WaitGraph { internal readonly size: Size, row_size: Size, rows: List<u64> }

internal fn WaitGraph.new(
  size: Size,
  waits_for: fn(later: Size, earlier: Size) -> Bool,
) -> WaitGraph {
  row_size = size.ceil_div(64)
  var rows = List<u64>.filled(size * row_size, 0)
  for later in 0..size {
    for earlier in 0..later {
      if waits_for(later, earlier) { rows[later * row_size + earlier / 64] |= bit(earlier) }
    }
  }

  WaitGraph { size, row_size, rows }
}

internal fn WaitGraph.waits_for(self, later: Size, earlier: Size) -> Bool {
  @rows[later * @row_size + earlier / 64] & bit(earlier) != 0
}

fn bit(node: Size) -> u64 { u64(1) << (node % 64) }

// It's kept from frame to frame, so that its lists are allocated once.
internal type Progress {
  unfinished: List<u64> = [],
  ready: BitSet = BitSet(),
  first_watcher: List<u32?> = [],  // Each node's watchers are a linked list.
  next_watcher: List<u32?> = [],
}

internal fn Progress.new() -> Progress { Progress {} }

// Begins a frame that runs only the active nodes.
internal fn Progress.begin(edit self, graph: WaitGraph, is_active: [Bool]) {
  require is_active.size == graph.size, @is_done()

  @unfinished.grow_to(graph.row_size, 0)
  @first_watcher.grow_to(graph.size, none)
  @next_watcher.grow_to(graph.size, none)
  for node in 0..graph.size {
    if is_active[node] {
      @unfinished[node / 64] |= bit(node)
      @watch(graph, node, node)
    }
  }
}

// Takes the lowest node that's ready. Nodes then finish roughly in order, so few are woken early.
internal fn Progress.start_next(edit self) -> Size? {
  node = try @ready.first_from(0)
  @ready.remove(node)
  node
}

internal fn Progress.finish(edit self, graph: WaitGraph, node: Size) {
  @unfinished[node / 64] &= ~bit(node)
  var next = @first_watcher[node].take()
  while next is some(watcher) {
    next = @next_watcher[watcher]
    @watch(graph, watcher, node)
  }
}

internal fn Progress.is_done(self) -> Bool { @unfinished.all(word => word == 0) }

// Has a node watch the last one that it still waits for, which is known to be before `limit`, or
// makes it ready if there's none.
fn Progress.watch(edit self, graph: WaitGraph, node: Size, limit: Size) {
  for word in reverse 0..limit / 64 + 1 {
    blockers = graph.rows[node * graph.row_size + word] & @unfinished[word]
    if blockers != 0 {
      last = word * 64 + blockers.bit_width() - 1
      @next_watcher[node] = replace(edit @first_watcher[last], u32(node))
      return
    }
  }

  @ready.add(node)
}
