// The wait graph, and a frame's progress through it.
//
// A node has a bit for everything that it waits for, even what another wait implies. So skipping a
// node just clears its bit, and the rest of the graph is still right. To avoid visiting all of
// those edges, a waiting node watches only its last unfinished one, and looks again when that
// finishes.

import bitset { BitSet }
import ./bits { bit }
import ./watchers { Watchers }

internal type WaitGraph { internal readonly size: Size, row_size: Size, rows: List<u64> }
  claim @row_size == @size.ceil_div(64) and @rows.size == @size * @row_size
  // Nodes wait only for nodes with lower numbers, so there's no cycle.
  claim every later in 0..@size {
    every earlier in later..64 * @row_size { not row_has(@rows, @row_size, later, earlier) }
  }

internal fn WaitGraph.new(
  size: Size,
  waits_for: fn(later: Size, earlier: Size) -> Bool,
) -> WaitGraph {
  claim result.size == size
  claim every later in 0..size {
    every earlier in 0..later { result.has_wait(later, earlier) == waits_for(later, earlier) }
  }

  row_size = size.ceil_div(64)
  var rows = List<u64>.filled(size * row_size, 0)
  for later in 0..size {
    invariant every row in 0..size {
      every column in 0..64 * row_size {
        row_has(rows, row_size, row, column) == (column < row < later and waits_for(row, column))
      }
    }

    for earlier in 0..later {
      invariant every row in 0..size {
        every column in 0..64 * row_size {
          row_has(rows, row_size, row, column)
            == (column < row
              and (row < later or (row == later and column < earlier))
              and waits_for(row, column))
        }
      }

      if waits_for(later, earlier) { add_to_row(edit rows, size, row_size, later, earlier) }
    }
  }

  WaitGraph { size, row_size, rows }
}

inline fn add_to_row(edit rows: [u64], size: Size, row_size: Size, later: Size, earlier: Size) {
  proved require rows.size == size * row_size, later < size, earlier < 64 * row_size
  claim every row in 0..size {
    every column in 0..64 * row_size {
      row_has(rows, row_size, row, column)
        == (row_has(old rows, row_size, row, column) or (row == later and column == earlier))
    }
  }

  rows[later * row_size + earlier / 64] |= bit(earlier)
}

internal fn WaitGraph.waits_for(self, later: Size, earlier: Size) -> Bool {
  require earlier < later < @size
  claim result == @has_wait(later, earlier)

  @rows[later * @row_size + earlier / 64] & bit(earlier) != 0
}

internal spec fn WaitGraph.has_wait(self, later: Int, earlier: Int) -> Bool {
  0 <= earlier < later < @size and row_has(@rows, @row_size, later, earlier)
}

spec fn row_has(rows: [u64], row_size: Int, row: Int, column: Int) -> Bool {
  has_bit(rows.get(row * row_size + column / 64) else 0, column % 64)
}

// It's kept from frame to frame, so that its lists are allocated once. An unfinished node is either
// ready, running or watching another.
internal type Progress {
  unfinished: List<u64>,
  ready: BitSet = BitSet(),
  internal readonly running: BitSet = BitSet(),
  watchers: Watchers,
}

internal fn Progress.new(graph: WaitGraph) -> Progress {
  claim result.follows(graph)
  claim every node in 0..graph.size { not result.is_unfinished(node) }

  Progress { unfinished: List<u64>.filled(graph.row_size, 0), watchers: Watchers(graph.size) }
}

// Begins a frame that runs only the active nodes.
internal fn Progress.begin(edit self, graph: WaitGraph, is_active: [Bool]) {
  require is_active.size == graph.size, @is_done()
  proved require @follows(graph)
  claim @follows(graph)
  claim every node in 0..graph.size {
    @is_unfinished(node) == is_active[node] and not @running.has(node)
  }

  for node in 0..graph.size {
    invariant @follows(graph)
    invariant every other in 0..graph.size {
      @is_unfinished(other) == (other < node and is_active[other]) and not @running.has(other)
    }

    if is_active[node] {
      set_node(edit @unfinished, node)
      @watch(graph, node, node)
    }
  }
}

// Takes the lowest node that's ready. Nodes then finish roughly in order, so few are woken early.
// Only its claims use the graph.
internal fn Progress.start_next(edit self, graph: WaitGraph) -> Size? {
  proved require @follows(graph)
  claim @follows(graph)
  claim every node in 0..graph.size {
    @is_unfinished(node) == (old self).is_unfinished(node)
      and @running.has(node) == (result == node or (old @running).has(node))
  }

  // It gives a node that can start, unless there's none.
  claim if result is some(node) {
    (old self).can_start(graph, node)
  } else {
    every node in 0..graph.size { not @can_start(graph, node) }
  }

  node = try @ready.first_from(0)
  @ready.remove(node)
  @running.add(node)
  node
}

internal fn Progress.finish(edit self, graph: WaitGraph, node: Size) {
  proved require @follows(graph)
  claim @follows(graph)
  claim (old @running).has(node)
  claim every other in 0..graph.size {
    @is_unfinished(other) == (other != node and (old self).is_unfinished(other))
      and @running.has(other) == (other != node and (old @running).has(other))
  }

  if not @running.remove(node) { panic("a job was finished that this frame hadn't started") }
  clear_node(edit @unfinished, node)
  while @watchers.pop(node) is some(watcher) {
    invariant @follows_except(graph, just_finished: node)

    @watch(graph, watcher, node)
  }
}

internal fn Progress.is_done(self) -> Bool {
  claim result == every node: Size { not @is_unfinished(node) }

  prove every at, word in @unfinished {
    if word != 0 { @is_unfinished(at * 64 + word.bit_width() - 1) }
  }

  @unfinished.all(word => word == 0)
}

// Has a node watch the last one that it still waits for, which is known to be before `limit`, or
// makes it ready if there's none.
inline fn Progress.watch(edit self, graph: WaitGraph, node: Size, limit: Size) {
  if last_blocker(graph, @unfinished, node, limit) is some(last) {
    @watchers.add(last, node)
  } else {
    @ready.add(node)
  }
}

fn last_blocker(graph: WaitGraph, unfinished: [u64], node: Size, limit: Size) -> Size? {
  proved require unfinished.size == graph.row_size, limit <= node < graph.size
  proved require is_free_from(graph, unfinished, node, limit)
  claim if result is some(last) {
    graph.has_wait(node, last)
      and has_node(unfinished, last)
      and is_free_from(graph, unfinished, node, last + 1)
  } else {
    is_free_from(graph, unfinished, node, 0)
  }

  for word in reverse 0..limit / 64 + 1 {
    if last_shared_bit(graph.rows[node * graph.row_size + word], unfinished[word]) is some(at) {
      return word * 64 + at
    }
  }

  none
}

inline fn last_shared_bit(a: u64, b: u64) -> Size? {
  claim if result is some(last) { has_bit(a, last) and has_bit(b, last) }
  claim every at in 0..64 {
    if has_bit(a, at) and has_bit(b, at) { result is some(last) and at <= last }
  }

  if a & b == 0 { none } else { (a & b).bit_width() - 1 }
}

inline fn set_node(edit words: [u64], node: Size) {
  claim every other: Size {
    has_node(words, other) == (other == node or has_node(old words, other))
  }

  words[node / 64] |= bit(node)
}

inline fn clear_node(edit words: [u64], node: Size) {
  claim every other: Size {
    has_node(words, other) == (other != node and has_node(old words, other))
  }

  words[node / 64] &= ~bit(node)
}

spec fn has_node(words: [u64], node: Int) -> Bool {
  node >= 0 and has_bit(words.get(node / 64) else 0, node % 64)
}

// Whether a node waits for no unfinished one from `first` on.
spec fn is_free_from(graph: WaitGraph, unfinished: [u64], node: Int, first: Int) -> Bool {
  every earlier in first..node {
    not (graph.has_wait(node, earlier) and has_node(unfinished, earlier))
  }
}

internal spec fn Progress.is_unfinished(self, node: Int) -> Bool { has_node(@unfinished, node) }

// Whether all that the node waits for has finished, or is skipped.
internal spec fn Progress.is_free(self, graph: WaitGraph, node: Int) -> Bool {
  is_free_from(graph, @unfinished, node, 0)
}

internal spec fn Progress.can_start(self, graph: WaitGraph, node: Size) -> Bool {
  node < graph.size and @is_unfinished(node) and not @running.has(node) and @is_free(graph, node)
}

// What holds between one call and the next.
internal spec fn Progress.follows(self, graph: WaitGraph) -> Bool {
  @follows_except(graph, just_finished: none)
}

spec fn Progress.follows_except(self, graph: WaitGraph, just_finished: Size?) -> Bool {
  @unfinished.size == graph.row_size and @watchers.watched.size == graph.size and every node: Size {
    if not @is_unfinished(node) {
      not @ready.has(node)
        and not @running.has(node)
        and (node >= graph.size or @watchers.watched[node] is none)
    } else if node >= graph.size {
      false
    } else if @watchers.watched[node] is some(last) {
      not @ready.has(node)
        and not @running.has(node)
        and graph.has_wait(node, last)
        and (@is_unfinished(last) or just_finished == last)
        and is_free_from(graph, @unfinished, node, last + 1)
    } else {
      @ready.has(node) != @running.has(node) and @is_free(graph, node)
    }
  }
}
