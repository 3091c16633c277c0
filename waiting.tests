import random
import ./tests/panics { expect_panic }

// The sizes cross the boundaries between words.
test "a node is ready exactly when the active nodes that it waits for have finished" (seed: u64) {
  var rng = random.new(seed)
  size = [0, 1, 5, 63, 64, 65, 130][rng.below(7)]
  sparsity = 1 + rng.below(40)
  waits = List.filled_by(size, later => List.filled_by(later, _ => rng.below(sparsity) == 0))
  graph = WaitGraph(size, (later, earlier) => waits[later][earlier])
  var progress = Progress(graph)
  for _ in 0..2 {
    var unfinished = List.filled_by(size, _ => rng.below(4) > 0), running = List<Size>()
    progress.begin(graph, unfinished)
    while unfinished.has(true) {
      expect not progress.is_done()
      while progress.start_next(graph) is some(node) { running.push(node) }
      expect running.sorted() == free_nodes(waits, unfinished)
      node = running.swap_remove(rng.below(running.size))
      progress.finish(graph, node)
      unfinished[node] = false
    }

    expect progress.is_done() and progress.start_next(graph) is none
  }
}

fn free_nodes(waits: [List<Bool>], unfinished: [Bool]) -> List<Size> {
  var free = List<Size>()
  for node, row in waits {
    if unfinished[node]
        and every earlier in 0..node { not (row[earlier] and unfinished[earlier]) } {
      free.push(node)
    }
  }

  free
}

test "only a node that's running can be finished" {
  node = each(0, 1, 2)  // These are finished, ready and waiting.
  expect_panic("hadn't started", () => {
    graph = WaitGraph(3, (_, _) => true)
    var progress = Progress(graph)
    progress.begin(graph, [true, true, true])
    expect progress.start_next(graph) == 0
    progress.finish(graph, 0)
    progress.finish(graph, node)
  })
}
