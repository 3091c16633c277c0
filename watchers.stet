// Which nodes are watching each node of the wait graph. A node watches at most one at a time, so
// the lists are linked through one array.

internal type Watchers {
  first: List<u32?>,
  next: List<u32?>,
  // For each node, the one that it watches, and its watchers with the newest last.
  internal readonly watched: ProofOnly<List<Size?>>,
  lists: ProofOnly<List<List<Size>>>,
}
  claim @next.size == @first.size and @watched.size == @first.size and @lists.size == @first.size
  // The lists have exactly the nodes that are watching, once each.
  claim every node, list in @lists {
    every at, watcher in list {
      watcher < @watched.size
        and @watched[watcher] == node
        and every other in 0..at { list[other] != watcher }
    }
  }
  claim every watcher, watched in @watched {
    if watched is some(node) { node < @lists.size and @lists[node].has(watcher) }
  }
  // The links agree with them.
  claim every node, list in @lists {
    links_to(@first[node], list, list.size)
      and every at, watcher in list { links_to(@next[watcher], list, at) }
  }

// Whether a link leads to the item that comes before position `at`.
spec fn links_to(link: u32?, list: [Size], at: Int) -> Bool {
  if link is some(watcher) { 0 < at <= list.size and list[at - 1] == watcher } else { at == 0 }
}

internal fn Watchers.new(size: Size) -> Watchers {
  claim result.watched.size == size and every watched in result.watched { watched is none }

  Watchers {
    first: List<u32?>.filled(size, none),
    next: List<u32?>.filled(size, none),
    watched: proof_only(range_list(0, size).map(_ => none)),
    lists: proof_only(range_list(0, size).map(_ => [])),
  }
}

internal inline fn Watchers.add(edit self, node: Size, watcher: Size) {
  proved require node < @watched.size, watcher < @watched.size, @watched[watcher] is none
  claim @watched == (old @watched).with_item_at(watcher, node)

  @next[watcher] = replace(edit @first[node], u32(watcher))
  @watched = proof_only(@watched.with_item_at(watcher, node))
  @lists = proof_only(@lists.with_item_at(node, @lists[node] + [watcher]))
}

// Removes one of a node's watchers, if it has any.
internal inline fn Watchers.pop(edit self, node: Size) -> u32? {
  proved require node < @watched.size
  claim if result is some(watcher) {
    watcher < @watched.size
      and (old @watched)[watcher] == node
      and @watched == (old @watched).with_item_at(watcher, none)
  } else {
    @watched == old @watched and every watched in @watched { watched != node }
  }

  watcher = try @first[node]
  @first[node] = @next[watcher]
  @watched = proof_only(@watched.with_item_at(watcher, none))
  @lists = proof_only(@lists.with_item_at(node, @lists[node][..@lists[node].size - 1]))
  watcher
}
