// Puts systems in one order, given the ids of the systems that each is directly ordered after.

// Lists each system after its predecessors, or returns none if they have a cycle. Of those that
// could come next, it takes the one with the lowest rank, and then the one that was declared first.
// A game's results depend on that choice, so it isn't left to the graph library.
internal fn sort_by_rank(predecessors: [List<Size>], ranks: [Size]) -> List<Size>? {
  proved require are_ids(predecessors), ranks.size == predecessors.size
  claim if result is some(order) { is_order(predecessors, order) }
  claim if result is some(order) { takes_first(predecessors, ranks, order) }
  claim if result is none {
    every order: List<Size> { not is_order(predecessors, order) }
  }

  successors = find_successors(predecessors)
  var unsorted: List<Size> = predecessors.map(earlier => earlier.size)
  var ready = Ready(ranks)
  var order = List<Size>()
  for id, count in unsorted {
    invariant ready.ranks == ranks
    invariant every other: Size { ready.has(other) == (other < id and unsorted[other] == 0) }

    if count == 0 { ready.push(id) }
  }

  while ready.pop() is some(next) {
    // What has been placed keeps both rules, and `ready` has just what could follow it.
    invariant is_partial_order(predecessors, order) and takes_first(predecessors, ranks, order)
    invariant every id, count in unsorted { count == count_missing(predecessors[id], order) }
    invariant every id: Size { ready.has(id) == could_follow(predecessors, order, id) }
    invariant every id in order { id < unsorted.size and unsorted[id] == 0 }

    proof one_more_in_order(predecessors, ranks, order, next)
    prove every ids in predecessors {
      count_missing(ids, order) == count_missing(ids, order + [next]) + ids.count_of(next)
    } by {
      one_fewer_missing(ids, order, next)
    }

    order.push(next)
    release(successors[next], edit unsorted, edit ready)
  }

  prove every other: List<Size> {
    if is_order(predecessors, other) {
      every id in other { order.has(id) }
    }
  } by {
    none_is_left_out(predecessors, order, other, other.size)
  }

  if unsorted.all(count => count == 0) { order } else { none }
}

// Counts one predecessor off for each of these, and makes it ready if that was its last.
fn release(ids: [Size], edit unsorted: [Size], edit ready: Ready) {
  proved require unsorted.size == ready.ranks.size
  proved require every id, count in unsorted { count == 0 or not ready.has(id) }
  claim ready.ranks == old ready.ranks
  claim every id, count in unsorted { count == (old unsorted)[id] - ids.count_of(id) }
  claim every id: Size {
    ready.has(id)
      == ((old ready).has(id)
        or (id < unsorted.size and (old unsorted)[id] > 0 and unsorted[id] == 0))
  }

  for at, id in ids {
    invariant every other, count in unsorted {
      count == (old unsorted)[other] - ids[..at].count_of(other)
    }

    invariant every other: Size {
      ready.has(other)
        == ((old ready).has(other)
          or (other < unsorted.size and (old unsorted)[other] > 0 and unsorted[other] == 0))
    }

    unsorted[id] -= 1
    if unsorted[id] == 0 { ready.push(id) }
  }
}

// The systems that could come next.
type Ready { ranks: List<Size>, heap: Heap<Ranked> }
  claim is_heap(@heap.items(), goes_first)
  claim every each in @heap.items() {
    @ranks.get(each.id) == each.rank and @heap.items().count_of(each) == 1
  }

type Ranked { rank: Size, id: Size }

fn Ready.new(ranks: [Size]) -> Ready {
  claim result.ranks == ranks and every id: Size { not result.has(id) }

  Ready { ranks, heap: Heap() }
}

spec fn Ready.has(self, id: Size) -> Bool {
  opaque

  id < @ranks.size and @heap.items().count_of(Ranked { rank: @ranks[id], id }) > 0
}

fn Ready.push(edit self, id: Size) {
  proved require not @has(id)
  claim @ranks == old @ranks
  claim every other: Size { @has(other) == (other == id or (old self).has(other)) }

  @heap.push(Ranked { rank: @ranks[id], id }, goes_first)
}

fn Ready.pop(edit self) -> Size? {
  claim @ranks == old @ranks
  claim every other: Size { @has(other) == (result != other and (old self).has(other)) }
  claim if result is some(id) { (old self).has(id) }
  claim every other: Size {
    if (old self).has(other) { result is some(id) and is_no_later(@ranks, id, other) }
  }

  (try @heap.pop(goes_first)).id
}

fn goes_first(a: Ranked, b: Ranked) -> Bool {
  a.rank < b.rank or (a.rank == b.rank and a.id < b.id)
}

// A system is listed once for each time that it names the other as a predecessor.
internal fn find_successors(predecessors: [List<Size>]) -> List<List<Size>> {
  claim result.size == predecessors.size
  claim every earlier, list in result {
    every later: Size {
      list.count_of(later)
        == if later < predecessors.size { predecessors[later].count_of(earlier) } else { 0 }
    }
  }

  var successors = List.filled(predecessors.size, List<Size>())
  for later, earlier_ones in predecessors {
    invariant every id, list in successors {
      every other: Size {
        list.count_of(other) == if other < later { predecessors[other].count_of(id) } else { 0 }
      }
    }

    for at, earlier in earlier_ones {
      invariant every id, list in successors {
        every other: Size {
          list.count_of(other)
            == if other < later {
              predecessors[other].count_of(id)
            } else if other == later {
              earlier_ones[..at].count_of(id)
            } else {
              0
            }
        }
      }

      successors[earlier].push(later)
    }
  }

  successors
}

internal spec fn are_ids(predecessors: [List<Size>]) -> Bool {
  every list in predecessors {
    every id in list { id < predecessors.size }
  }
}

// Each system is listed exactly once, and after its predecessors.
internal spec fn is_order(predecessors: [List<Size>], order: [Size]) -> Bool {
  is_partial_order(predecessors, order) and every id in 0..predecessors.size { order.has(id) }
}

spec fn is_partial_order(predecessors: [List<Size>], order: [Size]) -> Bool {
  every at, id in order { could_follow(predecessors, order[..at], id) }
}

spec fn could_follow(predecessors: [List<Size>], placed: [Size], id: Size) -> Bool {
  id < predecessors.size
    and not placed.has(id)
    and every earlier in predecessors[id] { placed.has(earlier) }
}

// Each place goes to the first of the systems that could have taken it.
internal spec fn takes_first(predecessors: [List<Size>], ranks: [Size], order: [Size]) -> Bool {
  every at, id in order {
    every other: Size {
      if could_follow(predecessors, order[..at], other) { is_no_later(ranks, id, other) }
    }
  }
}

spec fn is_no_later(ranks: [Size], a: Size, b: Size) -> Bool {
  max(a, b) < ranks.size and (ranks[a] < ranks[b] or (ranks[a] == ranks[b] and a <= b))
}

spec fn count_missing(ids: [Size], placed: [Size]) -> Int {
  claim result >= 0 and (result == 0) == every id in ids { placed.has(id) }

  ids.count(id => not placed.has(id))
}

proof fn one_more_in_order(predecessors: [List<Size>], ranks: [Size], order: [Size], next: Size) {
  require is_partial_order(predecessors, order), takes_first(predecessors, ranks, order)
  require could_follow(predecessors, order, next)
  require every other: Size {
    if could_follow(predecessors, order, other) { is_no_later(ranks, next, other) }
  }

  claim is_partial_order(predecessors, order + [next])
  claim takes_first(predecessors, ranks, order + [next])
}

proof fn one_fewer_missing(ids: [Size], placed: [Size], next: Size) {
  require not placed.has(next)
  claim count_missing(ids, placed) == count_missing(ids, placed + [next]) + ids.count_of(next)
}

// If nothing can follow `placed`, it has all that any other order does.
proof fn none_is_left_out(predecessors: [List<Size>], placed: [Size], other: [Size], count: Size) {
  require is_partial_order(predecessors, other), count <= other.size
  require every id in 0..predecessors.size { not could_follow(predecessors, placed, id) }
  claim every id in other[..count] { placed.has(id) }

  if count > 0 { none_is_left_out(predecessors, placed, other, count - 1) }
}

// No system has a lower rank than its predecessors.
internal spec fn ranks_agree(predecessors: [List<Size>], ranks: [Size]) -> Bool {
  ranks.size == predecessors.size and every later, direct in predecessors {
    every earlier in direct { earlier < ranks.size and ranks[earlier] <= ranks[later] }
  }
}

internal proof fn ranks_never_fall(
  predecessors: [List<Size>],
  ranks: [Size],
  order: [Size],
  at: Size,
  end: Size,
) {
  require is_order(predecessors, order), takes_first(predecessors, ranks, order)
  require ranks_agree(predecessors, ranks), at < end <= order.size
  claim every later in at..end { ranks[order[at]] <= ranks[order[later]] }

  if end > at + 1 { ranks_never_fall(predecessors, ranks, order, at, end - 1) }
}
