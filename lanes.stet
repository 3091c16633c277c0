// Deals the line of free numbers to the systems of a stage that ask for them.
//
// They may run at once, and none says how many it wants. So each has places of its own, all along
// the line, and what it's told doesn't depend on the others or on timing.

// One of `count` lanes, which take the line's places in rotation.
internal data Lane { position: Size, count: Size } where position < count

internal fn Lane.place(self, nth: Size) -> Size { @position + nth * @count }

// Returns the lane of each system that asks.
internal fn assign_lanes(asks: [Bool], stages: [List<Size>]) -> List<Lane?> {
  claim result.size == asks.size
  claim if has_no_repeat(stages) {
    every stage in stages { are_apart(asks, stage, result) }
  }

  var lanes = List<Lane?>.filled(asks.size, none)
  for stage in stages {
    spec before = lanes
    askers = stage.filter(id => asks[id])
    for position, id in askers {
      invariant every other, lane in lanes {
        if askers[..position].has(other) {
          lane is some(own) and own.count == askers.size and askers.get(own.position) == other
        } else {
          lane == before[other]
        }
      }

      lanes[id] = Lane { position, count: askers.size }
    }
  }

  lanes
}

spec fn has_no_repeat(stages: [List<Size>]) -> Bool {
  every later, stage in stages {
    every earlier in 0..later {
      every id in stage { not stages[earlier].has(id) }
    }
  }
}

// Whether any two of the stage's systems that ask have lanes side by side.
spec fn are_apart(asks: [Bool], stage: [Size], lanes: [Lane?]) -> Bool {
  every a, first in lanes {
    every b, second in lanes {
      if a != b and stage.has(a) and stage.has(b) and asks.get(a) == true and asks.get(b) == true {
        first is some(mine) and second is some(theirs) and mine.is_beside(theirs)
      }
    }
  }
}

spec fn Lane.is_beside(self, other: Lane) -> Bool {
  @count == other.count and @position != other.position
}

internal proof fn no_place_is_dealt_twice(lane: Lane, other: Lane, a: Size, b: Size) {
  claim if lane.is_beside(other) { lane.place(a) != other.place(b) }
  claim if a != b { lane.place(a) != lane.place(b) }
}
