// Deals the line of free numbers to the systems of a stage that ask for them.
//
// They may run at once, and none says how many it wants. So each has places of its own, all along
// the line, and what it's told doesn't depend on the others or on timing.

// One of `count` lanes, which take the line's places in rotation.
internal data Lane { position: Size, count: Size }

internal fn Lane.place(self, nth: Size) -> Size { @position + nth * @count }

// Returns the lane of each system that asks.
internal fn assign_lanes(asks: [Bool], stages: [List<Size>]) -> List<Lane?> {
  var lanes = List<Lane?>.filled(asks.size, none)
  for stage in stages {
    askers = stage.filter(id => asks[id])
    for position, id in askers { lanes[id] = Lane { position, count: askers.size } }
  }

  lanes
}
