const here = Location { table: 0, row: 0 }
const there = Location { table: 1, row: 4 }

test "a deleted entity isn't mistaken for the one that takes its index" {
  var directory = Directory()
  first = directory.add(here)
  expect directory.remove(first) == here
  second = directory.add(there)
  expect second == Entity { index: 0, generation: 1 }
  expect directory.find(first) is none and directory.remove(first) is none
  expect directory.find(second) == there
}

test "an index is retired before its generation can wrap around" {
  var directory = Directory {
    slots: [Slot { generation: last_generation - 1, location: nowhere }],
    vacant: [0],
    links: Forest(),
  }

  _ = directory.remove(directory.add(here))
  expect directory.add(here).index == 1
}

test "promised numbers leave the line, and the rest keep their order" (was_told: List<Bool>) {
  var directory = Directory()
  made = List.filled_by(5, _ => directory.add(here))
  for at in [3, 0, 4] { _ = directory.remove(made[at]) }
  line = List.filled_by(was_told.size + 5, place => directory.in_line(place))
  expect line[..5].map(entity => (entity.index, entity.generation))
    == [(4, 1), (0, 1), (3, 1), (5, 0), (6, 0)]

  directory.promise(was_told)
  for place, entity in line {
    expect directory.find(entity) is none
    expect directory.is_promised(entity) == (was_told.get(place) == true)
    if not directory.is_promised(entity) { expect directory.add(here) == entity }
  }
}
