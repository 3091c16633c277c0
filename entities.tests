const here = Location { table: 0, row: 0 }
const there = Location { table: 1, row: 4 }

test "a deleted entity isn't mistaken for the one that takes its index" {
  var directory = Directory()
  first = directory.add(here)
  expect directory.remove(first) == here
  second = directory.add(there)
  expect second == Entity { index: 0, generation: 1 }
  expect directory.find(first) is none and directory.remove(first) is none
  expect directory.find(second) == there
}

test "an index is retired before its generation can wrap around" {
  var directory = Directory {
    slots: [Slot { generation: last_generation - 1, location: nowhere }],
    vacant: [0],
    links: Forest(),
  }

  _ = directory.remove(directory.add(here))
  expect directory.add(here).index == 1
}
