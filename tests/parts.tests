// Owners and their parts, as a game sees them.
import cadence { Column, Entity, Query }

data Components { mass: Column<Int> = Column(), heat: Column<Int> = Column() }
data Resources {}

type World = cadence.World<Components, Resources>
type System = cadence.System<Components, Resources>
type Context = cadence.Context<Components, Resources>
type Schedule = cadence.Schedule<Components, Resources>

const a = Entity { index: 0, generation: 0 }
const b = Entity { index: 1, generation: 0 }
const c = Entity { index: 2, generation: 0 }
const d = Entity { index: 3, generation: 0 }
const e = Entity { index: 4, generation: 0 }

// a owns b and c, and b owns d. Each one's mass is its index.
fn family() -> World {
  var world = World(Resources {})
  expect world.spawn(Components { mass: Column.of([0, 1, 2, 3, 4]) }) == [a, b, c, d, e]
  expect world.attach(b, a) and world.attach(c, a) and world.attach(d, b)
  world
}

// Returns those of the family that live, and checks that they still have their values.
fn survivors(world: World) -> List<Entity> {
  [a, b, c, d, e].filter(entity => {
    location = world.find(entity) else return false
    expect world.tables[location.table].columns.mass.read()[location.row] == entity.index
    true
  })
}

test "a deletion frees the indexes of the parts first, in order" {
  var world = family()
  expect world.despawn(a) and survivors(world) == [e]
  made = world.spawn(Components { mass: Column.of([5, 6, 7, 8]) })
  expect made == [a, c, b, d].map(gone => Entity { ..gone, generation: 1 })
  expect made.all(entity => world.owner_of(entity) is none and world.parts_of(entity) == [])
}

test "an entity can't come to own itself" {
  var world = family()
  expect not world.attach(a, each(a, b, d)) and not world.attach(b, each(b, d))
  expect [a, b, c, d, e].map(entity => world.owner_of(entity)) == [none, a, a, b, none]
  expect world.parts_of(a) == [b, c] and survivors(world) == [a, b, c, d, e]
}

test "a part goes last when it's attached again, and takes its own parts wherever it goes" {
  var world = family()
  expect world.attach(b, a) and world.parts_of(a) == [c, b]

  expect world.attach(b, e) and world.despawn(a)
  expect survivors(world) == [b, d, e]

  expect world.detach(b) and not world.detach(b) and world.despawn(e)
  expect survivors(world) == [b, d] and world.owner_of(b) is none and world.owner_of(d) == b
}

test "attaching to an owner that isn't alive deletes the part, with its own parts" {
  var world = family()
  world.despawn(e)
  expect not world.attach(b, each(e, Entity { index: 99, generation: 0 }))
  expect survivors(world) == [a, c] and world.parts_of(a) == [c]
}

test "a number that finds nothing can't reach the links of the entity that has its index" {
  var world = family()
  stranger = Entity { ..b, generation: 1 }
  expect world.owner_of(stranger) is none and world.parts_of(stranger) == []
  expect not world.attach(stranger, each(e, stranger))
  expect not world.detach(stranger) and not world.despawn(stranger)
  expect survivors(world) == [a, b, c, d, e] and world.owner_of(b) == a
}

test "inserting and removing components changes no link" {
  var world = family()
  world.insert(b, Components { heat: Column.of([9]) })
  world.remove(a, "mass")
  expect world.parts_of(a) == [b, c] and world.owner_of(b) == a and world.parts_of(b) == [d]
}

test "a copy of a world has its own links" {
  var world = family(), other = copy world
  world.despawn(b)
  other.attach(c, d)
  expect world.parts_of(a) == [c] and other.parts_of(a) == [b] and other.parts_of(d) == [c]
}

fn rearrange(edit context: Context) {
  context.commands.attach(b, e)
  context.commands.detach(c)
}

// Sets each entity's mass to its number of parts.
fn count_parts(edit context: Context) {
  for edit table in context.tables() {
    for row in 0..table.size() {
      count = context.links.parts_of(table.entities()[row]).size
      table.columns.mass.write()[row] = count
    }
  }
}

fn counter() -> System {
  System { name: "count", run: count_parts, queries: [Query { writes: ["mass"] }] }
}

test "a system sees the links as they were when its stage began" {
  is_in_later_stage = each(false, true)
  var world = family()
  var schedule = Schedule([
    System { name: "rearrange", run: rearrange, defers: true },
    System { ..counter(), after: if is_in_later_stage { ["rearrange"] } else { [] } },
  ])

  schedule.run_frame(edit world)
  expect world.tables[0].columns.mass.read()
    == if is_in_later_stage { [0, 1, 0, 0, 1] } else { [2, 1, 0, 0, 0] }
  expect world.owner_of(b) == e and world.owner_of(c) is none
}

fn is_loose(world: World, entity: Entity) -> Bool { world.owner_of(entity) is none }

test "a condition can ask about links" {
  var world = family(), schedule = Schedule([System { ..counter(), conditions: [is_loose(_, d)] }])
  schedule.run_frame(edit world)
  expect world.tables[0].columns.mass.read() == [0, 1, 2, 3, 4]
  world.detach(d)
  schedule.run_frame(edit world)
  expect world.tables[0].columns.mass.read() == [2, 0, 0, 0, 0]
}
