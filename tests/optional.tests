// Queries that take a component if it's there.
import cadence { Column, Entity, Query, Resource, all_threads }
import ./courses { Course }
import ./lookups { value_at, value_of }
import ./panics { expect_panic }
import ./workers { play_workers }

data Components {
  position: Column<Int> = Column(),
  speed: Column<Int> = Column(),
  boost: Column<Int> = Column(),
  health: Column<Int> = Column(),
  shield: Column<Int> = Column(),
}

data Resources {
  shown: Resource<List<List<(Entity, Int?)>>> = Resource.of([]),  // Each table's rows, with boosts.
  found: Resource<List<Entity>> = Resource.of([]),
}

type World = cadence.World<Components, Resources>
type System = cadence.System<Components, Resources>
type Context = cadence.Context<Components, Resources>
type Schedule = cadence.Schedule<Components, Resources>

const a = Entity { index: 0, generation: 0 }
const b = Entity { index: 1, generation: 0 }
const c = Entity { index: 2, generation: 0 }

const moving = Query { reads: ["speed"], writes: ["position"], optional_reads: ["boost"] }
const hurting = Query { writes: ["health"], optional_writes: ["shield"] }

fn values(world: World, pick: fn(Components) -> read Column<Int>) -> List<Int?> {
  [a, b, c].map(entity => value_of(world, entity, pick))
}

fn racers() -> World {
  var world = World(Resources {})
  plain = Components { position: Column.of([0]), speed: Column.of([1]) }
  world.spawn(plain)
  world.spawn(Components { ..plain, boost: Column.of([10]) })
  world.spawn(Components { position: Column.of([0]), boost: Column.of([10]) })
  world
}

fn movement() -> System { System { name: "move", run: move, queries: [moving] } }

fn move(edit context: Context) {
  for edit table in context.tables() {
    for row, edit position in table.columns.position.write() {
      position += table.columns.speed.read()[row] + (value_at(table.columns.boost, row) else 0)
    }
  }
}

fn watcher(query: Query) -> System {
  System { name: "watch", run: watch, queries: [query], writes: ["shown", "found"] }
}

fn watch(edit context: Context) {
  context.resources.shown.write() = context.tables().map(
    table => List.filled_by(
      table.size(),
      row => (table.entities()[row], value_at(table.columns.boost, row)),
    )
  )

  context.resources.found.write() = [a, b, c].filter_map(entity => {
    location = try context.find(entity)
    context.tables()[location.table].entities()[location.row]
  })
}

test "one query moves the entities that have a boost and those that don't" {
  var world = racers()
  each(Course.all).play(edit world, [movement()], frames: 3)
  expect values(world, columns => columns.position) == [3, 33, 0]
}

test "a query is shown, and finds, just what it would without its optional component" {
  var world = racers()
  each(Course.all).play(edit world, [watcher(moving)])
  expect world.resources.shown.read() == [[(a, none)], [(b, 10)]]
  expect world.resources.found.read() == [a, b]
}

test "a query with only an optional component matches every entity, even one that has nothing" {
  var world = racers()
  d = world.spawn(Components { speed: Column.of([1]) })[0]
  world.remove(d, "speed")
  each(Course.all).play(edit world, [watcher(Query { optional_reads: ["boost"] })])
  expect world.resources.shown.read() == [[(a, none)], [(b, 10)], [(c, 10)], [(d, none)]]
}

fn pass_boost(edit context: Context) {
  context.commands.insert(a, Components { boost: Column.of([10]) })
  context.commands.remove(b, "boost")
}

test "a system sees an optional component come and go at the sync before it" {
  var world = racers()
  systems = [
    System { ..movement(), after: ["pass"] },
    System { name: "pass", run: pass_boost, defers: true },
  ]

  var schedule = each(Course.all).schedule(systems, Resources {})
  expect schedule.sync_count() == 1
  schedule.run_frame(edit world)
  expect values(world, columns => columns.position) == [11, 1, 0]
}

fn fighters() -> World {
  var world = World(Resources {})
  world.spawn(Components { health: Column.of([20]) })
  world.spawn(Components { health: Column.of([20, 20]), shield: Column.of([3, 8]) })
  world
}

fn hurt(edit context: Context) {
  for edit table in context.tables() {
    for row, edit health in table.columns.health.write() {
      absorbed = min(value_at(table.columns.shield, row) else 0, 5)
      if absorbed > 0 { table.columns.shield.write()[row] -= absorbed }
      health -= 5 - absorbed
    }
  }
}

test "damage is taken from any shield first, and gives nobody a shield" {
  var world = fighters()
  hurter = System { name: "hurt", run: hurt, queries: [hurting] }
  var schedule = each(Course.all).schedule([hurter], Resources {})
  schedule.run_frame(edit world)
  expect values(world, columns => columns.health) == [15, 18, 20]
  expect values(world, columns => columns.shield) == [none, 0, 3]

  schedule.run_frame(edit world)
  expect values(world, columns => columns.health) == [10, 13, 18]
  expect values(world, columns => columns.shield) == [none, 0, 0]
}

fn recharge(edit context: Context) {
  for edit table in context.tables() {
    for edit shield in table.columns.shield.write() { shield += 1 }
  }

  watch(edit context)
}

test "a component that's named twice is still required, and is written if either naming says so" {
  var query = each(
    Query { reads: ["shield"], optional_writes: ["shield"] },
    Query { writes: ["shield"], optional_reads: ["shield"] },
    Query { writes: ["shield"], optional_writes: ["shield"] },
    Query { having: ["shield"], optional_writes: ["shield"] },
    Query { having: ["shield"], optional_reads: ["shield"], optional_writes: ["shield", "shield"] },
  )

  query.optional_reads.push("boost")  // The watcher asks for it.
  var world = fighters()
  each(Course.all).play(edit world, [System { ..watcher(query), run: recharge }])
  expect world.resources.shown.read() == [[(b, none), (c, none)]]
  expect values(world, columns => columns.shield) == [none, 4, 9]
}

test "an optional read of a component that a query has to have makes it readable" {
  var world = racers()
  query = Query { having: ["boost"], optional_reads: ["boost"] }
  each(Course.all).play(edit world, [watcher(query)])
  expect world.resources.shown.read() == [[(b, 10)], [(c, 10)]]
}

fn problem_with(query: Query) -> Text {
  _ = Schedule([System { ..movement(), queries: [Query {}, query] }]) catch problem {
    return "{problem}"
  }

  "none"
}

test "an optional component that's unknown, or that the query lacks, is refused" {
  name = each("bost", "boost")
  query = each(Query { optional_reads: [name] }, Query { optional_writes: [name] })
  if name == "bost" {
    expect problem_with(query) == "move uses bost, which isn't a component"
  } else {
    expect problem_with(Query { ..query, lacking: ["boost"] })
      == "move's query 1 names a component as optional, and also lacks it"
    expect problem_with(Query { ..query, lacking: ["boost"], having: ["boost"] })
      == "move's query 1 both needs and excludes a component"
    expect problem_with(Query { ..query, lacking: ["shield"] }) == "none"
  }
}

table Misuse         | message: Str {
  reads_absent       | "read a component or a resource that isn't there"
  writes_absent      | "wrote a value that isn't there"
  writes_read_only   | "wasn't declared as written"
  assigns_absent     | "assigned to a component"
  assigns_unwritable | "assigned to a component"
  replaces_read_only | "may only read"
  swaps_read_only    | "may only read"
  mixes_up_read_only | "may only read"
  removes_read_only  | "may only read"
  removes_written    | "another size"
  resizes_written    | "another size"
}

// The first table has no boost and no shield. The second has a boost, and the third has both.
fn misbehave(edit context: Context, misuse: Misuse) {
  edit tables = context.tables()
  if tables.is_empty() { return }
  match misuse {
    :reads_absent => _ = tables[0].columns.boost.read().size
    :writes_absent => tables[0].columns.shield.write()[0] = 1
    :writes_read_only => tables[1].columns.boost.write()[0] = 1
    :assigns_absent => tables[0].columns.shield = Column.of([1])
    :assigns_unwritable => tables[0].columns.boost = tables[1].columns.boost
    :replaces_read_only => tables[1].columns.boost = Column.of([1])
    :swaps_read_only => tables[1].columns.boost = tables[2].columns.boost
    :mixes_up_read_only => tables[1].columns.boost = tables[0].columns.speed
    :removes_read_only => tables[1].columns.boost = Column()
    :removes_written => tables[2].columns.shield = Column()
    :resizes_written => tables[2].columns.shield = Column.of([1, 2])
  }
}

test "a system panics if it uses a component that isn't there, or changes an optional read" {
  misuse = each(Misuse.all)
  query = Query { ..moving, optional_writes: ["shield"] }
  system = System { name: "move", run: misbehave(_, misuse), queries: [query] }
  expect_panic(misuse.message, () => {
    var world = racers()
    world.insert(c, Components { speed: Column.of([1]), shield: Column.of([3]) })
    each(Course.all).play(edit world, [system])
  })
}

fn replace_shields(edit context: Context) {
  for edit table in context.tables() {
    if table.columns.shield.is_present() { table.columns.shield = table.columns.health }
  }
}

test "a column that's assigned to an optional write reaches the world, where it's there" {
  var world = fighters()
  query = Query { optional_reads: ["health"], optional_writes: ["shield"] }
  each(Course.all)
    .play(edit world, [System { name: "mend", run: replace_shields, queries: [query] }])
  expect values(world, columns => columns.shield) == [none, 20, 20]
}

// Runs a frame with as many workers as it can use, and returns the most that were busy at once.
fn most_at_once(edit schedule: Schedule, edit world: World) -> Size {
  var most: Size = 0
  schedule.run_frame_with(edit world, frame => play_workers(frame, all_threads, (edit running) => {
    most = max(most, running.size)
    running.take()
  }))

  most
}

test "two systems that optionally read the same component run at once" {
  var world = racers()
  for entity in [a, b] { world.insert(entity, Components { health: Column.of([20]) }) }
  healer = watcher(Query { writes: ["health"], optional_reads: ["boost"] })
  var schedule = Schedule([movement(), healer])
  expect schedule.ambiguities() == [] and most_at_once(edit schedule, edit world) == 2
  expect world.resources.shown.read() == [[(a, none)], [(b, 10)]]
  expect values(world, columns => columns.position) == [1, 11, 0]
}

fn drain(edit context: Context) {
  for edit table in context.tables() {
    for edit boost in table.columns.boost.write() { boost -= 1 }
  }
}

test "an optional read takes turns with that component's writer, unless filters keep them apart" {
  var world = racers()
  drainer = System { name: "drain", run: drain, queries: [Query { writes: ["boost"] }] }
  var schedule = Schedule([drainer, movement()])
  expect schedule.ambiguities().map(pair => "{pair}")
    == ["nothing orders drain and move, which conflict on boost"]
  expect most_at_once(edit schedule, edit world) == 1
  expect values(world, columns => columns.position) == [1, 10, 0]

  parked = Query { writes: ["boost"], lacking: ["speed"] }
  schedule = Schedule([System { ..drainer, queries: [parked] }, movement()])
  expect schedule.ambiguities() == [] and most_at_once(edit schedule, edit world) == 2
  expect values(world, columns => columns.position) == [2, 20, 0]
  expect values(world, columns => columns.boost) == [none, 9, 8]
}
