// These see the package as a game does.
import cadence { Column, Entity, Query, Resource }
import ./courses { Course }
import ./lookups { value_of }
import ./panics { expect_panic }

const first_entity = Entity { index: 0, generation: 0 }

data Components {
  position: Column<Int> = Column(),
  speed: Column<Int> = Column(),
  heading: Column<Int> = Column(),
  target: Column<Entity> = Column(),
  frozen: Column<()> = Column(),
}

data Resources {
  total: Resource<Int> = Resource.of(0),
  record: Resource<Int> = Resource.of(9),
  paused: Resource<Bool> = Resource.of(false),
}

type World = cadence.World<Components, Resources>
type System = cadence.System<Components, Resources>
type Context = cadence.Context<Components, Resources>
type Schedule = cadence.Schedule<Components, Resources>

fn movement() -> System {
  System {
    name: "move",
    run: move,
    queries: [Query { reads: ["speed"], writes: ["position"], lacking: ["frozen"] }],
  }
}

fn move(edit context: Context) {
  for edit table in context.tables() {
    speeds = table.columns.speed.read()
    for row, edit position in table.columns.position.write() { position += speeds[row] }
  }
}

fn tally(after: [Text]) -> System {
  System {
    name: "tally",
    run: add_up,
    queries: [Query { reads: ["position"] }],
    writes: ["total"],
    after,
  }
}

fn add_up(edit context: Context) {
  context.resources.total.write() =
    context.tables().sum(table => table.columns.position.read().sum())
}

fn mover(position: Int, speed: Int) -> Components {
  Components { position: Column.of([position]), speed: Column.of([speed]) }
}

fn positions(columns: Components) -> read Column<Int> { columns.position }

test "a system changes the entities that match, and its successor sees that" {
  var world = World(Resources {}), schedule = Schedule([tally(after: ["move"]), movement()])
  runner = world.spawn(mover(0, 5))[0]
  statue = world.spawn(Components { ..mover(100, 5), frozen: Column.of([()]) })[0]
  schedule.run_frame(edit world)
  expect value_of(world, runner, positions) == 5 and value_of(world, statue, positions) == 100
  expect world.resources.total.read() == 105

  world.remove(statue, "frozen")
  schedule.run_frame(edit world)
  expect world.resources.total.read() == 115
}

fn push_targets(edit context: Context) {
  for target in context.tables(0).flat_map(table => copy table.columns.target.read()) {
    location = context.find(target, query: 1) else continue
    context.tables(1)[location.table].columns.position.write()[location.row] += 1
  }
}

test "a system finds an entity only if it's alive and matches the query" {
  var world = World(Resources {})
  statue = world.spawn(Components { position: Column.of([10]), frozen: Column.of([()]) })[0]
  crates = world.spawn(Components { position: Column.of([20, 30, 40]) })
  runner = world.spawn(mover(50, 0))[0]
  world.spawn(Components { target: Column.of([statue, crates[0], crates[1], runner]) })
  world.despawn(crates[0])
  queries: List<Query> = [
    Query { reads: ["target"] },
    Query { writes: ["position"], lacking: ["frozen"] },
  ]
  var schedule = Schedule([System { name: "push", run: push_targets, queries }])
  schedule.run_frame(edit world)
  expect [statue, crates[1], crates[2], runner].filter_map(each => value_of(world, each, positions))
    == [10, 31, 40, 51]
}

fn multiply_sums(edit context: Context) {
  sums =
    [0, 1].map(query => context.tables(query).sum(table => table.columns.position.read().sum()))
  context.resources.total.write() += sums[0] * sums[1]
}

test "two queries of one system can read the same column" {
  var world = World(Resources {})
  world.spawn(mover(3, 0))
  world.spawn(Components { position: Column.of([4]) })
  queries: List<Query> = [
    Query { reads: ["position"] },
    Query { reads: ["position"], writes: ["speed"] },
  ]
  var schedule = Schedule([System { name: "pair", run: multiply_sums, queries, writes: ["total"] }])
  for _ in 0..3 { schedule.run_frame(edit world) }
  expect world.resources.total.read() == 3 * 21
}

test "one schedule can run a world, an earlier copy of it, and an unrelated one" {
  var schedule = Schedule([movement(), tally(after: ["move"])])
  var world = World(Resources {}), other = World(Resources {})
  world.spawn(mover(0, 1))
  var earlier = copy world
  world.spawn(Components { position: Column.of([10]) })
  other.spawn(Components { position: Column.of([200]) })
  other.spawn(mover(0, 3))
  schedule.run_frame(edit world)
  schedule.run_frame(edit earlier)
  schedule.run_frame(edit other)
  expect [world, earlier, other].map(each => each.resources.total.read()) == [11, 1, 203]
}

data NoComponents {}

fn count_frame(edit context: cadence.Context<NoComponents, Resources>) {
  context.resources.total.write() += 1
}

test "a game can have resources and no components" {
  var world = cadence.World<NoComponents, Resources>(Resources {})
  counter = cadence.System<NoComponents, Resources> {
    name: "count",
    run: count_frame,
    writes: ["total"],
  }

  each(Course.all).play(edit world, [counter], frames: 3)
  expect world.resources.total.read() == 3
}

fn launch(edit context: Context, position: Int) { context.commands.spawn(mover(position, 0)) }

fn launcher(name: Str, position: Int) -> System {
  System { name, run: launch(_, position), defers: true }
}

test "a system sees the creations of one that it's ordered after" {
  var world = World(Resources {})
  var schedule = Schedule([tally(after: ["launch"]), launcher("launch", 7)])
  expect schedule.stages() == [["launch"], ["tally"]] and schedule.sync_count() == 1
  schedule.run_frame(edit world)
  expect world.resources.total.read() == 7
}

test "other creations are applied by the end of the frame, and numbered in the systems' order" {
  var world = World(Resources {})
  var schedule = Schedule([launcher("first", 7), launcher("second", 8), tally(after: [])])
  schedule.run_frame(edit world)
  expect world.resources.total.read() == 0 and schedule.sync_count() == 1
  expect value_of(world, first_entity, positions) == 7
  expect value_of(world, Entity { index: 1, generation: 0 }, positions) == 8
}

fn replace_entity(edit context: Context, entity: Entity) {
  context.commands.despawn(entity)
  context.commands.spawn(mover(2, 0))
}

fn meddle(edit context: Context, entity: Entity) {
  context.commands.insert(entity, mover(99, 0))
  context.commands.remove(entity, "position")
  context.commands.despawn(entity)
}

test "changes to a deleted entity don't reach the one that took its index" {
  var world = World(Resources {})
  doomed = world.spawn(mover(1, 0))[0]
  var schedule = Schedule([
    System { name: "replace", run: replace_entity(_, doomed), defers: true },
    System { name: "meddle", run: meddle(_, doomed), defers: true },
  ])

  schedule.run_frame(edit world)
  expect world.find(doomed) is none
  expect value_of(world, Entity { index: doomed.index, generation: 1 }, positions) == 2
}

fn is_playing(world: World) -> Bool { not world.resources.paused.read() }

fn is_under(world: World, limit: Int) -> Bool { world.resources.total.read() < limit }

fn toggle_pause(edit context: Context) {
  context.resources.paused.write() = not context.resources.paused.read()
}

test "a system runs if all of its conditions held as the frame began, and its successor always does" {
  var world = World(Resources { paused: Resource.of(true) }), totals = List<Int>()
  world.spawn(mover(10, 1))
  var schedule = Schedule([
    System { name: "toggle", run: toggle_pause, writes: ["paused"], before: ["move"] },
    System { ..movement(), conditions: [is_playing, is_under(_, 12)] },
    tally(after: ["move"]),
  ])

  for _ in 0..6 {
    schedule.run_frame(edit world)
    totals.push(world.resources.total.read())
  }

  expect totals == [10, 11, 11, 12, 12, 12]
}

fn report(systems: [System]) -> List<Text> { Schedule(systems).ambiguities().map(pair => "{pair}") }

test "a conflict is reported unless a chain of constraints orders it" {
  unordered: List<Text> = ["nothing orders move and tally, which conflict on position"]
  expect report([movement(), tally(after: [])]) == unordered
  expect report([tally(after: ["launch"]), launcher("launch", 0), movement()]) == unordered
  expect report([
    tally(after: ["launch"]),
    System { ..launcher("launch", 0), after: ["move"] },
    movement(),
  ]) == []
  expect report([tally(after: []), System { ..tally(after: []), name: "recount" }])
    == ["nothing orders tally and recount, which conflict on total"]
}

fn copy_speeds(edit context: Context) {
  for edit table in context.tables() { table.columns.position = table.columns.speed }
  context.commands.spawn(Components { position: context.tables()[0].columns.speed })
}

test "a copy of a read-only column can replace a written one, or go in a batch" {
  var world = World(Resources {})
  runner = world.spawn(mover(0, 5))[0]
  var schedule = Schedule([
    System { ..movement(), name: "copy", run: copy_speeds, defers: true, before: ["move"] },
    movement(),
    tally(after: ["move"]),
  ])

  for frame in 1..4 {
    schedule.run_frame(edit world)
    expect value_of(world, runner, positions) == 10
      and world.resources.total.read() == 10 + 5 * frame
  }
}

fn take_the_lead(edit context: Context) {
  for edit table in context.tables() {
    table.columns.position = Column.of(table.columns.speed.read())
    table.columns.position.write()[0] += 1
  }

  context.resources.total = Resource.of(context.resources.record.read())
  context.resources.total.write() += 1
}

test "a column or a resource that's made from a read-only one's values can be written" {
  var world = World(Resources {})
  runner = world.spawn(mover(0, 5))[0]
  var schedule =
    Schedule([System { ..movement(), run: take_the_lead, reads: ["record"], writes: ["total"] }])
  for _ in 0..2 {
    schedule.run_frame(edit world)
    expect value_of(world, runner, positions) == 6 and world.resources.total.read() == 10
  }
}

table Misuse          | message: Str {
  reads_undeclared    | "isn't there, or wasn't declared"
  writes_read_only    | "wasn't declared as written"
  writes_resource     | "wasn't declared as written"
  writes_copy         | "is a copy of a read-only one"
  replaces_read_only  | "may only read"
  swaps_read_only     | "may only read"
  mixes_up_read_only  | "may only read"
  replaces_resource   | "may only read"
  mixes_up_resources  | "may only read"
  assigns_column      | "assigned to a component or a resource that it didn't declare"
  assigns_resource    | "assigned to a component or a resource that it didn't declare"
  resizes_column      | "another size"
  swaps_tables        | "moved one of its tables"
  queries_undeclared  | "a query that it didn't declare"
  finds_undeclared    | "a query that it didn't declare"
  defers_undeclared   | "defers: true"
  attaches_undeclared | "defers: true"
  detaches_undeclared | "defers: true"
  numbers_undeclared  | "defers: true"
  spawns_nothing      | "at least one component"
  spawns_ragged_batch | "the same size"
  inserts_two_rows    | "exactly one row"
  removes_unknown     | "no component has that name"
}

fn misbehave(edit context: Context, misuse: Misuse) {
  if context.tables().is_empty() { return }
  match misuse {
    :reads_undeclared => _ = context.resources.paused.read()
    :writes_read_only => context.tables()[0].columns.speed.write()[0] = 1
    :writes_resource => context.resources.total.write() = 1
    :writes_copy => {
      edit columns = context.tables()[0].columns
      columns.position = columns.speed
      columns.position.write()[0] = 1
    }
    :replaces_read_only => context.tables()[0].columns.speed = Column.of([1])
    :swaps_read_only => context.tables()[0].columns.speed = context.tables()[1].columns.speed
    :mixes_up_read_only => context.tables()[0].columns.speed = context.tables()[0].columns.heading
    :replaces_resource => context.resources.total = Resource.of(1)
    :mixes_up_resources => context.resources.total = context.resources.record
    :assigns_column => context.tables()[1].columns.target = Column.of([first_entity])
    :assigns_resource => context.resources.paused = Resource.of(true)
    :resizes_column => context.tables()[0].columns.position = Column.of([])
    :swaps_tables => context.tables().swap(0, 1)
    :queries_undeclared => _ = context.tables(1).size
    :finds_undeclared => _ = context.find(Entity { index: 99, generation: 0 }, query: 1)
    :defers_undeclared => context.commands.spawn(mover(0, 0))
    :attaches_undeclared => context.commands.attach(first_entity, first_entity)
    :detaches_undeclared => context.commands.detach(first_entity)
    :numbers_undeclared => _ = context.commands.spawn_numbered(mover(0, 0))
    :spawns_nothing => context.commands.spawn(Components {})
    :spawns_ragged_batch =>
      context.commands.spawn(Components { ..mover(0, 0), speed: Column.of([]) })
    :inserts_two_rows =>
      context.commands.insert(first_entity, Components { speed: Column.of([1, 2]) })
    :removes_unknown => context.commands.remove(first_entity, "total")
  }
}

fn idle(edit _context: Context) {}

// The system before it has more queries, and a resource that it doesn't.
test "a system that goes beyond what it declared panics" {
  misuse = each(Misuse.all)
  course = each(Course.all)
  expect_panic(misuse.message, () => {
    var world = World(Resources {})
    steered = Components { ..mover(0, 0), heading: Column.of([0]) }
    world.spawn(steered)
    world.spawn(Components { ..steered, target: Column.of([first_entity]) })
    course.play(edit world, [
      System {
        name: "idle",
        run: idle,
        queries: [Query { having: ["speed"] }, Query { lacking: ["speed"] }],
        writes: ["paused"],
        before: ["move"],
      },
      System {
        name: "move",
        queries: [Query { reads: ["speed", "heading"], writes: ["position"] }],
        run: misbehave(_, misuse),
        reads: ["total", "record"],
      },
    ])
  })
}
