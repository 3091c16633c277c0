// Answers at the edges of the rules, which a change to the package's insides could easily alter.
import cadence { Column, Entity, Query, Resource }
import ./courses { Course }
import ./lookups { value_of }
import ./panics { expect_panic }

const tile_count = 32_768

data Components {
  health: Column<Int> = Column(),
  armor: Column<Int> = Column(),
  tiles: Column<[Int; tile_count]> = Column(),
}

data Resources {
  scores: Column<Int> = Column.of([1, 2]),
  shown: Resource<List<List<Entity>>> = Resource.of([]),
  answers: Resource<List<Bool>> = Resource.of([]),
  seen: Resource<List<Int>> = Resource.of([]),
}

type World = cadence.World<Components, Resources>
type System = cadence.System<Components, Resources>
type Context = cadence.Context<Components, Resources>

fn entity(index: u32) -> Entity { Entity { index, generation: 0 } }

fn rows_of(world: World) -> List<List<Entity>> { world.tables.map(table => copy table.entities()) }

fn with_health(health: Int) -> Components { Components { health: Column.of([health]) } }

fn watch(edit context: Context) {
  context.resources.shown.write() = context.tables().map(table => copy table.entities())
}

fn watcher(name: Str) -> System {
  System { name, run: watch, queries: [Query { reads: ["health"] }], writes: ["shown"] }
}

fn arm(edit context: Context, target: Entity, armor: Int) {
  context.commands.insert(target, Components { armor: Column.of([armor]) })
}

test "unordered insertions of one component aren't ambiguous, and the later one wins" {
  armors = each([1, 2], [2, 1])
  systems =
    armors.map(armor => System { name: "{armor}", run: arm(_, entity(0), armor), defers: true })
  var world = World(Resources {}), schedule = each(Course.all).schedule(systems, Resources {})
  world.spawn(with_health(20))
  expect schedule.stages().size == 1 and schedule.sync_count() == 1 and schedule.ambiguities() == []
  schedule.run_frame(edit world)
  expect value_of(world, entity(0), columns => columns.health) == 20
  expect value_of(world, entity(0), columns => columns.armor) == armors[1]
}

fn ask_through_copy(edit context: Context) {
  var discarded = copy context.commands
  expect discarded.spawn_numbered(with_health(1)) == [entity(0)]
  context.commands.spawn(with_health(2))
}

test "a number that was told by a discarded copy of the commands stays free" {
  var world = World(Resources {})
  asker = System { name: "ask", run: ask_through_copy, defers: true, asks_for_numbers: true }
  each(Course.all).play(edit world, [asker])
  expect rows_of(world) == [[entity(0)]]
  expect value_of(world, entity(0), columns => columns.health) == 2
}

fn create(edit context: Context, health: Int) { context.commands.spawn(with_health(health)) }

fn is_never_due(_world: World) -> Bool { false }

test "a skipped system's successor stays in its stage, and sees what another system created" {
  systems = [
    System { name: "skipped", run: create(_, 1), defers: true, conditions: [is_never_due] },
    System { ..watcher("next"), after: ["skipped"] },
    System { name: "other", run: create(_, 7), defers: true },
  ]

  var world = World(Resources {}), schedule = each(Course.all).schedule(systems, Resources {})
  expect schedule.stages() == [["skipped", "other"], ["next"]] and schedule.sync_count() == 1
  schedule.run_frame(edit world)
  expect world.resources.shown.read() == [[entity(0)]]
  expect value_of(world, entity(0), columns => columns.health) == 7
}

fn ask_copy(edit context: Context, asks_about_armor: Bool) {
  for columns in context.tables().map(table => copy table.columns) {
    context.resources.answers.write() = [columns.health.is_present(), columns.tiles.is_present()]
    if asks_about_armor {
      context.resources.answers.write().push(columns.armor.is_present())
    }
  }
}

fn answers_of_copy(course: Course, asks_about_armor: Bool) -> List<Bool> {
  var world = World(Resources {})
  world.spawn(Components { ..with_health(20), armor: Column.of([5]) })
  query = Query { reads: ["health"], optional_reads: ["tiles"] }
  asker = System {
    name: "ask",
    run: ask_copy(_, asks_about_armor),
    queries: [query],
    writes: ["answers"],
  }

  course.play(edit world, [asker])
  world.resources.answers.read()
}

test "a copy of a system's columns answers for what was declared, and panics for the rest" {
  course = each(Course.all)
  expect answers_of_copy(course, asks_about_armor: false) == [true, false]
  expect_panic("wasn't declared", () => { _ = answers_of_copy(course, asks_about_armor: true) })
}

fn delete_and_arm(edit context: Context) {
  context.commands.despawn(entity(0))
  arm(edit context, entity(1), 5)
}

test "large values stay whole, and with their entities, as rows move" {
  var world = World(Resources {})
  world.spawn(Components { tiles: Column.of(List.filled_by(4, row => [row + 1; tile_count])) })
  each(Course.all).play(edit world, [System { name: "change", run: delete_and_arm, defers: true }])
  expect rows_of(world) == [[entity(3), entity(2)], [entity(1)]]
  expect world.tables[1].columns.armor.read() == [5]
  ends = world.tables.map(
    table => table.columns.tiles.read().map(tiles => (tiles[0], tiles[tile_count - 1]))
  )
  expect ends == [[(4, 4), (3, 3)], [(2, 2)]]
}

test "a batch with no rows gives its table a place in the order" {
  var world = World(Resources {})
  var schedule = each(Course.all).schedule([watcher("watch")], Resources {})
  expect world.spawn(Components { health: Column.of([]), armor: Column.of([]) }) == []
  world.spawn(with_health(1))
  schedule.run_frame(edit world)
  expect world.resources.shown.read() == [[entity(0)]]

  world.spawn(Components { ..with_health(1), armor: Column.of([1]) })
  schedule.run_frame(edit world)
  expect world.resources.shown.read() == [[entity(1)], [entity(0)]]
}

fn score(edit context: Context) { context.resources.scores.write()[1] += 10 }

fn ask_about_scores(edit context: Context) {
  context.resources.answers.write().push(context.resources.scores.is_present())
}

fn read_scores(edit context: Context) {
  ask_about_scores(edit context)
  context.resources.seen.write() = context.resources.scores.read()
}

test "a column that's a resource is there for the systems that declare it, and not for others" {
  var world = World(Resources {})
  each(Course.all).play(edit world, [
    System { name: "write", run: score, writes: ["scores"] },
    System {
      name: "read",
      run: read_scores,
      reads: ["scores"],
      writes: ["answers", "seen"],
      after: ["write"],
    },
    System { name: "ask", run: ask_about_scores, writes: ["answers"], after: ["read"] },
  ])

  expect world.resources.answers.read() == [true, false] and world.resources.seen.read() == [1, 12]
}
