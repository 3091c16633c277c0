// Systems that are told the numbers of the entities that they create, as a game sees them.
import cadence { Column, Entity, Query, Resource }
import ./courses { Course }
import ./lookups { value_of }
import ./panics { expect_panic }

data Components { mass: Column<Int> = Column(), partner: Column<Entity> = Column() }

data Resources {
  frame: Resource<Int> = Resource.of(0),
  told: Resource<List<Entity>> = Resource.of([]),
  others: Resource<List<Entity>> = Resource.of([]),
}

type World = cadence.World<Components, Resources>
type System = cadence.System<Components, Resources>
type Context = cadence.Context<Components, Resources>
type Schedule = cadence.Schedule<Components, Resources>

fn asker(name: Str, take run: fn(edit Context), writes: [Text] = []) -> System {
  System { name, run, writes, defers: true, asks_for_numbers: true }
}

// The masses count up from `first`.
fn masses(count: Size, first: Int = 0) -> Components {
  Components { mass: Column.of(List.filled_by(count, row => first + row)) }
}

fn build_ship(edit context: Context) {
  ship = context.commands.spawn_numbered(masses(1))[0]
  turrets = context.commands.spawn_numbered(Components { partner: Column.of([ship, ship]) })
  for turret in turrets { context.commands.attach(turret, ship) }
  context.commands.insert(ship, Components { partner: Column.of([turrets[0]]) })
  context.resources.told.write() = [ship] + turrets
  expect context.find(ship) is none and context.links.parts_of(ship) == []
}

fn inspect_ship(edit context: Context) {
  ship = context.resources.told.read()[0]
  turrets = context.links.parts_of(ship)
  location = context.find(ship) else panic("the ship has been built")
  expect context.tables()[location.table].columns.partner.read()[location.row] == turrets[0]
  expect turrets.all(turret => context.links.owner_of(turret) == ship)
  context.resources.others.write() = turrets
}

test "one run builds a ship with turrets, which a later system sees after one sync" {
  var world = World(Resources {})
  systems = [
    System { ..asker("build", build_ship, ["told"]), queries: [Query {}] },
    System {
      name: "inspect",
      run: inspect_ship,
      queries: [Query { reads: ["partner"] }],
      reads: ["told"],
      writes: ["others"],
      after: ["build"],
    },
  ]

  var schedule = each(Course.all).schedule(systems, Resources {})
  expect schedule.sync_count() == 1
  for _ in 0..2 {
    schedule.run_frame(edit world)
    expect world.resources.others.read() == world.resources.told.read()[1..]
  }
}

fn create(edit context: Context, count: Size) {
  context.resources.told.write().append(context.commands.spawn_numbered(masses(count)))
}

fn create_others(edit context: Context, count: Size) {
  context.resources.others.write() = context.commands.spawn_numbered(masses(count, first: 100))
}

fn create_untold(edit context: Context, count: Size) {
  context.commands.spawn(masses(count, first: -count))
}

fn mass(columns: Components) -> read Column<Int> { columns.mass }

fn population(world: World) -> Int { world.tables.sum(table => Int(table.size())) }

fn three_creators() -> Schedule {
  Schedule([
    asker("few", create(_, 3), ["told"]),
    asker("many", create_others(_, 5000), ["others"]),
    System { name: "untold", run: create_untold(_, 4), defers: true },
  ])
}

test "systems that ask run at once, and are told the same whichever finishes first" {
  var world = World(Resources {}), schedule = three_creators()
  for entity in world.spawn(masses(each(0, 9))) { world.despawn(entity) }
  var replayed = copy world, new_schedule = three_creators()
  new_schedule.run_frame(edit replayed)

  picks = [each(0..3), each(0..2), 0]
  schedule.run_frame_with(edit world, frame => {
    var running = List.filled_by(3, _ => frame.start_next() else panic("all three can start"))
    for pick in picks { frame.finish(running.remove(pick).run()) }
    expect frame.start_next() is none
    frame
  })

  expect schedule.ambiguities() == [] and population(world) == 5007
  Resources { told, others, .. } = world.resources
  expect told.read().filter_map(entity => value_of(world, entity, mass)) == [0, 1, 2]
  expect others.read().filter_map(entity => value_of(world, entity, mass))
    == masses(5000, 100).mass.read()
  expect told.read() == replayed.resources.told.read()
  expect others.read() == replayed.resources.others.read()
}

fn is_never_due(_world: World) -> Bool { false }

test "free numbers are dealt in rotation, even to a skipped system, and the rest stay in line" {
  var world = World(Resources {})
  for entity in world.spawn(masses(4)) { world.despawn(entity) }
  var schedule = Schedule([
    System { name: "untold", run: create_untold(_, 6), defers: true },
    asker("first", create(_, 1), ["told"]),
    System { ..asker("skipped", create(_, 1)), conditions: [is_never_due] },
    asker("third", create_others(_, 3), ["others"]),
    System { ..asker("later", create(_, 2), ["told"]), after: ["first"] },
  ])

  // The line starts as 3, 2, 1, 0, 4, 5, 6, 7, 8.
  schedule.run_frame(edit world)
  expect world.resources.told.read().map(entity => entity.index) == [3, 10, 11]
  expect world.resources.others.read().map(entity => entity.index) == [1, 5, 8]
  expect world.tables[0].entities()[..6].map(entity => entity.index) == [2, 0, 4, 6, 7, 9]
}

fn sink(edit context: Context, ship: Entity) { context.commands.despawn(ship) }

fn arm(edit context: Context, ship: Entity) {
  create(edit context, 1)
  context.commands.attach(context.resources.told.read()[0], ship)
}

test "a turret isn't left behind when another system sinks its ship" {
  var world = World(Resources {})
  ship = world.spawn(masses(1))[0]
  var systems: List<System> = [
    System { name: "sink", run: sink(_, ship), defers: true },
    asker("arm", arm(_, ship), ["told"]),
  ]

  if each(false, true) { systems.reverse() }
  var schedule = Schedule(systems)
  schedule.run_frame(edit world)
  expect population(world) == 0
  world.spawn(masses(5))
  expect world.find(world.resources.told.read()[0]) is none
}

fn cancel(edit context: Context) {
  entity = context.resources.told.read()[0]
  expect context.find(entity) is none
  context.commands.despawn(entity)
}

test "a later system of the same stage can delete an entity that it can't find yet" {
  var world = World(Resources {})
  var schedule = Schedule([
    asker("create", create(_, 1), ["told"]),
    System { name: "cancel", run: cancel, queries: [Query {}], reads: ["told"], defers: true },
  ])

  schedule.run_frame(edit world)
  expect schedule.stages() == [["create", "cancel"]] and population(world) == 0
  expect schedule.ambiguities().map(pair => "{pair}")
    == ["nothing orders create and cancel, which conflict on told"]
}

fn replace_ship(edit context: Context, turn: Int) {
  if context.resources.frame.read() % 10 != turn { return }
  made = context.commands.spawn_numbered(masses(10))
  for turret in made[1..] { context.commands.attach(turret, made[0]) }
  if context.resources.told.read().first() is some(last_ship) { sink(edit context, last_ship) }
  context.resources.told.write() = made
}

test "the highest index stops growing when ten systems take turns to replace a ship" {
  var world = World(Resources {}), highest = List<u32>()
  var schedule = Schedule(List.filled_by(10, turn => System {
    ..asker("{turn}", replace_ship(_, turn), ["told"]),
    reads: ["frame"],
  }))

  for frame in 0..10_000 {
    world.resources.frame.write() = frame
    schedule.run_frame(edit world)
    expect population(world) == 10
    highest.push(try world.resources.told.read().map(entity => entity.index).max())
  }

  expect highest.max() == highest[..1000].max()
}

test "a system that asks for numbers has to declare both that and that it defers" {
  defers = each(false, true)
  missing = if defers { "asks_for_numbers: true" } else { "defers: true" }
  expect_panic(missing, () => {
    var world = World(Resources {})
    var schedule = Schedule([
      System { ..asker("create", create(_, 1), ["told"]), defers, asks_for_numbers: not defers },
    ])

    schedule.run_frame(edit world)
  })
}
