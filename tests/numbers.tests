// Systems that are told the numbers of the entities that they create, as a game sees them.
import cadence { Column, Entity, Query, Resource }

data Components { mass: Column<Int> = Column(), partner: Column<Entity> = Column() }

data Resources {
  told: Resource<List<Entity>> = Resource.of([]),
  others: Resource<List<Entity>> = Resource.of([]),
}

type World = cadence.World<Components, Resources>
type System = cadence.System<Components, Resources>
type Context = cadence.Context<Components, Resources>
type Schedule = cadence.Schedule<Components, Resources>

fn asker(name: Str, take run: fn(edit Context), writes: [Text] = []) -> System {
  System { name, run, writes, defers: true, asks_for_numbers: true }
}

// The masses count up from `first`.
fn masses(count: Size, first: Int = 0) -> Components {
  Components { mass: Column.of(List.filled_by(count, row => first + row)) }
}

fn build_ship(edit context: Context) {
  ship = context.commands.spawn_numbered(masses(1))[0]
  turrets = context.commands.spawn_numbered(Components { partner: Column.of([ship, ship]) })
  for turret in turrets { context.commands.attach(turret, ship) }
  context.commands.insert(ship, Components { partner: Column.of([turrets[0]]) })
  context.resources.told.write() = [ship] + turrets
  expect context.find(ship) is none and context.links.parts_of(ship) == []
}

fn inspect_ship(edit context: Context) {
  ship = context.resources.told.read()[0]
  turrets = context.links.parts_of(ship)
  location = context.find(ship) else panic("the ship has been built")
  expect context.tables()[location.table].columns.partner.read()[location.row] == turrets[0]
  expect turrets.all(turret => context.links.owner_of(turret) == ship)
  context.resources.others.write() = turrets
}

test "one run builds a ship with turrets, which a later system sees after one sync" {
  var world = World(Resources {})
  var schedule = Schedule([
    System { ..asker("build", build_ship, ["told"]), queries: [Query {}] },
    System {
      name: "inspect",
      run: inspect_ship,
      queries: [Query { reads: ["partner"] }],
      reads: ["told"],
      writes: ["others"],
      after: ["build"],
    },
  ])

  expect schedule.sync_count() == 1

  // The first frame is spread, and the next runs in turn.
  for _ in 0..2 {
    schedule.run_frame(edit world)
    expect world.resources.others.read() == world.resources.told.read()[1..]
  }
}
