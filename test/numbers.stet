// Runs two systems that ask for numbers, and one that doesn't, on real threads.

import cadence { Column, Entity, Resource }

data Components { mass: Column<Int> }

data Resources {
  few: Resource<List<Entity>> = Resource.of([]),
  many: Resource<List<Entity>> = Resource.of([]),
}

type World = cadence.World<Components, Resources>
type System = cadence.System<Components, Resources>
type Context = cadence.Context<Components, Resources>

fn masses(first: Int, count: Size) -> Components {
  Components { mass: Column.of(List.filled_by(count, row => first + row)) }
}

fn create_few(edit context: Context) {
  context.resources.few.write() = context.commands.spawn_numbered(masses(0, 3))
}

fn create_many(edit context: Context) {
  context.resources.many.write() = context.commands.spawn_numbered(masses(3, 5000))
}

fn create_untold(edit context: Context) { context.commands.spawn(masses(-4, 4)) }

// Returns all the numbers that were told. Each frame but the first has freed indexes to deal.
fn play(max_threads: Int) -> List<Entity> {
  var world = World(Resources {}), history = List<Entity>()
  var schedule = cadence.Schedule<Components, Resources>([
    System { name: "few", run: create_few, writes: ["few"], defers: true, asks_for_numbers: true },
    System {
      name: "many",
      run: create_many,
      writes: ["many"],
      defers: true,
      asks_for_numbers: true,
    },
    System { name: "untold", run: create_untold, defers: true },
  ])

  schedule.always_spread()
  for _ in 0..100 {
    schedule.run_frame(edit world, max_threads)
    for mass, entity in world.resources.few.read() + world.resources.many.read() {
      location = world.find(entity) else panic("a told number finds nothing")
      if world.tables[location.table].columns.mass.read()[location.row] != mass {
        panic("a told number finds another entity")
      }

      world.despawn(entity)
      history.push(entity)
    }
  }

  history
}

fn main() -> u8 {
  alone = play(max_threads: 1)
  if play(max_threads: 2) == alone and play(max_threads: 4) == alone { return 0 }
  Log.line("the numbers depend on the threads")
  1
}
