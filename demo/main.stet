// A small siege. Raiders march on a gate, and towers shoot those in range.

import cadence { Column, Frame, Job, Query, Resource }
import parallel

const max_threads = 4
const gate = 20
const tower_range = 3
const wave_interval = 4

data Components {
  position: Column<Int> = Column(),
  speed: Column<Int> = Column(),
  health: Column<Int> = Column(),
  damage: Column<Int> = Column(),  // Only towers have this.
}

data Resources {
  tick: Resource<Int> = Resource.of(0),
  slain: Resource<Int> = Resource.of(0),
  escaped: Resource<Int> = Resource.of(0),
}

type World = cadence.World<Components, Resources>
type System = cadence.System<Components, Resources>
type Context = cadence.Context<Components, Resources>
type Schedule = cadence.Schedule<Components, Resources>

fn is_wave_due(world: World) -> Bool { world.resources.tick.read() % wave_interval == 0 }

fn send_wave(edit context: Context) {
  context.commands.spawn(Components {
    position: Column.of([0, 0, 0]),
    speed: Column.of([2, 3, 6]),
    health: Column.of([12, 9, 9]),
  })
}

fn march(edit context: Context) {
  for edit table in context.tables() {
    speeds = table.columns.speed.read()
    for row, edit position in table.columns.position.write() { position += speeds[row] }
  }
}

// The positions of shoot's two queries.
const towers = 0
const raiders = 1

fn shoot(edit context: Context) {
  var shots = List<(Int, Int)>()
  for table in context.tables(towers) {
    for row, origin in table.columns.position.read() {
      shots.push((origin, table.columns.damage.read()[row]))
    }
  }

  for edit table in context.tables(raiders) {
    positions = table.columns.position.read()
    for row, edit health in table.columns.health.write() {
      for (origin, damage) in shots {
        if (positions[row] - origin).abs() <= tower_range { health -= damage }
      }
    }
  }
}

fn fortify(edit context: Context) {
  for edit table in context.tables() {
    for edit health in table.columns.health.write() { health += 1 }
  }
}

fn clear_field(edit context: Context) {
  for table in context.tables() {
    for row, raider in table.entities() {
      if table.columns.health.read()[row] <= 0 {
        context.resources.slain.write() += 1
        context.commands.despawn(raider)
      } else if table.columns.position.read()[row] >= gate {
        context.resources.escaped.write() += 1
        context.commands.despawn(raider)
      }
    }
  }
}

fn siege_systems() -> List<System> {
  [
    System { name: "send_wave", run: send_wave, defers: true, conditions: [is_wave_due] },
    // This has to see the new raiders, so a sync is put before it.
    System {
      name: "march",
      run: march,
      queries: [Query { reads: ["speed"], writes: ["position"] }],
      after: ["send_wave"],
    },
    // This leaves out `after: ["march"]`, to show the warning.
    System {
      name: "shoot",
      run: shoot,
      queries: [
        Query { reads: ["position", "damage"] },
        Query { reads: ["position"], writes: ["health"], lacking: ["damage"] },
      ],
      after: ["send_wave"],
    },
    // This writes health too, but only the towers', so it doesn't conflict with any other system.
    System {
      name: "fortify",
      run: fortify,
      queries: [Query { writes: ["health"], having: ["damage"] }],
    },
    System {
      name: "clear_field",
      run: clear_field,
      queries: [Query { reads: ["position", "health"], lacking: ["damage"] }],
      writes: ["slain", "escaped"],
      defers: true,
      after: ["march", "shoot"],
    },
  ]
}

fn main() {
  var schedule = Schedule(siege_systems()), world = World(Resources {})
  for number, stage in schedule.stages() { Console.print("stage {number}: {stage.join(", ")}") }
  for ambiguity in schedule.ambiguities() { Console.print("warning: {ambiguity}") }

  world.spawn(Components {
    position: Column.of([8, 15]),
    health: Column.of([50, 50]),
    damage: Column.of([2, 3]),
  })

  for tick in 0..60 {
    world.resources.tick.write() = tick
    schedule.run_frame_with(
      edit world,
      frame => parallel.work_through(frame, max_threads, Frame.start_next, Job.run, Frame.finish),
    )
  }

  Console.print("{world.resources.slain.read()} slain, {world.resources.escaped.read()} escaped")
}
