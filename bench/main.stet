// Times frames of 500 made-up systems, on one thread and on several.

import cadence { Column, Query }
import random { Rng }

const system_count = 500
const thread_counts = [1, 2, 4]

type Stat = x | y | z | health | armor | fuel | heat | charge
type Tag = ally | flying | armed | boss

data Components {
  x: Column<F32> = Column(),
  y: Column<F32> = Column(),
  z: Column<F32> = Column(),
  health: Column<F32> = Column(),
  armor: Column<F32> = Column(),
  fuel: Column<F32> = Column(),
  heat: Column<F32> = Column(),
  charge: Column<F32> = Column(),
  ally: Column<()> = Column(),
  flying: Column<()> = Column(),
  armed: Column<()> = Column(),
  boss: Column<()> = Column(),
}

data Resources {}

type World = cadence.World<Components, Resources>
type System = cadence.System<Components, Resources>
type Context = cadence.Context<Components, Resources>
type Schedule = cadence.Schedule<Components, Resources>

fn Components.stat(self, stat: Stat) -> edit Column<F32> {
  match stat {
    :x => @x
    :y => @y
    :z => @z
    :health => @health
    :armor => @armor
    :fuel => @fuel
    :heat => @heat
    :charge => @charge
  }
}

// It has a table for each of the 16 sets of tags.
fn new_world(entity_count: Size) -> World {
  rows = entity_count / 16
  var world = World(Resources {})
  for bits in 0..16 {
    tags = Tag.all.map(tag => if (bits >> Int(tag)) % 2 == 1 {
      Column.of(List.filled(rows, ()))
    } else {
      Column<()>()
    })

    var batch = Components { ally: tags[0], flying: tags[1], armed: tags[2], boss: tags[3] }
    for stat in Stat.all {
      batch.stat(stat) = Column.of(List.filled_by(rows, row => F32(row)))
    }

    world.spawn(batch)
  }

  world
}

// It reads one stat and writes another, in four tables.
fn random_system(edit rng: Rng, id: Size, passes: Size) -> System {
  var stats = copy Stat.all, tags = copy Tag.all
  rng.shuffle(edit stats)
  rng.shuffle(edit tags)
  System {
    name: "{id}",
    run: blend(_, stats[0], stats[1], passes),
    queries: [
      Query {
        reads: [stats[0].name],
        writes: [stats[1].name],
        having: [tags[0].name],
        lacking: [tags[1].name],
      },
    ],
    defers: rng.below(10) == 0,
    after: if id > 0 and rng.below(2) == 0 { ["{rng.below(id)}"] } else { [] },
  }
}

fn blend(edit context: Context, source: Stat, target: Stat, passes: Size) {
  for _ in 0..passes {
    for edit table in context.tables() {
      mean = table.columns.stat(source).read().sum() / F32(table.size())
      for edit value in table.columns.stat(target).write() { value = (value + mean).sqrt() }
    }
  }
}

// Replaces a thousand entities, one command at a time.
fn churn(edit context: Context) {
  for entity in context.tables()[0].entities()[..1000] {
    context.commands.despawn(entity)
    context.commands.spawn(Components { x: Column.of([0.0]), y: Column.of([0.0]) })
  }
}

// Prints the median time of a frame.
fn time_frames(label: Str, take systems: List<System>, take world: World) {
  var schedule = Schedule(systems), line = label.pad_end(40)
  for max_threads in thread_counts {
    times = List.filled_by(101, _ => {
      start = Clock.monotonic()
      schedule.run_frame(edit world, max_threads)
      Clock.monotonic() - start
    })

    line.add("{times.sorted()[50].micros()} us".pad_start(12))
  }

  Console.print(line)
}

fn random_systems(passes: Size) -> List<System> {
  var rng = random.new(1)
  List.filled_by(system_count, id => random_system(edit rng, id, passes))
}

fn main() {
  start = Clock.monotonic()
  syncs = Schedule(random_systems(passes: 0)).sync_count()
  Console.print(
    "planned {system_count} systems, with {syncs} syncs, in {Clock.monotonic() - start}"
  )

  Console.print(
    "threads".pad_end(40) + thread_counts.map(count => "{count}".pad_start(12)).join("")
  )
  time_frames("no work, no entities", random_systems(passes: 0), new_world(0))
  time_frames("no work, 1,000,000 entities", random_systems(passes: 0), new_world(1_000_000))
  for entity_count in [10_000, 100_000, 1_000_000] {
    time_frames(
      "{entity_count.with_commas()} entities",
      random_systems(passes: 1),
      new_world(entity_count),
    )
  }

  var crowd = World(Resources {})
  zeros = Column.of(List<F32>.filled(100_000, 0.0))
  crowd.spawn(Components { x: zeros, y: zeros })
  churner = System { name: "churn", run: churn, queries: [Query {}], defers: true }
  time_frames("1,000 deletions and 1,000 creations", [churner], crowd)
}
