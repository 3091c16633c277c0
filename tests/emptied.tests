// A table that has been emptied keeps its place, and is shown again as soon as it has an entity.
import cadence { Entity, Query }
import random
import ./combinations { Context, Resources, Schedule, System, World, batch_of }
import ./courses { Course }

fn create(edit context: Context, combination: Size) {
  context.commands.spawn(batch_of(combination))
}

fn watch(edit context: Context) {
  context.resources.shown.write() = context.tables().map(table => copy table.entities())
}

fn watcher(query: Query) -> System {
  System { name: "watch", run: watch, queries: [query], writes: ["shown"] }
}

fn is_last_frame(world: World) -> Bool { world.resources.frame.read() == 100 }

test "an entity that's created in an emptied table is shown in that frame, at the table's place" {
  var world = World(Resources {})
  made = List.filled_by(4096, combination => world.spawn(batch_of(combination))[0])
  for entity in made[1..4095] { world.despawn(entity) }
  systems = [
    System { name: "create", run: create(_, 2000), defers: true, conditions: [is_last_frame] },
    System { ..watcher(Query { reads: ["health"] }), after: ["create"] },
  ]

  var schedule = each(Course.all).schedule(systems, Resources {})
  for frame in 0..=100 {
    world.resources.frame.write() = frame
    schedule.run_frame(edit world)
  }

  created = Entity { index: 4094, generation: 1 }
  expect world.resources.shown.read() == [[made[0]], [created], [made[4095]]]
  expect world.find(created)?.table == 2000
}

test "as many tables empty and refill, a system is shown just those with entities, in order" (
  seed: u64,
) {
  var rng = random.new(seed), world = World(Resources {}), saved = World(Resources {})
  var schedule = Schedule([watcher(Query { having: ["e0"], lacking: ["e7"] })])
  for _ in 0..8 {
    if rng.below(4) == 0 { swap(edit world, edit saved) }
    if rng.below(4) == 0 { saved = copy world }
    for _ in 0..rng.below(100) { world.spawn(batch_of(rng.below(256), rows: rng.below(3))) }
    survival_odds = 1 + rng.below(10)
    for entity in world.tables.flat_map(table => copy table.entities()) {
      if rng.below(survival_odds) > 0 { world.despawn(entity) }
    }

    schedule.run_frame(edit world)
    expect world.resources.shown.read()
      == world.tables
        .filter(table => table.columns.e0.is_present() and not table.columns.e7.is_present())
        .map(table => copy table.entities())
        .filter(entities => not entities.is_empty())
  }
}
