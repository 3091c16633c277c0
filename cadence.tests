import random { Rng }
import ./tests/plain { PlainWorld }
import ./tests/plain_plan { PlainPlan, matches }
import ./tests/random_game { random_recipes, schedule_of, snapshot }
import ./tests/wide_records { Components, Resources, component_names }
import ./tests/workers { play_workers }

// Keeps several systems running, and finishes them in a random order. Whenever a worker is idle,
// all that may run has to be running.
fn run_interleaved(
  edit schedule: random_game.Schedule,
  edit world: random_game.World,
  plain: PlainPlan,
  edit rng: Rng,
) {
  recipes = plain.recipes
  due = recipes.map(recipe => recipe.is_due(world.resources.r0.read()))
  var unfinished = Set.of(plain.stages.flatten().filter(id => due[id]))
  workers = 2 + rng.below(8)
  schedule.run_frame_with(edit world, frame => play_workers(frame, workers, (edit jobs) => {
    running = jobs.map(job => {
      [system] = job.systems() else panic("with workers to spare, each job is one system")
      system
    })

    for at, system in running {
      expect not running[..at].any(other => plain.conflicts[system][other])
      expect not plain.ancestors[system].has_any(unfinished)
    }

    if running.size < workers {
      expect running.sorted() == plain.free_systems(due, unfinished)
    }

    next = rng.below(running.size)
    expect unfinished.swap_remove(running[next])
    [jobs.swap_remove(next)]
  }))

  expect unfinished.is_empty()
}

test "however systems are interleaved, none clash, and the world is the plain version's" (
  seed: u64,
) {
  var rng = random.new(seed)
  play_interleaved(edit rng, system_count: rng.below(25), frames: 6)
}

test "interleaved games with more systems than fit in a word or two are the plain version's" {
  set_time_limit(120s)
  system_count = each(60, 70, 140)
  var rng = random.new(u64(system_count))
  play_interleaved(edit rng, system_count, frames: 3)
}

fn play_interleaved(edit rng: Rng, system_count: Size, frames: Size) {
  recipes = random_recipes(edit rng, system_count)
  var schedule = schedule_of(recipes), model = PlainWorld {}
  var in_order = random_game.World(Resources {}), interleaved = random_game.World(Resources {})
  var spreading = copy schedule
  spreading.always_spread()
  plain = PlainPlan(recipes)
  for _ in 0..frames {
    model.run_frame(plain)
    schedule.run_frame(edit in_order, max_threads: 1)
    run_interleaved(edit spreading, edit interleaved, plain, edit rng)
    expect snapshot(in_order) == model.state and snapshot(interleaved) == model.state
    expect snapshot(in_order).entities.keys() == snapshot(interleaved).entities.keys()
  }
}

// Plays some number of workers, whatever kinds of job they're given.
fn run_on_workers(
  edit schedule: random_game.Schedule,
  edit world: random_game.World,
  edit rng: Rng,
) {
  workers = 1 + rng.below(4)
  schedule.run_frame_with(edit world, frame => play_workers(frame, workers, (edit running) => {
    with_systems = running.count(job => not job.systems().is_empty())
    expect with_systems == 1 or running.all(job => job.systems().size <= 1)
    [running.swap_remove(rng.below(running.size))]
  }))
}

test "the world is the plain version's as frames switch between spread and in turn" (seed: u64) {
  var rng = random.new(seed)
  recipes = random_recipes(edit rng, rng.below(12))
  var schedule = schedule_of(recipes)
  var model = PlainWorld {}
  var world = random_game.World(Resources {})
  plain = PlainPlan(recipes)
  for _ in 0..10 {
    model.run_frame(plain)
    run_on_workers(edit schedule, edit world, edit rng)
    expect snapshot(world) == model.state
  }
}

// Each copy gets its own r0, so it goes on to make other tables than the world that it came from.
test "one schedule can go back and forth between copies of a world that have diverged" (seed: u64) {
  var rng = random.new(seed)
  plain = PlainPlan(random_recipes(edit rng, rng.below(12)))
  var schedule = schedule_of(plain.recipes)
  var worlds = List.filled(1, random_game.World(Resources {}))
  var models = List.filled(1, PlainWorld {})
  for _ in 0..12 {
    at = rng.below(worlds.size)
    if rng.below(3) == 0 {
      worlds.push(worlds[at])
      models.push(models[at])
      r0 = rng.next()
      worlds[at].resources.r0.write() = r0
      models[at].state.resources["r0"] = r0
    }

    models[at].run_frame(plain)
    run_on_workers(edit schedule, edit worlds[at], edit rng)
    expect worlds.map(snapshot) == models.map(model => model.state)
  }
}

test "schedules can take turns on one world, and a newly made one carries on the same" (seed: u64) {
  var rng = random.new(seed)
  plains = List.filled_by(2, _ => PlainPlan(random_recipes(edit rng, rng.below(12))))
  var schedules = plains.map(plain => schedule_of(plain.recipes))
  var world = random_game.World(Resources {}), model = PlainWorld {}
  for _ in 0..10 {
    at = rng.below(2)
    if rng.below(3) == 0 { schedules[at] = schedule_of(plains[at].recipes) }
    model.run_frame(plains[at])
    run_on_workers(edit schedules[at], edit world, edit rng)
    expect snapshot(world) == model.state
  }
}

// The world is the one that a game leaves, so it has emptied tables, and entities that have
// nothing.
test "optional components change neither the tables that a query is shown nor their rows" (
  seed: u64,
) {
  var rng = random.new(seed), world = random_game.World(Resources {})
  recipes = random_recipes(edit rng, 8)
  var game = schedule_of(recipes)
  for _ in 0..3 { game.run_frame(edit world) }
  for query in recipes.flat_map(recipe => recipe.queries) {
    expected = world.tables
      .filter(table => table.size() > 0 and matches(query, components_of(table)))
      .map(table => copy table.entities())
    var schedule = random_game.Schedule([
      System { name: "look", run: expect_shown(_, expected), queries: [query] },
    ])

    schedule.run_frame(edit world)
  }
}

fn components_of(table: Table<Components>) -> List<Text> {
  component_names.filter(name => table.columns.column(name).is_present())
}

fn expect_shown(edit context: Context<Components, Resources>, expected: List<List<Entity>>) {
  expect context.tables().map(table => copy table.entities()) == expected
}

test "the stages, their order and the syncs are the plain version's" (seed: u64) {
  var rng = random.new(seed)
  recipes = random_recipes(edit rng, rng.below(40))
  schedule = schedule_of(recipes)
  plain = PlainPlan(recipes)
  expect schedule.stages() == plain.stage_names()
  expect schedule.sync_count() == plain.stages.count(stage => stage.any(id => recipes[id].defers))
}

test "exactly the conflicting pairs that have no order are reported, with what they contest" (
  seed: u64,
) {
  var rng = random.new(seed)
  recipes = random_recipes(edit rng, rng.below(25))
  expect schedule_of(recipes).ambiguities() == PlainPlan(recipes).ambiguities()
}

test "a system waits for another only if they conflict or are ordered" (seed: u64) {
  var rng = random.new(seed)
  recipes = random_recipes(edit rng, rng.below(15))
  plan = schedule_of(recipes).frame.plan
  PlainPlan { ancestors, conflicts, .. } = PlainPlan(recipes)
  for later, node in plan.nodes {
    :system(second) = node else continue
    for earlier in 0..later {
      :system(first) = plan.nodes[earlier] else continue
      is_ordered = ancestors[second].has(first)
      expect plan.graph.waits_for(later, earlier) == (is_ordered or conflicts[first][second])
    }
  }
}
