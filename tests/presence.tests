// Asking whether a component is there.
import cadence { Column, Query, Resource }
import runtime
import sim
import tasks

data Components {
  position: Column<Int> = Column(),
  boost: Column<Int> = Column(),
  health: Column<Int> = Column(),
  armor: Column<Int> = Column(),
}

data Resources {
  answers: Resource<List<Bool>> = Resource.of([]),
  scores: Column<Int> = Column.of([1]),
}

type World = cadence.World<Components, Resources>
type System = cadence.System<Components, Resources>
type Context = cadence.Context<Components, Resources>

type Course = spread | in_turn

// On one thread, only a schedule's first frame is spread.
fn play(edit world: World, systems: [System], course: Course) {
  var schedule = cadence.Schedule<Components, Resources>(systems), empty = World(Resources {})
  if course is :in_turn { schedule.run_frame(edit empty) }
  schedule.run_frame(edit world)
}

fn was_undeclared() -> Bool {
  runtime.last_stop() is some(stop) and stop.message.contains("is there, but it wasn't declared")
}

fn ask_for_boost(edit context: Context) {
  context.resources.answers.write() =
    context.tables().map(table => table.columns.boost.is_present())
}

fn boost_answers(query: Query, has_boost: Bool, course: Course) -> List<Bool> {
  var world = World(Resources {})
  boost = if has_boost { Column.of([10]) } else { Column<Int>() }
  world.spawn(Components { position: Column.of([0]), boost })
  asker = System { name: "ask", run: ask_for_boost, queries: [query], writes: ["answers"] }
  play(edit world, [asker], course)
  world.resources.answers.read()
}

test "a system panics if it asks for a boost that its query doesn't read or write" {
  query = each(Query { writes: ["position"] }, Query { writes: ["position"], having: ["boost"] })
  has_boost = not query.having.is_empty() or each(false, true)
  course = each(Course.all)
  sim.allow_panics(1)
  expect tasks.isolated(() => boost_answers(query, has_boost, course)) fails tasks.StopReport(_)
  expect was_undeclared()
}

test "a system that optionally reads boost is told whether it's there" {
  query = Query { writes: ["position"], optional_reads: ["boost"] }
  has_boost = each(false, true)
  expect boost_answers(query, has_boost, each(Course.all)) == [has_boost]
}

fn clone(edit context: Context) {
  for table in context.tables() { context.commands.spawn(table.columns) }
}

test "an entity that's created from a system's columns has just the components that it was shown" {
  var world = World(Resources {})
  world.spawn(Components { health: Column.of([20]), armor: Column.of([5]) })
  query = Query { reads: ["health"], optional_reads: ["boost"] }
  cloner = System { name: "clone", run: clone, queries: [query], defers: true }
  play(edit world, [cloner], each(Course.all))
  Components { health, armor, boost, .. } = world.tables[1].columns
  expect health.is_present() and health.read() == [20]
  expect not armor.is_present() and not boost.is_present()
}

fn ask_elsewhere(edit context: Context) {
  batch = Components { health: Column.of([20]) }
  context.resources.answers.write() = [
    batch.health.is_present(),
    batch.boost.is_present(),
    context.resources.scores.is_present(),
  ]
}

test "a system needs no declaration to ask about its own batch, or a column that's a resource" {
  var world = World(Resources {})
  asker = System { name: "ask", run: ask_elsewhere, writes: ["answers"] }
  play(edit world, [asker], each(Course.all))
  expect world.resources.answers.read() == [true, false, false]
}
