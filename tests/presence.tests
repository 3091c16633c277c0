// Asking whether a component is there.
import cadence { Column, Query, Resource }
import ./courses { Course }
import ./panics { expect_panic }

data Components {
  position: Column<Int> = Column(),
  boost: Column<Int> = Column(),
  health: Column<Int> = Column(),
  armor: Column<Int> = Column(),
}

data Resources {
  answers: Resource<List<Bool>> = Resource.of([]),
  scores: Column<Int> = Column.of([1]),
}

type World = cadence.World<Components, Resources>
type System = cadence.System<Components, Resources>
type Context = cadence.Context<Components, Resources>

const undeclared = "is there, but it wasn't declared"

fn ask_for_boost(edit context: Context) {
  context.resources.answers.write() =
    context.tables().map(table => table.columns.boost.is_present())
}

fn boost_answers(query: Query, has_boost: Bool, course: Course) -> List<Bool> {
  var world = World(Resources {})
  boost = if has_boost { Column.of([10]) } else { Column<Int>() }
  world.spawn(Components { position: Column.of([0]), boost })
  asker = System { name: "ask", run: ask_for_boost, queries: [query], writes: ["answers"] }
  course.play(edit world, [asker])
  world.resources.answers.read()
}

test "a system panics if it asks for a boost that its query doesn't read or write" {
  query = each(Query { writes: ["position"] }, Query { writes: ["position"], having: ["boost"] })
  has_boost = not query.having.is_empty() or each(false, true)
  course = each(Course.all)
  expect_panic(undeclared, () => { _ = boost_answers(query, has_boost, course) })
}

test "a system that optionally reads boost is told whether it's there" {
  query = Query { writes: ["position"], optional_reads: ["boost"] }
  has_boost = each(false, true)
  expect boost_answers(query, has_boost, each(Course.all)) == [has_boost]
}

fn clone(edit context: Context) {
  for table in context.tables() { context.commands.spawn(table.columns) }
}

test "an entity that's created from a system's columns has just the components that it was shown" {
  var world = World(Resources {})
  world.spawn(Components { health: Column.of([20]), armor: Column.of([5]) })
  query = Query { reads: ["health"], optional_reads: ["boost"] }
  cloner = System { name: "clone", run: clone, queries: [query], defers: true }
  each(Course.all).play(edit world, [cloner])
  Components { health, armor, boost, .. } = world.tables[1].columns
  expect health.is_present() and health.read() == [20]
  expect not armor.is_present() and not boost.is_present()
}

fn ask_elsewhere(edit context: Context) {
  batch = Components { health: Column.of([20]) }
  context.resources.answers.write() = [
    batch.health.is_present(),
    batch.boost.is_present(),
    context.resources.scores.is_present(),
  ]
}

test "a system needs no declaration to ask about its own batch, or a column that's a resource" {
  var world = World(Resources {})
  asker = System { name: "ask", run: ask_elsewhere, writes: ["answers"] }
  each(Course.all).play(edit world, [asker])
  expect world.resources.answers.read() == [true, false, false]
}

type Component = position | boost | health | armor
type Naming = unnamed | having | lacking | reads | writes | optional_reads | optional_writes

fn Components.column(self, component: Component) -> edit Column<Int> {
  match component {
    :position => @position
    :boost => @boost
    :health => @health
    :armor => @armor
  }
}

fn Naming.is_declared(self) -> Bool { self is not :unnamed | :having | :lacking }

fn query_of(namings: [Naming; 4]) -> Query {
  var query = Query {}
  for component in Component.all {
    match namings[Int(component)] {
      :unnamed => {}
      :having => query.having.push(component.name)
      :lacking => query.lacking.push(component.name)
      :reads => query.reads.push(component.name)
      :writes => query.writes.push(component.name)
      :optional_reads => query.optional_reads.push(component.name)
      :optional_writes => query.optional_writes.push(component.name)
    }
  }

  query
}

// In `every_combination`, the bits of an entity's index say which components it has.
fn has(index: u32, component: Component) -> Bool { (index >> Int(component)) % 2 == 1 }

fn every_combination() -> World {
  var world = World(Resources {})
  all = Column.of(List.filled(16, 0))
  for entity in world.spawn(Components { position: all, boost: all, health: all, armor: all }) {
    for component in Component.all {
      if not has(entity.index, component) { world.remove(entity, component.name) }
    }
  }

  world
}

// Assigning no column where none was lent changes nothing, so it's allowed.
fn blank_undeclared(edit context: Context, namings: [Naming; 4]) {
  for edit table in context.tables() {
    for component in Component.all {
      if not namings[Int(component)].is_declared() { table.columns.column(component) = Column() }
    }
  }
}

fn ask(edit context: Context, component: Component, pick: u8) {
  table = context.tables().get(pick % max(context.tables().size, 1)) else return
  context.resources.answers.write() = [
    table.columns.column(component).is_present(),
    has(table.entities()[0].index, component),
  ]
}

fn answers_of(systems: [System], course: Course) -> List<Bool> {
  var world = every_combination()
  course.play(edit world, systems)
  world.resources.answers.read()
}

test "whatever ran before it, a system is told the truth of what it declared, and else panics" (
  earlier: [Naming; 4],
  namings: [Naming; 4],
  component: Component,
  pick: u8,
  course: Course,
) {
  systems = [
    System { name: "earlier", run: blank_undeclared(_, earlier), queries: [query_of(earlier)] },
    System {
      name: "ask",
      run: ask(_, component, pick),
      queries: [query_of(namings)],
      writes: ["answers"],
      after: ["earlier"],
    },
  ]

  if namings[Int(component)].is_declared() {
    expect answers_of(systems, course) is [told, truth] and told == truth
  } else {
    expect_panic(undeclared, () => { _ = answers_of(systems, course) })
  }
}
