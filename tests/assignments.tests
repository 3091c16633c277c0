// A system can assign to any field that it can see, and no such write may be lost.
import cadence { Column, Query, Resource }
import ./courses { Course }
import ./panics { expect_panic }

// The system assigns to the first of each three. It reads the second, and writes the third.
data Components { column: Column<Int>, read_column: Column<Int>, written_column: Column<Int> }

data Resources {
  value: Resource<Int> = Resource.of(0),
  read_value: Resource<Int> = Resource.of(1),
  written_value: Resource<Int> = Resource.of(2),
  list: Column<Int> = Column.of([0]),
  read_list: Column<Int> = Column.of([1]),
  written_list: Column<Int> = Column.of([2]),
}

type World = cadence.World<Components, Resources>
type System = cadence.System<Components, Resources>
type Context = cadence.Context<Components, Resources>

type Target = column | value | list
type Declared = unused | read_only | written

table Source | number: Int {
  read_only  | 1
  written    | 2
  fresh      | 3
}

fn Source.pick<T: Copy + Owned>(self, read_only: T, written: T, fresh: T) -> T {
  match self {
    :read_only => read_only
    :written => written
    :fresh => fresh
  }
}

fn assign(edit context: Context, target: Target, source: Source) {
  if context.tables().is_empty() { return }
  match target {
    :column => {
      edit own = context.tables()[0].columns
      own.column = source.pick(own.read_column, own.written_column, Column.of([3]))
    }
    :value => {
      edit own = context.resources
      own.value = source.pick(own.read_value, own.written_value, Resource.of(3))
    }
    :list => {
      edit own = context.resources
      own.list = source.pick(own.read_list, own.written_list, Column.of([3]))
    }
  }
}

fn assigner(target: Target, declared: Declared, source: Source) -> System {
  var system = System {
    name: "assign",
    run: assign(_, target, source),
    queries: [Query { reads: ["read_column"], writes: ["written_column"] }],
    reads: ["read_value", "read_list"],
    writes: ["written_value", "written_list"],
  }

  match (declared, target) {
    (:unused, _) => {}
    (:read_only, :column) => system.queries[0].reads.push(target.name)
    (:written, :column) => system.queries[0].writes.push(target.name)
    (:read_only, _) => system.reads.push(target.name)
    (:written, _) => system.writes.push(target.name)
  }

  system
}

// Returns the world's number for each target, once the system has run.
fn numbers_after(system: System, course: Course) -> List<Int> {
  var world = World(Resources {})
  world.spawn(Components {
    column: Column.of([0]),
    read_column: Column.of([1]),
    written_column: Column.of([2]),
  })

  course.play(edit world, [system])
  [
    world.tables[0].columns.column.read()[0],
    world.resources.value.read(),
    world.resources.list.read()[0],
  ]
}

test "whatever a system assigns reaches the world if it declared the write, and otherwise panics" {
  target = each(Target.all)
  declared = each(Declared.all)
  source = each(Source.all)
  course = each(Course.all)
  system = assigner(target, declared, source)
  if declared is :written {
    expect numbers_after(system, course)
      == Target.all.map(field => if field == target { source.number } else { 0 })
    return
  }

  message = if declared is :unused { "that it didn't declare" } else { "may only read" }
  expect_panic(message, () => { _ = numbers_after(system, course) })
}
