// A system can keep a copy of what it was lent in a resource, and put it back in a later frame.
import cadence { Column, Query, Resource }
import ./courses { Course }
import ./panics { expect_panic }

data Components { position: Column<Int> }

data Resources {
  kept: Resource<List<Context>> = Resource.of([]),
  limit: Resource<Int> = Resource.of(0),
}

type World = cadence.World<Components, Resources>
type System = cadence.System<Components, Resources>
type Context = cadence.Context<Components, Resources>

table Keepsake | message: Str {
  context      | "replaced its context"
  commands     | "replaced its context"
  resources    | "may only read"
  resource     | "may only read"
  whole_table  | "may only read"
  columns      | "may only read"
  column       | "may only read"
}

fn keep(edit context: Context) { context.resources.kept.write().push(context) }

// In the third frame, it puts back the copy from the second.
fn put_back(edit context: Context, keepsake: Keepsake) {
  [_, earlier, _] = context.resources.kept.read() else return
  match keepsake {
    :context => context = earlier
    :commands => context.commands = earlier.commands
    :resources => context.resources = earlier.resources
    :resource => context.resources.limit = earlier.resources.limit
    :whole_table => context.tables()[0] = earlier.tables()[0]
    :columns => context.tables()[0].columns = earlier.tables()[0].columns
    :column => context.tables()[0].columns.position = earlier.tables()[0].columns.position
  }
}

test "a system panics if it swaps what it may not change for an old copy, spread or in turn" {
  keepsake = each(Keepsake.all)
  course = each(Course.all)
  keeper = System {
    name: "keep",
    run: keep,
    queries: [Query { reads: ["position"] }],
    reads: ["limit"],
    writes: ["kept"],
    defers: true,
  }

  taker = System {
    ..keeper,
    name: "put back",
    run: put_back(_, keepsake),
    defers: keepsake is not :commands,
  }

  expect_panic(keepsake.message, () => {
    var world = World(Resources {}), schedule = course.schedule([keeper, taker], Resources {})
    entity = world.spawn(Components { position: Column.of([1]) })[0]
    for _ in 0..2 { schedule.run_frame(edit world) }
    world.insert(entity, Components { position: Column.of([2]) })
    schedule.run_frame(edit world)
  })
}

test "a system panics if it takes another run's commands, and either run asks for numbers" {
  (keeper_asks, taker_asks) = each((true, true), (true, false), (false, true))
  course = each(Course.all)
  keeper = System {
    name: "keep",
    run: keep,
    writes: ["kept"],
    defers: true,
    asks_for_numbers: keeper_asks,
  }

  taker = System {
    ..keeper,
    name: "take",
    run: put_back(_, Keepsake.commands),
    asks_for_numbers: taker_asks,
  }

  expect_panic(Keepsake.commands.message, () => {
    var world = World(Resources {})
    course.play(edit world, [keeper, taker], frames: 3)
  })
}
