# cadence
A frame scheduler for games, as a Stet package. Systems declare what they read and write, what they come before or after, and when they should run. cadence runs those that don't conflict side by side, if the frame is long enough to gain by it, and applies their buffered creations and deletions in a repeatable order. The world and its entity numbers are the same on any number of threads.

## Start here
Add it with `stet add DIR games/cadence`. It needs no grants.

```stet
import games/cadence { Column, Frame, Job, Query, Resource }
import parallel

const max_threads = 4

data Components { position: Column<Int> = Column(), speed: Column<Int> = Column() }
data Resources { finishers: Resource<Int> }

type System = cadence.System<Components, Resources>
type Context = cadence.Context<Components, Resources>

fn move(edit context: Context) {
  for edit table in context.tables() {
    speeds = table.columns.speed.read()
    for row, edit position in table.columns.position.write() { position += speeds[row] }
  }
}

fn finish(edit context: Context) {
  for table in context.tables() {
    for row, position in table.columns.position.read() {
      if position < 100 { continue }
      context.commands.despawn(table.entities()[row])
      context.resources.finishers.write() += 1
    }
  }
}

fn main() {
  var schedule = cadence.Schedule<Components, Resources>([
    System { name: "move", run: move, queries: [Query { reads: ["speed"], writes: ["position"] }] },
    System {
      name: "finish",
      run: finish,
      queries: [Query { reads: ["position"] }],
      writes: ["finishers"],
      defers: true,
      after: ["move"],
    },
  ])

  for ambiguity in schedule.ambiguities() { Console.print("warning: {ambiguity}") }

  var world = cadence.World<Components, Resources>(Resources { finishers: Resource.of(0) })
  world.spawn(Components { position: Column.of([0, 0, 0]), speed: Column.of([1, 2, 3]) })
  for _ in 0..60 {
    schedule.run_frame_with(
      edit world,
      frame => parallel.work_through(frame, max_threads, Frame.start_next, Job.run, Frame.finish),
    )
  }

  Console.print("{world.resources.finishers.read()} finished")  // 2 finished
}
```

`parallel.work_through` runs the frame on the runtime's workers, which are started once and kept. If you mark the package as `trusted` in your package.stet, it can make that call itself, and you just write `schedule.run_frame(edit world)`.

demo/main.stet goes on to filters, conditions and several queries. Build it with `stet build demo/main.stet -o tmp/demo`.

## Declaring a system
| Field | What it says |
|-|-|
| `queries` | Which entities it uses. Each `Query` names components in `reads` and `writes`, and filters by `having` and `lacking`. |
| `reads`, `writes` | Which resources it uses. A resource is a value that the world has one of. |
| `defers` | That it creates, deletes or reshapes entities. A sync is put between it and each system that's ordered after it. |
| `after`, `before`, `groups` | Its order, by the names of systems or of groups. |
| `conditions` | Functions of the world, which all have to be true **as the frame begins** for it to run. To depend on an earlier system of the same frame, return early from `run`. |

`Schedule.new` fails with a `Problem` for an unknown or repeated name, a cycle, a query that can't match, or two queries of one system that conflict. `stages()`, `sync_count()` and `ambiguities()` describe the plan.

| In a system | What it gives |
|-|-|
| `context.tables(n)` | The tables that match query n, or the first query. Each has `entities()` and `columns`. |
| `context.find(entity, n)` | An entity's table and row among those. |
| `context.resources` | Its resources. Like a column, each has `read()` and `write()`. |
| `context.commands` | `spawn(batch)`, `despawn(entity)`, `insert(entity, batch)` and `remove(entity, "name")`, which take effect at the next sync. |

Calling `read`, `write` or a command that wasn't declared panics. Between frames, the `World` has those four commands as methods, and its own `tables`, `find` and `resources`. Copy it to keep a version to roll back to.

## Speed
Columns are lent to a system, and never copied, so the overhead grows with the tables that each system matches, and not with their rows. These are mean times for a frame on a four-core server, from bench/large/main.stet. It has 500 systems, 64 components, and 100,000 entities in 200 tables, and it creates, deletes or reshapes 1,500 of them in each frame.

| | 1 thread | 2 threads | 4 threads |
|-|-:|-:|-:|
| Systems that only ask for their changes | 0.29 ms | 0.29 ms | 0.31 ms |
| A multiply and an add on every row | 0.51 ms | 0.51 ms | 0.51 ms |
| 200 times that work | 19 ms | 14 ms | 14 ms |

Planning takes 2 ms, and the whole program peaks at 10 to 11 MB. Its heavy systems mostly conflict. Those of bench/main.stet conflict less, and with a million entities run over twice as fast on four threads.

**Short frames stay on one thread,** since passing a system and its columns to another core can take longer than running it. A frame is spread over the workers if it takes more than about 20 µs, plus 1 µs for each system and 0.2 µs for each column that's lent. That's about 4 ms for the game above. The package has no clock, so every 32 frames or so, a spare worker times the frame by counting. A game that suddenly gets heavy can take that long to be spread, and one that's heavy only in rare frames may not be, unless a condition is what picks those frames. `schedule.always_spread()` turns this off. Tests, web pages and libraries built for other languages always get one thread.

If you choose a column by a `match`, as bench/main.stet does, pass its `write()` to a function that has the loop, as bench/large does. Otherwise the compiler repeats the `match` for every row, which can be 20 times slower.

package.counts has branch counts from bench/large, which are worth about 5%. After changing the busiest code, take them again with `stet build --profile --for-package`.

## What's proved
- If two systems are found not to conflict, neither writes a resource, or a column of any table, that the other touches. Two filters that can each match something, and aren't found to exclude each other, really can match the same entity.
- Given who is ordered after whom, no system gets an earlier stage than its predecessors, or the same stage as one that defers changes. No other such layering puts any system earlier, so none has fewer stages.
- In the directory of entity numbers, a deleted number finds nothing, whatever is added, moved or deleted later.

## What's only tested
- Resolving names, placing the syncs, building the wait graph (which passes over most pairs by a quicker test than the proved one) and following it. So it's tested, and not proved, that conflicting systems never overlap, that the declared order is kept and that a skipped system holds nothing up.
- That the world is the same on any number of threads. Random games are run in random interleavings against a plain version, and on one to four real threads against each other, both spread and in turn.
- The report of ambiguities, and the world's tables, each against a plain version.
- When a frame is spread.

That a system keeps to its declaration is checked as it runs.
