# cadence
A frame scheduler for games, as a Stet package. Systems declare what they read and write, what they come before or after, and when they should run. cadence runs those that don't conflict side by side, if the frame is long enough to gain by it, and applies their buffered creations and deletions in a repeatable order. The world and its entity numbers are the same on any number of threads.

## Start here
Add it with `stet add DIR games/cadence`. It needs no grants.

```stet
import games/cadence { Column, Frame, Job, Query, Resource }
import parallel

const max_threads = 4

data Components { position: Column<Int> = Column(), speed: Column<Int> = Column() }
data Resources { finishers: Resource<Int> }

type System = cadence.System<Components, Resources>
type Context = cadence.Context<Components, Resources>

fn move(edit context: Context) {
  for edit table in context.tables() {
    speeds = table.columns.speed.read()
    for row, edit position in table.columns.position.write() { position += speeds[row] }
  }
}

fn finish(edit context: Context) {
  for table in context.tables() {
    for row, position in table.columns.position.read() {
      if position < 100 { continue }
      context.commands.despawn(table.entities()[row])
      context.resources.finishers.write() += 1
    }
  }
}

fn main() {
  var schedule = cadence.Schedule<Components, Resources>([
    System { name: "move", run: move, queries: [Query { reads: ["speed"], writes: ["position"] }] },
    System {
      name: "finish",
      run: finish,
      queries: [Query { reads: ["position"] }],
      writes: ["finishers"],
      defers: true,
      after: ["move"],
    },
  ])

  for ambiguity in schedule.ambiguities() { Console.print("warning: {ambiguity}") }

  var world = cadence.World<Components, Resources>(Resources { finishers: Resource.of(0) })
  world.spawn(Components { position: Column.of([0, 0, 0]), speed: Column.of([1, 2, 3]) })
  for _ in 0..60 {
    schedule.run_frame_with(
      edit world,
      frame => parallel.work_through(frame, max_threads, Frame.start_next, Job.run, Frame.finish),
    )
  }

  Console.print("{world.resources.finishers.read()} finished")  // 2 finished
}
```

`parallel.work_through` runs the frame on the runtime's workers, which are started once and kept. If you mark the package as `trusted` in your package.stet, it can make that call itself, and you just write `schedule.run_frame(edit world)`.

demo/main.stet goes on to filters, conditions and several queries. Build it with `stet build demo/main.stet -o tmp/demo`.

## Declaring a system
| Field | What it says |
|-|-|
| `queries` | Which entities it uses. Each `Query` names components in `reads` and `writes`, and filters by `having` and `lacking`. It takes those in `optional_reads` and `optional_writes` if they're there. |
| `reads`, `writes` | Which resources it uses. A resource is a value that the world has one of. |
| `defers` | That it creates, deletes, reshapes or links entities. A sync is put between it and each system that's ordered after it. |
| `asks_for_numbers` | That it calls `spawn_numbered`. It has to defer too. This adds no conflict, wait, ambiguity or sync. |
| `after`, `before`, `groups` | Its order, by the names of systems or of groups. |
| `conditions` | Functions of the world, which all have to be true **as the frame begins** for it to run. To depend on an earlier system of the same frame, return early from `run`. |

`Schedule.new` fails with a `Problem` for an unknown or repeated name, a cycle, a query that can't match or that lacks one of its optional components, or two queries of one system that conflict. `stages()`, `sync_count()` and `ambiguities()` describe the plan.

| In a system | What it gives |
|-|-|
| `context.tables(n)` | The tables that match query n, or the first query. Each has `entities()` and `columns`. |
| `context.find(entity, n)` | An entity's table and row among those. |
| `context.resources` | Its resources. Like a column, each has `read()` and `write()`. |
| `context.commands` | `spawn(batch)`, `spawn_numbered(batch)`, `despawn(entity)`, `insert(entity, batch)`, `remove(entity, "name")`, `attach(part, owner)` and `detach(part)`, which take effect at the next sync. |
| `context.links` | Any entity's `owner_of(entity)` and `parts_of(entity)`, as they were when the stage began. These need no declaration. |

Calling `read`, `write` or a command that wasn't declared panics, and so does assigning to a field that wasn't declared as written. A copy of a read-only column or resource is read-only too, even in a field that the system writes, so make one that you'll change with `Column.of(other.read())` or `Resource.of(other.read())`.

Between frames, the `World` has those commands as methods, apart from `spawn_numbered`, since its `spawn` returns the numbers. It also has its own `tables`, `find`, `owner_of`, `parts_of` and `resources`. Copy it to keep a version to roll back to.

## Components that may not be there
One query can move every entity, and add a boost to those that have one.

```stet
import games/cadence { Column, Frame, Job, Query }
import parallel

data Components { position: Column<Int>, speed: Column<Int>, boost: Column<Int> = Column() }
data Resources {}

type System = cadence.System<Components, Resources>
type Context = cadence.Context<Components, Resources>

fn move(edit context: Context) {
  for edit table in context.tables() {
    speeds = table.columns.speed.read()
    for row, edit position in table.columns.position.write() { position += speeds[row] }
    if table.columns.boost.is_present() {
      boosts = table.columns.boost.read()
      for row, edit position in table.columns.position.write() { position += boosts[row] }
    }
  }
}

fn main() {
  query = Query { reads: ["speed"], writes: ["position"], optional_reads: ["boost"] }
  var schedule =
    cadence.Schedule<Components, Resources>([System { name: "move", run: move, queries: [query] }])

  var world = cadence.World<Components, Resources>(Resources {})
  plain = Components { position: Column.of([0]), speed: Column.of([1]) }
  world.spawn(plain)
  world.spawn(Components { ..plain, boost: Column.of([10]) })
  for _ in 0..3 {
    schedule.run_frame_with(
      edit world,
      frame => parallel.work_through(frame, 4, Frame.start_next, Job.run, Frame.finish),
    )
  }

  Console.print("{world.tables.map(table => table.columns.position.read()[0])}")  // [3, 33]
}
```

- The query matches just the entities that it would without its optional components, in the same order. So one that names nothing else matches every entity.
- A table has the component for all of its rows or for none, and `is_present()` says which. Where it isn't there, reading, writing or assigning to it panics, so add it with `insert`.
- `is_present()` panics for a component that the query doesn't read or write, optionally or not. `having` and `lacking` don't count. That goes for a copy of a system's columns too, but not for a batch that you build, or a table of the world itself.
- `optional_writes` can be read too. Writing one of the `optional_reads` panics.
- If the query also names the component in `reads`, `writes` or `having`, it's still required. It can be written if either naming says so.

Any number of systems can optionally read a component at once. **But an optional read still conflicts with a system that writes that component,** unless their filters exclude each other, since they could meet on the same entity. Those two take turns, with no copy of older values for the reader, and `ambiguities()` reports them if nothing orders them. Likewise, two queries of one system are refused if one writes what the other optionally reads, and they can match the same entity.

## Entities that belong together
One system can build a ship with its turrets, and one deletion removes them all.

```stet
import games/cadence { Column, Entity, Frame, Job, Resource }
import parallel

data Components { armor: Column<Int> = Column(), damage: Column<Int> = Column() }
data Resources { fleet: Resource<List<Entity>> = Resource.of([]) }

type System = cadence.System<Components, Resources>
type Context = cadence.Context<Components, Resources>

fn launch(edit context: Context) {
  ship = context.commands.spawn_numbered(Components { armor: Column.of([100]) })[0]
  turrets = context.commands.spawn_numbered(Components { damage: Column.of([3, 5]) })
  for turret in turrets { context.commands.attach(turret, ship) }
  context.resources.fleet.write().push(ship)
}

fn main() {
  var schedule = cadence.Schedule<Components, Resources>([
    System { name: "launch", run: launch, writes: ["fleet"], defers: true, asks_for_numbers: true },
  ])

  var world = cadence.World<Components, Resources>(Resources {})
  schedule.run_frame_with(
    edit world,
    frame => parallel.work_through(frame, 4, Frame.start_next, Job.run, Frame.finish),
  )

  ship = world.resources.fleet.read()[0]
  turrets = world.parts_of(ship)
  world.despawn(ship)
  sunk = turrets.count(turret => world.find(turret) is none)
  Console.print("{sunk} turrets went down with it")  // 2 turrets went down with it
}
```

`spawn_numbered` returns ordinary, final numbers, in row order. The entities still appear at the sync, in their turn among the changes, and until then their numbers find nothing.

- `attach` takes an entity from any earlier owner, and puts it last among the new owner's parts, with its own parts still attached. It does nothing if the entity is gone, or would then own itself at any depth. **If the owner isn't alive, it deletes the entity,** so no turret outlives a ship that another system has just sunk.
- `despawn` deletes each of an entity's parts, in order and in this same way, and then the entity. Indexes are freed in that order.
- When a part is detached or deleted, the rest keep their order. Between frames, `attach` and `detach` return whether a link was made or undone.
- A number that finds nothing has no owner and no parts.

### How numbers are picked
Free numbers wait in a line, which belongs to the world. First come the freed indexes, latest first and each with its next generation. Then come the indexes that have never been used, lowest first, with generation 0.

1. Say that a stage has k systems that declare both `defers` and `asks_for_numbers`, skipped or not. Counting from 0 in the order of `stages()`, the ith is told the numbers at places i, i + k, i + 2k and so on, in the line as it was when the stage began.
2. The sync first takes all the numbers that were told out of the line. The rest keep their order.
3. It then applies the changes. A plain `spawn` takes from the front of the line, as it does between frames, and a deletion adds to the front.

So if two systems ask in a new world, for one entity and for three, they're told 0, and 1, 3 and 5. The line goes on with 2, 4 and 6. No index is lost, and with a steady population the highest stops growing.

But a system that's told n numbers reaches k × n places along the line, and time and memory go by that. See Speed.

## What to watch for
- A skipped system keeps its place in the plan, so its successor may still wait for another system's sync.
- Unordered insertions of one component aren't reported as ambiguous, and the later in the plan wins.
- A number that was told by a discarded copy of `commands` may go to another entity.
- A frame's overhead grows with the number of components that the game declares, even unused ones.

## Speed
Columns are lent to a system, and never copied, so the overhead grows with the tables that each system is shown, and not with their rows. These are mean times for a frame on a four-core server, from bench/large/main.stet. It has 500 systems, 64 components, and 100,000 entities in 200 tables, and it creates, deletes or reshapes 1,500 of them in each frame.

| | 1 thread | 2 threads | 4 threads |
|-|-:|-:|-:|
| Systems that only ask for their changes | 0.29 ms | 0.29 ms | 0.31 ms |
| A multiply and an add on every row | 0.51 ms | 0.51 ms | 0.51 ms |
| 200 times that work | 19 ms | 14 ms | 14 ms |

Planning takes 2 ms, and the whole program peaks at 10 to 11 MB. Its heavy systems mostly conflict. Those of bench/main.stet conflict less, and with a million entities run over twice as fast on four threads. Eight heavy systems that don't conflict at all run four times as fast. The gain needs cores that are really free. On a virtual machine whose host was busy, the last row above took up to 30% longer on four threads than on one.

**Short frames stay on one thread,** since passing a system and its columns to another core can take longer than running it. A frame is spread over the workers if it takes more than about 20 µs, plus 1 µs for each system and 0.2 µs for each column or resource that's lent. Those are the frame's own systems and loans, whatever ran in the frame before, and a table's entities count as a column. That's about 4 ms for the game above. The package has no clock, so every 32 frames or so, a spare worker times the frame by counting. A game that suddenly gets heavy can take that long to be spread. One that's heavy only in some frames may not be, unless a condition is what picks those frames, and then it can take 256. `schedule.always_spread()` turns this off. Tests, web pages and libraries built for other languages always get one thread.

**Workers that take jobs in batches get every frame spread.** A frame can be timed only if a worker that has finished a job asks for the next while others are still out. If yours take several jobs, and finish them all before they ask again, each frame counts as long. So their short frames are spread too, which can be several times slower than one thread. Workers that run a batch, but ask for jobs between finishing one and the next, are timed wrongly, and need `always_spread()`.

If you choose a column by a `match`, as bench/main.stet does, pass its `write()` to a function that has the loop, as bench/large does. Otherwise the compiler repeats the `match` for every row, which can be 20 times slower.

**A value's size adds nothing to a frame,** so a map can be a fixed array. But a component's value is copied, by way of the stack, when its row is made or moved. So keep a component within 16 MB, and make anything larger a `List`. From 32 MB, the game doesn't build. Each column of a batch is an allocation, even for one entity, so create entities together where you can.

**An emptied table** keeps its place, but systems don't visit it. A table gives its memory back once it's under a quarter full, apart from room for about 64 rows. A system's `commands` keep the room for the most that it has asked for in one frame.

**An optional component** costs about 20 ns in each table that has it, where a required one costs about 5, and a few nanoseconds in each that doesn't.

**Links** take constant time to undo, and to make for an entity with no parts. Otherwise the test for a cycle takes the owner's depth or the size of the entity's own tree, whichever is less. Linking 100,000 entities in a chain or to one owner, and deleting them, takes under 10 ms.

**Keep huge numbered batches out of a stage where many systems ask.** The world keeps about 20 bytes for each index up to the highest that was told, and 45 if that one has been linked. Creating, linking and deleting a batch of 100,000 takes 8 ms and 13 MB if its system is the only one in the stage that asks, 35 ms and 54 MB if it's one of ten, and 80 ms and 450 MB if it's one of a hundred. The first such frame takes up to three times as long.

package.counts has branch counts from bench/large, which are worth about 5%. After changing the busiest code, take them again with `stet build --profile --for-package`.

## What's proved
**Conflicts.** A declaration is taken to mean just the reads, writes and filters that it names. Two systems are found to conflict exactly when one writes what the other touches: either a resource, or a component of an entity that both could match. A system is refused if two of its own queries conflict.

**Optional components.** A query matches the same tables with them as without them. When it gains an optional read, its only new conflicts are with queries that write that component and could match the same entity. A query is refused if it names a component both as optional and in `lacking`. What a system is then shown is only tested.

**The plan.**
- Each system comes once, after all that `before`, `after` and `groups` put ahead of it, directly or through others. A cycle is reported only if no such order exists.
- A sync is planned after each system that defers changes, and before any system that's ordered after it. No placing of syncs that does so has fewer.
- A system waits for an earlier one exactly if they conflict or are ordered. A sync waits for everything before it, and everything after it waits for the sync.
- The pairs that are found ambiguous are exactly those that conflict and have no order, once each.

**A frame that's spread,** for any number of workers and any order in which they finish:
- Two systems that conflict are never running at once, and nothing runs beside a sync.
- A system starts only when all that it waits for has finished or is skipped. So two that conflict always run in the plan's order.
- A skipped system never starts, and nothing waits for it. No system starts twice.
- A worker is refused a job only if nothing could start. The waits can't deadlock: if nothing is running or could start, every system has finished or is skipped.

**A frame that runs in turn** hands out its stages one at a time and in order, each with just its systems that aren't skipped.

Neither kind of frame can end with work left over. That's checked at the end of every frame, which panics otherwise.

**Entities.**
- A new entity's number is no living or deleted entity's, and a deleted number finds nothing, whatever is added, moved or deleted later.
- `spawn` returns just the entities that it made, and `despawn` returns whether there was one to delete.
- After `spawn`, `despawn`, `insert` or `remove`, each living entity is still in exactly one row, which `find` gives, and each table's `size()` is its number of entities. Every entity that isn't being deleted or reshaped stays alive and in its table, though it may be moved to fill a gap.

**Owners and parts.**
- An entity's owner is alive and lists it exactly once, nobody else lists it, and nothing owns itself at any depth.
- `despawn` deletes exactly the entity and what it owns at every depth. Every other entity keeps its owner, and its order among that owner's parts.
- `attach` makes a link exactly if both are alive and the entity wouldn't own itself, and puts it last. If the owner isn't alive, it deletes what `despawn` would. `detach` leaves an entity with no owner, and returns whether it had one. Neither changes any other link, and nor do `spawn`, `insert` and `remove`.

**Told numbers.** These steps are each proved, but that a frame puts them together is only tested.
- No two systems of a stage are dealt the same place in the line of free numbers. No two places have the same index, and none has a living or deleted entity's number.
- The numbers that were told are set aside. A plain `spawn` never takes a number that's set aside, and a numbered batch's rows get the numbers that they're given, in order.

**Where the proofs stop.**
- Those on frames cover which systems are handed out, and when. They don't cover what a system is lent, that a planned sync is carried out, or that a frame comes to an end.
- Those on entities and owners cover the numbers and links in the `World`'s own methods, and not the components. That a frame keeps the same rules, as it lends the world to systems and applies their `commands`, is only tested.
- They say nothing of a call that panics or never returns.
- Those on `Frame` and `World` are proved with the components and resources of the demo, the benchmarks and the programs in test/, and not for every game's.

## What's only tested
Most of this is tested on random games, against a plain version that plans and runs them with none of the package's code. The games use every kind of declaration and command, and components and resources past the 64th. They have up to 140 systems in random interleavings, and up to 500 on one to four real threads, both spread and in turn.
- **That the world and its entity numbers are the same on any number of threads.** The order of conflicting systems is proved, but not that the others can't affect each other.
- **That a told number finds the entity that it was told for,** and is picked as above, with any schedule.
- **That a system is shown an optional component for exactly those of its entities that have it,** each with its own value, and in the same order of tables and rows as without it.
- **That a system is never told that a component is missing from an entity that has it.**
- The order in which a deletion frees indexes, that the walks over parts end, and that a system sees the links as its stage began.
- Passing each `System`'s declaration to the planner, and testing its conditions.
- That a system is lent just what it declared, from just the tables that match, and that it all comes back. That includes `context.find`, and one schedule running several worlds.
- That a job runs its systems, and that each sync takes place and applies their changes in order.
- That a batch makes an entity for each row, that `insert` and `remove` leave it with the right components, that components keep their values as entities move between tables or others are deleted, and the order of tables and rows.
- That `stages()` has the order that NOTES.md gives. The layering and the sort are each proved, but not the two together.
- That valid names and queries are accepted, and the names in a `Problem` or an `Ambiguity`.
- When a frame is spread, on workers with a simulated clock, and that the jobs which time a frame run out, so that it can end.
- That large values and emptied tables don't slow a frame, and that emptied tables give their memory back. Programs in test/ measure those.

## What's checked as it runs
A system panics if it reads, writes, defers or asks for numbers without declaring that, or uses an optional component that isn't there. It also panics if it asks `is_present()` of a component that the query doesn't read or write.

A game's own workers cause a panic if they give a frame back unfinished, or finish a system that the frame doesn't have running. Workers that would finish a job without running it, or run one twice, don't compile, since `Job.run` turns a `Job` into the `Outcome` that `Frame.finish` takes.
