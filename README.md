# cadence
cadence is a Stet package that runs a game's frames. It's for games with many *systems*, such as movement and damage, that each update some of the game's data in every frame.

You declare what each system reads and writes, what it comes before or after, and when it should run. cadence runs the systems that don't conflict side by side, if the frame is long enough to gain by it, and tells you of any two that conflict and have no order. It applies their creations and deletions in a repeatable order, so the world and its entity numbers are the same on any number of threads.

## Running a game
A game's data is a *world* of *entities*. Each entity has some *components*, such as a position and a speed. Entities that have the same components share a *table*, with a row for each entity and a *column* for each component. A *resource* is a value that the world has just one of, such as the score.

A *schedule* plans your systems once, and then runs a frame whenever you ask. A system can't create or delete an entity at once, since others may be running. It *defers* the change until the next *sync*, when nothing else runs. The syncs divide a frame into *stages*.

In your own project, run `stet add DIR games/cadence`, where DIR is this folder. The package needs no grants. Then save this race as src/main.stet, and run it with `stet run src/main.stet`.

```stet
import games/cadence { Column, Frame, Job, Query, Resource }
import parallel

const max_threads = 4

data Components { position: Column<Int> = Column(), speed: Column<Int> = Column() }
data Resources { finishers: Resource<Int> }

type System = cadence.System<Components, Resources>
type Context = cadence.Context<Components, Resources>

fn move(edit context: Context) {
  for edit table in context.tables() {
    speeds = table.columns.speed.read()
    for row, edit position in table.columns.position.write() { position += speeds[row] }
  }
}

fn finish(edit context: Context) {
  for table in context.tables() {
    for row, position in table.columns.position.read() {
      if position < 100 { continue }
      context.commands.despawn(table.entities()[row])
      context.resources.finishers.write() += 1
    }
  }
}

fn main() {
  var schedule = cadence.Schedule<Components, Resources>([
    System { name: "move", run: move, queries: [Query { reads: ["speed"], writes: ["position"] }] },
    System {
      name: "finish",
      run: finish,
      queries: [Query { reads: ["position"] }],
      writes: ["finishers"],
      defers: true,
      after: ["move"],
    },
  ])

  for ambiguity in schedule.ambiguities() { Console.print("warning: {ambiguity}") }

  var world = cadence.World<Components, Resources>(Resources { finishers: Resource.of(0) })
  world.spawn(Components { position: Column.of([0, 0, 0]), speed: Column.of([1, 2, 3]) })
  for _ in 0..60 {
    schedule.run_frame_with(
      edit world,
      frame => parallel.work_through(frame, max_threads, Frame.start_next, Job.run, Frame.finish),
    )
  }

  Console.print("{world.resources.finishers.read()} finished")  // 2 finished
}
```

`parallel.work_through` runs the frame on the runtime's workers, which are started once and kept. If you mark the package as `trusted` in your package.stet, it can make that call itself, and you just write `schedule.run_frame(edit world)`.

A long frame is *spread* over those workers. A short one, like this race's, runs its systems *in turn* on one thread. The result is the same either way.

demo/main.stet goes on to filters, conditions and several queries. Run it with `stet run demo/main.stet`.

## What you can rely on
**These rules are proved.**
- Two systems never run at once if one declares that it writes what the other touches, unless their filters exclude each other.
- In a spread frame, a system starts only once those that it's ordered after have finished or are skipped. Nothing waits for a skipped system.
- The plan has a sync between each system that defers changes and those that are ordered after it, and has no more syncs than that takes.
- The pairs that are found ambiguous are exactly those that conflict and have no order.
- No two living entities share a number, and a deleted entity's number never finds another.
- An entity can own others, but never itself. Deleting one deletes exactly that entity and what it owns, at every depth.

**These are only tested,** mostly on random games that are compared with a plain version of the package.
- The world and its entity numbers are the same on any number of threads.
- Each system's declaration reaches the planner, and its conditions decide whether it's skipped.
- A frame that runs in turn runs each stage's systems in the plan's order.
- A system is lent just the data that it declared, and what it writes reaches the world.
- Each sync takes place and applies its changes in order, and entities keep their components' values through those changes.
- A frame keeps the rules on entities, which are proved for the `World`'s own methods.
- A frame comes to an end, and the long ones are spread.

A system that uses something that it didn't declare panics, and the proofs say nothing of a call that panics. Those on frames and worlds are made for the components and resources of this folder's programs, and not for every game's. [The proofs and tests in full](#the-proofs-and-tests-in-full) has the exact terms.

## Limits and warnings
**Sizes**
- Keep a component's value within 16 MB, and make anything larger a `List`. The value is copied by way of the stack when its row is made or moved. At 24 MB a game can stop for lack of stack, and from 32 MB it doesn't build.
- Keep huge numbered batches out of a stage where many systems ask for numbers. A batch of 100,000 takes 450 MB if its system is one of a hundred that ask.
- A system's `commands` keep the room for the most that it has asked for in one frame.

**Threads and workers**
- If your own workers run a batch of jobs, but ask for more between finishing one and the next, call `schedule.always_spread()`. Their frames are timed wrongly, so long ones may otherwise stay on one thread.
- If they take several jobs, and finish them all before they ask again, every frame counts as long. So short frames are spread too, which can be several times slower than one thread.
- A game that suddenly gets heavy can take about 32 frames to be spread. One that's heavy only in some frames may not be spread at all, unless a condition is what picks those frames, and then it can take 256.
- More threads help only if their cores are really free. On a busy machine, four can be slower than one.
- Tests, web pages and libraries that are built for other languages always get one thread.

**Results that may surprise you**
- Conditions are tested as the frame begins, so none sees what a system writes in that frame.
- A skipped system keeps its place in the plan, so its successor may still wait for another system's sync.
- If two systems with no order insert the same component on an entity, they aren't reported as ambiguous, and the later in the plan wins.
- An optional read conflicts with a system that writes that component, just as any other read does.
- Attaching an entity to an owner that isn't alive deletes the entity.
- A copy of `commands` counts its own numbers. If you discard the copy, it creates nothing, and a number that it told you may go to another entity.

**Costs that may surprise you**
- A frame's overhead grows with the number of components that the game declares, even unused ones.
- Each column of a batch is an allocation, so an entity that's created alone costs one for each of its components. Create entities together where you can.
- If you choose a column by a `match`, pass its `write()` to a function that has the loop, as bench/large does. Otherwise the compiler repeats the `match` for every row, which can be 30 times slower.

## Where things are
| Files | What they have |
|-|-|
| cadence.stet | All that a game imports, including `System` and `Schedule`. |
| systems, access, plans | Declarations, their conflicts, and the plan. plans.stet imports the modules that sort and stage it. |
| frames, waiting, pacing | Which system may start next, and whether the frame is spread. |
| engines, contexts, loans, commands | Running a system, lending it its data, and buffering its changes. |
| worlds, tables, columns, entities | How the world is stored. |
| proofs/ | Lemmas, and the proofs that the prover has saved. |
| tests/ | Tests that use the package as a game does, and the helpers that all tests share, including the random games and their plain version. `stet test` runs these on one thread, with each module's own .tests file. |
| test/ | Whole programs, for what those tests can't show: real threads, time, memory, and code that mustn't compile. `stet test --scripts` runs them too. |
| demo/, bench/ | A small game, and two benchmarks. |
| NOTES.md | The rules that must always hold, and the finer ones that this page leaves out. |
| package.counts | Branch counts from bench/large, which save a few percent. After changing the busiest code, take them again with `stet build --profile --for-package`, on idle, working and spread frames. |

## Declaring a system
A `System` has a `name`, a function to `run`, and any of these fields.

| Field | What it says |
|-|-|
| `queries` | Which entities it uses. Each `Query` names components in `reads` and `writes`, and filters by `having` and `lacking`. It takes those in `optional_reads` and `optional_writes` if they're there. |
| `reads`, `writes` | Which resources it uses. A resource is a value that the world has one of. |
| `defers` | That it creates, deletes, reshapes or links entities. A sync is put between it and each system that's ordered after it. |
| `asks_for_numbers` | That it calls `spawn_numbered`. It has to defer too. This adds no conflict, wait, ambiguity or sync. |
| `after`, `before`, `groups` | Its order, by the names of systems or of groups. |
| `conditions` | Functions of the world, which all have to be true **as the frame begins** for it to run. To depend on an earlier system of the same frame, return early from `run`. |

`Schedule.new` fails with a `Problem` for an unknown or repeated name, a cycle, a query that can't match or that lacks one of its optional components, or two queries of one system that conflict. `stages()`, `sync_count()` and `ambiguities()` describe the plan. An ambiguity isn't an error, and its two systems run in the order of `stages()`.

| In a system | What it gives |
|-|-|
| `context.tables(n)` | The tables that match query n, or the first query, and aren't empty. Each has `entities()` and `columns`. |
| `context.find(entity, n)` | An entity's table and row among those. |
| `context.resources` | Its resources. Like a column, each has `read()` and `write()`. |
| `context.commands` | `spawn(batch)`, `spawn_numbered(batch)`, `despawn(entity)`, `insert(entity, batch)`, `remove(entity, "name")`, `attach(part, owner)` and `detach(part)`, which take effect at the next sync. |
| `context.links` | Any entity's `owner_of(entity)` and `parts_of(entity)`, as they were when the stage began. These need no declaration. |

Calling `read`, `write` or a command that wasn't declared panics, and so does assigning to a field that wasn't declared as written. A copy of a read-only column or resource is read-only too, even in a field that the system writes, so make one that you'll change with `Column.of(other.read())` or `Resource.of(other.read())`.

Between frames, the `World` has those commands as methods, apart from `spawn_numbered`, since its `spawn` returns the numbers. It also has its own `tables`, `find`, `owner_of`, `parts_of` and `resources`. Copy it to keep a version to roll back to.

## Components that may not be there
One query can move every entity, and add a boost to those that have one.

```stet
import games/cadence { Column, Frame, Job, Query }
import parallel

data Components { position: Column<Int>, speed: Column<Int>, boost: Column<Int> = Column() }
data Resources {}

type System = cadence.System<Components, Resources>
type Context = cadence.Context<Components, Resources>

fn move(edit context: Context) {
  for edit table in context.tables() {
    speeds = table.columns.speed.read()
    for row, edit position in table.columns.position.write() { position += speeds[row] }
    if table.columns.boost.is_present() {
      boosts = table.columns.boost.read()
      for row, edit position in table.columns.position.write() { position += boosts[row] }
    }
  }
}

fn main() {
  query = Query { reads: ["speed"], writes: ["position"], optional_reads: ["boost"] }
  var schedule =
    cadence.Schedule<Components, Resources>([System { name: "move", run: move, queries: [query] }])

  var world = cadence.World<Components, Resources>(Resources {})
  plain = Components { position: Column.of([0]), speed: Column.of([1]) }
  world.spawn(plain)
  world.spawn(Components { ..plain, boost: Column.of([10]) })
  for _ in 0..3 {
    schedule.run_frame_with(
      edit world,
      frame => parallel.work_through(frame, 4, Frame.start_next, Job.run, Frame.finish),
    )
  }

  Console.print("{world.tables.map(table => table.columns.position.read()[0])}")  // [3, 33]
}
```

- The query matches just the entities that it would without its optional components, in the same order. So one that names nothing else matches every entity.
- A table has the component for all of its rows or for none, and `is_present()` says which. Where it isn't there, reading, writing or assigning to it panics, so add it with `insert`.
- `is_present()` panics for a component that the query doesn't read or write, optionally or not. `having` and `lacking` don't count. That goes for a copy of a system's columns too, but not for a batch that you build, or a table of the world itself.
- `optional_writes` can be read too. Writing one of the `optional_reads` panics.
- If the query also names the component in `reads`, `writes` or `having`, it's still required. It can be written if either naming says so.

Any number of systems can optionally read a component at once. **But an optional read still conflicts with a system that writes that component,** unless their filters exclude each other, since they could meet on the same entity. Those two take turns, with no copy of older values for the reader, and `ambiguities()` reports them if nothing orders them. Likewise, two queries of one system are refused if one writes what the other optionally reads, and they can match the same entity.

## Entities that belong together
One system can build a ship with its turrets, and one deletion removes them all.

```stet
import games/cadence { Column, Entity, Frame, Job, Resource }
import parallel

data Components { armor: Column<Int> = Column(), damage: Column<Int> = Column() }
data Resources { fleet: Resource<List<Entity>> = Resource.of([]) }

type System = cadence.System<Components, Resources>
type Context = cadence.Context<Components, Resources>

fn launch(edit context: Context) {
  ship = context.commands.spawn_numbered(Components { armor: Column.of([100]) })[0]
  turrets = context.commands.spawn_numbered(Components { damage: Column.of([3, 5]) })
  for turret in turrets { context.commands.attach(turret, ship) }
  context.resources.fleet.write().push(ship)
}

fn main() {
  var schedule = cadence.Schedule<Components, Resources>([
    System { name: "launch", run: launch, writes: ["fleet"], defers: true, asks_for_numbers: true },
  ])

  var world = cadence.World<Components, Resources>(Resources {})
  schedule.run_frame_with(
    edit world,
    frame => parallel.work_through(frame, 4, Frame.start_next, Job.run, Frame.finish),
  )

  ship = world.resources.fleet.read()[0]
  turrets = world.parts_of(ship)
  world.despawn(ship)
  sunk = turrets.count(turret => world.find(turret) is none)
  Console.print("{sunk} turrets went down with it")  // 2 turrets went down with it
}
```

`spawn_numbered` returns ordinary, final numbers, in row order. The entities still appear at the sync, in their turn among the changes, and until then their numbers find nothing.

- `attach` takes an entity from any earlier owner, and puts it last among the new owner's parts, with its own parts still attached. It does nothing if the entity is gone, or would then own itself at any depth. **If the owner isn't alive, it deletes the entity,** so no turret outlives a ship that another system has just sunk.
- `despawn` deletes each of an entity's parts, in order and in this same way, and then the entity. Indexes are freed in that order.
- When a part is detached or deleted, the rest keep their order. Between frames, `attach` and `detach` return whether a link was made or undone.
- A number that finds nothing has no owner and no parts.

### How numbers are picked
Free numbers wait in a line, which belongs to the world. First come the freed indexes, latest first and each with its next generation. Then come the indexes that have never been used, lowest first, with generation 0.

1. Say that a stage has k systems that declare both `defers` and `asks_for_numbers`, skipped or not. Counting from 0 in the order of `stages()`, the ith is told the numbers at places i, i + k, i + 2k and so on, in the line as it was when the stage began.
2. The sync first takes all the numbers that were told out of the line. The rest keep their order.
3. It then applies the changes. A plain `spawn` takes from the front of the line, as it does between frames, and a deletion adds to the front.

So if two systems ask in a new world, for one entity and for three, they're told 0, and 1, 3 and 5. The line goes on with 2, 4 and 6. No index is lost, and with a steady population the highest stops growing.

But a system that's told n numbers reaches k × n places along the line, and time and memory go by that. So keep huge numbered batches out of a stage where many systems ask.

## Speed
Columns are lent to a system, and never copied. So a frame's overhead grows with the tables that each system is shown, and not with their rows or the size of a value. A large map can be a fixed array.

These are mean times for a frame of bench/large/main.stet, on a shared virtual machine with four cores. It has 500 systems, 64 components, and 100,000 entities in 200 tables, and it creates, deletes or reshapes 1,500 of them in each frame. Go by the ratios, since the times can vary threefold between machines.

| | 1 thread | 2 threads | 4 threads |
|-|-:|-:|-:|
| Systems that only ask for their changes | 1.1 ms | 1.1 ms | 1.1 ms |
| A multiply and an add on every row | 1.8 ms | 1.8 ms | 1.8 ms |
| 200 times that work | 60 ms | 45 ms | 45 ms |

Planning takes 4 ms, and the whole program peaks at 10 to 11 MB. Its heavy systems mostly conflict. Those of bench/main.stet conflict less, and with a million entities run over twice as fast on four threads. Eight heavy systems that don't conflict at all run four times as fast.

| What | Its cost |
|-|-|
| A required component | About 3 ns for each system, in each table that it's shown. |
| An optional component | About 15 ns in each table that has it, and 3 in each that doesn't. |
| An emptied table | Systems don't visit it. A table gives its memory back once it's under a quarter full, apart from room for about 64 rows. |
| A link | Constant time to undo, and to make for an entity with no parts. Otherwise the test for a cycle takes the owner's depth or the size of the entity's own tree, whichever is less. Linking 100,000 entities in a chain or to one owner, and deleting them, takes 6 to 13 ms. |
| A told number | About 20 bytes for each index up to the highest that was told, and 45 if that one has been linked. |
| A numbered batch of 100,000 | Creating, linking and deleting it takes 8 ms and 13 MB if its system is the only one in the stage that asks, 35 ms and 54 MB if it's one of ten, and 80 ms and 450 MB if it's one of a hundred. The first such frame takes up to three times as long. |

### Which frames are spread
Passing a system and its columns to another core can take longer than running it. So a frame is spread only if it takes more than about 20 µs, plus 1 µs for each system and 0.2 µs for each column or read-only resource that's lent. Those are the frame's own systems and loans, whatever ran in the frame before, and a table's entities count as a column. That's about 3 ms for the game above.

The package has no clock, so every 32 frames or so, a spare worker times the frame by counting. That works only if a worker that has finished a job asks for the next while others are still out. `schedule.always_spread()` turns the timing off, and spreads every frame.

## The proofs and tests in full
### What's proved
**Conflicts.** A declaration is taken to mean just the reads, writes and filters that it names. Two systems are found to conflict exactly when one writes what the other touches: either a resource, or a component of an entity that both could match. A system is refused if two of its own queries conflict.

**Optional components.** A query matches the same tables with them as without them. When it gains an optional read, its only new conflicts are with queries that write that component and could match the same entity. A query is refused if it names a component both as optional and in `lacking`. What a system is then shown is only tested.

**The plan.**
- Each system comes once, after all that `before`, `after` and `groups` put ahead of it, directly or through others. A cycle is reported only if no such order exists.
- A sync is planned after each system that defers changes, and before any system that's ordered after it. No placing of syncs that does so has fewer.
- A system waits for an earlier one exactly if they conflict or are ordered. A sync waits for everything before it, and everything after it waits for the sync.
- The pairs that are found ambiguous are exactly those that conflict and have no order, once each.

**A frame that's spread,** for any number of workers and any order in which they finish:
- Two systems that conflict are never running at once, and nothing runs beside a sync.
- A system starts only when all that it waits for has finished or is skipped. So two that conflict always run in the plan's order.
- A skipped system never starts, and nothing waits for it. No system starts twice.
- A worker is refused a job only if nothing could start. The waits can't deadlock: if nothing is running or could start, every system has finished or is skipped.

**A frame that runs in turn** hands out its stages one at a time and in order, each with just its systems that aren't skipped.

Neither kind of frame can end with work left over. That's checked at the end of every frame, which panics otherwise.

**Entities.**
- A new entity's number is no living or deleted entity's, and a deleted number finds nothing, whatever is added, moved or deleted later.
- `spawn` returns just the entities that it made, and `despawn` returns whether there was one to delete.
- After `spawn`, `despawn`, `insert` or `remove`, each living entity is still in exactly one row, which `find` gives, and each table's `size()` is its number of entities. Every entity that isn't being deleted or reshaped stays alive and in its table, though it may be moved to fill a gap.

**Owners and parts.**
- An entity's owner is alive and lists it exactly once, nobody else lists it, and nothing owns itself at any depth.
- `despawn` deletes exactly the entity and what it owns at every depth. Every other entity keeps its owner, and its order among that owner's parts.
- `attach` makes a link exactly if both are alive and the entity wouldn't own itself, and puts it last. If the owner isn't alive, it deletes what `despawn` would. `detach` leaves an entity with no owner, and returns whether it had one. Neither changes any other link, and nor do `spawn`, `insert` and `remove`.

**Told numbers.** These steps are each proved, but that a frame puts them together is only tested.
- No two systems of a stage are dealt the same place in the line of free numbers. No two places have the same index, and none has a living or deleted entity's number.
- The numbers that were told are set aside. A plain `spawn` never takes a number that's set aside, and a numbered batch's rows get the numbers that they're given, in order.

**Where the proofs stop.**
- Those on frames cover which systems are handed out, and when. They don't cover what a system is lent, that a planned sync is carried out, or that a frame comes to an end.
- Those on entities and owners cover the numbers and links in the `World`'s own methods, and not the components. That a frame keeps the same rules, as it lends the world to systems and applies their `commands`, is only tested.
- They say nothing of a call that panics or never returns.
- Those on `Frame` and `World` are proved with the components and resources of the demo, the benchmarks and the programs in test/, and not for every game's.

### What's only tested
Most of this is tested on random games, against a plain version that plans and runs them with none of the package's code. The games use every kind of declaration and command, and components and resources past the 64th. They have up to 140 systems in random interleavings, and up to 500 on one to four real threads, both spread and in turn.
- **That the world and its entity numbers are the same on any number of threads.** The order of conflicting systems is proved, but not that the others can't affect each other.
- **That a told number finds the entity that it was told for,** and is picked as above, with any schedule.
- **That a system is shown an optional component for exactly those of its entities that have it,** each with its own value, and in the same order of tables and rows as without it.
- **That a system is never told that a component is missing from an entity that has it.**
- The order in which a deletion frees indexes, that the walks over parts end, and that a system sees the links as its stage began.
- Passing each `System`'s declaration to the planner, and testing its conditions.
- That a system is lent just what it declared, from just the tables that match, and that it all comes back. That includes `context.find`, and one schedule running several worlds.
- That a job runs its systems, and that each sync takes place and applies their changes in order.
- That a batch makes an entity for each row, that `insert` and `remove` leave it with the right components, that components keep their values as entities move between tables or others are deleted, and the order of tables and rows.
- That `stages()` has the order that NOTES.md gives. The layering and the sort are each proved, but not the two together.
- That valid names and queries are accepted, and the names in a `Problem` or an `Ambiguity`.
- How loans are counted, and that the jobs which time a frame run out, so that it can end.
- Which frames are spread, on workers with a simulated clock.
- That large values and emptied tables don't slow a frame, and that emptied tables give their memory back. Programs in test/ measure those.

### What's checked as it runs
A system panics if it reads, writes, defers or asks for numbers without declaring that, or uses an optional component that isn't there. It also panics if it asks `is_present()` of a component that the query doesn't read or write.

A game's own workers cause a panic if they give a frame back unfinished, or finish a system that the frame doesn't have running. Workers that would finish a job without running it, or run one twice, don't compile, since `Job.run` turns a `Job` into the `Outcome` that `Frame.finish` takes.
