# Reviews

## 2027-01-08, at 3506c19
One bug was found, and no wrong answer. Times are from `stet build` on four cores.

### Bug: a large fixed array makes every frame slow, and a larger one crashes it
```stet
import cadence { Column, Resource }

type Tiles = [Int; 262144]  // A map of 512 by 512.

data Components { a: Column<Int> = Column() }
data Resources { tiles: Resource<Tiles> }

type System = cadence.System<Components, Resources>
type Context = cadence.Context<Components, Resources>

fn dig(edit context: Context) { context.resources.tiles.write()[5] += 1 }

fn look(edit context: Context) {
  if context.resources.tiles.read()[5] == 0 { panic("lost") }
}

fn main() {
  tiles = Resource<Tiles>.of([0; 262144])
  var world = cadence.World<Components, Resources>(Resources { tiles })
  var schedule = cadence.Schedule<Components, Resources>([
    System { name: "dig", run: dig, writes: ["tiles"] },
    System { name: "look", run: look, reads: ["tiles"], after: ["dig"] },
  ])

  start = Clock.monotonic()
  for _ in 0..200 { schedule.run_frame(edit world) }
  Console.print("{(Clock.monotonic() - start) / 200} a frame")
}
```
**The right answer** is about 1 µs a frame, which is what the same map takes as a `List` or in a `Box`. Each system touches one tile, SPEC.md says that "per-frame overhead must be tiny", and README.md gives no limit on a value's size.

**What it did,** on one thread or four:

| Input | Result |
|-|-|
| As above (2 MB) | About 4 ms a frame |
| The same, with no systems at all | 1.5 ms a frame |
| 1,048,576 tiles (8 MB) | 25 ms a frame |
| 2,097,152 tiles (16 MB) | It builds, and makes the world and the schedule. The first frame ends the program with `stopped: Depth`, "the recursion is too deep". |

Components do it too, though README.md says that columns are never copied. Take one entity, and 100 systems that each read one number from its component, on one thread. A frame takes 0.011 ms with `Column<[Int; 1]>`, 0.72 ms with `Column<[Int; 4096]>` and 6.8 ms with `Column<[Int; 32768]>`.

### For the owner to decide
Each of these was seen. They look deliberate, and most are in README.md or NOTES.md, but each could hurt a game.
1. **A forgotten `optional_reads` is silent.** For a component that the query doesn't name, or names only in `having`, `is_present()` is false even where the table has it. So a system like README's boost just never adds the boost, where `read()` would have panicked.
2. **Two unordered systems that `insert` the same component aren't reported.** If they insert 1 and 2 on one entity, it ends with 2. Declare them the other way round, and it ends with 1. `ambiguities()` is empty both times.
3. **A copy of `commands` can break rule 10.** Save a copy, call `spawn_numbered`, put the copy back to undo that, and call `spawn`. The told number now finds the second entity. Also, attaching to a number that a copy told, ahead of its real `spawn_numbered`, deletes the part.
4. **An emptied table costs time for ever.** With one living entity, and 500 systems whose queries match every table, a frame takes 0.04 ms. It takes 0.18 ms if the world once had 256 combinations of components, 4.5 ms for 4,096 and 230 ms for 65,536.
5. **Askers that ask for nothing still cost.** One numbered batch of 100,000 in each frame, in a stage of 500 askers, reaches index 50 million, and takes about 1 GB and 220 ms a frame. Alone, it takes 6 ms.
6. **A write can be dropped without a panic, against rule 9.** A system keeps a read-only column in a resource. A system of a second new schedule assigns it to the same read-only field, and nothing happens.
7. **Workers that swap two frames' outcomes swap the worlds' values,** with no panic.
8. **An optional read takes turns with that component's writer,** and is reported if unordered, though the ticket asks that it cost no parallelism. This is the open question in NOTES.md.

### What was tried, and held
- README's three examples, in a new project that adds the package with no grants.
- Components that are empty records, optionals, texts, lists, Bools and `Frozen` values, read optionally and checked against a model. That ran for 3,000 frames of random creations, deletions, reshaping, cloned tables and rollbacks, with at most 1, 2, 4 and 256 threads, both paced and always spread.
- Emptying, resizing and assigning optional columns, swapping tables, empty and repeated names, no systems, and the names in a cycle.
- A million entities a frame, in batches of 1, 2, 1,000 and a million, and 100,000 empty batches.
- From 63 to 5,000 systems in groups and in chains of syncs, and 1,000 that all conflict.
- Whether heavy frames get spread when a condition picks them, when they begin late, and when the game sleeps between frames.

## 2027-01-08, second review, at 1acfa5a
Two bugs were found, both in which frames get spread. They cost time, and no result was wrong. Times are from `stet build` on four cores.

### Bug: a game that ticks in every other frame is several times slower on four threads than on one
```stet
import cadence { Column, Query, Resource }

type Flag = Column<Int>

data Components { hp: Flag, a: Flag, b: Flag, c: Flag, d: Flag, e: Flag, f: Flag, g: Flag, h: Flag }
data Resources { is_tick: Resource<Bool> = Resource.of(true) }

type World = cadence.World<Components, Resources>
type System = cadence.System<Components, Resources>

fn is_tick(world: World) -> Bool { world.resources.is_tick.read() }

fn look(edit context: cadence.Context<Components, Resources>) {
  if context.tables().any(table => table.columns.hp.read()[0] != 1) { panic("lost") }
}

fn main() {
  var world = World(Resources {})
  x = Flag.of([1])
  for kind in 0..200 {
    entity = world.spawn(Components { hp: x, a: x, b: x, c: x, d: x, e: x, f: x, g: x, h: x })[0]
    for bit, name in ["a", "b", "c", "d", "e", "f", "g", "h"] {
      if (kind >> bit) & 1 == 1 { world.remove(entity, name) }
    }
  }

  base = System { name: "", run: look, queries: [Query { reads: ["hp"] }], conditions: [is_tick] }
  systems = List.filled_by(200, id => System { ..base, name: "{id}" })
  for (period, threads) in [(1, 1), (1, 4), (2, 1), (2, 4)] {
    var schedule = cadence.Schedule<Components, Resources>(systems)
    start = Clock.monotonic()
    for frame in 0..1000 * period {
      world.resources.is_tick.write() = frame % period == 0
      schedule.run_frame(edit world, threads)
    }

    Console.print("1 in {period}, {threads} threads: {(Clock.monotonic() - start) / 1000} a tick")
  }
}
```
**The right answer** is about 0.4 ms a tick in all four runs, since they do the same work. README.md says that short frames stay on one thread, and by its formula this frame is short up to 8 ms.

**What it did,** for each tick:

| Game | Ticks | 1 thread | 4 threads |
|-|-|-:|-:|
| As above | Every frame | 0.38 ms | 0.39 ms |
| As above | Every other frame | 0.37 ms | **1.6 to 3.0 ms** |
| bench/large, one pass | Every frame | 0.55 ms | 0.55 ms |
| bench/large, one pass | Every other frame | 0.55 ms | **3.0 ms** |

For bench/large, each system was given such a condition, and one empty system ran in every frame. The program above is as slow on two threads, or with a tick in every third frame. With 100 tables, it isn't slowed.

### Bug: workers that take jobs in batches never get a long frame spread, after the second
```stet
import cadence { Resource }
import parallel

data Components {}
data Resources { seed: Resource<u64> = Resource.of(1) }

type System = cadence.System<Components, Resources>
type Frame = cadence.Frame<Components, Resources>

type Slot {
  job: cadence.Job<Components, Resources>?,
  outcome: cadence.Outcome<Components, Resources>? = none,
}

fn in_batches(take frame: Frame) -> Frame {
  loop {
    var slots = List<Slot>()
    while frame.start_next() is some(job) { slots.push(Slot { job }) }
    if slots.is_empty() { return frame }
    parallel.parts(edit slots, List.filled_by(slots.size + 1, at => at), (_, edit own) => {
      if own[0].job.take() is some(job) { own[0].outcome = job.run() }
    })

    for edit slot in slots { frame.finish(slot.outcome.take() else panic("it ran")) }
  }
}

fn think(edit context: cadence.Context<Components, Resources>) {
  var x = context.resources.seed.read()
  for _ in 0..4_000_000 { x = (x *% 0x9e37_79b9_7f4a_7c15).rotate_left(7) }
  if x == 0 { panic("lost") }
}

fn main() {
  var world = cadence.World<Components, Resources>(Resources {})
  systems = List.filled_by(4, id => System { name: "{id}", run: think, reads: ["seed"] })
  var schedule = cadence.Schedule<Components, Resources>(systems)
  for _ in 0..1000 {
    start = Clock.monotonic()
    schedule.run_frame_with(edit world, in_batches)
    Console.print("{(Clock.monotonic() - start).ms()} ms")
  }
}
```
**The right answer** is under 5 ms a frame, as with `parallel.work_through`, or with these workers and `always_spread()`. The four systems don't conflict, and by README.md a frame like this is spread once it takes about 25 µs. The workers do all that `run_frame_with` asks: they "start, run and finish jobs until there are no more".

**What it did:** it spread the first two frames. Each of the other 998 took about 19 ms, as on one thread, with no warning.

### For the owner to decide
Each of these was seen, and none is in the first review's list.
1. **An emptied table keeps its memory.** Take 100,000 entities with at most nine Ints each, and move them all from one combination of components to the next, by `insert` and `remove`. The program peaks at 13 MB after 2 combinations, 122 MB after 32 and 935 MB after 200.
2. **Components that nothing uses slow every frame.** With 200 systems that each read one column of 200 tables, a frame takes 0.36 ms if the game declares 9 components, 1.1 ms for 128 and 4.6 ms for 512. README.md says only that the overhead grows with the tables.
3. **A skipped system can hold up its successor, against rule 3,** since skipping moves no system to another stage. Let `next` come after a skipped system, and let an unrelated system defer. Both take 4.7 ms. A frame takes 4.9 ms, but 9.6 ms if the skipped system declares `defers`.
4. **Short frames suffer on a busy machine.** With a busy loop on each core, bench/large with one pass takes 0.6 to 0.7 ms on one thread, and 0.7 to 2.2 ms on four. README.md warns only of 30%, for heavy frames.
5. **One schedule is slower for two worlds whose tables were made in different orders.** With 500 systems and 256 tables, and the worlds taking turns, a frame takes 0.50 ms instead of 0.19.

### What was tried, and held
- Twelve of the tests' random games, with 10 to 175 systems, built natively and as libraries for JavaScript, Wasm and Python. All had the same entity numbers, and the plain version's worlds.
- The same games in concurrent tasks, in `tasks.isolated`, from four Python threads, and after other games were stopped in the middle of a frame by a CPU limit.
- Systems that each run a world and a schedule of their own, that call `parallel` themselves, or that recurse 200,000 deep on a worker.
- A game with no components, components that are ranged Ints or Maps, and a batch that's kept in a resource and spawned again and again.
- A million spread frames with no growth in memory, and 60,000 frames that make over 2^32 loans.
- Hidden copies: `find` across two queries for 40,000 entities, and large lists bound to `run` or to a condition.
- Systems that are heavy in one frame of 4, 6 or 10, by a condition or by returning early. Those frames were spread.
- A cycle of 100,000 systems, a system that's ordered after its own group, and `stet release` of a program that adds the package.
