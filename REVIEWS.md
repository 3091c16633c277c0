# Reviews

## 2027-01-08, at 3506c19
One bug was found, and no wrong answer. Times are from `stet build` on four cores.

### Bug: a large fixed array makes every frame slow, and a larger one crashes it
```stet
import cadence { Column, Resource }

type Tiles = [Int; 262144]  // A map of 512 by 512.

data Components { a: Column<Int> = Column() }
data Resources { tiles: Resource<Tiles> }

type System = cadence.System<Components, Resources>
type Context = cadence.Context<Components, Resources>

fn dig(edit context: Context) { context.resources.tiles.write()[5] += 1 }

fn look(edit context: Context) {
  if context.resources.tiles.read()[5] == 0 { panic("lost") }
}

fn main() {
  tiles = Resource<Tiles>.of([0; 262144])
  var world = cadence.World<Components, Resources>(Resources { tiles })
  var schedule = cadence.Schedule<Components, Resources>([
    System { name: "dig", run: dig, writes: ["tiles"] },
    System { name: "look", run: look, reads: ["tiles"], after: ["dig"] },
  ])

  start = Clock.monotonic()
  for _ in 0..200 { schedule.run_frame(edit world) }
  Console.print("{(Clock.monotonic() - start) / 200} a frame")
}
```
**The right answer** is about 1 µs a frame, which is what the same map takes as a `List` or in a `Box`. Each system touches one tile, SPEC.md says that "per-frame overhead must be tiny", and README.md gives no limit on a value's size.

**What it did,** on one thread or four:

| Input | Result |
|-|-|
| As above (2 MB) | About 4 ms a frame |
| The same, with no systems at all | 1.5 ms a frame |
| 1,048,576 tiles (8 MB) | 25 ms a frame |
| 2,097,152 tiles (16 MB) | It builds, and makes the world and the schedule. The first frame ends the program with `stopped: Depth`, "the recursion is too deep". |

Components do it too, though README.md says that columns are never copied. Take one entity, and 100 systems that each read one number from its component, on one thread. A frame takes 0.011 ms with `Column<[Int; 1]>`, 0.72 ms with `Column<[Int; 4096]>` and 6.8 ms with `Column<[Int; 32768]>`.

### For the owner to decide
Each of these was seen. They look deliberate, and most are in README.md or NOTES.md, but each could hurt a game.
1. **A forgotten `optional_reads` is silent.** For a component that the query doesn't name, or names only in `having`, `is_present()` is false even where the table has it. So a system like README's boost just never adds the boost, where `read()` would have panicked.
2. **Two unordered systems that `insert` the same component aren't reported.** If they insert 1 and 2 on one entity, it ends with 2. Declare them the other way round, and it ends with 1. `ambiguities()` is empty both times.
3. **A copy of `commands` can break rule 10.** Save a copy, call `spawn_numbered`, put the copy back to undo that, and call `spawn`. The told number now finds the second entity. Also, attaching to a number that a copy told, ahead of its real `spawn_numbered`, deletes the part.
4. **An emptied table costs time for ever.** With one living entity, and 500 systems whose queries match every table, a frame takes 0.04 ms. It takes 0.18 ms if the world once had 256 combinations of components, 4.5 ms for 4,096 and 230 ms for 65,536.
5. **Askers that ask for nothing still cost.** One numbered batch of 100,000 in each frame, in a stage of 500 askers, reaches index 50 million, and takes about 1 GB and 220 ms a frame. Alone, it takes 6 ms.
6. **A write can be dropped without a panic, against rule 9.** A system keeps a read-only column in a resource. A system of a second new schedule assigns it to the same read-only field, and nothing happens.
7. **Workers that swap two frames' outcomes swap the worlds' values,** with no panic.
8. **An optional read takes turns with that component's writer,** and is reported if unordered, though the ticket asks that it cost no parallelism. This is the open question in NOTES.md.

### What was tried, and held
- README's three examples, in a new project that adds the package with no grants.
- Components that are empty records, optionals, texts, lists, Bools and `Frozen` values, read optionally and checked against a model. That ran for 3,000 frames of random creations, deletions, reshaping, cloned tables and rollbacks, with at most 1, 2, 4 and 256 threads, both paced and always spread.
- Emptying, resizing and assigning optional columns, swapping tables, empty and repeated names, no systems, and the names in a cycle.
- A million entities a frame, in batches of 1, 2, 1,000 and a million, and 100,000 empty batches.
- From 63 to 5,000 systems in groups and in chains of syncs, and 1,000 that all conflict.
- Whether heavy frames get spread when a condition picks them, when they begin late, and when the game sleeps between frames.
