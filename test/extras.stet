// One query optionally reads eight components, in a table for each of their 256 combinations. It's
// run with one entity in each table and then with a million in all.

import cadence { Column, Query }

const extra_count = 8
const table_count = 1 << extra_count

data Components {
  position: Column<Int>,
  e0: Column<Int> = Column(),
  e1: Column<Int> = Column(),
  e2: Column<Int> = Column(),
  e3: Column<Int> = Column(),
  e4: Column<Int> = Column(),
  e5: Column<Int> = Column(),
  e6: Column<Int> = Column(),
  e7: Column<Int> = Column(),
}

data Resources {}

type World = cadence.World<Components, Resources>
type System = cadence.System<Components, Resources>
type Context = cadence.Context<Components, Resources>

fn Components.extra(self, number: Size) -> edit Column<Int> {
  match number {
    0 => @e0
    1 => @e1
    2 => @e2
    3 => @e3
    4 => @e4
    5 => @e5
    6 => @e6
    7 => @e7
    else => panic("no such extra")
  }
}

fn extras_in(combination: Size) -> List<Size> {
  List<Size>
    .filled_by(extra_count, number => number)
    .filter(number => (combination >> number) % 2 == 1)
}

fn add_extras(edit context: Context) {
  for edit table in context.tables() {
    for number in 0..extra_count {
      if not table.columns.extra(number).is_present() { continue }
      amounts = copy table.columns.extra(number).read()
      for row, edit position in table.columns.position.write() { position += amounts[row] }
    }
  }
}

fn new_world(rows: Size) -> World {
  var world = World(Resources {})
  for combination in 0..table_count {
    var batch = Components { position: Column.of(List.filled(rows, 0)) }
    for number in extras_in(combination) { batch.extra(number) = Column.of(List.filled(rows, 1)) }
    world.spawn(batch)
  }

  world
}

// Whether each entity has moved by its number of extras in each frame.
fn has_moved(world: World, rows: Size, frames: Size) -> Bool {
  world.tables.all(
    table => table.entities().size == rows and every row in 0..rows {
      combination = table.entities()[row].index / rows
      table.columns.position.read()[row] == frames * extras_in(combination).size
    }
  )
}

fn main() -> u8 {
  query = Query {
    writes: ["position"],
    optional_reads: List.filled_by(extra_count, number => "e{number}"),
  }

  for rows in [1, 4096] {
    var world = new_world(rows)
    var schedule = cadence.Schedule<Components, Resources>([
      System { name: "add", run: add_extras, queries: [query] },
    ])

    for frames in 1..=3 {
      start = Clock.monotonic()
      schedule.run_frame(edit world)
      elapsed = Clock.monotonic() - start
      total = world.tables.sum(table => table.columns.position.read().sum())
      Console.print("{rows} in each table: the total is {total} after {elapsed}")
      if total != 1024 * rows * frames or not has_moved(world, rows, frames) { return 1 }
    }
  }

  0
}
