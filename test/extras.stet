// One query optionally reads eight components, in a table for each of their 256 combinations. It's
// run with one entity in each table and then with a million in all.

import cadence { Query }
import ../tests/combinations { Context, Resources, Schedule, System, World, batch_of }

const extra_count = 8
const table_count = 1 << extra_count

fn add_extras(edit context: Context) {
  for edit table in context.tables() {
    for number in 0..extra_count {
      if not table.columns.extra(number).is_present() { continue }
      amounts = copy table.columns.extra(number).read()
      for row, edit health in table.columns.health.write() { health += amounts[row] }
    }
  }
}

fn total_health(world: World) -> Int {
  world.tables.sum(table => table.columns.health.read().sum())
}

// Whether each entity has gained its number of extras in each frame.
fn has_gained(world: World, rows: Size, frames: Size) -> Bool {
  world.tables.all(
    table => table.entities().size == rows and every row in 0..rows {
      combination = table.entities()[row].index / rows
      table.columns.health.read()[row] == row + frames * u64(combination).count_ones()
    }
  )
}

fn main() -> u8 {
  query = Query {
    writes: ["health"],
    optional_reads: List.filled_by(extra_count, number => "e{number}"),
  }

  for rows in [1, 4096] {
    var world = World(Resources {})
    for combination in 0..table_count { world.spawn(batch_of(combination, rows)) }
    first_total = total_health(world)
    var schedule = Schedule([System { name: "add", run: add_extras, queries: [query] }])
    for frames in 1..=3 {
      start = Clock.monotonic()
      schedule.run_frame(edit world)
      elapsed = Clock.monotonic() - start
      gain = total_health(world) - first_total
      Console.print("{rows} in each table: the gain is {gain} after {elapsed}")
      if gain != 1024 * rows * frames or not has_gained(world, rows, frames) { return 1 }
    }
  }

  0
}
