// A game with more components than fit in one word of a signature. c1 and c65 share a sketch's bit.
import cadence { Column, Query }
import ./wide_records { Components, Resources }

type World = cadence.World<Components, Resources>
type System = cadence.System<Components, Resources>
type Context = cadence.Context<Components, Resources>

fn bump(edit context: Context) {
  for edit table in context.tables() {
    for edit value in table.columns.c65.write() { value += 1 }
  }
}

fn promote(edit context: Context) {
  for table in context.tables() {
    for row, entity in table.entities() {
      context.commands.insert(entity, Components { c65: Column.of([table.columns.c1.read()[row]]) })
      context.commands.remove(entity, "c1")
      context.commands.remove(entity, "c64")
    }
  }

  context.commands.spawn(Components {
    c1: Column.of([10]),
    c63: Column.of([7]),
    c64: Column.of([8]),
  })
}

test "components past the 64th are matched, lent and moved like the others" {
  var world = World(Resources {})
  var schedule = cadence.Schedule<Components, Resources>([
    System { name: "promote", run: promote, queries: [Query { reads: ["c1"] }], defers: true },
    System { name: "bump", run: bump, queries: [Query { writes: ["c65"] }] },
  ])

  for _ in 0..4 { schedule.run_frame(edit world) }
  [fresh, promoted] =
    world.tables.filter(table => table.size() > 0) else panic("two tables have rows")
  expect fresh.columns.c64.read() == [8] and not fresh.columns.c65.is_present()
  expect promoted.columns.c65.read() == [12, 11, 10] and promoted.columns.c63.read() == [7, 7, 7]
  expect not promoted.columns.c1.is_present() and not promoted.columns.c64.is_present()
}
