// A game with more components than fit in one word of a signature. c1 and c65 share a sketch's bit.
import cadence { Column, Query }

data Components {
  c0: Column<Int> = Column(),
  c1: Column<Int> = Column(),
  c2: Column<Int> = Column(),
  c3: Column<Int> = Column(),
  c4: Column<Int> = Column(),
  c5: Column<Int> = Column(),
  c6: Column<Int> = Column(),
  c7: Column<Int> = Column(),
  c8: Column<Int> = Column(),
  c9: Column<Int> = Column(),
  c10: Column<Int> = Column(),
  c11: Column<Int> = Column(),
  c12: Column<Int> = Column(),
  c13: Column<Int> = Column(),
  c14: Column<Int> = Column(),
  c15: Column<Int> = Column(),
  c16: Column<Int> = Column(),
  c17: Column<Int> = Column(),
  c18: Column<Int> = Column(),
  c19: Column<Int> = Column(),
  c20: Column<Int> = Column(),
  c21: Column<Int> = Column(),
  c22: Column<Int> = Column(),
  c23: Column<Int> = Column(),
  c24: Column<Int> = Column(),
  c25: Column<Int> = Column(),
  c26: Column<Int> = Column(),
  c27: Column<Int> = Column(),
  c28: Column<Int> = Column(),
  c29: Column<Int> = Column(),
  c30: Column<Int> = Column(),
  c31: Column<Int> = Column(),
  c32: Column<Int> = Column(),
  c33: Column<Int> = Column(),
  c34: Column<Int> = Column(),
  c35: Column<Int> = Column(),
  c36: Column<Int> = Column(),
  c37: Column<Int> = Column(),
  c38: Column<Int> = Column(),
  c39: Column<Int> = Column(),
  c40: Column<Int> = Column(),
  c41: Column<Int> = Column(),
  c42: Column<Int> = Column(),
  c43: Column<Int> = Column(),
  c44: Column<Int> = Column(),
  c45: Column<Int> = Column(),
  c46: Column<Int> = Column(),
  c47: Column<Int> = Column(),
  c48: Column<Int> = Column(),
  c49: Column<Int> = Column(),
  c50: Column<Int> = Column(),
  c51: Column<Int> = Column(),
  c52: Column<Int> = Column(),
  c53: Column<Int> = Column(),
  c54: Column<Int> = Column(),
  c55: Column<Int> = Column(),
  c56: Column<Int> = Column(),
  c57: Column<Int> = Column(),
  c58: Column<Int> = Column(),
  c59: Column<Int> = Column(),
  c60: Column<Int> = Column(),
  c61: Column<Int> = Column(),
  c62: Column<Int> = Column(),
  c63: Column<Int> = Column(),
  c64: Column<Int> = Column(),
  c65: Column<Int> = Column(),
}

data Resources {}

type World = cadence.World<Components, Resources>
type System = cadence.System<Components, Resources>
type Context = cadence.Context<Components, Resources>

fn bump(edit context: Context) {
  for edit table in context.tables() {
    for edit value in table.columns.c65.write() { value += 1 }
  }
}

fn promote(edit context: Context) {
  for table in context.tables() {
    for row, entity in table.entities() {
      context.commands.insert(entity, Components { c65: Column.of([table.columns.c1.read()[row]]) })
      context.commands.remove(entity, "c1")
      context.commands.remove(entity, "c64")
    }
  }

  context.commands.spawn(Components {
    c1: Column.of([10]),
    c63: Column.of([7]),
    c64: Column.of([8]),
  })
}

test "components past the 64th are matched, lent and moved like the others" {
  var world = World(Resources {})
  var schedule = cadence.Schedule<Components, Resources>([
    System { name: "promote", run: promote, queries: [Query { reads: ["c1"] }], defers: true },
    System { name: "bump", run: bump, queries: [Query { writes: ["c65"] }] },
  ])

  for _ in 0..4 { schedule.run_frame(edit world) }
  [fresh, promoted] =
    world.tables.filter(table => table.size() > 0) else panic("two tables have rows")
  expect fresh.columns.c64.read() == [8] and not fresh.columns.c65.is_present()
  expect promoted.columns.c65.read() == [12, 11, 10] and promoted.columns.c63.read() == [7, 7, 7]
  expect not promoted.columns.c1.is_present() and not promoted.columns.c64.is_present()
}
