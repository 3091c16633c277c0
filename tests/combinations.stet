// A game whose entities have health, and any combination of twelve other components.

import cadence { Column, Entity, Query, Resource }

const extra_count = 12

pub data Components {
  health: Column<Int> = Column(),
  e0: Column<Int> = Column(),
  e1: Column<Int> = Column(),
  e2: Column<Int> = Column(),
  e3: Column<Int> = Column(),
  e4: Column<Int> = Column(),
  e5: Column<Int> = Column(),
  e6: Column<Int> = Column(),
  e7: Column<Int> = Column(),
  e8: Column<Int> = Column(),
  e9: Column<Int> = Column(),
  e10: Column<Int> = Column(),
  e11: Column<Int> = Column(),
}

pub data Resources {
  frame: Resource<Size> = Resource.of(0),
  shown: Resource<List<List<Entity>>> = Resource.of([]),
}

pub type World = cadence.World<Components, Resources>
pub type System = cadence.System<Components, Resources>
pub type Context = cadence.Context<Components, Resources>
pub type Schedule = cadence.Schedule<Components, Resources>

pub fn Components.extra(self, number: Size) -> edit Column<Int> {
  match number {
    0 => @e0
    1 => @e1
    2 => @e2
    3 => @e3
    4 => @e4
    5 => @e5
    6 => @e6
    7 => @e7
    8 => @e8
    9 => @e9
    10 => @e10
    11 => @e11
    else => panic("no such extra")
  }
}

// A combination has a bit for each extra component.
fn has_extra(combination: Int, number: Size) -> Bool { (combination >> number) % 2 == 1 }

fn extras_of(combination: Int, rows: Size) -> Components {
  var batch = Components {}
  for number in 0..extra_count {
    if has_extra(combination, number) { batch.extra(number) = Column.of(List.filled(rows, 1)) }
  }

  batch
}

// Each row's health is its position in the batch, and each extra is 1.
pub fn batch_of(combination: Size, rows: Size = 1) -> Components {
  Components { ..extras_of(combination, rows), health: Column.of(List.filled_by(rows, row => row)) }
}

pub fn reshape(edit world: World, entity: Entity, from: Size, to: Size) {
  if to & ~from != 0 { world.insert(entity, extras_of(to & ~from, rows: 1)) }
  for number in 0..extra_count {
    if has_extra(from & ~to, number) { world.remove(entity, "e{number}") }
  }
}

pub fn health_readers(count: Size) -> List<System> {
  List.filled_by(count, id => System {
    name: "{id}",
    run: read_health,
    queries: [Query { reads: ["health"] }],
  })
}

fn read_health(edit context: Context) {
  if context.tables().any(table => table.columns.health.read()[0] < 0) { panic("health was lost") }
}
