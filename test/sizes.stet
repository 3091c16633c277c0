// Links and deletes 100,000 entities in the shapes that could take quadratic time, or use up the
// stack. Each takes milliseconds.

import cadence { Column, Entity }

const count = 100_000
const time_limit = 1s

data Components { mass: Column<Int> }
data Resources {}

type World = cadence.World<Components, Resources>

table Shape         | survivors: Int {
  chain_from_top    | 0
  chain_from_bottom | 0
  chain_of_pairs    | 0
  fan               | 1
  fan_from_middle   | 1
}

fn spawn(edit world: World, rows: Size) -> List<Entity> {
  world.spawn(Components { mass: Column.of(List.filled(rows, 0)) })
}

fn play(edit world: World, shape: Shape) {
  made = spawn(edit world, count)
  match shape {
    :chain_from_top => for at in 1..count { world.attach(made[at], made[at - 1]) }
    :chain_from_bottom => for at in reverse 1..count { world.attach(made[at], made[at - 1]) }
    :chain_of_pairs => for first in [1, 2] {
      for at in first..count by 2 { world.attach(made[at], made[at - 1]) }
    }
    :fan | :fan_from_middle => {
      owner = spawn(edit world, 1)[0]
      for part in made { world.attach(part, owner) }
      first = if shape is :fan { 0 } else { count / 2 }
      for part in made[first..] + made[..first] { world.despawn(part) }
      if not world.parts_of(owner).is_empty() { panic("a deleted part is still listed") }
    }
  }

  world.despawn(made[0])
}

fn main() -> u8 {
  for shape in Shape.all {
    var world = World(Resources {})
    start = Clock.monotonic()
    play(edit world, shape)
    elapsed = Clock.monotonic() - start
    survivors = world.tables[0].size()
    Console.print("{shape.name} took {elapsed}, and left {survivors}")
    if survivors != shape.survivors or elapsed > time_limit { return 1 }
  }

  0
}
