// Tables that have been emptied cost neither memory nor time.

import unix { Process }
import ../tests/combinations {
  Resources, Schedule, World, batch_of, health_of, health_readers, reshape,
}
import ../tests/timing { fastest, is_about_as_quick }

const max_peak_mb = 60

// The peak is the whole program's, so once it's too high, every later check fails too.
fn has_stayed_small(label: Str) -> Bool {
  :ok(_, _, peak) = Process.resource_usage() else panic("a process can read its own usage")
  Console.print("{label}: the peak is {peak >> 20} MB")
  peak >> 20 < max_peak_mb
}

// Moves 100,000 entities through 200 combinations.
fn migrate(leaves_one_behind: Bool) {
  var world = World(Resources {})
  herd = world.spawn(batch_of(0, rows: 100_000))
  for combination in 1..200 {
    if leaves_one_behind { world.spawn(batch_of(combination - 1)) }
    for entity in herd { reshape(edit world, entity, combination - 1, combination) }
  }

  for health, entity in herd {
    if health_of(world, entity) != health { panic("an entity lost its number or its health") }
  }
}

// The world has one living entity.
fn time_frame(emptied: Size) -> Duration {
  var world = World(Resources {}), schedule = Schedule(health_readers(500))
  world.spawn(batch_of(0))
  for combination in 1..=emptied { world.despawn(world.spawn(batch_of(combination))[0]) }
  fastest(200, () => schedule.run_frame(edit world, max_threads: 1))
}

fn main() -> u8 {
  var passes = is_about_as_quick("4,095 emptied tables", time_frame(4095), time_frame(0))
  for leaves_one_behind in [false, true] {
    migrate(leaves_one_behind)
    passes &= has_stayed_small("a herd that moves")
  }

  if passes { 0 } else { 1 }
}
