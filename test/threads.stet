// A test has only one thread, so this plays random games on real ones, and compares their worlds.

import random
import ../tests/random_game { World, random_recipes, schedule_of, snapshot }
import ../tests/wide_records { Resources }

fn main() -> u8 {
  for seed, system_count in [3, 10, 30, 70, 200, 500] {
    var rng = random.new(u64(seed))
    var schedule = schedule_of(random_recipes(edit rng, system_count))
    var spreading = copy schedule
    spreading.always_spread()
    var paced = List.filled(4, schedule), worlds = List.filled(8, World(Resources {}))
    for frame in 0..200 {
      for helpers in 0..4 {
        spreading.run_frame(edit worlds[helpers], max_threads: 1 + helpers)
        paced[helpers].run_frame(edit worlds[4 + helpers], max_threads: 1 + helpers)
      }

      expected = snapshot(worlds[0])
      for found in worlds.map(snapshot) {
        if found != expected or found.entities.keys() != expected.entities.keys() {
          Log.line("with {system_count} systems, the worlds differ after frame {frame}")
          return 1
        }
      }
    }

    Console.print("{system_count} systems agree on {snapshot(worlds[0]).entities.size} entities")
  }

  0
}
