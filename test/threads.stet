// A test has only one thread, so this plays random games on real ones, and compares their worlds
// with each other and with the plain version's.

import random
import ../tests/plain { PlainWorld }
import ../tests/plain_plan { PlainPlan }
import ../tests/random_game { World, random_recipes, schedule_of, snapshot }
import ../tests/wide_records { Resources }

fn main() -> u8 {
  for seed, system_count in [3, 10, 30, 70, 200, 500] {
    var rng = random.new(u64(seed))
    plan = PlainPlan(random_recipes(edit rng, system_count))
    var schedule = schedule_of(plan.recipes), model = PlainWorld {}
    var spreading = copy schedule
    spreading.always_spread()
    var paced = List.filled(4, schedule), worlds = List.filled(8, World(Resources {}))
    for frame in 0..200 {
      for helpers in 0..4 {
        spreading.run_frame(edit worlds[helpers], max_threads: 1 + helpers)
        paced[helpers].run_frame(edit worlds[4 + helpers], max_threads: 1 + helpers)
      }

      model.run_frame(plan)
      row_order = snapshot(worlds[0]).entities.keys()
      for found in worlds.map(snapshot) {
        if found != model.state or found.entities.keys() != row_order {
          Log.line("with {system_count} systems, the worlds differ after frame {frame}")
          return 1
        }
      }
    }

    Console.print("{system_count} systems agree on {snapshot(worlds[0]).entities.size} entities")
  }

  0
}
