// A frame is either spread or run in turn, and the two lend a system its data in different ways. So
// a test of what a system can do tries each course.

import ../cadence { Schedule, System, World }
import ../cells { Fields }
import ../components { Columns }

pub type Course = spread | in_turn

// Returns a schedule whose frames all take this course, when they're run on one thread.
//
// Frames are spread until one has run a system, and so has seen that there's only one worker. So
// that frame is rehearsed here, on a world with no entities, which the systems have to allow.
pub fn Course.schedule<C: Columns, R: Fields>(
  self,
  systems: [System<C, R>],
  resources: R,
) -> Schedule<C, R> {
  var schedule = Schedule<C, R>(systems)
  match self {
    :spread => schedule.always_spread()
    :in_turn => {
      var empty = World<C, R>(resources)
      is_any_due = systems.any(system => system.conditions.all(holds => holds(empty)))
      if not (is_any_due or systems.is_empty()) { panic("a rehearsal can't skip every system") }
      schedule.run_frame(edit empty, max_threads: 1)
    }
  }

  schedule
}

pub fn Course.play<C: Columns, R: Fields>(
  self,
  edit world: World<C, R>,
  systems: [System<C, R>],
  frames: Size = 1,
) {
  var schedule = @schedule(systems, world.resources)
  for _ in 0..frames { schedule.run_frame(edit world, max_threads: 1) }
}
