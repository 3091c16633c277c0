import runtime
import sim
import tasks
import ./cadence { Column, Schedule, System }

data Parts { mass: Column<Int> = Column() }
data NoResources {}

type Game { schedule: Schedule<Parts, NoResources>, world: World<Parts, NoResources> }

fn idle(edit _context: Context<Parts, NoResources>) {}

fn has_tables(world: World<Parts, NoResources>) -> Bool { not world.tables.is_empty() }

// Its two systems share a stage, so a job that has both shows that a frame runs in turn.
fn Game.new() -> Game {
  var world = World<Parts, NoResources>(NoResources {})
  world.spawn(Parts { mass: Column.of([1]) })
  systems =
    ["a", "b"].map(name => System<Parts, NoResources> { name, run: idle, conditions: [has_tables] })
  Game { schedule: Schedule(systems), world }
}

// Who works on a frame. Slow systems outlast the hourglass, and quick ones finish before any grain.
type Crew = alone | quick | slow

// Returns S for each frame that's spread, and t for each that runs in turn.
fn Game.play(edit self, crew: Crew, frames: Size) -> Text {
  var courses = ""
  for _ in 0..frames {
    var is_in_turn = false, running = List<Job<Parts, NoResources>>()
    @schedule.run_frame_with(edit @world, frame => {
      loop {
        while (crew is not :alone or running.is_empty()) and frame.start_next() is some(job) {
          if job.systems().size > 1 { is_in_turn = true }
          running.push(job)
        }

        if running.is_empty() { return frame }
        next = running.find_where(job => job.systems().is_empty() == (crew is :slow)) else 0
        frame.finish(running.remove(next).run())
      }
    })

    courses.add(if is_in_turn { "t" } else { "S" })
  }

  courses
}

test "the first frame is spread, and the next expects as many workers as the last had" {
  var game = Game()
  expect game.play(:alone, 3) == "Stt"
  expect game.play(:slow, 3) == "tSS"
  expect game.play(:alone, 3) == "Stt"
}

test "a frame that runs nothing doesn't count as having one worker" {
  var game = Game()
  _ = game.play(:slow, each(0, 2))
  world = replace(edit game.world, World<Parts, NoResources>(NoResources {}))
  _ = game.play(:slow, 1)
  game.world = world
  expect game.play(:slow, 2) == "SS"
}

test "with workers to spare, short frames run in turn, and long ones are spread within 32" {
  var game = Game()
  expect game.play(:quick, 10) == "SStttttttt"
  expect game.play(:slow, 40).ends_with("SSSSSSSS")
}

test "always_spread spreads every later frame" {
  var game = Game()
  _ = game.play(each(Crew.all), each(0, 3))
  game.schedule.always_spread()
  expect game.play(each(Crew.all), 5) == "SSSSS"
}

test "workers that give a frame back too early panic" {
  earlier_frames = each(0, 1)  // The first frame is spread, and the next runs in turn.
  takes_job = each(false, true)
  sim.allow_panics(1)
  expect tasks.isolated(() => {
    var game = Game()
    _ = game.play(:alone, earlier_frames)
    game.schedule.run_frame_with(edit game.world, frame => {
      if takes_job { _ = frame.start_next() }
      frame
    })
  }) fails tasks.StopReport(_)

  expect (try runtime.last_stop()).message.contains("before all of its systems had finished")
}
