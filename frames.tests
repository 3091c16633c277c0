import random { Rng }
import ./cadence { Query, Schedule, System }
import ./tests/combinations { Components, Resources, batch_of, health_readers }
import ./tests/courses
import ./tests/panics { expect_panic }
import ./tests/workers { play_workers }

type Game { schedule: Schedule<Components, Resources>, world: World<Components, Resources> }

fn idle(edit _context: Context<Components, Resources>) {}

fn has_tables(world: World<Components, Resources>) -> Bool { not world.tables.is_empty() }

fn two_systems() -> List<System<Components, Resources>> {
  ["a", "b"].map(name => System<Components, Resources> { name, run: idle })
}

// Its two systems share a stage, so a job that has both shows that a frame runs in turn.
fn Game.new() -> Game {
  var world = World<Components, Resources>(Resources {})
  world.spawn(batch_of(0))
  systems = two_systems().map(system => System { ..system, conditions: [has_tables] })
  Game { schedule: Schedule(systems), world }
}

// Who works on a frame. Slow systems outlast the hourglass, and quick ones finish before any grain.
type Crew = alone | quick | slow

// Returns S for each frame that's spread, and t for each that runs in turn.
fn Game.play(edit self, crew: Crew, frames: Size) -> Text {
  workers = if crew is :alone { 1 } else { cadence.all_threads }
  var shown = ""
  for _ in 0..frames {
    var is_in_turn = false
    @schedule.run_frame_with(edit @world, frame => play_workers(frame, workers, (edit running) => {
      if running.any(job => job.systems().size > 1) { is_in_turn = true }
      next = running.find_where(job => job.systems().is_empty() == (crew is :slow)) else 0
      [running.remove(next)]
    }))

    shown.add(if is_in_turn { "t" } else { "S" })
  }

  shown
}

test "the first frame is spread, and the next expects as many workers as the last had" {
  var game = Game()
  expect game.play(:alone, 3) == "Stt"
  expect game.play(:slow, 3) == "tSS"
  expect game.play(:alone, 3) == "Stt"
}

test "a frame that runs nothing doesn't count as having one worker" {
  var game = Game()
  _ = game.play(:slow, each(0, 2))
  world = replace(edit game.world, World<Components, Resources>(Resources {}))
  _ = game.play(:slow, 1)
  game.world = world
  expect game.play(:slow, 2) == "SS"
}

test "with workers to spare, short frames run in turn, and long ones are spread within 32" {
  var game = Game()
  expect game.play(:quick, 10) == "SStttttttt"
  expect game.play(:slow, 40).ends_with("SSSSSSSS")
}

test "always_spread spreads every later frame" {
  var game = Game()
  _ = game.play(each(Crew.all), each(0, 3))
  game.schedule.always_spread()
  expect game.play(each(Crew.all), 5) == "SSSSS"
}

test "a schedule that the tests make for a course takes it in every frame" {
  course = each(courses.Course.all)
  var world = World<Components, Resources>(Resources {})
  var schedule = course.schedule(two_systems(), Resources {})
  for _ in 0..40 {
    schedule.run_frame_with(edit world, frame => {
      expect (frame.course is :spread) == (course is :spread)
      play_workers(frame, 1, (edit running) => running.take())
    })
  }
}

test "workers that give a frame back too early panic" {
  course = each(courses.Course.all)
  takes_job = each(false, true)
  expect_panic("before all of its systems had finished", () => {
    var world = World<Components, Resources>(Resources {})
    var schedule = course.schedule(two_systems(), Resources {})
    schedule.run_frame_with(edit world, frame => {
      if takes_job { _ = frame.start_next() }
      frame
    })
  })
}

// Workers on a simulated clock.
type Simulation {
  schedule: combinations.Schedule,
  world: combinations.World,
  costs: List<Size>,  // Each system's time, in nanoseconds.
  workers: Size = 4,
  habit: Habit = :steady,
}

// Steady workers ask for a job whenever they finish one. The others first finish their whole batch,
// in the order that its jobs ended or were taken.
type Habit = steady | batches_as_ended | batches_as_taken

// Plays the frame with this number, and returns whether it was spread.
fn Simulation.spreads(edit self, number: Size) -> Bool {
  @world.resources.frame.write() = number
  (costs, workers, habit) = (@costs, @workers, @habit)
  var is_spread = false, now = 0, ends = List<Int>()  // When each running job will end.
  @schedule.run_frame_with(edit @world, frame => {
    is_spread = frame.course is :spread
    play_workers(frame, workers, (edit running) => {
      for job in running[ends.size..] {
        cost = if job.work is :grain(grain) { grain.ns } else { job.systems().sum(id => costs[id]) }
        ends.push(now + cost)
      }

      List.filled_by(if habit is :steady { 1 } else { running.size }, _ => {
        soonest = ends.find_min_by(end => end) else panic("a job is running")
        next = if habit is :batches_as_taken { 0 } else { soonest }
        now = max(now, ends.remove(next))
        running.remove(next)
      })
    })
  })

  is_spread
}

fn is_due(world: combinations.World, period: Size, phase: Size) -> Bool {
  world.resources.frame.read() % period == phase
}

fn rest(edit _context: combinations.Context) {}

// Its systems each read health from every table, in one frame of each period.
fn ticking_game(systems: Size, tables: Size, cost: Size, period: Size) -> Simulation {
  var world = combinations.World(Resources {})
  for combination in 0..tables { world.spawn(batch_of(combination)) }
  var declared = health_readers(systems)
  for edit system in declared { system.conditions = [is_due(_, period, Size(0))] }
  if each(false, true) { declared.push(System { name: "empty", run: rest }) }
  Simulation { schedule: Schedule(declared), world, costs: List.filled(systems, cost) + [0] }
}

// Returns whether each tick was spread, after the first few.
fn Simulation.later_ticks(edit self, period: Size) -> List<Bool> {
  var ticks = List<Bool>()
  for number in each(0, 1)..80 {
    is_spread = @spreads(number)
    if number % period == 0 { ticks.push(is_spread) }
  }

  ticks[2..]
}

test "a short tick stays on one thread, however many frames come between ticks" {
  period = each(1, 2, 3)
  var game = ticking_game(systems: 50, tables: 200, cost: 5_000, period)
  expect not game.later_ticks(period).has(true)
}

test "a long tick is spread, however many frames come between ticks" {
  period = each(1, 2, 3)
  var game = ticking_game(systems: 4, tables: 1, cost: 5_000_000, period)
  expect not game.later_ticks(period).has(false)
}

test "workers that take all of the ready jobs as a batch get long frames spread" {
  var game = ticking_game(systems: 4, tables: 1, cost: 5_000_000, period: 1)
  game.workers = cadence.all_threads
  game.habit = :batches_as_taken
  for number in 0..1000 { expect game.spreads(number) }
}

type WorkerCount = Int where 2 <= it <= 12
type SystemCount = Int where 2 <= it <= 12
type Period = Int where 1 <= it <= 4

test "whatever the workers' number and habit, ticks that grow long are spread, and stay so" (
  workers: WorkerCount,
  earlier_habit: Habit,
  habit: Habit,
  systems: SystemCount,
  period: Period,
  short_frames: u8,
) {
  var game = ticking_game(systems, tables: 2, cost: 100, period)
  game.workers = workers
  game.habit = earlier_habit
  for number in 0..short_frames { _ = game.spreads(number) }

  game.habit = habit
  game.costs[..systems].fill(5_000_000)
  for number in 0..600 {
    // README.md allows 256 frames to notice, and the next tick is the one that's timed.
    expect game.spreads(number) or number % period != 0 or number <= 256 + period
  }
}

const kind_count = 3

// One kind of frame, which has systems and tables of its own. Fleeting entities are created as the
// frame begins, and deleted as it ends.
data Kind { id: Size, systems: Size, tables: Size, is_fleeting: Bool, is_long: Bool }

fn Kind.draw(edit rng: Rng, id: Size) -> Kind {
  Kind {
    id,
    systems: 4 + rng.below(12),
    tables: 1 << rng.below(8),
    is_fleeting: rng.below(2) == 0,
    is_long: rng.below(2) == 0,
  }
}

fn Kind.batches(self) -> List<Components> {
  List.filled_by(@tables, table => batch_of((256 << @id) + table))
}

fn fill(edit context: combinations.Context, kind: Kind) {
  for batch in kind.batches() { context.commands.spawn(batch) }
}

fn clear(edit context: combinations.Context) {
  for table in context.tables() { context.commands.despawn(table.entities()[0]) }
}

// Returns each system with its cost. By README.md's rule, a short frame takes three quarters of the
// limit in turn, and a long one is over the limit even on four workers.
fn Kind.costed_systems(self) -> List<(combinations.System, Size)> {
  limit = 20_000 + 1000 * @systems + 200 * 2 * @systems * @tables
  cost = (if @is_long { limit * 7 } else { limit * 3 / 4 }) / @systems
  reader = combinations.System {
    name: "",
    run: rest,
    queries: [Query { reads: ["health"], having: ["e{8 + @id}"] }],
    groups: ["readers {@id}"],
    conditions: [is_due(_, Size(kind_count), @id)],
  }

  var costed = List<(combinations.System, Size)>.filled_by(
    @systems,
    at => (System { ..reader, name: "{@id}.{at}" }, cost),
  )
  if @is_fleeting {
    changer = System { ..reader, groups: [], defers: true }
    costed.push(
      (System { ..changer, name: "fill {@id}", run: fill(_, self), before: reader.groups }, 0)
    )
    costed.push((System { ..changer, name: "clear {@id}", run: clear, after: reader.groups }, 0))
  }

  costed
}

test "in whatever order frames come, those that are spread are just the long ones" (seed: u64) {
  var rng = random.new(seed), world = combinations.World(Resources {})
  kinds = List.filled_by(kind_count, id => Kind.draw(edit rng, id))
  for kind in kinds.filter(each => not each.is_fleeting) {
    for batch in kind.batches() { world.spawn(batch) }
  }

  costed = kinds.flat_map(kind => kind.costed_systems())
  schedule = combinations.Schedule(costed.map(each => each.0))
  var game = Simulation { schedule, world, costs: costed.map(each => each.1) }
  var played = [0; kind_count]
  for _ in 0..80 {
    kind = kinds[rng.below(kind_count)]
    played[kind.id] += 1

    // A kind of frame has to be timed before its length is known.
    expect game.spreads(kind.id) == kind.is_long or played[kind.id] <= 3
  }
}
