// Wherever a game keeps a large value, and however its systems are lent it, the value's size adds
// nothing to a frame. That includes the changes to entities that don't have it.

import cadence { Column, Query, Resource }
import ../tests/courses { Course }
import ../tests/timing { fastest, is_about_as_quick }

const frames = 200

data Components<n> {
  tiles: Column<[Int; n]> = Column(),
  health: Column<Int> = Column(),
  armor: Column<Int> = Column(),
}

data Resources<n> { map: Resource<[Int; n]>, maps: Column<[Int; n]> }

type World<n> = cadence.World<Components<n>, Resources<n>>
type System<n> = cadence.System<Components<n>, Resources<n>>
type Context<n> = cadence.Context<Components<n>, Resources<n>>

type Use =
  | no_systems
  | unused
  | resources
  | required
  | optional
  | two_queries
  | many_readers
  | changes

fn idle<n>(edit _context: Context<n>) {}

fn dig<n>(edit context: Context<n>) { context.resources.map.write()[n - 1] += 1 }

fn look<n>(edit context: Context<n>) {
  if context.resources.map.read()[n - 1] == 0 { panic("a write was lost") }
}

fn peek<n>(edit context: Context<n>) {
  for table in context.tables() {
    if table.columns.tiles.read()[0][n - 1] != 7 { panic("a value was lost") }
  }
}

fn change_others<n>(edit context: Context<n>) {
  entity = context.commands.spawn_numbered(Components<n> { health: Column.of([1]) })[0]
  context.commands.insert(entity, Components<n> { armor: Column.of([1]) })
  context.commands.remove(entity, "health")
  context.commands.despawn(entity)
}

// A writer and a reader take turns, so a value keeps going from one kind of loan to the other.
fn systems_for<n>(use: Use) -> List<System<n>> {
  a = System<n> { name: "a", run: idle<n> }
  b = System<n> { ..a, name: "b" }
  reading = Query { reads: ["tiles"] }
  match use {
    :no_systems => []
    :unused => [System<n> { ..a, queries: [Query {}] }]
    :resources => [
      System<n> { ..a, run: dig<n>, writes: ["map", "maps"] },
      System<n> { ..b, run: look<n>, reads: ["map", "maps"], after: ["a"] },
    ]
    :required => [
      System<n> { ..a, queries: [Query { writes: ["tiles"] }] },
      System<n> { ..b, queries: [reading] },
    ]
    :optional => [
      System<n> { ..a, queries: [Query { optional_writes: ["tiles"] }] },
      System<n> { ..b, queries: [Query { optional_reads: ["tiles"] }] },
    ]
    :two_queries => [System<n> { ..a, queries: [reading, reading] }]
    :many_readers =>
      List.filled_by(100, id => System<n> { name: "{id}", run: peek<n>, queries: [reading] })
    :changes => [System<n> { ..a, run: change_others<n>, defers: true, asks_for_numbers: true }]
  }
}

fn time_frame<n>(use: Use, course: Course, max_threads: Size) -> Duration {
  var world = World<n>(Resources<n> { map: Resource.of([0; n]), maps: Column.of([[0; n]]) })
  world.spawn(Components<n> { tiles: Column.of([[7; n]]) })
  world.spawn(Components<n> { tiles: Column.of(List.filled(2, [7; n])), health: Column.of([1, 1]) })
  world.spawn(Components<n> { health: Column.of([1]) })
  var schedule = course.schedule(systems_for<n>(use), world.resources)
  time = fastest(frames, () => schedule.run_frame(edit world, max_threads))
  if use is :resources and world.resources.map.read()[n - 1] != frames { panic("a write was lost") }
  time
}

// On four threads, a schedule that starts in turn goes on to choose for itself.
const setups: List<(Course, Size)> = [(:spread, 1), (:in_turn, 1), (:in_turn, 4)]

// Whether every frame is about as quick with n Ints in a value as with one.
fn adds_nothing<n>() -> Bool {
  var passes = true
  for use in Use.all {
    for (course, threads) in setups {
      passes &= is_about_as_quick(
        "{n} Ints, {use.name}, {course.name}, {threads} threads",
        time_frame<n>(use, course, threads),
        time_frame<1>(use, course, threads),
      )
    }
  }

  passes
}

// Just making room on the stack for the largest of these outlasts a frame.
fn main() -> u8 {
  if adds_nothing<32_768>() and adds_nothing<262_144>() and adds_nothing<2_097_152>() {
    0
  } else {
    1
  }
}
