// Wherever a game keeps a large value, and however its systems are lent it, the value's size adds
// nothing to a frame. That includes the changes to entities that don't have it.

import cadence { Column, Query, Resource }
import ../tests/courses { Course }
import ../tests/timing { fastest, is_about_as_quick }

const large = 2_097_152  // Just making room on the stack for this many Ints outlasts a frame.

data Components<n> {
  tiles: Column<[Int; n]> = Column(),
  health: Column<Int> = Column(),
  armor: Column<Int> = Column(),
}

data Resources<n> { map: Resource<[Int; n]>, maps: Column<[Int; n]> }

type World<n> = cadence.World<Components<n>, Resources<n>>
type System<n> = cadence.System<Components<n>, Resources<n>>
type Context<n> = cadence.Context<Components<n>, Resources<n>>

type Use = unused | resources | required | optional | two_queries | changes

fn idle<n>(edit _context: Context<n>) {}

fn change_others<n>(edit context: Context<n>) {
  entity = context.commands.spawn_numbered(Components<n> { health: Column.of([1]) })[0]
  context.commands.insert(entity, Components<n> { armor: Column.of([1]) })
  context.commands.remove(entity, "health")
  context.commands.despawn(entity)
}

// A writer and a reader take turns, so a value keeps going from one kind of loan to the other.
fn systems_for<n>(use: Use) -> List<System<n>> {
  a = System<n> { name: "a", run: idle<n> }
  b = System<n> { ..a, name: "b" }
  reading = Query { reads: ["tiles"] }
  match use {
    :unused => [System<n> { ..a, queries: [Query {}] }]
    :resources => [
      System<n> { ..a, writes: ["map", "maps"] },
      System<n> { ..b, reads: ["map", "maps"] },
    ]
    :required => [
      System<n> { ..a, queries: [Query { writes: ["tiles"] }] },
      System<n> { ..b, queries: [reading] },
    ]
    :optional => [
      System<n> { ..a, queries: [Query { optional_writes: ["tiles"] }] },
      System<n> { ..b, queries: [Query { optional_reads: ["tiles"] }] },
    ]
    :two_queries => [System<n> { ..a, queries: [reading, reading] }]
    :changes => [System<n> { ..a, run: change_others<n>, defers: true, asks_for_numbers: true }]
  }
}

fn time_frame<n>(use: Use, course: Course) -> Duration {
  var world = World<n>(Resources<n> { map: Resource.of([0; n]), maps: Column.of([[0; n]]) })
  world.spawn(Components<n> { tiles: Column.of([[0; n]]) })
  world.spawn(Components<n> { tiles: Column.of(List.filled(2, [0; n])), health: Column.of([1, 1]) })
  world.spawn(Components<n> { health: Column.of([1]) })
  var schedule = course.schedule(systems_for<n>(use), world.resources)
  fastest(20, () => schedule.run_frame(edit world, max_threads: 1))
}

fn main() -> u8 {
  var passes = true
  for use in Use.all {
    for course in Course.all {
      label = "{use.name}, {course.name}"
      passes &= is_about_as_quick(label, time_frame<large>(use, course), time_frame<1>(use, course))
    }
  }

  if passes { 0 } else { 1 }
}
