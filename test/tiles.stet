// A frame is as quick with a large fixed array, in a resource or a component, as with a small one.

import cadence { Column, Query, Resource }
import ../tests/timing { fastest, is_about_as_quick }

data Nothing {}
data Terrain<n> { tiles: Resource<[Int; n]> }
data Chunk<n> { tiles: Column<[Int; n]> }

fn dig<n>(edit context: cadence.Context<Nothing, Terrain<n>>) {
  context.resources.tiles.write()[5] += 1
}

fn look<n>(edit context: cadence.Context<Nothing, Terrain<n>>) {
  if context.resources.tiles.read()[5] == 0 { panic("a write was lost") }
}

fn time_resource<n>(has_systems: Bool, threads: Size) -> Duration {
  var world = cadence.World<Nothing, Terrain<n>>(Terrain<n> { tiles: Resource.of([0; n]) })
  systems: List<cadence.System<Nothing, Terrain<n>>> = [
    cadence.System { name: "dig", run: dig<n>, writes: ["tiles"] },
    cadence.System { name: "look", run: look<n>, reads: ["tiles"], after: ["dig"] },
  ]

  var schedule = cadence.Schedule<Nothing, Terrain<n>>(systems.filter(_ => has_systems))
  time = fastest(200, () => schedule.run_frame(edit world, threads))
  if has_systems and world.resources.tiles.read()[5] != 200 { panic("a write was lost") }
  time
}

fn peek<n>(edit context: cadence.Context<Chunk<n>, Nothing>) {
  if context.tables()[0].columns.tiles.read()[0][n - 1] != 7 { panic("a value was lost") }
}

fn time_component<n>(threads: Size) -> Duration {
  var world = cadence.World<Chunk<n>, Nothing>(Nothing {})
  world.spawn(Chunk<n> { tiles: Column.of([[7; n]]) })
  var schedule = cadence.Schedule<Chunk<n>, Nothing>(
    List.filled_by(100, id => cadence.System<Chunk<n>, Nothing> {
      name: "{id}",
      run: peek<n>,
      queries: [Query { reads: ["tiles"] }],
    })
  )

  fastest(200, () => schedule.run_frame(edit world, threads))
}

fn main() -> u8 {
  var passes = true
  for threads in [1, 4] {
    passes &= is_about_as_quick(
      "a component",
      time_component<32_768>(threads),
      time_component<1>(threads),
    )
    for has_systems in [true, false] {
      small = time_resource<8>(has_systems, threads)
      passes &= is_about_as_quick("a map", time_resource<262_144>(has_systems, threads), small)
      passes &= is_about_as_quick(
        "a huge map",
        time_resource<2_097_152>(has_systems, threads),
        small,
      )
    }
  }

  if passes { 0 } else { 1 }
}
