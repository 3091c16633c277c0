const catalog = Catalog {
  components: ["position", "health", "player"],
  resources: ["score", "time"],
}

fn access_of(queries: [Query]) -> Access { catalog.access("move", queries, [], []) }

fn queries_conflict(a: Query, b: Query) -> Bool {
  answer = access_of([a]).conflicts_with(access_of([b]))
  expect answer == access_of([b]).conflicts_with(access_of([a]))
  answer
}

const move_players = Query { writes: ["position"], having: ["player"] }

test queries_conflict {
  move_players, move_players                                        => true
  move_players, Query { reads: ["position"] }                       => true
  move_players, Query { reads: ["position"], lacking: ["health"] }  => true
  move_players, Query { writes: ["position"], lacking: ["player"] } => false
  move_players, Query { writes: ["player"] }                        => false
  move_players, Query { having: ["position"] }                      => false
  Query { reads: ["health"] }, Query { reads: ["health"] }          => false
}

test "a component that's read or written filters as `having` does" {
  others = Query { writes: ["position"], lacking: ["health"] }
  expect not queries_conflict(Query { writes: ["position"], reads: ["health"] }, others)
  expect not queries_conflict(Query { writes: ["position", "health"] }, others)
}

test "an optional component conflicts like any other, and keeps no two queries apart" {
  looks = Query { optional_reads: ["health"] }
  heals = Query { optional_writes: ["health"] }
  expect not queries_conflict(looks, looks) and queries_conflict(heals, heals)
  expect queries_conflict(looks, heals) and queries_conflict(looks, Query { writes: ["health"] })
  expect not queries_conflict(heals, Query { having: ["health"] })
  expect not queries_conflict(
    Query { ..looks, having: ["player"] },
    Query { ..heals, lacking: ["player"] },
  )
  expect queries_conflict(
    Query { ..looks, writes: ["position"] },
    Query { writes: ["position"], lacking: ["health"] },
  )
  expect access_of([looks, heals]) fails :conflicting_queries("move", 0, 1)
}

test "a resource conflicts only with its writer" {
  reader = catalog.access("show", [], ["score", "time"], [])
  writer = catalog.access("award", [], ["time"], ["score"])
  expect reader.conflicts_with(writer) and writer.conflicts_with(writer)
  expect not reader.conflicts_with(reader) and not writer.conflicts_with(access_of([move_players]))
}

test "a name that's repeated is used once, and writing wins" {
  access = catalog.access("award", [], ["time", "score", "time"], ["score", "score"])
  expect access.resources == Usage { reads: [1], writes: [0] }
}

test "a mistake in a declaration is named" {
  expect access_of([Query { lacking: ["score"] }]) fails :unknown_component("move", "score")
  expect catalog.access("move", [], ["health"], []) fails :unknown_resource("move", "health")
  expect access_of([Query { reads: ["health"], lacking: ["health"] }]) fails :impossible_query(
    "move",
    0,
  )
  expect access_of([move_players, Query { reads: ["position"] }]) fails :conflicting_queries(
    "move",
    0,
    1,
  )
  expect access_of([move_players, Query { reads: ["position"], lacking: ["player"] }]) succeeds
}

expect "{Problem.unknown_component("move", "sped")}" == "move uses sped, which isn't a component"
expect "{Problem.cycle(["aim", "fire"])}" == "these systems are ordered in a cycle: aim, fire"
