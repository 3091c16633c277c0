import ./ordering { Constraints }
import ./plans { Declaration }
import ./systems { Catalog, Query }
import ./tests/combinations { Components, Resources, batch_of }

fn idle(edit _context: Context<Components, Resources>) {}

// Returns how many loans are foreseen for one run of a system, and how many it takes. Three tables
// have entities, and one of those has e1.
fn count_loans(queries: [Query], reads: [Text] = [], writes: [Text] = []) -> (Size, Int) {
  catalog = Catalog { components: ["health", "e0", "e1"], resources: ["frame", "shown"] }
  declared = Declaration {
    constraints: Constraints { name: "idle", groups: [], after: [], before: [] },
    access: catalog.access("idle", queries, reads, writes),
    defers: false,
    asks_for_numbers: false,
  }

  var world = World<Components, Resources>(Resources {})
  for combination in 0..4 { world.spawn(batch_of(combination, rows: 3 - combination)) }
  var engine = Engine<Components, Resources>(Plan([declared]), [idle])
  engine.begin(edit world)
  foreseen = engine.foresee_loans([true])
  if each(false, true) { engine.run_in_turn([0]) } else { engine.finish(engine.start(0)) }
  (foreseen, engine.ledger.count)
}

test "a run counts a loan for each resource that it only reads, and at least one" {
  expect count_loans([]) == (1, 1)
  expect count_loans([], reads: ["frame", "shown"]) == (2, 2)
  expect count_loans([], writes: ["frame", "shown"]) == (1, 1)
}

test "a query counts the entities and the declared columns of each table that it's shown" {
  expect count_loans([Query {}]) == (4, 4)
  expect count_loans([Query { reads: ["e1"], writes: ["health"] }]) == (4, 4)
  expect count_loans([Query { reads: ["health"] }, Query { having: ["e1"] }]) == (8, 8)
}

test "an optional column is foreseen in every table, and counted where it's there" {
  query = each(Query { optional_reads: ["e1"] }, Query { optional_writes: ["e1"] })
  expect count_loans([query]) == (7, 5)
}
