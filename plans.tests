import random
import ./access { Usage }
import ./waiting { Progress }

fn declare(
  name: Str,
  after: [Text] = [],
  writes: [Size] = [],
  defers: Bool = false,
) -> Declaration {
  Declaration {
    constraints: Constraints { name, after },
    access: Access { resources: Usage { writes } },
    defers,
  }
}

// Describes a frame in which every node takes the same time, as the groups that run together.
fn waves(plan: Plan, skipped: [Str] = []) -> Text {
  var progress = Progress(plan.graph), found = List<Text>()
  should_run = plan.declared.map(system => not skipped.has(system.constraints.name))
  progress.begin(plan.graph, plan.active_nodes(should_run))
  while not progress.is_done() {
    var wave = List<Size>()
    while progress.start_next(plan.graph) is some(node) { wave.push(node) }
    expect not wave.is_empty()
    for node in wave { progress.finish(plan.graph, node) }
    found.push(wave.map(node => node_name(plan, node)).join(" "))
  }

  found.join(" | ")
}

fn node_name(plan: Plan, node: Size) -> Text {
  if plan.nodes[node] is :system(id) { plan.declared[id].constraints.name } else { "sync" }
}

expect waves(Plan([])) == ""

test "a skipped system doesn't pass its own conflicts on" {
  plan = Plan([
    declare("a", writes: [0]),
    declare("b", writes: [0, 1]),
    declare("c", after: ["b"], writes: [1]),
  ])
  expect waves(plan) == "a | b | c"
  expect waves(plan, skipped: ["b"]) == "a c"
  expect waves(plan, skipped: ["a", "b", "c"]) == ""
}

test "a declared order still holds through a skipped system" {
  plan = Plan([declare("c", after: ["b"]), declare("b", after: ["a"]), declare("a", defers: true)])
  expect waves(plan, skipped: ["b"]) == "a | sync | c"
}

test "spawners share a sync, which is left out if they're all skipped" {
  plan = Plan([
    declare("shoot", defers: true),
    declare("aim", after: ["shoot"]),
    declare("breed", defers: true),
    declare("graze", after: ["breed"]),
    declare("music"),
  ])

  expect waves(plan) == "shoot breed music | sync | aim graze"
  expect waves(plan, skipped: ["shoot"]) == "breed music | sync | aim graze"
  expect waves(plan, skipped: ["shoot", "breed"]) == "music aim graze"
}

test "the systems that a sync frees go in their declared order, whichever spawner came first" {
  plan = Plan([
    declare("aim", after: ["shoot"], writes: [0]),
    declare("graze", after: ["breed"], writes: [0]),
    declare("breed", defers: true),
    declare("shoot", defers: true),
  ])

  expect waves(plan) == "breed shoot | sync | aim | graze"
}

// Each deferring system in a chain needs a sync of its own, so no plan could have fewer.
test "a plan has as many syncs as the chain with the most deferring systems" (seed: u64) {
  var rng = random.new(seed), declared = List<Declaration>(), chains = List<Int>()
  for id in 0..rng.below(20) {
    var after = List<Text>(), longest = 0
    for earlier in 0..id {
      if rng.below(5) == 0 {
        after.push("{earlier}")
        longest = max(longest, chains[earlier])
      }
    }

    defers = rng.below(2) == 0
    declared.push(declare("{id}", after, [rng.below(3)], defers))
    chains.push(longest + Int(defers))
  }

  rng.shuffle(edit declared)
  expect Plan(declared).nodes.count(node => node is :sync(_)) == (chains.max() else 0)
}
