fn order_of(declared: [Constraints]) -> Text {
  sort_systems(declared, find_predecessors(declared)).map(id => declared[id].name).join(" ")
}

expect order_of([]) == ""

test "systems keep their declared order, except where a constraint holds one back" {
  expect order_of([
    Constraints { name: "draw", after: ["physics"] },
    Constraints { name: "music" },
    Constraints { name: "move", groups: ["physics"] },
    Constraints { name: "collide", groups: ["physics", "physics"] },
    Constraints { name: "input", before: ["move"] },
  ]) == "music collide input move draw"
}

test "a cycle is reported in order, without the systems that merely follow it" {
  expect order_of([
    Constraints { name: "draw", after: ["a"] },
    Constraints { name: "a", before: ["b"] },
    Constraints { name: "b" },
    Constraints { name: "c", after: ["b"], before: ["a"] },
  ]) fails :cycle(["a", "b", "c"])

  expect order_of([Constraints { name: "a", groups: ["all"], after: ["all"] }]) fails :cycle(["a"])
}

type Id = Int where 0 <= it <= 5

test "whatever the order, each system in a reported cycle is named once, and precedes the next" (
  edges: List<(Id, Id)>,
) {
  declared = List.filled_by(6, id => Constraints {
    name: "{id}",
    before: edges.filter(edge => edge.0 == id).map(edge => "{edge.1}"),
  })

  _ = order_of(declared) catch :cycle(names) {
    expect not names.is_empty() and Set.of(names).size == names.size
    for at, name in names {
      next = names[(at + 1) % names.size]
      expect declared.any(system => system.name == name and system.before.has(next))
    }

    return
  }
}

test "a name has to mean exactly one system or group" {
  expect order_of([Constraints { name: "a", after: ["b"] }]) fails :unknown_system("a", "b")
  expect order_of([Constraints { name: "a", before: ["b"] }]) fails :unknown_system("a", "b")
  expect order_of([Constraints { name: "a" }, Constraints { name: "a" }]) fails :duplicate_name("a")
  expect order_of([
    Constraints { name: "a" },
    Constraints { name: "b", groups: ["a"] },
  ]) fails :duplicate_name("a")
}
