// A plain version of the planning, written from the rules in NOTES.md. It shares no code with the
// package. A system's id is its position among the recipes.

import cadence { Ambiguity, Query }
import ./random_game { Recipe, combination_count, components_in, touched_by, written_by }
import ./wide_records { Global, component_names }

pub data PlainPlan {
  recipes: List<Recipe>,
  ancestors: List<Set<Int>>,  // All that each system is ordered after, directly or not.
  conflicts: List<List<Bool>>,
  stages: List<List<Int>>,
}

pub fn PlainPlan.new(recipes: [Recipe]) -> PlainPlan {
  predecessors = recipes.map(later => ids_where(recipes.size, id => precedes(recipes[id], later)))
  PlainPlan {
    recipes,
    ancestors: List.filled_by(recipes.size, id => find_ancestors(predecessors, id)),
    conflicts: recipes.map(a => recipes.map(b => conflict(a, b))),
    stages: fill_stages(recipes, predecessors),
  }
}

pub fn PlainPlan.stage_names(self) -> List<List<Text>> {
  @stages.map(stage => stage.map(id => @recipes[id].name))
}

// Returns the unfinished systems that have nothing left to wait for, in the order of their ids.
pub fn PlainPlan.free_systems(self, due: [Bool], unfinished: Set<Int>) -> List<Int> {
  var free = List<Int>(), earlier = List<Int>()
  for stage in @stages {
    for id in stage.filter(each => unfinished.has(each)) {
      if not earlier.any(other => @conflicts[id][other] or @ancestors[id].has(other)) {
        free.push(id)
      }

      earlier.push(id)
    }

    has_sync = stage.any(id => due[id] and @recipes[id].defers)
    if has_sync and not earlier.is_empty() { break }
  }

  free.sorted()
}

fn ids_where(count: Size, is_wanted: fn(Int) -> Bool) -> List<Int> {
  List.filled_by(count, id => Int(id)).filter(is_wanted)
}

fn precedes(earlier: Recipe, later: Recipe) -> Bool {
  later.after.any(name => earlier.answers_to(name))
    or earlier.before.any(name => later.answers_to(name))
}

fn find_ancestors(predecessors: [List<Int>], id: Size) -> Set<Int> {
  var found = Set<Int>(), unvisited = copy predecessors[id]
  while unvisited.pop() is some(earlier) {
    if found.add(earlier) { unvisited.extend(predecessors[earlier]) }
  }

  found
}

// Fills each stage with all that can go in it, always taking the one that was declared first.
fn fill_stages(recipes: [Recipe], predecessors: [List<Int>]) -> List<List<Int>> {
  var stages = List<List<Int>>(), waiting = ids_where(recipes.size, _ => true)
  var has_taken_effect = List.filled(recipes.size, false)
  while not waiting.is_empty() {
    var stage = List<Int>()
    while waiting.find_where(id => predecessors[id].all(each => has_taken_effect[each]))
        is some(at) {
      id = waiting.remove(at)
      stage.push(id)
      has_taken_effect[id] = not recipes[id].defers
    }

    if stage.is_empty() { panic("the recipes have no cycle") }
    for id in stage { has_taken_effect[id] = true }
    stages.push(stage)
  }

  stages
}

// The pairs that conflict and have no order, as they come in a frame.
pub fn PlainPlan.ambiguities(self) -> List<Ambiguity> {
  order = @stages.flatten()
  var found = List<Ambiguity>()
  for at, first in order {
    for second in order[at + 1..] {
      is_ordered = @ancestors[first].has(second) or @ancestors[second].has(first)
      if is_ordered or not @conflicts[first][second] { continue }
      (a, b) = (@recipes[first], @recipes[second])
      found.push(Ambiguity {
        first: a.name,
        second: b.name,
        components: contested_components(a, b),
        resources: contested_globals(a, b),
      })
    }
  }

  found
}

fn conflict(a: Recipe, b: Recipe) -> Bool {
  not contested_globals(a, b).is_empty() or not contested_components(a, b).is_empty()
}

fn contested_globals(a: Recipe, b: Recipe) -> List<Text> {
  Global.all
    .filter(global => spoils_global(a, b, global.name) or spoils_global(b, a, global.name))
    .map(global => copy global.name)
}

fn contested_components(a: Recipe, b: Recipe) -> List<Text> {
  component_names.filter(name => spoils_component(a, b, name) or spoils_component(b, a, name))
}

fn spoils_global(writer: Recipe, other: Recipe, name: Str) -> Bool {
  writer.writes.has(name) and (other.reads.has(name) or other.writes.has(name))
}

// Whether one writes the component and the other touches it, on any entity that there could be.
fn spoils_component(writer: Recipe, other: Recipe, component: Str) -> Bool {
  writer.queries.any(
    mine => written_by(mine).has(component)
      and other.queries.any(
        theirs => touched_by(theirs).has(component)
          and all_combinations.any(
            components => components.has(component)
              and matches(mine, components)
              and matches(theirs, components)
          )
      )
  )
}

const all_combinations: List<List<Text>> =
  List.filled_by(combination_count, bits => components_in(bits))

// Optional components have no say in this.
pub fn matches(query: Query, components: [Text]) -> Bool {
  (query.reads + query.writes + query.having).all(component => components.has(component))
    and not query.lacking.any(component => components.has(component))
}
