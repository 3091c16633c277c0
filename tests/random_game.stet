// Makes up games for the tests. Each system mixes all that it can see into all that it writes, so
// any change in what it saw shows in the final world.

import cadence { Column, Entity, Query }
import random { Rng }
import ./wide_records { Components, Global, Part, Resources }

pub type World = cadence.World<Components, Resources>
pub type Schedule = cadence.Schedule<Components, Resources>
type System = cadence.System<Components, Resources>
type Context = cadence.Context<Components, Resources>

pub data Recipe {
  name: Text,
  salt: u64,
  queries: List<Query>,
  reads: List<Text>,
  writes: List<Text>,
  defers: Bool,
  groups: List<Text>,
  after: List<Text> = [],
  before: List<Text> = [],
}

pub fn Recipe.answers_to(self, name: Str) -> Bool { @name == name or @groups.has(name) }

pub type Change = spawn(List<Text>) | despawn(Entity) | insert(Entity, Text) | remove(Entity, Text)

pub fn random_recipes(edit rng: Rng, count: Size) -> List<Recipe> {
  var recipes = List.filled_by(count, id => Recipe {
    name: "{id}",
    salt: u64(rng.below(1 << 40)),
    queries: random_queries(edit rng),
    reads: Global.all.filter(_ => rng.below(8) == 0).map(global => copy global.name),
    writes: Global.all.filter(_ => rng.below(16) == 0).map(global => copy global.name),
    defers: rng.below(3) == 0,
    groups: [3, 5].filter(_ => rng.below(2) == 0).map(span => "{id / span} of {span}"),
  })

  add_random_order(edit rng, edit recipes)
  rng.shuffle(edit recipes)
  recipes
}

// Every constraint agrees with the recipes' present order, so there's no cycle.
fn add_random_order(edit rng: Rng, edit recipes: [Recipe]) {
  for id in 0..recipes.size {
    recipes[id].after = random_names(edit rng, rng.below(3), recipes[..id], recipes[id..])
    recipes[id].before = random_names(edit rng, rng.below(2), recipes[id + 1..], recipes[..id + 1])
  }
}

// Picks at most `count` names of systems or groups, which none of the `others` answers to.
fn random_names(edit rng: Rng, count: Size, recipes: [Recipe], others: [Recipe]) -> List<Text> {
  if recipes.is_empty() { return [] }
  List.filled_by(count, _ => {
    recipe = recipes[rng.below(recipes.size)]
    name = recipe.groups.get(rng.below(3)) else recipe.name
    if others.any(other => other.answers_to(name)) { copy recipe.name } else { copy name }
  })
}

// If there are two, they're kept apart by their filters.
fn random_queries(edit rng: Rng) -> List<Query> {
  if rng.below(3) > 0 { return [random_query(edit rng, Part.all)] }
  var first = random_query(edit rng, Part.all[1..]), second = random_query(edit rng, Part.all[1..])
  first.having.push("c0")
  second.lacking.push("c0")
  [first, second]
}

fn random_query(edit rng: Rng, parts: [Part]) -> Query {
  var query = Query {}
  for part in parts {
    match rng.below(11) {
      0 => query.reads.push(part.name)
      1 => query.writes.push(part.name)
      2 => query.having.push(part.name)
      3 => query.lacking.push(part.name)
      else => {}
    }
  }

  query
}

pub fn mix(a: u64, b: u64) -> u64 {
  ((a ^ b.rotate_left(23)) *% 0x9e37_79b9_7f4a_7c15).rotate_left(29)
}

pub fn hash_cell(entity: Entity, value: u64) -> u64 {
  mix(mix(entity.index, entity.generation), value)
}

pub fn Recipe.is_due(self, x: u64) -> Bool { mix(@salt, x) % 4 > 0 }

// The changes that a system asks for, given a hash of what it saw, and the entities that it
// matched.
pub fn Recipe.changes(self, hash: u64, matched: [Entity]) -> List<Change> {
  if not @defers { return [] }
  var changes: List<Change> = [:spawn(some_parts(hash))]
  for entity in matched.sorted_by(each => each.index) {
    roll = hash_cell(entity, hash)
    part = Part.all[Int(roll >> 8) % Part.all.size].name
    match roll % 8 {
      0 => changes.push(:despawn(entity))
      1 | 2 => changes.push(:insert(entity, part))
      3 => changes.push(:remove(entity, part))
      else => {}
    }
  }

  changes
}

// Returns at least one.
fn some_parts(roll: u64) -> List<Text> { parts_in(1 + Int(roll >> 16) % (part_set_count - 1)) }

pub const part_set_count = 1 << Part.all.size

pub fn parts_in(bits: Size) -> List<Text> {
  Part.all.filter(part => (bits >> Int(part)) % 2 == 1).map(part => copy part.name)
}

pub fn schedule_of(recipes: [Recipe]) -> Schedule {
  Schedule(recipes.map(recipe => System {
    name: recipe.name,
    run: run(_, recipe),
    queries: recipe.queries,
    reads: recipe.reads,
    writes: recipe.writes,
    defers: recipe.defers,
    groups: recipe.groups,
    after: recipe.after,
    before: recipe.before,
    conditions: [is_due(_, recipe)],
  }))
}

fn is_due(world: World, recipe: Recipe) -> Bool { recipe.is_due(world.resources.r0.read()) }

fn run(edit context: Context, recipe: Recipe) {
  var hash = recipe.salt, matched = List<Entity>()
  for name in recipe.reads + recipe.writes {
    hash = mix(hash, context.resources.named(name).read())
  }

  for at, query in recipe.queries {
    touched = query.reads + query.writes
    for table in context.tables(at) {
      matched.extend(table.entities())
      for name in touched {
        for row, value in table.columns.column(name).read() {
          hash = hash +% hash_cell(table.entities()[row], value)
        }
      }
    }
  }

  for name in recipe.writes { context.resources.named(name).write() = hash }
  for at, query in recipe.queries {
    for edit table in context.tables(at) {
      for name in query.writes {
        for edit value in table.columns.column(name).write() { value = mix(value, hash) }
      }
    }
  }

  for change in recipe.changes(hash, matched) {
    match change {
      :spawn(parts) => context.commands.spawn(batch_of(parts, hash))
      :despawn(entity) => context.commands.despawn(entity)
      :insert(entity, part) => context.commands.insert(entity, batch_of([part], hash))
      :remove(entity, part) => context.commands.remove(entity, part)
    }
  }
}

fn batch_of(parts: [Text], value: u64) -> Components {
  var batch = Components {}
  for part in parts { batch.column(part) = Column.of([value]) }
  batch
}

// A world as plain values. The entities are in the order of their tables and rows.
pub data Snapshot { entities: Map<Entity, Map<Text, u64>>, resources: Map<Text, u64> }

pub fn snapshot(world: World) -> Snapshot {
  var entities = Map<Entity, Map<Text, u64>>()
  for table in world.tables {
    parts = Part.all.filter(part => table.columns.column(part.name).is_present())
    for row, entity in table.entities() {
      entities[entity] =
        Map.of(parts, part => (copy part.name, table.columns.column(part.name).read()[row]))
    }
  }

  resources =
    Map.of(Global.all, global => (copy global.name, world.resources.named(global.name).read()))
  Snapshot { entities, resources }
}
