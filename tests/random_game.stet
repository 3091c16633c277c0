// Makes up games for the tests. Each system mixes all that it can see into all that it writes, so
// any change in what it saw shows in the final world.

import cadence { Column, Entity, Query }
import random { Rng }
import ./lookups { is_lent }
import ./wide_records { Component, Components, Global, Resources, component_names }

pub type World = cadence.World<Components, Resources>
pub type Schedule = cadence.Schedule<Components, Resources>
type System = cadence.System<Components, Resources>
type Context = cadence.Context<Components, Resources>

pub data Recipe {
  name: Text,
  salt: u64,
  conditions: List<u64>,  // Each is a salt for `holds`.
  queries: List<Query>,
  reads: List<Text>,
  writes: List<Text>,
  defers: Bool,
  asks_for_numbers: Bool,
  groups: List<Text>,
  after: List<Text> = [],
  before: List<Text> = [],
}

pub fn Recipe.answers_to(self, name: Str) -> Bool { @name == name or @groups.has(name) }

pub type Change =
  | spawn(components: List<Text>, rows: Size)
  | build(components: List<Text>, rows: Size)  // A numbered spawn, which `assembly` follows.
  | despawn(Entity)
  | insert(Entity, components: List<Text>)
  | remove(Entity, component: Text)
  | attach(Entity, owner: Entity)
  | detach(Entity)

pub fn random_recipes(edit rng: Rng, count: Size) -> List<Recipe> {
  var recipes = List.filled_by(count, id => Recipe {
    name: "{id}",
    salt: u64(rng.below(1 << 40)),
    conditions: List.filled_by(rng.below(4), _ => rng.next()),
    queries: random_queries(edit rng),
    reads: Global.all.filter(_ => rng.below(8) == 0).map(global => copy global.name),
    writes: Global.all.filter(_ => rng.below(16) == 0).map(global => copy global.name),
    defers: rng.below(3) == 0,
    asks_for_numbers: rng.below(2) == 0,
    groups: [3, 5].filter(_ => rng.below(2) == 0).map(span => "{id / span} of {span}"),
  })

  add_random_order(edit rng, edit recipes)
  rng.shuffle(edit recipes)
  recipes
}

// Every constraint agrees with the recipes' present order, so there's no cycle.
fn add_random_order(edit rng: Rng, edit recipes: [Recipe]) {
  for id in 0..recipes.size {
    recipes[id].after = random_names(edit rng, rng.below(3), recipes[..id], recipes[id..])
    recipes[id].before = random_names(edit rng, rng.below(2), recipes[id + 1..], recipes[..id + 1])
  }
}

// Picks at most `count` names of systems or groups, which none of the `others` answers to.
fn random_names(edit rng: Rng, count: Size, recipes: [Recipe], others: [Recipe]) -> List<Text> {
  if recipes.is_empty() { return [] }
  List.filled_by(count, _ => {
    recipe = recipes[rng.below(recipes.size)]
    name = recipe.groups.get(rng.below(3)) else recipe.name
    if others.any(other => other.answers_to(name)) { copy recipe.name } else { copy name }
  })
}

// A system's queries are kept apart by their filters, or else leave alone what the others write.
fn random_queries(edit rng: Rng) -> List<Query> {
  match rng.below(8) {
    0 => []
    1 | 2 => {
      var first = random_query(edit rng, component_names[1..])
      var second = random_query(edit rng, component_names[1..])
      first.having.push("c0")
      second.lacking.push("c0")
      [first, second]
    }
    3 | 4 => {
      var queries = List<Query>()
      for _ in 0..2 + rng.below(2) {
        queries.push(yielding_to(random_query(edit rng, component_names), queries))
      }

      queries
    }
    else => [random_query(edit rng, component_names)]
  }
}

// Cuts a query down until it can match the same tables as the others, with no conflict.
fn yielding_to(query: Query, others: [Query]) -> Query {
  touched_by_others = others.flat_map(touched_by)
  written_by_others = others.flat_map(written_by)
  optional = query.optional_reads + query.optional_writes
  Query {
    ..query,
    reads: (query.reads + query.writes).filter(name => not written_by_others.has(name)),
    writes: query.writes.filter(name => not touched_by_others.has(name)),
    optional_reads: optional.filter(name => not written_by_others.has(name)),
    optional_writes: query.optional_writes.filter(name => not touched_by_others.has(name)),
  }
}

pub fn touched_by(query: Query) -> List<Text> {
  query.reads + query.optional_reads + written_by(query)
}

pub fn written_by(query: Query) -> List<Text> { query.writes + query.optional_writes }

fn random_query(edit rng: Rng, components: [Text]) -> Query {
  var query = Query {}
  for component in components {
    match rng.below(11) {
      0 => query.reads.push(component)
      1 => query.writes.push(component)
      2 => query.having.push(component)
      3 => query.lacking.push(component)
      else => {}
    }

    // A component may be optional as well as required.
    if query.lacking.has(component) { continue }
    if rng.below(10) == 0 { query.optional_reads.push(component) }
    if rng.below(20) == 0 { query.optional_writes.push(component) }
  }

  query
}

pub fn mix(a: u64, b: u64) -> u64 {
  ((a ^ b.rotate_left(23)) *% 0x9e37_79b9_7f4a_7c15).rotate_left(29)
}

pub fn hash_cell(entity: Entity, value: u64) -> u64 {
  mix(mix(entity.index, entity.generation), value)
}

pub fn hash_links(hash: u64, owner: Entity?, owned: [Entity]) -> u64 {
  var mixed = if owner is some(entity) { ~hash_cell(entity, hash) } else { hash }
  for entity in owned { mixed = hash_cell(entity, mixed) }
  mixed
}

// The value of a new row. It differs from row to row, and from one component to the next.
pub fn new_value(hash: u64, component: Str, row: Size) -> u64 {
  mix(mix(hash, u64(row)), u64(component.bytes.sum(byte => Int(byte))))
}

pub fn Recipe.is_due(self, r0: u64) -> Bool { @conditions.all(salt => holds(salt, r0)) }

fn holds(salt: u64, r0: u64) -> Bool { mix(salt, r0) % 6 > 0 }

// The numbers that a system looks up. Some are living, some are deleted, and some are yet to come.
pub fn sought(hash: u64) -> List<Entity> {
  List.filled_by(6, nth => {
    roll = mix(hash, u64(nth))
    Entity { index: u32(roll % 24), generation: u32((roll >> 8) % 2) }
  })
}

// The changes that a system asks for, given a hash of what it saw, and the entities that it
// matched.
pub fn Recipe.changes(self, hash: u64, matched: [Entity]) -> List<Change> {
  if not @defers { return [] }
  var changes: List<Change> = [:spawn(some_components(hash), rows: Int(hash % 4))]
  known = matched.sorted_by(each => each.index) + sought(hash)[..1]
  for entity in known {
    roll = hash_cell(entity, hash)
    components = some_components(roll)
    match roll % 12 {
      0 => changes.push(:despawn(entity))
      1 => changes.push(:insert(entity, components))
      2 => changes.push(:insert(entity, components[..1]))
      3 | 4 => changes.push(:remove(entity, components[components.size - 1]))
      5..=7 => changes.push(:attach(entity, known[Int(roll >> 32) % known.size]))
      8 => changes.push(:detach(entity))
      else => {}
    }
  }

  changes.push(:spawn(some_components(~hash), rows: Int(hash / 4 % 3)))
  if @asks_for_numbers {
    for roll in [mix(hash, 1), mix(hash, 2)] {
      changes.insert(
        Int(roll >> 32) % changes.size,
        :build(some_components(roll), rows: Int(roll % 5)),
      )
    }
  }

  changes
}

// Joins new entities into a binary tree.
pub fn assembly(told: [Entity]) -> List<Change> {
  var changes = List<Change>()
  for row in 1..told.size { changes.push(:attach(told[row], told[(row - 1) / 2])) }
  changes
}

// Returns at least one.
fn some_components(roll: u64) -> List<Text> {
  components_in(1 + Int(roll >> 16) % (combination_count - 1))
}

pub const combination_count = 1 << Component.all.size

pub fn components_in(bits: Size) -> List<Text> {
  Component.all.filter(each => (bits >> Int(each)) % 2 == 1).map(each => copy each.name)
}

pub fn schedule_of(recipes: [Recipe]) -> Schedule {
  Schedule(recipes.map(recipe => System {
    name: recipe.name,
    run: run(_, recipe),
    queries: recipe.queries,
    reads: recipe.reads,
    writes: recipe.writes,
    defers: recipe.defers,
    asks_for_numbers: recipe.asks_for_numbers,
    groups: recipe.groups,
    after: recipe.after,
    before: recipe.before,
    conditions: recipe.conditions.map(salt => holds_in(_, salt)),
  }))
}

fn holds_in(world: World, salt: u64) -> Bool { holds(salt, world.resources.r0.read()) }

fn run(edit context: Context, recipe: Recipe) {
  var hash = recipe.salt, matched = List<Entity>()
  for name in recipe.reads + recipe.writes {
    hash = mix(hash, context.resources.named(name).read())
  }

  for entity in sought(hash) {
    hash = hash_links(hash, context.links.owner_of(entity), context.links.parts_of(entity))
  }

  for at, query in recipe.queries {
    touched = touched_by(query)
    for table in context.tables(at) {
      if table.size() == 0 { panic("a system isn't shown empty tables") }
      matched.extend(table.entities())
      for name in present(table.columns, touched) {
        for row, value in table.columns.column(name).read() {
          hash = hash +% hash_cell(table.entities()[row], value)
        }
      }
    }

    for entity in sought(hash) {
      location = context.find(entity, at) else continue
      table = context.tables(at)[location.table]
      hash = mix(hash, table.entities()[location.row].index)
      for name in present(table.columns, touched) {
        hash = mix(hash, table.columns.column(name).read()[location.row])
      }
    }
  }

  for name in recipe.writes { context.resources.named(name).write() = hash }
  for at, query in recipe.queries {
    for edit table in context.tables(at) {
      for name in present(table.columns, written_by(query)) {
        for edit value in table.columns.column(name).write() { value = mix(value, hash) }
      }

      expect_only_declared(table.columns, query)
    }
  }

  for change in recipe.changes(hash, matched) { defer_change(edit context, change, hash) }
}

fn present(columns: Components, names: [Text]) -> List<Text> {
  names.filter(name => columns.column(name).is_present())
}

fn expect_only_declared(columns: Components, query: Query) {
  touched = touched_by(query)
  if component_names.any(name => not touched.has(name) and is_lent(columns.column(name))) {
    panic("a system was lent a column that it didn't declare")
  }
}

fn defer_change(edit context: Context, change: Change, hash: u64) {
  match change {
    :spawn(components, rows) => context.commands.spawn(batch_of(components, rows, hash))
    :build(components, rows) => {
      told = context.commands.spawn_numbered(batch_of(components, rows, hash))

      // allow(may-not-terminate): an assembly has no builds
      for step in assembly(told) { defer_change(edit context, step, hash) }
    }
    :despawn(entity) => context.commands.despawn(entity)
    :insert(entity, components) => context.commands.insert(entity, batch_of(components, 1, hash))
    :remove(entity, component) => context.commands.remove(entity, component)
    :attach(entity, owner) => context.commands.attach(entity, owner)
    :detach(entity) => context.commands.detach(entity)
  }
}

fn batch_of(components: [Text], rows: Size, hash: u64) -> Components {
  var batch = Components {}
  for component in components {
    batch.column(component) =
      Column.of(List.filled_by(rows, row => new_value(hash, component, row)))
  }

  batch
}

// A world as plain values. The entities are in the order of their tables and rows.
pub data Snapshot {
  entities: Map<Entity, Map<Text, u64>>,
  owners: Map<Entity, Entity?>,
  owned: Map<Entity, List<Entity>>,
  resources: Map<Text, u64>,
}

pub fn snapshot(world: World) -> Snapshot {
  var entities = Map<Entity, Map<Text, u64>>()
  for table in world.tables {
    names = present(table.columns, component_names)
    for row, entity in table.entities() {
      entities[entity] = Map.of(names, name => (name, table.columns.column(name).read()[row]))
    }
  }

  resources =
    Map.of(Global.all, global => (copy global.name, world.resources.named(global.name).read()))
  owners = Map.of(entities.keys(), entity => (entity, world.owner_of(entity)))
  owned = Map.of(entities.keys(), entity => (entity, world.parts_of(entity)))
  Snapshot { entities, owners, owned, resources }
}
