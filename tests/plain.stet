// A plain version of the package for the random games: one system at a time, over a Map of
// entities.

import cadence { Entity, Query }
import ./plain_plan { PlainPlan, matches }
import ./random_game {
  Change, Recipe, Snapshot, assembly, hash_cell, hash_links, mix, new_value, sought, touched_by,
  written_by,
}
import ./wide_records { Global }

pub data PlainWorld {
  state: Snapshot = Snapshot {
    entities: Map(),
    owners: Map(),
    owned: Map(),
    resources: Map.of(Global.all, global => (copy global.name, u64(0))),
  },
  line: List<Entity> = [],  // The free numbers, as far as they've been needed.
  next_index: u32 = 0,
}

data Deferred { change: Change, hash: u64, told: List<Entity> = [] }

pub fn PlainWorld.run_frame(edit self, plan: PlainPlan) {
  first_r0 = @state.resources["r0"]
  for stage in plan.stages {
    askers = stage.filter(id => plan.recipes[id].defers and plan.recipes[id].asks_for_numbers)
    var changes = List<Deferred>()
    for id in stage.filter(each => plan.recipes[each].is_due(first_r0)) {
      own = @run(plan.recipes[id])
      changes.append(if askers.find(id) is some(at) { @tell(own, at, askers.size) } else { own })
    }

    told = Set.of(changes.flat_map(deferred => deferred.told))
    @line.retain(entity => not told.has(entity))
    for deferred in changes { @apply(deferred) }
  }
}

// Gives one system's builds every `step`th number in line, and puts each one's assembly after it.
fn PlainWorld.tell(edit self, changes: [Deferred], first: Size, step: Size) -> List<Deferred> {
  var expanded = List<Deferred>(), place = first
  for deferred in changes {
    var told = List<Entity>()
    if deferred.change is :build(_, rows) {
      for _ in 0..rows {
        @lengthen_line(place + 1)
        told.push(@line[place])
        place += step
      }
    }

    expanded.push(Deferred { ..deferred, told })
    for change in assembly(told) { expanded.push(Deferred { ..deferred, change }) }
  }

  expanded
}

fn PlainWorld.lengthen_line(edit self, size: Size) {
  while @line.size < size {
    @line.push(Entity { index: @next_index, generation: 0 })
    @next_index += 1
  }
}

fn PlainWorld.run(edit self, recipe: Recipe) -> List<Deferred> {
  var hash = recipe.salt, matched = List<(Entity, Query)>()
  for name in recipe.reads + recipe.writes { hash = mix(hash, @state.resources[name]) }
  for entity in sought(hash).filter(each => @state.entities.has(each)) {
    hash = hash_links(hash, @state.owners[entity], @state.owned[entity])
  }

  for query in recipe.queries {
    touched = touched_by(query)
    for entity, values in @state.entities {
      if not matches(query, values.keys()) { continue }
      matched.push((entity, query))
      for value in touched.filter_map(name => values.get(name)) {
        hash = hash +% hash_cell(entity, value)
      }
    }

    for entity in sought(hash) {
      values = @state.entities.get(entity) else continue
      if not matches(query, values.keys()) { continue }
      hash = mix(hash, entity.index)
      for value in touched.filter_map(name => values.get(name)) { hash = mix(hash, value) }
    }
  }

  for name in recipe.writes { @state.resources[name] = hash }
  for (entity, query) in matched {
    edit values = @state.entities[entity]
    for name in written_by(query) {
      if edit values.get(name) is some(value) { value = mix(value, hash) }
    }
  }

  recipe.changes(hash, matched.map(each => each.0)).map(change => Deferred { change, hash })
}

fn PlainWorld.apply(edit self, deferred: Deferred) {
  Deferred { change, hash, told } = deferred
  match change {
    :spawn(components, rows) => for row in 0..rows {
      @lengthen_line(1)
      entity = @line.remove(0)
      @create(entity, components, hash, row)
    }
    :build(components, _) => for row, entity in told { @create(entity, components, hash, row) }
    :despawn(entity) => @despawn(entity)
    :insert(entity, components) => if edit @state.entities.get(entity) is some(values) {
      for component in components { values[component] = new_value(hash, component, 0) }
    }
    :remove(entity, component) => if edit @state.entities.get(entity) is some(values) {
      _ = values.swap_remove(component)
    }
    :attach(entity, owner) => @attach(entity, owner)
    :detach(entity) => @detach(entity)
  }
}

fn PlainWorld.create(edit self, entity: Entity, components: [Text], hash: u64, row: Size) {
  @state.entities[entity] =
    Map.of(components, component => (component, new_value(hash, component, row)))
  @state.owners[entity] = none
  @state.owned[entity] = []
}

fn PlainWorld.despawn(edit self, entity: Entity) {
  if not @state.entities.has(entity) { return }

  // allow(may-not-terminate): nothing owns itself
  for each in copy @state.owned[entity] { @despawn(each) }
  @detach(entity)
  _ = @state.entities.swap_remove(entity)
  _ = @state.owners.swap_remove(entity)
  _ = @state.owned.swap_remove(entity)
  @line.insert(0, Entity { ..entity, generation: entity.generation + 1 })
}

fn PlainWorld.attach(edit self, entity: Entity, owner: Entity) {
  if not @state.entities.has(entity) { return }
  if not @state.entities.has(owner) {
    @despawn(entity)
  } else if entity != owner and not @owns(entity, owner) {
    @detach(entity)
    @state.owners[entity] = owner
    @state.owned[owner].push(entity)
  }
}

fn PlainWorld.detach(edit self, entity: Entity) {
  if not @state.entities.has(entity) { return }
  owner = @state.owners[entity].take() else return
  @state.owned[owner].retain(each => each != entity)
}

fn PlainWorld.owns(self, owner: Entity, entity: Entity) -> Bool {
  // allow(may-not-terminate): nothing owns itself
  @state.owners[entity] is some(direct) and (direct == owner or @owns(owner, direct))
}
