// A plain version of the package for the random games: one system at a time, over a Map of
// entities.

import cadence { Entity, Query }
import ./plain_plan { PlainPlan, matches }
import ./random_game { Change, Recipe, Snapshot, hash_cell, hash_links, mix, new_value, sought }
import ./wide_records { Global }

pub data PlainWorld {
  state: Snapshot = Snapshot {
    entities: Map(),
    owners: Map(),
    owned: Map(),
    resources: Map.of(Global.all, global => (copy global.name, u64(0))),
  },
  deleted: List<Entity> = [],
}

pub fn PlainWorld.run_frame(edit self, plan: PlainPlan) {
  first_r0 = @state.resources["r0"]
  for stage in plan.stages {
    var changes = List<(Change, u64)>()
    for id in stage {
      recipe = plan.recipes[id]
      if recipe.is_due(first_r0) { changes.append(@run(recipe)) }
    }

    for (change, value) in changes { @apply(change, value) }
  }
}

fn PlainWorld.run(edit self, recipe: Recipe) -> List<(Change, u64)> {
  var hash = recipe.salt, matched = List<(Entity, Query)>()
  for name in recipe.reads + recipe.writes { hash = mix(hash, @state.resources[name]) }
  for entity in sought(hash).filter(each => @state.entities.has(each)) {
    hash = hash_links(hash, @state.owners[entity], @state.owned[entity])
  }

  for query in recipe.queries {
    touched = query.reads + query.writes
    for entity, values in @state.entities {
      if not matches(query, values.keys()) { continue }
      matched.push((entity, query))
      for name in touched { hash = hash +% hash_cell(entity, values[name]) }
    }

    for entity in sought(hash) {
      values = @state.entities.get(entity) else continue
      if not matches(query, values.keys()) { continue }
      hash = mix(hash, entity.index)
      for name in touched { hash = mix(hash, values[name]) }
    }
  }

  for name in recipe.writes { @state.resources[name] = hash }
  for (entity, query) in matched {
    edit values = @state.entities[entity]
    for name in query.writes { values[name] = mix(values[name], hash) }
  }

  recipe.changes(hash, matched.map(each => each.0)).map(change => (change, hash))
}

fn PlainWorld.apply(edit self, change: Change, hash: u64) {
  match change {
    :spawn(parts, rows) => for row in 0..rows {
      reused = @deleted.pop().map(gone => Entity { ..gone, generation: gone.generation + 1 })
      entity = reused else Entity { index: u32(@state.entities.size), generation: 0 }
      @state.entities[entity] = Map.of(parts, part => (part, new_value(hash, part, row)))
      @state.owners[entity] = none
      @state.owned[entity] = []
    }
    :despawn(entity) => @despawn(entity)
    :insert(entity, parts) => if edit @state.entities.get(entity) is some(values) {
      for part in parts { values[part] = new_value(hash, part, 0) }
    }
    :remove(entity, part) => if edit @state.entities.get(entity) is some(values) {
      _ = values.swap_remove(part)
    }
    :attach(entity, owner) => @attach(entity, owner)
    :detach(entity) => @detach(entity)
  }
}

fn PlainWorld.despawn(edit self, entity: Entity) {
  if not @state.entities.has(entity) { return }
  for each in copy @state.owned[entity] { @despawn(each) }
  @detach(entity)
  _ = @state.entities.swap_remove(entity)
  _ = @state.owners.swap_remove(entity)
  _ = @state.owned.swap_remove(entity)
  @deleted.push(entity)
}

fn PlainWorld.attach(edit self, entity: Entity, owner: Entity) {
  if not @state.entities.has(entity) { return }
  if not @state.entities.has(owner) {
    @despawn(entity)
  } else if entity != owner and not @owns(entity, owner) {
    @detach(entity)
    @state.owners[entity] = owner
    @state.owned[owner].push(entity)
  }
}

fn PlainWorld.detach(edit self, entity: Entity) {
  if not @state.entities.has(entity) { return }
  owner = @state.owners[entity].take() else return
  @state.owned[owner].retain(each => each != entity)
}

fn PlainWorld.owns(self, owner: Entity, entity: Entity) -> Bool {
  @state.owners[entity] is some(direct) and (direct == owner or @owns(owner, direct))
}
