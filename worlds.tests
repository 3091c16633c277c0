import ./columns { Column }
import ./commands { Commands }
import ./tests/lookups { value_at }

data Components {
  mass: Column<u8> = Column(),
  heat: Column<u8> = Column(),
  name: Column<Text> = Column(),
}

data NoResources {}

// One entity, as a plain program would keep it.
data Thing { mass: u8?, heat: u8?, name: Text? }

fn column_of<T: Copy + Owned>(value: T?, count: Size) -> Column<T> {
  if value is some(item) { Column.of(List.filled(count, item)) } else { Column() }
}

fn Thing.batch(self, count: Size) -> Components {
  Components {
    mass: column_of(@mass, count),
    heat: column_of(@heat, count),
    name: column_of(@name, count),
  }
}

fn Thing.is_empty(self) -> Bool { @mass is none and @heat is none and @name is none }

fn look_up(world: World<Components, NoResources>, entity: Entity) -> Thing? {
  Location { table, row } = try world.find(entity)
  Components { mass, heat, name } = world.tables[table].columns
  expect world.tables[table].entities()[row] == entity
  Thing { mass: value_at(mass, row), heat: value_at(heat, row), name: value_at(name, row) }
}

type Component = mass | heat | name
type Count = Int where 0 <= it <= 3

// A step's number picks one of the entities that have been made so far, even a deleted one.
type Step = spawn(Thing, Count) | despawn(u8) | insert(u8, Thing) | remove(u8, Component)

test "a world behaves like a Map whose keys are never reused" (steps: List<Step>) {
  var world = World<Components, NoResources>(NoResources {}), model = Map<Entity, Thing>()
  var known: List<Entity> = [Entity { index: 999_999, generation: 0 }]
  for step in steps {
    match step {
      :spawn(thing, count) => if not thing.is_empty() {
        made = world.spawn(thing.batch(count))
        expect made.size == count
        for entity in made {
          expect not known.has(entity)
          known.push(entity)
          model[entity] = thing
        }
      }
      :despawn(pick) => {
        entity = known[pick % known.size]
        expect world.despawn(entity) == (model.swap_remove(entity) is not none)
      }
      :insert(pick, added) => if not added.is_empty() {
        entity = known[pick % known.size]
        expect world.insert(entity, added.batch(1)) == model.has(entity)
        if edit model.get(entity) is some(thing) {
          thing = Thing {
            mass: added.mass else thing.mass,
            heat: added.heat else thing.heat,
            name: added.name else thing.name,
          }
        }
      }
      :remove(pick, component) => {
        entity = known[pick % known.size]
        expect world.remove(entity, component.name) == model.has(entity)
        if edit model.get(entity) is some(thing) {
          match component {
            :mass => thing.mass = none
            :heat => thing.heat = none
            :name => thing.name = none
          }
        }
      }
    }

    expect known.all(entity => look_up(world, entity) == model.get(entity))
    expect world.tables.sum(table => table.size()) == model.size
  }
}

// The plain version of the tables: each one's entities in order, by which components they have.
type PlainTables { rows: Map<List<Bool>, List<Entity>> = Map() }

fn Thing.kinds(self) -> List<Bool> { [@mass is not none, @heat is not none, @name is not none] }

// Returns which components the entity had.
fn PlainTables.take_out(edit self, entity: Entity) -> List<Bool>? {
  for kinds in @rows.keys() {
    row = @rows[kinds].find(entity) else continue
    @rows[kinds].swap_remove(row)
    return kinds
  }

  none
}

fn PlainTables.reshape(edit self, entity: Entity, keeps: fn(component: Size, had: Bool) -> Bool) {
  had = @take_out(entity) else return
  @rows.get_or_insert(List.filled_by(had.size, component => keeps(component, had[component])), [])
    .push(entity)
}

test "tables and rows are in the plain version's order" (steps: List<Step>) {
  var world = World<Components, NoResources>(NoResources {}), plain = PlainTables {}
  var known: List<Entity> = [Entity { index: 999_999, generation: 0 }]
  for step in steps {
    match step {
      :spawn(thing, count) => if not thing.is_empty() {
        made = world.spawn(thing.batch(count))
        known.extend(made)
        plain.rows.get_or_insert(thing.kinds(), []).extend(made)
      }
      :despawn(pick) => {
        world.despawn(known[pick % known.size])
        _ = plain.take_out(known[pick % known.size])
      }
      :insert(pick, added) => if not added.is_empty() {
        world.insert(known[pick % known.size], added.batch(1))
        plain.reshape(known[pick % known.size], (component, had) => had or added.kinds()[component])
      }
      :remove(pick, removed) => {
        world.remove(known[pick % known.size], removed.name)
        plain.reshape(
          known[pick % known.size],
          (component, had) => had and component != Int(removed),
        )
      }
    }

    expect world.tables.map(table => copy table.entities()) == plain.rows.values()
  }
}

fn contents(world: World<Components, NoResources>) -> List<List<(Entity, Thing?)>> {
  world.tables.map(table => table.entities().map(entity => (entity, look_up(world, entity))))
}

test "buffered changes do what the same calls on the world would" (syncs: List<List<Step>>) {
  var direct = World<Components, NoResources>(NoResources {}), commands = Commands<Components>(true)
  var deferred = copy direct, known: List<Entity> = [Entity { index: 999_999, generation: 0 }]
  for steps in syncs {
    for step in steps {
      match step {
        :spawn(thing, count) => if not thing.is_empty() {
          known.append(direct.spawn(thing.batch(count)))
          commands.spawn(thing.batch(count))
        }
        :despawn(pick) => {
          direct.despawn(known[pick % known.size])
          commands.despawn(known[pick % known.size])
        }
        :insert(pick, added) => if not added.is_empty() {
          direct.insert(known[pick % known.size], added.batch(1))
          commands.insert(known[pick % known.size], added.batch(1))
        }
        :remove(pick, component) => {
          direct.remove(known[pick % known.size], component.name)
          commands.remove(known[pick % known.size], component.name)
        }
      }
    }

    commands.apply(edit deferred)
    expect contents(deferred) == contents(direct)
  }
}

test "entities with the same components share a table" {
  var world = World<Components, NoResources>(NoResources {})
  world.spawn(Components { mass: Column.of([1]), heat: Column.of([2]) })
  cold = world.spawn(Components { mass: Column.of([3, 5]) })
  world.insert(cold[0], Components { heat: Column.of([4]) })
  expect world.tables.size == 2
  expect world.tables[0].columns.mass.read() == [1, 3]
  expect world.tables[1].columns.mass.read() == [5]
}
