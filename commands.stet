// The changes to entities that a system buffers until the next sync.

import ./cells { Fields }
import ./columns { Columns }
import ./entities { Entity }
import ./worlds { World, component_number, expect_one_row }

// A batch is boxed because it has a field for every component in the game.
type Command<C: Columns> =
  | spawn(Box<C>)
  | despawn(Entity)
  | insert(Entity, Box<C>)
  | remove(Entity, component: Size)

// Each method defers the World's method of the same name. They panic unless the system was declared
// with `defers: true`. An entity gets its number at the sync, so that timing can't affect it.
pub type Commands<C: Columns> { is_allowed: Bool, buffered: List<Command<C>> }

internal fn Commands.new(is_allowed: Bool) -> Commands<C> { Commands { is_allowed, buffered: [] } }

pub fn Commands.spawn(edit self, take batch: C) {
  var signature = List<u64>()
  _ = batch.measure(edit signature)  // A bad batch should panic in the system that made it.
  @push(:spawn(Box.of(batch)))
}

pub fn Commands.despawn(edit self, entity: Entity) { @push(:despawn(entity)) }

pub fn Commands.insert(edit self, entity: Entity, take batch: C) {
  var signature = List<u64>()
  expect_one_row(batch.measure(edit signature))
  @push(:insert(entity, Box.of(batch)))
}

pub fn Commands.remove(edit self, entity: Entity, component: Str) {
  @push(:remove(entity, component_number<C>(component)))
}

fn Commands.push(edit self, take command: Command<C>) {
  if not @is_allowed {
    panic("a system that changes entities has to say `defers: true`")
  }

  @buffered.push(command)
}

// A change to an entity that's gone does nothing, since two systems may well delete the same one.
internal fn Commands.apply<C: Columns, R: Fields>(edit self, edit world: World<C, R>) {
  buffered = replace(edit @buffered, [])
  for command in take buffered {
    match take command {
      :spawn(batch) => world.spawn(batch)
      :despawn(entity) => world.despawn(entity)
      :insert(entity, batch) => world.insert(entity, batch)
      :remove(entity, component) => world.remove_numbered(entity, component)
    }
  }
}
