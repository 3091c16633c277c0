// Entity numbers, and where each entity's components are kept.

// An index that reaches this generation is never used again, since starting over would revive its
// old entities.
const last_generation: u32 = 0xffff_ffff

// The generation counts the earlier entities that had this index.
pub data Entity { index: u32, generation: u32 }

pub data Location { table: u32, row: u32 }

// A vacant slot has this for its table, which takes less room than an optional would.
const no_table: u32 = 0xffff_ffff
const nowhere = Location { table: no_table, row: 0 }

type Slot { generation: u32, location: Location }

// The numbers that it gives out depend only on the order of the calls of `add` and `remove`.
internal type Directory { slots: List<Slot>, vacant: List<u32> }

internal fn Directory.new() -> Directory { Directory { slots: [], vacant: [] } }

internal fn Directory.find(self, entity: Entity) -> Location? {
  claim if @has_expired(entity) { result is none }

  slot = try @slots.get(entity.index)
  if slot.generation == entity.generation and slot.location.table != no_table {
    slot.location
  } else {
    none
  }
}

internal fn Directory.prefetch(self, entity: Entity) { @slots.prefetch(entity.index) }

internal fn Directory.add(edit self, location: Location) -> Entity {
  require location.table != no_table
  claim @find(result) == location
  claim @revives_nothing(old self)

  index = @vacant.pop() else { @add_slot() }
  @slots[index].location = location
  Entity { index, generation: @slots[index].generation }
}

fn Directory.add_slot(edit self) -> u32 {
  index = u32.of(@slots.size) else panic("a world can't have more than 2^32 entities")
  @slots.push(Slot { generation: 0, location: nowhere })
  index
}

internal fn Directory.relocate(edit self, entity: Entity, location: Location) {
  require @find(entity) is not none, location.table != no_table
  claim @find(entity) == location
  claim @revives_nothing(old self)

  @slots[entity.index].location = location
}

// Returns where the entity was, or none if it was already gone.
internal fn Directory.remove(edit self, entity: Entity) -> Location? {
  claim result == (old self).find(entity)
  claim if result is not none { @has_expired(entity) }
  claim @revives_nothing(old self)

  location = try @find(entity)
  edit slot = @slots[entity.index]
  slot = Slot { generation: slot.generation + 1, location: nowhere }
  if slot.generation < last_generation { @vacant.push(entity.index) }
  location
}

spec fn Directory.has_expired(self, entity: Entity) -> Bool {
  entity.index < @slots.size and entity.generation < @slots[entity.index].generation
}

spec fn Directory.revives_nothing(self, earlier: Directory) -> Bool {
  every entity: Entity {
    if earlier.has_expired(entity) { @has_expired(entity) }
  }
}
