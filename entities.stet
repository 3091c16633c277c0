// Entity numbers, where each entity's components are kept, and which entities own which.

part proofs/entities

import ./forests { Forest, Steps }

// An index that reaches this generation is never used again, since starting over would revive its
// old entities.
const last_generation: u32 = 0xffff_ffff

// The generation counts the earlier entities that had this index.
pub data Entity { index: u32, generation: u32 }

pub data Location { table: u32, row: u32 }

// A vacant slot has this for its table, which takes less room than an optional would.
const no_table: u32 = 0xffff_ffff
const nowhere = Location { table: no_table, row: 0 }

// A slot has this during a sync, if a system was told its number and the entity is yet to come.
const promised = Location { table: no_table, row: 1 }

type Slot { generation: u32, location: Location }

// Free numbers wait in a line: those of `vacant`, starting from its end, and then new indexes. So
// the numbers that it gives out depend only on the order of its calls.
internal type Directory { slots: List<Slot>, vacant: List<u32>, links: Forest }
  // An index that's waiting to be used again has no entity, and is listed once.
  claim every index in @vacant {
    index < @slots.size
      and @slots[index].location == nowhere
      and @slots[index].generation < last_generation
  }
  claim every later in 0..@vacant.size {
    every earlier in 0..later { @vacant[earlier] != @vacant[later] }
  }
  // A living entity's generation can be raised, so it can always be deleted.
  claim every slot in @slots {
    slot.location == nowhere or slot.generation < last_generation
  }
  // Only living entities are linked.
  claim every part: u32 {
    if @links.owner_of(part) is some(owner) {
      is_occupied(@slots, part) and is_occupied(@slots, owner)
    }
  }

spec fn is_occupied(slots: [Slot], index: u32) -> Bool {
  index < slots.size and slots[index].location.table != no_table
}

internal fn Directory.new() -> Directory {
  claim every entity: Entity { result.find(entity) is none }

  Directory { slots: [], vacant: [], links: Forest() }
}

internal fn Directory.find(self, entity: Entity) -> Location? {
  claim if @has_expired(entity) { result is none }

  slot = try @slots.get(entity.index)
  if slot.generation == entity.generation and slot.location.table != no_table {
    slot.location
  } else {
    none
  }
}

internal fn Directory.prefetch(self, entity: Entity) { @slots.prefetch(entity.index) }

internal fn Directory.add(edit self, location: Location) -> Entity {
  require location.table != no_table
  claim @find(result) == location

  // The number isn't a living entity's, a deleted one's or a promised one.
  claim (old self).find(result) is none and not (old self).has_expired(result)
  claim not (old self).is_promised(result) and @keeps_promises(old self, none)
  claim @moves_only(result, old self)
  claim @revives_nothing(old self) and @keeps_links(old self)

  index = @vacant.pop() else { @add_slot() }
  @slots[index].location = location
  @number_at(index)
}

// Returns the free number that has `place` others ahead of it.
internal fn Directory.in_line(self, place: Size) -> Entity {
  claim @find(result) is none and not @has_expired(result)

  // No other place has its index.
  claim every other: Size {
    (index_in_line(@slots, @vacant, other) == result.index) == (other == place)
  }

  if place < @vacant.size { return @number_at(@vacant[@vacant.size - 1 - place]) }
  Entity { index: new_index(@slots.size + place - @vacant.size), generation: 0 }
}

// Takes the numbers at the flagged places out of the line, and keeps them for `add_promised`. The
// rest keep their order.
internal fn Directory.promise(edit self, was_told: [Bool]) {
  claim every place, is_told in was_told { @is_promised((old self).in_line(place)) == is_told }
  claim every entity: Entity { @find(entity) == (old self).find(entity) }
  claim @revives_nothing(old self) and @keeps_links(old self)

  var passed_over = List<u32>()
  for done, is_told in was_told {
    invariant @vacant == (old @vacant).first_items(max(old @vacant.size - done, 0))
    invariant @slots.size == old @slots.size + max(done - old @vacant.size, 0)

    // An index that is passed over is still free, so it can rejoin the line.
    invariant are_vacant(@slots, @vacant) and are_vacant(@slots, passed_over)
    invariant every index in passed_over { not @vacant.has(index) }

    index = @vacant.pop() else { @add_slot() }
    if is_told { @slots[index].location = promised } else { passed_over.push(index) }
  }

  passed_over.reverse()
  @vacant.append(passed_over)
}

internal fn Directory.is_promised(self, entity: Entity) -> Bool {
  @slots.get(entity.index) == Slot { generation: entity.generation, location: promised }
}

fn Directory.add_promised(edit self, entity: Entity, location: Location) -> Entity {
  require location.table != no_table
  claim result == entity and @find(entity) == location
  claim @keeps_promises(old self, entity)
  claim (old self).find(entity) is none and not (old self).has_expired(entity)
  claim @moves_only(entity, old self)
  claim @revives_nothing(old self) and @keeps_links(old self)

  if not @is_promised(entity) {
    panic("a system's commands have a number from another world")
  }

  @slots[entity.index].location = location
  entity
}

// Appends `count` new entities to a table's members. `told` has their numbers, or is empty.
internal fn Directory.add_rows(
  edit self,
  table: u32,
  edit members: List<Entity>,
  count: Size,
  told: [Entity],
) {
  claim members.size == old members.size + count and (old members).is_prefix_of(members)
  claim if told.is_empty() {
    every entity in members[old members.size..] { not (old self).is_promised(entity) }
  } else {
    members[old members.size..] == told.first_items(count)
  }

  claim @has_added(old self, table, members, old members.size)
  claim @revives_nothing(old self) and @keeps_links(old self)

  for added in 0..count {
    invariant if told.is_empty() { @keeps_promises(old self, none) }

    location = Location { table, row: u32(members.size) }
    entity = if told.is_empty() { @add(location) } else { @add_promised(told[added], location) }
    members.push(entity)
  }
}

fn Directory.add_slot(edit self) -> u32 {
  index = new_index(@slots.size)
  @slots.push(Slot { generation: 0, location: nowhere })
  index
}

fn new_index(index: Int) -> u32 {
  u32.of(index) else panic("a world can't have more than 2^32 entities")
}

internal fn Directory.relocate(edit self, entity: Entity, location: Location) {
  require @find(entity) is not none, location.table != no_table
  claim @find(entity) == location
  claim @moves_only(entity, old self)
  claim @revives_nothing(old self) and @keeps_links(old self)

  @slots[entity.index].location = location
}

// Returns where the entity was, or none if it was already gone. Its parts have to go first.
internal fn Directory.remove(edit self, entity: Entity) -> Location? {
  proved require @first_part_of(entity) is none
  claim result == (old self).find(entity)
  claim @find(entity) is none
  claim if result is not none { @has_expired(entity) }
  claim @moves_only(entity, old self)
  claim @relinks_only(entity, old self) and @keeps_promises(old self, none)
  claim never panics
  claim @revives_nothing(old self)

  location = try @find(entity)
  @links.detach(entity.index)
  edit slot = @slots[entity.index]
  slot = Slot { generation: slot.generation + 1, location: nowhere }
  if slot.generation < last_generation { @vacant.push(entity.index) }
  location
}

internal fn Directory.owner_of(self, entity: Entity) -> Entity? {
  claim if result is some(owner) {
    @find(entity) is not none and @find(owner) is not none and not @is_within(owner, entity)
  }

  claim never panics

  if @find(entity) is none { return none }
  @number_at(try @links.owner_of(entity.index))
}

internal fn Directory.first_part_of(self, entity: Entity) -> Entity? {
  claim if result is some(part) { @owner_of(part) == entity }
  claim never panics

  first = try @links.first_part_of(entity.index)
  if @find(entity) is none { none } else { @number_at(first) }
}

internal fn Directory.parts_of(self, entity: Entity) -> List<Entity> {
  claim every part: Entity { result.has(part) == (@owner_of(part) == entity) }
  claim every later in 0..result.size {
    every earlier in 0..later {
      result[earlier] != result[later] and @comes_before(result[earlier], result[later])
    }
  }

  if @find(entity) is none { return [] }
  @links.parts_of(entity.index).map(index => @number_at(index))
}

fn Directory.number_at(self, index: u32) -> Entity {
  Entity { index, generation: @slots[index].generation }
}

// Returns false if either is gone, or if `part` would then own itself.
internal fn Directory.attach(edit self, part: Entity, owner: Entity) -> Bool {
  claim result
    == (@find(part) is not none
      and @find(owner) is not none
      and not (old self).is_within(owner, part))
  claim if result {
    @owner_of(part) == owner and every other: Entity { not @comes_before(part, other) }
  } else {
    identical(self, old self)
  }

  claim @relinks_only(part, old self)

  if @find(part) is none or @find(owner) is none { return false }
  @links.attach(part.index, owner.index)
}

internal fn Directory.detach(edit self, part: Entity) -> Bool {
  claim result == ((old self).owner_of(part) is not none)
  claim @owner_of(part) is none and @relinks_only(part, old self)

  if @find(part) is none { return false }
  @links.detach(part.index)
}

internal spec fn Directory.has_expired(self, entity: Entity) -> Bool {
  entity.index < @slots.size and entity.generation < @slots[entity.index].generation
}

spec fn Directory.revives_nothing(self, earlier: Directory) -> Bool {
  every entity: Entity {
    if earlier.has_expired(entity) { @has_expired(entity) }
  }
}

// Every other number finds what it did before, whether that's a place or nothing.
spec fn Directory.moves_only(self, entity: Entity, earlier: Directory) -> Bool {
  every other: Entity { other == entity or @find(other) == earlier.find(other) }
}

// The members from `first` on are new, and are all that has changed.
spec fn Directory.has_added(
  self,
  earlier: Directory,
  table: u32,
  members: [Entity],
  first: Int,
) -> Bool {
  (every row, entity in members {
    row < first
      or (earlier.find(entity) is none
        and @find(entity) is some(place)
        and place.table == table
        and place.row == row)
  })
    and every entity: Entity {
      @find(entity) == earlier.find(entity)
        or (@find(entity) is some(place)
          and place.row >= first
          and members.get(place.row) == entity)
    }
}

// Whether a living entity is `root`, or a part of it at any depth.
internal spec fn Directory.is_within(self, entity: Entity, root: Entity) -> Bool {
  @find(entity) is not none
    and @find(root) is not none
    and @links.is_within(entity.index, root.index)
}

// Whether they have the same owner, and `a` is the earlier of its parts.
internal spec fn Directory.comes_before(self, a: Entity, b: Entity) -> Bool {
  @find(a) is not none and @find(b) is not none and @links.comes_before(a.index, b.index)
}

spec fn Directory.keeps_links(self, earlier: Directory) -> Bool { @relinks_only(none, earlier) }

// All the others have the owners that they had, and are in the same order.
spec fn Directory.relinks_only(self, part: Entity?, earlier: Directory) -> Bool {
  (every a: Entity { a == part or @owner_of(a) == earlier.owner_of(a) }) and every a: Entity {
    every b: Entity {
      a == part or b == part or @comes_before(a, b) == earlier.comes_before(a, b)
    }
  }
}

spec fn are_vacant(slots: [Slot], indexes: [u32]) -> Bool {
  every at, index in indexes {
    index < slots.size
      and slots[index].location == nowhere
      and slots[index].generation < last_generation
      and every earlier in 0..at { indexes[earlier] != index }
  }
}

spec fn index_in_line(slots: [Slot], vacant: [u32], place: Int) -> Int {
  if 0 <= place < vacant.size {
    vacant[vacant.size - 1 - place]
  } else {
    slots.size + place - vacant.size
  }
}

spec fn Directory.keeps_promises(self, earlier: Directory, used: Entity?) -> Bool {
  opaque

  every entity: Entity {
    entity == used or @is_promised(entity) == earlier.is_promised(entity)
  }
}
