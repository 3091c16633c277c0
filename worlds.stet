// The world. Entities that have the same components share a table, so systems whose filters exclude
// each other never need the same column.

part places, proofs/worlds

import ./bits { Word, bit_in_word }
import ./cells { Fields, Resource }
import ./components { Columns }
import ./entities { Directory, Entity, Location }
import ./loans { Loan }
import ./signatures { Signatures }
import ./table_sets { TableSet }
import ./tables { Table }

// C is a record of Columns, and R is a record of Resources.
pub type World<C: Columns, R: Fields> {
  pub resources: R,
  pub readonly tables: List<Table<C>>,
  internal readonly signatures: Signatures<C>,
  internal readonly occupied: TableSet,  // The tables that have entities.
  // Scratch room for a batch's signature and for `reshaped_table`, so a change doesn't allocate.
  given: List<u64>,
  wanted: List<u64>,
  directory: Resource<Directory>,
}

pub fn World.new(take resources: R) -> World<C, R> {
  claim result.is_consistent()

  World {
    resources,
    tables: [],
    signatures: Signatures<C>(),
    occupied: TableSet(),
    given: [],
    wanted: List<u64>.filled(C.signature_width(), 0),
    directory: Resource.of(Directory()),
  }
}

// Returns the entity's place in `tables`, which holds until the next change to any entity.
pub fn World.find(self, entity: Entity) -> Location? {
  claim result == @place_of(entity)
  claim if @has_deleted(entity) { result is none }

  @directory.read().find(entity)
}

// Creates an entity for each row of the batch. It panics unless the batch has at least one column,
// and its columns all have the same size.
pub fn World.spawn(edit self, take batch: C) -> ignorable List<Entity> {
  claim if (old self).is_consistent() { @is_consistent() and @moves_none(old self) }
  claim if (old self).is_consistent() {
    every entity: Entity {
      result.has(entity) == ((old self).place_of(entity) is none and @place_of(entity) is not none)
    }
  }

  claim @revives_nothing(old self)
  claim @keeps_links(old self)

  var signature = @given.take()
  signature.clear()
  batch.hide_absent()
  count = batch.measure(edit signature)
  id = @add_entities(
    signature,
    count,
    [],
    (columns, edit to) => batch.move_all_rows(columns, edit to),
  )
  @given = signature
  @tables[id].entities().last_items(count)
}

// Returns the id of the new entities' table. `told` has their promised numbers, or is empty. `fill`
// has to append their values to its columns.
internal fn World.add_entities(
  edit self,
  signature: [u64],
  count: Size,
  told: [Entity],
  fill: fn(Word, edit C),
) -> ignorable u32 {
  claim if (old self).is_consistent() { @is_consistent() }
  claim if (old self).is_consistent() { @moves_none(old self) }
  claim @revives_nothing(old self)
  claim @keeps_links(old self)
  claim if (old self).is_consistent() {
    every entity: Entity {
      @place_of(entity) == (old self).place_of(entity)
        or @members_of(result).last_items(count).has(entity)
    }
  }

  claim @members_of(result).size == (old self).members_of(result).size + count
  claim (old self).members_of(result).is_prefix_of(@members_of(result))

  id = @signatures.find(signature) else { @add_table(signature) }
  @tables[id].reserve(@signatures, count)
  for at, bits in signature {
    invariant @has_same_places(old self)

    fill(Word { at, bits }, edit @tables[id].columns)
  }

  @tables[id].note_added(count, edit @occupied)
  @directory.write().add_rows(id, edit @tables[id].members.list(), count, told)
  id
}

// Deletes each of an entity's parts, in order and in this same way, and then the entity. Like
// `insert` and `remove`, it returns false if the entity is already gone.
pub fn World.despawn(edit self, entity: Entity) -> ignorable Bool {
  claim if (old self).is_consistent() { @is_consistent() and @deletes_tree(old self, entity) }
  claim if (old self).is_consistent() { @place_of(entity) is none }
  claim result == ((old self).place_of(entity) is not none)
  claim if result { @has_deleted(entity) }
  claim @revives_nothing(old self)

  if @directory.read().first_part_of(entity) is not none { @despawn_parts(entity) }
  proof no_part_is_left(old self, self, entity)
  @despawn_leaf(entity)
}

// Parts can be nested to any depth, so this doesn't recurse.
fn World.despawn_parts(edit self, entity: Entity) {
  proved require @place_of(entity) is not none
  claim @has_no_parts(entity) and @place_of(entity) is not none
  claim if (old self).is_consistent() { @is_consistent() and @prunes(old self, entity) }
  claim @revives_nothing(old self)

  var current = entity
  proof within_by_owner(old self, entity, entity)
  loop {
    invariant if (old self).is_consistent() {
      @is_consistent() and @prunes(old self, entity) and (old self).is_within(current, entity)
    }

    if @directory.read().first_part_of(current) is some(part) {
      current = part
    } else if current == entity {
      return
    } else {
      owner = @owner_of(current) else panic("a part has an owner")
      @despawn_leaf(current)
      current = owner
    }
  }
}

// Deletes an entity that has no parts.
fn World.despawn_leaf(edit self, entity: Entity) -> ignorable Bool {
  proved require @has_no_parts(entity)
  claim if (old self).is_consistent() { @is_consistent() }
  claim if (old self).is_consistent() {
    @place_of(entity) is none and @keeps_tables(old self, entity)
  }

  claim result == ((old self).place_of(entity) is not none)
  claim if result { @has_deleted(entity) }
  claim @revives_nothing(old self)
  claim @relinks_only(old self, entity)
  claim every other: Entity {
    other == entity or (@place_of(other) is none) == ((old self).place_of(other) is none)
  }

  location = @directory.write().remove(entity) else return false
  spec removed = self
  @tables[location.table].unshare(@signatures)
  for at, bits in @signatures.of(location.table) {
    invariant @has_same_places(removed)

    @tables[location.table].columns.drop_rows(Word { at, bits }, location.row)
  }

  prove if (old self).is_consistent() {
    @is_consistent_but_for(entity, location) and @keeps_tables(old self, entity)
  }

  @close_gap(location)
  true
}

// Gives an entity these components, in place of any that it has of the same kinds. It panics unless
// the batch has exactly one row.
pub fn World.insert(edit self, entity: Entity, take batch: C) -> ignorable Bool {
  claim if (old self).is_consistent() { @is_consistent() }
  claim if (old self).is_consistent() { @reshapes_only(old self, entity) }
  claim @revives_nothing(old self)
  claim @keeps_links(old self)

  var added = @given.take()
  added.clear()
  batch.hide_absent()
  expect_one_row(batch.measure(edit added))
  is_alive =
    @add_components(entity, added, (columns, edit to) => batch.move_all_rows(columns, edit to))
  @given = added
  is_alive
}

// Unless the entity is gone, `fill` has to append its added values to its table's columns.
internal fn World.add_components(
  edit self,
  entity: Entity,
  added: [u64],
  fill: fn(Word, edit C),
) -> Bool {
  claim if (old self).is_consistent() { @is_consistent() }
  claim if (old self).is_consistent() { @reshapes_only(old self, entity) }
  claim @revives_nothing(old self)
  claim @keeps_links(old self)

  location = @find(entity) else return false
  id = @reshaped_table(location.table, (at, bits) => bits | added[at])
  @move_entity(entity, location, id, at => added[at])
  spec moved = self
  for at, bits in added {
    invariant @has_same_places(moved)

    fill(Word { at, bits }, edit @tables[id].columns)
  }

  true
}

// Takes a component away, if the entity has it. It panics if no component has that name.
pub fn World.remove(edit self, entity: Entity, component: Str) -> ignorable Bool {
  claim if (old self).is_consistent() { @is_consistent() }
  claim if (old self).is_consistent() { @reshapes_only(old self, entity) }
  claim @revives_nothing(old self)
  claim @keeps_links(old self)

  @remove_component(entity, component_number<C>(component))
}

internal fn World.remove_component(edit self, entity: Entity, component: Size) -> ignorable Bool {
  claim if (old self).is_consistent() { @is_consistent() }
  claim if (old self).is_consistent() { @reshapes_only(old self, entity) }
  claim @revives_nothing(old self)
  claim @keeps_links(old self)

  location = @find(entity) else return false
  id = @reshaped_table(location.table, (at, bits) => bits & ~bit_in_word(at, component))
  @move_entity(entity, location, id, at => bit_in_word(at, component))
  true
}

// Makes an entity the last of an owner's parts, and returns whether it did. It leaves any earlier
// owner, and keeps its own parts. Nothing happens if it's gone, or would then own itself. If the
// owner isn't alive, the entity is deleted.
pub fn World.attach(edit self, part: Entity, owner: Entity) -> ignorable Bool {
  claim result
    == ((old self).place_of(part) is not none
      and (old self).place_of(owner) is not none
      and not (old self).is_within(owner, part))
  claim if result {
    @owner(part) == owner and every other: Entity { not @comes_before(part, other) }
  }

  claim if (old self).place_of(owner) is none {
    if (old self).is_consistent() { @deletes_tree(old self, part) }
  } else {
    @keeps_places(old self) and @relinks_only(old self, if result { part } else { none })
  }

  claim if (old self).is_consistent() { @is_consistent() }
  claim @revives_nothing(old self)

  if @find(owner) is none {
    @despawn(part)
    return false
  }

  @directory.write().attach(part, owner)
}

// Takes an entity from its owner. It returns false if it had none.
pub fn World.detach(edit self, part: Entity) -> ignorable Bool {
  claim result == ((old self).owner(part) is not none)
  claim @owner(part) is none and @relinks_only(old self, part) and @keeps_places(old self)
  claim if (old self).is_consistent() { @is_consistent() }
  claim @revives_nothing(old self)

  @directory.write().detach(part)
}

// A number that finds nothing has no owner, and no parts.
pub fn World.owner_of(self, entity: Entity) -> Entity? {
  claim result == @owner(entity)
  claim if result is some(owner) {
    @place_of(entity) is not none and @place_of(owner) is not none and not @is_within(owner, entity)
  }

  @directory.read().owner_of(entity)
}

// Returns the entities that are attached directly to this one, in the order that they were
// attached.
pub fn World.parts_of(self, entity: Entity) -> List<Entity> {
  claim every part: Entity { result.has(part) == (@owner(part) == entity) }
  claim every later in 0..result.size {
    every earlier in 0..later {
      result[earlier] != result[later] and @comes_before(result[earlier], result[later])
    }
  }

  @directory.read().parts_of(entity)
}

internal fn World.promise(edit self, was_told: [Bool]) {
  claim if (old self).is_consistent() { @is_consistent() }
  claim @keeps_places(old self) and @revives_nothing(old self) and @keeps_links(old self)

  @directory.write().promise(was_told)
}

internal fn World.directory_to_read(self) -> read Directory { @directory.read() }

internal fn World.tables_to_lend(self) -> edit [Table<C>] { @tables }

internal fn World.lend_directory(edit self, edit view: Resource<Directory>, loan: Loan) {
  @directory.lend(edit view, loan)
}

// Returns the id of the table whose signature is this one's with each word changed. It adds that
// table if there's none yet.
inline fn World.reshaped_table(
  edit self,
  id: u32,
  change: fn(word: Size, bits: u64) -> u64,
) -> u32 {
  claim @has_same_places(old self)

  for at, bits in @signatures.of(id) { @wanted[at] = change(at, bits) }
  @signatures.find(@wanted) else { @add_table(copy @wanted) }
}

// Moves an entity to the end of a table, without the values that it has for the dropped components.
fn World.move_entity(
  edit self,
  entity: Entity,
  from: Location,
  to: u32,
  dropped: fn(word: Size) -> u64,
) {
  proved require @place_of(entity) == from
  claim if (old self).is_consistent() { @is_consistent() }
  claim if (old self).is_consistent() { @reshapes_only(old self, entity) }
  claim @revives_nothing(old self)
  claim @keeps_links(old self)

  @tables[from.table].unshare(@signatures)
  if to != from.table { @tables[to].reserve(@signatures, 1) }
  for at, bits in @signatures.of(from.table) {
    invariant @has_same_places(old self)

    kept = Word { at, bits: bits & ~dropped(at) }
    @tables[from.table].columns.drop_rows(Word { at, bits: bits & dropped(at) }, from.row)
    if to == from.table {
      @tables[to].columns.change_rows(kept, :make_last(from.row))
    } else {
      @tables.edit_two(
        from.table,
        to,
        (a, b) => a.columns.move_rows(kept, from.row, edit b.columns),
      )
    }
  }

  prove if (old self).is_consistent() { @is_consistent_but_for(entity, from) }
  @close_gap(from)
  prove if (old self).is_consistent() {
    @is_consistent_but_for(entity, none) and @keeps_tables(old self, entity)
  }

  @tables[to].note_added(1, edit @occupied)
  edit members = @tables[to].members.list()
  @directory.write().relocate(entity, Location { table: to, row: u32(members.size) })
  members.push(entity)
}

fn World.add_table(edit self, signature: [u64]) -> u32 {
  claim @has_same_places(old self)

  @tables.push(Table<C>(u32(@tables.size), signature))
  @signatures.add(signature)
}

// Removes a row's entity, once the row has gone from each column.
fn World.close_gap(edit self, gap: Location) {
  claim every entity: Entity {
    if (old self).is_consistent_but_for(entity, gap) {
      @is_consistent_but_for(entity, none)
        and @keeps_tables(old self, entity)
        and @place_of(entity) == (old self).place_of(entity)
    }
  }

  claim @revives_nothing(old self)
  claim @keeps_links(old self)

  edit table = @tables[gap.table]
  table.note_removed(edit @occupied)
  edit members = table.members.list()
  _ = members.swap_remove(gap.row)
  if members.get(gap.row) is some(moved) { @directory.write().relocate(moved, gap) }
  table.trim(@signatures)
}

internal fn expect_one_row(rows: Size) {
  if rows != 1 { panic("a batch to insert has to have exactly one row") }
}

internal fn component_number<C: Columns>(name: Str) -> Size {
  C.find_field(name) else panic("no component has that name")
}
