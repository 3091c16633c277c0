// The world. Entities that have the same components share a table, so systems whose filters exclude
// each other never need the same column.

import hint
import ./cells { Fields, Loan, Resource }
import ./columns { Columns }
import ./entities { Directory, Entity, Location }
import ./signatures { Signatures, Word, bit }

// Row n of each column that's present belongs to `entities()[n]`.
pub type Table<C: Columns> {
  internal id: Size,
  internal members: Resource<List<Entity>>,
  pub columns: C,
}

pub fn Table.size(self) -> Size { @members.read().size }

pub fn Table.entities(self) -> [Entity] { @members.read() }

// C is a record of Columns, and R is a record of Resources.
pub type World<C: Columns, R: Fields> {
  pub resources: R,
  pub readonly tables: List<Table<C>>,
  internal readonly signatures: Signatures,
  // Room for a batch's signature and an entity's new one, so that a change doesn't allocate.
  given: List<u64>,
  wanted: List<u64>,
  directory: Resource<Directory>,
}

pub fn World.new(take resources: R) -> World<C, R> {
  World {
    resources,
    tables: [],
    signatures: Signatures(C.signature_width()),
    given: [],
    wanted: List<u64>.filled(C.signature_width(), 0),
    directory: Resource.of(Directory()),
  }
}

// Returns the entity's place in `tables`, which holds until the next change to any entity.
pub fn World.find(self, entity: Entity) -> Location? { @directory.read().find(entity) }

// Creates an entity for each row of the batch. It panics unless the batch has at least one column,
// and its columns all have the same size.
pub fn World.spawn(edit self, take batch: C) -> ignorable List<Entity> {
  @wanted.clear()
  count = batch.measure(edit @wanted)
  id = @wanted_table()
  for at, bits in @wanted {
    batch.move_all_rows(Word { at, bits }, edit @tables[id].columns)
  }

  edit members = @tables[id].members.write()
  edit directory = @directory.write()
  start = members.size
  for row in start..start + count {
    members.push(directory.add(Location { table: id, row: u32(row) }))
  }

  members[start..]
}

// Deletes an entity. Like `insert` and `remove`, it returns false if the entity is already gone.
pub fn World.despawn(edit self, entity: Entity) -> ignorable Bool {
  location = @directory.write().remove(entity) else return false
  for at, bits in @signatures.of(location.table) {
    @tables[location.table].columns.drop_rows(Word { at, bits }, location.row)
  }

  @close_gap(location)
  true
}

// Gives an entity these components, in place of any that it has of the same kinds. It panics unless
// the batch has exactly one row.
pub fn World.insert(edit self, entity: Entity, take batch: C) -> ignorable Bool {
  var added = @given.take()
  added.clear()
  expect_one_row(batch.measure(edit added))
  found = @make_room(entity, added)
  if found is some(id) {
    for at, bits in added {
      batch.move_all_rows(Word { at, bits }, edit @tables[id].columns)
    }
  }

  @given = added
  found is not none
}

// Moves an entity to the end of the table that it belongs in once it has these components, and
// returns that table's id. The caller appends their values.
fn World.make_room(edit self, entity: Entity, added: [u64]) -> u32? {
  location = try @find(entity)
  for at, bits in @signatures.of(location.table) { @wanted[at] = bits | added[at] }
  @move_entity(entity, location, at => added[at])
}

// Takes a component away, if the entity has it. It panics if no component has that name.
pub fn World.remove(edit self, entity: Entity, component: Str) -> ignorable Bool {
  @remove_numbered(entity, component_number<C>(component))
}

internal fn World.remove_numbered(edit self, entity: Entity, component: Size) -> ignorable Bool {
  location = @find(entity) else return false
  for at, bits in @signatures.of(location.table) { @wanted[at] = bits }
  @wanted[component / 64] &= ~bit(component)
  _ = @move_entity(entity, location, at => if at == component / 64 { bit(component) } else { 0 })
  true
}

internal fn World.table_to_lend(self, id: Size) -> edit Table<C> { @tables[id] }

internal fn World.lend_directory(edit self, edit view: Resource<Directory>, loan: Loan) {
  @directory.lend(edit view, loan)
}

// Moves an entity to the end of the wanted table, whose id it returns, without the values that it
// has for the dropped components.
fn World.move_entity(
  edit self,
  entity: Entity,
  from: Location,
  dropped: fn(word: Size) -> u64,
) -> u32 {
  id = @wanted_table()
  for at, bits in @signatures.of(from.table) {
    kept = Word { at, bits: bits & ~dropped(at) }
    @tables[from.table].columns.drop_rows(Word { at, bits: bits & dropped(at) }, from.row)
    if id == from.table {
      @tables[id].columns.make_rows_last(kept, from.row)
    } else {
      @tables.edit_two(
        from.table,
        id,
        (a, b) => a.columns.move_rows(kept, from.row, edit b.columns),
      )
    }
  }

  @close_gap(from)
  edit members = @tables[id].members.write()
  @directory.write().relocate(entity, Location { table: id, row: u32(members.size) })
  members.push(entity)
  id
}

// Returns the id of the table whose signature is `wanted`, which is made if it's new.
fn World.wanted_table(edit self) -> u32 {
  @signatures.find(@wanted) else { @add_table() }
}

fn World.add_table(edit self) -> u32 {
  hint.no_inline()
  var columns = C.all_absent()
  for at, bits in @wanted { columns.clear_rows(Word { at, bits }) }
  @tables.push(Table { id: @tables.size, members: Resource.of([]), columns })
  @signatures.add(@wanted)
}

// Removes a row's entity, once the row has gone from each column.
fn World.close_gap(edit self, gap: Location) {
  edit members = @tables[gap.table].members.write()
  _ = members.swap_remove(gap.row)
  if members.get(gap.row) is some(moved) { @directory.write().relocate(moved, gap) }
}

internal fn expect_one_row(rows: Size) {
  if rows != 1 { panic("a batch to insert has to have exactly one row") }
}

internal fn component_number<C: Columns>(name: Str) -> Size {
  C.find_field(name) else panic("no component has that name")
}
