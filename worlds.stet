// The world. Entities that have the same components share a table, so systems whose filters exclude
// each other never need the same column.

import ./cells { Fields, Loan, Resource }
import ./columns { Columns }
import ./entities { Directory, Entity, Location }

// Row n of each column that's present belongs to `entities()[n]`.
pub type Table<C: Columns> {
  internal id: Size,
  internal members: Resource<List<Entity>>,
  pub columns: C,
}

pub fn Table.size(self) -> Size { @members.read().size }

pub fn Table.entities(self) -> [Entity] { @members.read() }

// C is a record of Columns, and R is a record of Resources.
pub type World<C: Columns, R: Fields> {
  pub resources: R,
  pub readonly tables: List<Table<C>>,
  internal signatures: List<List<Size>>,  // Each table's components, in ascending order.
  table_ids: Map<List<Size>, Size>,
  directory: Resource<Directory>,
}

pub fn World.new(take resources: R) -> World<C, R> {
  World {
    resources,
    tables: [],
    signatures: [],
    table_ids: Map(),
    directory: Resource.of(Directory()),
  }
}

// Returns the entity's place in `tables`, which holds until the next change to any entity.
pub fn World.find(self, entity: Entity) -> Location? { @directory.read().find(entity) }

// Creates an entity for each row of the batch. It panics unless the batch has at least one column,
// and its columns all have the same size.
pub fn World.spawn(edit self, take batch: C) -> ignorable List<Entity> {
  count = batch_size(batch)
  id = @append_rows(batch)
  edit members = @tables[id].members.write()
  edit directory = @directory.write()
  start = members.size
  for row in start..start + count {
    members.push(directory.add(Location { table: u32(id), row: u32(row) }))
  }

  members[start..]
}

// Deletes an entity. Like `insert` and `remove`, it returns false if the entity is already gone.
pub fn World.despawn(edit self, entity: Entity) -> ignorable Bool {
  location = @directory.write().remove(entity) else return false
  for component in @signatures[location.table] {
    @tables[location.table].columns.drop_from(component, location.row)
  }

  @close_gap(location)
  true
}

// Gives an entity these components, in place of any that it has of the same kinds. It panics unless
// the batch has exactly one row.
pub fn World.insert(edit self, entity: Entity, take batch: C) -> ignorable Bool {
  expect_one_row(batch)
  replaced = batch.present_fields()
  @rebuild(entity, replaced, batch)
}

// Takes a component away, if the entity has it. It panics if no component has that name.
pub fn World.remove(edit self, entity: Entity, component: Str) -> ignorable Bool {
  @remove_numbered(entity, component_number<C>(component))
}

internal fn World.remove_numbered(edit self, entity: Entity, component: Size) -> ignorable Bool {
  @rebuild(entity, [component], C.all_absent())
}

internal fn World.table_to_lend(self, id: Size) -> edit Table<C> { @tables[id] }

internal fn World.lend_directory(edit self, edit view: Resource<Directory>, loan: Loan) {
  @directory.lend(edit view, loan)
}

// Moves an entity to the table for the components that it keeps, together with those in `added`.
fn World.rebuild(edit self, entity: Entity, dropped: [Size], take added: C) -> Bool {
  location = @find(entity) else return false
  var batch = take added
  edit columns = @tables[location.table].columns
  for component in @signatures[location.table] {
    if dropped.has(component) {
      columns.drop_from(component, location.row)
    } else {
      columns.move_from(component, :one(location.row), edit batch)
    }
  }

  @close_gap(location)
  id = @append_rows(batch)
  edit members = @tables[id].members.write()
  @directory.write().relocate(entity, Location { table: u32(id), row: u32(members.size) })
  members.push(entity)
  true
}

// Appends the batch to the columns of its table, which is made if it's new, and returns that
// table's id. The caller adds the rows' entities.
fn World.append_rows(edit self, take batch: C) -> Size {
  var rows = take batch
  signature = rows.present_fields()
  id = @table_ids.get(signature) else { @add_table(signature) }
  for component in signature { rows.move_from(component, :all, edit @tables[id].columns) }
  id
}

fn World.add_table(edit self, signature: [Size]) -> Size {
  id = @tables.size
  @tables.push(Table { id, members: Resource.of([]), columns: C.all_absent() })
  @signatures.push(signature)
  @table_ids[signature] = id
  id
}

// Removes a row's entity, once the row has gone from each column.
fn World.close_gap(edit self, gap: Location) {
  edit members = @tables[gap.table].members.write()
  _ = members.swap_remove(gap.row)
  if members.get(gap.row) is some(moved) { @directory.write().relocate(moved, gap) }
}

internal fn batch_size<C: Columns>(batch: C) -> Size {
  components = batch.present_fields()
  first = components.first() else panic("a batch needs at least one component")
  size = batch.rows_in(first) else panic("a column that's present has a size")
  if components.any(component => batch.rows_in(component) != size) {
    panic("a batch's columns have to be of the same size")
  }

  size
}

internal fn expect_one_row<C: Columns>(batch: C) {
  if batch_size(batch) != 1 { panic("a batch to insert has to have exactly one row") }
}

internal fn component_number<C: Columns>(name: Str) -> Size {
  C.find_field(name) else panic("no component has that name")
}
