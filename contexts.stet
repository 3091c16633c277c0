// What a running system can reach, which is only what it declared.

import ./access { Access, QueryAccess, Usage }
import ./cells { Field, Fields, Loan, Resource }
import ./columns { Columns }
import ./commands { Commands }
import ./entities { Directory, Entity, Location }
import ./worlds { Table, World }

// Each system has its own, which is empty between runs and keeps its memory.
pub type Context<C: Columns, R: Fields> {
  pub resources: R,
  pub commands: Commands<C>,
  views: List<View<C>>,  // One for each query.
  directory: Resource<Directory>,
}

type View<C: Columns> {
  matching: List<Size> = [],    // The ids of the world's tables that pass the query's filter.
  lent: List<Size> = [],        // While the system runs, those that aren't empty.
  tables: List<Table<C>> = [],  // One for each that's lent, and then spares.
}

// Returns the tables that match one of the system's queries, given its position in `queries`.
pub fn Context.tables(self, query: Size = 0) -> edit [Table<C>] {
  edit view = @views[query]
  view.tables[..view.lent.size]
}

// Returns an entity's place in `tables(query)`, or none if it's gone or doesn't match that query.
pub fn Context.find(self, entity: Entity, query: Size = 0) -> Location? {
  location = try @directory.read().find(entity)
  lent = @views[query].lent
  at = lent.partition_point(id => id < location.table)
  if lent.get(at) != Size(location.table) { return none }
  Location { table: u32(at), row: location.row }
}

internal fn Context.new(access: Access, defers: Bool) -> Context<C, R> {
  Context {
    resources: R.all_absent(),
    commands: Commands(defers),
    views: access.queries.map(_ => View<C> {}),
    directory: Resource<Directory>.absent(),
  }
}

// Tells the system's queries about one of the world's tables. They have to come in order of id.
internal fn Context.add_table(edit self, access: Access, id: Size, signature: [Size]) {
  for query, edit view in @views {
    if access.queries[query].filter.matches(signature) { view.matching.push(id) }
  }
}

internal fn Context.forget_tables(edit self) {
  for edit view in @views { view.matching.clear() }
}

internal fn Context.borrow(edit self, access: Access, edit world: World<C, R>) {
  lend_all(edit world.resources, access.resources, edit @resources, :begin_read, :begin_write)
  world.lend_directory(edit @directory, :begin_read)
  for query, edit view in @views { view.borrow(access.queries[query].usage, edit world) }
}

internal fn Context.give_back(edit self, access: Access, edit world: World<C, R>) {
  lend_all(edit world.resources, access.resources, edit @resources, :end_read, :end_write)
  world.lend_directory(edit @directory, :end_read)
  for query, edit view in @views { view.give_back(access.queries[query].usage, edit world) }
}

fn View.borrow<C: Columns, R: Fields>(edit self, usage: Usage, edit world: World<C, R>) {
  for id in @matching {
    edit home = world.table_to_lend(id)
    if home.size() == 0 { continue }
    if @lent.size == @tables.size {
      @tables.push(Table { id, members: Resource<List<Entity>>.absent(), columns: C.all_absent() })
    }

    edit table = @tables[@lent.size]
    table.id = id
    home.members.lend(edit table.members, :begin_read)
    lend_all(edit home.columns, usage, edit table.columns, :begin_read, :begin_write)
    @lent.push(id)
  }
}

fn View.give_back<C: Columns, R: Fields>(edit self, usage: Usage, edit world: World<C, R>) {
  for at, id in @lent {
    edit table = @tables[at]
    edit home = world.table_to_lend(id)
    if table.id != id { panic("a system moved one of its tables") }
    if usage.writes.any(component => table.columns.rows_in(component) != home.size()) {
      panic("a system replaced a column with one of another size")
    }

    home.members.lend(edit table.members, :end_read)
    lend_all(edit home.columns, usage, edit table.columns, :end_read, :end_write)
  }

  @lent.clear()
}

inline fn lend_all<F: Fields>(
  edit home: F,
  usage: Usage,
  edit view: F,
  reading: Loan,
  writing: Loan,
) {
  for field in usage.reads { home.lend_field(field, edit view, reading) }
  for field in usage.writes { home.lend_field(field, edit view, writing) }
}
