// What a running system can reach, which is only what it declared, and who owns what.

import ./cells { Field, Fields, Loan, Resource, Seal, seal_of, unsealed }
import ./columns { Column, ColumnLoan, Lendable }
import ./components { Columns }
import ./commands { Commands }
import ./entities { Directory, Entity, Location }
import ./needs { Needs, Packed, QueryNeeds, SystemNeeds }
import ./worlds { Table, World }

// Systems take turns with a few of these, which are empty between runs and keep their memory.
pub type Context<C: Columns, R: Fields> {
  pub resources: R,
  pub commands: Commands<C>,
  pub readonly links: Links,
  views: List<View<C>>,  // One for each query, and then spares.
  query_count: Size,
  // No two runs have the same. Their loans are numbered from here, starting with the resources.
  internal readonly first_loan: Int = 0,
}

// Every entity's owner and parts, as they were when the stage began. It's a field of its own so
// that a system can ask while it's changing a table.
pub type Links { internal readonly directory: Resource<Directory> }

pub fn Links.owner_of(self, entity: Entity) -> Entity? { @directory.read().owner_of(entity) }

pub fn Links.parts_of(self, entity: Entity) -> List<Entity> { @directory.read().parts_of(entity) }

type View<C: Columns> {
  lent: List<u32> = [],         // The ids of the matching tables that aren't empty.
  tables: List<Table<C>> = [],  // One for each that's lent, and then spares.
  first_loan: Int = 0,          // Its columns' loans are numbered from here, for their seals.
}

// Returns the tables that match one of the system's queries, given its position in `queries`.
pub fn Context.tables(self, query: Size = 0) -> edit [Table<C>] {
  if query >= @query_count { no_such_query() }
  edit view = @views[query]
  view.tables[..view.lent.size]
}

// Returns an entity's place in `tables(query)`, or none if it's gone or doesn't match that query.
pub fn Context.find(self, entity: Entity, query: Size = 0) -> Location? {
  if query >= @query_count { no_such_query() }
  location = try @links.directory.read().find(entity)
  lent = @views[query].lent
  at = lent.partition_point(id => id < location.table)
  if lent.get(at) != location.table { return none }
  Location { table: u32(at), row: location.row }
}

fn no_such_query() -> never { panic("a system used a query that it didn't declare") }

internal fn Context.new() -> Context<C, R> {
  Context {
    resources: R.all_absent(),
    commands: Commands(is_allowed: false),
    links: Links { directory: Resource<Directory>.absent() },
    views: [],
    query_count: 0,
  }
}

internal fn Context.borrow_directory(edit self, edit world: World<C, R>) {
  world.lend_directory(edit @links.directory, :begin_read(unsealed))
}

internal fn Context.give_back_directory(edit self, edit world: World<C, R>) {
  world.lend_directory(edit @links.directory, :end_read(unsealed))
}

// `loans` counts all that have ever been made. If no other system or query can need the same
// columns meanwhile, the loans are exclusive, and even those that are only read are handed over.
internal fn Context.borrow(
  edit self,
  needs: Needs,
  system: SystemNeeds,
  edit world: World<C, R>,
  edit loans: Int,
  is_exclusive: Bool,
) {
  @first_loan = loans
  @lend_resources(
    needs,
    system.resources,
    edit world.resources,
    seal => :begin_read(seal),
    :begin_write,
  )
  loans += max(needs.reads(system.resources).size, 1)
  @query_count = system.query_count
  while @views.size < @query_count { @views.push(View<C> {}) }
  for at, query in needs.queries_of(system) {
    edit view = @views[at]
    view.first_loan = loans
    view.lent.clear()
    query.tables.each_shared(world.occupied, id => view.lent.push(id))
    edit homes = world.tables_to_lend()
    view.open_tables(edit homes, is_exclusive)
    for field in needs.touched(query.optional) {
      C.declare_optional(field, edit view.tables[..view.lent.size])
    }

    reading: ColumnLoan = if is_exclusive { :hand_over } else { :share }
    loans = view.lend_columns(needs, query, edit homes, reading, :hand_over)
  }
}

// It panics if the system assigned to a field that it didn't declare as written.
internal fn Context.give_back(
  edit self,
  needs: Needs,
  system: SystemNeeds,
  edit world: World<C, R>,
  is_exclusive: Bool,
) {
  @lend_resources(
    needs,
    system.resources,
    edit world.resources,
    seal => :end_read(seal),
    :end_write,
  )
  @resources.expect_no_lost_write()
  edit homes = world.tables_to_lend()
  for at, query in needs.queries_of(system) {
    edit view = @views[at]
    view.close_tables(edit homes, is_exclusive)
    reading: ColumnLoan = if is_exclusive { :take_back } else { :end_share }
    _ = view.lend_columns(needs, query, edit homes, reading, :take_back)
    for edit table in view.tables[..view.lent.size] { table.columns.check_and_hide() }
  }
}

inline fn Context.lend_resources(
  edit self,
  needs: Needs,
  usage: Packed,
  edit home: R,
  reading: fn(Seal) -> Loan,
  writing: Loan,
) {
  for at, field in needs.reads(usage) {
    home.lend_field(field, edit @resources, reading(seal_of(@first_loan + at)))
  }

  for field in needs.writes(usage) { home.lend_field(field, edit @resources, writing) }
}

// Gives the view a table, with its entities, for each one that's lent.
fn View.open_tables(edit self, edit homes: [Table<C>], is_exclusive: Bool) {
  while @tables.size < @lent.size { @add_spare() }
  for at, id in @lent {
    edit home = homes[id]
    edit table = @tables[at]
    table.id = id
    table.rows = home.rows
    seal = seal_of(@first_loan + at)
    if not (is_exclusive and home.members.pass(edit table.members, unsealed, seal)) {
      if not is_exclusive { home.is_shared = true }
      home.members.lend_rows(
        edit table.members,
        if is_exclusive { :hand_over } else { :share },
        seal,
      )
    }
  }
}

fn View.add_spare(edit self) {
  var columns = C.all_absent()
  columns.hide_absent()
  @tables.push(Table { id: 0, rows: 0, members: Column(), columns })
}

fn View.close_tables(edit self, edit homes: [Table<C>], is_exclusive: Bool) {
  for at, id in @lent {
    edit table = @tables[at]
    edit home = homes[id]
    if table.id != id { panic("a system moved one of its tables") }
    seal = seal_of(@first_loan + at)
    if not (is_exclusive and table.members.pass(edit home.members, seal, unsealed)) {
      home.members.lend_rows(
        edit table.members,
        if is_exclusive { :take_back } else { :end_share },
        seal,
      )
    }
  }
}

// Takes one step in the loan of each column, and returns the number that comes after theirs.
inline fn View.lend_columns(
  edit self,
  needs: Needs,
  query: QueryNeeds,
  edit homes: [Table<C>],
  reading: ColumnLoan,
  writing: ColumnLoan,
) -> Int {
  var next = @first_loan + @lent.size
  if @lent.is_empty() { return next }
  edit views = @tables[..@lent.size]
  for field in needs.reads(query.columns) {
    C.lend_columns(field, edit homes, @lent, edit views, reading, seal_of(next))
    next += @lent.size
  }

  for field in needs.writes(query.columns) {
    C.lend_columns(field, edit homes, @lent, edit views, writing, unsealed)
    next += @lent.size
  }

  if query.optional.is_empty() { return next }
  @lend_optional_columns(needs, query.optional, edit homes, reading, writing, next)
}

// Does the same for each optional column that's there. The others stay absent in the view, so
// assigning to one is caught as it would be if it weren't declared.
fn View.lend_optional_columns(
  edit self,
  needs: Needs,
  optional: Packed,
  edit homes: [Table<C>],
  reading: ColumnLoan,
  writing: ColumnLoan,
  first_loan: Int,
) -> Int {
  var next = first_loan
  for field in needs.reads(optional) {
    for at, id in @lent {
      if not needs.table_has(id, field, C.signature_width()) { continue }
      C.lend_one(field, edit homes[id], edit @tables[at], reading, seal_of(next))
      next += 1
    }
  }

  for field in needs.writes(optional) {
    for at, id in @lent {
      if not needs.table_has(id, field, C.signature_width()) { continue }
      C.lend_one(field, edit homes[id], edit @tables[at], writing, unsealed)
      next += 1
    }
  }

  next
}
