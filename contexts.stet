// What a running system can reach, which is only what it declared.

import hint
import ./access { Access, Usage }
import ./cells { Field, Fields, Loan, Resource }
import ./columns { Column, ColumnLoan, Columns, Rows, seal_of, unsealed }
import ./commands { Commands }
import ./entities { Directory, Entity, Location }
import ./worlds { Table, World }

// Systems take turns with a few of these, which are empty between runs and keep their memory.
pub type Context<C: Columns, R: Fields> {
  pub resources: R,
  pub commands: Commands<C>,
  views: List<View<C>>,  // One for each query, and then spares.
  query_count: Size,
  directory: Resource<Directory>,
}

type View<C: Columns> {
  lent: List<u32> = [],         // The ids of the matching tables that aren't empty.
  tables: List<Table<C>> = [],  // One for each that's lent, and then spares.
  first_loan: Int = 0,          // Its columns' loans are numbered from here, for their seals.
}

// What one system is lent. `has_overlap` says whether two of its queries can match the same table.
internal data Needs { resources: Usage, queries: List<QueryNeeds>, has_overlap: Bool }

internal fn Needs.new(access: Access) -> Needs {
  queries = access.queries
  Needs {
    resources: access.resources,
    queries: queries.map(query => QueryNeeds { columns: query.usage }),
    has_overlap: any at in 0..queries.size {
      queries[..at].any(earlier => not earlier.filter.excludes(queries[at].filter))
    },
  }
}

// `tables` has the ids of the world's tables that pass the query's filter, in order.
internal data QueryNeeds { columns: Usage, tables: List<u32> = [] }

// Returns the tables that match one of the system's queries, given its position in `queries`.
pub fn Context.tables(self, query: Size = 0) -> edit [Table<C>] {
  edit view = @views[..@query_count][query]
  view.tables[..view.lent.size]
}

// Returns an entity's place in `tables(query)`, or none if it's gone or doesn't match that query.
pub fn Context.find(self, entity: Entity, query: Size = 0) -> Location? {
  location = try @directory.read().find(entity)
  lent = @views[..@query_count][query].lent
  at = lent.partition_point(id => id < location.table)
  if lent.get(at) != location.table { return none }
  Location { table: u32(at), row: location.row }
}

internal fn Context.new() -> Context<C, R> {
  Context {
    resources: R.all_absent(),
    commands: Commands(is_allowed: false),
    views: [],
    query_count: 0,
    directory: Resource<Directory>.absent(),
  }
}

internal fn Context.borrow_directory(edit self, edit world: World<C, R>) {
  world.lend_directory(edit @directory, :begin_read)
}

internal fn Context.give_back_directory(edit self, edit world: World<C, R>) {
  world.lend_directory(edit @directory, :end_read)
}

// `loans` counts the columns that have ever been lent. If no other system or query can need the
// same columns meanwhile, the loans are exclusive, and even those that are only read are handed
// over.
internal inline fn Context.borrow(
  edit self,
  needs: Needs,
  edit world: World<C, R>,
  edit loans: Int,
  is_exclusive: Bool,
) {
  lend_all(edit world.resources, needs.resources, edit @resources, :begin_read, :begin_write)
  @query_count = needs.queries.size
  while @views.size < @query_count { @views.push(View<C> {}) }
  edit homes = world.tables_to_lend()
  for at, query in needs.queries {
    edit view = @views[at]
    view.pick_tables(query.tables, homes)
    view.first_loan = loans
    loans = view.lend(
      query.columns,
      edit homes,
      if is_exclusive { :hand_over } else { :share },
      :hand_over,
    )
  }
}

// Whatever the system put in fields that it didn't declare is dropped, so that no other sees it.
internal inline fn Context.give_back(
  edit self,
  needs: Needs,
  edit world: World<C, R>,
  is_exclusive: Bool,
) {
  lend_all(edit world.resources, needs.resources, edit @resources, :end_read, :end_write)
  @resources.clear_fields()
  edit homes = world.tables_to_lend()
  for at, query in needs.queries {
    edit view = @views[at]
    view.check_places()
    _ = view.lend(
      query.columns,
      edit homes,
      if is_exclusive { :take_back } else { :end_share },
      :take_back,
    )
    for edit table in view.tables[..view.lent.size] { table.columns.clear_fields() }
  }
}

fn View.pick_tables(edit self, matching: [u32], homes: [Table<C>]) {
  @lent.clear()
  for id in matching {
    rows = homes[id].rows
    if rows == 0 { continue }
    if @lent.size == @tables.size { @add_spare() }
    edit table = @tables[@lent.size]
    table.id = id
    table.rows = rows
    @lent.push(id)
  }
}

fn View.add_spare(edit self) {
  hint.no_inline()
  @tables.push(Table { id: 0, rows: 0, members: Column(), columns: C.all_absent() })
}

fn View.check_places(self) {
  for at, id in @lent {
    if @tables[at].id != id { panic("a system moved one of its tables") }
  }
}

// Takes one step in each of the view's loans, and returns the number that comes after theirs.
inline fn View.lend(
  edit self,
  usage: Usage,
  edit homes: [Table<C>],
  reading: ColumnLoan,
  writing: ColumnLoan,
) -> Int {
  var next = @first_loan
  if @lent.is_empty() { return next }
  edit views = @tables[..@lent.size]
  for at, id in @lent {
    edit home = homes[id].members
    edit view = views[at].members
    seal = seal_of(next + at)
    if reading is :hand_over and home.pass(edit view, unsealed, seal) { continue }
    if reading is :take_back and view.pass(edit home, seal, unsealed) { continue }
    home.lend_rows(edit view, reading, seal)
  }

  for field in usage.reads {
    next += @lent.size
    C.lend_columns(field, edit homes, @lent, edit views, reading, seal_of(next))
  }

  for field in usage.writes {
    next += @lent.size
    C.lend_columns(field, edit homes, @lent, edit views, writing, unsealed)
  }

  next + @lent.size
}

inline fn lend_all<F: Fields>(
  edit home: F,
  usage: Usage,
  edit view: F,
  reading: Loan,
  writing: Loan,
) {
  for field in usage.reads { home.lend_field(field, edit view, reading) }
  for field in usage.writes { home.lend_field(field, edit view, writing) }
}
