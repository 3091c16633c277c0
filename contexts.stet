// What a running system can reach, which is only what it declared.

import ./access { Usage }
import ./cells { Field, Fields, Loan, Resource }
import ./columns { Column, ColumnLoan, Columns, Rows, seal_of, unsealed }
import ./commands { Commands }
import ./entities { Directory, Entity, Location }
import ./worlds { Table, World }

// Systems take turns with a few of these, which are empty between runs and keep their memory.
pub type Context<C: Columns, R: Fields> {
  pub resources: R,
  pub commands: Commands<C>,
  views: List<View<C>>,  // One for each query, and then spares.
  query_count: Size,
  directory: Resource<Directory>,
}

type View<C: Columns> {
  lent: List<u32> = [],         // The ids of the matching tables that aren't empty.
  tables: List<Table<C>> = [],  // One for each that's lent, and then spares.
  first_loan: Int = 0,          // Its columns' loans are numbered from here, for their seals.
}

// What one system is lent.
internal data Needs { resources: Usage, queries: List<QueryNeeds> }

// `tables` has the ids of the world's tables that pass the query's filter, in order.
internal data QueryNeeds { columns: Usage, tables: List<u32> = [] }

// Returns the tables that match one of the system's queries, given its position in `queries`.
pub fn Context.tables(self, query: Size = 0) -> edit [Table<C>] {
  edit view = @views[..@query_count][query]
  view.tables[..view.lent.size]
}

// Returns an entity's place in `tables(query)`, or none if it's gone or doesn't match that query.
pub fn Context.find(self, entity: Entity, query: Size = 0) -> Location? {
  location = try @directory.read().find(entity)
  lent = @views[..@query_count][query].lent
  at = lent.partition_point(id => id < location.table)
  if lent.get(at) != location.table { return none }
  Location { table: u32(at), row: location.row }
}

internal fn Context.new() -> Context<C, R> {
  Context {
    resources: R.all_absent(),
    commands: Commands(is_allowed: false),
    views: [],
    query_count: 0,
    directory: Resource<Directory>.absent(),
  }
}

// `loans` counts the columns that have ever been lent.
internal fn Context.borrow(edit self, needs: Needs, edit world: World<C, R>, edit loans: Int) {
  lend_all(edit world.resources, needs.resources, edit @resources, :begin_read, :begin_write)
  world.lend_directory(edit @directory, :begin_read)
  @query_count = needs.queries.size
  while @views.size < @query_count { @views.push(View<C> {}) }
  for at, query in needs.queries {
    @views[at].borrow(query, edit world.tables_to_lend(), edit loans)
  }
}

// Whatever the system put in fields that it didn't declare is dropped, so that no other sees it.
internal fn Context.give_back(edit self, needs: Needs, edit world: World<C, R>) {
  lend_all(edit world.resources, needs.resources, edit @resources, :end_read, :end_write)
  @resources.clear_fields()
  world.lend_directory(edit @directory, :end_read)
  for at, query in needs.queries {
    @views[at].give_back(query.columns, edit world.tables_to_lend())
  }
}

fn View.borrow(edit self, query: QueryNeeds, edit homes: [Table<C>], edit loans: Int) {
  @lent.clear()
  @first_loan = loans
  for id in query.tables {
    if homes[id].size() == 0 { continue }
    if @lent.size == @tables.size {
      @tables.push(Table { id, members: Column(), columns: C.all_absent() })
    }

    edit table = @tables[@lent.size]
    table.id = id
    lend_table(edit homes[id], query.columns, edit table, :share, :hand_over, edit loans)
    @lent.push(id)
  }
}

fn View.give_back(edit self, usage: Usage, edit homes: [Table<C>]) {
  var loans = @first_loan
  for at, id in @lent {
    edit table = @tables[at]
    if table.id != id { panic("a system moved one of its tables") }
    if usage.writes.any(component => table.columns.rows_in(component) != table.size()) {
      panic("a system replaced a column with one of another size")
    }

    lend_table(edit homes[id], usage, edit table, :end_share, :take_back, edit loans)
    table.columns.clear_fields()
  }
}

fn lend_table<C: Columns>(
  edit home: Table<C>,
  usage: Usage,
  edit view: Table<C>,
  reading: ColumnLoan,
  writing: ColumnLoan,
  edit loans: Int,
) {
  home.members.lend_rows(edit view.members, reading, seal_of(loans))
  for at, field in usage.reads {
    home.columns.lend_column(field, edit view.columns, reading, seal_of(loans + 1 + at))
  }

  for field in usage.writes {
    home.columns.lend_column(field, edit view.columns, writing, unsealed)
  }

  loans += 1 + usage.reads.size + usage.writes.size
}

inline fn lend_all<F: Fields>(
  edit home: F,
  usage: Usage,
  edit view: F,
  reading: Loan,
  writing: Loan,
) {
  for field in usage.reads { home.lend_field(field, edit view, reading) }
  for field in usage.writes { home.lend_field(field, edit view, writing) }
}
