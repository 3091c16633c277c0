// What a running system can reach, which is only what it declared, and who owns what.

import ./cells { Field, Fields, Resource }
import ./components { Columns }
import ./commands { Commands }
import ./entities { Directory, Entity, Location }
import ./loans { ColumnLoan, Direction, Ledger, Steps, unsealed }
import ./needs { Needs, Packed, QueryNeeds, SystemNeeds }
import ./tables { Table }
import ./worlds { World }

// Systems take turns with a few of these, which are empty between runs and keep their memory.
pub type Context<C: Columns, R: Fields> {
  pub resources: R,
  pub commands: Commands<C>,
  pub readonly links: Links,
  views: List<View<C>>,  // One for each query, and then spares.
  query_count: Size,
  // The ledger's count as the run began. No two runs have the same.
  internal readonly first_loan: Int = 0,
}

// Every entity's owner and parts, as they were when the stage began. It's a field of its own so
// that a system can ask while it's changing a table.
pub type Links { internal readonly directory: Resource<Directory> }

pub fn Links.owner_of(self, entity: Entity) -> Entity? { @directory.read().owner_of(entity) }

pub fn Links.parts_of(self, entity: Entity) -> List<Entity> { @directory.read().parts_of(entity) }

type View<C: Columns> {
  lent: List<u32> = [],         // The ids of the matching tables that aren't empty.
  tables: List<Table<C>> = [],  // One for each that's lent, and then spares.
}

// Returns the tables that match one of the system's queries, given its position in `queries`.
pub fn Context.tables(self, query: Size = 0) -> edit [Table<C>] {
  if query >= @query_count { no_such_query() }
  edit view = @views[query]
  view.tables[..view.lent.size]
}

// Returns an entity's place in `tables(query)`, or none if it's gone or doesn't match that query.
pub fn Context.find(self, entity: Entity, query: Size = 0) -> Location? {
  if query >= @query_count { no_such_query() }
  location = try @links.directory.read().find(entity)
  lent = @views[query].lent
  at = lent.partition_point(id => id < location.table)
  if lent.get(at) != location.table { return none }
  Location { table: u32(at), row: location.row }
}

fn no_such_query() -> never { panic("a system used a query that it didn't declare") }

internal fn Context.new() -> Context<C, R> {
  Context {
    resources: R.all_absent(),
    commands: Commands(is_allowed: false),
    links: Links { directory: Resource<Directory>.absent() },
    views: [],
    query_count: 0,
  }
}

internal fn Context.borrow_directory(edit self, edit world: World<C, R>) {
  world.lend_directory(edit @links.directory, :begin_read(unsealed))
}

internal fn Context.give_back_directory(edit self, edit world: World<C, R>) {
  world.lend_directory(edit @links.directory, :end_read(unsealed))
}

// `is_exclusive` says that no other system or query can need the same columns meanwhile.
internal fn Context.borrow(
  edit self,
  needs: Needs,
  system: SystemNeeds,
  edit world: World<C, R>,
  edit ledger: Ledger,
  is_exclusive: Bool,
) {
  @first_loan = ledger.count
  @lend_resources(needs, system.resources, edit world.resources, edit ledger, :out)
  @query_count = system.query_count
  while @views.size < @query_count { @views.push(View<C> {}) }
  steps = Steps(:out, is_exclusive)
  for at, query in needs.queries_of(system) {
    edit view = @views[at]
    view.lent.clear()
    query.tables.each_shared(world.occupied, id => view.lent.push(id))
    view.open_tables(edit world.tables_to_lend(), edit ledger, steps.reading)
    for field in needs.touched(query.optional) {
      C.declare_optional(field, edit view.tables[..view.lent.size])
    }

    view.lend_columns(needs, query, edit world, edit ledger, steps)
  }
}

// It panics if the system assigned to a field that it didn't declare as written. It has to go
// through the loans in the same order as `borrow`.
internal fn Context.give_back(
  edit self,
  needs: Needs,
  system: SystemNeeds,
  edit world: World<C, R>,
  is_exclusive: Bool,
) {
  var ledger = Ledger(@first_loan)
  @lend_resources(needs, system.resources, edit world.resources, edit ledger, :back)
  @resources.expect_no_lost_write()
  steps = Steps(:back, is_exclusive)
  for at, query in needs.queries_of(system) {
    edit view = @views[at]
    view.close_tables(edit world.tables_to_lend(), edit ledger, steps.reading)
    view.lend_columns(needs, query, edit world, edit ledger, steps)
    for edit table in view.tables[..view.lent.size] { table.columns.check_and_hide() }
  }
}

inline fn Context.lend_resources(
  edit self,
  needs: Needs,
  usage: Packed,
  edit home: R,
  edit ledger: Ledger,
  direction: Direction,
) {
  seals = ledger.add_run(needs.reads(usage).size)
  for at, field in needs.reads(usage) {
    home.lend_field(field, edit @resources, direction.for_reading(seals.at(at)))
  }

  for field in needs.writes(usage) {
    home.lend_field(field, edit @resources, direction.for_writing())
  }
}

// Gives the view a table, with its entities, for each one that's lent.
fn View.open_tables(edit self, edit homes: [Table<C>], edit ledger: Ledger, loan: ColumnLoan) {
  while @tables.size < @lent.size { @tables.push(Table<C>.for_view()) }
  seals = ledger.add_reads(@lent.size)
  for at, id in @lent {
    edit home = homes[id]
    edit table = @tables[at]
    table.stand_for(home)
    if loan is :share { home.is_shared = true }
    home.members.lend_inline(edit table.members, loan, seals.at(at))
  }
}

fn View.close_tables(edit self, edit homes: [Table<C>], edit ledger: Ledger, loan: ColumnLoan) {
  seals = ledger.add_reads(@lent.size)
  for at, id in @lent {
    edit table = @tables[at]
    edit home = homes[id]
    if table.id != id { panic("a system moved one of its tables") }
    home.members.lend_inline(edit table.members, loan, seals.at(at))
  }
}

// Takes one step in the loan of each column.
inline fn View.lend_columns<C: Columns, R: Fields>(
  edit self,
  needs: Needs,
  query: QueryNeeds,
  edit world: World<C, R>,
  edit ledger: Ledger,
  steps: Steps,
) {
  if @lent.is_empty() { return }
  edit homes = world.tables_to_lend()
  edit views = @tables[..@lent.size]
  for field in needs.reads(query.columns) {
    seals = ledger.add_reads(@lent.size)
    C.lend_columns(field, edit homes, @lent, edit views, steps.reading, seals)
  }

  for field in needs.writes(query.columns) {
    seals = ledger.add_writes(@lent.size)
    C.lend_columns(field, edit homes, @lent, edit views, steps.writing, seals)
  }

  if query.optional.is_empty() { return }
  @lend_optional_columns(needs, query.optional, edit world, edit ledger, steps)
}

// Does the same for each optional column that's there. The others stay absent in the view, so
// assigning to one is caught as it would be if it weren't declared. It's the signature that says
// which are there, since a column that's been handed over is hidden in its own table.
fn View.lend_optional_columns<C: Columns, R: Fields>(
  edit self,
  needs: Needs,
  optional: Packed,
  edit world: World<C, R>,
  edit ledger: Ledger,
  steps: Steps,
) {
  for field in needs.reads(optional) {
    for at, id in @lent {
      if not world.signatures.has(id, field) { continue }
      edit home = world.tables_to_lend()[id]
      C.lend_one(field, edit home, edit @tables[at], steps.reading, ledger.add_reads(1).first)
    }
  }

  for field in needs.writes(optional) {
    for at, id in @lent {
      if not world.signatures.has(id, field) { continue }
      edit home = world.tables_to_lend()[id]
      C.lend_one(field, edit home, edit @tables[at], steps.writing, ledger.add_writes(1).first)
    }
  }
}
