// How loans are counted and sealed.
//
// A schedule gives each of its loans the next number. That tells its runs apart, gives a read-only
// loan its seal, and says how much a frame lent, which the pacer weighs against the frame's length.

import ./needs { Needs, SystemNeeds }
import ./table_sets { TableSet }

// Which way a value goes, between its home in the world and a system's view of it.
internal type Direction = out | back

// One step in lending a resource.
internal type Loan = begin_read(Seal) | end_read(Seal) | begin_write | end_write

internal inline fn Direction.for_reading(self, seal: Seal) -> Loan {
  if self is :out { :begin_read(seal) } else { :end_read(seal) }
}

internal inline fn Direction.for_writing(self) -> Loan {
  if self is :out { :begin_write } else { :end_write }
}

// One step in lending a column.
internal type ColumnLoan = share | end_share | hand_over | take_back

// The step for the columns that a query only reads, and the one for those that it writes.
internal data Steps { reading: ColumnLoan, writing: ColumnLoan }

// Readers that may overlap have to share a column. If the loan is exclusive, it's cheaper to hand
// the column over, as a writer's always is.
internal inline fn Steps.new(direction: Direction, is_exclusive: Bool) -> Steps {
  handing: ColumnLoan = if direction is :out { :hand_over } else { :take_back }
  sharing: ColumnLoan = if direction is :out { :share } else { :end_share }
  Steps { reading: if is_exclusive { handing } else { sharing }, writing: handing }
}

// A value that may only be read carries a seal, which differs from one loan to the next. So a
// system that puts some other value in its place is caught, even if that one was read-only too.
internal type Seal = u32

internal const unsealed: Seal = 0

// Seals are the odd numbers, so none is `unsealed`. They start over after 2^31 loans.
const seal_gap: Seal = 2

// The seals of some loans in a row. Loans for writing are all `unsealed`, so their gap is 0.
internal type Seals { internal readonly first: Seal, gap: Seal }

internal inline fn Seals.at(self, nth: Size) -> Seal { @first +% u32.wrap(nth) *% @gap }

// Drops the first seal. In the busiest loops, that's quicker than `at`.
internal inline fn Seals.advance(edit self) { @first = @at(1) }

internal inline fn Seals.allow_writing(self) -> Bool { @gap == 0 }

// Counts loans. To find the seals that a run has to give back, count again from where it began.
internal type Ledger { internal readonly count: Int }

internal fn Ledger.new(count: Int = 0) -> Ledger { Ledger { count } }

internal inline fn Ledger.add_reads(edit self, loans: Size) -> ignorable Seals {
  first = u32.wrap(@count) *% seal_gap +% 1
  @count += loans
  Seals { first, gap: seal_gap }
}

internal inline fn Ledger.add_writes(edit self, loans: Size) -> Seals {
  @count += loans
  Seals { first: unsealed, gap: 0 }
}

// Begins a run with the resources that it only reads. Those that it writes aren't counted. It takes
// a number even if it reads none, since a run is known by its first.
internal inline fn Ledger.add_run(edit self, resource_reads: Size) -> ignorable Seals {
  @add_reads(max(resource_reads, 1))
}

// Counts what `Context.borrow` would take from these tables, if they had every optional component.
internal fn Ledger.foresee(edit self, needs: Needs, system: SystemNeeds, occupied: TableSet) {
  @add_run(needs.reads(system.resources).size)
  for query in needs.queries_of(system) {
    // A table's entities are lent as one more column.
    per_table = 1 + needs.touched(query.columns).size + needs.touched(query.optional).size
    query.tables.each_shared(occupied, _ => @count += per_table)
  }
}
