// A table of the entities that have the same components, and the room that it keeps for more.

import ./bits { Word }
import ./columns { Change, Column }
import ./components { Columns }
import ./entities { Entity }
import ./signatures { Signatures }
import ./table_sets { TableSet }

// A table gives its room back once that's four times its rows, and this many more. So a small table
// can empty and refill with no allocation, and a large one's copying is spread over many changes.
const max_spare_rows = 64

// Row n of each column that's present belongs to `entities()[n]`.
pub type Table<C: Columns> {
  internal readonly id: u32,
  internal readonly rows: u32 = 0,
  capacity: u32 = 0,                 // How many rows its columns were given room for.
  internal is_shared: Bool = false,  // Whether readers may have left any of its columns shared.
  internal members: Column<Entity>,
  pub columns: C,
}

pub fn Table.size(self) -> Size { @rows }

pub fn Table.entities(self) -> [Entity] { @members.read() }

internal fn Table.new(id: u32, signature: [u64]) -> Table<C> {
  claim result.rows == 0 and result.members.contents().is_empty()

  var columns = C.all_absent()
  for at, bits in signature { columns.change_rows(Word { at, bits }, :create) }
  Table { id, members: Column.of([]), columns }
}

// Returns a table for a system's view, whose columns are hidden until they're lent.
internal fn Table.for_view() -> Table<C> {
  var columns = C.all_absent()
  columns.hide_absent()
  Table { id: 0, members: Column(), columns }
}

// Makes a view's table stand for one of the world's.
internal inline fn Table.stand_for(edit self, home: Table<C>) {
  @id = home.id
  @rows = home.rows
}

// Only these two change the size of a world's table. They keep `occupied`, which has the tables
// that aren't empty, in step with it.
internal inline fn Table.note_added(edit self, count: Size, edit occupied: TableSet) {
  if @rows == 0 and count > 0 { occupied.add(@id) }
  @rows += u32(count)
}

internal inline fn Table.note_removed(edit self, edit occupied: TableSet) {
  @rows -= 1
  if @rows == 0 { occupied.remove(@id) }
}

// This has to come before a change to any single row.
internal inline fn Table.unshare(edit self, signatures: Signatures<C>) {
  if not @is_shared { return }
  @is_shared = false
  @change_columns(signatures, :unshare)
}

// This has to come before rows are added.
internal inline fn Table.reserve(edit self, signatures: Signatures<C>, count: Size) {
  @unshare(signatures)
  if @size() + count > @capacity { @grow(signatures, count) }
}

// Gives room back, if too much is spare now that a row has gone.
internal inline fn Table.trim(edit self, signatures: Signatures<C>) {
  if @capacity > 4 * @size() + max_spare_rows { @shrink(signatures) }
}

// Left to themselves, lists would double. But most tables stay near one size, so all but the
// smallest grow by an eighth. An empty table needs no room for a batch, since it takes its lists.
fn Table.grow(edit self, signatures: Signatures<C>, count: Size) {
  claim @has_same_members(old self)

  more = count + @size() / 8 + min(@size(), 8)
  @capacity = u32.of(@size() + more) else u32.max_value()  // No table has more rows than that.
  @members.list().reserve_exact(more)
  if @size() > 0 { @change_columns(signatures, :reserve(more)) }
}

fn Table.shrink(edit self, signatures: Signatures<C>) {
  claim @has_same_members(old self)

  @capacity = @rows
  @members.list().shrink_to_fit()
  @change_columns(signatures, :shrink)
}

inline fn Table.change_columns(edit self, signatures: Signatures<C>, change: Change) {
  for at, bits in signatures.of(@id) { @columns.change_rows(Word { at, bits }, change) }
}

spec fn Table.has_same_members(self, earlier: Table<C>) -> Bool {
  @rows == earlier.rows and @members.contents() == earlier.members.contents()
}
