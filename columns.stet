// Columns, and how the world lends them and moves their rows.
//
// Every table and batch has a Column for each component in the game, and most of those are absent.
// So a Column is small, and an absent one costs one test to skip or to drop.

import hint
import ./cells { Field, Fields, Loan, no_such_field, replaced_read_only }
import ./signatures { Word, bit }
import ./worlds { Table }

// A column that may only be read carries a seal, which differs from one loan to the next. So a
// system that puts some other column in its place is caught, even if that one was read-only too.
internal type Seal = u32

internal const unsealed: Seal = 0

// Seals are odd, so none is `unsealed`. They start over after 2^31 loans.
internal fn seal_of(loan_number: Int) -> Seal { u32.wrap(loan_number) <<% 1 | 1 }

// One step in lending a column from its home in the world to a system's view of it. Readers that
// may overlap have to share it. Otherwise it's cheaper to hand it over.
internal type ColumnLoan = share | end_share | hand_over | take_back

type Store<T: Copy + Owned> =
  | held(Seal, Box<List<T>>)
  | single([T; 1])                   // A batch of one entity needs no allocation.
  | shared(Frozen<List<T>>)          // The world's own values, as readers left them.
  | borrowed(Seal, Frozen<List<T>>)  // A reader's share of those.

// One component's values, with a row for each entity of a table.
pub type Column<T: Copy + Owned> { store: Store<T>? }

// Returns the column of a component that the entities don't have.
pub fn Column.new() -> Column<T> { Column { store: none } }

pub inline fn Column.of(take values: List<T>) -> Column<T> {
  if values.size == 1 { return Column { store: :single([values[0]]) } }
  Column { store: :held(unsealed, Box.of(values)) }
}

// Whether the table has this component. A system sees only those that it reads or writes.
pub fn Column.is_present(self) -> Bool { @store is not none }

// Returns the values. It panics if the column isn't present.
pub fn Column.read(self) -> [T] {
  match @store {
    some(:held(_, values)) => values.value
    some(:single(value)) => value
    some(:shared(frozen) | :borrowed(_, frozen)) => frozen.value
    none => panic("read a component or a resource that isn't there, or wasn't declared")
  }
}

// Returns the values to be changed. It panics in a system that didn't declare that it writes them.
pub fn Column.write(edit self) -> edit [T] { @list() }

internal fn Column.list(edit self) -> edit List<T> {
  if @store is not some(:held(0, _)) { @make_writable() }
  @held()
}

fn Column.held(self) -> edit List<T> {
  if edit @store is some(:held(_, values)) { return values }
  panic("a writable column holds its values")
}

// A column that's already held gets here only if it's sealed.
fn Column.make_writable(edit self) {
  hint.no_inline()
  if @store is none | some(:held(_, _) | :borrowed(_, _)) {
    panic("wrote a component or a resource that isn't there, or wasn't declared as written")
  }

  @store = :held(unsealed, unshared(@store.take()))
}

fn unshared<T: Copy + Owned>(take store: Store<T>?) -> Box<List<T>> {
  match take store {
    some(:held(_, values)) => values
    some(:single(value)) => Box.of(copy value[..])
    some(:shared(frozen) | :borrowed(_, frozen)) => Box.of(frozen.into_owned())
    none => panic("a value that's being written is missing")
  }
}

pub Column<T: Copy + Owned> is Field {
  fn absent() -> Column<T> { Column() }

  fn is_absent(self) -> Bool { @store is none }

  // This is for a Column that's used as a resource.
  fn lend(edit self, edit view: Column<T>, loan: Loan) {
    match loan {
      :begin_read => @lend_rows(edit view, :share, unsealed)
      :end_read => @lend_rows(edit view, :end_share, unsealed)
      :begin_write => @lend_rows(edit view, :hand_over, unsealed)
      :end_write => @lend_rows(edit view, :take_back, unsealed)
    }
  }
}

// A field of a game's record of components. Removing a row moves the last one into its place.
pub trait Rows: Field {
  internal row_count(self) -> Size? uses nothing
  internal lend_rows(edit self, edit view: Self, loan: ColumnLoan, seal: Seal) uses nothing

  // These two are the usual case of a loan, and return false if it has to be left to `lend_rows`.
  internal holds(self, rows: u32) -> Bool uses nothing
  internal pass(edit self, edit to: Self, old_seal: Seal, new_seal: Seal) -> Bool uses nothing
  internal change(edit self, change: Change) uses nothing

  // These three need columns that aren't shared.
  internal drop_row(edit self, row: u32) uses nothing
  internal move_row(edit self, row: u32, edit to: Self) uses nothing
  internal move_last(edit self, edit to: Self) uses nothing

  // Does `move_last` that many times, and frees the list if that empties it.
  internal move_many(edit self, count: Size, edit to: Self) uses nothing

  // Appends all of the rows, and returns how many there were. `to` may be absent.
  internal move_all(edit self, edit to: Self) -> Size uses nothing
}

// The rarer changes to a column. `create` replaces it with an empty one.
internal type Change =
  | drop_last
  | make_last(row: u32)
  | reverse
  | unshare
  | reserve(more: Size)
  | create

pub Column<T: Copy + Owned> is Rows {
  fn row_count(self) -> Size? {
    if @is_present() { @read().size } else { none }
  }

  fn lend_rows(edit self, edit view: Column<T>, loan: ColumnLoan, seal: Seal) {
    hint.no_inline()
    match loan {
      :share => {
        if @store is not some(:shared(_)) {
          @store = :shared(Frozen.of(take unshared(@store.take()).value))
        }

        if @store is some(:shared(frozen)) { view.store = :borrowed(seal, frozen) }
      }
      :end_share => if not (view.store.take() is some(:borrowed(found, _)) and found == seal) {
        replaced_read_only()
      }
      :hand_over => view.store = :held(seal, unshared(@store.take()))
      :take_back => {
        if seal != unsealed and not (view.store is some(:held(found, _)) and found == seal) {
          replaced_read_only()
        }

        @store = :held(unsealed, unshared(view.store.take()))
      }
    }
  }

  inline fn holds(self, rows: u32) -> Bool {
    @store is some(:held(_, values)) and values.size == rows
  }

  inline fn pass(edit self, edit to: Column<T>, old_seal: Seal, new_seal: Seal) -> Bool {
    some(:held(seal, _)) = @store else return false
    if seal != old_seal { return false }
    swap(edit @store, edit to.store)
    if edit to.store is some(:held(moved, _)) { moved = new_seal }
    true
  }

  fn change(edit self, change: Change) {
    hint.no_inline()
    match change {
      :drop_last => @list().pop()
      :make_last(row) => {
        edit values = @list()
        values.swap(row, values.size - 1)
      }
      :reverse => @list().reverse()
      :reserve(more) => @list().reserve_exact(more)
      :unshare => _ = @list().size
      :create => self = Column.of([])
    }
  }

  inline fn drop_row(edit self, row: u32) { _ = @remove_row(row) }

  inline fn move_row(edit self, row: u32, edit to: Column<T>) { to.held().push(@remove_row(row)) }

  inline fn move_last(edit self, edit to: Column<T>) {
    to.held().push(@held().pop() else panic("a row that's moved is there"))
  }

  fn move_many(edit self, count: Size, edit to: Column<T>) {
    hint.no_inline()
    edit values = @list()
    var moved = if count == values.size {
      values.take()
    } else {
      values.split_off(values.size - count)
    }

    moved.reverse()
    to.list().append(moved)
  }

  inline fn move_all(edit self, edit to: Column<T>) -> Size {
    if @store is some(:single(value)) and edit to.store is some(:held(_, values)) {
      values.push(value[0])
      return 1
    }

    @move_list(edit to)
  }
}

inline fn Column.remove_row(edit self, row: u32) -> T {
  edit values = @held()
  last = values.pop() else panic("a row that's removed is there")
  if row == values.size { last } else { replace(edit values[row], last) }
}

fn Column.move_list(edit self, edit to: Column<T>) -> Size {
  hint.no_inline()
  values = unshared(@store.take())
  count = values.size
  if to.is_present() and not to.read().is_empty() {
    to.list().append(take values.value)
  } else {
    to.store = :held(unsealed, values)
  }

  count
}

// A game's record of components, which has a Column for each.
pub trait Columns: Fields edits {
  internal signature_width() -> Size uses nothing

  // Returns none for a column that isn't present.
  internal rows_in(self, field: Int) -> Size? uses nothing

  // Appends a batch's signature, and returns its number of rows. It panics if the batch is bad.
  internal measure(self, edit signature: List<u64>) -> Size uses nothing

  // Lends one column of each of the homes in `ids` to the view at that position.
  internal lend_columns(
    field: Int,
    edit homes: [Table<Self>],
    ids: [u32],
    edit views: [Table<Self>],
    loan: ColumnLoan,
    first_seal: Seal,
  ) uses nothing

  internal change_rows(edit self, columns: Word, change: Change) uses nothing
  internal drop_rows(edit self, columns: Word, row: u32) uses nothing
  internal move_rows(edit self, columns: Word, row: u32, edit to: Self) uses nothing
  internal move_last_rows(edit self, columns: Word, edit to: Self) uses nothing
  internal move_many_rows(edit self, columns: Word, count: Size, edit to: Self) uses nothing
  internal move_all_rows(edit self, columns: Word, edit to: Self) uses nothing

  // Does `measure` and `move_all_rows` in one pass.
  internal pour(edit self, edit signature: List<u64>, edit to: Self) -> Size uses nothing
}

every record of Rows is Columns {
  fn signature_width() -> Size { Self.facts.size.ceil_div(64) }

  fn rows_in(self, field: Int) -> Size? {
    match field {
      for part in Self => self[part].row_count()
      else => no_such_field()
    }
  }

  fn measure(self, edit signature: List<u64>) -> Size {
    var tally = Tally {}
    for part in Self {
      if self[part].row_count() is some(rows) { tally.add(part.index, rows) }
      if ends_word(part.index, Self.facts.size) { signature.push(tally.take_bits()) }
    }

    tally.rows()
  }

  inline fn lend_columns(
    field: Int,
    edit homes: [Table<Self>],
    ids: [u32],
    edit views: [Table<Self>],
    loan: ColumnLoan,
    first_seal: Seal,
  ) {
    step: Seal = if first_seal == unsealed { 0 } else { 2 }
    done = match loan {
      :hand_over => hand_over_held(field, edit homes, ids, edit views, first_seal, step)
      :take_back => take_back_held(field, edit homes, ids, edit views, first_seal, step)
      :share | :end_share => 0
    }

    for at in done..ids.size {
      lend_one(field, edit homes[ids[at]], edit views[at], loan, first_seal +% u32.wrap(at) *% step)
    }
  }

  fn lend_one(
    field: Int,
    edit home: Table<Self>,
    edit view: Table<Self>,
    loan: ColumnLoan,
    seal: Seal,
  ) {
    hint.no_inline()
    if loan is :take_back and seal == unsealed and view.columns.rows_in(field) != home.size() {
      panic("a system replaced a column with one of another size")
    }

    match field {
      for part in Self => home.columns[part].lend_rows(edit view.columns[part], loan, seal)
      else => no_such_field()
    }
  }

  // These two choose the field once for all of the tables, and return how many they dealt with.
  fn hand_over_held(
    field: Int,
    edit homes: [Table<Self>],
    ids: [u32],
    edit views: [Table<Self>],
    first_seal: Seal,
    step: Seal,
  ) -> Size {
    require views.size == ids.size

    hint.no_inline()
    var seal = first_seal
    match field {
      for part in Self => {
        for at, id in ids {
          if not homes[id].columns[part].pass(edit views[at].columns[part], unsealed, seal) {
            return at
          }

          seal = seal +% step
        }
      }
      else => no_such_field()
    }

    ids.size
  }

  fn take_back_held(
    field: Int,
    edit homes: [Table<Self>],
    ids: [u32],
    edit views: [Table<Self>],
    first_seal: Seal,
    step: Seal,
  ) -> Size {
    require views.size == ids.size

    hint.no_inline()
    var seal = first_seal
    match field {
      for part in Self => {
        for at, id in ids {
          edit view = views[at].columns[part]
          edit home = homes[id]
          if step == 0 and not view.holds(home.rows) { return at }
          if not view.pass(edit home.columns[part], seal, unsealed) { return at }
          seal = seal +% step
        }
      }
      else => no_such_field()
    }

    ids.size
  }

  fn change_rows(edit self, columns: Word, change: Change) {
    columns.each(field => match field {
      for part in Self => self[part].change(change)
      else => no_such_field()
    })
  }

  fn drop_rows(edit self, columns: Word, row: u32) {
    columns.each(field => match field {
      for part in Self => self[part].drop_row(row)
      else => no_such_field()
    })
  }

  fn move_rows(edit self, columns: Word, row: u32, edit to: Self) {
    columns.each(field => match field {
      for part in Self => self[part].move_row(row, edit to[part])
      else => no_such_field()
    })
  }

  fn move_last_rows(edit self, columns: Word, edit to: Self) {
    columns.each(field => match field {
      for part in Self => self[part].move_last(edit to[part])
      else => no_such_field()
    })
  }

  fn move_many_rows(edit self, columns: Word, count: Size, edit to: Self) {
    columns.each(field => match field {
      for part in Self => self[part].move_many(count, edit to[part])
      else => no_such_field()
    })
  }

  fn move_all_rows(edit self, columns: Word, edit to: Self) {
    columns.each(field => match field {
      for part in Self => _ = self[part].move_all(edit to[part])
      else => no_such_field()
    })
  }

  fn pour(edit self, edit signature: List<u64>, edit to: Self) -> Size {
    var tally = Tally {}
    for part in Self {
      if not self[part].is_absent() { tally.add(part.index, self[part].move_all(edit to[part])) }
      if ends_word(part.index, Self.facts.size) { signature.push(tally.take_bits()) }
    }

    tally.rows()
  }
}

// What's known of a batch, part of the way through its columns.
type Tally { bits: u64 = 0, in_any_size: u64 = 0, in_every_size: u64 = ~u64(0) }

inline fn Tally.add(edit self, field: Size, rows: Size) {
  @bits |= bit(field)
  @in_any_size |= u64(rows)
  @in_every_size &= u64(rows)
}

inline fn Tally.take_bits(edit self) -> u64 { replace(edit @bits, 0) }

// The sizes are equal if each bit that's set in any of them is set in every one.
inline fn Tally.rows(self) -> Size {
  if @in_every_size == ~u64(0) { panic("a batch needs at least one component") }
  if @in_every_size != @in_any_size { panic("a batch's columns have to be of the same size") }
  Int(@in_any_size)
}

inline fn ends_word(field: Size, field_count: Size) -> Bool {
  field % 64 == 63 or field == field_count - 1
}
