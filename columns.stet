// Columns, and how the world lends them and moves their rows.
//
// Every table and batch has a Column for each component in the game, and most of those are absent.
// So a Column is small, and an absent one costs one test to skip or to drop.

import hint
import ./cells { Field, Fields, Loan, no_such_field, replaced_read_only }
import ./signatures { Word, bit }
import ./worlds { Table }

// A column that may only be read carries a seal, which differs from one loan to the next. So a
// system that puts some other column in its place is caught, even if that one was read-only too.
internal type Seal = u32

internal const unsealed: Seal = 0

// Seals are odd, so none is `unsealed`. They start over after 2^31 loans.
internal fn seal_of(loan_number: Int) -> Seal { u32.wrap(loan_number) <<% 1 | 1 }

// One step in lending a column from its home in the world to a system's view of it. Readers that
// may overlap have to share it. Otherwise it's cheaper to hand it over.
internal type ColumnLoan = share | end_share | hand_over | take_back

type Store<T: Copy + Owned> =
  | held(Seal, Box<List<T>>)
  | single([T; 1])                   // A batch of one entity needs no allocation.
  | shared(Frozen<List<T>>)          // The world's own values, as readers left them.
  | borrowed(Seal, Frozen<List<T>>)  // A reader's share of those.

// One component's values, with a row for each entity of a table.
pub type Column<T: Copy + Owned> { store: Store<T>? }

// Returns the column of a component that the entities don't have.
pub fn Column.new() -> Column<T> { Column { store: none } }

pub inline fn Column.of(take values: List<T>) -> Column<T> {
  if values.size == 1 { return Column { store: :single([values[0]]) } }
  Column { store: :held(unsealed, Box.of(values)) }
}

// Whether the table has this component. A system sees only those that it reads or writes.
pub fn Column.is_present(self) -> Bool { @store is not none }

// Returns the values. It panics if the column isn't present.
pub fn Column.read(self) -> [T] {
  if @store is some(:held(_, values)) { values.value } else { @read_rare() }
}

fn Column.read_rare(self) -> [T] {
  hint.no_inline()
  match @store {
    some(:held(_, values)) => values.value
    some(:single(value)) => value
    some(:shared(frozen) | :borrowed(_, frozen)) => frozen.value
    none => panic("read a component or a resource that isn't there, or wasn't declared")
  }
}

// Returns the values to be changed. It panics in a system that didn't declare that it writes them.
pub fn Column.write(edit self) -> edit [T] { @list() }

internal fn Column.list(edit self) -> edit List<T> {
  if @store is not some(:held(0, _)) { @make_writable() }
  some(:held(_, values)) = edit @store else panic("a writable column holds its values")
  values
}

// A column that's already held gets here only if it's sealed.
fn Column.make_writable(edit self) {
  hint.no_inline()
  if @store is none | some(:held(_, _) | :borrowed(_, _)) {
    panic("wrote a component or a resource that isn't there, or wasn't declared as written")
  }

  @store = :held(unsealed, unshared(@store.take()))
}

fn unshared<T: Copy + Owned>(take store: Store<T>?) -> Box<List<T>> {
  match take store {
    some(:held(_, values)) => values
    some(:single(value)) => Box.of(copy value[..])
    some(:shared(frozen) | :borrowed(_, frozen)) => Box.of(frozen.into_owned())
    none => panic("a value that's being written is missing")
  }
}

pub Column<T: Copy + Owned> is Field {
  fn absent() -> Column<T> { Column() }

  fn is_absent(self) -> Bool { @store is none }

  // This is for a Column that's used as a resource.
  fn lend(edit self, edit view: Column<T>, loan: Loan) {
    match loan {
      :begin_read => @lend_rows(edit view, :share, unsealed)
      :end_read => @lend_rows(edit view, :end_share, unsealed)
      :begin_write => @lend_rows(edit view, :hand_over, unsealed)
      :end_write => @lend_rows(edit view, :take_back, unsealed)
    }
  }
}

// A field of a game's record of components. Removing a row moves the last one into its place.
pub trait Rows: Field {
  internal row_count(self) -> Size? uses nothing
  internal lend_rows(edit self, edit view: Self, loan: ColumnLoan, seal: Seal) uses nothing

  // These two are the usual case of a loan, and return false if it has to be left to `lend_rows`.
  internal holds(self, rows: u32) -> Bool uses nothing
  internal pass(edit self, edit to: Self, old_seal: Seal, new_seal: Seal) -> Bool uses nothing
  internal change(edit self, change: Change) uses nothing
  internal move(edit self, rows: Selection, edit to: Self) uses nothing
}

// `create` replaces a column with an empty one.
internal type Change = drop(row: u32) | drop_last | make_last(row: u32) | reverse | create

internal type Selection = one(row: u32) | last | all

pub Column<T: Copy + Owned> is Rows {
  fn row_count(self) -> Size? {
    if @is_present() { @read().size } else { none }
  }

  fn lend_rows(edit self, edit view: Column<T>, loan: ColumnLoan, seal: Seal) {
    hint.no_inline()
    match loan {
      :share => {
        if @store is not some(:shared(_)) {
          @store = :shared(Frozen.of(take unshared(@store.take()).value))
        }

        if @store is some(:shared(frozen)) { view.store = :borrowed(seal, frozen) }
      }
      :end_share => if not (view.store.take() is some(:borrowed(found, _)) and found == seal) {
        replaced_read_only()
      }
      :hand_over => view.store = :held(seal, unshared(@store.take()))
      :take_back => {
        if seal != unsealed and not (view.store is some(:held(found, _)) and found == seal) {
          replaced_read_only()
        }

        @store = :held(unsealed, unshared(view.store.take()))
      }
    }
  }

  inline fn holds(self, rows: u32) -> Bool {
    @store is some(:held(_, values)) and values.size == rows
  }

  inline fn pass(edit self, edit to: Column<T>, old_seal: Seal, new_seal: Seal) -> Bool {
    some(:held(seal, _)) = @store else return false
    if seal != old_seal { return false }
    swap(edit @store, edit to.store)
    if edit to.store is some(:held(moved, _)) { moved = new_seal }
    true
  }

  fn change(edit self, change: Change) {
    hint.no_inline()
    match change {
      :drop(row) => _ = @list().swap_remove(row)
      :drop_last => @list().pop()
      :make_last(row) => {
        edit values = @list()
        values.swap(row, values.size - 1)
      }
      :reverse => @list().reverse()
      :create => self = Column.of([])
    }
  }

  fn move(edit self, rows: Selection, edit to: Column<T>) {
    hint.no_inline()
    edit values = to.list()
    match rows {
      :one(row) => values.push(@list().swap_remove(row))
      :last => values.push(@list().pop() else panic("a row that's moved is there"))
      :all => match @store.take() {
        some(:single(value)) => values.push(value[0])
        other => values.append(take unshared(other).value)
      }
    }
  }
}

// A game's record of components, which has a Column for each.
pub trait Columns: Fields edits {
  internal signature_width() -> Size uses nothing

  // Returns none for a column that isn't present.
  internal rows_in(self, field: Int) -> Size? uses nothing

  // Appends a batch's signature, and returns its number of rows. It panics if the batch is bad.
  internal measure(self, edit signature: List<u64>) -> Size uses nothing

  // Lends one column of each of the homes in `ids` to the view at that position.
  internal lend_columns(
    field: Int,
    edit homes: [Table<Self>],
    ids: [u32],
    edit views: [Table<Self>],
    loan: ColumnLoan,
    first_seal: Seal,
  ) uses nothing

  internal change_rows(edit self, columns: Word, change: Change) uses nothing
  internal move_rows(edit self, columns: Word, rows: Selection, edit to: Self) uses nothing
}

every record of Rows is Columns {
  fn signature_width() -> Size { Self.facts.size.ceil_div(64) }

  fn rows_in(self, field: Int) -> Size? {
    match field {
      for part in Self => self[part].row_count()
      else => no_such_field()
    }
  }

  fn measure(self, edit signature: List<u64>) -> Size {
    var size: Size? = none, bits: u64 = 0
    for part in Self {
      if self[part].row_count() is some(rows) {
        if (size else rows) != rows { panic("a batch's columns have to be of the same size") }
        size = rows
        bits |= bit(part.index)
      }

      if part.index % 64 == 63 or part.index == Self.facts.size - 1 {
        signature.push(replace(edit bits, 0))
      }
    }

    size else panic("a batch needs at least one component")
  }

  inline fn lend_columns(
    field: Int,
    edit homes: [Table<Self>],
    ids: [u32],
    edit views: [Table<Self>],
    loan: ColumnLoan,
    first_seal: Seal,
  ) {
    step: Seal = if first_seal == unsealed { 0 } else { 2 }
    done = match loan {
      :hand_over => hand_over_held(field, edit homes, ids, edit views, first_seal, step)
      :take_back => take_back_held(field, edit homes, ids, edit views, first_seal, step)
      :share | :end_share => 0
    }

    for at in done..ids.size {
      lend_one(field, edit homes[ids[at]], edit views[at], loan, first_seal +% u32.wrap(at) *% step)
    }
  }

  fn lend_one(
    field: Int,
    edit home: Table<Self>,
    edit view: Table<Self>,
    loan: ColumnLoan,
    seal: Seal,
  ) {
    hint.no_inline()
    if loan is :take_back and seal == unsealed and view.columns.rows_in(field) != home.size() {
      panic("a system replaced a column with one of another size")
    }

    match field {
      for part in Self => home.columns[part].lend_rows(edit view.columns[part], loan, seal)
      else => no_such_field()
    }
  }

  // These two choose the field once for all of the tables, and return how many they dealt with.
  fn hand_over_held(
    field: Int,
    edit homes: [Table<Self>],
    ids: [u32],
    edit views: [Table<Self>],
    first_seal: Seal,
    step: Seal,
  ) -> Size {
    require views.size == ids.size

    hint.no_inline()
    var seal = first_seal
    match field {
      for part in Self => {
        for at, id in ids {
          if not homes[id].columns[part].pass(edit views[at].columns[part], unsealed, seal) {
            return at
          }

          seal = seal +% step
        }
      }
      else => no_such_field()
    }

    ids.size
  }

  fn take_back_held(
    field: Int,
    edit homes: [Table<Self>],
    ids: [u32],
    edit views: [Table<Self>],
    first_seal: Seal,
    step: Seal,
  ) -> Size {
    require views.size == ids.size

    hint.no_inline()
    var seal = first_seal
    match field {
      for part in Self => {
        for at, id in ids {
          edit view = views[at].columns[part]
          edit home = homes[id]
          if step == 0 and not view.holds(home.rows) { return at }
          if not view.pass(edit home.columns[part], seal, unsealed) { return at }
          seal = seal +% step
        }
      }
      else => no_such_field()
    }

    ids.size
  }

  fn change_rows(edit self, columns: Word, change: Change) {
    columns.each(field => match field {
      for part in Self => self[part].change(change)
      else => no_such_field()
    })
  }

  fn move_rows(edit self, columns: Word, rows: Selection, edit to: Self) {
    columns.each(field => match field {
      for part in Self => self[part].move(rows, edit to[part])
      else => no_such_field()
    })
  }
}
