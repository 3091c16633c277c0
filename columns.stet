// Columns, and how the world lends them and moves their rows.
//
// A column is in one of three states:
// - It's present if it has values.
// - It's absent if the entities don't have its component.
// - It's hidden if it has no values, and can't say whether the entities have its component. That's
//   how a system sees a column that it didn't declare, and what's left when values are taken out.
//
// Every table and batch has a Column for each component in the game, and few of those are present.
// So a Column is small, and one that has no values is quick to pass over.

import ./cells { Field, assigned_undeclared, not_writable, replaced_read_only }
import ./loans { ColumnLoan, Loan, Seal, unsealed }

// No case holds a value inline, or every loan and every batch would grow with the value's size.
type Store<T: Copy + Owned> =
  | held(Seal, Box<List<T>>)
  | single(Box<[T; 1]>)              // A batch of one entity needs no list.
  | shared(Frozen<List<T>>)          // The world's own values, as readers left them.
  | borrowed(Seal, Frozen<List<T>>)  // A reader's share of those.
  | absent

// One component's values, with a row for each entity of a table.
//
// A hidden column has no store. Most of the columns that a frame checks or drops are hidden, and
// `none` is quicker for both than a case of Store, which would add an eighth to an idle frame.
pub type Column<T: Copy + Owned> { store: Store<T>? }

// Returns the column of a component that the entities don't have.
pub fn Column.new() -> Column<T> { Column { store: :absent } }

pub inline fn Column.of(take values: List<T>) -> Column<T> {
  if values.size == 1 { return Column { store: :single(Box.of([values[0]])) } }
  Column { store: :held(unsealed, Box.of(values)) }
}

// Whether the table has this component. For a column that a system is shown, or a copy of one, it
// panics unless the query reads or writes the component, optionally or not.
pub fn Column.is_present(self) -> Bool {
  if @is_hidden() {
    panic("asked whether a component is there, but it wasn't declared as read or written")
  }

  @has_value()
}

inline fn Column.is_hidden(self) -> Bool { @store is none }

// Returns the values. It panics if the column isn't present.
pub fn Column.read(self) -> [T] {
  match @store {
    some(:held(_, values)) => values.value
    some(:single(value)) => value.value
    some(:shared(frozen) | :borrowed(_, frozen)) => frozen.value
    none | some(:absent) =>
      panic("read a component or a resource that isn't there, or wasn't declared")
  }
}

// Returns the values, or an empty list if the column isn't present.
internal spec fn Column.contents(self) -> [T] {
  match @store {
    some(:held(_, values)) => values.value
    some(:single(value)) => value.value
    some(:shared(frozen) | :borrowed(_, frozen)) => frozen.value
    none | some(:absent) => []
  }
}

// Returns the values to be changed. It panics in a system that didn't declare that it writes them.
// A copy of a read-only column is read-only too, but `Column.of(other.read())` isn't.
pub fn Column.write(edit self) -> edit [T] { @list() }

internal fn Column.list(edit self) -> edit List<T> {
  if not (@store is some(:held(seal, _)) and seal == unsealed) { @make_writable() }
  @held()
}

fn Column.held(self) -> edit List<T> {
  if edit @store is some(:held(_, values)) { return values }
  panic("a writable column holds its values")
}

// A column that's already held gets here only if it's sealed.
fn Column.make_writable(edit self) {
  if @store is none | some(:held(_, _) | :borrowed(_, _) | :absent) { not_writable() }

  @store = :held(unsealed, unshared(@store.take()))
}

fn unshared<T: Copy + Owned>(take store: Store<T>?) -> Box<List<T>> {
  match take store {
    some(:held(_, values)) => values
    some(:single(value)) => Box.of(copy value[..])
    some(:shared(frozen) | :borrowed(_, frozen)) => Box.of(frozen.into_owned())
    none | some(:absent) => panic("a value that's being written is missing")
  }
}

pub Column<T: Copy + Owned> is Field {
  fn absent() -> Column<T> { Column() }

  fn has_value(self) -> Bool { not @is_hidden() and @store is not some(:absent) }

  // This is for a Column that's used as a resource, which is never hidden.
  fn lend(edit self, edit view: Column<T>, loan: Loan) {
    match loan {
      :begin_read(seal) => @lend_rows(edit view, :share, seal)
      :end_read(seal) => @lend_rows(edit view, :end_share, seal)
      :begin_write => @lend_rows(edit view, :hand_over, unsealed)
      :end_write => @lend_rows(edit view, :take_back, unsealed)
    }

    if @is_hidden() { @store = :absent }
    if view.is_hidden() { view.store = :absent }
  }
}

// How a component's column is lent.
pub trait Lendable: Field {
  internal lend_rows(edit self, edit view: Self, loan: ColumnLoan, seal: Seal) uses nothing

  // These two are the usual case of a loan, and return false if it has to be left to `lend_rows`.
  internal holds(self, rows: u32) -> Bool uses nothing
  internal pass(edit self, edit to: Self, old_seal: Seal, new_seal: Seal) -> Bool uses nothing

  internal hide_if_absent(edit self) uses nothing

  // Does the same to a view whose loans are over, and panics if it has values, which would be lost.
  internal check_and_hide(edit self) uses nothing
}

pub Column<T: Copy + Owned> is Lendable {
  fn lend_rows(edit self, edit view: Column<T>, loan: ColumnLoan, seal: Seal) {
    match loan {
      :share => {
        if @store is not some(:shared(_)) {
          @store = :shared(Frozen.of(take unshared(@store.take()).value))
        }

        if @store is some(:shared(frozen)) { view.store = :borrowed(seal, frozen) }
      }
      :end_share => if not (view.store.take() is some(:borrowed(found, _)) and found == seal) {
        replaced_read_only()
      }
      :hand_over => if not @lend_quickly(edit view, loan, seal) {
        view.store = :held(seal, unshared(@store.take()))
      }
      :take_back => if not @lend_quickly(edit view, loan, seal) {
        if seal != unsealed and not (view.store is some(:held(found, _)) and found == seal) {
          replaced_read_only()
        }

        @store = :held(unsealed, unshared(view.store.take()))
      }
    }
  }

  inline fn holds(self, rows: u32) -> Bool {
    @store is some(:held(_, values)) and values.size == rows
  }

  inline fn pass(edit self, edit to: Column<T>, old_seal: Seal, new_seal: Seal) -> Bool {
    some(:held(seal, _)) = @store else return false
    if seal != old_seal { return false }
    swap(edit @store, edit to.store)
    if edit to.store is some(:held(moved, _)) { moved = new_seal }
    true
  }

  // Taking the store and putting it back is quicker than assigning `none`, which makes a call to
  // drop it.
  inline fn hide_if_absent(edit self) {
    store = @store.take() else return
    match take store {
      :absent => {}
      other => @store = other
    }
  }

  inline fn check_and_hide(edit self) {
    if @is_hidden() { return }
    @hide_if_absent()
    if not @is_hidden() { assigned_undeclared() }
  }
}

// Does `lend_rows` with no call in the usual case. That's slower for a caller that has to choose
// among all of a game's components.
internal inline fn Column.lend_inline(
  edit self,
  edit view: Column<T>,
  loan: ColumnLoan,
  seal: Seal,
) {
  if not @lend_quickly(edit view, loan, seal) { @lend_rows(edit view, loan, seal) }
}

// Returns false unless it's the usual case, where a list just changes hands.
inline fn Column.lend_quickly(
  edit self,
  edit view: Column<T>,
  loan: ColumnLoan,
  seal: Seal,
) -> Bool {
  match loan {
    :hand_over => @pass(edit view, unsealed, seal)
    :take_back => view.pass(edit self, seal, unsealed)
    :share | :end_share => false
  }
}

// A field of a game's record of components. Removing a row moves the last one into its place.
pub trait Rows: Lendable {
  internal row_count(self) -> Size? uses nothing
  internal change(edit self, change: Change) uses nothing

  // These three need columns that aren't shared.
  internal drop_row(edit self, row: u32) uses nothing
  internal move_row(edit self, row: u32, edit to: Self) uses nothing
  internal move_last(edit self, edit to: Self) uses nothing

  // Does `move_last` that many times, and frees the list if that empties it.
  internal move_many(edit self, count: Size, edit to: Self) uses nothing

  // Appends all of the rows, and returns how many there were, or none if the column isn't present.
  // It leaves the column hidden. `to` may be absent.
  internal move_all(edit self, edit to: Self) -> Size? uses nothing
}

// The rarer changes to a column. `create` replaces it with an empty one.
internal type Change =
  | drop_last
  | make_last(row: u32)
  | reverse
  | unshare
  | reserve(more: Size)
  | shrink
  | create

pub Column<T: Copy + Owned> is Rows {
  fn row_count(self) -> Size? {
    if @has_value() { @read().size } else { none }
  }

  fn change(edit self, change: Change) {
    match change {
      :drop_last => @list().pop()
      :make_last(row) => {
        edit values = @list()
        values.swap(row, values.size - 1)
      }
      :reverse => @list().reverse()
      :reserve(more) => @list().reserve_exact(more)
      :shrink => @list().shrink_to_fit()
      :unshare => _ = @list().size
      :create => self = Column.of([])
    }
  }

  // These use `swap_remove`, since `pop` takes room on the stack for a value. The code that's
  // shared by all of the components would then make room for the largest, in every call.
  fn drop_row(edit self, row: u32) { @held().swap_remove(row) }

  fn move_row(edit self, row: u32, edit to: Column<T>) { to.held().push(@held().swap_remove(row)) }

  fn move_last(edit self, edit to: Column<T>) {
    edit values = @held()
    to.held().push(values.swap_remove(values.size - 1))
  }

  fn move_many(edit self, count: Size, edit to: Column<T>) {
    edit values = @list()
    var moved = if count == values.size {
      values.take()
    } else {
      values.split_off(values.size - count)
    }

    moved.reverse()
    to.list().append(moved)
  }

  inline fn move_all(edit self, edit to: Column<T>) -> Size? {
    store = try @store.take()
    match take store {
      :absent => none
      other => to.append(other)
    }
  }
}

// These two return the number of rows that they added.
fn Column.append(edit self, take store: Store<T>) -> Size {
  match take store {
    :single(value) => {
      if edit @store is some(:held(_, values)) {
        values.push(value[0])
        return 1
      }

      @append_list(Box.of(copy value[..]))
    }
    other => @append_list(unshared(other))
  }
}

fn Column.append_list(edit self, take values: Box<List<T>>) -> Size {
  count = values.size
  if @is_present() and not @read().is_empty() {
    @list().append(take values.value)
  } else {
    @store = :held(unsealed, values)
  }

  count
}
