// Columns and resources, and how the world lends them to a running system.
//
// Threads can't share a value that changes. So a writer is handed the value itself, and gives it
// back when it has finished, while readers share one frozen value. Neither copies any items.

type Cell<T: Copy + Owned> =
  | absent
  | owned(T)
  | shared(Frozen<T>)    // The world's own value, as readers left it.
  | borrowed(Frozen<T>)  // A reader's share of that.

// One step in lending a value from its home in the world to a system's view of it.
internal type Loan = begin_read | end_read | begin_write | end_write

fn Cell.read(self) -> read T {
  match self {
    :owned(value) => value
    :shared(frozen) | :borrowed(frozen) => frozen.value
    :absent => panic("read a component or a resource that isn't there, or wasn't declared")
  }
}

fn Cell.write(edit self) -> edit T {
  if self is :shared(_) { self = :owned(@remove()) }
  if edit self is :owned(value) { return value }
  panic("wrote a component or a resource that isn't there, or wasn't declared as written")
}

fn Cell.remove(edit self) -> T {
  match replace(edit self, :absent) {
    :owned(value) => value
    :shared(frozen) | :borrowed(frozen) => frozen.into_owned()
    :absent => panic("a value that's being written is missing")
  }
}

fn Cell.lend(edit self, edit view: Cell<T>, loan: Loan) {
  match loan {
    :begin_read => {
      if self is not :shared(_) { self = :shared(Frozen.of(@remove())) }
      if self is :shared(frozen) { view = :borrowed(frozen) }
    }
    :end_read => {
      if view is not :borrowed(_) { panic("a system replaced a value that it may only read") }
      view = :absent
    }
    :begin_write => view = :owned(@remove())
    :end_write => self = :owned(view.remove())
  }
}

// One component's values, with a row for each entity of a table.
pub type Column<T: Copy + Owned> { cell: Cell<List<T>> }

// Returns the column of a component that the entities don't have.
pub fn Column.new() -> Column<T> { Column { cell: :absent } }

pub fn Column.of(take values: List<T>) -> Column<T> { Column { cell: :owned(values) } }

// Whether the table has this component. A system sees only those that it reads or writes.
pub fn Column.is_present(self) -> Bool { @cell is not :absent }

// Returns the values. It panics if the column isn't present.
pub fn Column.read(self) -> [T] { @cell.read() }

// Returns the values to be changed. It panics in a system that didn't declare that it writes them.
pub fn Column.write(edit self) -> edit [T] { @cell.write() }

// A value that the world has just one of, such as the score.
pub type Resource<T: Copy + Owned> { cell: Cell<T> }

pub fn Resource.of(take value: T) -> Resource<T> { Resource { cell: :owned(value) } }

// Returns the value. It panics in a system that didn't declare it.
pub fn Resource.read(self) -> read T { @cell.read() }

// Returns the value to be changed. It panics in a system that didn't declare that it writes it.
pub fn Resource.write(edit self) -> edit T { @cell.write() }

// A field of a game's record of components or of resources.
pub trait Field: Copy + Owned {
  internal absent() -> Self uses nothing
  internal lend(edit self, edit view: Self, loan: Loan) uses nothing
}

pub Column<T: Copy + Owned> is Field {
  fn absent() -> Column<T> { Column() }
  fn lend(edit self, edit view: Column<T>, loan: Loan) { @cell.lend(edit view.cell, loan) }
}

pub Resource<T: Copy + Owned> is Field {
  fn absent() -> Resource<T> { Resource { cell: :absent } }
  fn lend(edit self, edit view: Resource<T>, loan: Loan) { @cell.lend(edit view.cell, loan) }
}

// A game's record of components or of resources. A field's position in the record is its number.
pub trait Fields: Copy + Owned edits, builds {
  internal names() -> List<Text> uses nothing
  internal find_field(name: Str) -> Size? uses nothing
  internal all_absent() -> Self uses nothing
  internal lend_field(edit self, field: Int, edit view: Self, loan: Loan) uses nothing
}

every record of Field is Fields {
  fn names() -> List<Text> {
    var found = List<Text>()
    for part in Self { found.push(part.name) }
    found
  }

  fn find_field(name: Str) -> Size? {
    for part in Self {
      if part.name == name { return part.index }
    }

    none
  }

  fn all_absent() -> Self {
    (Self { for _<F> => F.absent() }) catch _ { panic("a record of fields can't have a rule") }
  }

  fn lend_field(edit self, field: Int, edit view: Self, loan: Loan) {
    match field {
      for part in Self => self[part].lend(edit view[part], loan)
      else => no_such_field()
    }
  }
}

// A field of a game's record of components. Removing a row moves the last one into its place.
pub trait Rows: Field {
  internal row_count(self) -> Size? uses nothing
  internal drop_row(edit self, row: Size) uses nothing
  internal move_rows(edit self, rows: Selection, edit to: Self) uses nothing
}

internal type Selection = all | one(Size)

pub Column<T: Copy + Owned> is Rows {
  fn row_count(self) -> Size? {
    if @is_present() { @read().size } else { none }
  }

  fn drop_row(edit self, row: Size) { _ = @cell.write().swap_remove(row) }

  fn move_rows(edit self, rows: Selection, edit to: Column<T>) {
    if not to.is_present() { to = Column.of([]) }
    match rows {
      :all => to.cell.write().append(@cell.remove())
      :one(row) => to.cell.write().push(@cell.write().swap_remove(row))
    }
  }
}

// A game's record of components, which has a Column for each.
pub trait Columns: Fields edits {
  // Returns none for a column that isn't present.
  internal rows_in(self, field: Int) -> Size? uses nothing
  internal present_fields(self) -> List<Size> uses nothing
  internal drop_from(edit self, field: Int, row: Size) uses nothing
  internal move_from(edit self, field: Int, rows: Selection, edit to: Self) uses nothing
}

every record of Rows is Columns {
  fn rows_in(self, field: Int) -> Size? {
    match field {
      for part in Self => self[part].row_count()
      else => no_such_field()
    }
  }

  fn present_fields(self) -> List<Size> {
    var found = List<Size>()
    for part in Self {
      if self[part].row_count() is not none { found.push(part.index) }
    }

    found
  }

  fn drop_from(edit self, field: Int, row: Size) {
    match field {
      for part in Self => self[part].drop_row(row)
      else => no_such_field()
    }
  }

  fn move_from(edit self, field: Int, rows: Selection, edit to: Self) {
    match field {
      for part in Self => self[part].move_rows(rows, edit to[part])
      else => no_such_field()
    }
  }
}

fn no_such_field() -> never { panic("a field's number is its position in the record") }
