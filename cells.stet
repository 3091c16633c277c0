// Resources, and how the world lends them to a running system.
//
// Threads can't share a value that changes. So a writer is handed the value itself, and gives it
// back when it has finished, while readers share one frozen value. Neither copies any items.

import ./loans { Loan, Seal }

// A value may be megabytes of fixed array, so it stays in one Box, and only that changes hands.
type Cell<T: Copy + Owned> =
  | absent
  | owned(Box<T>)
  | shared(Frozen<Box<T>>)          // The world's own value, as readers left it.
  | borrowed(Seal, Frozen<Box<T>>)  // A reader's share of that.

fn Cell.read(self) -> read T {
  match self {
    :owned(boxed) => boxed.value
    :shared(frozen) | :borrowed(_, frozen) => frozen.value.value
    :absent => panic("read a component or a resource that isn't there, or wasn't declared")
  }
}

fn Cell.write(edit self) -> edit T {
  if self is :shared(_) { self = :owned(@remove()) }
  if edit self is :owned(boxed) { return boxed.value }
  not_writable()
}

fn Cell.remove(edit self) -> Box<T> {
  match replace(edit self, :absent) {
    :owned(boxed) => boxed
    :shared(frozen) | :borrowed(_, frozen) => frozen.into_owned()
    :absent => panic("a value that's being written is missing")
  }
}

fn Cell.lend(edit self, edit view: Cell<T>, loan: Loan) {
  match loan {
    :begin_read(seal) => {
      if self is not :shared(_) { self = :shared(Frozen.of(@remove())) }
      if self is :shared(frozen) { view = :borrowed(seal, frozen) }
    }
    :end_read(seal) => {
      if not (view is :borrowed(found, _) and found == seal) { replaced_read_only() }
      view = :absent
    }
    :begin_write => view = :owned(@remove())
    :end_write => self = :owned(view.remove())
  }
}

// A value that the world has just one of, such as the score.
pub type Resource<T: Copy + Owned> { cell: Cell<T> }

pub fn Resource.of(take value: T) -> Resource<T> { Resource { cell: :owned(Box.of(value)) } }

// Returns the value. It panics in a system that didn't declare it.
pub fn Resource.read(self) -> read T { @cell.read() }

// Returns the value to be changed. It panics in a system that didn't declare that it writes it.
// A copy of a read-only resource is read-only too, but `Resource.of(other.read())` isn't.
pub fn Resource.write(edit self) -> edit T { @cell.write() }

// Returns the value, or none if it's absent.
internal spec fn Resource.contents(self) -> T? {
  match @cell {
    :owned(boxed) => boxed.value
    :shared(frozen) | :borrowed(_, frozen) => frozen.value.value
    :absent => none
  }
}

// A field of a game's record of components or of resources.
pub trait Field: Copy + Owned {
  internal absent() -> Self uses nothing
  internal has_value(self) -> Bool uses nothing
  internal lend(edit self, edit view: Self, loan: Loan) uses nothing
}

pub Resource<T: Copy + Owned> is Field {
  fn absent() -> Resource<T> { Resource { cell: :absent } }
  fn has_value(self) -> Bool { @cell is not :absent }
  fn lend(edit self, edit view: Resource<T>, loan: Loan) { @cell.lend(edit view.cell, loan) }
}

// A game's record of components or of resources. A field's position in the record is its number.
pub trait Fields: Copy + Owned edits, builds {
  internal names() -> List<Text> uses nothing
  internal find_field(name: Str) -> Size? uses nothing
  internal all_absent() -> Self uses nothing
  internal expect_no_lost_write(self) uses nothing
  internal lend_field(edit self, field: Int, edit view: Self, loan: Loan) uses nothing
}

every record of Field is Fields {
  fn names() -> List<Text> {
    var found = List<Text>()
    for member in Self { found.push(member.name) }
    found
  }

  fn find_field(name: Str) -> Size? {
    for member in Self {
      if member.name == name { return member.index }
    }

    none
  }

  fn all_absent() -> Self {
    (Self { for _<F> => F.absent() }) catch _ { panic("a record of fields can't have a rule") }
  }

  // Once a view's loans are over, anything that's left in it is a write that would be lost.
  fn expect_no_lost_write(self) {
    for member in Self {
      if self[member].has_value() { assigned_undeclared() }
    }
  }

  fn lend_field(edit self, field: Int, edit view: Self, loan: Loan) {
    match field {
      for member in Self => self[member].lend(edit view[member], loan)
      else => no_such_field()
    }
  }
}

internal fn assigned_undeclared() -> never {
  panic("a system assigned to a component or a resource that it didn't declare, or isn't there")
}

internal fn not_writable() -> never {
  panic(
    "wrote a value that isn't there, wasn't declared as written, or is a copy of a read-only one"
  )
}

internal fn replaced_read_only() -> never {
  panic("a system replaced a value that it may only read")
}

internal fn no_such_field() -> never { panic("a field's number is its position in the record") }
