// Reaches the columns in a game's record of components by their numbers.

import ./bits { Word, bit }
import ./cells { Field, Fields, no_such_field }
import ./columns { Change, Lendable, Rows }
import ./loans { ColumnLoan, Seal, Seals, unsealed }
import ./tables { Table }

// With at most this many components, a row is moved by testing the bit of each. Before a loop over
// just the set bits, the compiler would load every column of so small a record.
const max_scanned = 32

// A game's record of components, which has a Column for each.
pub trait Columns: Fields edits {
  internal signature_width() -> Size uses nothing

  // Returns none for a column that isn't present.
  internal rows_in(self, field: Int) -> Size? uses nothing

  // Appends a batch's signature, and returns its number of rows. It panics if the batch is bad.
  internal measure(self, edit signature: List<u64>) -> Size uses nothing

  // Hidden columns are quicker to drop, so this also pays for a batch that's about to be used up.
  internal hide_absent(edit self) uses nothing

  // Does `expect_no_lost_write` and `hide_absent` in one pass, since a frame needs both for each
  // table that each system was shown.
  internal check_and_hide(edit self) uses nothing

  // Lets a system ask about this column of each view, which is absent unless it's then lent.
  internal declare_optional(field: Int, edit views: [Table<Self>]) uses nothing

  // Lends one column of each of the homes in `ids` to the view at that position.
  internal lend_columns(
    field: Int,
    edit homes: [Table<Self>],
    ids: [u32],
    edit views: [Table<Self>],
    loan: ColumnLoan,
    seals: Seals,
  ) uses nothing

  // Does the same for one table.
  internal lend_one(
    field: Int,
    edit home: Table<Self>,
    edit view: Table<Self>,
    loan: ColumnLoan,
    seal: Seal,
  ) uses nothing

  internal change_rows(edit self, columns: Word, change: Change) uses nothing
  internal drop_rows(edit self, columns: Word, row: u32) uses nothing
  internal move_rows(edit self, columns: Word, row: u32, edit to: Self) uses nothing
  internal move_last_rows(edit self, columns: Word, edit to: Self) uses nothing
  internal move_many_rows(edit self, columns: Word, count: Size, edit to: Self) uses nothing
  internal move_all_rows(edit self, columns: Word, edit to: Self) uses nothing

  // Does `measure` and `move_all_rows` in one pass.
  internal pour(edit self, edit signature: List<u64>, edit to: Self) -> Size uses nothing
}

every record of Rows is Columns {
  fn signature_width() -> Size { Self.facts.size.ceil_div(64) }

  fn rows_in(self, field: Int) -> Size? {
    match field {
      for column in Self => self[column].row_count()
      else => no_such_field()
    }
  }

  fn measure(self, edit signature: List<u64>) -> Size {
    var tally = Tally {}
    for column in Self {
      if self[column].row_count() is some(rows) { tally.add(column.index, rows) }
      if ends_word(column.index, Self.facts.size) { signature.push(tally.take_bits()) }
    }

    tally.rows()
  }

  inline fn hide_absent(edit self) {
    for column in Self { self[column].hide_if_absent() }
  }

  fn check_and_hide(edit self) {
    for column in Self { self[column].check_and_hide() }
  }

  fn declare_optional(field: Int, edit views: [Table<Self>]) {
    match field {
      for column<F> in Self => for edit view in views { view.columns[column] = F.absent() }
      else => no_such_field()
    }
  }

  inline fn lend_columns(
    field: Int,
    edit homes: [Table<Self>],
    ids: [u32],
    edit views: [Table<Self>],
    loan: ColumnLoan,
    seals: Seals,
  ) {
    done = match loan {
      :hand_over => hand_over_held(field, edit homes, ids, edit views, seals)
      :take_back => take_back_held(field, edit homes, ids, edit views, seals)
      :share | :end_share => 0
    }

    for at in done..ids.size {
      Self.lend_one(field, edit homes[ids[at]], edit views[at], loan, seals.at(at))
    }
  }

  fn lend_one(
    field: Int,
    edit home: Table<Self>,
    edit view: Table<Self>,
    loan: ColumnLoan,
    seal: Seal,
  ) {
    if loan is :take_back and seal == unsealed and view.columns.rows_in(field) != home.size() {
      panic("a system replaced a column with one of another size")
    }

    match field {
      for column in Self => home.columns[column].lend_rows(edit view.columns[column], loan, seal)
      else => no_such_field()
    }
  }

  // These two are a frame's busiest loops, so they choose the field and the direction once for all
  // of the tables. They stop at one that isn't the usual case, and return how many they dealt with.
  fn hand_over_held(
    field: Int,
    edit homes: [Table<Self>],
    ids: [u32],
    edit views: [Table<Self>],
    take seals: Seals,
  ) -> Size {
    require views.size == ids.size

    match field {
      for column in Self => {
        for at, id in ids {
          edit view = views[at].columns[column]
          if not homes[id].columns[column].pass(edit view, unsealed, seals.first) { return at }
          seals.advance()
        }
      }
      else => no_such_field()
    }

    ids.size
  }

  fn take_back_held(
    field: Int,
    edit homes: [Table<Self>],
    ids: [u32],
    edit views: [Table<Self>],
    take seals: Seals,
  ) -> Size {
    require views.size == ids.size

    match field {
      for column in Self => {
        for at, id in ids {
          edit view = views[at].columns[column]
          edit home = homes[id]
          if seals.allow_writing() and not view.holds(home.rows) { return at }
          if not view.pass(edit home.columns[column], seals.first, unsealed) { return at }
          seals.advance()
        }
      }
      else => no_such_field()
    }

    ids.size
  }

  fn change_rows(edit self, columns: Word, change: Change) {
    columns.each(field => match field {
      for column in Self => self[column].change(change)
      else => no_such_field()
    })
  }

  inline fn each_to_move(columns: Word, visit: fn(field: Int)) {
    if Self.facts.size <= max_scanned {
      for column in Self {
        if columns.bits & bit(column.index) != 0 { visit(column.index) }
      }
    } else {
      columns.each(visit)
    }
  }

  fn drop_rows(edit self, columns: Word, row: u32) {
    Self.each_to_move(columns, field => match field {
      for column in Self => self[column].drop_row(row)
      else => no_such_field()
    })
  }

  fn move_rows(edit self, columns: Word, row: u32, edit to: Self) {
    Self.each_to_move(columns, field => match field {
      for column in Self => self[column].move_row(row, edit to[column])
      else => no_such_field()
    })
  }

  fn move_last_rows(edit self, columns: Word, edit to: Self) {
    Self.each_to_move(columns, field => match field {
      for column in Self => self[column].move_last(edit to[column])
      else => no_such_field()
    })
  }

  fn move_many_rows(edit self, columns: Word, count: Size, edit to: Self) {
    columns.each(field => match field {
      for column in Self => self[column].move_many(count, edit to[column])
      else => no_such_field()
    })
  }

  fn move_all_rows(edit self, columns: Word, edit to: Self) {
    columns.each(field => match field {
      for column in Self => _ = self[column].move_all(edit to[column])
      else => no_such_field()
    })
  }

  fn pour(edit self, edit signature: List<u64>, edit to: Self) -> Size {
    var tally = Tally {}
    for column in Self {
      if self[column].move_all(edit to[column]) is some(rows) { tally.add(column.index, rows) }
      if ends_word(column.index, Self.facts.size) { signature.push(tally.take_bits()) }
    }

    tally.rows()
  }
}

// What's known of a batch, part of the way through its columns.
type Tally { bits: u64 = 0, in_any_size: u64 = 0, in_every_size: u64 = ~u64(0) }

inline fn Tally.add(edit self, field: Size, rows: Size) {
  @bits |= bit(field)
  @in_any_size |= u64(rows)
  @in_every_size &= u64(rows)
}

inline fn Tally.take_bits(edit self) -> u64 { replace(edit @bits, 0) }

// The sizes are equal if each bit that's set in any of them is set in every one.
inline fn Tally.rows(self) -> Size {
  if @in_every_size == ~u64(0) { panic("a batch needs at least one component") }
  if @in_every_size != @in_any_size { panic("a batch's columns have to be of the same size") }
  Int(@in_any_size)
}

inline fn ends_word(field: Size, field_count: Size) -> Bool {
  field % 64 == 63 or field == field_count - 1
}
