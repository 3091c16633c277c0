// Looks up what a column holds, for the tests of any game.

import ../cadence { Column, Entity, World }
import ../cells { Field, Fields }
import ../components { Columns }

// A game can't ask this of a column that it didn't declare, since `is_present` would panic.
pub fn is_lent<T: Copy + Owned>(column: Column<T>) -> Bool { column.has_value() }

// Returns none if the column isn't there.
pub fn value_at<T: Copy + Owned>(column: Column<T>, row: Size) -> T? {
  if column.is_present() { column.read()[row] } else { none }
}

// Returns none if the entity is gone, or doesn't have the component that's picked.
pub fn value_of<C: Columns, R: Fields, T: Copy + Owned>(
  world: World<C, R>,
  entity: Entity,
  pick: fn(C) -> read Column<T>,
) -> T? {
  location = try world.find(entity)
  value_at(pick(world.tables[location.table].columns), location.row)
}
