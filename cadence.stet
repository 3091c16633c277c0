// Write the library here. Stet code can use whatever it marks `pub`, and other languages each
// `export fn`. If only other languages will call it, remove the line `pub module`.

pub module

import ./cells { Columns, Fields }
import ./entities
import ./systems
import ./worlds

pub type Column<T> = cells.Column<T>
pub type Resource<T> = cells.Resource<T>
pub type Entity = entities.Entity
pub type Location = entities.Location
pub type Table<C: Columns> = worlds.Table<C>
pub type World<C: Columns, R: Fields> = worlds.World<C, R>
pub type Query = systems.Query
pub type Problem = systems.Problem
