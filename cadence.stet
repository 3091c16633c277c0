// Write the library here. Stet code can use whatever it marks `pub`, and other languages each
// `export fn`. If only other languages will call it, remove the line `pub module`.

pub module

import ./cells
import ./entities

pub type Column<T> = cells.Column<T>
pub type Resource<T> = cells.Resource<T>
pub type Entity = entities.Entity
pub type Location = entities.Location
