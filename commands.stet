// The changes to entities that a system buffers until the next sync.

import ./bits { Word }
import ./cells { Fields, Resource }
import ./components { Columns }
import ./entities { Directory, Entity }
import ./lanes { Lane }
import ./worlds { World, component_number, expect_one_row }

// A `signature` says where one starts in the buffer's `signatures`.
type Command =
  | spawn(signature: Size, count: Size)
  | spawn_numbered(signature: Size, count: Size)
  | despawn(Entity)
  | insert(Entity, signature: Size)
  | remove(Entity, component: Size)
  | attach(part: Entity, owner: Entity)
  | detach(Entity)

// It keeps its memory from frame to frame, so buffering a command for one entity doesn't allocate.
type Buffer<C: Columns> {
  commands: List<Command> = [],
  signatures: List<u64> = [],
  values: C,                // Each column has that component's values from the batches, in order.
  used: List<u64>,          // Which of those columns have been added to.
  told: List<Entity> = [],  // The numbers of the numbered batches, in order.
  numbering: Numbering? = none,
}

// What a system that asks for numbers is lent while it runs. No two runs have the same `run`.
internal data Numbering { run: Int, lane: Lane, directory: Resource<Directory> }

// Each method defers the World's method of the same name. They panic unless the system was declared
// with `defers: true`.
pub type Commands<C: Columns> { buffer: Box<Buffer<C>>? }

internal fn Commands.new(is_allowed: Bool) -> Commands<C> {
  if not is_allowed { return Commands { buffer: none } }
  used = List<u64>.filled(C.signature_width(), 0)
  Commands { buffer: Box.of(Buffer<C> { values: C.all_absent(), used }) }
}

internal fn Commands.is_allowed(self) -> Bool { @buffer is not none }

pub fn Commands.spawn(edit self, take batch: C) {
  (signature, rows) = @keep(edit batch)
  @allowed().commands.push(:spawn(signature, rows))
}

// Does what `spawn` does, and returns the entities' numbers in row order. They find nothing until
// the sync. It panics unless the system was declared with `asks_for_numbers: true`.
pub fn Commands.spawn_numbered(edit self, take batch: C) -> List<Entity> {
  (signature, rows) = @keep(edit batch)
  edit buffer = @allowed()
  numbering =
    buffer.numbering else panic("a system that wants numbers has to say `asks_for_numbers: true`")
  first = buffer.told.size
  for nth in first..first + rows {
    buffer.told.push(numbering.directory.read().in_line(numbering.lane.place(nth)))
  }

  buffer.commands.push(:spawn_numbered(signature, rows))
  buffer.told[first..]
}

pub fn Commands.despawn(edit self, entity: Entity) { @allowed().commands.push(:despawn(entity)) }

pub fn Commands.insert(edit self, entity: Entity, take batch: C) {
  (signature, rows) = @keep(edit batch)
  expect_one_row(rows)
  @allowed().commands.push(:insert(entity, signature))
}

pub fn Commands.remove(edit self, entity: Entity, component: Str) {
  number = component_number<C>(component)
  @allowed().commands.push(:remove(entity, number))
}

pub fn Commands.attach(edit self, part: Entity, owner: Entity) {
  @allowed().commands.push(:attach(part, owner))
}

pub fn Commands.detach(edit self, part: Entity) { @allowed().commands.push(:detach(part)) }

// Moves a batch to the buffer, and returns where its signature starts, and its number of rows. A
// bad batch panics here, in the system that made it.
inline fn Commands.keep(edit self, edit batch: C) -> (Size, Size) {
  edit buffer = @buffer else {
    var unkept = List<u64>()
    return (0, batch.measure(edit unkept))
  }

  start = buffer.signatures.size
  rows = batch.pour(edit buffer.signatures, edit buffer.values)
  for at in 0..C.signature_width() { buffer.used[at] |= buffer.signatures[start + at] }
  (start, rows)
}

fn Commands.allowed(self) -> edit Buffer<C> {
  edit buffer = @buffer else panic("a system that changes entities has to say `defers: true`")
  buffer
}

internal fn Commands.begin_numbering(edit self, take numbering: Numbering) {
  @allowed().numbering = numbering
}

// Returns the run that it was numbering for, if any.
internal fn Commands.end_numbering(edit self) -> Int? {
  edit buffer = @buffer else return none
  buffer.numbering.take()?.run
}

// Flags the places in the line of free numbers that the system was told.
internal fn Commands.flag_told(self, lane: Lane, edit was_told: List<Bool>) {
  for nth in reverse 0..@allowed().told.size {
    was_told.grow_to(lane.place(nth) + 1, false)
    was_told[lane.place(nth)] = true
  }
}

// The entities are scattered over the directory, so it pays to start loading them all at once.
internal fn Commands.prefetch(self, directory: Directory) {
  for command in @allowed().commands {
    if command is :despawn(entity) | :insert(entity, _) | :remove(entity, _) {
      directory.prefetch(entity)
    }
  }
}

// A change to an entity that's gone does nothing, since two systems may well delete the same one.
internal fn Commands.apply<C: Columns, R: Fields>(edit self, edit world: World<C, R>) {
  edit buffer = @allowed()
  if buffer.commands.is_empty() { return }

  // Each column is reversed so that its items can be moved off its end.
  for at, bits in buffer.used { buffer.values.change_rows(Word { at, bits }, :reverse) }
  width = C.signature_width()
  var next_told = 0
  for command in buffer.commands {
    match command {
      :spawn(start, count) => world.add_entities(
        buffer.signatures[start..start + width],
        count,
        [],
        (columns, edit to) => move_batch(edit buffer.values, columns, count, edit to),
      )
      :spawn_numbered(start, count) => {
        world.add_entities(
          buffer.signatures[start..start + width],
          count,
          buffer.told[next_told..next_told + count],
          (columns, edit to) => move_batch(edit buffer.values, columns, count, edit to),
        )
        next_told += count
      }
      :despawn(entity) => world.despawn(entity)
      :insert(entity, start) => {
        added = buffer.signatures[start..start + width]
        is_alive = world.add_components(
          entity,
          added,
          (columns, edit to) => buffer.values.move_last_rows(columns, edit to),
        )
        if not is_alive {
          for at, bits in added { buffer.values.change_rows(Word { at, bits }, :drop_last) }
        }
      }
      :remove(entity, component) => world.remove_component(entity, component)
      :attach(part, owner) => world.attach(part, owner)
      :detach(part) => world.detach(part)
    }
  }

  buffer.commands.clear()
  buffer.signatures.clear()
  buffer.used.fill(0)
  buffer.told.clear()
}

inline fn move_batch<C: Columns>(edit values: C, columns: Word, count: Size, edit to: C) {
  if count == 1 {
    values.move_last_rows(columns, edit to)
  } else {
    values.move_many_rows(columns, count, edit to)
  }
}
