// The changes to entities that a system buffers until the next sync.

import hint
import ./cells { Fields }
import ./columns { Columns }
import ./entities { Entity }
import ./signatures { Word }
import ./worlds { World, component_number, expect_one_row }

// A `signature` says where one starts in the buffer's `signatures`. A large batch is boxed because
// it has a field for every component in the game.
type Command<C: Columns> =
  | spawn(signature: Size)
  | spawn_batch(Box<C>)
  | despawn(Entity)
  | insert(Entity, signature: Size)
  | remove(Entity, component: Size)

// It keeps its memory from frame to frame, so a command for one entity doesn't allocate.
type Buffer<C: Columns> {
  commands: List<Command<C>> = [],
  signatures: List<u64> = [],
  values: C,        // Each column has that component's values from the one-row batches, in order.
  used: List<u64>,  // Which of those columns are present.
}

// Each method defers the World's method of the same name. They panic unless the system was declared
// with `defers: true`. An entity gets its number at the sync, so that timing can't affect it.
pub type Commands<C: Columns> { buffer: Box<Buffer<C>>? }

internal fn Commands.new(is_allowed: Bool) -> Commands<C> {
  if not is_allowed { return Commands { buffer: none } }
  used = List<u64>.filled(C.signature_width(), 0)
  Commands { buffer: Box.of(Buffer<C> { values: C.all_absent(), used }) }
}

pub fn Commands.spawn(edit self, take batch: C) {
  hint.no_inline()
  (signature, rows) = @measure(batch)
  edit buffer = @allowed()
  if rows == 1 {
    buffer.keep_row(edit batch, signature)
    buffer.commands.push(:spawn(signature))
  } else {
    buffer.commands.push(:spawn_batch(Box.of(batch)))
  }
}

pub fn Commands.despawn(edit self, entity: Entity) { @allowed().commands.push(:despawn(entity)) }

pub fn Commands.insert(edit self, entity: Entity, take batch: C) {
  hint.no_inline()
  (signature, rows) = @measure(batch)
  expect_one_row(rows)
  edit buffer = @allowed()
  buffer.keep_row(edit batch, signature)
  buffer.commands.push(:insert(entity, signature))
}

pub fn Commands.remove(edit self, entity: Entity, component: Str) {
  number = component_number<C>(component)
  @allowed().commands.push(:remove(entity, number))
}

// Notes a batch's signature, and returns where that starts, and the number of rows. A bad batch
// panics here, in the system that made it.
fn Commands.measure(edit self, batch: C) -> (Size, Size) {
  var unkept = List<u64>()
  edit signatures = if edit @buffer is some(buffer) { buffer.signatures } else { unkept }
  start = signatures.size
  (start, batch.measure(edit signatures))
}

fn Commands.allowed(self) -> edit Buffer<C> {
  edit buffer = @buffer else panic("a system that changes entities has to say `defers: true`")
  buffer
}

fn Buffer.keep_row(edit self, edit batch: C, signature: Size) {
  for at, bits in @signatures[signature..] {
    if bits & ~@used[at] != 0 {
      @values.change_rows(Word { at, bits: bits & ~@used[at] }, :create)
      @used[at] |= bits
    }

    batch.move_rows(Word { at, bits }, :all, edit @values)
  }
}

// A change to an entity that's gone does nothing, since two systems may well delete the same one.
internal fn Commands.apply<C: Columns, R: Fields>(edit self, edit world: World<C, R>) {
  edit buffer = @allowed()
  if buffer.commands.is_empty() { return }

  // Each list is reversed so that its items can be moved off its end.
  buffer.commands.reverse()
  for at, bits in buffer.used { buffer.values.change_rows(Word { at, bits }, :reverse) }
  width = C.signature_width()
  while buffer.commands.pop() is some(command) {
    match take command {
      :spawn(start) =>
        world.spawn_from(edit buffer.values, buffer.signatures[start..start + width], :last, 1)
      :spawn_batch(batch) => world.spawn(batch)
      :despawn(entity) => world.despawn(entity)
      :insert(entity, start) => {
        added = buffer.signatures[start..start + width]
        if not world.insert_from(entity, edit buffer.values, added, :last) {
          for at, bits in added { buffer.values.change_rows(Word { at, bits }, :drop_last) }
        }
      }
      :remove(entity, component) => world.remove_numbered(entity, component)
    }
  }

  buffer.signatures.clear()
}
