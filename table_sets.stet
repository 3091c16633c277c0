// Sets of a world's tables, by their ids.
//
// A query may match thousands of tables that have all been emptied. So a set has a bit for each
// table, and a summary with a bit for each word of those, which passes over 4,096 tables at a time.

import ./bits { Word, bit }

internal type TableSet { words: List<u64> = [], summary: List<u64> = [] }

internal fn TableSet.new() -> TableSet { TableSet {} }

internal fn TableSet.add(edit self, id: u32) {
  at = id / 64
  @words.grow_to(at + 1, 0)
  @summary.grow_to(at / 64 + 1, 0)
  @words[at] |= bit(id)
  @summary[at / 64] |= bit(at)
}

// The table has to be in the set.
internal fn TableSet.remove(edit self, id: u32) {
  at = id / 64
  @words[at] &= ~bit(id)
  if @words[at] == 0 { @summary[at / 64] &= ~bit(at) }
}

// Visits the tables that are in both sets, in order.
internal inline fn TableSet.each_shared(self, other: TableSet, visit: fn(id: u32)) {
  for group in 0..min(@summary.size, other.summary.size) {
    Word { at: group, bits: @summary[group] & other.summary[group] }.each(at => {
      Word { at, bits: @words[at] & other.words[at] }.each(id => visit(u32(id)))
    })
  }
}
