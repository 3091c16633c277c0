// Which components each of a world's tables has.
//
// A signature has a bit for each component in the game, in as many words as that takes.

import ./bits { Word, bit }
import ./components { Columns }

internal fn components_in(signature: [u64]) -> List<Size> {
  var found = List<Size>()
  for at, bits in signature { Word { at, bits }.each(component => found.push(component)) }
  found
}

// Folds any set of fields into one word. Sets whose sketches don't meet have no field in common.
internal fn sketch_of(fields: [Size]) -> u64 {
  claim every at in 0..64 {
    has_bit(result, at) == any field in fields { field % 64 == at }
  }

  var sketch: u64 = 0
  for field in fields { sketch |= bit(field) }

  sketch
}

// Gives signatures their tables' ids, in the order that they're added. C makes their width known as
// the game is built, so that loops over one unroll.
internal type Signatures<C: Columns> {
  internal readonly words: List<u64> = [],  // All of the signatures, end to end.
  internal readonly count: Size = 0,
  slots: List<u32?> = [none],  // A hash table of their ids, which is at most half full.
}

internal fn Signatures.new() -> Signatures<C> { Signatures<C> {} }

inline fn Signatures.start_of(self, id: u32) -> Size { id * C.signature_width() }

internal inline fn Signatures.of(self, id: u32) -> [u64] {
  @words[@start_of(id)..][..C.signature_width()]
}

internal inline fn Signatures.has(self, id: u32, component: Size) -> Bool {
  @words[@start_of(id) + component / 64] & bit(component) != 0
}

internal inline fn Signatures.find(self, signature: [u64]) -> u32? {
  @slots[@slot_for(signature[..C.signature_width()])]
}

// The signature has to be a new one.
internal fn Signatures.add(edit self, signature: [u64]) -> u32 {
  id = u32(@count)
  if 2 * (@count + 1) > @slots.size {
    @slots = List<u32?>.filled(4 * @slots.size, none)
    for earlier in 0..id { @slots[@slot_for(@of(earlier))] = earlier }
  }

  @slots[@slot_for(signature)] = id
  @words.extend(signature)
  @count += 1
  id
}

// Returns the slot that has the signature, or else the empty one where it belongs.
inline fn Signatures.slot_for(self, signature: [u64]) -> Size {
  var hash: u64 = 0
  for word in signature { hash = mix(hash ^ word) }
  last = @slots.size - 1
  var slot = Int(hash >> 32) & last
  while @slots[slot] is some(id) and @of(id) != signature { slot = (slot + 1) & last }
  slot
}

fn mix(word: u64) -> u64 {
  golden: u64 = 0x9e37_79b9_7f4a_7c15
  ((word *% golden) ^ word.mul_high(golden)) *% golden
}
