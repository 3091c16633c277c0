// Sets of small numbers that are kept as bits, such as a table's components or a query's tables.

import masks

// One word of such a set. Its bits stand for the 64 numbers from `at * 64` on.
internal data Word { at: Size, bits: u64 }

// Visits the numbers whose bits are set, lowest first.
internal inline fn Word.each(self, visit: fn(number: Int)) {
  var rest = @bits
  while rest != 0 {
    visit(@at * 64 + masks.first_set_bit(rest))
    rest = masks.clear_first_set_bit(rest)
  }
}

// Returns a number's bit within its word.
internal fn bit(number: Size) -> u64 { u64(1) << (number % 64) }

// Does the same, but returns 0 unless the number's word is the one at this position.
internal inline fn bit_in_word(at: Size, number: Size) -> u64 {
  if at == number / 64 { bit(number) } else { 0 }
}
