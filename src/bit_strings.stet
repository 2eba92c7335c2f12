// Strings of bits, for claims about what's packed into bytes. DEFLATE fills a byte from its lowest.

pub spec fn bits_of(bytes: [u8]) -> [Bool] {
  opaque

  claim result.size == 8 * bytes.size
  claim every n in 0..8 * bytes.size { result[n] == has_bit(bytes[n / 8], n % 8) }

  range_list(0, 8 * bytes.size).map(n => has_bit(bytes[n / 8], n % 8))
}

pub spec fn lowest_first(value: u64, count: Size) -> [Bool] {
  opaque

  claim result.size == count, every k in 0..count { result[k] == has_bit(value, k) }

  range_list(0, count).map(k => has_bit(value, k))
}

pub spec fn highest_first(value: u64, count: Size) -> [Bool] {
  opaque

  claim result.size == count, every k in 0..count { result[k] == has_bit(value, count - 1 - k) }

  range_list(0, count).map(k => has_bit(value, count - 1 - k))
}

// Whether a word has just these bits, lowest first.
pub spec fn spells(word: u64, bits: [Bool]) -> Bool {
  opaque

  claim if result { bits.size <= 64 }

  bits.size <= 64 and every k in 0..64 { has_bit(word, k) == (k < bits.size and bits[k]) }
}

pub proof fn number_spells(value: u64, count: Size) {
  require count <= 32, value >> count == 0
  claim spells(value, lowest_first(value, count))
}

pub proof fn reversed_spells(value: u16, count: Size) {
  require 1 <= count <= 16
  claim spells(value.reverse_bits() >> (16 - count), highest_first(value, count))
}

pub proof fn both_spelled(first: u64, first_bits: [Bool], second: u64, second_bits: [Bool]) {
  require spells(first, first_bits), spells(second, second_bits)
  require first_bits.size < 64, first_bits.size + second_bits.size <= 64
  claim spells(first | (second <<% first_bits.size), first_bits + second_bits)
}

// Whether some bits are the first `size` bytes, and then the `count` that are in a word.
pub spec fn are_held(bits: [Bool], bytes: [u8], size: Size, word: u64, count: Size) -> Bool {
  size <= bytes.size
    and bits.size == 8 * size + count
    and (every n in 0..8 * size { bits[n] == has_bit(bytes[n / 8], n % 8) })
    and spells(word, bits[8 * size..])
}

// Adding to the word adds to the bits.
pub proof fn more_held(
  bits: [Bool],
  bytes: [u8],
  size: Size,
  word: u64,
  count: Size,
  added: u64,
  added_bits: [Bool],
) {
  require are_held(bits, bytes, size, word, count), spells(added, added_bits)
  require count + added_bits.size < 64
  claim are_held(bits + added_bits, bytes, size, word | (added <<% count), count + added_bits.size)
}

// Storing the word moves its whole bytes out of it.
pub proof fn word_stored(
  bits: [Bool],
  old_bytes: [u8],
  bytes: [u8],
  at: Size,
  word: u64,
  count: Size,
) {
  require are_held(bits, old_bytes, at, word, count), count < 64, at + 8 <= bytes.size
  require every n in 0..at { bytes[n] == old_bytes[n] }
  require every n in 0..8 { bytes[at + n] == u8.wrap(word >> (8 * n)) }
  claim are_held(bits, bytes, at + count / 8, word >> (count / 8 * 8), count % 8)
}
