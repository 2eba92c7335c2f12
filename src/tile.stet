// A pattern's formula, worked out once for all the dots until it repeats.
import ./textures { Pattern, Shape, lanes }

// Tiles are copied this many bytes at a time.
pub const block_size = 32

// The dots are stored as in a PNG file: a set bit is white, and a byte's highest is leftmost. A row
// repeats every `period` bytes, and goes on for a block more than that.
pub type Tile {
  pub readonly shape: Shape,
  pub readonly period: Size,
  pub readonly pattern: ProofOnly<Pattern>,
  rows: Size,
  bytes: List<u8>,
} where period >= block_size, rows >= 1
  claim @shape == @pattern.shape and 8 * @period % @pattern.period == 0
  claim @rows == @pattern.period or @shape is :vertical
  claim has_rows(@bytes, @pattern, @period + block_size, @rows)

// Whether dot `k` of a byte is black, counting from the left.
pub spec fn has_dot(byte: u8, k: Int) -> Bool { not has_bit(byte, 7 - k) }

// Whether a byte is byte `n` of a pattern's row `y`.
pub spec fn is_byte_of(byte: u8, pattern: Pattern, n: Int, y: Int) -> Bool {
  every k in 0..8 { has_dot(byte, k) == pattern.is_black(8 * n + k, y) }
}

spec fn has_rows(bytes: [u8], pattern: Pattern, row_size: Int, rows: Int) -> Bool {
  every y in 0..rows { has_row(bytes, y * row_size, row_size, pattern, y) }
}

spec fn has_row(bytes: [u8], start: Int, size: Int, pattern: Pattern, y: Int) -> Bool {
  0 <= start
    and start + size <= bytes.size
    and every at in start..start + size { is_byte_of(bytes[at], pattern, at - start, y) }
}

pub simd fn Tile.new(pattern: Pattern) -> Tile {
  claim result.pattern == pattern

  period = block_size.round_up(pattern.period / pattern.period.gcd(8))
  rows = if pattern.shape is :vertical { 1 } else { pattern.period }
  row_size = period + block_size

  // A row's last word may spill into the next row, which is written later.
  var bytes = List.filled(rows * row_size + lanes / 8, u8(0))
  for y in 0..rows {
    invariant has_rows(bytes, pattern, row_size, y)

    add_row(edit bytes, y * row_size, row_size, pattern, y)
  }

  Tile { shape: pattern.shape, period, pattern: proof_only(pattern), rows, bytes }
}

inline fn add_row(edit bytes: [u8], start: Size, size: Size, pattern: Pattern, y: Size) {
  claim every at in 0..min(start, bytes.size) { bytes[at] == (old bytes)[at] }
  claim size == 0 or has_row(bytes, start, size, pattern, y)

  for n in 0..size by lanes / 8 { store_dots(edit bytes, start + n, pattern, n, y) }
}

// Stores four bytes of a pattern's row, from its byte `n` on.
inline fn store_dots(edit bytes: [u8], start: Size, pattern: Pattern, n: Size, y: Size) {
  claim every at in 0..start { bytes[at] == (old bytes)[at] }
  claim start + 4 <= bytes.size
  claim every at in start..start + 4 { is_byte_of(bytes[at], pattern, n + at - start, y) }

  ink = pattern.ink(8 * n, y)
  word = ~ink.reverse_bits()
  bytes.store_be32(start, word)
  prove bytes[start] == u8(word >> 24), bytes[start + 1] == u8.wrap(word >> 16)
  prove bytes[start + 2] == u8.wrap(word >> 8), bytes[start + 3] == u8.wrap(word)
  prove every k in 0..8 { has_dot(u8(word >> 24), k) == has_bit(ink, k) } by bits
  prove every k in 0..8 { has_dot(u8.wrap(word >> 16), k) == has_bit(ink, 8 + k) } by bits
  prove every k in 0..8 { has_dot(u8.wrap(word >> 8), k) == has_bit(ink, 16 + k) } by bits
  prove every k in 0..8 { has_dot(u8.wrap(word), k) == has_bit(ink, 24 + k) } by bits
}

// Its bytes are those of the pattern's row, from the left edge or any number of periods after it.
pub inline fn Tile.row(self, y: Size) -> [u8] {
  claim result.size == @period + block_size
  claim every n, byte in result { is_byte_of(byte, @pattern, n, y) }

  row = @bytes.chunk(y % @rows, @period + block_size)
  prove every n, byte in row { is_byte_of(byte, @pattern, n, y) } by {
    byte_repeats(byte, @pattern, n, y % @rows, 0, y - y % @rows)
  }

  row
}

// A byte of a pattern comes again any whole number of periods away.
pub proof fn byte_repeats(byte: u8, pattern: Pattern, n: Int, y: Int, across: Int, down: Int) {
  require is_byte_of(byte, pattern, n, y), 8 * across % pattern.period == 0
  require down % pattern.period == 0 or pattern.shape is :vertical
  claim is_byte_of(byte, pattern, n + across, y + down)

  prove every k in 0..8 {
    has_dot(byte, k) == pattern.is_black(8 * (n + across) + k, y + down)
  } by {
    textures.repeats(pattern, 8 * n + k, y, 8 * across, down)
  }
}
