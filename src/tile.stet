// A pattern's formula, worked out once for all the dots until it repeats.
import ./textures { Pattern, Shape, lanes }

// Tiles are copied this many bytes at a time.
pub const block_size = 32

// The dots are stored as in a PNG file: a set bit is white, and a byte's highest is leftmost. A row
// repeats every `period` bytes, and goes on for a block more than that.
pub type Tile { pub readonly shape: Shape, pub readonly period: Size, rows: Size, bytes: List<u8> }
  where period >= block_size, rows >= 1

pub simd fn Tile.new(pattern: Pattern) -> Tile {
  period = block_size.round_up(pattern.period / pattern.period.gcd(8))
  rows = if pattern.shape is :vertical { 1 } else { pattern.period }
  row_size = period + block_size

  // A row's last word may spill into the next row, which is written later.
  var bytes = List.filled(rows * row_size + lanes / 8, u8(0))
  for y in 0..rows {
    for at in 0..row_size by lanes / 8 {
      bytes.store_be32(y * row_size + at, ~pattern.ink(8 * at, y).reverse_bits())
    }
  }

  Tile { shape: pattern.shape, period, rows, bytes }
}

pub inline fn Tile.row(self, y: Size) -> [u8] { @bytes.chunk(y % @rows, @period + block_size) }
