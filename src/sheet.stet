// A picture to print. It has one bit for each dot, so a dot can only be pure black or pure white.
import ./raster { Side }

pub const word_bits = 32

// A set bit is black, and a word's lowest bit is its leftmost dot. Each row starts a new word.
pub data Sheet { width: Side, height: Side, words: List<u32> }
  where words.size == words_in_row(width) * height

pub fn words_in_row(width: Side) -> Size { (width + word_bits - 1) / word_bits }

pub fn Sheet.white(width: Side, height: Side) -> Sheet {
  Sheet { width, height, words: List.filled(words_in_row(width) * height, u32(0)) }
}

pub fn Sheet.row(self, y: Size) -> [u32] {
  stride = words_in_row(@width)
  @words[y * stride..(y + 1) * stride]
}

// Blackens the dots of a rectangle that `is_black` picks, by their place in the rectangle.
pub fn Sheet.paint(
  edit self,
  left: Size,
  top: Size,
  width: Size,
  height: Size,
  is_black: fn(Size, Size) -> Bool,
) {
  require left + width <= @width, top + height <= @height

  stride = words_in_row(@width)
  for y in top..top + height {
    for x in left..left + width {
      if is_black(x - left, y - top) {
        @words[y * stride + x / word_bits] |= u32(1) << (x % word_bits)
      }
    }
  }
}
