// A picture to print. It has one bit for each dot, so a dot can only be pure black or pure white.
import ./raster { Side }

pub const word_bits = 32

// A set bit is black, and a word's lowest bit is its leftmost dot. Each row starts a new word.
pub data Sheet { width: Side, height: Side, words: List<u32> }
  where words.size == words_in_row(width) * height

pub fn words_in_row(width: Side) -> Size { (width + word_bits - 1) / word_bits }

pub fn Sheet.white(width: Side, height: Side) -> Sheet {
  Sheet { width, height, words: List.filled(words_in_row(width) * height, u32(0)) }
}

pub fn Sheet.row(self, y: Size) -> [u32] {
  stride = words_in_row(@width)
  @words[y * stride..(y + 1) * stride]
}
