// Rectangles of pixels.

// A width or a height in pixels, of a plan or of a printed sheet.
pub const max_side = 65_535
pub type Side = Int where 1 <= it <= max_side

// A color, as 0xRRGGBB.
pub type Rgb = u32

pub fn rgb(red: u8, green: u8, blue: u8) -> Rgb { (u32(red) << 16) | (u32(green) << 8) | u32(blue) }

// Pixels are stored row by row, from the top left.
pub data Raster<T> { width: Side, height: Side, pixels: List<T> }
  where pixels.size == width * height

pub fn Raster.row(self, y: Int) -> [T] {
  require 0 <= y < @height

  @pixels[y * @width..(y + 1) * @width]
}

expect Raster<u8> { width: 2, height: 2, pixels: [1, 2, 3, 4] }.row(1) == [3, 4]
