// Pictures that have every pixel in memory, as the plain version works on.
import ./raster { Side }

// Pixels are stored row by row, from the top left.
pub data Raster<T> { width: Side, height: Side, pixels: List<T> }
  where pixels.size == width * height

pub fn Raster.row(self, y: Int) -> [T] {
  require 0 <= y < @height

  @pixels[y * @width..(y + 1) * @width]
}

expect Raster<u8> { width: 2, height: 2, pixels: [1, 2, 3, 4] }.row(1) == [3, 4]
