part of sheet

// Whether `contents` ends with the first `count` bytes of `lines`.
spec fn ends_with(contents: [u8], lines: [u8], count: Int) -> Bool {
  0 <= count <= min(contents.size, lines.size)
    and every at in 0..count { lines[at] == contents[contents.size - count + at] }
}

proof fn same_copy(contents: [u8], lines: [u8], at: Int, length: Int, distance: Int) {
  require ends_with(contents, lines, at),
    length >= 0,
    huffman.is_copy(lines, at, at + length, distance)
  claim huffman.copied(contents, length, distance) == contents + lines[at..at + length]
}

// Whether byte `n` of a row has its earlier dots as they were, then a pattern's, and then white.
spec fn is_painted(
  byte: u8,
  earlier: u8,
  n: Int,
  left: Int,
  right: Int,
  pattern: Pattern,
  y: Int,
) -> Bool {
  every k in 0..8 {
    has_dot(byte, k)
      == if 8 * n + k < left {
        has_dot(earlier, k)
      } else {
        8 * n + k < right
          and (pattern.is_black(8 * n + k, y) or (n == left / 8 and has_dot(earlier, k)))
      }
  }
}

proof fn left_edge(byte: u8, earlier: u8, kept: Int) {
  require 0 <= kept < 8
  claim every k in 0..8 {
    has_dot((byte | ~(u8(255) >> kept)) & earlier, k)
      == (has_dot(earlier, k) or (k >= kept and has_dot(byte, k)))
  } by bits
}

proof fn right_edge(byte: u8, last: Int) {
  require 0 <= last < 8
  claim every k in 0..8 {
    has_dot(byte | (u8(127) >> last), k) == (k <= last and has_dot(byte, k))
  } by bits
}

spec fn lines_of(bands: [SheetBand]) -> [List<u8>] { bands.flat_map(band => band.lines) }

proof fn all_bands(bands: [SheetBand], parts: [Part], width: Int, height: Int, band_rows: Int) {
  spec lines = lines_of(bands)

  require band_rows >= 1,
    height >= 1,
    (bands.size - 1) * band_rows < height,
    parts.size == bands.size
  require every n, band in bands {
    band.width == width
      and band.lines.size == min(band_rows, height - n * band_rows)
      and parts[n] == band.part
  }

  decreases bands.size

  claim lines.size == min(bands.size * band_rows, height), are_lines(lines, width)
  claim deflate.contents_of(parts) == joined(lines)
  claim every n, band in bands {
    every y, line in band.lines { lines.get(n * band_rows + y) == line }
  }

  if bands.size > 0 {
    last = bands.size - 1
    all_bands(bands[..last], parts[..last], width, height, band_rows)
  }
}
