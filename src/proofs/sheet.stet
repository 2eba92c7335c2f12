part of sheet

// Whether `contents` ends with the first `count` bytes of `lines`.
spec fn ends_with(contents: [u8], lines: [u8], count: Int) -> Bool {
  0 <= count <= min(contents.size, lines.size)
    and every at in 0..count { lines[at] == contents[contents.size - count + at] }
}

proof fn same_copy(contents: [u8], lines: [u8], at: Int, length: Int, distance: Int) {
  require ends_with(contents, lines, at),
    length >= 0,
    huffman.is_copy(lines, at, at + length, distance)
  claim huffman.copied(contents, length, distance) == contents + lines[at..at + length]

  more = huffman.copied(contents, length, distance)
  prove every n in 0..length { more[contents.size + n] == lines[at + n] } by {
    same_byte(contents, more, lines, at, length, distance, n)
  }
}

proof fn same_byte(
  contents: [u8],
  more: [u8],
  lines: [u8],
  at: Int,
  length: Int,
  distance: Int,
  n: Int,
) {
  require ends_with(contents, lines, at), huffman.is_copy(lines, at, at + length, distance)
  require huffman.is_copy(more, contents.size, contents.size + length, distance), 0 <= n < length
  require every k in 0..contents.size { more[k] == contents[k] }
  decreases n
  claim more[contents.size + n] == lines[at + n]

  if n >= distance {
    same_byte(contents, more, lines, at, length, distance, n - distance)
  }
}

// Whether byte `n` of a row has its earlier dots as they were, then a pattern's, and then white.
spec fn is_painted(
  byte: u8,
  earlier: u8,
  n: Int,
  left: Int,
  right: Int,
  pattern: Pattern,
  y: Int,
) -> Bool {
  every k in 0..8 {
    has_dot(byte, k)
      == if 8 * n + k < left {
        has_dot(earlier, k)
      } else {
        8 * n + k < right
          and (pattern.is_black(8 * n + k, y) or (n == left / 8 and has_dot(earlier, k)))
      }
  }
}

proof fn left_edge(byte: u8, earlier: u8, kept: Int) {
  require 0 <= kept < 8
  claim every k in 0..8 {
    has_dot((byte | ~(u8(255) >> kept)) & earlier, k)
      == (has_dot(earlier, k) or (k >= kept and has_dot(byte, k)))
  } by bits
}

proof fn right_edge(byte: u8, last: Int) {
  require 0 <= last < 8
  claim every k in 0..8 {
    has_dot(byte | (u8(127) >> last), k) == (k <= last and has_dot(byte, k))
  } by bits
}

proof fn painted(
  before: [u8],
  lines: [u8],
  start: Int,
  size: Int,
  left: Int,
  right: Int,
  pattern: Pattern,
  y: Int,
) {
  spec first = start + 1 + left / 8
  spec end = start + 1 + (right + 7) / 8 + block_size
  spec was = before[start..start + size]
  spec line = lines[start..start + size]

  require 0 <= start, 0 <= left < right <= 8 * (size - 1), before.size == lines.size
  require start + size <= lines.size, end <= lines.size
  require every at in 0..lines.size { first <= at < end or lines[at] == before[at] }
  require every at in first..end {
    is_painted(lines[at], before[first], at - start - 1, left, right, pattern, y)
  }

  claim every x in 0..left { is_black_in(line, x) == is_black_in(was, x) }
  claim every x in left..8 * (size - 1) {
    is_black_in(was, x) or is_black_in(line, x) == (x < right and pattern.is_black(x, y))
  }

  prove every x in 0..8 * (size - 1) {
    line[1 + x / 8] == lines[start + 1 + x / 8] and was[1 + x / 8] == before[start + 1 + x / 8]
  }
}

proof fn whole_periods_before(tile: Tile, first: Size) {
  claim 8 * (first - first % tile.period) % tile.pattern.period == 0

  prove 8 * (first - first % tile.period)
    == first / tile.period * (8 * tile.period / tile.pattern.period) * tile.pattern.period
}

proof fn sum_of_multiples(first: Int, second: Int, divisor: Int) {
  require divisor >= 1, first % divisor == 0, second % divisor == 0
  claim (first + second) % divisor == 0
}

spec fn lines_of(strips: [Strip]) -> [List<u8>] { strips.flat_map(strip => strip.lines) }

proof fn all_strips(strips: [Strip], parts: [Part], width: Int, height: Int, strip_rows: Int) {
  spec lines = lines_of(strips)

  require strip_rows >= 1,
    height >= 1,
    (strips.size - 1) * strip_rows < height,
    parts.size == strips.size
  require every n, strip in strips {
    strip.width == width
      and strip.lines.size == min(strip_rows, height - n * strip_rows)
      and parts[n] == strip.part
  }

  decreases strips.size

  claim lines.size == min(strips.size * strip_rows, height), are_lines(lines, width)
  claim deflate.contents_of(parts) == joined(lines)
  claim every n, strip in strips {
    every y, line in strip.lines { lines.get(n * strip_rows + y) == line }
  }

  if strips.size > 0 {
    last = strips.size - 1
    all_strips(strips[..last], parts[..last], width, height, strip_rows)
    prove lines == lines_of(strips[..last]) + strips[last].lines
    prove deflate.contents_of(parts) == deflate.contents_of(parts[..last]) + parts[last].contents
    prove joined(lines) == joined(lines_of(strips[..last])) + joined(strips[last].lines)
  }
}
