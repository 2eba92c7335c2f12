// A picture to print. It has one bit for each dot, so a dot can only be pure black or pure white.
// Its rows are compressed as they're drawn, so the whole of it is never in memory.
part proofs/sheet

import masks
import ./adler { Adler }
import ./deflate { Distance, Packer, Part }
import ./huffman { max_distance, max_length, min_length }
import ./raster { Side }
import ./textures { Pattern }
import ./tile { Tile, block_size, byte_repeats, has_dot, is_byte_of }

// `stream` is PNG's compressed lines, which `lines` has for the claims to read.
pub type Sheet {
  pub readonly width: Side,
  pub readonly height: Side,
  pub readonly stream: List<u8>,
  lines: ProofOnly<List<List<u8>>>,
}
  // It has exactly the dots that its width and height call for, and the stream unpacks to them.
  claim @lines.size == @height and are_lines(@lines, @width)
  claim deflate.is_stream_of(@stream, joined(@lines))

// Each line is a 0, for no filter, and then dots as in a Tile.
spec fn are_lines(lines: [List<u8>], width: Int) -> Bool {
  every line in lines { line.size == 1 + width.ceil_div(8) and line.get(0) == 0 }
}

spec fn joined(lines: [List<u8>]) -> [u8] { lines.flat_map(line => line) }

pub spec fn is_black_in(line: [u8], x: Int) -> Bool {
  0 <= x and 1 + x / 8 < line.size and has_dot(line[1 + x / 8], x % 8)
}

pub spec fn Sheet.is_black(self, x: Int, y: Int) -> Bool {
  0 <= y < @lines.size and is_black_in(@lines[y], x)
}

// The rows that one core has drawn.
pub type SheetBand {
  pub readonly width: Side,
  pub readonly lines: ProofOnly<List<List<u8>>>,
  part: Part,
}
  claim are_lines(@lines, @width) and @part.contents == joined(@lines)
  claim @part.sum.is_of(@part.contents) and deflate.is_part_of(@part.bytes, @part.contents)

// Whether these are all of a sheet's bands, and each has all of its rows.
pub spec fn are_bands(bands: [SheetBand], width: Int, height: Int, band_rows: Int) -> Bool {
  band_rows >= 1 and bands.size == height.ceil_div(band_rows) and every n, band in bands {
    band.width == width and band.lines.size == min(band_rows, height - n * band_rows)
  }
}

pub fn Sheet.new(
  width: Side,
  height: Side,
  take bands: List<SheetBand>,
  _band_rows: Size,
) -> Sheet {
  proved require are_bands(bands, width, height, _band_rows)
  claim result.width == width, result.height == height
  claim every n, band in bands {
    every y, line in band.lines { result.lines.get(n * _band_rows + y) == line }
  }

  spec given = bands
  var parts = List<Part>()
  for band in take bands { parts.push(take band.part) }

  proof all_bands(given, parts, width, height, _band_rows)
  Sheet { width, height, stream: deflate.join(parts), lines: proof_only(lines_of(given)) }
}

// How many bytes are compared at once. The last line is followed by this many to spare.
const lanes = 64

// The row that's being drawn, which starts at `lines[start]`, after some of the earlier ones.
pub type Canvas {
  pub readonly width: Side,
  pub readonly finished: ProofOnly<List<List<u8>>> = proof_only([]),
  line_size: Size,
  lines: List<u8>,
  start: Size = 0,
  guesses: List<Guess> = [],
  packer: Packer = Packer(),
  sum: Adler = Adler {},
}
  claim @line_size == 1 + @width.ceil_div(8) and are_lines(@finished, @width)
  claim @start + @line_size <= @lines.size and @lines[@start] == 0
  claim every guess in @guesses { guess.end <= @start + @line_size }
  // The packer has been given just the finished rows.
  claim @packer.contents == joined(@finished) and @sum.is_of(@packer.contents)
  claim ends_with(@packer.contents, @lines, @start)

pub spec fn Canvas.line(self) -> [u8] {
  if @start + @line_size <= @lines.size { @lines[@start..@start + @line_size] } else { [] }
}

pub spec fn Canvas.is_white_from(self, left: Int) -> Bool {
  every x in left..@width { not is_black_in(@line(), x) }
}

// Where the bytes before `lines[end]` are likely to be found again, apart from just above them.
type Guess { end: Size, distance: Size }

// No copy reaches back further than this.
fn history(line_size: Size) -> Size { min(8 * line_size + 1, max_distance) }

pub fn Canvas.new(width: Side) -> Canvas {
  claim result.width == width, result.finished.is_empty(), result.is_white_from(0)

  line_size = 1 + width.ceil_div(8)
  var lines = List.filled(32 * line_size + lanes, u8(255))
  lines[0] = 0
  Canvas { width, line_size, lines }
}

pub fn Canvas.into_band(take self) -> SheetBand {
  claim result.width == @width, result.lines == @finished

  Canvas { width, finished, packer, sum, .. } = take self
  SheetBand { width, lines: finished, part: packer.into_part(sum) }
}

// Fills the dots from `left` up to `right` with row `y` of a tile. A row has to be painted from
// left to right.
pub inline fn Canvas.paint(edit self, left: Size, right: Size, tile: Tile, y: Size) {
  require left < right <= @width
  claim @width == old @width, @finished == old @finished
  claim every x in 0..left { is_black_in(@line(), x) == is_black_in((old self).line(), x) }
  claim if (old self).is_white_from(left) {
    every x in left..@width {
      is_black_in(@line(), x) == (x < right and tile.pattern.is_black(x, y))
    }
  }

  if tile.shape is :blank { return }
  (first, end) = (left / 8, (right + 7) / 8)
  paint_bytes(edit @lines[@start + 1 + first..][..end - first + block_size], left, right, tile, y)

  if tile.shape is not :solid | :line {
    @guesses.push(Guess { end: @start + 1 + end, distance: repeat_distance(tile, @line_size) })
  }
}

// `bytes` starts with the one that has the dot `left`, and has a block to spare.
inline fn paint_bytes(edit bytes: [u8], left: Size, right: Size, tile: Tile, y: Size) {
  proved require left < right, bytes.size == (right + 7) / 8 - left / 8 + block_size
  claim every n, byte in bytes {
    is_painted(byte, (old bytes)[0], left / 8 + n, left, right, tile.pattern, y)
  }

  (first, count) = (left / 8, bytes.size - block_size)
  (earlier, source) = (bytes[0], tile.row(y))
  var phase = first % tile.period
  spec var skipped = first - phase
  for at in 0..count by block_size {
    invariant 0 <= phase < tile.period,
      skipped == first + at - phase,
      8 * skipped % tile.pattern.period == 0
    invariant every n in 0..min(at, count) { is_byte_of(bytes[n], tile.pattern, first + n, y) }

    bytes[at..at + block_size].copy_from(source[phase..phase + block_size])
    prove every n in at..at + block_size { is_byte_of(bytes[n], tile.pattern, first + n, y) } by {
      byte_repeats(source[phase + n - at], tile.pattern, phase + n - at, y, skipped, 0)
    }

    phase += block_size
    if phase >= tile.period {
      phase -= tile.period
      spec skipped += tile.period
    }
  }

  // Whole bytes and blocks were copied, so the dots on both sides are put back.
  spec whole = bytes
  bytes[count..].fill(255)
  bytes[0] = (bytes[0] | ~(u8(255) >> (left % 8))) & earlier
  spec trimmed = bytes
  bytes[count - 1] |= u8(127) >> ((right - 1) % 8)
  proof {
    left_edge(whole[0], earlier, left % 8)
    right_edge(trimmed[count - 1], (right - 1) % 8)
  }
}

// Makes one dot black or white, whatever was painted there.
pub inline fn Canvas.set_dot(edit self, x: Size, is_black: Bool) {
  require x < @width
  claim @width == old @width, @finished == old @finished
  claim every other in 0..@width {
    is_black_in(@line(), other)
      == if other == x { is_black } else { is_black_in((old self).line(), other) }
  }

  bit = u8(128) >> (x % 8)
  edit byte = @lines[@start + 1 + x / 8]
  byte = if is_black { byte & ~bit } else { byte | bit }
}

// Diagonal lines move by a byte in eight rows, and any tile repeats along its row.
inline fn repeat_distance(tile: Tile, line_size: Size) -> Size {
  match tile.shape {
    :rising if 8 * line_size < max_distance => 8 * line_size - 1
    :falling if 8 * line_size < max_distance => 8 * line_size + 1
    else => tile.period
  }
}

// Compresses the row, and starts a white one.
pub simd fn Canvas.finish_row(edit self) {
  claim @width == old @width, @finished == old @finished + [(old self).line()], @is_white_from(0)

  end = @start + @line_size
  spec (line, packed, sum) = (@lines[@start..end], @packer.contents, @sum)
  line_sum = Adler.of(@lines[@start..end])
  @sum.append(line_sum)
  proof adler.joined(@sum, sum, line_sum, packed, line)
  pack(@lines, @start, end, @guesses, edit @packer)
  @packer.write_if_full()
  @guesses.clear()
  @finished = proof_only(@finished + [line])

  @start = end
  if end + @line_size + lanes > @lines.size {
    @start = history(@line_size)
    @lines.copy_items(end - @start, 0, @start)
  }

  @lines[@start] = 0
  @lines[@start + 1..@start + @line_size].fill(255)
}

// At each place, takes the longest of three copies: of the byte before, the line above and the
// guess.
inline fn pack(lines: [u8], start: Size, end: Size, guesses: [Guess], edit packer: Packer) {
  proved require start <= end <= lines.size, ends_with(packer.contents, lines, start)
  proved require every guess in guesses { guess.end <= end }
  claim packer.contents == old packer.contents + lines[start..end]

  (before, above) = (Distance(1), Distance(end - start))
  var at = start, next_guess = 0
  while at < end {
    invariant start <= at <= end, packer.contents == old packer.contents + lines[start..at]

    guess = guesses.get(next_guess) else Guess { end, distance: 1 }
    guessed = Distance(guess.distance)
    next_guess += 1
    while at < guess.end {
      var distance = before, length = repeat_length(lines, at, end, 1)

      // A copy of the byte before takes the fewest bits, so a long one can't be beaten.
      if length < max_length {
        for other in [above, guessed] {
          invariant length == 0 or huffman.is_copy(lines, at, at + length, distance.bytes)

          other_length = repeat_length(lines, at, end, other.bytes)
          if other_length > length { (distance, length) = (other, other_length) }
        }
      }

      if length >= min_length {
        proof same_copy(packer.contents, lines, at, length, distance.bytes)
        packer.add_copy(length, distance)
        at += length
      } else {
        packer.add_byte(lines[at])
        at += 1
      }
    }
  }
}

// How many bytes from `start` up to `end` are the same as those a distance before them.
inline fn repeat_length(lines: [u8], start: Size, end: Size, distance: Size) -> Size {
  proved require start <= end <= lines.size, distance >= 1
  claim start + result <= end
  claim result == 0 or huffman.is_copy(lines, start, start + result, distance)

  if distance > start { return 0 }
  for at in start..end by lanes {
    (here, earlier) = (lines[at..at + lanes], lines[at - distance..][..lanes])
    changed = masks.bitmask_x64(k => here[k] != earlier[k])

    if changed != 0 { return min(at + changed.trailing_zeros(), end) - start }
  }

  end - start
}
