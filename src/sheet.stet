// A picture to print. It has one bit for each dot, so a dot can only be pure black or pure white.
// Its rows are compressed as they're drawn, so the whole of it is never in memory.
import masks
import parallel
import ./adler { Adler }
import ./deflate { Distance, Packer }
import ./huffman { max_distance, max_length, min_length }
import ./raster { Side }
import ./tile { Tile, block_size }

// `stream` is PNG's compressed lines. Each is a 0, for no filter, and then dots as in a Tile.
pub type Sheet {
  pub readonly width: Side,
  pub readonly height: Side,
  pub readonly stream: List<u8>,
}

// Each core draws a band at a time. `draw_band` gets its first row and the one after its last, and
// has to finish each of them.
pub fn Sheet.draw(
  width: Side,
  height: Side,
  band_rows: Size,
  draw_band: pure fn(Size, Size, edit Canvas),
) -> Sheet {
  parts = parallel.filled_by(height.ceil_div(band_rows), band => {
    var canvas = Canvas(width)
    draw_band(band * band_rows, min((band + 1) * band_rows, height), edit canvas)
    canvas.packer.into_part(canvas.sum)
  })

  Sheet { width, height, stream: deflate.join(parts) }
}

// How many bytes are compared at once. The last line is followed by this many to spare.
const lanes = 64

// The row that's being drawn, which starts at `lines[start]`, after some of the earlier ones.
pub type Canvas {
  line_size: Size,
  lines: List<u8>,
  start: Size = 0,
  guesses: List<Guess> = [],
  packer: Packer = Packer(),
  sum: Adler = Adler {},
}

// Where the bytes before `lines[end]` are likely to be found again, apart from just above them.
type Guess { end: Size, distance: Size }

// No copy reaches back further than this.
fn history(line_size: Size) -> Size { min(8 * line_size + 1, max_distance) }

fn Canvas.new(width: Side) -> Canvas {
  line_size = 1 + width.ceil_div(8)
  var canvas = Canvas { line_size, lines: List.filled(32 * line_size + lanes, u8(255)) }
  canvas.lines[0] = 0
  canvas
}

// Fills the dots from `left` up to `right` with row `y` of a tile. A row has to be painted from
// left to right.
pub inline fn Canvas.paint(edit self, left: Size, right: Size, tile: Tile, y: Size) {
  require left < right

  if tile.shape is :blank { return }
  (first, end) = (left / 8, (right + 7) / 8)
  edit bytes = @lines[@start + 1 + first..][..end - first + block_size]
  (earlier, source) = (bytes[0], tile.row(y))
  var phase = first % tile.period
  for at in 0..end - first by block_size {
    bytes[at..at + block_size].copy_from(source[phase..phase + block_size])
    phase += block_size
    if phase >= tile.period { phase -= tile.period }
  }

  // Whole bytes and blocks were copied, so the dots on both sides are put back.
  bytes[end - first..].fill(255)
  bytes[0] = (bytes[0] | ~(u8(255) >> (left % 8))) & earlier
  bytes[end - first - 1] |= u8(127) >> ((right - 1) % 8)

  if tile.shape is not :solid {
    @guesses.push(Guess { end: @start + 1 + end, distance: repeat_distance(tile, @line_size) })
  }
}

// Diagonal lines move by a byte in eight rows, and any tile repeats along its row.
inline fn repeat_distance(tile: Tile, line_size: Size) -> Size {
  match tile.shape {
    :rising if 8 * line_size < max_distance => 8 * line_size - 1
    :falling if 8 * line_size < max_distance => 8 * line_size + 1
    else => tile.period
  }
}

// Compresses the row, and starts a white one.
pub simd fn Canvas.finish_row(edit self) {
  end = @start + @line_size
  @sum.append(Adler.of(@lines[@start..end]))
  pack(@lines, @start, end, @guesses, edit @packer)
  @packer.write_if_full()
  @guesses.clear()

  @start = end
  if end + @line_size + lanes > @lines.size {
    @start = history(@line_size)
    @lines.copy_items(end - @start, 0, @start)
  }

  @lines[@start] = 0
  @lines[@start + 1..@start + @line_size].fill(255)
}

// At each place, takes the longest of three copies: of the byte before, the line above and the
// guess.
inline fn pack(lines: [u8], start: Size, end: Size, guesses: [Guess], edit packer: Packer) {
  (before, above) = (Distance(1), Distance(end - start))
  var at = start, next_guess = 0
  while at < end {
    guess = guesses.get(next_guess) else Guess { end, distance: 1 }
    guessed = Distance(guess.distance)
    next_guess += 1
    while at < guess.end {
      var distance = before, length = repeat_length(lines, at, end, 1)

      // A copy of the byte before takes the fewest bits, so a long one can't be beaten.
      if length < max_length {
        for other in [above, guessed] {
          other_length = repeat_length(lines, at, end, other.bytes)
          if other_length > length { (distance, length) = (other, other_length) }
        }
      }

      if length >= min_length {
        packer.add_copy(length, distance)
        at += length
      } else {
        packer.add_byte(lines[at])
        at += 1
      }
    }
  }
}

// How many bytes from `start` up to `end` are the same as those a distance before them.
inline fn repeat_length(lines: [u8], start: Size, end: Size, distance: Size) -> Size {
  if distance > start { return 0 }
  for at in start..end by lanes {
    (here, earlier) = (lines[at..at + lanes], lines[at - distance..][..lanes])
    changed = masks.bitmask_x64(k => here[k] != earlier[k])
    if changed != 0 { return min(at + changed.trailing_zeros(), end) - start }
  }

  end - start
}
