// Undoes PNG's filters a run at a time, for a picture whose lines are stretches.
part proofs/png_runs

import ./adler { Adler, weighted_sum }
import ./bands { ColorRun, color_at, color_start, is_color_row }
import ./inflate { Unreadable }
import ./png_filters
import ./raster { Side }
import ./stretches {
  Lines, Step, Stretch, advanced, byte_mask, byte_of, end_of, has_bytes, hold, is_advanced,
  later_stretches, repeated,
}

// The runs here have a pixel's bytes for their color, with the first one lowest. `sum` is of the
// lines so far.
pub type Unfilterer {
  pub readonly sum: Adler = Adler {},
  width: Side,
  step: Step,
  above: List<ColorRun>,
  row: List<ColorRun> = [],
  changes: List<ColorRun> = [],
}
  claim is_color_row(@above, @width)

// Whether each byte of a row is its filter's guess plus its change, for the line at `start`.
spec fn is_unfiltered(
  row: [ColorRun],
  above: [ColorRun],
  stream: [u8],
  start: Int,
  width: Int,
  step: Step,
) -> Bool {
  0 <= start
    and start + 1 + width * step <= stream.size
    and stream[start] <= 4
    and every x in 0..width {
      every k in 0..step {
        (left, up, corner) = (color_at(row, x - 1), color_at(above, x), color_at(above, x - 1))
        guess =
          png_filters.guess(stream[start], byte_of(left, k), byte_of(up, k), byte_of(corner, k))
        byte_of(color_at(row, x), k) == (byte_at(stream, start + 1 + x * step + k) + guess) % 256
      }
    }
}

spec fn byte_at(stream: [u8], at: Int) -> Int {
  if 0 <= at < stream.size { stream[at] } else { 0 }
}

// Whether it's what another becomes by reading the line at `start`.
spec fn Unfilterer.has_read(self, before: Unfilterer, stream: [u8], start: Int) -> Bool {
  @width == before.width
    and @step == before.step
    and is_unfiltered(@above, before.above, stream, start, @width, @step)
    and if before.sum.is_of(stream[..start]) { @sum.is_of(stream[..start + 1 + @width * @step]) }
}

pub fn Unfilterer.new(width: Side, step: Step) -> Unfilterer {
  Unfilterer { width, step, above: [ColorRun { end: u32(width), color: 0 }] }
}

// Calls `visit` with each row.
pub inline fn Unfilterer.add(edit self, lines: Lines, visit: fn([ColorRun])) {
  require lines.step == @step, (lines.end - lines.start) % (1 + @width * @step) == 0

  line_size = 1 + @width * @step
  var first = 0
  for y in 0..(lines.end - lines.start) / line_size {
    invariant 0 <= first < lines.stretches.size,
      lines.stretches[first].start <= lines.start + y * line_size

    start = lines.start + y * line_size
    while lines.stretches.get(first + 1) is some(next) and next.start <= start { first += 1 }

    prove start + line_size <= lines.end
    first += @read_line(lines.stretches[first..], start, lines.stream)
    visit(@above)
  }
}

// Returns how many stretches it has finished with. Each step gets its own copy of the loops, where
// dividing by it is cheap.
simd fn Unfilterer.read_line(
  edit self,
  stretches: [Stretch],
  start: Size,
  stream: ProofOnly<List<u8>>,
) -> Size {
  spec end = start + 1 + old @width * old @step
  proved require has_line(stretches, @step, stream, start, end)
  claim if succeeds { @has_read(old self, stream, start) }
  claim if succeeds { result < stretches.size and stretches[result].start <= end }

  match @step {
    1 => @read_line_by(stretches, start, 1, stream)
    2 => @read_line_by(stretches, start, 2, stream)
    3 => @read_line_by(stretches, start, 3, stream)
    4 => @read_line_by(stretches, start, 4, stream)
  }
}

inline fn Unfilterer.read_line_by(
  edit self,
  stretches: [Stretch],
  start: Size,
  step: Step,
  stream: ProofOnly<List<u8>>,
) -> Size {
  spec end = start + 1 + old @width * step
  proved require step == @step, has_line(stretches, step, stream, start, end)
  claim if succeeds { @has_read(old self, stream, start) }
  claim if succeeds { result < stretches.size and stretches[result].start <= end }

  turned = advanced(stretches[0].pattern, start - stretches[0].start, step)
  filter = turned & 255
  finished = cut_into_pixels(stretches, start + 1, @width, step, edit @changes, stream)

  spec line = stream[start..end]
  spec (changes, earlier) = (@changes, @sum)
  sum = line_sum(filter, @changes, @width, step, proof_only(line))
  @sum.append(sum)
  proof if earlier.is_of(stream[..start]) {
    adler.joined(@sum, earlier, sum, stream[..start], line)
  }

  match filter {
    0 => swap(edit @row, edit @changes)
    1 => {
      nothing = [ColorRun { end: u32(@width), color: 0 }]
      undo(@changes, nothing, edit @row, :left, step)
      proof undone(@row, changes, nothing, @above, :left, stream, start, @width, step)
    }
    2 => undo(@changes, @above, edit @row, :up, step)
    3 => undo(@changes, @above, edit @row, :average, step)
    4 => undo(@changes, @above, edit @row, :paeth, step)
    else => fail Unreadable {}
  }

  proof if filter >= 2 {
    guess: Guess = if filter == 2 { :up } else if filter == 3 { :average } else { :paeth }
    undone(@row, changes, @above, @above, guess, stream, start, @width, step)
  }

  swap(edit @row, edit @above)
  finished
}

// Finds the runs of a row that starts at `origin` in the stream, and returns its last stretch's
// place. A stretch can start in the middle of a pixel, which then has bytes from both sides.
inline fn cut_into_pixels(
  stretches: [Stretch],
  origin: Size,
  width: Side,
  step: Step,
  edit row: List<ColorRun>,
  stream: ProofOnly<List<u8>>,
) -> Size {
  proved require has_line(stretches, step, stream, origin - 1, origin + width * step)
  claim is_cut(row, stream, origin, width, step)
  claim result < stretches.size, stretches[result].start <= origin + width * step

  row.clear()
  var n = 0, x = 0, split = 0, unfinished: u32 = 0
  loop {
    invariant 0 <= n < stretches.size, 0 <= x < width, 0 <= split < step
    invariant stretches[n].start <= origin + x * step + split <= end_of(stretches, n, stream.size)
    invariant is_cut(row, stream, origin, x, step),
      has_pixel(unfinished, stream, origin + x * step, split)

    // The pattern is turned to start where pixels do.
    stretch = stretches[n]
    pixel = advanced(stretch.pattern, origin + width * step - stretch.start, step)
    end = if stretches.get(n + 1) is some(next) {
      min(next.start - origin, width * step)
    } else {
      width * step
    }

    spec begun = unfinished
    unfinished = (unfinished & byte_mask(split)) | (pixel & ~byte_mask(split))
    proof pixels_of_stretch(
      stretch, pixel, begun, unfinished, step, stream, origin, width, x, split, end,
    )
    if end / step > x {
      if unfinished != pixel { add_run(edit row, x + 1, unfinished) }
      if unfinished == pixel or end / step > x + 1 { add_run(edit row, end / step, pixel) }
      unfinished = pixel
    }

    (x, split) = (end / step, end % step)
    if x == width { return n }
    n += 1
  }
}

inline fn add_run(edit row: List<ColorRun>, end: Size, color: u32) {
  spec start = color_start(old row, old row.size)
  proved require is_color_row(row, start), start < end
  claim is_color_row(row, end)
  claim every x in 0..end {
    color_at(row, x) == if x < start { color_at(old row, x) } else { color }
  }

  if edit row.last() is some(last) and last.color == color {
    last.end = u32(end)
  } else {
    row.push(ColorRun { end: u32(end), color })
  }
}

inline fn line_sum(
  filter: u32,
  row: [ColorRun],
  width: Side,
  step: Step,
  line: ProofOnly<List<u8>>,
) -> Adler {
  proved require line.size == 1 + width * step, line[0] == filter, is_cut(row, line, 1, width, step)
  claim result.is_of(line)

  line_size = 1 + width * step
  var total = Int(filter), twice_weighted = 2 * line_size * filter, start = 0
  for n, run in row {
    invariant start == color_start(row, n), start * step <= width * step
    invariant total == line[..1 + start * step].sum(),
      twice_weighted == 2 * weight_of(line, 1 + start * step)

    count = run.end - start
    proof sums_of_run(line, run.color, start, run.end, width, step)

    start = run.end
    if run.color == 0 { continue }

    var pixel_total = 0, pixel_weighted = 0
    for k in 0..step {
      invariant pixel_total == bytes_total(run.color, k),
        pixel_weighted == bytes_weighted(run.color, k)

      pixel_total += (run.color >> (8 * k)) & 255
      pixel_weighted += pixel_total
    }

    // On average, this many pixels come after one of the run's, when it's doubled.
    twice_later = 2 * (width - run.end) + count - 1
    total += count * pixel_total
    twice_weighted += count * (2 * pixel_weighted + twice_later * step * pixel_total)
  }

  Adler(line_size, total, twice_weighted / 2)
}

// What a filter's guess for a pixel is made from.
table Guess | filter: Int {
  left      | 1
  up        | 2
  average   | 3
  paeth     | 4
}

// `changes` has each pixel's difference from its guess.
inline fn undo(
  changes: [ColorRun],
  above: [ColorRun],
  edit row: List<ColorRun>,
  guess: Guess,
  step: Step,
) {
  spec width = color_start(changes, changes.size)
  proved require is_color_row(changes, width), is_color_row(above, width)
  claim is_undone(row, changes, above, guess, step, width)

  row.clear()
  var x = 0, over = 0, left: u32 = 0, corner: u32 = 0
  for n, change in changes {
    invariant x == color_start(changes, n), is_undone(row, changes, above, guess, step, x)
    invariant is_under(above, over, x),
      left == color_at(row, x - 1),
      corner == color_at(above, x - 1)

    proof bands.colors_of_run(changes, n)
    while x < change.end {
      invariant color_start(changes, n) <= x <= change.end,
        is_undone(row, changes, above, guess, step, x)
      invariant is_under(above, over, x),
        left == color_at(row, x - 1),
        corner == color_at(above, x - 1)

      spec (before, start) = (row, x)
      ColorRun { end: up_end, color: up } = above[over]
      proof bands.colors_of_run(above, over)
      var end = Int(min(change.end, up_end))
      if change.color == 0 and (guess is :up or (guess is :paeth and left == corner)) {
        // From here on, the row is the same as the one above.
        over = copy_above(above, over, change.end, edit row)
        (x, left, corner) = (change.end, above[over].color, above[over].color)
        proof {
          same_as_above(before, row, changes, above, guess, step, start, x)
        }
      } else {
        // Once a pixel has the same neighbors as the one before, so do the rest.
        guessed_pixel = guessed(guess, left, up, corner, step)
        pixel = add_bytes(change.color, guessed_pixel)
        prove is_pixel(pixel, change.color, guess, left, up, corner, step)
        if guess is not :up and (pixel != left or up != corner) { end = x + 1 }
        add_run(edit row, end, pixel)
        proof all_alike(before, row, changes, above, guess, step, start, end)
        (x, left, corner) = (end, pixel, up)
      }

      if x == above[over].end { over += 1 }
    }
  }
}

// Extends a row as far as `end` with the runs above it, from run `over` on. Returns the last one's
// place.
inline fn copy_above(above: [ColorRun], over: Int, end: Size, edit row: List<ColorRun>) -> Int {
  spec start = color_start(old row, old row.size)
  proved require is_color_row(row, start), is_color_row(above, color_start(above, above.size))
  proved require start < end, over < above.size, is_under(above, over, start)
  claim is_color_row(row, end),
    0 <= result < above.size,
    color_start(above, result) < end <= above[result].end
  claim every x in 0..end {
    color_at(row, x) == if x < start { color_at(old row, x) } else { color_at(above, x) }
  }

  add_run(edit row, min(end, above[over].end), above[over].color)
  if end <= above[over].end { return over }

  var last = over + 1
  while above[last].end < end { last += 1 }

  row.extend(above[over + 1..last])

  add_run(edit row, end, above[last].color)
  last
}

// Adds each byte by itself, with no carry into the next.
inline fn add_bytes(first: u32, second: u32) -> u32 {
  claim every k in 0..4 {
    byte_of(result, k) == (byte_of(first, k) + byte_of(second, k)) % 256
  }

  ((first & 0x7f7f_7f7f) + (second & 0x7f7f_7f7f)) ^ ((first ^ second) & 0x8080_8080)
}

inline fn guessed(guess: Guess, left: u32, up: u32, corner: u32, step: Step) -> u32 {
  claim every k in 0..step { byte_of(result, k) == guess_of(guess, left, up, corner, k) }

  match guess {
    :left => left
    :up => up
    :average => average(left, up)
    :paeth if up == corner => left
    :paeth if left == corner => up
    :paeth => {
      var pixel: u32 = 0
      for k in 0..step {
        byte = png_filters.paeth(left.le_bytes()[k], up.le_bytes()[k], corner.le_bytes()[k])

        proof one_more_byte(pixel, byte, k)
        pixel |= u32(byte) << (8 * k)
      }

      pixel
    }
  }
}

// Averages each byte by itself.
inline fn average(first: u32, second: u32) -> u32 {
  claim every k in 0..4 {
    byte_of(result, k) == (byte_of(first, k) + byte_of(second, k)) / 2
  }

  (first & second) + (((first ^ second) >> 1) & 0x7f7f_7f7f)
}
