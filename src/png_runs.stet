// Undoes PNG's filters a run at a time, for a picture whose lines are stretches.
import ./adler { Adler }
import ./bands { ColorRun }
import ./inflate { Unreadable }
import ./png_filters
import ./raster { Side }
import ./stretches { Lines, Step, Stretch, advanced, byte_mask }

// The runs here have a pixel's bytes for their color, with the first one lowest. `sum` is of the
// lines so far.
pub type Unfilterer {
  pub readonly sum: Adler = Adler {},
  pub readonly width: Side,
  step: Step,
  above: List<ColorRun>,
  row: List<ColorRun> = [],
  changes: List<ColorRun> = [],
}

pub fn Unfilterer.new(width: Side, step: Step) -> Unfilterer {
  Unfilterer { width, step, above: [ColorRun { end: u32(width), color: 0 }] }
}

// Calls `visit` with each row.
pub fn Unfilterer.add(edit self, lines: Lines, visit: fn([ColorRun])) {
  var first = 0
  for start in lines.start..lines.end by 1 + @width * @step {
    while lines.stretches.get(first + 1) is some(next) and next.start <= start { first += 1 }
    first += @read_line(lines.stretches[first..], start)
    visit(@above)
  }
}

// Returns how many stretches it has finished with. Each step gets its own copy of the loops, where
// dividing by it is cheap.
simd fn Unfilterer.read_line(edit self, stretches: [Stretch], start: Size) -> Size {
  match @step {
    1 => @read_line_by(stretches, start, 1)
    2 => @read_line_by(stretches, start, 2)
    3 => @read_line_by(stretches, start, 3)
    4 => @read_line_by(stretches, start, 4)
  }
}

inline fn Unfilterer.read_line_by(
  edit self,
  stretches: [Stretch],
  start: Size,
  step: Step,
) -> Size {
  filter = advanced(stretches[0].pattern, start - stretches[0].start, step) & 255
  finished = cut_into_pixels(stretches, start + 1, @width, step, edit @changes)
  @sum.append(line_sum(filter, @changes, @width, step))

  @row.clear()
  match filter {
    0 => swap(edit @row, edit @changes)
    1 => undo(@changes, [ColorRun { end: u32(@width), color: 0 }], edit @row, :left, step)
    2 => undo(@changes, @above, edit @row, :up, step)
    3 => undo(@changes, @above, edit @row, :average, step)
    4 => undo(@changes, @above, edit @row, :paeth, step)
    else => fail Unreadable {}
  }

  swap(edit @row, edit @above)
  finished
}

// Finds the runs of a row that starts at `origin` in the stream, and returns its last stretch's
// place. A stretch can start in the middle of a pixel, which then has bytes from both sides.
inline fn cut_into_pixels(
  stretches: [Stretch],
  origin: Size,
  width: Side,
  step: Step,
  edit row: List<ColorRun>,
) -> Size {
  row.clear()
  var n = 0, x = 0, split = 0, unfinished: u32 = 0
  loop {
    // The pattern is turned to start where pixels do.
    stretch = stretches[n]
    pixel = advanced(stretch.pattern, origin + width * step - stretch.start, step)
    end = if stretches.get(n + 1) is some(next) {
      min(next.start - origin, width * step)
    } else {
      width * step
    }

    unfinished = (unfinished & byte_mask(split)) | (pixel & ~byte_mask(split))
    if end / step > x {
      if unfinished != pixel { add_run(edit row, x + 1, unfinished) }
      if unfinished == pixel or end / step > x + 1 { add_run(edit row, end / step, pixel) }
      unfinished = pixel
    }

    (x, split) = (end / step, end % step)
    if x == width { return n }
    n += 1
  }
}

inline fn add_run(edit row: List<ColorRun>, end: Size, color: u32) {
  if edit row.last() is some(last) and last.color == color {
    last.end = u32(end)
  } else {
    row.push(ColorRun { end: u32(end), color })
  }
}

inline fn line_sum(filter: u32, row: [ColorRun], width: Side, step: Step) -> Adler {
  line_size = 1 + width * step
  var total = Int(filter), twice_weighted = 2 * line_size * filter, start = 0
  for run in row {
    count = run.end - start
    start = run.end
    if run.color == 0 { continue }

    var pixel_total = 0, pixel_weighted = 0
    for k in 0..step {
      pixel_total += (run.color >> (8 * k)) & 255
      pixel_weighted += pixel_total
    }

    // On average, this many pixels come after one of the run's, when it's doubled.
    twice_later = 2 * (width - run.end) + count - 1
    total += count * pixel_total
    twice_weighted += count * (2 * pixel_weighted + twice_later * step * pixel_total)
  }

  Adler(line_size, total, twice_weighted / 2)
}

// What a filter's guess for a pixel is made from.
type Guess = left | up | average | paeth

// `changes` has each pixel's difference from its guess.
inline fn undo(
  changes: [ColorRun],
  above: [ColorRun],
  edit row: List<ColorRun>,
  guess: Guess,
  step: Step,
) {
  var x = 0, over = 0, left: u32 = 0, corner: u32 = 0
  for change in changes {
    while x < change.end {
      ColorRun { end: up_end, color: up } = above[over]
      var end = Int(min(change.end, up_end))
      if change.color == 0 and (guess is :up or (guess is :paeth and left == corner)) {
        // From here on, the row is the same as the one above.
        add_run(edit row, end, up)
        if up_end < change.end {
          first = over + 1
          over = first
          while above[over].end < change.end { over += 1 }
          row.extend(above[first..over])
          add_run(edit row, change.end, above[over].color)
        }

        (x, left, corner) = (change.end, above[over].color, above[over].color)
      } else {
        // Once a pixel has the same neighbors as the one before, so do the rest.
        pixel = add_bytes(change.color, guessed(guess, left, up, corner, step))
        if guess is not :up and (pixel != left or up != corner) { end = x + 1 }
        add_run(edit row, end, pixel)
        (x, left, corner) = (end, pixel, up)
      }

      if x == above[over].end { over += 1 }
    }
  }
}

// Adds each byte by itself, with no carry into the next.
inline fn add_bytes(first: u32, second: u32) -> u32 {
  ((first & 0x7f7f_7f7f) + (second & 0x7f7f_7f7f)) ^ ((first ^ second) & 0x8080_8080)
}

inline fn guessed(guess: Guess, left: u32, up: u32, corner: u32, step: Step) -> u32 {
  match guess {
    :left => left
    :up => up
    :average => (left & up) + (((left ^ up) >> 1) & 0x7f7f_7f7f)
    :paeth if up == corner => left
    :paeth if left == corner => up
    :paeth => {
      var pixel: u32 = 0
      for k in 0..step {
        byte = png_filters.paeth(left.le_bytes()[k], up.le_bytes()[k], corner.le_bytes()[k])
        pixel |= u32(byte) << (8 * k)
      }

      pixel
    }
  }
}
