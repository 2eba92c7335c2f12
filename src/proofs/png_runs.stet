part of png_runs

// Whether some stretches have the line from `start` up to `end`, and the first has its start.
spec fn has_line(stretches: [Stretch], step: Step, stream: [u8], start: Int, end: Int) -> Bool {
  hold(stretches, step, stream, stream.size)
    and stretches[0].start <= start < end_of(stretches, 0, stream.size)
    and end <= stream.size
}

// Whether a pixel's first `count` bytes are the stream's, from `at` on.
spec fn has_pixel(pixel: u32, stream: [u8], at: Int, count: Int) -> Bool {
  every k in 0..count { byte_of(pixel, k) == byte_at(stream, at + k) }
}

spec fn is_cut(row: [ColorRun], stream: [u8], origin: Int, width: Int, step: Step) -> Bool {
  is_color_row(row, width)
    and every x in 0..width { has_pixel(color_at(row, x), stream, origin + x * step, step) }
}

// A stretch finishes the pixel that was begun, and then has whole ones and the start of another.
proof fn pixels_of_stretch(
  stretch: Stretch,
  pixel: u32,
  begun: u32,
  first: u32,
  step: Step,
  stream: [u8],
  origin: Int,
  width: Int,
  x: Int,
  split: Int,
  end: Int,
) {
  require 0 <= x,
    0 <= split < step,
    x * step + split <= end,
    stretch.start <= origin + x * step + split
  require has_bytes(stretch, step, stream, origin + end)
  require is_advanced(pixel, stretch.pattern, origin + width * step - stretch.start, step)
  require has_pixel(begun, stream, origin + x * step, split)
  require first == ((begun & byte_mask(split)) | (pixel & ~byte_mask(split)))
  claim has_pixel(first, stream, origin + x * step, min(end - x * step, step))
  claim every later in x + 1..end / step { has_pixel(pixel, stream, origin + later * step, step) }
  claim end / step == x or has_pixel(pixel, stream, origin + end / step * step, end % step)
  claim end / step >= x, end == end / step * step + end % step

  mixed_bytes(first, begun, pixel, split)
}

proof fn mixed_bytes(mixed: u32, low: u32, high: u32, split: Int) {
  require 0 <= split < 4, mixed == ((low & byte_mask(split)) | (high & ~byte_mask(split)))
  claim every k in 0..4 {
    byte_of(mixed, k) == byte_of(if k < split { low } else { high }, k)
  }
}

// What a line's first `count` bytes add to its weighted sum.
spec fn weight_of(line: [u8], count: Int) -> Int {
  require 0 <= count <= line.size

  weighted_sum(line[..count]) + line[..count].sum() * (line.size - count)
}

spec fn bytes_total(pixel: u32, count: Int) -> Int {
  claim if pixel == 0 { result == 0 }

  if count <= 0 { 0 } else { bytes_total(pixel, count - 1) + byte_of(pixel, count - 1) }
}

spec fn bytes_weighted(pixel: u32, count: Int) -> Int {
  claim if pixel == 0 { result == 0 }

  if count <= 0 { 0 } else { bytes_weighted(pixel, count - 1) + bytes_total(pixel, count) }
}

proof fn sums_of_pixel(line: [u8], pixel: u32, at: Int, count: Int) {
  require 0 <= at, 0 <= count, at + count <= line.size, has_pixel(pixel, line, at, count)
  decreases count
  claim line[..at + count].sum() == line[..at].sum() + bytes_total(pixel, count)
  claim weighted_sum(line[..at + count])
    == weighted_sum(line[..at]) + count * line[..at].sum() + bytes_weighted(pixel, count)

  if count > 0 { sums_of_pixel(line, pixel, at, count - 1) }
}

proof fn sums_of_run(line: [u8], pixel: u32, start: Int, end: Int, width: Int, step: Step) {
  spec count = end - start
  spec total = bytes_total(pixel, step)

  require 0 <= start <= end <= width, line.size == 1 + width * step
  require every x in start..end { has_pixel(pixel, line, 1 + x * step, step) }
  decreases count

  claim line[..1 + end * step].sum() == line[..1 + start * step].sum() + count * total
  claim 2 * weight_of(line, 1 + end * step)
    == 2 * weight_of(line, 1 + start * step)
      + count * (2 * bytes_weighted(pixel, step) + (2 * (width - end) + count - 1) * step * total)

  if start < end {
    sums_of_run(line, pixel, start, end - 1, width, step)
    sums_of_pixel(line, pixel, 1 + (end - 1) * step, step)
  }
}

spec fn guess_of(guess: Guess, left: u32, up: u32, corner: u32, k: Int) -> Int {
  png_filters.guess(guess.filter, byte_of(left, k), byte_of(up, k), byte_of(corner, k))
}

spec fn is_pixel(
  pixel: u32,
  change: u32,
  guess: Guess,
  left: u32,
  up: u32,
  corner: u32,
  step: Step,
) -> Bool {
  opaque

  every k in 0..step {
    byte_of(pixel, k) == (byte_of(change, k) + guess_of(guess, left, up, corner, k)) % 256
  }
}

spec fn is_undone_at(
  row: [ColorRun],
  changes: [ColorRun],
  above: [ColorRun],
  guess: Guess,
  step: Step,
  x: Int,
) -> Bool {
  is_pixel(
    color_at(row, x),
    color_at(changes, x),
    guess,
    color_at(row, x - 1),
    color_at(above, x),
    color_at(above, x - 1),
    step,
  )
}

spec fn is_undone(
  row: [ColorRun],
  changes: [ColorRun],
  above: [ColorRun],
  guess: Guess,
  step: Step,
  width: Int,
) -> Bool {
  is_color_row(row, width)
    and every x in 0..width { is_undone_at(row, changes, above, guess, step, x) }
}

// Whether run `n` has column `x`, or both are just past the end.
spec fn is_under(row: [ColorRun], n: Int, x: Int) -> Bool {
  0 <= n <= row.size and color_start(row, n) <= x and (n == row.size or x < row[n].end)
}

proof fn same_as_above(
  row: [ColorRun],
  longer: [ColorRun],
  changes: [ColorRun],
  above: [ColorRun],
  guess: Guess,
  step: Step,
  start: Int,
  end: Int,
) {
  require 0 <= start < end,
    is_undone(row, changes, above, guess, step, start),
    is_color_row(longer, end)
  require every x in 0..end {
    color_at(longer, x) == if x < start { color_at(row, x) } else { color_at(above, x) }
  }

  require every x in start..end { color_at(changes, x) == 0 }
  require guess is :up
    or (guess is :paeth and color_at(row, start - 1) == color_at(above, start - 1))
  claim is_undone(longer, changes, above, guess, step, end)
}

proof fn all_alike(
  row: [ColorRun],
  longer: [ColorRun],
  changes: [ColorRun],
  above: [ColorRun],
  guess: Guess,
  step: Step,
  start: Int,
  end: Int,
) {
  spec pixel = color_at(longer, start)
  spec change = color_at(changes, start)
  spec left = color_at(row, start - 1)
  spec up = color_at(above, start)
  spec corner = color_at(above, start - 1)

  require 0 <= start < end,
    is_undone(row, changes, above, guess, step, start),
    is_color_row(longer, end)
  require every x in 0..end {
    color_at(longer, x) == if x < start { color_at(row, x) } else { pixel }
  }

  require every x in start..end { color_at(changes, x) == change and color_at(above, x) == up }
  require is_pixel(pixel, change, guess, left, up, corner, step)
  require end == start + 1 or guess is :up or (pixel == left and up == corner)

  claim is_undone(longer, changes, above, guess, step, end)
}

// `used` is the row that the guesses were made from, which doesn't matter to the left one.
proof fn undone(
  row: [ColorRun],
  changes: [ColorRun],
  used: [ColorRun],
  above: [ColorRun],
  guess: Guess,
  stream: [u8],
  start: Int,
  width: Int,
  step: Step,
) {
  require 0 <= start,
    width >= 0,
    start + 1 + width * step <= stream.size,
    stream[start] == guess.filter
  require is_cut(changes, stream, start + 1, width, step),
    is_undone(row, changes, used, guess, step, width)
  require guess is :left or used == above
  claim is_unfiltered(row, above, stream, start, width, step)

  prove every x in 0..width {
    every k in 0..step {
      byte_of(color_at(row, x), k)
        == (
          byte_at(stream, start + 1 + x * step + k)
            + guess_of(guess, color_at(row, x - 1), color_at(above, x), color_at(above, x - 1), k)
        ) % 256
    }
  } by {
    prove is_undone_at(row, changes, used, guess, step, x),
      has_pixel(color_at(changes, x), stream, start + 1 + x * step, step)
    unfold is_pixel(
      color_at(row, x),
      color_at(changes, x),
      guess,
      color_at(row, x - 1),
      color_at(used, x),
      color_at(used, x - 1),
      step,
    )
  }
}

proof fn one_more_byte(word: u32, byte: u8, k: Int) {
  spec longer = word | (u32(byte) << (8 * k))

  require 0 <= k < 4, word <= byte_mask(k)

  claim longer <= byte_mask(k + 1), byte_of(longer, k) == byte
  claim every j in 0..k { byte_of(longer, j) == byte_of(word, j) }
}
