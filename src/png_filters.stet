// Undoes PNG's filters, which store each byte as its difference from a guess.
import ./png { Problem }

// What a filter guesses for a byte from its neighbors, as the PNG standard words it.
pub spec fn guess(filter: Int, left: Int, up: Int, corner: Int) -> Int {
  estimate = left + up - corner
  (from_left, from_up) = ((estimate - left).abs(), (estimate - up).abs())
  from_corner = (estimate - corner).abs()
  match filter {
    1 => left
    2 => up
    3 => (left + up) / 2
    4 if from_left <= from_up and from_left <= from_corner => left
    4 if from_up <= from_corner => up
    4 => corner
    else => 0
  }
}

spec fn byte_at(bytes: [u8], n: Int) -> Int {
  if 0 <= n < bytes.size { bytes[n] } else { 0 }
}

// Whether a row's first `count` bytes are their guesses plus their changes.
spec fn is_undone(
  row: [u8],
  filter: Int,
  changes: [u8],
  above: [u8],
  step: Int,
  count: Int,
) -> Bool {
  count <= min(row.size, changes.size) and every n in 0..count {
    row[n]
      == (
        changes[n]
          + guess(filter, byte_at(row, n - step), byte_at(above, n), byte_at(above, n - step))
      ) % 256
  }
}

// A line's bytes after its filter's number. There are none above the first line.
spec fn row_of(lines: [u8], y: Int, row_size: Size) -> [u8] {
  start = y * (row_size + 1) + 1
  if y >= 0 and start + row_size <= lines.size { lines[start..start + row_size] } else { [] }
}

spec fn is_line_undone(lines: [u8], filtered: [u8], y: Int, row_size: Size, step: Int) -> Bool {
  filter = byte_at(filtered, y * (row_size + 1))
  (changes, above) = (row_of(filtered, y, row_size), row_of(lines, y - 1, row_size))
  filter <= 4 and is_undone(row_of(lines, y, row_size), filter, changes, above, step, row_size)
}

// Each line is a filter's number and then `row_size` bytes. `step` is the bytes in a pixel.
pub fn undo(edit lines: [u8], row_size: Size, step: Size) {
  require lines.size > 0, lines.size % (row_size + 1) == 0
  claim if succeeds {
    every y in 0..lines.size / (row_size + 1) {
      is_line_undone(lines, old lines, y, row_size, step)
    }
  }

  undo_row(lines[0], List.filled(row_size, u8(0)), edit lines[1..1 + row_size], step)
  for y in 1..lines.size / (row_size + 1) {
    invariant every done in 0..y { is_line_undone(lines, old lines, done, row_size, step) }
    invariant every at in y * (row_size + 1)..lines.size { lines[at] == (old lines)[at] }

    spec before = lines
    start = y * (row_size + 1)
    filter = lines[start]
    undo_row(
      filter,
      lines[start - row_size..start],
      edit lines[start + 1..start + 1 + row_size],
      step,
    )

    prove every done in 0..y { is_line_undone(lines, old lines, done, row_size, step) } by {
      prove (done + 1) * (row_size + 1) <= start
      prove row_of(lines, done, row_size) == row_of(before, done, row_size)
      prove row_of(lines, done - 1, row_size) == row_of(before, done - 1, row_size)
    }

    prove is_line_undone(lines, old lines, y, row_size, step)
  }
}

simd fn undo_row(filter: u8, above: [u8], edit row: [u8], step: Size) {
  require above.size == row.size, 1 <= step <= row.size
  claim fails == (filter > 4)
  claim if succeeds { is_undone(row, filter, old row, above, step, row.size) }

  match filter {
    0 => {}
    1 => for n in step..row.size { row[n] = row[n] +% row[n - step] }
    2 => for n in 0..row.size { row[n] = row[n] +% above[n] }
    3 => {
      for n in 0..step { row[n] = row[n] +% above[n] / 2 }
      for n in step..row.size {
        invariant is_undone(row, 3, old row, above, step, n), row[n..] == (old row)[n..]

        row[n] = row[n] +% u8((Int(row[n - step]) + above[n]) / 2)
      }
    }
    4 => {
      for n in 0..step { row[n] = row[n] +% above[n] }
      for n in step..row.size {
        invariant is_undone(row, 4, old row, above, step, n), row[n..] == (old row)[n..]

        row[n] = row[n] +% paeth(row[n - step], above[n], above[n - step])
      }
    }
    else => fail Problem.damaged
  }
}

// The neighbor that's nearest to left + up - corner.
pub inline fn paeth(left: u8, up: u8, corner: u8) -> u8 {
  claim result == guess(4, left, up, corner)

  // This is nearly always so in a flat-colored picture.
  if up == corner { return left }

  from_left = (Int(up) - corner).abs()
  from_up = (Int(left) - corner).abs()
  from_corner = (Int(left) + up - 2 * Int(corner)).abs()
  if from_left <= min(from_up, from_corner) { return left }
  if from_up <= from_corner { up } else { corner }
}
