// Undoes PNG's filters, which store each byte as its difference from a guess.
import ./png { Problem }

// Each line is a filter's number and then `row_size` bytes. `step` is the bytes in a pixel.
pub fn undo(edit lines: [u8], row_size: Size, step: Size) {
  require lines.size > 0, lines.size % (row_size + 1) == 0

  undo_row(lines[0], List.filled(row_size, u8(0)), edit lines[1..1 + row_size], step)
  for start in row_size + 1..lines.size by row_size + 1 {
    filter = lines[start]
    undo_row(
      filter,
      lines[start - row_size..start],
      edit lines[start + 1..start + 1 + row_size],
      step,
    )
  }
}

simd fn undo_row(filter: u8, above: [u8], edit row: [u8], step: Size) {
  require above.size == row.size, 1 <= step <= row.size

  match filter {
    0 => {}
    1 => for n in step..row.size { row[n] = row[n] +% row[n - step] }
    2 => for n in 0..row.size { row[n] = row[n] +% above[n] }
    3 => {
      for n in 0..step { row[n] = row[n] +% above[n] / 2 }
      for n in step..row.size { row[n] = row[n] +% u8((Int(row[n - step]) + above[n]) / 2) }
    }
    4 => {
      for n in 0..step { row[n] = row[n] +% above[n] }
      for n in step..row.size {
        row[n] = row[n] +% paeth(row[n - step], above[n], above[n - step])
      }
    }
    else => fail Problem.damaged
  }
}

// The neighbor that's nearest to left + up - corner.
pub inline fn paeth(left: u8, up: u8, corner: u8) -> u8 {
  // This is nearly always so in a flat-colored picture.
  if up == corner { return left }

  from_left = (Int(up) - corner).abs()
  from_up = (Int(left) - corner).abs()
  from_corner = (Int(left) + up - 2 * Int(corner)).abs()
  if from_left <= min(from_up, from_corner) { return left }
  if from_up <= from_corner { up } else { corner }
}
