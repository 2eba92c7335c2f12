import random

type Step = Int where 1 <= it <= 8

// As the PNG standard words it.
fn guess(filter: Int, left: Int, up: Int, corner: Int) -> Int {
  nearest = [left, up, corner].sorted_by(byte => (left + up - corner - byte).abs())[0]
  [0, left, up, (left + up) / 2, nearest][filter]
}

test "every filter is undone" (seed: u32, step: Step) {
  var rng = random.new(seed), filtered = List<u8>(), original = List<u8>()
  row_size = step * (1 + rng.below(6))
  var above = List.filled(row_size, 0)
  for _ in 0..8 {
    filter = rng.below(5)
    row = List.filled_by(row_size, _ => [0, 1, 2, 3, 128, 255][rng.below(6)])
    original.push(u8(filter))
    filtered.push(u8(filter))
    for n, byte in row {
      original.push(u8(byte))
      (left, corner) = if n < step { (0, 0) } else { (row[n - step], above[n - step]) }
      filtered.push(u8.wrap(byte - guess(filter, left, above[n], corner)))
    }

    above = row
  }

  undo(edit filtered, row_size, step)
  expect filtered == original
}

test "an unknown filter is refused" {
  var lines: List<u8> = [5, 0]
  expect undo(edit lines, 1, 1) fails :damaged
}
