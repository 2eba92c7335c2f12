import ./pixels { Raster }
import ./plain
import ./samples { AnyPlan }

type Radius = Int where 0 <= it <= 6

// Only proofs read a window's picture.
spec fn any_picture() -> Picture { Picture(0, 0, (_, _) => 0) }

fn plain_row(plan: Raster<u16>, y: Int, radius: Int) -> List<u16> {
  var sets = List.filled(plan.width, u16(0))
  for near_y in max(y - radius, 0)..min(y + radius + 1, plan.height) {
    for x in 0..plan.width { sets[x] |= plain.pixel(plan, x, near_y) }
  }

  sets
}

test "any band of rows has the plain version's sets" (sample: AnyPlan, radius: Radius, skip: u8) {
  plan = sample.features()
  first = Int(skip) % plan.height
  start = max(first - radius, 0)
  var window = Window(plan.width, plan.height, radius, proof_only(any_picture()), start)
  var next = first
  for newest in start..plan.height {
    window.add(newest, samples.row_runs(plan.row(newest)), (y, near) => {
      if y < first { return }
      expect y == next and near == samples.row_runs(plain_row(plan, y, radius))
      next += 1
    })
  }

  expect next == plan.height
}

test "a window that's far larger than the picture finds everything" {
  var window = Window(3, 2, 1 << 40, proof_only(any_picture()), 0), rows = List<List<Run>>()
  for y, sets in [[u16(2), 1, 1], [u16(1), 1, 4]] {
    window.add(y, samples.row_runs(sets), (_, near) => rows.push(near))
  }

  expect rows == List.filled(2, samples.row_runs([3, 1, 5]))
}
