import ./pixels { Raster }
import ./plain
import ./samples { AnyPlan }

type Radius = Int where 0 <= it <= 6

// Only proofs read a window's picture.
spec fn any_picture() -> Picture { Picture(0, 0, (_, _) => 0) }

fn plain_row(plan: Raster<u16>, y: Int, above: Int, below: Int) -> List<u16> {
  var sets = List.filled(plan.width, u16(0))
  for near_y in max(y - above, 0)..min(y + below + 1, plan.height) {
    for x in 0..plan.width { sets[x] |= plain.pixel(plan, x, near_y) }
  }

  sets
}

test "any band of rows has the plain version's sets" (
  sample: AnyPlan,
  above: Radius,
  below: Radius,
  skip: u8,
) {
  plan = sample.features()
  first = Int(skip) % plan.height
  start = max(first - above, 0)
  var window = Window(plan.width, plan.height, above, below, proof_only(any_picture()), start)
  for newest in start..plan.height + window.lag {
    slide(edit window, plan, newest)
    y = newest - window.lag
    if y >= first {
      expect window.union() == samples.row_runs(plain_row(plan, y, above, below))
    }
  }
}

fn slide(edit window: Window, plan: Raster<u16>, newest: Int) {
  if newest < plan.height {
    window.add(samples.row_runs(plan.row(newest)))
  } else {
    window.add_empty()
  }
}

test "a window that's far larger than the picture finds everything" {
  var window = Window(3, 2, 1 << 40, 1 << 40, proof_only(any_picture()), 0)
  var rows = List<List<Run>>()
  plan = samples.drawn(["100", "002"])
  for newest in 0..2 + window.lag {
    slide(edit window, plan, newest)
    if newest >= window.lag { rows.push(window.union()) }
  }

  expect rows == List.filled(2, samples.row_runs([3, 1, 5]))
}
