import ./plain
import ./samples { AnyPlan }

type Radius = Int where 0 <= it <= 6

fn plain_row(plan: Raster<u16>, y: Int, radius: Int) -> List<u16> {
  List.filled_by(plan.width, x => plain.features_near(plan, x, y, radius))
}

test "any band of rows has the plain version's sets" (sample: AnyPlan, radius: Radius, skip: u8) {
  plan = sample.features()
  first = Int(skip) % plan.height
  var next = first
  window = Window { width: plan.width, height: plan.height, radius }
  window.slide(
    first,
    plan.height,
    (y, edit row) => row.copy_from(plan.row(y)),
    (y, near) => {
      expect y == next and near == plain_row(plan, y, radius)
      next += 1
    },
  )

  expect next == plan.height
}

test "a window that's far larger than the picture finds everything" {
  var rows = List<List<u16>>()
  each_row(samples.drawn(["100", "002"]), 1 << 40, (_, near) => rows.push(near))
  expect rows == [[7, 7, 7], [7, 7, 7]]
}
