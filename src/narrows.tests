import ./plain
import ./raster { Raster }
import ./regions
import ./samples { AnyPlan }

type Margin = Int where 1 <= it <= 2

fn find(plan: Raster<u16>, margin: Size) -> Raster<u16> {
  var pixels = List<u16>()
  each_row(samples.as_runs(plan), margin, row => pixels.append(samples.row_sets(row)))
  Raster { width: plan.width, height: plan.height, pixels }
}

test "matches the plain version" (sample: AnyPlan, margin: Margin) {
  plan = sample.features()
  narrow = plain.narrows(plan, margin)
  expect find(plan, margin) == narrow
  expect regions.find(samples.as_runs(narrow), raster.max_side) == plain.find_regions(narrow)
}

test "a margin that's far larger than the plan leaves only a plan of one feature" {
  expect find(samples.drawn(["100", "002"]), 1 << 30) == samples.drawn(["100", "002"])
  expect find(samples.drawn(["11", "11"]), 1 << 30).pixels == [0, 0, 0, 0]
}

test "the corners of a diamond aren't narrow" {
  plan =
    plain.raster(60, 60, (x, y) => if (x - 30).abs() + (y - 30).abs() < 18 { u16(2) } else { 1 })
  expect find(plan, 3).pixels.all(set => set == 0)
}
