import ./plain
import ./samples { AnyPlan }

test "two plans are merged a pixel at a time" (sample: AnyPlan, seed: u32, set: FeatureSet) {
  (first, second) = (sample.features(), AnyPlan { ..sample, seed }.features())
  merge = each(Merge.all)
  found = merged(samples.as_runs(first), only(samples.as_runs(second), set), merge)
  expect samples.as_pixels(found) == plain.raster(first.width, first.height, (x, y) => {
    (one, other) = (plain.pixel(first, x, y), plain.pixel(second, x, y) & set)
    match merge {
      :union => one | other
      :difference => one & ~other
      :cutout => if other == 0 { one } else { 0 }
    }
  })
}

test "rows keep their order from one band to the next" {
  plan = plain.raster(3, each(band_rows, 2 * band_rows + 1), (x, y) => u16(1) << ((x * y) % 13))
  rows = List.filled_by(plan.height, y => samples.row_runs(plan.row(y)))
  expect samples.as_pixels(of_rows(3, plan.height, rows)) == plan
}
