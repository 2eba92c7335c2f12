import ./plain
import ./samples { AnyPlan }
import ./regions

test "matches the plain version" (sample: AnyPlan) {
  plan = sample.features()
  expect find(plan, 1) == plain.narrows(plan, 1)
  expect regions.find(find(plan, 1)) == plain.find_regions(plain.narrows(plan, 1))
}

test "the corners of a diamond aren't narrow" {
  plan =
    plain.raster(60, 60, (x, y) => if (x - 30).abs() + (y - 30).abs() < 18 { u16(2) } else { 1 })
  expect find(plan, 3).pixels.all(set => set == 0)
}
