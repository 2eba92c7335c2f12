import random
import ./pixels { Raster }
import ./plain
import ./raster
import ./regions
import ./samples { AnyPlan, RealPrint }
import ./textures { Texture }
import ./too_small

type Margin = Int where 1 <= it <= 2

fn find_in(plan: Raster<u16>, before: Size, after: Size, sides: [FeltSide] = []) -> Raster<u16> {
  samples.as_pixels(find(samples.as_runs(plan), Margins { before, after }, sides))
}

test "matches the plain version" (sample: AnyPlan, margin: Margin) {
  (plan, after) = (sample.features(), each(0..=margin))
  narrow = plain.erased(plan, margin, after)
  expect find_in(plan, margin, after) == narrow
  expect regions.find(samples.as_runs(narrow), raster.max_side) == plain.find_regions(narrow)
}

test "matches the plain version, with any felt squares" (sample: AnyPlan, margin: Margin) {
  var rng = random.new(sample.seed)
  (plan, longest) = (sample.features(), each(3, 12, 80))
  sides = List.filled_by(16, _ => FeltSide(1 + rng.below(longest)))
  expect find_in(plan, margin, margin, sides) == plain.narrows(plan, margin, margin, sides)
}

test "matches the plain version, at real gutters and scales" {
  (dpi, zoom) = (each(300, 1200), each(samples.real_zooms))
  RealPrint { plan, scale, margin, .. } = samples.real_print(dpi, zoom, 0)
  gauge = too_small.Gauge { scale, dpi, margin, min_patch: 6 }
  Margins { before, after } = gauge.plan_margins()
  narrow = plain.erased(plan, before, after)
  expect narrow.pixels.has(0) and narrow.pixels.any(set => set != 0)
  expect find_in(plan, before, after) == narrow

  sides = Texture.all[..max_features].reversed().map(texture => gauge.felt_side(texture))
  expect find_in(plan, before, after, sides) == plain.narrows(plan, before, after, sides)
}

test "a margin that's far larger than the plan leaves only a plan of one feature" {
  expect find_in(samples.drawn(["100", "002"]), 1 << 30, 1 << 30) == samples.drawn(["100", "002"])
  expect find_in(samples.drawn(["11", "11"]), 1 << 30, 1 << 30).pixels == [0, 0, 0, 0]
}

test "the corners of a diamond aren't narrow" {
  plan =
    plain.raster(60, 60, (x, y) => if (x - 30).abs() + (y - 30).abs() < 18 { u16(2) } else { 1 })
  expect find_in(plan, 3, each(2, 3)).pixels.all(set => set == 0)
}

test "a felt square has to be inside the plan" {
  plan = samples.drawn(["000", "000"])
  expect find_in(plan, 0, 0, [2]).pixels.all(set => set == 0)
  expect find_in(plan, 0, 0, [each(3, 1 << 30)]) == plan
}
