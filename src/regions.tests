import random
import ./pixels { Raster }
import ./plain
import ./samples { AnyPlan }

fn find_in(plan: Raster<u16>) -> List<Region> { find(samples.as_runs(plan), raster.max_side) }

test "matches the plain version" (sample: AnyPlan) {
  plan = sample.features()
  expect find_in(plan) == plain.find_regions(plan)
}

test "matches the plain version on rooms that are many vectors wide" {
  plan = samples.real_print(300, each(47, 100, 213), each(0..3)).plan
  expect find_in(plan) == plain.find_regions(plan)
}

test "matches the plain version on noise, where many pieces join late" (seed: u32) {
  var rng = random.new(seed)
  plan = plain.raster(20, 20, (_, _) => if rng.below(5) < 3 { u16(1) } else { 2 })
  expect find_in(plan) == plain.find_regions(plan)
}

test "a U is one region" {
  expect find_in(samples.drawn(["1001", "1001", "1111"])) == [
    Region { feature: 1, left: 0, top: 0, right: 4, bottom: 3, square: 1 },
    Region { feature: 0, left: 1, top: 0, right: 3, bottom: 2, square: 2 },
  ]
}

test "a corner doesn't join regions" { expect find_in(samples.drawn(["10", "01"])).size == 4 }

test "a square can't cover an empty pixel" {
  expect find_in(Raster<u16> { width: 2, height: 3, pixels: [1, 2, 1, 0, 1, 1] })[0].square == 1
}

test "squares are measured as far as is asked" (sample: AnyPlan, enough: samples.SmallSide) {
  plan = sample.features()
  expect find(samples.as_runs(plan), enough) == plain.find_regions(plan)
    .map(region => Region { ..region, square: min(region.square, u16(enough)) })
}
