import random
import ./pixels { Raster }
import ./plain
import ./samples { AnyPlan }

fn places_in(line: Raster<u16>, gap: Size) -> List<(Region, Int)> {
  find(samples.as_runs(line), 1, gap).map(place => (place.region, place.between))
}

test "matches the plain version" (sample: AnyPlan) {
  var rng = random.new(sample.seed)
  (line, gap) = (samples.any_line(sample), 1 + rng.below(7))
  expect places_in(line, gap) == plain.opening_places(line, 2, gap)
}

test "two cores' shares join without a seam" (seed: u32) {
  var rng = random.new(seed)
  line =
    plain.raster(9, min_share + 12, (_, y) => 2 * u16(y > min_share - 12 and rng.below(12) == 0))
  gap = 2 + rng.below(6)
  expect places_in(line, gap) == plain.opening_places(line, 2, gap)
}

test "a gap that's far larger than the plan is no trouble" {
  line = Raster<u16> { width: 4, height: 1, pixels: [2, 0, 0, 2] }
  expect places_in(line, 1 << 30)
    == [(Region { feature: 1, left: 1, top: 0, right: 3, bottom: 1, square: 0 }, 2)]
}
