import random
import ./narrows
import ./pixels { Raster }
import ./plain
import ./samples { AnyPlan }

test "two cores' shares join without a seam" (seed: u32) {
  var rng = random.new(seed), sets = List.filled(min_share - 20, u16(1))
  while sets.size < min_share + 20 { sets.grow_by(1 + rng.below(4), u16(1) << rng.below(2)) }
  plan = Raster { width: 1, height: sets.size, pixels: sets }
  after = each(0, 1)
  found = narrows.find(samples.as_runs(plan), Margins { before: 1, after }, [])
  expect samples.as_pixels(found) == plain.erased(plan, 1, after)
}

test "a felt square is found across the seam between two shares" (seed: u32) {
  var rng = random.new(seed), sets = List.filled(min_share - 20, u16(1))
  while sets.size < min_share + 20 { sets.grow_by(1 + rng.below(4), u16(1) << rng.below(2)) }
  plan = plain.raster(4, sets.size, (_, y) => sets[y])
  found = narrows.find(samples.as_runs(plan), Margins { before: 0, after: 0 }, [3, 4])
  expect samples.as_pixels(found) == plain.thin(plan, [3, 4])
}

test "spreading matches the plain version, even past the plan's edges" (sample: AnyPlan, set: u16) {
  plan = plans.only(samples.as_runs(sample.features()), each(features.all, set))
  radius = each(0, 1 + Int(sample.seed % 14), 1 << 30)
  expect samples.as_pixels(spread(plan, radius)) == plain.spread(samples.as_pixels(plan), radius)
}
