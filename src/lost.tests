import ./pixels { Raster }
import ./plain
import ./samples { AnyPlan }

// The line is feature 1.
fn lost_from(drawn: Raster<u16>, reach: Size) -> Raster<u16> {
  left = plain.with_strip(drawn, 2, reach)
  samples.as_pixels(find(samples.as_runs(drawn), samples.as_runs(left), reach))
}

test "matches the plain version" (sample: AnyPlan) {
  (drawn, reach) = (sample.features(), each(1, 2, 5))
  expect lost_from(drawn, reach) == plain.lost(drawn, 2, reach)
}

test "a region that's taken whole is lost, even beside another of its name" {
  expect lost_from(samples.drawn(["22210122"]), 1).pixels == [0, 0, 0, 0, 1, 0, 0, 0]
  expect lost_from(samples.drawn(["22212122"]), 1).pixels == [0, 0, 0, 0, 4, 0, 0, 0]
}

test "a region that's taken in part loses what's over three reaches from the rest" {
  drawn = samples.drawn(["2222222", "2211111"])
  expect lost_from(drawn, 1).row(0) == [0, 0, 0, 0, 4, 4, 4]
}
