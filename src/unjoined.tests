import random
import ./plain
import ./samples { AnyPlan }

fn openings_in(line: Plan, gap: Size) -> List<(Int, Int, Int, Int)> {
  found = among(facing.find(line, gap, 0, line.height), line, gap)
  found.map(pair => (Int(pair.other_x), Int(pair.other_y), Int(pair.x), Int(pair.y))).sorted()
}

test "two walls make openings from just over two gaps past the end that joins them" {
  walls = plain.raster(3, 9, (x, y) => u16(x != 1 or y == 0))
  expect openings_in(samples.as_runs(walls), 2) == [5, 6, 7, 8].map(y => (0, y, 2, y))
}

test "matches the plain version" (sample: AnyPlan) {
  var rng = random.new(sample.seed)
  (line, gap) = (samples.any_line(sample), 2 + rng.below(6))
  expect openings_in(samples.as_runs(line), gap) == plain.openings(line, gap).sorted()
}
