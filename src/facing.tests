import random
import ./plain
import ./plans
import ./samples { AnyPlan }

// The line is drawn with ones.
fn pairs_in(rows: [Str], gap: Size) -> List<(Int, Int, Int, Int)> {
  line = plans.only(samples.as_runs(samples.drawn(rows)), 2)
  listed(find(line, gap, 0, line.height))
}

fn listed(pairs: [Facing]) -> List<(Int, Int, Int, Int)> {
  pairs.map(pair => (Int(pair.other_x), Int(pair.other_y), Int(pair.x), Int(pair.y))).sorted()
}

test "two pixels face each other if fewer than the gap lie between them" {
  rows = each(["1001"], ["1", "0", "0", "1"], ["1000", "0001"], ["01", "00", "00", "10"])
  expect pairs_in(rows, 3).size == 1 and pairs_in(rows, 2).is_empty()
}

test "a pixel hides those behind it, and neighbors have nothing between them" {
  expect pairs_in(["1000", "0100", "0001"], 9) == [(1, 1, 3, 2)]
}

test "matches the plain version, in any band of rows" (sample: AnyPlan) {
  var rng = random.new(sample.seed)
  (line, gap) = (samples.any_line(sample), 1 + rng.below(9))
  (top, bottom) = each((0, line.height), (line.height / 2, line.height * 3 / 4))
  expect listed(find(samples.as_runs(line), gap, top, bottom))
    == plain.facing(line, gap).filter(pair => top <= pair.3 < bottom).sorted()
}
