// Finds what a line's strip takes from other features, where the map's reader would miss it.
import parallel
import ./features { FeatureSet }
import ./joins { Area, Labels }
import ./pictures { Picture }
import ./plans
import ./region_rules { Pixel, are_joined }
import ./runs { Plan, Run }
import ./sieve

// The plain version keeps the lost pixels of `drawn`. `left` is the same plan with its strip.
pub spec fn lost_parts(drawn: Picture, left: Picture, reach: Int) -> Picture {
  Picture(drawn.width, drawn.height, (x, y) => {
    is_lost = is_swallowed(drawn, left, x, y) or is_far(left, drawn.at(x, y), 3 * reach, x, y)
    if left.at(x, y) != drawn.at(x, y) and is_lost { drawn.at(x, y) } else { 0 }
  })
}

// Whether the strip takes all of a pixel's region.
pub spec fn is_swallowed(drawn: Picture, left: Picture, x: Int, y: Int) -> Bool {
  every other_y in 0..drawn.height {
    every other_x in 0..drawn.width {
      if are_joined(drawn, Pixel { x, y }, other_x, other_y) {
        left.at(other_x, other_y) != drawn.at(other_x, other_y)
      }
    }
  }
}

// Whether no pixel that's left to a feature is within a distance.
pub spec fn is_far(left: Picture, set: FeatureSet, distance: Int, x: Int, y: Int) -> Bool {
  not any near_y in y - distance..y + distance + 1 {
    any near_x in x - distance..x + distance + 1 { left.at(near_x, near_y) == set }
  }
}

// Keeps just the lost pixels. The others become empty.
pub fn find(drawn: Plan, left: Plan, reach: Size) -> Plan {
  require drawn.width == left.width, drawn.height == left.height
  spec parts = lost_parts(drawn.picture(), left.picture(), reach)
  proved require drawn.picture().is_full(), left.picture().is_full()
  claim result.picture() == parts, parts.has_no_mixes()

  taken = plans.merged(drawn, left, :difference)
  (far, whole) = parallel.both_complete(
    () => plans.merged(taken, sieve.spread(left, 3 * reach), :difference),
    () => regions_without(drawn, plans.merged(drawn, taken, :difference)),
  )

  plans.merged(far, whole, :union)
}

// Keeps just the regions of a plan that have no pixel in `part`.
fn regions_without(plan: Plan, part: Plan) -> Plan {
  labels = Labels(plan, Area.of(plan), :side)
  var has_part = List.filled(labels.limit(), false)
  for y in 0..plan.height {
    for run in part.row(y) {
      if run.set != 0 { has_part[label_of(labels, run, y)] = true }
    }
  }

  rows = parallel.filled_by(plan.height, y => {
    var row = List<Run>()
    for run in plan.row(y) {
      runs.add(edit row, run.end, if has_part[label_of(labels, run, y)] { 0 } else { run.set })
    }

    row
  })

  plans.of_rows(plan.width, plan.height, rows)
}

fn label_of(labels: Labels, run: Run, y: Int) -> Size {
  labels.at(run.end - 1, y) else panic("every pixel of the plan has a feature")
}
