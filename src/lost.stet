// Finds what a line's strip takes from other features, where the map's reader would miss it.
part proofs/lost

import parallel
import ./features { FeatureSet }
import ./joins { Area, Labels }
import ./pictures { Picture }
import ./plans
import ./raster { max_side }
import ./region_rules { Pixel, are_joined }
import ./regions
import ./runs { Plan, Run, is_row, set_at, start_of }
import ./sieve

// The plain version keeps the lost pixels of `drawn`. `left` is the same plan with its strip.
pub spec fn lost_parts(drawn: Picture, left: Picture, reach: Int) -> Picture {
  Picture(drawn.width, drawn.height, (x, y) => {
    is_lost = is_swallowed(drawn, left, x, y) or is_far(left, drawn.at(x, y), 3 * reach, x, y)
    if left.at(x, y) != drawn.at(x, y) and is_lost { drawn.at(x, y) } else { 0 }
  })
}

// Whether the strip takes all of a pixel's region.
pub spec fn is_swallowed(drawn: Picture, left: Picture, x: Int, y: Int) -> Bool {
  every other_y in 0..drawn.height {
    every other_x in 0..drawn.width {
      if are_joined(drawn, Pixel { x, y }, other_x, other_y) {
        left.at(other_x, other_y) != drawn.at(other_x, other_y)
      }
    }
  }
}

// Whether no pixel that's left to a feature is within a distance.
pub spec fn is_far(left: Picture, set: FeatureSet, distance: Int, x: Int, y: Int) -> Bool {
  not any near_y in y - distance..y + distance + 1 {
    any near_x in x - distance..x + distance + 1 { left.at(near_x, near_y) == set }
  }
}

// Keeps just the lost pixels. The others become empty.
pub fn find(drawn: Plan, left: Plan, reach: Size) -> Plan {
  require drawn.width == left.width, drawn.height == left.height
  spec parts = lost_parts(drawn.picture(), left.picture(), reach)
  proved require drawn.picture().is_full(), left.picture().is_full()
  claim result.picture() == parts, parts.has_no_mixes()

  taken = plans.merged(drawn, left, :difference)
  kept = plans.merged(drawn, taken, :difference)
  proof what_is_kept(drawn.picture(), left.picture(), taken.picture(), kept.picture())
  (far, whole) = parallel.both_complete(
    () => plans.merged(taken, sieve.spread(left, 3 * reach), :difference),
    () => regions_without(drawn, kept),
  )

  found = plans.merged(far, whole, :union)
  prove every y in 0..drawn.height {
    every x in 0..drawn.width { found.picture().at(x, y) == parts.at(x, y) }
  } by {
    lost_pixel(drawn.picture(), left.picture(), kept.picture(), reach, x, y)
  }

  proof pictures.same_pixels(found.picture(), parts)
  found
}

// Keeps just the regions of a plan that have no pixel in `part`.
fn regions_without(plan: Plan, part: Plan) -> Plan {
  spec picture = plan.picture()
  proved require picture.is_full(), is_part(part.picture(), picture)
  claim result.width == plan.width, result.height == plan.height
  claim every y in 0..plan.height {
    every x in 0..plan.width {
      result.picture().at(x, y)
        == if reaches(picture, part.picture(), x, y) { 0 } else { picture.at(x, y) }
    }
  }

  labels = Labels(plan, Area.of(plan), :side)
  has_part = labels_in(part, labels, proof_only(picture))
  rows = parallel.filled_by(plan.height, y => row_without(plan, y, labels, has_part))
  prove every y in 0..plan.height {
    every x in 0..plan.width {
      (has_part.get(labels.label(x, y)) == true) == reaches(picture, part.picture(), x, y)
    }
  } by {
    reached(picture, part.picture(), labels, has_part, x, y)
  }

  plans.of_rows(plan.width, plan.height, rows)
}

// Says of each label whether a pixel of `part` has it.
fn labels_in(part: Plan, labels: Labels, whole: ProofOnly<Picture>) -> List<Bool> {
  proved require are_labels(labels, whole), is_part(part.picture(), whole)
  claim are_seen(result, part.picture(), labels, 0, part.height)

  var has_part = List.filled(labels.limit(), false)
  for y in 0..part.height {
    row = part.row(y)
    for n, run in row {
      spec before = has_part
      if run.set != 0 { has_part[label_of(labels, run, y)] = true }
      proof one_more_seen(before, has_part, part.picture(), whole, labels, row, n, y)
    }
  }

  has_part
}

// Row `y`, without the pixels whose labels have some of the part.
fn row_without(plan: Plan, y: Size, labels: Labels, has_part: [Bool]) -> List<Run> {
  proved require are_labels(labels, plan.picture())
  claim is_without(result, plan.picture(), y, labels, has_part, plan.width)

  whole = plan.row(y)
  var row = List<Run>()
  for n, run in whole {
    invariant is_without(row, plan.picture(), y, labels, has_part, start_of(whole, n))

    proof one_label(labels, plan.picture(), y, start_of(whole, n), run.end)
    runs.add(edit row, run.end, if has_part[label_of(labels, run, y)] { 0 } else { run.set })
  }

  row
}

fn label_of(labels: Labels, run: Run, y: Int) -> Size {
  claim result == labels.label(run.end - 1, y)

  labels.at(run.end - 1, y) else panic("every pixel of the plan has a feature")
}
