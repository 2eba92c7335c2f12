// Finds which features touch somewhere on the plan.
import masks
import parallel
import ./features { Feature, FeatureSet, max_features }
import ./paper { Scale }
import ./runs { Plan, Run }
import ./window { RecentRows }

const min_band_rows = 1024

// Two features, with the one that's earlier in the legend first.
pub data Pair { first: Feature, second: Feature }

// How many pixels apart two regions can be and still touch. Anything that's no wider than the
// gutter is erased by it, which leaves the regions on either side of it next to each other.
pub fn reach(scale: Scale, margin: Size) -> Size { scale.pixels_spanning(2 * margin + 1) }

// The pairs of features that come within `distance` pixels of each other, across and down.
pub fn pairs(plan: Plan, distance: Size) -> List<Pair> {
  // Each core takes a band, and the rows within the distance above it.
  band_rows = max(min_band_rows, 8 * distance)
  by_band = parallel.filled_by(plan.height.ceil_div(band_rows), band => {
    neighbors_between(plan, distance, band * band_rows, min((band + 1) * band_rows, plan.height))
  })

  var found = List<Pair>()
  for first in 0..max_features {
    for second in first + 1..max_features {
      if by_band.any(neighbors => features.has(neighbors[first], second)) {
        found.push(Pair { first, second })
      }
    }
  }

  found
}

// For each feature, those that it touches in the rows from `top` up to `bottom`, or from above
// them.
fn neighbors_between(
  plan: Plan,
  distance: Size,
  top: Size,
  bottom: Size,
) -> [FeatureSet; max_features] {
  (first, count) = (max(top - distance, 0), min(distance + 1, plan.height))
  var recent = RecentRows(plan.width, count, proof_only(plan.picture()), first)
  var neighbors = [u16(0); max_features]
  for y in first..bottom {
    recent.push(plan.row(y))
    add_neighbors(edit neighbors, recent.union, u16(min(distance, plan.width)))
  }

  neighbors
}

// `columns` is the union of some rows that are all within the distance of each other. So the
// features in a run all touch, and they touch those in the columns just before it.
simd fn add_neighbors(edit neighbors: [FeatureSet; max_features], columns: [Run], distance: u16) {
  var found = neighbors, last_ends = [u16(0); max_features], start: u16 = 0
  for run in columns {
    for k in 0..max_features {
      last_ends[k] = if features.has(run.set, k) { run.end } else { last_ends[k] }
    }

    leftmost = start - min(distance, start)
    near = masks.bitmask_x16(k => last_ends[k] > leftmost)
    for k in 0..max_features {
      found[k] |= if last_ends[k] > leftmost { near } else { 0 }
    }

    start = run.end
  }

  neighbors = found
}
