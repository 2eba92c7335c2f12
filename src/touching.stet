// Finds which features touch somewhere on the plan.
part proofs/touching

import masks
import parallel
import ./features { Feature, FeatureSet, max_features }
import ./pictures { Picture }
import ./runs { Plan, Run, is_row, set_at, start_of, width_of }
import ./window { RecentRows }

const min_band_rows = 1024

// Two features, with the one that's earlier in the legend first.
pub data Pair { first: Feature, second: Feature }

// The plain version: whether two features have pixels within a distance, across and down.
pub spec fn are_near(picture: Picture, first: Int, second: Int, distance: Int) -> Bool {
  are_near_between(picture, first, second, distance, 0, picture.height)
}

// The same, of the rows from `top` up to `bottom`.
spec fn are_near_between(
  picture: Picture,
  first: Int,
  second: Int,
  distance: Int,
  top: Int,
  bottom: Int,
) -> Bool {
  opaque

  any y in top..bottom {
    any other_y in top..bottom {
      any x in 0..picture.width {
        any other_x in 0..picture.width {
          has_bit(picture.at(x, y), first)
            and has_bit(picture.at(other_x, other_y), second)
            and (x - other_x).abs() <= distance
            and (y - other_y).abs() <= distance
        }
      }
    }
  }
}

pub proof fn near_pixels(
  picture: Picture,
  pair: Pair,
  distance: Int,
  x: Int,
  y: Int,
  other_x: Int,
  other_y: Int,
) {
  require picture.at(x, y) == features.only(pair.first)
  require picture.at(other_x, other_y) == features.only(pair.second)
  require (x - other_x).abs() <= distance, (y - other_y).abs() <= distance
  claim are_near(picture, pair.first, pair.second, distance)

  unfold are_near_between(picture, pair.first, pair.second, distance, 0, picture.height)
}

// The pairs of features that come within `distance` pixels of each other, across and down.
pub fn pairs(plan: Plan, distance: Size) -> List<Pair> {
  // No pair is missed, and none is made up.
  claim every first in 0..max_features {
    every second in first + 1..max_features {
      if are_near(plan.picture(), first, second, distance) { result.has(Pair { first, second }) }
    }
  }

  claim every pair in result {
    pair.first < pair.second and are_near(plan.picture(), pair.first, pair.second, distance)
  }

  // Each core takes a band, and the rows within the distance above it.
  band_rows = max(min_band_rows, 8 * distance)
  by_band = parallel.filled_by(plan.height.ceil_div(band_rows), band => {
    neighbors_between(plan, distance, band * band_rows, min((band + 1) * band_rows, plan.height))
  })

  prove every first in 0..max_features {
    every second in 0..max_features {
      are_near(plan.picture(), first, second, distance)
        == any neighbors in by_band { has_bit(neighbors[first], second) }
    }
  } by {
    near_in_some_band(plan.picture(), first, second, distance, band_rows, by_band)
  }

  pairs_in(by_band)
}

fn pairs_in(by_band: [Neighbors]) -> List<Pair> {
  claim are_pairs_before(result, by_band, max_features, 0)

  var found = List<Pair>()
  for first in 0..max_features {
    for second in first + 1..max_features {
      invariant are_pairs_before(found, by_band, first, second)

      if by_band.any(neighbors => features.has(neighbors[first], second)) {
        found.push(Pair { first, second })
      }
    }
  }

  found
}

// For each feature, those that it touches.
type Neighbors = [FeatureSet; max_features]

// What touches in the rows from `top` up to `bottom`, and those within the distance above them.
fn neighbors_between(plan: Plan, distance: Size, top: Size, bottom: Size) -> Neighbors {
  claim if top <= bottom {
    are_neighbors(result, plan.picture(), distance, max(top - distance, 0), bottom)
  }

  (first, count) = (max(top - distance, 0), min(distance + 1, plan.height))
  var recent = RecentRows(plan.width, count, proof_only(plan.picture()), first)
  var neighbors = [u16(0); max_features]
  for y in first..bottom {
    invariant recent.seen == window.Seen { picture: plan.picture(), count, first, end: y }
    invariant are_neighbors(neighbors, plan.picture(), distance, first, y)

    spec before = neighbors
    recent.push(plan.row(y))
    add_neighbors(edit neighbors, recent.union, u16(min(distance, plan.width)))
    proof one_more_row(before, neighbors, plan.picture(), distance, first, y, recent.union)
  }

  neighbors
}

// `columns` is the union of some rows that are all within the distance of each other. So the
// features in a run all touch, and they touch those in the columns just before it.
simd fn add_neighbors(edit neighbors: Neighbors, columns: [Run], distance: u16) {
  proved require is_row(columns, width_of(columns))
  claim adds_meetings(neighbors, old neighbors, columns, distance, width_of(columns))

  var found = neighbors, last_ends = [u16(0); max_features], start: u16 = 0
  for n, run in columns {
    invariant start == start_of(columns, n),
      adds_meetings(found, neighbors, columns, distance, start)
    invariant every k in 0..max_features { is_last_end(last_ends[k], columns, k, start) }

    for k in 0..max_features {
      last_ends[k] = if features.has(run.set, k) { run.end } else { last_ends[k] }
    }

    leftmost = start - min(distance, start)
    near = masks.bitmask_x16(k => last_ends[k] > leftmost)
    for k in 0..max_features {
      found[k] |= if last_ends[k] > leftmost { near } else { 0 }
    }

    prove every a in 0..max_features {
      every b in 0..max_features {
        has_bit(found[a], b) == (has_bit(neighbors[a], b) or meet(columns, a, b, distance, run.end))
      }
    } by {
      one_more_run(columns, n, a, b, distance, last_ends[a], last_ends[b])
    }

    start = run.end
  }

  neighbors = found
}
