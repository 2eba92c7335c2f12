// Finds which features touch somewhere on the plan.
import ./features { Feature, FeatureSet, max_features }
import ./nearby
import ./paper { Scale }
import ./raster { Raster }

// Two features, with the one that's earlier in the legend first.
pub data Pair { first: Feature, second: Feature }

// How many pixels apart two regions can be and still touch. Anything that's no wider than the
// gutter is erased by it, which leaves the regions on either side of it next to each other.
pub fn reach(scale: Scale, margin: Size) -> Size { scale.pixels_spanning(2 * margin + 1) }

// The pairs of features that come within `distance` pixels of each other, across and down.
pub fn pairs(plan: Raster<FeatureSet>, distance: Size) -> List<Pair> {
  var neighbors = [u16(0); max_features]
  nearby.each_row(plan, distance, (y, near) => add_neighbors(edit neighbors, plan.row(y), near))

  var found = List<Pair>()
  for first in 0..max_features {
    for second in first + 1..max_features {
      if features.has(neighbors[first], second) { found.push(Pair { first, second }) }
    }
  }

  found
}

simd fn add_neighbors(
  edit neighbors: [FeatureSet; max_features],
  row: [FeatureSet],
  near: [FeatureSet],
) {
  require near.size == row.size

  var present: FeatureSet = 0
  for set in row { present |= set }
  for feature in 0..max_features {
    if not features.has(present, feature) { continue }
    alone = features.only(feature)
    var seen: FeatureSet = 0
    for x in 0..row.size {
      seen |= if row[x] == alone { near[x] } else { 0 }
    }

    neighbors[feature] |= seen
  }
}
