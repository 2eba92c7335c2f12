// Finds the features that a row has near a pixel, which are those that it could be a blend of.
import ./features { FeatureSet }
import ./pictures { Picture }
import ./runs { Run, is_row, set_at, start_of, width_of }

// How many pixels a blend can be from the sure ones that it's made of.
pub const blend_radius = 2

// The features near a pixel, which are the same for those after it as far as `right`.
pub data Near { set: FeatureSet = 0, right: Int }

// Goes along a row from left to right.
pub data Walk { row: [Run], at: Size = 0 }

// It hasn't passed any run that's near column `x`.
pub spec fn Walk.can_look(self, x: Int) -> Bool {
  @at == 0 or start_of(@row, @at) <= x - blend_radius
}

pub spec fn Walk.is_on(self, picture: Picture, y: Int, x: Int) -> Bool {
  picture.has_row(y, @row) and @can_look(x)
}

pub spec fn is_near_in_row(row: [Run], x: Int, feature: Int) -> Bool {
  any near_x in x - blend_radius..x + blend_radius + 1 { has_bit(set_at(row, near_x), feature) }
}

// Whether `set` is `before`, and the features of a row that are near column `x`.
pub spec fn adds_near(set: FeatureSet, before: FeatureSet, row: [Run], x: Int) -> Bool {
  every feature in 0..16 {
    has_bit(set, feature) == (has_bit(before, feature) or is_near_in_row(row, x, feature))
  }
}

// Adds the features that this row has within the radius of column `x`.
pub inline fn Walk.look(edit self, x: Int, edit near: Near) {
  proved require is_row(@row, width_of(@row)), @can_look(x), 0 <= x < near.right <= width_of(@row)
  claim @row == old @row, @can_look(x), x < near.right <= old near.right
  claim every at in x..near.right { adds_near(near.set, old near.set, @row, at) }

  @at = runs.seek(@row, @at, x - blend_radius)
  near.right = min(near.right, @row[@at].end + blend_radius)
  spec var end: Int = @at
  for n in @at..@row.size {
    run = @row[n]
    near.set |= run.set
    spec end += 1
    if run.end > x + blend_radius {
      near.right = min(near.right, run.end - blend_radius)
      break
    }
  }

  prove every at in x..near.right { adds_near(near.set, old near.set, @row, at) } by {
    runs_near(near.set, old near.set, @row, @at, end, at)
  }
}

spec fn adds_runs(set: FeatureSet, before: FeatureSet, row: [Run], first: Int, end: Int) -> Bool {
  0 <= first and end <= row.size and every feature in 0..16 {
    has_bit(set, feature)
      == (has_bit(before, feature) or any n in first..end { has_bit(row[n].set, feature) })
  }
}

// The runs from `first` up to `end` are just those that are near column `x`.
proof fn runs_near(set: FeatureSet, before: FeatureSet, row: [Run], first: Int, end: Int, x: Int) {
  require is_row(row, width_of(row)), first < end, adds_runs(set, before, row, first, end), x >= 0
  require first == 0 or start_of(row, first) <= x - blend_radius, x - blend_radius < row[first].end
  require start_of(row, end - 1) <= x + blend_radius,
    end == row.size or x + blend_radius < row[end - 1].end
  claim adds_near(set, before, row, x)

  prove every n in first..end {
    every feature in 0..16 {
      if has_bit(row[n].set, feature) { is_near_in_row(row, x, feature) }
    }
  } by {
    near_x = max(start_of(row, n), x - blend_radius)
    prove set_at(row, near_x) == row[n].set, near_x <= x + blend_radius
  }
}
