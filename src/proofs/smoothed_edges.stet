part of smoothed_edges

// Whether a row has the names of the smoothed pixels before column `end`, and nothing else.
spec fn has_smoothed(row: [Run], drawing: Drawing, y: Int, end: Int) -> Bool {
  is_row(row, width_of(row)) and width_of(row) <= end and every x in 0..end {
    set_at(row, x) == if drawing.is_smoothed(x, y) { drawing.named().at(x, y) } else { 0 }
  }
}

spec fn is_around(around: Around, named: Picture, y: Int, x: Int) -> Bool {
  every k in 0..around.size { around[k].is_on(named, y + k - blend_radius, x) }
}

// A pixel is in a block with the row above or below just when their runs make one.
proof fn block_of_runs(
  named: Picture,
  x: Int,
  y: Int,
  down: Int,
  row: [Run],
  n: Size,
  other: [Run],
  m: Size,
) {
  require named.has_row(y, row), n < row.size, start_of(row, n) <= x < row[n].end, row[n].set != 0
  require named.has_row(y + down, other), m < other.size, start_of(other, m) <= x < other[m].end
  claim makes_block(other, m, start_of(row, n), row[n])
    == (color_rules.is_block(named, x, y, -1, down) or color_rules.is_block(named, x, y, 1, down))
}

// Whether a set has just the features that are near column `x` in `count` rows from `top` on.
spec fn has_rows_near(set: FeatureSet, picture: Picture, x: Int, top: Int, count: Int) -> Bool {
  every feature in 0..16 {
    has_bit(set, feature) == any y in top..top + count {
      any near_x in x - blend_radius..x + blend_radius + 1 {
        has_bit(picture.at(near_x, y), feature)
      }
    }
  }
}

proof fn one_more_row_near(
  before: FeatureSet,
  set: FeatureSet,
  picture: Picture,
  x: Int,
  top: Int,
  count: Int,
  row: [Run],
) {
  require count >= 0, has_rows_near(before, picture, x, top, count)
  require picture.has_row(top + count, row), adds_near(set, before, row, x)
  claim has_rows_near(set, picture, x, top, count + 1)
}
