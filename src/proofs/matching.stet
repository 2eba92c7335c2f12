part of matching

// Whether `count` rows have been matched, from row `own` on.
spec fn is_done(rows: Rows<Run>, doubts: Doubts, drawing: Drawing, own: Int, count: Int) -> Bool {
  rows.is_closed()
    and rows.starts.size == count + 1
    and (every n in 0..count { is_matched_row(rows.line(n), drawing, own + n) })
    and (doubts.strays is not none) == has_stray(drawing, own, own + count)
}

// Comparing a row's runs finds its misread pixels.
proof fn misread_in_row(
  drawing: Drawing,
  line: Feature,
  y: Int,
  named: [Run],
  sure: [Run],
  settled: [Run],
) {
  require drawing.named().has_row(y, named), drawing.sure().has_row(y, sure)
  require is_matched_row(settled, drawing, y),
    0 <= y < drawing.height(),
    not drawing.swatches.is_empty()
  claim every x in 0..drawing.width {
    drawing.is_misread(line, x, y)
      == ((set_at(named, x) & ~set_at(settled, x)) == features.only(line))
  }

  claim named != sure or every x in 0..drawing.width { not drawing.is_misread(line, x, y) }

  color_rules.every_pixel_is_matched(drawing, y)
  prove every x in 0..drawing.width {
    drawing.is_misread(line, x, y)
      == ((set_at(named, x) & ~set_at(settled, x)) == features.only(line))
  } by {
    less_one_feature(set_at(named, x), set_at(settled, x))
  }
}

proof fn less_one_feature(set: FeatureSet, other: FeatureSet) {
  require set == 0 or features.is_single(set), features.is_single(other)
  claim (set & ~other) == if set == other { 0 } else { set } by bits
}

// Whether a row has the names of the smoothed pixels before column `end`, and nothing else.
spec fn has_smoothed(row: [Run], drawing: Drawing, y: Int, end: Int) -> Bool {
  is_row(row, width_of(row)) and width_of(row) <= end and every x in 0..end {
    set_at(row, x) == if drawing.is_smoothed(x, y) { drawing.named().at(x, y) } else { 0 }
  }
}

// It hasn't passed any run that's near column `x`.
spec fn Walk.can_look(self, x: Int) -> Bool { @at == 0 or start_of(@row, @at) <= x - blend_radius }

spec fn Walk.is_on(self, picture: Picture, y: Int, x: Int) -> Bool {
  picture.has_row(y, @row) and @can_look(x)
}

spec fn is_around(around: Around, named: Picture, y: Int, x: Int) -> Bool {
  every k in 0..around.size { around[k].is_on(named, y + k - blend_radius, x) }
}

// A pixel is in a block with the row above or below just when their runs make one.
proof fn block_of_runs(
  named: Picture,
  x: Int,
  y: Int,
  down: Int,
  row: [Run],
  n: Size,
  other: [Run],
  m: Size,
) {
  require named.has_row(y, row), n < row.size, start_of(row, n) <= x < row[n].end, row[n].set != 0
  require named.has_row(y + down, other), m < other.size, start_of(other, m) <= x < other[m].end
  claim makes_block(other, m, start_of(row, n), row[n])
    == (color_rules.is_block(named, x, y, -1, down) or color_rules.is_block(named, x, y, 1, down))
}

spec fn is_near_in_row(row: [Run], x: Int, feature: Int) -> Bool {
  any near_x in x - blend_radius..x + blend_radius + 1 { has_bit(set_at(row, near_x), feature) }
}

// Whether `set` is `before`, and the features of a row that are near column `x`.
spec fn adds_near(set: FeatureSet, before: FeatureSet, row: [Run], x: Int) -> Bool {
  every feature in 0..16 {
    has_bit(set, feature) == (has_bit(before, feature) or is_near_in_row(row, x, feature))
  }
}

spec fn adds_runs(set: FeatureSet, before: FeatureSet, row: [Run], first: Int, end: Int) -> Bool {
  0 <= first and end <= row.size and every feature in 0..16 {
    has_bit(set, feature)
      == (has_bit(before, feature) or any n in first..end { has_bit(row[n].set, feature) })
  }
}

// The runs from `first` up to `end` are just those that are near column `x`.
proof fn runs_near(set: FeatureSet, before: FeatureSet, row: [Run], first: Int, end: Int, x: Int) {
  require is_row(row, width_of(row)), first < end, adds_runs(set, before, row, first, end), x >= 0
  require first == 0 or start_of(row, first) <= x - blend_radius, x - blend_radius < row[first].end
  require start_of(row, end - 1) <= x + blend_radius,
    end == row.size or x + blend_radius < row[end - 1].end
  claim adds_near(set, before, row, x)

  prove every n in first..end {
    every feature in 0..16 {
      if has_bit(row[n].set, feature) { is_near_in_row(row, x, feature) }
    }
  } by {
    near_x = max(start_of(row, n), x - blend_radius)
    prove set_at(row, near_x) == row[n].set, near_x <= x + blend_radius
  }
}

// Whether a set has just the features that are near column `x` in `count` rows from `top` on.
spec fn has_rows_near(set: FeatureSet, picture: Picture, x: Int, top: Int, count: Int) -> Bool {
  every feature in 0..16 {
    has_bit(set, feature) == any y in top..top + count {
      any near_x in x - blend_radius..x + blend_radius + 1 {
        has_bit(picture.at(near_x, y), feature)
      }
    }
  }
}

proof fn one_more_row_near(
  before: FeatureSet,
  set: FeatureSet,
  picture: Picture,
  x: Int,
  top: Int,
  count: Int,
  row: [Run],
) {
  require count >= 0, has_rows_near(before, picture, x, top, count)
  require picture.has_row(top + count, row), adds_near(set, before, row, x)
  claim has_rows_near(set, picture, x, top, count + 1)
}

// Whether looking along a row finds the features that are near each pixel of row `y`.
spec fn has_near(columns: [Run], picture: Picture, y: Int) -> Bool {
  is_row(columns, picture.width) and every x in 0..picture.width {
    every feature in 0..16 {
      is_near_in_row(columns, x, feature) == has_bit(picture.near(x, y, blend_radius), feature)
    }
  }
}

proof fn near_by_columns(picture: Picture, y: Int, columns: [Run]) {
  spec reach = min(blend_radius, picture.height)

  require 0 <= y < picture.height, picture.has_columns(max(y - reach, 0), y + reach + 1, columns)

  claim has_near(columns, picture, y)

  prove every x in -blend_radius..picture.width + blend_radius {
    every feature in 0..16 {
      has_bit(set_at(columns, x), feature) == any near_y in y - blend_radius..y + blend_radius + 1 {
        has_bit(picture.at(x, near_y), feature)
      }
    }
  } by {
    pictures.features_of_columns(picture, x, max(y - reach, 0), y + reach + 1)
  }
}

// Whether run `n` has what's known of its pixels.
spec fn RoughMatches.is_stretch(self, n: Int, drawing: Drawing, y: Int) -> Bool {
  require 0 <= n < @row.size, @places.size == @row.size + 1

  place = @places[n]
  0 <= place
    and @places[n + 1] == place + Int(@row[n].set == 0)
    and @places[n + 1] <= min(@colors.size, @near.size)
    and every x in start_of(@row, n)..@row[n].end {
      @row[n].set == drawing.sure().at(x, y)
        and if @row[n].set == 0 {
          @colors[place] == drawing.color(x, y)
            and @near[place] == drawing.sure().near(x, y, blend_radius)
        }
    }
}

spec fn RoughMatches.is_collected(self, drawing: Drawing, y: Int, end: Int) -> Bool {
  runs.is_in_order(@row)
    and width_of(@row) == end
    and @places.size == @row.size + 1
    and @places[0] == 0
    and every n in 0..@row.size { @is_stretch(n, drawing, y) }
}

spec fn RoughMatches.is_unpadded(self) -> Bool {
  @places.last() == @colors.size and @near.size == @colors.size
}

// Whether the lanes have the answers for the stretches from `first` on.
spec fn is_block(
  sets: [FeatureSet; lanes],
  blends: u16,
  colors: [Rgb],
  near: [FeatureSet],
  first: Int,
  swatches: [Swatch],
) -> Bool {
  0 <= first and first + lanes <= min(colors.size, near.size) and every k in 0..lanes {
    sets[k] == color_rules.rough_match(colors[first + k], swatches, near[first + k])
      and has_bit(blends, k) == color_rules.is_blend(colors[first + k], swatches, near[first + k])
  }
}
