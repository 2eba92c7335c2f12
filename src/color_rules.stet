// The rules for matching colors, a pixel at a time, as NOTES.md words them. This is the plain
// version that the claims compare the fast code with, so it must never call that code.
import ./bands { Band, ColorRun, color_at }
import ./features { Feature, FeatureSet }
import ./legend { Swatch }
import ./pictures { Picture }
import ./raster { Rgb }
import ./runs { Rows }

// A colored picture, and the legend to read it by.
pub spec data Drawing { width: Int, rows: Rows<ColorRun>, swatches: List<Swatch> }

pub spec fn drawing_of(band: Band, swatches: [Swatch]) -> Drawing {
  Drawing { width: band.width, rows: band.rows, swatches }
}

pub spec fn Drawing.height(self) -> Int { @rows.starts.size - 1 }

pub spec fn Drawing.color(self, x: Int, y: Int) -> Rgb { color_at(@rows.line(y), x) }

// Whether some runs are the colors of row `y`.
pub spec fn is_drawn_row(colors: [ColorRun], drawing: Drawing, y: Int) -> Bool {
  0 <= y < drawing.height()
    and colors == drawing.rows.line(y)
    and bands.is_color_row(colors, drawing.width)
}

// A pixel within 12 of a swatch is named by the nearest one.
pub spec fn Drawing.named(self) -> Picture {
  Picture(@width, @height(), (x, y) => nearest_feature(@color(x, y), @swatches, features.all, 144))
}

pub spec fn is_in_block(named: Picture, x: Int, y: Int) -> Bool {
  is_block(named, x, y, -1, -1)
    or is_block(named, x, y, 1, -1)
    or is_block(named, x, y, -1, 1)
    or is_block(named, x, y, 1, 1)
}

pub spec fn is_block(named: Picture, x: Int, y: Int, across: Int, down: Int) -> Bool {
  own = named.at(x, y)
  named.at(x + across, y) == own
    and named.at(x, y + down) == own
    and named.at(x + across, y + down) == own
}

// A smoothed edge is in no two-by-two block of its name, and is a mix of two other names nearby.
pub spec fn Drawing.is_smoothed(self, x: Int, y: Int) -> Bool {
  opaque

  not is_in_block(@named(), x, y)
    and is_mix(@color(x, y), @swatches, @named().near(x, y, 2) & ~@named().at(x, y))
}

pub spec fn Drawing.sure(self) -> Picture {
  Picture(@width, @height(), (x, y) => if @is_smoothed(x, y) { 0 } else { @named().at(x, y) })
}

// A stray is a rough match that can't be a blend of the sure pixels near it.
pub spec fn Drawing.is_stray(self, x: Int, y: Int) -> Bool {
  @sure().at(x, y) == 0 and not is_blend(@color(x, y), @swatches, @sure().near(x, y, 2))
}

pub spec fn Drawing.matched(self, x: Int, y: Int) -> FeatureSet {
  if @sure().at(x, y) != 0 { return @sure().at(x, y) }
  rough_match(@color(x, y), @swatches, @sure().near(x, y, 2))
}

// A pixel is misread if its color names it as the line, and it ends up with another name.
pub spec fn Drawing.is_misread(self, line: Feature, x: Int, y: Int) -> Bool {
  @named().at(x, y) == features.only(line) and @matched(x, y) != features.only(line)
}

pub spec fn rough_match(color: Rgb, swatches: [Swatch], near: FeatureSet) -> FeatureSet {
  allowed = if is_blend(color, swatches, near) { near } else { features.all }
  nearest_feature(color, swatches, allowed, 3 * 255 * 255)
}

pub proof fn every_pixel_is_matched(drawing: Drawing, y: Int) {
  require 0 <= y < drawing.height(), not drawing.swatches.is_empty()
  claim every x in 0..drawing.width { features.is_single(drawing.matched(x, y)) }

  prove has_bit(features.all, drawing.swatches[0].feature)
  prove every x in 0..drawing.width { features.is_single(drawing.matched(x, y)) } by {
    near = drawing.sure().near(x, y, 2)
    prove if is_blend(drawing.color(x, y), drawing.swatches, near) {
      any swatch in drawing.swatches { has_bit(near, swatch.feature) }
    }
  }
}

// Whether a drawing is some of a larger one's rows, from row `first` on.
pub spec fn Drawing.is_part_of(self, whole: Drawing, first: Int) -> Bool {
  (@width, @swatches) == (whole.width, whole.swatches)
    and 0 <= first
    and first + @height() <= whole.height()
    and every y in 0..@height() { @rows.line(y) == whole.rows.line(first + y) }
}

// A pixel is matched alike in a part and in the whole, unless it's within four rows of a cut.
pub proof fn far_from_a_cut(part: Drawing, whole: Drawing, first: Int, x: Int, y: Int) {
  require part.is_part_of(whole, first), 0 <= y < part.height()
  require y >= 4 or first == 0, y + 4 < part.height() or first + part.height() == whole.height()
  claim part.matched(x, y) == whole.matched(x, first + y)
  claim part.is_stray(x, y) == whole.is_stray(x, first + y)

  // The names agree for four pixels around, so the sure pixels agree for two.
  prove are_alike(part.named(), whole.named(), first, x, y, 4)
  prove every near_y in y - 2..y + 3 {
    every near_x in x - 2..x + 3 {
      part.sure().at(near_x, near_y) == whole.sure().at(near_x, first + near_y)
    }
  } by {
    alike_near(part.named(), whole.named(), first, near_x, near_y)
    unfold part.is_smoothed(near_x, near_y)
  }

  alike_near(part.sure(), whole.sure(), first, x, y)
}

spec fn are_alike(part: Picture, whole: Picture, first: Int, x: Int, y: Int, radius: Int) -> Bool {
  every near_y in y - radius..y + radius + 1 {
    every near_x in x - radius..x + radius + 1 {
      part.at(near_x, near_y) == whole.at(near_x, first + near_y)
    }
  }
}

proof fn alike_near(part: Picture, whole: Picture, first: Int, x: Int, y: Int) {
  require are_alike(part, whole, first, x, y, 2)
  claim part.near(x, y, 2) == whole.near(x, first + y, 2)
  claim is_in_block(part, x, y) == is_in_block(whole, x, first + y)

  prove every near_y in first + y - 2..first + y + 3 {
    every near_x in x - 2..x + 3 { part.at(near_x, near_y - first) == whole.at(near_x, near_y) }
  }

  features.same_features(part.near(x, y, 2), whole.near(x, first + y, 2))
}

pub spec fn level(color: Rgb, channel: Int) -> Int {
  claim 0 <= result <= 255

  if channel == 0 {
    color % 256
  } else if channel == 1 {
    color / 256 % 256
  } else {
    color / 65_536 % 256
  }
}

// The square of the distance between two colors.
pub spec fn apart(first: Rgb, second: Rgb) -> Int {
  opaque

  claim 0 <= result <= 3 * 255 * 255

  squared(level(first, 0) - level(second, 0))
    + squared(level(first, 1) - level(second, 1))
    + squared(level(first, 2) - level(second, 2))
}

pub spec fn squared(n: Int) -> Int { n * n }

// Which of the first `count` swatches is nearest, of those that are allowed and within the limit. A
// tie goes to the earlier one.
pub spec fn nearest_place(
  color: Rgb,
  swatches: [Swatch],
  allowed: FeatureSet,
  limit: Int,
  count: Int,
) -> Int? {
  require 0 <= count <= swatches.size
  decreases count
  claim if result is some(best) {
    0 <= best < count
      and has_bit(allowed, swatches[best].feature)
      and apart(color, swatches[best].color) <= limit
  }

  claim every n in 0..count {
    if has_bit(allowed, swatches[n].feature) and apart(color, swatches[n].color) <= limit {
      result is some(best)
        and apart(color, swatches[best].color) + Int(n < best) <= apart(color, swatches[n].color)
    }
  }

  if count == 0 { return none }
  (earlier, last) = (nearest_place(color, swatches, allowed, limit, count - 1), swatches[count - 1])
  to_beat = if earlier is some(best) { apart(color, swatches[best].color) } else { limit + 1 }
  if has_bit(allowed, last.feature) and apart(color, last.color) < to_beat {
    count - 1
  } else {
    earlier
  }
}

pub spec fn nearest_feature(
  color: Rgb,
  swatches: [Swatch],
  allowed: FeatureSet,
  limit: Int,
) -> FeatureSet {
  opaque

  claim result == 0 or features.is_single(result)
  claim if any swatch in swatches {
    has_bit(allowed, swatch.feature) and apart(color, swatch.color) <= limit
  } {
    result != 0
  }

  best = nearest_place(color, swatches, allowed, limit, swatches.size) else return 0
  features.only(swatches[best].feature)
}

// Whether a rough match could be a blend of the features near it.
pub spec fn is_blend(color: Rgb, swatches: [Swatch], set: FeatureSet) -> Bool {
  is_in_range(color, swatches, set)
    and (set.count_ones() != 2 or is_rough_mix(color, swatches, set))
}

// Whether each channel of a color is within 12 of the range that some features' swatches span.
pub spec fn is_in_range(color: Rgb, swatches: [Swatch], set: FeatureSet) -> Bool {
  every channel in 0..3 {
    (any low in swatches {
      has_bit(set, low.feature) and level(low.color, channel) <= level(color, channel) + 12
    })
      and (any high in swatches {
        has_bit(set, high.feature) and level(high.color, channel) >= level(color, channel) - 12
      })
  }
}

// Whether a color is within 12 of the stretch between the swatches of two of a set's features.
pub spec fn is_mix(color: Rgb, swatches: [Swatch], set: FeatureSet) -> Bool {
  opaque

  any first in swatches {
    any second in swatches {
      has_bit(set, first.feature)
        and has_bit(set, second.feature)
        and first.feature < second.feature
        and is_near_stretch(color, first.color, second.color, 12 * 12)
    }
  }
}

// Whether a color is within 48 of the stretch between any two of a set's swatches, even of one
// feature.
pub spec fn is_rough_mix(color: Rgb, swatches: [Swatch], set: FeatureSet) -> Bool {
  opaque

  any first in swatches {
    any second in swatches {
      has_bit(set, first.feature)
        and has_bit(set, second.feature)
        and is_near_stretch(color, first.color, second.color, 48 * 48)
    }
  }
}

// Finds the nearest point of the stretch, with everything multiplied by `whole` to keep it exact.
// `limit` is the square of a distance.
pub spec fn is_near_stretch(color: Rgb, first: Rgb, second: Rgb, limit: Int) -> Bool {
  opaque

  whole = 2 * apart(first, second)
  if whole == 0 { return apart(color, first) <= limit }
  part = min(max(apart(first, second) + apart(color, first) - apart(color, second), 0), whole)
  off_mix(color, first, second, part, whole, 0)
      + off_mix(color, first, second, part, whole, 1)
      + off_mix(color, first, second, part, whole, 2)
    <= limit * whole * whole
}

pub spec fn off_mix(
  color: Rgb,
  first: Rgb,
  second: Rgb,
  part: Int,
  whole: Int,
  channel: Int,
) -> Int {
  mix = level(first, channel) * (whole - part) + level(second, channel) * part
  squared(level(color, channel) * whole - mix)
}
