// Compares colors with the legend's, by their distance in RGB.
part proofs/shades

import masks
import ./color_rules { apart, level }
import ./features { FeatureSet }
import ./legend { Swatch }
import ./raster { Rgb }

// A color that's this near to another is close to it.
const tolerance = 12

// Distances between colors are compared as their squares.
pub const close = tolerance * tolerance
const roughly_close = 48 * 48
pub const farthest = 3 * 255 * 255

// How many colors are compared at once.
pub const lanes = 16

// Gives each color the feature of the nearest swatch that it's allowed, if one is within `limit`.
// A tie goes to the earlier swatch.
pub inline fn nearest(
  colors: [Rgb; lanes],
  swatches: [Swatch],
  allowed: [FeatureSet; lanes],
  limit: i32,
) -> [FeatureSet; lanes] {
  claim every k in 0..lanes {
    result[k] == color_rules.nearest_feature(colors[k], swatches, allowed[k], limit)
  }

  var least = [limit + 1; lanes], sets = [u32(0); lanes]
  wanted = union(allowed)
  for n, swatch in swatches {
    invariant every k in 0..lanes {
      is_best_so_far(least[k], sets[k], colors[k], swatches, allowed[k], limit, n)
    }

    (color, alone) = (swatch.color, u32(features.only(swatch.feature)))
    if (wanted & alone) == 0 { continue }
    for k in 0..lanes {
      invariant every j in 0..lanes {
        is_best_so_far(least[j], sets[j], colors[j], swatches, allowed[j], limit, n + Int(j < k))
      }

      gap = distance(colors[k], color)
      is_nearest = (gap < least[k]) & ((u32(allowed[k]) & alone) != 0)
      least[k] = if is_nearest { gap } else { least[k] }
      sets[k] = if is_nearest { alone } else { sets[k] }
    }
  }

  var found = [u16(0); lanes]
  for k in 0..lanes { found[k] = u16(sets[k]) }
  found
}

// Returns a bit for each color, which says if it's in the range of its features' swatches. Each
// channel of a blend lies between those of the colors that it's made of.
inline fn in_range(colors: [Rgb; lanes], swatches: [Swatch], near: [FeatureSet; lanes]) -> u16 {
  claim every k in 0..lanes {
    has_bit(result, k) == color_rules.is_in_range(colors[k], swatches, near[k])
  }

  // Each channel has a bit for a swatch that's low enough, and one for a swatch that's high enough.
  var bounds = [u16(0); lanes]
  wanted = union(near)
  for n, swatch in swatches {
    (color, alone) = (swatch.color, features.only(swatch.feature))
    if (wanted & alone) == 0 { continue }
    for k in 0..lanes {
      invariant every j in 0..lanes {
        has_bounds(bounds[j], colors[j], swatches, near[j], n + Int(j < k))
      }

      found = all_sides(color, colors[k])
      added = if (near[k] & alone) != 0 { found } else { 0 }
      proof one_more_bound(bounds[k], added, colors[k], swatches, near[k], n)
      bounds[k] |= added
    }
  }

  prove every k in 0..lanes {
    (bounds[k] == 0b11_11_11) == color_rules.is_in_range(colors[k], swatches, near[k])
  } by {
    all_bounds(bounds[k], colors[k], swatches, near[k])
  }

  masks.bitmask_x16(k => bounds[k] == 0b11_11_11)
}

inline fn all_sides(swatch: Rgb, color: Rgb) -> u16 {
  claim result < 64 and every bit in 0..6 { has_bit(result, bit) == is_bound(swatch, color, bit) }

  sides(swatch, color, 0) | (sides(swatch, color, 8) << 2) | (sides(swatch, color, 16) << 4)
}

inline fn sides(swatch: Rgb, color: Rgb, shift: Int) -> u16 {
  excess = i16(channel(swatch, shift)) - i16(channel(color, shift))
  u16(excess <= tolerance) | (u16(excess >= -tolerance) << 1)
}

inline fn union(sets: [FeatureSet; lanes]) -> FeatureSet {
  claim every set in sets { features.is_within(set, result) }

  var all: FeatureSet = 0
  for set in sets { all |= set }

  all
}

// A long legend has many pairs of colors to try, and a line asks the same thing at every pixel. So
// the answers are kept.
pub type Mixes {
  pub readonly swatches: [Swatch],
  answers: Map<(Rgb, FeatureSet), Bool> = Map(),
  rough_answers: Map<(Rgb, FeatureSet), Bool> = Map(),
}
  claim every key, answer in @answers { answer == color_rules.is_mix(key.0, @swatches, key.1) }
  claim every key, answer in @rough_answers {
    answer == color_rules.is_rough_mix(key.0, @swatches, key.1)
  }

pub fn Mixes.new(swatches: [Swatch]) -> Mixes { Mixes { swatches } }

// Whether a color is close to a mix of the swatches of two different features in a set.
pub fn Mixes.has(edit self, color: Rgb, set: FeatureSet) -> Bool {
  claim result == color_rules.is_mix(color, @swatches, set), @swatches == old @swatches

  if set.count_ones() < 2 { return false }
  if @answers.get((color, set)) is some(known) { return known }

  ends = @swatches.filter(swatch => features.has(set, swatch.feature))
  is_mix = ends.any(first => ends.any(second => {
    first.feature < second.feature and is_close_to_stretch(color, first.color, second.color, close)
  }))

  @answers[(color, set)] = is_mix
  is_mix
}

// Returns a bit for each color, which says if it could be a blend of its features' swatches. White
// and black span every color, so a blend of just two features has to be near a real mix too.
pub inline fn Mixes.blends(edit self, colors: [Rgb; lanes], near: [FeatureSet; lanes]) -> u16 {
  claim @swatches == old @swatches
  claim every k in 0..lanes {
    has_bit(result, k) == color_rules.is_blend(colors[k], @swatches, near[k])
  }

  ranged = in_range(colors, @swatches, near)
  var found = [false; lanes]
  for k in 0..lanes {
    invariant every j in 0..k {
      found[j] == color_rules.is_blend(colors[j], @swatches, near[j])
    }

    found[k] =
      ((ranged >> k) & 1) == 1 and (near[k].count_ones() != 2 or @has_roughly(colors[k], near[k]))
  }

  masks.bitmask_x16(k => found[k])
}

// Whether a color is roughly a mix of any two swatches of the features in a set.
fn Mixes.has_roughly(edit self, color: Rgb, set: FeatureSet) -> Bool {
  claim result == color_rules.is_rough_mix(color, @swatches, set), @swatches == old @swatches

  if @rough_answers.get((color, set)) is some(known) { return known }

  ends = @swatches.filter(swatch => features.has(set, swatch.feature))
  is_mix = ends.any(first => ends.any(second => {
    is_close_to_stretch(color, first.color, second.color, roughly_close)
  }))

  @rough_answers[(color, set)] = is_mix
  is_mix
}

// Whether a color is within `limit` of the straight stretch between two others, which stops at
// them.
fn is_close_to_stretch(color: Rgb, start: Rgb, end: Rgb, limit: i32) -> Bool {
  claim result == color_rules.is_near_stretch(color, start, end, limit)

  // This is how far along the stretch the color lies, times the stretch's length.
  along =
    product(color, start, end, 0) + product(color, start, end, 8) + product(color, start, end, 16)
  prove along == dot_product(color, start, end)
  proof nearest_point(color, start, end, limit)

  length_squared = Int(distance(start, end))
  if along <= 0 { return distance(color, start) <= limit }
  if along >= length_squared { return distance(color, end) <= limit }

  // This is Pythagoras's theorem, multiplied through so that nothing is rounded.
  distance(color, start) * length_squared - along * along <= limit * length_squared
}

fn product(color: Rgb, start: Rgb, end: Rgb, shift: Int) -> Int {
  origin = channel(start, shift)
  Int((channel(color, shift) - origin) * (channel(end, shift) - origin))
}

pub inline fn channel(color: Rgb, shift: Int) -> i32 { i32((color >> shift) & 255) }

inline fn distance(first: Rgb, second: Rgb) -> i32 {
  claim result == apart(first, second)

  red = channel(first, 16) - channel(second, 16)
  green = channel(first, 8) - channel(second, 8)
  blue = channel(first, 0) - channel(second, 0)
  red * red + green * green + blue * blue
}

// The items that fill a vector, from `at` on.
pub inline fn block<T: Plain>(items: [T], at: Size) -> [T; lanes] {
  claim at + lanes <= items.size, every k in 0..lanes { identical(result[k], items[at + k]) }

  var found = [items[at]; lanes]
  found.copy_from(items[at..at + lanes])
  found
}
