// Compares colors with the legend's, by their distance in RGB.
import masks
import ./features { FeatureSet }
import ./legend { Swatch }
import ./raster { Rgb }

// A color that's this near to another is close to it.
const tolerance = 12

// Distances between colors are compared as their squares.
pub const close = tolerance * tolerance
pub const farthest = 3 * 255 * 255

// How many colors are compared at once.
pub const lanes = 16

// Gives each color the feature of the nearest swatch that it's allowed, if one is within `limit`.
// A tie goes to the earlier swatch.
pub inline fn nearest(
  colors: [Rgb; lanes],
  swatches: [Swatch],
  allowed: [FeatureSet; lanes],
  limit: i32,
) -> [FeatureSet; lanes] {
  var least = [limit + 1; lanes], sets = [u32(0); lanes]
  wanted = union(allowed)
  for swatch in swatches {
    (color, alone) = (swatch.color, u32(features.only(swatch.feature)))
    if (wanted & alone) == 0 { continue }
    for k in 0..lanes {
      apart = distance(colors[k], color)
      is_nearest = (apart < least[k]) & ((u32(allowed[k]) & alone) != 0)
      least[k] = if is_nearest { apart } else { least[k] }
      sets[k] = if is_nearest { alone } else { sets[k] }
    }
  }

  var found = [u16(0); lanes]
  for k in 0..lanes { found[k] = u16(sets[k]) }
  found
}

// Returns a bit for each color, which says if it could be a blend of its features' swatches. Each
// channel of a blend lies between those of the colors that it's made of.
pub inline fn blends(colors: [Rgb; lanes], swatches: [Swatch], near: [FeatureSet; lanes]) -> u16 {
  // Each channel has a bit for a swatch that's low enough, and one for a swatch that's high enough.
  var bounds = [u16(0); lanes]
  wanted = union(near)
  for swatch in swatches {
    (color, alone) = (swatch.color, features.only(swatch.feature))
    if (wanted & alone) == 0 { continue }
    for k in 0..lanes {
      found = sides(color, colors[k], 0)
        | (sides(color, colors[k], 8) << 2)
        | (sides(color, colors[k], 16) << 4)
      bounds[k] |= if (near[k] & alone) != 0 { found } else { 0 }
    }
  }

  masks.bitmask_x16(k => bounds[k] == 0b11_11_11)
}

inline fn sides(swatch: Rgb, color: Rgb, shift: Int) -> u16 {
  excess = i16(channel(swatch, shift)) - i16(channel(color, shift))
  u16(excess <= tolerance) | (u16(excess >= -tolerance) << 1)
}

inline fn union(sets: [FeatureSet; lanes]) -> FeatureSet {
  var all: FeatureSet = 0
  for set in sets { all |= set }
  all
}

// A long legend has many pairs of colors to try, and a line asks the same thing at every pixel. So
// the answers are kept.
pub type Mixes { swatches: [Swatch], answers: Map<(Rgb, FeatureSet), Bool> = Map() }

pub fn Mixes.new(swatches: [Swatch]) -> Mixes { Mixes { swatches } }

// Whether a color is close to a mix of the swatches of two different features in a set.
pub fn Mixes.has(edit self, color: Rgb, set: FeatureSet) -> Bool {
  if set.count_ones() < 2 { return false }
  if @answers.get((color, set)) is some(known) { return known }

  ends = @swatches.filter(swatch => features.has(set, swatch.feature))
  is_mix = ends.any(first => ends.any(second => {
    first.feature < second.feature and is_close_to_stretch(color, first.color, second.color)
  }))

  @answers[(color, set)] = is_mix
  is_mix
}

// Whether a color is close to the straight stretch between two others, which stops at them.
fn is_close_to_stretch(color: Rgb, start: Rgb, end: Rgb) -> Bool {
  // This is how far along the stretch the color lies, times the stretch's length.
  along = [0, 8, 16].sum(shift => {
    origin = channel(start, shift)
    Int((channel(color, shift) - origin) * (channel(end, shift) - origin))
  })

  length_squared = Int(distance(start, end))
  if along <= 0 { return distance(color, start) <= close }
  if along >= length_squared { return distance(color, end) <= close }

  // This is Pythagoras's theorem, multiplied through so that nothing is rounded.
  distance(color, start) * length_squared - along * along <= close * length_squared
}

pub inline fn channel(color: Rgb, shift: Int) -> i32 { i32((color >> shift) & 255) }

inline fn distance(first: Rgb, second: Rgb) -> i32 {
  red = channel(first, 16) - channel(second, 16)
  green = channel(first, 8) - channel(second, 8)
  blue = channel(first, 0) - channel(second, 0)
  red * red + green * green + blue * blue
}
