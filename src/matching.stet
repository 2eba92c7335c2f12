// Matches every pixel of the plan to a color of the legend.
//
// The nearest color isn't always right. A drawing program blends colors along an edge, and a blend
// of red and blue would become a sliver of the legend's purple. So a pixel that's close to no color
// of the legend chooses only among the features that are close to it on the plan.
import ./features { FeatureSet }
import ./legend { Swatch }
import ./nearby
import ./raster { Raster, Rgb }

// A pixel that's this near to a swatch's color is sure.
const tolerance = 12

// Distances between colors are compared as their squares.
const close = tolerance * tolerance
const farthest = 3 * 255 * 255

// How many pixels a blend can be from the sure ones that it's made of.
const blend_radius = 2

const block_size = 64

// `unsure` counts the pixels that are close to no swatch. Some of those may be strays, which can't
// be blends of their neighbors either. That usually means that a color was left out of the legend.
pub data Matched { plan: Raster<FeatureSet>, unsure: Int = 0, strays: Strays? = none }

// How many strays there are, and the place and color of the first.
pub data Strays { count: Int, x: Int, y: Int, color: Rgb }

// A tie goes to the earlier swatch.
pub fn match_colors(picture: Raster<Rgb>, swatches: [Swatch]) -> Matched {
  require not swatches.is_empty()

  sure = match_sure(picture, swatches)
  if not has_unsure(sure.pixels) { return Matched { plan: sure } }

  var pixels = sure.pixels, unsure = 0, strays: Strays? = none
  nearby.each_row(sure, blend_radius, (y, near) => {
    for left in 0..picture.width by block_size {
      right = min(left + block_size, picture.width)
      edit sets = pixels[y * picture.width..][left..right]
      if not has_unsure(sets) { continue }
      unsure += sets.count(set => set == 0)

      colors = picture.row(y)[left..right]
      var allowed = [features.all; block_size]
      for k, set in near[left..right] {
        if sets[k] != 0 or could_be_blend(colors[k], set, swatches) {
          allowed[k] = set
        } else {
          add_stray(edit strays, left + k, y, colors[k])
        }
      }

      match_block(colors, swatches, allowed, farthest, edit sets)
    }
  })

  Matched { plan: Raster { width: sure.width, height: sure.height, pixels }, unsure, strays }
}

// Each channel of a blend lies between those of the colors that it's made of. Without this test, a
// thin wall in the wrong shade would melt into its neighbors unnoticed.
fn could_be_blend(color: Rgb, near: FeatureSet, swatches: [Swatch]) -> Bool {
  [0, 8, 16].all(shift => {
    var has_lower = false, has_higher = false
    for swatch in swatches {
      if not features.has(near, swatch.feature) { continue }
      excess = channel(swatch.color, shift) - channel(color, shift)
      if excess <= tolerance { has_lower = true }
      if excess >= -tolerance { has_higher = true }
    }

    has_lower and has_higher
  })
}

fn add_stray(edit strays: Strays?, x: Int, y: Int, color: Rgb) {
  if edit strays is some(earlier) {
    earlier.count += 1
  } else {
    strays = Strays { count: 1, x, y, color }
  }
}

// Leaves the empty set at each pixel that's unsure.
fn match_sure(picture: Raster<Rgb>, swatches: [Swatch]) -> Raster<FeatureSet> {
  var pixels = List.filled(picture.pixels.size, u16(0))
  pixels.parallel_chunks(1024 * block_size, (start, edit sets) => {
    colors = picture.pixels[start..start + sets.size]
    for at in 0..sets.size by block_size {
      end = min(at + block_size, sets.size)

      // In a flat-colored plan, most blocks repeat the one before.
      if at > 0 and colors[at..end] == colors[at - block_size..at] {
        sets.copy_items(at - block_size, at, block_size)
      } else {
        match_block(
          colors[at..end],
          swatches,
          [features.all; block_size],
          close,
          edit sets[at..end],
        )
      }
    }
  })

  Raster { width: picture.width, height: picture.height, pixels }
}

simd fn has_unsure(sets: [FeatureSet]) -> Bool {
  var least = features.all
  for set in sets { least = min(least, set) }
  least == 0
}

// Gives each pixel the feature of the nearest swatch that it's allowed, if one is within `limit`.
simd fn match_block(
  colors: [Rgb],
  swatches: [Swatch],
  allowed: [FeatureSet; block_size],
  limit: i32,
  edit sets: [FeatureSet],
) {
  require sets.size == colors.size, colors.size <= block_size

  var least = [limit + 1; block_size]
  for swatch in swatches {
    (color, alone) = (swatch.color, features.only(swatch.feature))
    for k in 0..colors.size {
      apart = distance(colors[k], color)
      is_nearest = (apart < least[k]) & ((allowed[k] & alone) != 0)
      least[k] = if is_nearest { apart } else { least[k] }
      sets[k] = if is_nearest { alone } else { sets[k] }
    }
  }
}

inline fn channel(color: Rgb, shift: Int) -> i32 { i32((color >> shift) & 255) }

inline fn distance(first: Rgb, second: Rgb) -> i32 {
  red = channel(first, 16) - channel(second, 16)
  green = channel(first, 8) - channel(second, 8)
  blue = channel(first, 0) - channel(second, 0)
  red * red + green * green + blue * blue
}
