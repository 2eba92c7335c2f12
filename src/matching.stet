// Matches every pixel of the plan to a color of the legend.
//
// The nearest color isn't always right. A drawing program blends colors along an edge, and a blend
// of red and blue would become a sliver of the legend's purple. So a pixel that's close to no color
// of the legend chooses only among the features that are close to it on the plan. So does a
// smoothed edge, which is a thin blend that happens to be close to a color of the legend.
import ./features { FeatureSet }
import ./legend { Swatch }
import ./nearby
import ./raster { Raster, Rgb }

// A pixel that's this near to a swatch's color is sure, unless it's a smoothed edge.
const tolerance = 12

// Distances between colors are compared as their squares.
const close = tolerance * tolerance
const farthest = 3 * 255 * 255

// How many pixels a blend can be from the sure ones that it's made of.
const blend_radius = 2

const block_size = 64

// Each core looks for smoothed edges in this many rows at a time.
const band_rows = 256

// `unsure` counts the smoothed edges and the pixels that are close to no swatch. Some of those may
// be strays, which can't be blends of their sure neighbors. That usually means that a color was
// left out of the legend.
pub data Matched { plan: Raster<FeatureSet>, unsure: Int = 0, strays: Strays? = none }

// How many strays there are, and the place and color of the first.
pub data Strays { count: Int, x: Int, y: Int, color: Rgb }

// A tie goes to the earlier swatch.
pub fn match_colors(picture: Raster<Rgb>, swatches: [Swatch]) -> Matched {
  require not swatches.is_empty()

  sure = match_sure(picture, swatches)
  if not has_unsure(sure.pixels) { return Matched { plan: sure } }

  var pixels = sure.pixels, unsure = 0, strays: Strays? = none
  nearby.each_row(sure, blend_radius, (y, near) => {
    for left in 0..picture.width by block_size {
      right = min(left + block_size, picture.width)
      edit sets = pixels[y * picture.width..][left..right]
      if not has_unsure(sets) { continue }
      unsure += sets.count(set => set == 0)

      colors = picture.row(y)[left..right]
      var allowed = [features.all; block_size]
      for k, set in near[left..right] {
        if sets[k] != 0 or could_be_blend(colors[k], set, swatches) {
          allowed[k] = set
        } else {
          add_stray(edit strays, left + k, y, colors[k])
        }
      }

      match_block(colors, swatches, allowed, farthest, edit sets)
    }
  })

  Matched { plan: Raster { width: sure.width, height: sure.height, pixels }, unsure, strays }
}

// Each channel of a blend lies between those of the colors that it's made of. Without this test, a
// thin wall in the wrong shade would melt into its neighbors unnoticed.
fn could_be_blend(color: Rgb, near: FeatureSet, swatches: [Swatch]) -> Bool {
  [0, 8, 16].all(shift => {
    var has_lower = false, has_higher = false
    for swatch in swatches {
      if not features.has(near, swatch.feature) { continue }
      excess = channel(swatch.color, shift) - channel(color, shift)
      if excess <= tolerance { has_lower = true }
      if excess >= -tolerance { has_higher = true }
    }

    has_lower and has_higher
  })
}

fn add_stray(edit strays: Strays?, x: Int, y: Int, color: Rgb) {
  if edit strays is some(earlier) {
    earlier.count += 1
  } else {
    strays = Strays { count: 1, x, y, color }
  }
}

// Leaves the empty set at each pixel that's unsure.
fn match_sure(picture: Raster<Rgb>, swatches: [Swatch]) -> Raster<FeatureSet> {
  var named = match_close(picture, swatches)

  // Every pixel is judged before any loses its name.
  var smoothed = List.filled(picture.height, List<u16>())
  smoothed.parallel_chunks(band_rows, (top, edit band) => {
    var mixes = Mixes { swatches }
    for k in 0..band.size {
      band[k] = smoothed_columns(picture, named, top + k, edit mixes)
    }
  })

  for y, columns in smoothed {
    for x in columns { named.pixels[y * picture.width + x] = 0 }
  }

  named
}

// Where a row has smoothed edges: pixels that are in no two-by-two block of their own feature, and
// whose color is a mix of two other features nearby.
fn smoothed_columns(
  picture: Raster<Rgb>,
  named: Raster<FeatureSet>,
  y: Int,
  edit mixes: Mixes,
) -> List<u16> {
  (colors, row) = (picture.row(y), named.row(y))

  // The pixel at x can be in the blocks at x and x + 1. None reaches past the plan's sides.
  var blocks = List.filled(row.size + 1, u16(0))
  for other_y in [y - 1, y + 1] {
    if 0 <= other_y < named.height {
      add_blocks(edit blocks[1..row.size], row, named.row(other_y))
    }
  }

  var columns = List<u16>()
  for x, own in row {
    if own == 0 or (blocks[x] | blocks[x + 1]) != 0 { continue }
    others = nearby.around(named, x, y, blend_radius) & ~own
    if mixes.has(colors[x], others) { columns.push(u16(x)) }
  }

  columns
}

// Adds the feature of each two-by-two block of these rows whose pixels all have the same one.
simd fn add_blocks(edit blocks: [FeatureSet], row: [FeatureSet], other: [FeatureSet]) {
  require row.size == blocks.size + 1, other.size == row.size

  for x in 0..blocks.size { blocks[x] |= row[x] & row[x + 1] & other[x] & other[x + 1] }
}

// A long legend has many pairs of colors to try, and a line asks the same thing at every pixel. So
// the answers are kept.
type Mixes { swatches: [Swatch], answers: Map<(Rgb, FeatureSet), Bool> = Map() }

// Whether a color is close to a mix of the swatches of two different features in a set.
fn Mixes.has(edit self, color: Rgb, set: FeatureSet) -> Bool {
  if set.count_ones() < 2 { return false }
  if @answers.get((color, set)) is some(known) { return known }

  ends = @swatches.filter(swatch => features.has(set, swatch.feature))
  is_mix = ends.any(first => ends.any(second => {
    first.feature < second.feature and is_close_to_stretch(color, first.color, second.color)
  }))

  @answers[(color, set)] = is_mix
  is_mix
}

// Whether a color is close to the straight stretch between two others, which stops at them.
fn is_close_to_stretch(color: Rgb, start: Rgb, end: Rgb) -> Bool {
  // This is how far along the stretch the color lies, times the stretch's length.
  along = [0, 8, 16].sum(shift => {
    origin = channel(start, shift)
    Int((channel(color, shift) - origin) * (channel(end, shift) - origin))
  })

  length_squared = Int(distance(start, end))
  if along <= 0 { return distance(color, start) <= close }
  if along >= length_squared { return distance(color, end) <= close }

  // This is Pythagoras's theorem, multiplied through so that nothing is rounded.
  distance(color, start) * length_squared - along * along <= close * length_squared
}

// Leaves the empty set at each pixel that's close to no swatch.
fn match_close(picture: Raster<Rgb>, swatches: [Swatch]) -> Raster<FeatureSet> {
  var pixels = List.filled(picture.pixels.size, u16(0))
  pixels.parallel_chunks(1024 * block_size, (start, edit sets) => {
    colors = picture.pixels[start..start + sets.size]
    for at in 0..sets.size by block_size {
      end = min(at + block_size, sets.size)

      // In a flat-colored plan, most blocks repeat the one before.
      if at > 0 and colors[at..end] == colors[at - block_size..at] {
        sets.copy_items(at - block_size, at, block_size)
      } else {
        match_block(
          colors[at..end],
          swatches,
          [features.all; block_size],
          close,
          edit sets[at..end],
        )
      }
    }
  })

  Raster { width: picture.width, height: picture.height, pixels }
}

simd fn has_unsure(sets: [FeatureSet]) -> Bool {
  var least = features.all
  for set in sets { least = min(least, set) }
  least == 0
}

// Gives each pixel the feature of the nearest swatch that it's allowed, if one is within `limit`.
simd fn match_block(
  colors: [Rgb],
  swatches: [Swatch],
  allowed: [FeatureSet; block_size],
  limit: i32,
  edit sets: [FeatureSet],
) {
  require sets.size == colors.size, colors.size <= block_size

  var least = [limit + 1; block_size]
  for swatch in swatches {
    (color, alone) = (swatch.color, features.only(swatch.feature))
    for k in 0..colors.size {
      apart = distance(colors[k], color)
      is_nearest = (apart < least[k]) & ((allowed[k] & alone) != 0)
      least[k] = if is_nearest { apart } else { least[k] }
      sets[k] = if is_nearest { alone } else { sets[k] }
    }
  }
}

inline fn channel(color: Rgb, shift: Int) -> i32 { i32((color >> shift) & 255) }

inline fn distance(first: Rgb, second: Rgb) -> i32 {
  red = channel(first, 16) - channel(second, 16)
  green = channel(first, 8) - channel(second, 8)
  blue = channel(first, 0) - channel(second, 0)
  red * red + green * green + blue * blue
}
