// Matches every pixel of the plan to a color of the legend.
//
// The nearest color isn't always right. A drawing program blends colors along an edge, and a blend
// of red and blue would become a sliver of the legend's purple. So a pixel that's close to no color
// of the legend chooses only among the features that are close to it on the plan. So does a
// smoothed edge, which is a thin blend that happens to be close to a color of the legend.
import ./bands { Band, Banded, ColorRun }
import ./features { FeatureSet }
import ./legend { Swatch }
import ./raster { Rgb }
import ./runs { Plan, Rows, Run }
import ./shades { Mixes, lanes }
import ./window { Window }

// How many pixels a blend can be from the sure ones that it's made of.
const blend_radius = 2

// A blend depends on the sure pixels near it, and whether they're sure on the pixels near them.
expect bands.overlap == 2 * blend_radius

// `unsure` counts the smoothed edges and the pixels that are close to no swatch. Some of those may
// be strays, which can't be blends of their sure neighbors. That usually means that a color was
// left out of the legend.
pub data Matched { plan: Plan, unsure: Int = 0, strays: Strays? = none }

pub data MatchedBand { rows: Rows<Run> = Rows {}, unsure: Int = 0, strays: Strays? = none }

// How many strays there are, and the place and color of the first.
pub data Strays { count: Int, x: Int, y: Int, color: Rgb }

fn add_strays(edit strays: Strays?, later: Strays) {
  if edit strays is some(earlier) { earlier.count += later.count } else { strays = later }
}

pub fn join(take picture: Banded<MatchedBand>) -> Matched {
  var matched = Matched { plan: Plan { width: picture.width, height: picture.height, bands: [] } }
  for band in take picture.bands {
    matched.unsure += band.unsure
    if band.strays is some(strays) { add_strays(edit matched.strays, strays) }
    matched.plan.bands.push(band.rows)
  }

  matched
}

// The band is matched as if it were a whole picture, which is right for all but its overlap.
pub fn match_band(band: Band, swatches: [Swatch]) -> MatchedBand {
  require not swatches.is_empty()

  sure = without_smoothed(band, match_close(band.rows, swatches), swatches)
  var matched = MatchedBand {}, window = Window(band.width, sure.count(), blend_radius)
  var rough = RoughMatches {}
  for newest in 0..sure.count() {
    window.add(newest, sure.row(newest), (n, columns) => {
      y = band.first() + n
      if not band.top <= y < band.bottom { return }
      rough.collect(band.rows.row(n), sure.row(n), columns)
      rough.settle(swatches, y, edit matched)
    })
  }

  matched.rows.items.shrink_to_fit()
  matched
}

// Leaves the empty set at each pixel that's close to no swatch.
simd fn match_close(picture: Rows<ColorRun>, swatches: [Swatch]) -> Rows<Run> {
  var sets = List<FeatureSet>()
  for block in picture.items.chunks(lanes) {
    var colors = [u32(0); lanes]
    for k, run in block { colors[k] = run.color }
    sets.extend(shades.nearest(colors, swatches, [features.all; lanes], shades.close))
  }

  var named = Rows<Run> {}, row = List<Run>()
  for y in 0..picture.count() {
    row.clear()
    for n, run in picture.row(y) { runs.add(edit row, run.end, sets[picture.starts[y] + n]) }
    named.push(row)
  }

  named
}

// Takes the names from smoothed edges: pixels that are in no two-by-two block of their own feature,
// and whose color is a mix of two other features nearby.
fn without_smoothed(band: Band, named: Rows<Run>, swatches: [Swatch]) -> Rows<Run> {
  var sure = Rows<Run> {}, mixes = Mixes(swatches)
  var window = Window(band.width, named.count(), blend_radius)
  nothing: List<Run> = [Run { end: u16(band.width), set: 0 }]
  var above = copy nothing, below = List<Run>()
  var blocks = List<Run>(), thin = List<Run>(), smoothed = List<Run>(), kept = List<Run>()
  for newest in 0..named.count() {
    window.add(newest, named.row(newest), (y, columns) => {
      row = named.row(y)
      find_blocks(
        row,
        if y + 1 < named.count() { named.row(y + 1) } else { nothing[..] },
        edit below,
      )
      runs.unite(above, below, edit blocks)
      swap(edit above, edit below)
      runs.subtract(row, blocks, edit thin)

      smoothed.clear()
      var around = Surroundings { colors: band.rows.row(y), columns }, start: u16 = 0
      for run in thin {
        if run.set != 0 {
          around.each_stretch(start, run.end, (left, right, color, near) => {
            if not mixes.has(color, near & ~run.set) { return }
            runs.add(edit smoothed, left, 0)
            runs.add(edit smoothed, right, run.set)
          })
        }

        start = run.end
      }

      runs.add(edit smoothed, u16(band.width), 0)
      runs.subtract(row, smoothed, edit kept)
      sure.push(kept)
    })
  }

  sure
}

// Keeps the pixels that are in a two-by-two block of one feature, within these two rows.
fn find_blocks(row: [Run], below: [Run], edit blocks: List<Run>) {
  runs.combine(row, below, edit blocks, (one, other) => one & other)
  var start = 0
  for edit run in blocks {
    if run.end - start < 2 { run.set = 0 }
    start = run.end
  }
}

// Walks along a row from left to right. `columns` has the features within the radius of each pixel,
// straight above and below it.
type Surroundings { colors: [ColorRun], columns: [Run], color: Size = 0, column: Size = 0 }

// Cuts the pixels from `start` up to `end` into stretches that have one color, and one set of
// features near them.
inline fn Surroundings.each_stretch(
  edit self,
  start: u16,
  end: u16,
  visit: fn(u16, u16, Rgb, FeatureSet),
) {
  var left = Int(start)
  while left < end {
    while @colors[@color].end <= left { @color += 1 }
    while @columns[@column].end <= left - blend_radius { @column += 1 }
    var right = min(Int(min(end, @colors[@color].end)), @columns[@column].end + blend_radius)
    var near: FeatureSet = 0
    for run in @columns[@column..] {
      near |= run.set
      if run.end > left + blend_radius {
        right = min(right, run.end - blend_radius)
        break
      }
    }

    visit(u16(left), u16(right), @colors[@color].color, near)
    left = right
  }
}

// A row whose unsure stretches are waiting for their features. Each is a run of its own in `row`,
// with the empty set, and has its color and the sure features near it in the other lists.
type RoughMatches {
  row: List<Run> = [],
  colors: List<Rgb> = [],
  near: List<FeatureSet> = [],
  settled: List<Run> = [],
}

fn RoughMatches.collect(edit self, colors: [ColorRun], sure: [Run], columns: [Run]) {
  @row.clear()
  @colors.clear()
  @near.clear()
  var around = Surroundings { colors, columns }, start: u16 = 0
  for run in sure {
    if run.set != 0 {
      @row.push(run)
    } else {
      around.each_stretch(start, run.end, (_, end, color, near) => {
        @row.push(Run { end, set: 0 })
        @colors.push(color)
        @near.push(near)
      })
    }

    start = run.end
  }

  @colors.grow_to(@colors.size.round_up(lanes), 0)
  @near.grow_to(@colors.size, 0)
}

// Gives each stretch the nearest of the features that it could be a blend of. One that's no blend
// takes the nearest in the whole legend, or a thin wall in the wrong shade would melt into its
// neighbors unnoticed.
simd fn RoughMatches.settle(edit self, swatches: [Swatch], y: Int, edit matched: MatchedBand) {
  @settled.clear()
  var sets = [u16(0); lanes], blends: u16 = 0, next = 0, start = 0
  for run in @row {
    var set = run.set
    if set == 0 {
      lane = next % lanes
      if lane == 0 { (sets, blends) = @match_block(next, swatches) }
      set = sets[lane]
      matched.unsure += run.end - start
      if ((blends >> lane) & 1) == 0 {
        add_strays(edit matched.strays, Strays {
          count: run.end - start,
          x: start,
          y,
          color: @colors[next],
        })
      }

      next += 1
    }

    runs.add(edit @settled, run.end, set)
    start = run.end
  }

  matched.rows.push(@settled)
}

// Returns the features of the stretches from `first` on, and a bit for each that's a blend.
inline fn RoughMatches.match_block(
  self,
  first: Size,
  swatches: [Swatch],
) -> ([FeatureSet; lanes], u16) {
  var colors = [u32(0); lanes], allowed = [u16(0); lanes]
  colors.copy_from(@colors[first..first + lanes])
  allowed.copy_from(@near[first..first + lanes])
  blends = shades.blends(colors, swatches, allowed)
  for k in 0..lanes {
    allowed[k] = if ((blends >> k) & 1) == 1 { allowed[k] } else { features.all }
  }

  (shades.nearest(colors, swatches, allowed, shades.farthest), blends)
}
