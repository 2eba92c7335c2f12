// Matches every pixel of the plan to a color of the legend.
//
// The nearest color isn't always right. A drawing program blends colors along an edge, and a blend
// of red and blue would become a sliver of the legend's purple. So a pixel that's close to no color
// of the legend chooses only among the features that are close to it on the plan. So does a
// smoothed edge, which is a thin blend that happens to be close to a color of the legend.
import ./bands { Band, Banded, ColorRun }
import ./features { FeatureSet }
import ./legend { Swatch }
import ./raster { Rgb }
import ./runs { Plan, Rows, Run }
import ./shades { Mixes, lanes }
import ./window { Window }

// How many pixels a blend can be from the sure ones that it's made of.
const blend_radius = 2

// A blend depends on the sure pixels near it, and whether they're sure on the pixels near them.
expect bands.overlap == 2 * blend_radius

// `unsure` counts the smoothed edges and the pixels that are close to no swatch. Some of those may
// be strays, which can't be blends of their sure neighbors. That usually means that a color was
// left out of the legend.
pub data Matched { plan: Plan, unsure: Int = 0, strays: Strays? = none }

pub data MatchedBand { rows: Rows<Run> = Rows {}, unsure: Int = 0, strays: Strays? = none }

// How many strays there are, and the place and color of the first.
pub data Strays { count: Int, x: Int, y: Int, color: Rgb }

fn add_strays(edit strays: Strays?, later: Strays) {
  if edit strays is some(earlier) { earlier.count += later.count } else { strays = later }
}

pub fn join(take picture: Banded<MatchedBand>) -> Matched {
  var matched = Matched { plan: Plan { width: picture.width, height: picture.height, bands: [] } }
  for band in take picture.bands {
    matched.unsure += band.unsure
    if band.strays is some(strays) { add_strays(edit matched.strays, strays) }
    matched.plan.bands.push(band.rows)
  }

  matched
}

// The band is matched as if it were a whole picture, which is right for all but its overlap.
pub fn match_band(band: Band, swatches: [Swatch]) -> MatchedBand {
  require not swatches.is_empty()

  sure = without_smoothed(band, match_close(band.rows, swatches), swatches)
  spec picture = runs.picture_of(sure, band.width)
  var window = Window(band.width, sure.count(), blend_radius, proof_only(picture), 0)
  var matched = MatchedBand {}, rough = RoughMatches {}
  for newest in 0..sure.count() {
    window.add(newest, sure.row(newest), (n, columns) => {
      y = band.first() + n
      if not band.top <= y < band.bottom { return }
      rough.collect(band.rows.row(n), sure.row(n), columns)
      rough.settle(swatches, y, edit matched)
    })
  }

  matched.rows.items.shrink_to_fit()
  matched
}

// Leaves the empty set at each pixel that's close to no swatch.
simd fn match_close(picture: Rows<ColorRun>, swatches: [Swatch]) -> Rows<Run> {
  size = picture.items.size
  var colors = picture.items.map(run => run.color), sets = List.filled(size.round_up(lanes), u16(0))
  colors.grow_to(sets.size, 0)
  for at in 0..sets.size by lanes {
    found = shades.nearest(block(colors, at), swatches, [features.all; lanes], shades.close)
    sets[at..at + lanes].copy_from(found)
  }

  var named = List.filled(size, Run { end: 0, set: 0 }), starts: List<Size> = [0], count = 0
  for y in 0..picture.count() {
    var last = -1
    for n in picture.starts[y]..picture.starts[y + 1] {
      count += Int(sets[n] != last)
      named[count - 1] = Run { end: u16(picture.items[n].end), set: sets[n] }
      last = sets[n]
    }

    starts.push(count)
  }

  named.truncate(count)
  Rows { items: named, starts }
}

inline fn block<T: Plain>(items: [T], at: Size) -> [T; lanes] {
  var found = [items[at]; lanes]
  found.copy_from(items[at..at + lanes])
  found
}

// Takes the names from smoothed edges: pixels that are in no two-by-two block of their own feature,
// and whose color is a mix of two other features nearby.
fn without_smoothed(band: Band, named: Rows<Run>, swatches: [Swatch]) -> Rows<Run> {
  var sure = Rows<Run> {}, mixes = Mixes(swatches), smoothed = List<Run>(), kept = List<Run>()
  sure.items.reserve(named.items.size)
  nothing = [Run { end: u16(band.width), set: 0 }]
  for y in 0..named.count() {
    var around = [Walk { row: nothing }; 2 * blend_radius + 1]
    for near_y in max(y - blend_radius, 0)..min(y + blend_radius + 1, named.count()) {
      around[near_y - y + blend_radius].row = named.row(near_y)
    }

    (row, colors) = (named.row(y), band.rows.row(y))
    var color = 0
    smoothed.clear()
    (above, below) = (around[blend_radius - 1].row, around[blend_radius + 1].row)
    each_thin_stretch(above, row, below, (start, end, own) => {
      var left = start
      while left < end {
        while colors[color].end <= left { color += 1 }
        var near = Near { right: min(end, colors[color].end) }
        for edit walk in around { walk.look(left, edit near) }
        if mixes.has(colors[color].color, near.set & ~own) {
          runs.add(edit smoothed, u16(left), 0)
          runs.add(edit smoothed, u16(near.right), own)
        }

        left = near.right
      }
    })

    if smoothed.is_empty() {
      sure.push(row)
    } else {
      runs.add(edit smoothed, u16(band.width), 0)
      runs.subtract(row, smoothed, edit kept)
      sure.push(kept)
    }
  }

  sure
}

// Visits the start, end and set of each stretch of named pixels that's in no two-by-two block.
inline fn each_thin_stretch(
  above: [Run],
  row: [Run],
  below: [Run],
  visit: fn(Int, Int, FeatureSet),
) {
  var start = 0, over: Size = 0, under: Size = 0
  for run in row {
    var x = if run.set == 0 { Int(run.end) } else { start }
    while x < run.end {
      while above[over].end <= x { over += 1 }
      var end = Int(min(run.end, above[over].end))
      if not makes_block(above, over, start, run) {
        under = runs.seek(below, under, x)
        end = min(end, below[under].end)
        if not makes_block(below, under, start, run) { visit(x, end, run.set) }
      }

      x = end
    }

    start = run.end
  }
}

// Whether run `n` of the next row has the same feature as a run, and shares two of its columns.
inline fn makes_block(other: [Run], n: Size, start: Int, run: Run) -> Bool {
  if other[n].set != run.set { return false }
  min(run.end, other[n].end) - max(start, if n == 0 { 0 } else { Int(other[n - 1].end) }) >= 2
}

// The features near a pixel, which are the same for those after it as far as `right`.
type Near { set: FeatureSet = 0, right: Int }

// Goes along a row from left to right.
type Walk { row: [Run], at: Size = 0 }

// Adds the features that this row has within the radius of column `x`.
inline fn Walk.look(edit self, x: Int, edit near: Near) {
  @at = runs.seek(@row, @at, x - blend_radius)
  near.right = min(near.right, @row[@at].end + blend_radius)
  for run in @row[@at..] {
    near.set |= run.set
    if run.end > x + blend_radius {
      near.right = min(near.right, run.end - blend_radius)
      break
    }
  }
}

// A row whose unsure stretches are waiting for their features. Each is a run of its own in `row`,
// with the empty set, and has its color and the sure features near it in the other lists.
type RoughMatches {
  row: List<Run> = [],
  colors: List<Rgb> = [],
  near: List<FeatureSet> = [],
  settled: List<Run> = [],
}

// `columns` has the sure features within the radius of each pixel, straight above and below it.
fn RoughMatches.collect(edit self, colors: [ColorRun], sure: [Run], columns: [Run]) {
  @row.clear()
  @colors.clear()
  @near.clear()
  var walk = Walk { row: columns }, color = 0, left = 0
  for run in sure {
    while run.set == 0 and left < run.end {
      while colors[color].end <= left { color += 1 }
      var near = Near { right: min(run.end, colors[color].end) }
      walk.look(left, edit near)
      @row.push(Run { end: u16(near.right), set: 0 })
      @colors.push(colors[color].color)
      @near.push(near.set)
      left = near.right
    }

    if run.set != 0 { @row.push(run) }
    left = run.end
  }

  @colors.grow_to(@colors.size.round_up(lanes), 0)
  @near.grow_to(@colors.size, 0)
}

// Gives each stretch the nearest of the features that it could be a blend of. One that's no blend
// takes the nearest in the whole legend, or a thin wall in the wrong shade would melt into its
// neighbors unnoticed.
simd fn RoughMatches.settle(edit self, swatches: [Swatch], y: Int, edit matched: MatchedBand) {
  @settled.clear()
  var sets = [u16(0); lanes], blends: u16 = 0, next = 0, start = 0
  for run in @row {
    var set = run.set
    if set == 0 {
      lane = next % lanes
      if lane == 0 { (sets, blends) = @match_block(next, swatches) }
      set = sets[lane]
      matched.unsure += run.end - start
      if ((blends >> lane) & 1) == 0 {
        add_strays(edit matched.strays, Strays {
          count: run.end - start,
          x: start,
          y,
          color: @colors[next],
        })
      }

      next += 1
    }

    runs.add(edit @settled, run.end, set)
    start = run.end
  }

  matched.rows.push(@settled)
}

// Returns the features of the stretches from `first` on, and a bit for each that's a blend.
inline fn RoughMatches.match_block(
  self,
  first: Size,
  swatches: [Swatch],
) -> ([FeatureSet; lanes], u16) {
  colors = block(@colors, first)
  var allowed = block(@near, first)
  blends = shades.blends(colors, swatches, allowed)
  for k in 0..lanes {
    allowed[k] = if ((blends >> k) & 1) == 1 { allowed[k] } else { features.all }
  }

  (shades.nearest(colors, swatches, allowed, shades.farthest), blends)
}
