// Matches every pixel of the plan to a color of the legend.
//
// The nearest color isn't always right. A drawing program blends colors along an edge, and a blend
// of red and blue would become a sliver of the legend's purple. So a pixel that's close to no color
// of the legend chooses only among the features that are close to it on the plan. So does a
// smoothed edge, which is a thin blend that happens to be close to a color of the legend.
part proofs/matching

import ./bands { Band, Banded, ColorRun, color_start }
import ./close_colors
import ./color_rules { Drawing, drawing_of, is_drawn_row }
import ./doubts { Doubts, Misread, Strays }
import ./features { Feature, FeatureSet }
import ./legend { Swatch }
import ./pictures { Picture }
import ./raster { Rgb, Side }
import ./runs { Plan, Rows, Run, is_row, set_at, start_of, width_of }
import ./shades { Mixes, block, lanes }
import ./window { Window }

// How many pixels a blend can be from the sure ones that it's made of.
const blend_radius = 2

// A blend depends on the sure pixels near it, and whether they're sure on the pixels near them.
expect bands.overlap == 2 * blend_radius

pub type Matched { pub readonly plan: Plan, pub readonly doubts: Doubts }
  claim @plan.picture().is_full()

// The band's own rows, in which each pixel has one feature.
pub type MatchedBand { width: Side, height: Side, number: Size, rows: Rows<Run>, doubts: Doubts }
  claim is_full_band(@rows, @width, @height, @number)

spec fn is_full_band(rows: Rows<Run>, width: Int, height: Int, number: Int) -> Bool {
  opaque

  runs.is_band(rows, width, height, number)
    and every y in 0..rows.starts.size - 1 { is_full_row(rows.line(y), width) }
}

spec fn is_full_row(row: [Run], width: Int) -> Bool {
  every x in 0..width { features.is_single(set_at(row, x)) }
}

// The bands come from several cores, so it checks that they're all there, and in order.
pub fn join(take picture: Banded<MatchedBand>) -> Matched {
  require picture.bands.size == picture.height.ceil_div(runs.band_rows)
  require every n in 0..picture.bands.size {
    picture.bands[n].is_band_of(picture.width, picture.height, n)
  }

  claim result.plan.width == picture.width, result.plan.height == picture.height
  claim every n, band in picture.bands { result.plan.bands.get(n) == band.rows }
  claim (result.doubts.strays is not none)
    == any band in picture.bands { band.doubts.strays is not none }
  claim (result.doubts.misread is not none)
    == any band in picture.bands { band.doubts.misread is not none }

  spec given = picture.bands
  (width, height) = (picture.width, picture.height)
  var all = List<Rows<Run>>(), doubts = Doubts {}
  for n, band in take picture.bands {
    invariant all.size == n, every k in 0..n { all[k] == given[k].rows }

    // No band's warning is dropped.
    invariant (doubts.strays is not none) == any k in 0..n { given[k].doubts.strays is not none }
    invariant (doubts.misread is not none) == any k in 0..n { given[k].doubts.misread is not none }

    doubts.add(band.doubts)
    all.push(band.into_rows())
  }

  plan = Plan(width, height, all)
  prove every y in 0..height { is_full_row(plan.line(y), width) }

  Matched { plan, doubts }
}

fn MatchedBand.is_band_of(self, width: Side, height: Side, number: Int) -> Bool {
  @width == width and @height == height and @number == number
}

fn MatchedBand.into_rows(take self) -> Rows<Run> { take @rows }

// Whether some runs have the features that the rules give to row `y`.
pub spec fn is_matched_row(row: [Run], drawing: Drawing, y: Int) -> Bool {
  is_row(row, drawing.width)
    and every x in 0..drawing.width { set_at(row, x) == drawing.matched(x, y) }
}

pub spec fn has_stray(drawing: Drawing, top: Int, bottom: Int) -> Bool {
  any y in top..bottom {
    any x in 0..drawing.width { drawing.is_stray(x, y) }
  }
}

pub spec fn has_misread(drawing: Drawing, line: Feature?, top: Int, bottom: Int) -> Bool {
  line is some(feature) and any y in top..bottom {
    any x in 0..drawing.width { drawing.is_misread(feature, x, y) }
  }
}

// The band is matched as if it were a whole picture, which is right for all but its overlap.
pub fn match_band(band: Band, swatches: [Swatch], line: Feature?) -> MatchedBand {
  require not swatches.is_empty()
  spec drawing = drawing_of(band, swatches)
  spec own = band.top() - band.first()
  spec count = band.bottom() - band.top()
  claim result.is_band_of(band.width, band.height, band.number)
  claim every n in 0..count { is_matched_row(result.rows.line(n), drawing, own + n) }
  claim (result.doubts.strays is not none) == has_stray(drawing, own, own + count)
  claim (result.doubts.misread is not none) == has_misread(drawing, line, own, own + count)

  named = close_colors.name(band, swatches)
  sure = without_smoothed(band, named, swatches)
  var window =
    Window(band.width, sure.count(), blend_radius, blend_radius, proof_only(drawing.sure()), 0)
  var rows = Rows<Run> {}, doubts = Doubts {}, rough = RoughMatches {}, mixes = Mixes(swatches)
  (first, lag) = (band.first(), window.lag)
  for newest in 0..band.bottom() - first + lag {
    invariant window.is_at(drawing.sure(), blend_radius, blend_radius, 0, newest)
    invariant is_done(rows, doubts, drawing, own, max(newest - lag - own, 0))
    invariant (doubts.misread is not none) == has_misread(drawing, line, own, newest - lag)

    if newest < sure.count() { window.add(sure.row(newest)) } else { window.add_empty() }
    n = newest - lag
    if first + n < band.top() { continue }

    columns = window.union()
    proof near_by_columns(drawing.sure(), n, columns)
    rough.collect(band.rows.row(n), sure.row(n), columns, proof_only(drawing), proof_only(n))
    rough.settle(edit mixes, first + n, edit doubts, proof_only(drawing), proof_only(n))
    rows.push(rough.settled)

    // Only a smoothed pixel can lose its name, and most rows have none.
    proof if line is some(feature) {
      misread_in_row(drawing, feature, n, named.line(n), sure.line(n), rough.settled)
    }

    if line is some(feature) and named.row(n) != sure.row(n) {
      find_misread(named.row(n), rough.settled, feature, first + n, edit doubts)
    }
  }

  rows.items.shrink_to_fit()
  prove every n in 0..count { is_full_row(rows.line(n), band.width) } by {
    color_rules.every_pixel_is_matched(drawing, own + n)
  }

  MatchedBand { width: band.width, height: band.height, number: band.number, rows, doubts }
}

// Adds the pixels of row `y` that were named as the line, and were settled as something else.
fn find_misread(named: [Run], settled: [Run], line: Feature, y: Int, edit doubts: Doubts) {
  spec width = width_of(named)
  proved require is_row(named, width), is_row(settled, width)
  claim doubts.strays == old doubts.strays
  claim (doubts.misread is not none)
    == (old doubts.misread is not none or any x in 0..width {
      (set_at(named, x) & ~set_at(settled, x)) == features.only(line)
    })

  taken = runs.merged(named, settled, :difference)
  var start = 0
  for n, run in taken {
    invariant start == start_of(taken, n)
    invariant (doubts.misread is not none)
      == (old doubts.misread is not none
        or any x in 0..start { set_at(taken, x) == features.only(line) })

    proof runs.pixels_of_run(taken, n)
    if run.set == features.only(line) {
      doubts.add_misread(Misread { line, count: run.end - start, x: start, y })
    }

    start = run.end
  }
}

// The seams don't show: a band's own rows are matched as they would be in the whole picture.
pub proof fn band_in_the_whole(band: Band, whole: Drawing, y: Int) {
  spec drawing = drawing_of(band, whole.swatches)

  require whole.height() == band.height, drawing.is_part_of(whole, band.first())
  require band.top() <= y < band.bottom()

  claim every x in 0..whole.width {
    drawing.matched(x, y - band.first()) == whole.matched(x, y)
      and drawing.is_stray(x, y - band.first()) == whole.is_stray(x, y)
  }

  claim every x in 0..whole.width {
    drawing.named().at(x, y - band.first()) == whole.named().at(x, y)
  }

  prove every x in 0..whole.width {
    drawing.matched(x, y - band.first()) == whole.matched(x, y)
      and drawing.is_stray(x, y - band.first()) == whole.is_stray(x, y)
  } by {
    color_rules.far_from_a_cut(drawing, whole, band.first(), x, y - band.first())
  }
}

// Takes the names from smoothed edges: pixels that are in no two-by-two block of their own feature,
// and whose color is a mix of two other features nearby.
fn without_smoothed(band: Band, named: Rows<Run>, swatches: [Swatch]) -> Rows<Run> {
  spec drawing = drawing_of(band, swatches)
  proved require drawing.named().has_rows(named, drawing.height())
  claim drawing.sure().has_rows(result, drawing.height())

  var sure = Rows<Run> {}, mixes = Mixes(swatches), smoothed = List<Run>(), kept = List<Run>()
  sure.items.reserve(named.items.size)
  nothing = [Run { end: u16(band.width), set: 0 }]
  for y in 0..named.count() {
    invariant sure.is_closed(), drawing.sure().has_rows(sure, y), mixes.swatches == swatches

    var around = [Walk { row: nothing }; 2 * blend_radius + 1]
    for n in 0..around.size {
      near_y = y + n - blend_radius
      if 0 <= near_y < named.count() { around[n].row = named.row(near_y) }
    }

    row = named.row(y)
    find_smoothed(
      band.rows.row(y),
      edit around,
      edit mixes,
      edit smoothed,
      proof_only(drawing),
      proof_only(y),
    )
    if smoothed.is_empty() {
      sure.push(row)
    } else {
      runs.add(edit smoothed, u16(band.width), 0)
      runs.subtract(row, smoothed, edit kept)
      prove every set: u16 { (set & ~set) == 0 and (set & ~u16(0)) == set } by bits
      prove drawing.sure().has_row(y, kept)
      sure.push(kept)
    }
  }

  sure
}

// The rows within the radius of one, from the top down.
type Around = [Walk; 2 * blend_radius + 1]

// Makes a row that has just the names of the smoothed pixels, and stops after the last of them.
inline fn find_smoothed(
  colors: [ColorRun],
  edit around: Around,
  edit mixes: Mixes,
  edit smoothed: List<Run>,
  drawing: ProofOnly<Drawing>,
  y: ProofOnly<Int>,
) {
  proved require is_drawn_row(colors, drawing, y), mixes.swatches == drawing.swatches
  proved require is_around(around, drawing.named(), y, 0)
  claim has_smoothed(smoothed, drawing, y, drawing.width), mixes.swatches == drawing.swatches

  smoothed.clear()
  (above, row) = (around[blend_radius - 1].row, around[blend_radius].row)
  below = around[blend_radius + 1].row
  var start = 0, over: Size = 0, under: Size = 0, color: Size = 0
  for n, run in row {
    invariant start == start_of(row, n), mixes.swatches == drawing.swatches

    proof runs.pixels_of_run(row, n)
    var x = if run.set == 0 { Int(run.end) } else { start }
    while x < run.end {
      invariant has_smoothed(smoothed, drawing, y, x), is_around(around, drawing.named(), y, x)
      invariant start_of(above, over) <= x,
        start_of(below, under) <= x,
        color_start(colors, color) <= x

      while above[over].end <= x { over += 1 }
      var end = Int(min(run.end, above[over].end)), is_thin = false
      if not makes_block(above, over, start, run) {
        under = runs.seek(below, under, x)
        end = min(end, below[under].end)
        is_thin = not makes_block(below, under, start, run)
      }

      prove every at in x..end { is_thin != color_rules.is_in_block(drawing.named(), at, y) } by {
        block_of_runs(drawing.named(), at, y, -1, row, n, above, over)
        if not makes_block(above, over, start, run) {
          block_of_runs(drawing.named(), at, y, 1, row, n, below, under)
        }
      }

      if is_thin {
        add_mixes(
          x,
          end,
          run.set,
          colors,
          edit color,
          edit around,
          edit mixes,
          edit smoothed,
          drawing,
          y,
        )
      }

      x = end
    }

    start = run.end
  }
}

// Adds the mixes in a stretch of one name that's in no block. `color` is a place in `colors`.
inline fn add_mixes(
  start: Int,
  end: Int,
  own: FeatureSet,
  colors: [ColorRun],
  edit color: Size,
  edit around: Around,
  edit mixes: Mixes,
  edit smoothed: List<Run>,
  drawing: ProofOnly<Drawing>,
  y: ProofOnly<Int>,
) {
  spec named = drawing.named()
  proved require 0 <= start <= end <= drawing.width, is_drawn_row(colors, drawing, y)
  proved require every x in start..end {
    named.at(x, y) == own and not color_rules.is_in_block(named, x, y)
  }

  proved require has_smoothed(smoothed, drawing, y, start), is_around(around, named, y, start)
  proved require color_start(colors, color) <= start, mixes.swatches == drawing.swatches
  claim has_smoothed(smoothed, drawing, y, end), is_around(around, named, y, end)
  claim color_start(colors, color) <= end, mixes.swatches == drawing.swatches

  var left = start
  while left < end {
    invariant start <= left <= end
    invariant has_smoothed(smoothed, drawing, y, left), is_around(around, named, y, left)
    invariant color_start(colors, color) <= left, mixes.swatches == drawing.swatches

    while colors[color].end <= left { color += 1 }
    near = look_around(edit around, left, min(end, colors[color].end), proof_only(named), y)
    is_mix = mixes.has(colors[color].color, near.set & ~own)
    prove every x in left..near.right { drawing.is_smoothed(x, y) == is_mix }

    if is_mix {
      runs.add(edit smoothed, u16(left), 0)
      runs.add(edit smoothed, u16(near.right), own)
    }

    left = near.right
  }
}

// Whether run `n` of the next row has the same feature as a run, and shares two of its columns.
inline fn makes_block(other: [Run], n: Size, start: Int, run: Run) -> Bool {
  if other[n].set != run.set { return false }
  min(run.end, other[n].end) - max(start, if n == 0 { 0 } else { Int(other[n - 1].end) }) >= 2
}

// The features near a pixel, which are the same for those after it as far as `right`.
type Near { set: FeatureSet = 0, right: Int }

inline fn look_around(
  edit around: Around,
  x: Int,
  end: Int,
  named: ProofOnly<Picture>,
  y: ProofOnly<Int>,
) -> Near {
  proved require 0 <= x < end <= named.width, is_around(around, named, y, x)
  claim x < result.right <= end, is_around(around, named, y, x)
  claim every at in x..result.right { result.set == named.near(at, y, blend_radius) }

  var near = Near { right: end }
  for n in 0..around.size {
    invariant every at in x..near.right { has_rows_near(near.set, named, at, y - blend_radius, n) }

    spec before = near.set
    spec row = around[n].row
    around[n].look(x, edit near)
    prove every at in x..near.right {
      has_rows_near(near.set, named, at, y - blend_radius, n + 1)
    } by {
      one_more_row_near(before, near.set, named, at, y - blend_radius, n, row)
    }
  }

  prove every at in x..near.right { near.set == named.near(at, y, blend_radius) } by {
    features.same_features(near.set, named.near(at, y, blend_radius))
  }

  near
}

// Goes along a row from left to right.
type Walk { row: [Run], at: Size = 0 }

// Adds the features that this row has within the radius of column `x`.
inline fn Walk.look(edit self, x: Int, edit near: Near) {
  proved require is_row(@row, width_of(@row)), @can_look(x), 0 <= x < near.right <= width_of(@row)
  claim @row == old @row, @can_look(x), x < near.right <= old near.right
  claim every at in x..near.right { adds_near(near.set, old near.set, @row, at) }

  @at = runs.seek(@row, @at, x - blend_radius)
  near.right = min(near.right, @row[@at].end + blend_radius)
  spec var end: Int = @at
  for n in @at..@row.size {
    run = @row[n]
    near.set |= run.set
    spec end += 1
    if run.end > x + blend_radius {
      near.right = min(near.right, run.end - blend_radius)
      break
    }
  }

  prove every at in x..near.right { adds_near(near.set, old near.set, @row, at) } by {
    runs_near(near.set, old near.set, @row, @at, end, at)
  }
}

// A row whose unsure stretches are waiting for their features. Each is a run of its own in `row`,
// with the empty set, and has its color and the sure features near it in the other lists.
type RoughMatches {
  row: List<Run> = [],
  colors: List<Rgb> = [],
  near: List<FeatureSet> = [],
  settled: List<Run> = [],
  // For each run, and then for the end, how many unsure stretches come before it.
  places: ProofOnly<List<Int>> = proof_only([0]),
}

// `columns` has the sure features within the radius of each pixel, straight above and below it.
fn RoughMatches.collect(
  edit self,
  colors: [ColorRun],
  sure: [Run],
  columns: [Run],
  drawing: ProofOnly<Drawing>,
  y: ProofOnly<Int>,
) {
  proved require is_drawn_row(colors, drawing, y), drawing.sure().has_row(y, sure)
  proved require has_near(columns, drawing.sure(), y)
  claim @is_collected(drawing, y, drawing.width)

  @row.clear()
  @colors.clear()
  @near.clear()
  @places = proof_only([0])
  var walk = Walk { row: columns }, color: Size = 0, left = 0
  for n, run in sure {
    invariant left == start_of(sure, n), @is_collected(drawing, y, left), @is_unpadded()
    invariant walk.row == columns, walk.can_look(left), color_start(colors, color) <= left

    while run.set == 0 and left < run.end {
      invariant start_of(sure, n) <= left <= run.end,
        @is_collected(drawing, y, left),
        @is_unpadded()
      invariant walk.row == columns, walk.can_look(left), color_start(colors, color) <= left
      invariant run.set == 0 or left == start_of(sure, n)

      while colors[color].end <= left { color += 1 }
      var near = Near { right: min(run.end, colors[color].end) }
      walk.look(left, edit near)
      prove every x in left..near.right { near.set == drawing.sure().near(x, y, blend_radius) } by {
        features.same_features(near.set, drawing.sure().near(x, y, blend_radius))
      }

      @row.push(Run { end: u16(near.right), set: 0 })
      @colors.push(colors[color].color)
      @near.push(near.set)
      @places = proof_only(@places + [@colors.size])
      left = near.right
    }

    if run.set != 0 {
      @row.push(run)
      @places = proof_only(@places + [@colors.size])
    }

    left = run.end
  }

  @colors.grow_to(@colors.size.round_up(lanes), 0)
  @near.grow_to(@colors.size, 0)
}

// Gives each stretch the nearest of the features that it could be a blend of. One that's no blend
// takes the nearest in the whole legend, or a thin wall in the wrong shade would melt into its
// neighbors unnoticed. The row is `y` in its band, and `plan_y` in the whole plan.
simd fn RoughMatches.settle(
  edit self,
  edit mixes: Mixes,
  plan_y: Int,
  edit doubts: Doubts,
  drawing: ProofOnly<Drawing>,
  y: ProofOnly<Int>,
) {
  proved require @is_collected(drawing, y, drawing.width), mixes.swatches == drawing.swatches
  claim is_matched_row(@settled, drawing, y), mixes.swatches == drawing.swatches
  claim doubts.misread == old doubts.misread
  claim (doubts.strays is not none)
    == (old doubts.strays is not none or any x in 0..drawing.width { drawing.is_stray(x, y) })

  @settled.clear()
  var sets = [u16(0); lanes], blends: u16 = 0, next = 0, start = 0
  for n, run in @row {
    invariant start == start_of(@row, n), next == @places[n], is_row(@settled, start)
    invariant every x in 0..start { set_at(@settled, x) == drawing.matched(x, y) }
    invariant next % lanes == 0
      or is_block(sets, blends, @colors, @near, next - next % lanes, drawing.swatches)
    invariant (doubts.strays is not none)
      == (old doubts.strays is not none or any x in 0..start { drawing.is_stray(x, y) })

    prove (old self).is_stretch(n, drawing, y)
    var set = run.set
    if set == 0 {
      lane = next % lanes
      if lane == 0 { (sets, blends) = @match_block(next, edit mixes) }
      set = sets[lane]
      prove drawing.is_stray(start, y) == not has_bit(blends, lane)
      doubts.unsure += run.end - start
      if ((blends >> lane) & 1) == 0 {
        doubts.add_strays(Strays {
          count: run.end - start,
          x: start,
          y: plan_y,
          color: @colors[next],
        })
      }

      next += 1
    }

    runs.add(edit @settled, run.end, set)
    start = run.end
  }
}

// Returns the features of the stretches from `first` on, and a bit for each that's a blend.
inline fn RoughMatches.match_block(
  self,
  first: Size,
  edit mixes: Mixes,
) -> ([FeatureSet; lanes], u16) {
  claim is_block(result.0, result.1, @colors, @near, first, mixes.swatches)
  claim mixes.swatches == old mixes.swatches

  colors = block(@colors, first)
  var allowed = block(@near, first)
  blends = mixes.blends(colors, allowed)
  for k in 0..lanes {
    allowed[k] = if ((blends >> k) & 1) == 1 { allowed[k] } else { features.all }
  }

  (shades.nearest(colors, mixes.swatches, allowed, shades.farthest), blends)
}
