// Matches every pixel of the plan to a color of the legend.
//
// The nearest color isn't always right. A drawing program blends colors along an edge, and a blend
// of red and blue would become a sliver of the legend's purple. So a pixel that's close to no color
// of the legend chooses only among the features that are close to it on the plan. So does a
// smoothed edge, which is a thin blend that happens to be close to a color of the legend.
//
// The three passes are in close_colors, smoothed_edges and rough_matches. This module runs them on
// each band of the plan, and joins the bands.
part proofs/matching

import ./bands { Band, Banded }
import ./close_colors
import ./color_rules { Drawing, drawing_of }
import ./doubts { Doubts, Misread }
import ./features { Feature, FeatureSet }
import ./legend { Swatch }
import ./nearby { blend_radius }
import ./raster { Side }
import ./rough_matches { RoughMatches, is_matched_row }
import ./runs { Plan, Rows, Run, is_row, set_at, start_of, width_of }
import ./shades { Mixes }
import ./smoothed_edges
import ./window { Window }

// A blend depends on the sure pixels near it, and whether they're sure on the pixels near them.
expect bands.overlap == 2 * blend_radius

pub type Matched { pub readonly plan: Plan, pub readonly doubts: Doubts }
  claim @plan.picture().is_full()

// The band's own rows, in which each pixel has one feature.
pub type MatchedBand { width: Side, height: Side, number: Size, rows: Rows<Run>, doubts: Doubts }
  claim is_full_band(@rows, @width, @height, @number)

spec fn is_full_band(rows: Rows<Run>, width: Int, height: Int, number: Int) -> Bool {
  opaque

  runs.is_band(rows, width, height, number)
    and every y in 0..rows.starts.size - 1 { is_full_row(rows.line(y), width) }
}

spec fn is_full_row(row: [Run], width: Int) -> Bool {
  every x in 0..width { features.is_single(set_at(row, x)) }
}

// The bands come from several cores, so it checks that they're all there, and in order.
pub fn join(take picture: Banded<MatchedBand>) -> Matched {
  require picture.bands.size == picture.height.ceil_div(runs.band_rows)
  require every n in 0..picture.bands.size {
    picture.bands[n].is_band_of(picture.width, picture.height, n)
  }

  claim result.plan.width == picture.width, result.plan.height == picture.height
  claim every n, band in picture.bands { result.plan.bands.get(n) == band.rows }
  claim (result.doubts.strays is not none)
    == any band in picture.bands { band.doubts.strays is not none }
  claim (result.doubts.misread is not none)
    == any band in picture.bands { band.doubts.misread is not none }

  spec given = picture.bands
  (width, height) = (picture.width, picture.height)
  var all = List<Rows<Run>>(), doubts = Doubts {}
  for n, band in take picture.bands {
    invariant all.size == n, every k in 0..n { all[k] == given[k].rows }

    // No band's warning is dropped.
    invariant (doubts.strays is not none) == any k in 0..n { given[k].doubts.strays is not none }
    invariant (doubts.misread is not none) == any k in 0..n { given[k].doubts.misread is not none }

    doubts.add(band.doubts)
    all.push(band.into_rows())
  }

  plan = Plan(width, height, all)
  prove every y in 0..height { is_full_row(plan.line(y), width) }

  Matched { plan, doubts }
}

fn MatchedBand.is_band_of(self, width: Side, height: Side, number: Int) -> Bool {
  @width == width and @height == height and @number == number
}

fn MatchedBand.into_rows(take self) -> Rows<Run> { take @rows }

pub spec fn has_stray(drawing: Drawing, top: Int, bottom: Int) -> Bool {
  any y in top..bottom {
    any x in 0..drawing.width { drawing.is_stray(x, y) }
  }
}

pub spec fn has_misread(drawing: Drawing, line: Feature?, top: Int, bottom: Int) -> Bool {
  line is some(feature) and any y in top..bottom {
    any x in 0..drawing.width { drawing.is_misread(feature, x, y) }
  }
}

// The band is matched as if it were a whole picture, which is right for all but its overlap.
pub fn match_band(band: Band, swatches: [Swatch], line: Feature?) -> MatchedBand {
  require not swatches.is_empty()
  spec drawing = drawing_of(band, swatches)
  spec own = band.top() - band.first()
  spec count = band.bottom() - band.top()
  claim result.is_band_of(band.width, band.height, band.number)
  claim every n in 0..count { is_matched_row(result.rows.line(n), drawing, own + n) }
  claim (result.doubts.strays is not none) == has_stray(drawing, own, own + count)
  claim (result.doubts.misread is not none) == has_misread(drawing, line, own, own + count)

  named = close_colors.name(band, swatches)
  sure = smoothed_edges.unname(band, named, swatches)
  var window =
    Window(band.width, sure.count(), blend_radius, blend_radius, proof_only(drawing.sure()), 0)
  var rows = Rows<Run> {}, doubts = Doubts {}, rough = RoughMatches(), mixes = Mixes(swatches)
  (first, lag) = (band.first(), window.lag)
  for newest in 0..band.bottom() - first + lag {
    invariant window.is_at(drawing.sure(), blend_radius, blend_radius, 0, newest)
    invariant is_done(rows, doubts, drawing, own, max(newest - lag - own, 0))
    invariant (doubts.misread is not none) == has_misread(drawing, line, own, newest - lag)

    if newest < sure.count() { window.add(sure.row(newest)) } else { window.add_empty() }
    n = newest - lag
    if first + n < band.top() { continue }

    columns = window.union()
    proof rough_matches.near_by_columns(drawing.sure(), n, columns)
    rough.collect(band.rows.row(n), sure.row(n), columns, proof_only(drawing), proof_only(n))
    rough.settle(edit mixes, first + n, edit doubts, proof_only(drawing), proof_only(n))
    rows.push(rough.settled)

    // Only a smoothed pixel can lose its name, and most rows have none.
    proof if line is some(feature) {
      misread_in_row(drawing, feature, n, named.line(n), sure.line(n), rough.settled)
    }

    if line is some(feature) and named.row(n) != sure.row(n) {
      find_misread(named.row(n), rough.settled, feature, first + n, edit doubts)
    }
  }

  rows.items.shrink_to_fit()
  prove every n in 0..count { is_full_row(rows.line(n), band.width) } by {
    color_rules.every_pixel_is_matched(drawing, own + n)
  }

  MatchedBand { width: band.width, height: band.height, number: band.number, rows, doubts }
}

// Adds the pixels of row `y` that were named as the line, and were settled as something else.
fn find_misread(named: [Run], settled: [Run], line: Feature, y: Int, edit doubts: Doubts) {
  spec width = width_of(named)
  proved require is_row(named, width), is_row(settled, width)
  claim doubts.strays == old doubts.strays
  claim (doubts.misread is not none)
    == (old doubts.misread is not none or any x in 0..width {
      (set_at(named, x) & ~set_at(settled, x)) == features.only(line)
    })

  taken = runs.merged(named, settled, :difference)
  var start = 0
  for n, run in taken {
    invariant start == start_of(taken, n)
    invariant (doubts.misread is not none)
      == (old doubts.misread is not none
        or any x in 0..start { set_at(taken, x) == features.only(line) })

    proof runs.pixels_of_run(taken, n)
    if run.set == features.only(line) {
      doubts.add_misread(Misread { line, count: run.end - start, x: start, y })
    }

    start = run.end
  }
}

// The seams don't show: a band's own rows are matched as they would be in the whole picture.
pub proof fn band_in_the_whole(band: Band, whole: Drawing, y: Int) {
  spec drawing = drawing_of(band, whole.swatches)

  require whole.height() == band.height, drawing.is_part_of(whole, band.first())
  require band.top() <= y < band.bottom()

  claim every x in 0..whole.width {
    drawing.matched(x, y - band.first()) == whole.matched(x, y)
      and drawing.is_stray(x, y - band.first()) == whole.is_stray(x, y)
  }

  claim every x in 0..whole.width {
    drawing.named().at(x, y - band.first()) == whole.named().at(x, y)
  }

  prove every x in 0..whole.width {
    drawing.matched(x, y - band.first()) == whole.matched(x, y)
      and drawing.is_stray(x, y - band.first()) == whole.is_stray(x, y)
  } by {
    color_rules.far_from_a_cut(drawing, whole, band.first(), x, y - band.first())
  }
}
