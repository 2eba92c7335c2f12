// Finds the parts of regions that the gutter erases. A thin wall that's joined to a thick one
// belongs to a large region, yet in print it would feel like a doorway.
part proofs/narrows

import parallel
import ./features { Feature, FeatureSet, max_features }
import ./gutters { Clearing, Margins }
import ./pictures { Picture }
import ./region_rules
import ./runs { Plan, Rows, Run, band_rows, is_row, set_at, start_of, width_of }
import ./window { Window }

// Each core takes at least this many rows at a time.
const min_share = 16 * band_rows

// Three margins, since even a square corner loses two if it's turned on its point.
pub spec fn reach_of(margins: Margins) -> Int { 2 * margins.before + margins.after }

// The plain version: a pixel is kept if it's more than three margins from all that the gutter
// leaves of its feature.
pub spec fn narrow_parts(picture: Picture, margins: Margins) -> Picture {
  Picture(picture.width, picture.height, (x, y) => {
    is_near_enough = any near_y in y - reach_of(margins)..y + reach_of(margins) + 1 {
      is_left_near(picture, margins, picture.at(x, y), x, near_y)
    }

    if is_near_enough { 0 } else { picture.at(x, y) }
  })
}

// Whether the gutter leaves a pixel of this set within reach of column `x`, in row `y`.
spec fn is_left_near(picture: Picture, margins: Margins, set: FeatureSet, x: Int, y: Int) -> Bool {
  any near_x in x - reach_of(margins)..x + reach_of(margins) + 1 {
    picture.at(near_x, y) == set and gutters.is_inside(picture, margins, near_x, y)
  }
}

// A narrow part has no square as large as the margins make, or some of it would be left.
pub proof fn has_no_square(picture: Picture, margins: Margins, x: Int, y: Int, side: Int) {
  spec parts = narrow_parts(picture, margins)

  require parts.at(x, y) != 0, side > margins.before + margins.after

  claim not region_rules.is_square(parts, x, y, side)

  // This pixel of the square would be left, and so would be in no narrow part.
  if region_rules.is_square(parts, x, y, side) {
    (middle_x, middle_y) = (x - margins.after, y - margins.after)
    prove parts.at(middle_x, middle_y) == parts.at(x, y)
    prove every near_y in middle_y - margins.before..y + 1 {
      every near_x in middle_x - margins.before..x + 1 {
        parts.at(near_x, near_y) == parts.at(x, y) and picture.at(near_x, near_y) == parts.at(x, y)
      }
    }
  }
}

// Keeps just the pixels that are far from all that's left of their feature, once the margins are
// cleared along each boundary. The others become empty.
pub fn find(plan: Plan, margins: Margins) -> Plan {
  spec parts = narrow_parts(plan.picture(), margins)
  proved require plan.picture().is_full()
  claim result.picture() == parts, parts.has_no_mixes()

  share = max(min_share, 32 * margins.before).ceil_div(band_rows)
  count = plan.bands.size
  shares = parallel.filled_by(count.ceil_div(share), n => {
    find_between(plan, margins, n * share, min((n + 1) * share, count))
  })

  var bands = List<Rows<Run>>()
  for n, more in take shares {
    invariant are_bands_of(bands, parts, 0, min(n * share, count))

    bands.append(more)
  }

  prove every n, rows in bands { is_band_of(rows, parts, n) }
  narrow = Plan(plan.width, plan.height, bands)
  prove every y in 0..plan.height { parts.has_row(y, narrow.line(y)) }
  proof pictures.same_pixels(narrow.picture(), parts)
  narrow
}

// The bands from number `first_band` up to `end_band`.
fn find_between(plan: Plan, margins: Margins, first_band: Size, end_band: Size) -> List<Rows<Run>> {
  require first_band < end_band <= plan.bands.size
  spec picture = plan.picture()
  spec parts = narrow_parts(picture, margins)
  proved require picture.is_full()
  claim are_bands_of(result, parts, first_band, end_band)

  reach = 2 * margins.before + margins.after
  (top, bottom) = (first_band * band_rows, min(end_band * band_rows, plan.height))
  (first, first_cleared) = (max(top - reach - margins.before, 0), max(top - reach, 0))
  var clearing = Clearing(plan.width, plan.height, margins, proof_only(picture), first)
  spec wide = widened_picture(picture, margins)
  var window = Window(plan.width, plan.height, reach, reach, proof_only(wide), first_cleared)
  var spans = List<Span>(), widened = List<Run>(), narrow = List<Run>()
  var bands = List<Rows<Run>>(), band = Rows<Run> {}
  (lag, radius) = (clearing.lag, window.lag)
  for newest in first..bottom + radius + lag {
    invariant clearing.is_at(picture, margins, first, newest)
    invariant window.is_at(wide, reach, reach, first_cleared, max(newest - lag, first_cleared))
    invariant is_done(bands, band, parts, first_band, max(newest - lag - radius, top))

    if newest < plan.height { clearing.add(plan.row(newest)) } else { clearing.add_empty() }
    cleared_y = newest - lag
    if cleared_y < first_cleared { continue }
    if cleared_y < plan.height {
      cleared = clearing.row()
      widen_survivors(cleared, reach, edit spans)
      overlay(spans, u16(plan.width), edit widened)
      proof widened_row(picture, margins, cleared_y, cleared, spans, widened)
      window.add(widened)
    } else {
      window.add_empty()
    }

    y = cleared_y - radius
    if y < top { continue }
    near = window.union()
    runs.subtract(plan.row(y), near, edit narrow)
    proof narrow_row(picture, margins, first_cleared, y, plan.line(y), near, narrow)
    add_row(edit bands, edit band, narrow, y, plan.height, proof_only(parts), first_band)
  }

  bands
}

// Adds row `y` to the band that's being filled.
inline fn add_row(
  edit bands: List<Rows<Run>>,
  edit band: Rows<Run>,
  row: [Run],
  y: Int,
  height: Int,
  parts: ProofOnly<Picture>,
  _first_band: Size,
) {
  proved require y < height, height == parts.height, parts.has_row(y, row)
  proved require is_done(bands, band, parts, _first_band, y)
  claim is_done(bands, band, parts, _first_band, y + 1)

  band.push(row)
  if band.count() == band_rows or y == height - 1 { bands.push(band.take_rows()) }
}

type Span { start: u16, end: u16, feature: Feature }

fn widen_survivors(cleared: [Run], reach: Size, edit spans: List<Span>) {
  proved require is_row(cleared, width_of(cleared))
  claim are_in_order(spans, width_of(cleared)),
    are_widened(spans, cleared, reach, width_of(cleared))

  spans.clear()
  width = cleared[cleared.size - 1].end
  var start = 0
  for n, run in cleared {
    invariant start == start_of(cleared, n), are_in_order(spans, width)
    invariant every span in spans {
      span.start <= max(start - reach, 0) and span.end <= start + reach
    }

    spec before = spans
    if gutters.survivor(run.set) is some(feature) {
      end = u16(min(run.end + reach, width))
      spans.push(Span { start: u16(max(start - reach, 0)), end, feature })
    }

    proof one_more_span(before, spans, cleared, reach, n)
    start = run.end
  }
}

// Gives each pixel the features of all the spans that cover it.
fn overlay(spans: [Span], width: u16, edit row: List<Run>) {
  proved require are_in_order(spans, width)
  claim is_overlaid(row, spans), width_of(row) == width

  row.clear()
  var covering: FeatureSet = 0, last_ends = [u16(0); max_features], started: Size = 0
  for n, ending in spans {
    invariant is_overlaid(row, spans), width_of(row) <= width
    invariant is_sweep(spans, n, started, width_of(row), covering, last_ends)

    while spans.get(started) is some(next) and next.start < ending.end {
      invariant is_overlaid(row, spans), width_of(row) <= width
      invariant is_sweep(spans, n, started, width_of(row), covering, last_ends)

      runs.add(edit row, next.start, covering)
      covering |= features.only(next.feature)
      last_ends[next.feature] = next.end
      started += 1
    }

    if last_ends[ending.feature] == ending.end {
      runs.add(edit row, ending.end, covering)
      covering &= ~features.only(ending.feature)
    }
  }

  runs.add(edit row, width, 0)
}
