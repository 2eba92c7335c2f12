// Finds the pixels that are far from every square of their feature, and the features that are near
// each pixel.
part proofs/sieve

import parallel
import ./features { Feature, FeatureSet, max_features }
import ./gutters { Trimmer, Margins }
import ./pictures { Picture }
import ./plans
import ./raster { Side }
import ./runs { Plan, Rows, Run, band_rows, is_row, set_at, start_of, width_of }
import ./window { Window }

// Each core takes at least this many rows at a time.
const min_share = 16 * band_rows

// A square is known by the pixel that its margins are around, and may hang over the plan's edges.
pub data Sieve {
  set: FeatureSet,  // the features that it can catch
  square: Margins,
  inset: Size,     // the first row and column in which a square's pixel counts
  reach: Margins,  // how far from a pixel to look for a square's pixel
}

// The plain version: a pixel is caught if there's no square of its feature within reach.
pub spec fn Sieve.catches(self, picture: Picture, x: Int, y: Int) -> Bool {
  (picture.at(x, y) & @set) != 0 and not any near_y in y - @reach.before..y + @reach.after + 1 {
    @finds_square(picture, picture.at(x, y), x, near_y)
  }
}

// Whether row `y` has a square of this set within reach of column `x`.
pub spec fn Sieve.finds_square(self, picture: Picture, set: FeatureSet, x: Int, y: Int) -> Bool {
  y >= @inset and any near_x in max(x - @reach.before, @inset)..x + @reach.after + 1 {
    picture.at(near_x, y) == set and gutters.is_inside(picture, @square, near_x, y)
  }
}

spec fn Sieve.caught(self, picture: Picture) -> Picture {
  Picture(picture.width, picture.height, (x, y) => if @catches(picture, x, y) {
    picture.at(x, y)
  } else {
    0
  })
}

// Keeps just the pixels that any of the sieves catches. The others become empty.
pub fn sift(plan: Plan, sieves: [Sieve]) -> Plan {
  spec picture = plan.picture()
  proved require picture.is_full()
  claim result.width == plan.width, result.height == plan.height
  claim every y in 0..plan.height {
    every x in 0..plan.width {
      result.picture().at(x, y)
        == if any sieve in sieves { sieve.catches(picture, x, y) } { picture.at(x, y) } else { 0 }
    }
  }

  catches = parallel.map(sieves, sieve => sieve.sift(plan))
  spec whole = united_picture(catches, plan.width, plan.height)
  bands = parallel.filled_by(plan.bands.size, n => united_band(catches, plan.width, plan.height, n))
  united = Plan(plan.width, plan.height, bands)
  prove every y in 0..plan.height { whole.has_row(y, united.line(y)) }
  proof pictures.same_pixels(united.picture(), whole)
  proof caught_by_any(picture, sieves, catches)
  united
}

// One band of the union of some plans.
fn united_band(plans: [Plan], width: Side, height: Side, number: Size) -> Rows<Run> {
  spec whole = united_picture(plans, width, height)
  proved require number * band_rows < height,
    every plan in plans { plan.width == width and plan.height == height }
  claim is_band_of(result, whole, number)

  var band = Rows<Run> {}, row = List<Run>(), united = List<Run>()
  for y in number * band_rows..min((number + 1) * band_rows, height) {
    invariant band.is_closed(),
      band.starts.size - 1 == y - number * band_rows,
      has_lines(band, whole, number)

    row.clear()
    runs.add(edit row, u16(width), 0)
    for n, plan in plans {
      invariant is_united(row, plans, n, width, y)

      runs.unite(row, plan.row(y), edit united)
      swap(edit row, edit united)
    }

    proof united_row(row, plans, width, height, y)
    band.push(row)
  }

  band
}

fn Sieve.sift(self, plan: Plan) -> Plan {
  spec parts = @caught(plan.picture())
  proved require plan.picture().is_full()
  claim result.picture() == parts

  overlap = @square.before + @square.after + @reach.before + @reach.after
  share = max(min_share, 4 * overlap).ceil_div(band_rows)
  count = plan.bands.size
  shares = parallel.filled_by(count.ceil_div(share), n => {
    @sift_between(plan, n * share, min((n + 1) * share, count))
  })

  var bands = List<Rows<Run>>()
  for n, more in take shares {
    invariant are_bands_of(bands, parts, 0, min(n * share, count))

    bands.append(more)
  }

  prove every n, rows in bands { is_band_of(rows, parts, n) }
  caught = Plan(plan.width, plan.height, bands)
  prove every y in 0..plan.height { parts.has_row(y, caught.line(y)) }
  proof pictures.same_pixels(caught.picture(), parts)
  caught
}

// The bands from number `first_band` up to `end_band`.
fn Sieve.sift_between(self, plan: Plan, first_band: Size, end_band: Size) -> List<Rows<Run>> {
  require first_band < end_band <= plan.bands.size
  spec picture = plan.picture()
  spec parts = @caught(picture)
  proved require picture.is_full()
  claim are_bands_of(result, parts, first_band, end_band)

  Sieve { square, inset, reach, .. } = self
  (top, bottom) = (first_band * band_rows, min(end_band * band_rows, plan.height))
  (first, first_trimmed) = (max(top - reach.before - square.before, 0), max(top - reach.before, 0))
  var trimmer = Trimmer(plan.width, plan.height, square, proof_only(picture), first)
  spec wide = widened_picture(picture, self)
  var window =
    Window(plan.width, plan.height, reach.before, reach.after, proof_only(wide), first_trimmed)
  var spans = List<Span>(), widened = List<Run>(), caught = List<Run>()
  var bands = List<Rows<Run>>(), band = Rows<Run> {}
  (lag, window_lag) = (trimmer.lag, window.lag)
  for newest in first..bottom + window_lag + lag {
    invariant trimmer.is_at(picture, square, first, newest)
    invariant window.is_at(
      wide,
      reach.before,
      reach.after,
      first_trimmed,
      max(newest - lag, first_trimmed),
    )
    invariant is_done(bands, band, parts, first_band, max(newest - lag - window_lag, top))

    if newest < plan.height { trimmer.add(plan.row(newest)) } else { trimmer.add_empty() }
    trimmed_y = newest - lag
    if trimmed_y < first_trimmed { continue }
    if trimmed_y < plan.height {
      trimmed = trimmer.row()
      if trimmed_y < inset {
        spans.clear()
      } else {
        widen_survivors(trimmed, inset, reach, edit spans)
      }

      overlay(spans, ~@set, u16(plan.width), edit widened)
      proof widened_row(picture, self, trimmed_y, trimmed, spans, widened)
      window.add(widened)
    } else {
      window.add_empty()
    }

    y = trimmed_y - window_lag
    if y < top { continue }
    near = window.union()
    runs.subtract(plan.row(y), near, edit caught)
    proof caught_row(picture, self, first_trimmed, y, plan.line(y), near, caught)
    add_row(edit bands, edit band, caught, y, plan.height, proof_only(parts), first_band)
  }

  bands
}

// Adds row `y` to the band that's being filled.
inline fn add_row(
  edit bands: List<Rows<Run>>,
  edit band: Rows<Run>,
  row: [Run],
  y: Int,
  height: Int,
  parts: ProofOnly<Picture>,
  _first_band: Size,
) {
  proved require y < height, height == parts.height, parts.has_row(y, row)
  proved require is_done(bands, band, parts, _first_band, y)
  claim is_done(bands, band, parts, _first_band, y + 1)

  band.push(row)
  if band.count() == band_rows or y == height - 1 { bands.push(band.take_rows()) }
}

// Gives each pixel the features that are within a radius of it, across and down.
pub fn spread(plan: Plan, radius: Size) -> Plan {
  spec picture = plan.picture()
  proved require picture.has_no_mixes()
  claim result.width == plan.width, result.height == plan.height
  claim every y in 0..plan.height {
    every x in 0..plan.width { result.picture().at(x, y) == picture.near(x, y, radius) }
  }

  spec wide = spread_across(picture, radius)
  var window = Window(plan.width, plan.height, radius, radius, proof_only(wide), 0)
  var spans = List<Span>(), widened = List<Run>(), rows = List<List<Run>>()
  lag = window.lag
  for newest in 0..plan.height + lag {
    invariant window.is_at(wide, radius, radius, 0, newest), rows.size == max(newest - lag, 0)
    invariant every y, row in rows { is_spread_row(row, picture, radius, y) }

    if newest < plan.height {
      widen_survivors(plan.row(newest), 0, Margins { before: radius, after: radius }, edit spans)
      overlay(spans, 0, u16(plan.width), edit widened)
      proof row_spread_across(picture, radius, newest, plan.line(newest), spans, widened)
      window.add(widened)
    } else {
      window.add_empty()
    }

    if newest >= lag {
      near = window.union()
      proof row_spread(picture, radius, newest - lag, near)
      rows.push(near)
    }
  }

  plans.of_rows(plan.width, plan.height, rows)
}

type Span { start: u16, end: u16, feature: Feature }

fn widen_survivors(trimmed: [Run], inset: Size, reach: Margins, edit spans: List<Span>) {
  proved require is_row(trimmed, width_of(trimmed))
  claim are_in_order(spans, width_of(trimmed)),
    are_widened(spans, trimmed, inset, reach, width_of(trimmed))

  spans.clear()
  width = trimmed[trimmed.size - 1].end
  var start = 0
  for n, run in trimmed {
    invariant start == start_of(trimmed, n), are_in_order(spans, width)
    invariant every span in spans {
      span.start <= max(max(start, inset) - reach.after, 0) and span.end <= start + reach.before
    }

    spec before = spans
    if run.end > inset and gutters.survivor(run.set) is some(feature) {
      end = u16(min(run.end + reach.before, width))
      spans.push(Span { start: u16(max(max(start, inset) - reach.after, 0)), end, feature })
    }

    proof one_more_span(before, spans, trimmed, inset, reach, n)
    start = run.end
  }
}

// Gives each pixel the features of all the spans that cover it, and those of `everywhere`.
fn overlay(spans: [Span], everywhere: FeatureSet, width: u16, edit row: List<Run>) {
  proved require are_in_order(spans, width)
  claim is_overlaid(row, spans, everywhere), width_of(row) == width

  row.clear()
  var covering: FeatureSet = 0, last_ends = [u16(0); max_features], started: Size = 0
  for n, ending in spans {
    invariant is_overlaid(row, spans, everywhere), width_of(row) <= width
    invariant is_sweep(spans, n, started, width_of(row), covering, last_ends)

    while spans.get(started) is some(next) and next.start < ending.end {
      invariant is_overlaid(row, spans, everywhere), width_of(row) <= width
      invariant is_sweep(spans, n, started, width_of(row), covering, last_ends)

      runs.add(edit row, next.start, covering | everywhere)
      covering |= features.only(next.feature)
      last_ends[next.feature] = next.end
      started += 1
    }

    if last_ends[ending.feature] == ending.end {
      runs.add(edit row, ending.end, covering | everywhere)
      covering &= ~features.only(ending.feature)
    }
  }

  runs.add(edit row, width, everywhere)
}
