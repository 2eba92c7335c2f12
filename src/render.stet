// Draws the map: each feature in its texture, with a gutter wherever two features meet.
import parallel
import ./features { Feature, FeatureSet, max_features }
import ./gutters { Trimmer, Margins }
import ./joins { Area }
import ./mark { Mark }
import ./paper { Scale }
import ./pictures { Picture }
import ./plans
import ./runs { Plan, Run, is_row, set_at, start_of }
import ./sheet { Canvas, Sheet, SheetBand, is_black_in }
import ./tile { Tile }

// A band also reads a margin of rows on each side, so it's many margins tall.
fn band_rows(margin: Size) -> Size { max(256, 12 * margin) }

// The plan at the map's size, with a pixel for each dot.
pub spec fn shown(plan: Picture, scale: Scale) -> Picture {
  Picture(scale.width, scale.height, (x, y) => {
    plan.at(x * scale.plan_width / scale.width, y * scale.plan_width / scale.width)
  })
}

// All that's drawn on the map, from the bottom up.
pub data Layers {
  plan: read Plan,
  scale: Scale,
  tiles: [Tile],  // one for each feature
  margin: Size,  // a dot is white if another feature is this near, so a gutter is twice as wide
  bare: read Plan? = none,  // the map is white wherever this isn't empty
  marked: Mark? = none,
}

pub spec fn Layers.picture(self) -> Picture { shown(@plan.picture(), @scale) }

// The plain version of the map. A dot is black if the gutter leaves it, and its texture is black,
// unless it's bare or in a mark's clearing.
pub spec fn Layers.is_black(self, x: Int, y: Int) -> Bool {
  is_printed = gutters.is_left(@picture(), @margin, x, y)
    and is_inked(@picture().at(x, y), @tiles, x, y)
    and not @is_bare(x, y)
  mark.over(@marked, is_printed, x, y)
}

pub spec fn Layers.is_bare(self, x: Int, y: Int) -> Bool {
  @bare is some(white) and shown(white.picture(), @scale).at(x, y) != 0
}

pub spec fn is_inked(set: FeatureSet, tiles: [Tile], x: Int, y: Int) -> Bool {
  any feature in 0..min(tiles.size, max_features) {
    set == features.only(feature) and tiles[feature].pattern.is_black(x, y)
  }
}

pub fn map(layers: Layers) -> Sheet {
  require layers.plan.width == layers.scale.plan_width,
    layers.plan.height == layers.scale.plan_height
  require if layers.bare is some(white) {
    white.width == layers.plan.width and white.height == layers.plan.height
  }

  proved require layers.plan.picture().is_full()
  claim result.width == layers.scale.width, result.height == layers.scale.height
  claim every y in 0..result.height {
    every x in 0..result.width { result.is_black(x, y) == layers.is_black(x, y) }
  }

  (scale, rows) = (layers.scale, band_rows(layers.margin))
  columns = columns_of(scale)
  proof shown_is_full(layers.plan, scale)
  bands = parallel.filled_by(scale.height.ceil_div(rows), n => {
    layers.draw_band(columns, n * rows, min((n + 1) * rows, scale.height))
  })

  spec drawn = bands
  printed = Sheet(scale.width, scale.height, bands, rows)
  prove every y in 0..scale.height {
    every x in 0..scale.width { printed.is_black(x, y) == layers.is_black(x, y) }
  } by {
    prove y / rows < drawn.size, y % rows < drawn[y / rows].lines.size
  }

  printed
}

pub proof fn shown_is_full(plan: Plan, scale: Scale) {
  require plan.width == scale.plan_width, plan.height == scale.plan_height, plan.picture().is_full()
  claim shown(plan.picture(), scale).is_full()

  prove every y in 0..scale.height { 0 <= y * scale.plan_width / scale.width < plan.height }
  prove every x in 0..scale.width { 0 <= x * scale.plan_width / scale.width < plan.width }
}

spec fn Layers.has_row(self, y: Int, row: [u8]) -> Bool {
  every x in 0..@scale.width { is_black_in(row, x) == @is_black(x, y) }
}

// Whether just the rows from `top` up to `bottom` have been drawn.
spec fn Layers.are_drawn(self, rows: [List<u8>], top: Int, bottom: Int) -> Bool {
  rows.size == bottom - top and every n, row in rows { @has_row(top + n, row) }
}

fn Layers.draw_band(self, columns: [u16], top: Size, bottom: Size) -> SheetBand {
  require top < bottom <= @scale.height
  proved require if @bare is some(white) { white.width == @plan.width }
  proved require @plan.width == @scale.plan_width,
    @picture().is_full(),
    are_columns(columns, @scale)
  claim result.width == @scale.width, @are_drawn(result.lines, top, bottom)

  var remains = Remains(@plan, @scale, columns, @margin, top)
  var canvas = Canvas(@scale.width), bare_row = List<Run>()
  for y in top..bottom {
    invariant remains.can_reach(@picture(), @margin, y), @are_drawn(canvas.finished, top, y)

    remains.slide_to(y)
    if @bare is some(white) {
      scale_row(white.row(@scale.pixel_under(y)), columns, edit bare_row, proof_only(@scale))
      @ink_row(runs.merged(remains.row(), bare_row, :cutout), y, edit canvas)
    } else {
      @ink_row(remains.row(), y, edit canvas)
    }

    prove @has_row(y, canvas.finished[y - top])
  }

  canvas.into_band()
}

simd fn Layers.ink_row(self, near: [Run], y: Size, edit canvas: Canvas) {
  spec count = old canvas.finished.size
  proved require is_row(near, canvas.width), canvas.is_white_from(0)
  claim canvas.width == old canvas.width, canvas.is_white_from(0)
  claim canvas.finished.size == count + 1, (old canvas.finished).is_prefix_of(canvas.finished)
  claim every x in 0..canvas.width {
    is_black_in(canvas.finished[count], x)
      == mark.over(@marked, is_inked(set_at(near, x), @tiles, x, y), x, y)
  }

  var left = 0
  for n, run in near {
    invariant left == start_of(near, n), canvas.is_white_from(left)
    invariant every x in 0..left {
      is_black_in(canvas.line(), x) == is_inked(set_at(near, x), @tiles, x, y)
    }

    if gutters.survivor(run.set) is some(feature) {
      canvas.paint(left, run.end, @tiles[feature], y)
    }

    left = run.end
  }

  if @marked is some(placed) { placed.draw_row(y, edit canvas) }
  canvas.finish_row()
}

// Whether the gutter leaves any dot of a feature in an area of the map.
pub fn leaves_any(plan: Plan, scale: Scale, margin: Size, feature: Feature, area: Area) -> Bool {
  require plan.width == scale.plan_width, plan.height == scale.plan_height
  require 0 <= area.top, area.bottom <= scale.height
  spec picture = shown(plan.picture(), scale)
  proved require plan.picture().is_full()
  claim result == has_left(picture, margin, feature, area)

  proof shown_is_full(plan, scale)
  columns = columns_of(scale)
  var remains = Remains(plan, scale, columns, margin, area.top)
  for y in area.top..area.bottom {
    invariant remains.can_reach(picture, margin, y)
    invariant not has_left(picture, margin, feature, Area { ..area, bottom: y })

    remains.slide_to(y)
    if plans.row_has(remains.row(), features.only(feature), area.left, area.right) { return true }
  }

  false
}

pub spec fn has_left(picture: Picture, margin: Int, feature: Feature, area: Area) -> Bool {
  any y in area.top..area.bottom {
    any x in area.left..area.right {
      picture.at(x, y) == features.only(feature) and gutters.is_left(picture, margin, x, y)
    }
  }
}

// Slides down the map, and has what the gutter leaves of each row.
type Remains {
  plan: read Plan,
  scale: Scale,
  columns: [u16],
  margin: Size,
  trimmer: Trimmer,
  next: Int,  // the first row that the trimmer hasn't been given
  scaled: List<Run> = [],
}

spec fn Remains.y(self) -> Int { @next - 1 - @trimmer.lag }

// Whether it's sliding down this picture, and has what it needs for row `y` or a later one.
spec fn Remains.can_reach(self, picture: Picture, margin: Int, y: Int) -> Bool {
  first = @trimmer.seen().first
  (picture, margin) == (shown(@plan.picture(), @scale), @margin)
    and picture.is_full()
    and @plan.width == @scale.plan_width
    and are_columns(@columns, @scale)
    and @trimmer.is_at(picture, Margins { before: @margin, after: @margin }, first, @next)
    and first <= max(y - margin, 0)
    and 0 <= @next
    and @y() <= y
}

fn Remains.new(plan: Plan, scale: Scale, columns: [u16], margin: Size, top: Size) -> Remains {
  spec picture = shown(plan.picture(), scale)
  proved require plan.width == scale.plan_width, picture.is_full(), are_columns(columns, scale)
  claim result.can_reach(picture, margin, top)

  (first, margins) = (max(top - margin, 0), Margins { before: margin, after: margin })
  trimmer = Trimmer(scale.width, scale.height, margins, proof_only(picture), first)
  Remains { plan, scale, columns, margin, trimmer, next: first }
}

inline fn Remains.slide_to(edit self, y: Size) {
  spec picture = shown(old @plan.picture(), old @scale)
  spec margins = Margins { before: old @margin, after: old @margin }
  proved require @can_reach(picture, @margin, y), y < picture.height
  claim @can_reach(picture, old @margin, y), @y() == y

  spec first = @trimmer.seen().first
  end = y + @trimmer.lag + 1
  for newest in @next..end {
    invariant @trimmer.is_at(picture, margins, first, newest)

    if newest < @scale.height {
      scale_row(@plan.row(@scale.pixel_under(newest)), @columns, edit @scaled, proof_only(@scale))
      prove picture.has_row(newest, @scaled)

      @trimmer.add(@scaled)
    } else {
      @trimmer.add_empty()
    }
  }

  @next = end
}

// The row that it has slid to. Pass each of its sets to `gutters.survivor`.
fn Remains.row(self) -> [Run] {
  spec picture = shown(@plan.picture(), @scale)
  proved require @can_reach(picture, @margin, @y()), 0 <= @y() < picture.height
  claim gutters.is_trimmed(picture, Margins { before: @margin, after: @margin }, @y(), result)

  @trimmer.row()
}

// The first dot of each of the plan's columns.
fn columns_of(scale: Scale) -> List<u16> {
  claim are_columns(result, scale)

  List.filled_by(scale.plan_width + 1, x => u16(scale.dots_before(x)))
}

spec fn are_columns(columns: [u16], scale: Scale) -> Bool {
  columns.size == scale.plan_width + 1
    and every x, dot in columns { dot == (x * scale.width).ceil_div(scale.plan_width) }
}

inline fn scale_row(row: [Run], columns: [u16], edit scaled: List<Run>, scale: ProofOnly<Scale>) {
  proved require is_row(row, scale.plan_width), are_columns(columns, scale)
  claim is_row(scaled, scale.width)
  claim every x in 0..scale.width {
    set_at(scaled, x) == set_at(row, x * scale.plan_width / scale.width)
  }

  scaled.clear()
  for n, run in row {
    invariant is_row(scaled, columns[start_of(row, n)])
    invariant every x in 0..columns[start_of(row, n)] {
      set_at(scaled, x) == set_at(row, x * scale.plan_width / scale.width)
    }

    proof paper.dots_showing(scale, start_of(row, n), run.end)

    runs.add(edit scaled, columns[run.end], run.set)
  }
}
