// Draws the map: each feature in its texture, with a gutter wherever two features meet.
import parallel
import ./features { Feature, FeatureSet, max_features }
import ./gutters { Trimmer, Margins }
import ./joins { Area }
import ./mark { Mark }
import ./paper { Scale }
import ./pictures { Picture }
import ./plans
import ./runs { Plan, Run, is_row, set_at, start_of }
import ./sheet { Canvas, Sheet, SheetBand, is_black_in }
import ./tile { Tile }

// A band also reads a margin of rows on each side, so it's many margins tall.
fn band_rows(margin: Size) -> Size { max(256, 12 * margin) }

// The plan at the map's size, with a pixel for each dot.
pub spec fn shown(plan: Picture, scale: Scale) -> Picture {
  Picture(scale.width, scale.height, (x, y) => {
    plan.at(x * scale.plan_width / scale.width, y * scale.plan_width / scale.width)
  })
}

// The plain version of the map. A dot is black if the gutter leaves it, and its texture is black,
// unless it's in `bare` or a mark's clearing.
pub spec fn is_black(
  picture: Picture,
  bare: Picture?,
  marked: Mark?,
  tiles: [Tile],
  margin: Int,
  x: Int,
  y: Int,
) -> Bool {
  is_printed = gutters.is_left(picture, margin, x, y)
    and is_inked(picture.at(x, y), tiles, x, y)
    and not (bare is some(white) and white.at(x, y) != 0)
  mark.over(marked, is_printed, x, y)
}

pub spec fn shown_if_any(plan: Plan?, scale: Scale) -> Picture? {
  if plan is some(given) { shown(given.picture(), scale) } else { none }
}

pub spec fn is_inked(set: FeatureSet, tiles: [Tile], x: Int, y: Int) -> Bool {
  any feature in 0..min(tiles.size, max_features) {
    set == features.only(feature) and tiles[feature].pattern.is_black(x, y)
  }
}

// `tiles` has one for each feature. A dot is left white if another feature is within `margin` dots
// of it, so a gutter is twice that wide. It's also white wherever `bare` isn't empty. A mark is
// drawn over all of that.
pub fn map(
  plan: Plan,
  scale: Scale,
  tiles: [Tile],
  margin: Size,
  bare: Plan? = none,
  marked: Mark? = none,
) -> Sheet {
  require plan.width == scale.plan_width, plan.height == scale.plan_height
  require if bare is some(white) { white.width == plan.width and white.height == plan.height }
  proved require plan.picture().is_full()
  claim result.width == scale.width, result.height == scale.height
  claim every y in 0..scale.height {
    every x in 0..scale.width {
      result.is_black(x, y) == is_black(
        shown(plan.picture(), scale),
        shown_if_any(bare, scale),
        marked,
        tiles,
        margin,
        x,
        y,
      )
    }
  }

  columns = columns_of(scale)
  rows = band_rows(margin)
  proof shown_is_full(plan, scale)
  bands = parallel.filled_by(scale.height.ceil_div(rows), n => {
    draw_band(
      plan,
      bare,
      marked,
      scale,
      columns,
      tiles,
      margin,
      n * rows,
      min((n + 1) * rows, scale.height),
    )
  })

  spec drawn = bands
  printed = Sheet(scale.width, scale.height, bands, rows)
  prove every y in 0..scale.height {
    every x in 0..scale.width {
      printed.is_black(x, y) == is_black(
        shown(plan.picture(), scale),
        shown_if_any(bare, scale),
        marked,
        tiles,
        margin,
        x,
        y,
      )
    }
  } by {
    prove y / rows < drawn.size, y % rows < drawn[y / rows].lines.size
  }

  printed
}

pub proof fn shown_is_full(plan: Plan, scale: Scale) {
  require plan.width == scale.plan_width, plan.height == scale.plan_height, plan.picture().is_full()
  claim shown(plan.picture(), scale).is_full()

  prove every y in 0..scale.height { 0 <= y * scale.plan_width / scale.width < plan.height }
  prove every x in 0..scale.width { 0 <= x * scale.plan_width / scale.width < plan.width }
}

spec fn is_line(
  line: [u8],
  picture: Picture,
  bare: Picture?,
  marked: Mark?,
  tiles: [Tile],
  margin: Int,
  y: Int,
) -> Bool {
  every x in 0..picture.width {
    is_black_in(line, x) == is_black(picture, bare, marked, tiles, margin, x, y)
  }
}

// Whether just the rows from `top` up to `bottom` have been drawn.
spec fn are_drawn(
  lines: [List<u8>],
  picture: Picture,
  bare: Picture?,
  marked: Mark?,
  tiles: [Tile],
  margin: Int,
  top: Int,
  bottom: Int,
) -> Bool {
  lines.size == bottom - top
    and every n, line in lines { is_line(line, picture, bare, marked, tiles, margin, top + n) }
}

fn draw_band(
  plan: Plan,
  bare: Plan?,
  marked: Mark?,
  scale: Scale,
  columns: [u16],
  tiles: [Tile],
  margin: Size,
  top: Size,
  bottom: Size,
) -> SheetBand {
  require top < bottom <= scale.height
  spec picture = shown(plan.picture(), scale)
  spec bare_dots = shown_if_any(bare, scale)
  proved require if bare is some(white) { white.width == plan.width }
  proved require plan.width == scale.plan_width, picture.is_full(), are_columns(columns, scale)
  claim result.width == scale.width,
    are_drawn(result.lines, picture, bare_dots, marked, tiles, margin, top, bottom)

  var remains = Remains(plan, scale, columns, margin, top)
  var canvas = Canvas(scale.width), white_row = List<Run>()
  for y in top..bottom {
    invariant remains.can_reach(picture, margin, y)
    invariant are_drawn(canvas.finished, picture, bare_dots, marked, tiles, margin, top, y)

    remains.slide_to(y)
    if bare is some(white) {
      scale_row(white.row(scale.pixel_under(y)), columns, edit white_row, proof_only(scale))
      ink_row(runs.merged(remains.row(), white_row, :cutout), y, tiles, marked, edit canvas)
    } else {
      ink_row(remains.row(), y, tiles, marked, edit canvas)
    }

    prove is_line(canvas.finished[y - top], picture, bare_dots, marked, tiles, margin, y)
  }

  canvas.into_band()
}

// Whether the gutter leaves any dot of a feature in an area of the map.
pub fn leaves_any(plan: Plan, scale: Scale, margin: Size, feature: Feature, area: Area) -> Bool {
  require plan.width == scale.plan_width, plan.height == scale.plan_height
  require 0 <= area.top, area.bottom <= scale.height
  spec picture = shown(plan.picture(), scale)
  proved require plan.picture().is_full()
  claim result == has_left(picture, margin, feature, area)

  proof shown_is_full(plan, scale)
  columns = columns_of(scale)
  var remains = Remains(plan, scale, columns, margin, area.top)
  for y in area.top..area.bottom {
    invariant remains.can_reach(picture, margin, y)
    invariant not has_left(picture, margin, feature, Area { ..area, bottom: y })

    remains.slide_to(y)
    if plans.row_has(remains.row(), features.only(feature), area.left, area.right) { return true }
  }

  false
}

pub spec fn has_left(picture: Picture, margin: Int, feature: Feature, area: Area) -> Bool {
  any y in area.top..area.bottom {
    any x in area.left..area.right {
      picture.at(x, y) == features.only(feature) and gutters.is_left(picture, margin, x, y)
    }
  }
}

// Slides down the map, and has what the gutter leaves of each row.
type Remains {
  plan: read Plan,
  scale: Scale,
  columns: [u16],
  margin: Size,
  trimmer: Trimmer,
  next: Int,  // the first row that the trimmer hasn't been given
  scaled: List<Run> = [],
}

spec fn Remains.y(self) -> Int { @next - 1 - @trimmer.lag }

// Whether it's sliding down this picture, and has what it needs for row `y` or a later one.
spec fn Remains.can_reach(self, picture: Picture, margin: Int, y: Int) -> Bool {
  first = @trimmer.seen().first
  (picture, margin) == (shown(@plan.picture(), @scale), @margin)
    and picture.is_full()
    and @plan.width == @scale.plan_width
    and are_columns(@columns, @scale)
    and @trimmer.is_at(picture, Margins { before: @margin, after: @margin }, first, @next)
    and first <= max(y - margin, 0)
    and 0 <= @next
    and @y() <= y
}

fn Remains.new(plan: Plan, scale: Scale, columns: [u16], margin: Size, top: Size) -> Remains {
  spec picture = shown(plan.picture(), scale)
  proved require plan.width == scale.plan_width, picture.is_full(), are_columns(columns, scale)
  claim result.can_reach(picture, margin, top)

  (first, margins) = (max(top - margin, 0), Margins { before: margin, after: margin })
  trimmer = Trimmer(scale.width, scale.height, margins, proof_only(picture), first)
  Remains { plan, scale, columns, margin, trimmer, next: first }
}

inline fn Remains.slide_to(edit self, y: Size) {
  spec picture = shown(old @plan.picture(), old @scale)
  spec margins = Margins { before: old @margin, after: old @margin }
  proved require @can_reach(picture, @margin, y), y < picture.height
  claim @can_reach(picture, old @margin, y), @y() == y

  spec first = @trimmer.seen().first
  end = y + @trimmer.lag + 1
  for newest in @next..end {
    invariant @trimmer.is_at(picture, margins, first, newest)

    if newest < @scale.height {
      scale_row(@plan.row(@scale.pixel_under(newest)), @columns, edit @scaled, proof_only(@scale))
      prove picture.has_row(newest, @scaled)

      @trimmer.add(@scaled)
    } else {
      @trimmer.add_empty()
    }
  }

  @next = end
}

// The row that it has slid to. Pass each of its sets to `gutters.survivor`.
fn Remains.row(self) -> [Run] {
  spec picture = shown(@plan.picture(), @scale)
  proved require @can_reach(picture, @margin, @y()), 0 <= @y() < picture.height
  claim gutters.is_trimmed(picture, Margins { before: @margin, after: @margin }, @y(), result)

  @trimmer.row()
}

// The first dot of each of the plan's columns.
fn columns_of(scale: Scale) -> List<u16> {
  claim are_columns(result, scale)

  List.filled_by(scale.plan_width + 1, x => u16(scale.dots_before(x)))
}

spec fn are_columns(columns: [u16], scale: Scale) -> Bool {
  columns.size == scale.plan_width + 1
    and every x, dot in columns { dot == (x * scale.width).ceil_div(scale.plan_width) }
}

inline fn scale_row(row: [Run], columns: [u16], edit scaled: List<Run>, scale: ProofOnly<Scale>) {
  proved require is_row(row, scale.plan_width), are_columns(columns, scale)
  claim is_row(scaled, scale.width)
  claim every x in 0..scale.width {
    set_at(scaled, x) == set_at(row, x * scale.plan_width / scale.width)
  }

  scaled.clear()
  for n, run in row {
    invariant is_row(scaled, columns[start_of(row, n)])
    invariant every x in 0..columns[start_of(row, n)] {
      set_at(scaled, x) == set_at(row, x * scale.plan_width / scale.width)
    }

    proof paper.dots_showing(scale, start_of(row, n), run.end)

    runs.add(edit scaled, columns[run.end], run.set)
  }
}

simd fn ink_row(near: [Run], y: Size, tiles: [Tile], marked: Mark?, edit canvas: Canvas) {
  spec count = old canvas.finished.size
  proved require is_row(near, canvas.width), canvas.is_white_from(0)
  claim canvas.width == old canvas.width, canvas.is_white_from(0)
  claim canvas.finished.size == count + 1, (old canvas.finished).is_prefix_of(canvas.finished)
  claim every x in 0..canvas.width {
    is_black_in(canvas.finished[count], x)
      == mark.over(marked, is_inked(set_at(near, x), tiles, x, y), x, y)
  }

  var left = 0
  for n, run in near {
    invariant left == start_of(near, n), canvas.is_white_from(left)
    invariant every x in 0..left {
      is_black_in(canvas.line(), x) == is_inked(set_at(near, x), tiles, x, y)
    }

    if gutters.survivor(run.set) is some(feature) { canvas.paint(left, run.end, tiles[feature], y) }
    left = run.end
  }

  if marked is some(placed) { placed.draw_row(y, edit canvas) }
  canvas.finish_row()
}
