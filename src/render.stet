// Draws the map: each feature in its texture, with a gutter wherever two features meet.
import parallel
import ./gutters { Clearing }
import ./paper { Scale }
import ./pictures { Picture }
import ./runs { Plan, Run }
import ./sheet { Canvas, Sheet, Strip }
import ./tile { Tile }

// A band also reads a margin of rows on each side, so it's many margins tall.
fn band_rows(margin: Size) -> Size { max(256, 12 * margin) }

// The plan at the map's size, with a pixel for each dot.
pub spec fn shown(plan: Plan, scale: Scale) -> Picture {
  Picture(scale.width, scale.height, (x, y) => {
    plan.picture().at(x * scale.plan_width / scale.width, y * scale.plan_width / scale.width)
  })
}

// `tiles` has one for each feature. A dot is left white if another feature is within `margin` dots
// of it, so a gutter is twice that wide.
pub fn map(plan: Plan, scale: Scale, tiles: [Tile], margin: Size) -> Sheet {
  require plan.width == scale.plan_width, plan.height == scale.plan_height

  columns = List.filled_by(plan.width + 1, x => u16(scale.dots_before(x)))
  rows = band_rows(margin)
  strips = parallel.filled_by(scale.height.ceil_div(rows), n => {
    draw_band(plan, scale, columns, tiles, margin, n * rows, min((n + 1) * rows, scale.height))
  })

  Sheet(scale.width, scale.height, strips, rows)
}

// `columns` has the first dot of each of the plan's columns.
fn draw_band(
  plan: Plan,
  scale: Scale,
  columns: [u16],
  tiles: [Tile],
  margin: Size,
  top: Size,
  bottom: Size,
) -> Strip {
  claim result.width == scale.width, result.lines.size == bottom - top

  first = max(top - margin, 0)
  var clearing = Clearing(scale.width, scale.height, margin, proof_only(shown(plan, scale)), first)
  var canvas = Canvas(scale.width), scaled = List<Run>()
  for newest in first..min(bottom + margin, scale.height) {
    scaled.clear()
    for run in plan.row(scale.pixel_under(newest)) {
      runs.add(edit scaled, columns[run.end], run.set)
    }

    clearing.add(newest, scaled, (y, near) => {
      if top <= y < bottom { ink_row(near, y, tiles, edit canvas) }
    })
  }

  canvas.into_strip()
}

simd fn ink_row(near: [Run], y: Size, tiles: [Tile], edit canvas: Canvas) {
  var left = 0
  for run in near {
    if gutters.survivor(run.set) is some(feature) { canvas.paint(left, run.end, tiles[feature], y) }
    left = run.end
  }

  canvas.finish_row()
}
