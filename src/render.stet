// Draws the map: each feature in its texture, with a gutter wherever two features meet.
import ./gutters { Clearing }
import ./paper { Scale }
import ./runs { Plan, Run }
import ./sheet { Sheet }
import ./tile { Tile }

// A band also reads a margin of rows on each side, so it's many margins tall.
fn band_rows(margin: Size) -> Size { max(256, 12 * margin) }

// `tiles` has one for each feature. A dot is left white if another feature is within `margin` dots
// of it, so a gutter is twice that wide.
pub fn map(plan: Plan, scale: Scale, tiles: [Tile], margin: Size) -> Sheet {
  require plan.width == scale.plan_width, plan.height == scale.plan_height

  columns = List.filled_by(plan.width + 1, x => u16(scale.dots_before(x)))
  Sheet.draw(scale.width, scale.height, band_rows(margin), (top, bottom, edit canvas) => {
    var clearing = Clearing(scale.width, scale.height, margin), scaled = List<Run>()
    for newest in max(top - margin, 0)..min(bottom + margin, scale.height) {
      scaled.clear()
      for run in plan.row(scale.pixel_under(newest)) {
        runs.add(edit scaled, columns[run.end], run.set)
      }

      clearing.add(newest, scaled, (y, near) => {
        if top <= y < bottom { ink_row(near, y, tiles, edit canvas) }
      })
    }
  })
}

simd fn ink_row(near: [Run], y: Size, tiles: [Tile], edit canvas: sheet.Canvas) {
  var left = 0
  for run in near {
    if gutters.survivor(run.set) is some(feature) { canvas.paint(left, run.end, tiles[feature], y) }
    left = run.end
  }

  canvas.finish_row()
}
