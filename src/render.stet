// Draws the map: each feature in its texture, with a gutter wherever two features meet.
import masks
import ./features { FeatureSet }
import ./nearby { Window }
import ./paper { Scale }
import ./raster { Raster }
import ./sheet { Sheet }
import ./textures { Pattern, lanes }

// Each core draws this many rows at a time.
const band_rows = 512

// `patterns` has one for each feature. A dot is left white if another feature is within `margin`
// dots of it, so a gutter is twice that wide.
pub fn map(plan: Raster<FeatureSet>, scale: Scale, patterns: [Pattern], margin: Size) -> Sheet {
  require plan.width == scale.plan_width, plan.height == scale.plan_height

  window = Window { width: scale.width, height: scale.height, radius: margin }
  columns = List.filled_by(scale.width, x => u16(scale.pixel_under(x)))
  stride = sheet.words_in_row(scale.width)
  var drawn = Sheet.white(scale.width, scale.height)
  drawn.words.parallel_chunks(band_rows * stride, (start, edit band) => {
    top = start / stride
    var scaled = ScaledRow { columns, sets: List.filled(scale.width, u16(0)) }
    window.slide(
      top,
      top + band.size / stride,
      (y, edit row) => {
        scaled.move_to(plan, scale.pixel_under(y))
        row.copy_from(scaled.sets)
      },
      (y, near) => ink_row(near, y, patterns, edit band[(y - top) * stride..][..stride]),
    )
  })

  drawn
}

// A row of the plan at the map's width. An enlarged plan shows each row several times, so it's
// kept.
type ScaledRow { columns: [u16], sets: List<FeatureSet>, plan_y: Int? = none }

fn ScaledRow.move_to(edit self, plan: Raster<FeatureSet>, plan_y: Int) {
  if @plan_y == plan_y { return }
  row = plan.row(plan_y)
  for x, column in @columns { @sets[x] = row[column] }
  @plan_y = plan_y
}

simd fn ink_row(near: [FeatureSet], y: Size, patterns: [Pattern], edit words: [u32]) {
  whole = near.size / lanes
  for word in 0..whole {
    x = word * lanes
    words[word] = ink_word(near[x..x + lanes], x, y, patterns)
  }

  rest = near[whole * lanes..]
  if not rest.is_empty() {
    var padded = [u16(0); lanes]
    padded[..rest.size].copy_from(rest)
    words[whole] = ink_word(padded, whole * lanes, y, patterns)
  }
}

// A dot gets a feature's texture if that's the only feature near it.
inline fn ink_word(near: [FeatureSet], x: Size, y: Size, patterns: [Pattern]) -> u32 {
  require near.size == lanes

  var present: FeatureSet = 0, ink: u32 = 0
  for k in 0..lanes { present |= near[k] }
  while present != 0 {
    feature = features.first(present)
    alone = features.only(feature)
    ink |= masks.bitmask_x32(k => near[k] == alone) & patterns[feature].ink(x, y)
    present ^= alone
  }

  ink
}
