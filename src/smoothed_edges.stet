// The second pass of matching takes the names back from smoothed edges: pixels that are in no
// two-by-two block of their own feature, and whose color is a mix of two other features nearby.
part proofs/smoothed_edges

import ./bands { Band, ColorRun, color_start }
import ./color_rules { Drawing, drawing_of, is_drawn_row }
import ./features { FeatureSet }
import ./legend { Swatch }
import ./nearby { Near, Walk, adds_near, blend_radius }
import ./pictures { Picture }
import ./runs { Rows, Run, is_row, set_at, start_of, width_of }
import ./shades { Mixes }

// Leaves the empty set at each smoothed pixel. The rest of `named` is sure.
pub fn unname(band: Band, named: Rows<Run>, swatches: [Swatch]) -> Rows<Run> {
  spec drawing = drawing_of(band, swatches)
  proved require drawing.named().has_rows(named, drawing.height())
  claim drawing.sure().has_rows(result, drawing.height())

  var sure = Rows<Run> {}, mixes = Mixes(swatches), smoothed = List<Run>(), kept = List<Run>()
  sure.items.reserve(named.items.size)
  nothing = [Run { end: u16(band.width), set: 0 }]
  for y in 0..named.count() {
    invariant sure.is_closed(), drawing.sure().has_rows(sure, y), mixes.swatches == swatches

    var around = [Walk { row: nothing }; 2 * blend_radius + 1]
    for n in 0..around.size {
      near_y = y + n - blend_radius
      if 0 <= near_y < named.count() { around[n].row = named.row(near_y) }
    }

    row = named.row(y)
    find_smoothed(
      band.rows.row(y),
      edit around,
      edit mixes,
      edit smoothed,
      proof_only(drawing),
      proof_only(y),
    )
    if smoothed.is_empty() {
      sure.push(row)
    } else {
      runs.add(edit smoothed, u16(band.width), 0)
      runs.subtract(row, smoothed, edit kept)
      prove every set: u16 { (set & ~set) == 0 and (set & ~u16(0)) == set } by bits
      prove drawing.sure().has_row(y, kept)
      sure.push(kept)
    }
  }

  sure
}

// The rows within the radius of one, from the top down.
type Around = [Walk; 2 * blend_radius + 1]

// Makes a row that has just the names of the smoothed pixels, and stops after the last of them.
inline fn find_smoothed(
  colors: [ColorRun],
  edit around: Around,
  edit mixes: Mixes,
  edit smoothed: List<Run>,
  drawing: ProofOnly<Drawing>,
  y: ProofOnly<Int>,
) {
  proved require is_drawn_row(colors, drawing, y), mixes.swatches == drawing.swatches
  proved require is_around(around, drawing.named(), y, 0)
  claim has_smoothed(smoothed, drawing, y, drawing.width), mixes.swatches == drawing.swatches

  smoothed.clear()
  (above, row) = (around[blend_radius - 1].row, around[blend_radius].row)
  below = around[blend_radius + 1].row
  var start = 0, over: Size = 0, under: Size = 0, color: Size = 0
  for n, run in row {
    invariant start == start_of(row, n), mixes.swatches == drawing.swatches

    proof runs.pixels_of_run(row, n)
    var x = if run.set == 0 { Int(run.end) } else { start }
    while x < run.end {
      invariant has_smoothed(smoothed, drawing, y, x), is_around(around, drawing.named(), y, x)
      invariant start_of(above, over) <= x,
        start_of(below, under) <= x,
        color_start(colors, color) <= x

      while above[over].end <= x { over += 1 }
      var end = Int(min(run.end, above[over].end)), is_thin = false
      if not makes_block(above, over, start, run) {
        under = runs.seek(below, under, x)
        end = min(end, below[under].end)
        is_thin = not makes_block(below, under, start, run)
      }

      prove every at in x..end { is_thin != color_rules.is_in_block(drawing.named(), at, y) } by {
        block_of_runs(drawing.named(), at, y, -1, row, n, above, over)
        if not makes_block(above, over, start, run) {
          block_of_runs(drawing.named(), at, y, 1, row, n, below, under)
        }
      }

      if is_thin {
        add_mixes(
          x,
          end,
          run.set,
          colors,
          edit color,
          edit around,
          edit mixes,
          edit smoothed,
          drawing,
          y,
        )
      }

      x = end
    }

    start = run.end
  }
}

// Adds the mixes in a stretch of one name that's in no block. `color` is a place in `colors`.
inline fn add_mixes(
  start: Int,
  end: Int,
  own: FeatureSet,
  colors: [ColorRun],
  edit color: Size,
  edit around: Around,
  edit mixes: Mixes,
  edit smoothed: List<Run>,
  drawing: ProofOnly<Drawing>,
  y: ProofOnly<Int>,
) {
  spec named = drawing.named()
  proved require 0 <= start <= end <= drawing.width, is_drawn_row(colors, drawing, y)
  proved require every x in start..end {
    named.at(x, y) == own and not color_rules.is_in_block(named, x, y)
  }

  proved require has_smoothed(smoothed, drawing, y, start), is_around(around, named, y, start)
  proved require color_start(colors, color) <= start, mixes.swatches == drawing.swatches
  claim has_smoothed(smoothed, drawing, y, end), is_around(around, named, y, end)
  claim color_start(colors, color) <= end, mixes.swatches == drawing.swatches

  var left = start
  while left < end {
    invariant start <= left <= end
    invariant has_smoothed(smoothed, drawing, y, left), is_around(around, named, y, left)
    invariant color_start(colors, color) <= left, mixes.swatches == drawing.swatches

    while colors[color].end <= left { color += 1 }
    near = look_around(edit around, left, min(end, colors[color].end), proof_only(named), y)
    is_mix = mixes.has(colors[color].color, near.set & ~own)
    prove every x in left..near.right { drawing.is_smoothed(x, y) == is_mix }

    if is_mix {
      runs.add(edit smoothed, u16(left), 0)
      runs.add(edit smoothed, u16(near.right), own)
    }

    left = near.right
  }
}

// Whether run `n` of the next row has the same feature as a run, and shares two of its columns.
inline fn makes_block(other: [Run], n: Size, start: Int, run: Run) -> Bool {
  if other[n].set != run.set { return false }
  min(run.end, other[n].end) - max(start, if n == 0 { 0 } else { Int(other[n - 1].end) }) >= 2
}

inline fn look_around(
  edit around: Around,
  x: Int,
  end: Int,
  named: ProofOnly<Picture>,
  y: ProofOnly<Int>,
) -> Near {
  proved require 0 <= x < end <= named.width, is_around(around, named, y, x)
  claim x < result.right <= end, is_around(around, named, y, x)
  claim every at in x..result.right { result.set == named.near(at, y, blend_radius) }

  var near = Near { right: end }
  for n in 0..around.size {
    invariant every at in x..near.right { has_rows_near(near.set, named, at, y - blend_radius, n) }

    spec before = near.set
    spec row = around[n].row
    around[n].look(x, edit near)
    prove every at in x..near.right {
      has_rows_near(near.set, named, at, y - blend_radius, n + 1)
    } by {
      one_more_row_near(before, near.set, named, at, y - blend_radius, n, row)
    }
  }

  prove every at in x..near.right { near.set == named.near(at, y, blend_radius) } by {
    features.same_features(near.set, named.near(at, y, blend_radius))
  }

  near
}
