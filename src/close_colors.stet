// The first pass of matching: a pixel that's close to a color of the legend takes its name.
import ./bands { Band, ColorRun, color_start }
import ./color_rules { drawing_of }
import ./features { FeatureSet }
import ./legend { Swatch }
import ./raster { Rgb }
import ./runs { Rows, Run, is_row, set_at }
import ./shades { block, lanes }

// Leaves the empty set at each pixel that's close to no swatch.
pub simd fn name(band: Band, swatches: [Swatch]) -> Rows<Run> {
  spec drawing = drawing_of(band, swatches)
  claim drawing.named().has_rows(result, drawing.height())

  picture = band.rows
  sets = close_sets(picture.items, swatches)
  var named = Rows { items: List.filled(picture.items.size, Run { end: 0, set: 0 }) }, count = 0
  for y in 0..picture.count() {
    invariant drawing.named().has_rows(named, y)
    invariant count == named.starts[y], every start in named.starts { start <= count }

    (first, end) = (picture.starts[y], picture.starts[y + 1])
    added =
      name_row(picture.items[first..end], sets[first..end], edit named.items[count..], swatches)
    count += added
    named.starts.push(count)
  }

  named.items.truncate(count)
  named
}

// The feature that each run is close to, and then some to spare.
inline fn close_sets(all: [ColorRun], swatches: [Swatch]) -> List<FeatureSet> {
  claim result.size >= all.size
  claim every n, run in all { result[n] == close_feature(run.color, swatches) }

  var colors = all.map(run => run.color), sets = List.filled(all.size.round_up(lanes), u16(0))
  colors.grow_to(sets.size, 0)
  for at in 0..sets.size by lanes {
    found = shades.nearest(block(colors, at), swatches, [features.all; lanes], shades.close)
    sets[at..at + lanes].copy_from(found)
  }

  sets
}

// Joins the neighbors that have one set, and returns how many runs that leaves.
inline fn name_row(
  row: [ColorRun],
  sets: [FeatureSet],
  edit named: [Run],
  _swatches: [Swatch],
) -> Size {
  spec width = color_start(row, row.size)
  proved require bands.is_color_row(row, width), sets.size == row.size
  proved require every n, run in row { sets[n] == close_feature(run.color, _swatches) }
  claim result <= named.size, is_named(named[..result], row, width, _swatches)

  var count: Size = 0, last = -1
  for n, run in row {
    invariant last == if count == 0 { -1 } else { Int(named[count - 1].set) }

    count += Int(sets[n] != last)
    named[count - 1] = Run { end: u16(run.end), set: sets[n] }
    last = sets[n]
  }

  count
}

spec fn close_feature(color: Rgb, swatches: [Swatch]) -> FeatureSet {
  color_rules.nearest_feature(color, swatches, features.all, 144)
}

spec fn is_named(named: [Run], colors: [ColorRun], width: Int, swatches: [Swatch]) -> Bool {
  is_row(named, width) and every x in 0..width {
    set_at(named, x) == close_feature(bands.color_at(colors, x), swatches)
  }
}
