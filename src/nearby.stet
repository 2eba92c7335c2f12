// Finds the features in the square around each pixel. Its cost hardly grows with the square's size.
import ./features { FeatureSet }
import ./raster { Raster, Side }

// A picture's size, and how far the square reaches from its center in each direction.
pub data Window { width: Side, height: Side, radius: Size }

// Calls `visit` for each row from `first` up to `end`, with the features near each of its pixels.
// `load` fills in a row of the picture. There are no features beyond the picture's edges.
pub fn Window.slide(
  self,
  first: Size,
  end: Size,
  load: fn(Int, edit [FeatureSet]),
  visit: fn(Int, [FeatureSet]),
) {
  // A square that reaches past both edges finds nothing more.
  down = min(@radius, @height)
  across = min(@radius, @width)
  var recent = RecentRows(@width, 2 * down + 1)
  var line = List.filled(@width + 2 * across, u16(0)), spare = List.filled(line.size, u16(0))
  for y in first - down..end + down {
    line[..across].fill(0)
    line[across + @width..].fill(0)
    recent.push(edit line[across..across + @width], (edit row) => {
      if 0 <= y < @height { load(y, edit row) } else { row.fill(0) }
    })

    if y >= first + down {
      merge_along(edit line, edit spare, 2 * across + 1)
      visit(y - down, line[..@width])
    }
  }
}

// Slides a window over a whole picture that's in memory.
pub fn each_row(picture: Raster<FeatureSet>, radius: Size, visit: fn(Int, [FeatureSet])) {
  window = Window { width: picture.width, height: picture.height, radius }
  window.slide(0, picture.height, (y, edit row) => row.copy_from(picture.row(y)), visit)
}

// The features near just one pixel. For a few pixels, it's quicker than sliding a window.
pub fn around(picture: Raster<FeatureSet>, x: Int, y: Int, radius: Size) -> FeatureSet {
  (left, right) = (max(x - radius, 0), min(x + radius + 1, picture.width))
  var near: FeatureSet = 0
  for near_y in max(y - radius, 0)..min(y + radius + 1, picture.height) {
    for set in picture.row(near_y)[left..right] { near |= set }
  }

  near
}

// Keeps the union of the last few rows at three ORs a pixel, by van Herk's method. Rows fill a
// ring. Each time that it's full, every slot becomes the union of itself and the later slots. So
// the last ringful is always the union of one old slot and the rows that have come since.
type RecentRows { ring: List<List<FeatureSet>>, next: Size = 0, since_full: List<FeatureSet> }

fn RecentRows.new(width: Side, count: Size) -> RecentRows {
  empty_row = List.filled(width, u16(0))
  RecentRows { ring: List.filled(count, empty_row), since_full: empty_row }
}

// Replaces the oldest row with the one that `load` fills in, and writes the new union.
fn RecentRows.push(edit self, edit union: [FeatureSet], load: fn(edit [FeatureSet])) {
  load(edit @ring[@next])
  merge_into(edit @since_full, @ring[@next])
  @next += 1
  if @next < @ring.size {
    merge(edit union, @since_full, @ring[@next])
    return
  }

  union.copy_from(@since_full)
  for slot in reverse 1..@ring.size { merge_into(edit @ring[slot - 1], @ring[slot]) }
  @since_full.fill(0)
  @next = 0
}

// Makes each set the union of the `span` sets that start with it, where there are that many. Each
// pass doubles how many it covers.
fn merge_along(edit line: List<FeatureSet>, edit spare: List<FeatureSet>, span: Size) {
  var covered = 1
  while covered < span {
    step = min(covered, span - covered)
    covered += step
    count = line.size - covered + 1
    merge(edit spare[..count], line[..count], line[step..step + count])
    swap(edit line, edit spare)
  }
}

simd fn merge(edit union: [FeatureSet], left: [FeatureSet], right: [FeatureSet]) {
  require left.size == union.size, right.size == union.size

  for x in 0..union.size { union[x] = left[x] | right[x] }
}

simd fn merge_into(edit union: [FeatureSet], more: [FeatureSet]) {
  require more.size == union.size

  for x in 0..union.size { union[x] |= more[x] }
}
