// Finds the features that are above and below each pixel. Its cost doesn't grow with the distance.
import ./raster { Side }
import ./runs { Run }

// Keeps the union of the last few rows at three merges a row, by van Herk's method. Rows fill a
// ring. Each time that it's full, every slot becomes the union of itself and the later slots. So
// the last ringful is always the union of one old slot and the rows that have come since.
pub type RecentRows {
  pub readonly union: List<Run> = [],
  ring: List<List<Run>>,
  next: Size = 0,
  since_full: List<Run> = [],
}

pub fn RecentRows.new(width: Side, count: Size) -> RecentRows {
  empty_row: List<Run> = [Run { end: u16(width), set: 0 }]
  RecentRows { ring: List.filled(count, empty_row) }
}

// Replaces the oldest row.
pub simd fn RecentRows.push(edit self, row: [Run]) {
  @ring[@next].clear()
  @ring[@next].extend(row)
  runs.unite(if @next == 0 { row } else { @since_full[..] }, row, edit @union)
  @next += 1
  if @next < @ring.size {
    swap(edit @union, edit @since_full)
    runs.unite(@since_full, @ring[@next], edit @union)
    return
  }

  // The first slot is about to be replaced, and `since_full` is free to use until then.
  for slot in reverse 2..@ring.size {
    runs.unite(@ring[slot - 1], @ring[slot], edit @since_full)
    swap(edit @ring[slot - 1], edit @since_full)
  }

  @next = 0
}

// Slides down a picture. There are no features beyond the picture's edges.
pub type Window { recent: RecentRows, width: Side, height: Side, radius: Size }

pub fn Window.new(width: Side, height: Side, radius: Size) -> Window {
  // A window that reaches past both edges finds nothing more.
  reach = min(radius, height)
  Window { recent: RecentRows(width, 2 * reach + 1), width, height, radius: reach }
}

// Takes the picture's rows in order. As soon as it has those within the radius of a row, it calls
// `visit` with that row's number and their union. It may start at any row, and takes the earlier
// ones to be empty.
pub inline fn Window.add(edit self, y: Int, row: [Run], visit: fn(Int, [Run])) {
  empty_row = [Run { end: u16(@width), set: 0 }]
  for newest in y..=if y == @height - 1 { y + @radius } else { y } {
    @recent.push(if newest == y { row } else { empty_row[..] })
    if newest >= @radius { visit(newest - @radius, @recent.union) }
  }
}
