// Finds the features that are above and below each pixel. Its cost doesn't grow with the distance.
import ./pictures { Picture }
import ./raster { Side }
import ./runs { Run, is_row, set_at }

// Keeps the union of the last few rows at three merges a row, by van Herk's method. Rows fill a
// ring. Each time that it's full, every slot becomes the union of itself and the later slots. So
// the last ringful is always the union of one old slot and the rows that have come since.
pub type RecentRows {
  pub readonly union: List<Run> = [],
  pub readonly seen: ProofOnly<Seen>,
  ring: List<List<Run>>,
  next: Size = 0,
  since_full: List<Run> = [],
}
  claim @seen.first <= @seen.end and @next < @ring.size and @ring.size == @seen.count
  claim @seen.end == @seen.first or @seen.has_since(@seen.end - @seen.count, @union)
  claim @next == 0 or @seen.has_since(@seen.end - @next, @since_full)
  claim @seen.first <= @seen.end - @next
  claim every slot in 0..@next { @seen.picture.has_row(@seen.end - @next + slot, @ring[slot]) }
  claim every slot in max(@next, 1)..@ring.size {
    @seen.has_between(@seen.end - @next - @ring.size + slot, @seen.end - @next, @ring[slot])
  }

// The rows that have been pushed are a picture's, from `first` up to `end`. The last `count` of
// them are kept.
pub spec data Seen { picture: Picture, count: Int, first: Int, end: Int }

// Whether some runs are the union of the rows that have been seen, from `top` up to `bottom`.
spec fn Seen.has_between(self, top: Int, bottom: Int, row: [Run]) -> Bool {
  @picture.has_columns(max(top, @first), bottom, row)
}

pub spec fn Seen.has_since(self, top: Int, row: [Run]) -> Bool { @has_between(top, @end, row) }

// It'll be given the rows of `picture`, from `first` on.
pub fn RecentRows.new(
  width: Side,
  count: Size,
  picture: ProofOnly<Picture>,
  first: Size,
) -> RecentRows {
  proved require count >= 1, picture.width == width
  claim result.seen == Seen { picture, count, first, end: first }

  empty_row: List<Run> = [Run { end: u16(width), set: 0 }]

  spec seen = Seen { picture, count, first, end: first }
  RecentRows { seen: proof_only(seen), ring: List.filled(count, empty_row) }
}

// Replaces the oldest row.
pub simd fn RecentRows.push(edit self, row: [Run]) {
  proved require @seen.picture.has_row(@seen.end, row)
  claim @seen == Seen { ..old @seen, end: old @seen.end + 1 }

  spec picture = @seen.picture
  spec y = @seen.end
  spec top = y - @next
  @seen = proof_only(Seen { ..@seen, end: y + 1 })
  proof pictures.short_columns(picture, y)

  @ring[@next].clear()
  @ring[@next].extend(row)
  runs.unite(if @next == 0 { row } else { @since_full[..] }, row, edit @union)
  prove picture.has_columns(top, y + 1, @union)

  @next += 1
  if @next < @ring.size {
    swap(edit @union, edit @since_full)
    runs.unite(@since_full, @ring[@next], edit @union)
    proof joined(
      picture,
      max(y + 1 - @ring.size, @seen.first),
      top,
      y + 1,
      @ring[@next],
      @since_full,
      @union,
    )
    return
  }

  // The first slot is about to be replaced, and `since_full` is free to use until then.
  for slot in reverse 2..@ring.size {
    invariant @ring.size == @seen.count
    invariant every n in 0..slot - 1 { picture.has_row(top + n, @ring[n]) }
    invariant every n in max(slot - 1, 1)..@ring.size {
      picture.has_columns(top + n, y + 1, @ring[n])
    }

    runs.unite(@ring[slot - 1], @ring[slot], edit @since_full)
    proof {
      pictures.short_columns(picture, top + slot - 1)
      joined(picture, top + slot - 1, top + slot, y + 1, @ring[slot - 1], @ring[slot], @since_full)
    }

    swap(edit @ring[slot - 1], edit @since_full)
  }

  @next = 0
}

proof fn joined(
  picture: Picture,
  top: Int,
  middle: Int,
  bottom: Int,
  upper: [Run],
  lower: [Run],
  union: [Run],
) {
  require top <= middle <= bottom, is_row(union, picture.width)
  require picture.has_columns(top, middle, upper), picture.has_columns(middle, bottom, lower)
  require every x in 0..picture.width { set_at(union, x) == (set_at(upper, x) | set_at(lower, x)) }
  claim picture.has_columns(top, bottom, union)

  prove every x in 0..picture.width { set_at(union, x) == picture.column(x, top, bottom) } by {
    pictures.column_in_two(picture, x, top, middle, bottom)
  }
}

// Slides down a picture, and has the union of the rows near one, which is `lag` rows above the
// newest. There are no features beyond the picture's edges.
pub type Window { pub readonly lag: Size, recent: RecentRows, width: Side }
  claim @recent.seen.picture.width == @width

pub spec fn Window.seen(self) -> Seen { @recent.seen }

// Whether it has been given a picture's rows from `first` up to `end`.
pub spec fn Window.is_at(
  self,
  picture: Picture,
  above: Int,
  below: Int,
  first: Int,
  end: Int,
) -> Bool {
  @lag == min(below, picture.height)
    and @seen() == Seen { picture, count: min(above, picture.height) + 1 + @lag, first, end }
}

// It'll be given the rows of `picture`, from `first` on, and takes the earlier ones to be empty.
pub fn Window.new(
  width: Side,
  height: Side,
  above: Size,
  below: Size,
  picture: ProofOnly<Picture>,
  first: Size,
) -> Window {
  proved require picture.width == width, picture.height == height
  claim result.is_at(picture, above, below, first, first)

  // A window that reaches past both edges finds nothing more.
  lag = min(below, height)
  Window { lag, recent: RecentRows(width, min(above, height) + 1 + lag, picture, first), width }
}

pub inline fn Window.add(edit self, row: [Run]) {
  proved require @seen().picture.has_row(@seen().end, row)
  claim @lag == old @lag, @seen() == Seen { ..old @seen(), end: old @seen().end + 1 }

  @recent.push(row)
}

// Slides a row further past the picture's bottom edge.
pub fn Window.add_empty(edit self) {
  proved require @seen().end >= @seen().picture.height
  claim @lag == old @lag, @seen() == Seen { ..old @seen(), end: old @seen().end + 1 }

  @recent.push([Run { end: u16(@width), set: 0 }])
}

pub fn Window.union(self) -> [Run] {
  claim @seen().end == @seen().first or @seen().has_since(@seen().end - @seen().count, result)

  @recent.union
}
