// Pictures that are stored as runs. A flat-colored plan has a few dozen in a row, however many
// pixels wide it is, so whatever works on runs doesn't slow down with the plan's width.
import ./features { FeatureSet }
import ./raster { Side }

// Pixels side by side that have one set. A run starts where the one before it ends. A row's last
// run ends at the row's width, and no two neighbors have the same set.
pub data Run { end: u16, set: FeatureSet }

inline fn Run.bits(self) -> u32 { u32(@end) | (u32(@set) << 16) }

// Extends a row as far as `end`, if it's shorter.
pub inline fn add(edit row: List<Run>, end: u16, set: FeatureSet) {
  if edit row.last() is some(last) {
    if end <= last.end { return }
    if last.set == set {
      last.end = end
      return
    }
  }

  if end > 0 { row.push(Run { end, set }) }
}

// How many runs are compared at once.
const lanes = 8

// Makes a row in which each pixel has `merge` of its sets in two rows of one width. `keeps_same`
// says that merging a set with itself gives that set. Nearby rows of a plan share most of their
// runs, and those can then be copied a vector at a time.
inline fn combine(
  first: [Run],
  second: [Run],
  edit combined: List<Run>,
  keeps_same: Bool,
  merge: fn(FeatureSet, FeatureSet) -> FeatureSet,
) {
  combined.grow_to(first.size + second.size, Run { end: 0, set: 0 })
  edit out = combined[..]
  var i: Size = 0, j: Size = 0, count: Size = 0, last = -1
  while i < first.size {
    (one, other) = (first[i], second[j])
    set = merge(one.set, other.set)
    count += Int(set != last)
    out[count - 1] = Run { end: min(one.end, other.end), set }
    last = set
    if one.end < other.end {
      i += 1
    } else if other.end < one.end {
      j += 1
    } else {
      (i, j) = (i + 1, j + 1)
      if keeps_same and one.set == other.set {
        same = copy_same(first[i..], second[j..], edit out[count..])
        (i, j, count) = (i + same, j + same, count + same)
        last = first[i - 1].set
      }
    }
  }

  combined.truncate(count)
}

// Copies the runs that two rows begin with, and returns how many there are. It may copy a few more.
inline fn copy_same(first: [Run], second: [Run], edit out: [Run]) -> Size {
  size = min(first.size, second.size)
  var at: Size = 0
  while at + lanes <= size {
    (ones, others) = (first[at..at + lanes], second[at..at + lanes])
    out[at..at + lanes].copy_from(ones)
    var changed: u32 = 0
    for k in 0..lanes {
      changed |= if ones[k].bits() != others[k].bits() { u32(1) << k } else { 0 }
    }

    if changed != 0 { return at + changed.trailing_zeros() }
    at += lanes
  }

  while at < size and first[at] == second[at] {
    out[at] = first[at]
    at += 1
  }

  at
}

pub simd fn unite(first: [Run], second: [Run], edit union: List<Run>) {
  combine(first, second, edit union, true, (one, other) => one | other)
}

pub fn subtract(whole: [Run], part: [Run], edit rest: List<Run>) {
  combine(whole, part, edit rest, false, (one, other) => one & ~other)
}

// Which run has pixel `x`, or the first if that's left of the row. It's not before run `from`.
pub inline fn seek(row: [Run], from: Size, x: Int) -> Size {
  var n = from
  while n + 8 < row.size and row[n + 8].end <= x { n += 8 }
  while row[n].end <= x { n += 1 }
  n
}

// Rows of any length, one after another in one list.
pub data Rows<T> { items: List<T> = [], starts: List<Size> = [0] }

pub fn Rows.count(self) -> Size { @starts.size - 1 }

pub fn Rows.row(self, y: Int) -> [T] { @items[@starts[y]..@starts[y + 1]] }

pub fn Rows.push<T: Copy>(edit self, row: [T]) {
  from row

  @items.extend(row)
  @end_row()
}

// Makes a row of the items that have been added since the last one.
pub fn Rows.end_row(edit self) { @starts.push(@items.size) }

// Returns a copy that has no room to spare, and keeps the room for the next rows.
pub fn Rows.take_rows<T: Copy>(edit self) -> Rows<T> {
  taken = Rows { items: copy @items[..], starts: copy @starts[..] }
  @items.clear()
  @starts.truncate(1)
  taken
}

// A plan is made and stored in bands of this many rows. Its last band may have fewer.
pub const band_rows = 128

// Each pixel has the set of its one feature, or is empty.
pub data Plan { width: Side, height: Side, bands: List<Rows<Run>> }

pub fn Plan.row(self, y: Size) -> [Run] { @bands[y / band_rows].row(y % band_rows) }
