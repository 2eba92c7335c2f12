// Pictures that are stored as runs. A flat-colored plan has a few dozen in a row, however many
// pixels wide it is, so whatever works on runs doesn't slow down with the plan's width.
import ./features { FeatureSet }
import ./raster { Side }

// Pixels side by side that have one set. A run starts where the one before it ends. A row's last
// run ends at the row's width, and no two neighbors have the same set.
pub data Run { end: u16, set: FeatureSet }

// Extends a row as far as `end`, if it's shorter.
pub inline fn add(edit row: List<Run>, end: u16, set: FeatureSet) {
  if edit row.last() is some(last) {
    if end <= last.end { return }
    if last.set == set {
      last.end = end
      return
    }
  }

  if end > 0 { row.push(Run { end, set }) }
}

// Makes a row in which each pixel has `merge` of its sets in two rows of one width.
pub inline fn combine(
  first: [Run],
  second: [Run],
  edit combined: List<Run>,
  merge: fn(FeatureSet, FeatureSet) -> FeatureSet,
) {
  combined.clear()
  var i = 0, j = 0
  while i < first.size {
    (one, other) = (first[i], second[j])
    add(edit combined, min(one.end, other.end), merge(one.set, other.set))
    if one.end <= other.end { i += 1 }
    if other.end <= one.end { j += 1 }
  }
}

pub fn unite(first: [Run], second: [Run], edit union: List<Run>) {
  combine(first, second, edit union, (one, other) => one | other)
}

pub fn subtract(whole: [Run], part: [Run], edit rest: List<Run>) {
  combine(whole, part, edit rest, (one, other) => one & ~other)
}

// Rows of any length, one after another in one list.
pub data Rows<T> { items: List<T> = [], starts: List<Size> = [0] }

pub fn Rows.count(self) -> Size { @starts.size - 1 }

pub fn Rows.row(self, y: Int) -> [T] { @items[@starts[y]..@starts[y + 1]] }

pub fn Rows.push<T: Copy>(edit self, row: [T]) {
  from row

  @items.extend(row)
  @end_row()
}

// Makes a row of the items that have been added since the last one.
pub fn Rows.end_row(edit self) { @starts.push(@items.size) }

// A plan is made and stored in bands of this many rows. Its last band may have fewer.
pub const band_rows = 128

// Each pixel has the set of its one feature.
pub data Plan { width: Side, height: Side, bands: List<Rows<Run>> }

pub fn Plan.row(self, y: Size) -> [Run] { @bands[y / band_rows].row(y % band_rows) }
