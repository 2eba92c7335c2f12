// Pictures that are stored as runs. A flat-colored plan has a few dozen in a row, however many
// pixels wide it is, so whatever works on runs doesn't slow down with the plan's width.
import ./features { FeatureSet }
import ./pictures { Picture }
import ./raster { Side }

// Pixels side by side that have one set. A run starts where the one before it ends.
pub data Run { end: u16, set: FeatureSet }

// A row's runs are in order, none is empty, the last one ends at the row's width, and no two
// neighbors have the same set.
pub spec fn is_row(row: [Run], width: Int) -> Bool {
  is_in_order(row)
    and start_of(row, row.size) == width
    and every n in 1..row.size { row[n - 1].set != row[n].set }
}

pub spec fn is_in_order(row: [Run]) -> Bool {
  every j in 0..row.size {
    row[j].end > 0 and every i in 0..j { row[i].end < row[j].end }
  }
}

pub spec fn start_of(row: [Run], n: Int) -> Int {
  if 0 < n <= row.size { row[n - 1].end } else { 0 }
}

pub spec fn width_of(row: [Run]) -> Int { start_of(row, row.size) }

// Which run has pixel `x`.
pub spec fn run_at(row: [Run], x: Int) -> Int {
  opaque

  claim 0 <= result <= row.size
  claim every n in 0..result { row[n].end <= x }
  claim result == row.size or x < row[result].end

  row.find_where(run => x < run.end) else row.size
}

// The set of pixel `x`, which is empty beyond the row's ends.
pub spec fn set_at(row: [Run], x: Int) -> FeatureSet {
  opaque

  claim if 0 <= x and run_at(row, x) < row.size { result == row[run_at(row, x)].set }
  claim if x < 0 or run_at(row, x) == row.size { result == 0 }

  if 0 <= x and run_at(row, x) < row.size { row[run_at(row, x)].set } else { 0 }
}

pub proof fn pixels_of_run(row: [Run], n: Int) {
  require is_in_order(row), 0 <= n < row.size
  claim every x in start_of(row, n)..row[n].end { set_at(row, x) == row[n].set }
}

// Two rows that begin with the same runs have the same pixels there. The last of them may be longer
// in one.
pub proof fn same_start(row: [Run], other: [Run], count: Int) {
  require is_in_order(row), is_in_order(other), 0 <= count <= min(row.size, other.size)
  require every n in 0..count { row[n].set == other[n].set and row[n].end <= other[n].end }
  require every n in 0..count - 1 { row[n].end == other[n].end }
  claim every x in 0..start_of(row, count) { set_at(other, x) == set_at(row, x) }
}

inline fn Run.bits(self) -> u32 { u32(@end) | (u32(@set) << 16) }

// Extends a row as far as `end`, if it's shorter.
pub inline fn add(edit row: List<Run>, end: u16, set: FeatureSet) {
  spec start = width_of(old row)
  proved require is_row(row, start)
  claim is_row(row, max(start, end))
  claim every x in 0..max(start, end) {
    set_at(row, x) == if x < start { set_at(old row, x) } else { set }
  }

  if edit row.last() is some(last) {
    if end <= last.end { return }
    if last.set == set {
      last.end = end

      return
    }
  }

  if end > 0 { row.push(Run { end, set }) }
}

// How many runs are compared at once.
const lanes = 8

// What becomes of a pixel's sets in two rows. A cutout empties it if the other isn't empty.
pub type Merge = union | difference | cutout

pub inline fn Merge.of(self, one: FeatureSet, other: FeatureSet) -> FeatureSet {
  match self {
    :union => one | other
    :difference => one & ~other
    :cutout => if other == 0 { one } else { 0 }
  }
}

// Whether a row has the first `width` pixels that merging two others gives.
spec fn is_merged(row: [Run], width: Int, first: [Run], second: [Run], merge: Merge) -> Bool {
  is_row(row, width) and every x in 0..width {
    set_at(row, x) == merge.of(set_at(first, x), set_at(second, x))
  }
}

// Merges two rows of one width. Nearby rows of a plan share most of their runs, and a union can
// copy those a vector at a time.
inline fn combine(first: [Run], second: [Run], edit combined: List<Run>, merge: Merge) {
  proved require is_row(first, width_of(first)), is_row(second, width_of(first))
  claim is_merged(combined, width_of(first), first, second, merge)

  combined.grow_to(first.size + second.size, Run { end: 0, set: 0 })
  edit out = combined[..]
  var i: Size = 0, j: Size = 0, count: Size = 0, last = -1
  while i < first.size {
    spec done = max(start_of(first, i), start_of(second, j))

    invariant i <= first.size, j <= second.size, count <= i + j
    invariant i == first.size or done < first[i].end
    invariant j == second.size or done < second[j].end
    invariant last == if count == 0 { -1 } else { Int(out[count - 1].set) }
    invariant is_merged(out[..count], done, first, second, merge)

    spec before = out[..count]
    (one, other) = (first[i], second[j])
    set = merge.of(one.set, other.set)
    count += Int(set != last)
    out[count - 1] = Run { end: min(one.end, other.end), set }
    prove is_merged(out[..count], min(one.end, other.end), first, second, merge) by {
      one_more_run(before, out[..count])
      pixels_of_run(first, i)
      pixels_of_run(second, j)
    }

    last = set
    if one.end < other.end {
      i += 1
    } else if other.end < one.end {
      j += 1
    } else {
      (i, j) = (i + 1, j + 1)
      if merge is :union and one.set == other.set {
        spec so_far = out[..count]
        same = copy_same(first[i..], second[j..], edit out[count..])
        proof shared_runs(so_far, out[..count + same], first, i, second, j)
        (i, j, count) = (i + same, j + same, count + same)
        last = first[i - 1].set
      }
    }
  }

  combined.truncate(count)
}

// A row stays one when a run is added, or its last is made longer.
pub proof fn one_more_run(row: [Run], longer: [Run]) {
  spec last = longer.size - 1

  require is_row(row, width_of(row)), longer.size > 0, width_of(row) < longer[last].end
  require longer.size == row.size + Int(row.size == 0 or row[row.size - 1].set != longer[last].set)
  require every n in 0..last { longer[n] == row[n] }

  claim is_row(longer, longer[last].end)
  claim every x in 0..longer[last].end {
    set_at(longer, x) == if x < width_of(row) { set_at(row, x) } else { longer[last].set }
  }
}

// A union goes on with the runs that both rows have next.
proof fn shared_runs(row: [Run], longer: [Run], first: [Run], i: Int, second: [Run], j: Int) {
  spec same = longer.size - row.size

  require same >= 0, 1 <= i, i + same <= first.size, 1 <= j, j + same <= second.size
  require is_row(first, width_of(first)), is_row(second, width_of(second))
  require row.size > 0, row[row.size - 1] == first[i - 1], first[i - 1] == second[j - 1]
  require is_merged(row, first[i - 1].end, first, second, :union)
  require every n in 0..row.size { longer[n] == row[n] }
  require every n in row.size..longer.size {
    longer[n] == first[i + n - row.size] and longer[n] == second[j + n - row.size]
  }

  claim longer[longer.size - 1] == first[i + same - 1], first[i + same - 1] == second[j + same - 1]
  claim is_merged(longer, first[i + same - 1].end, first, second, :union)

  same_start(row, longer, row.size)
  prove every x in width_of(row)..width_of(longer) {
    set_at(longer, x) == set_at(first, x) and set_at(longer, x) == set_at(second, x)
  } by {
    n = run_at(longer, x)
    prove row.size <= n < longer.size
  }
}

// Copies the runs that two rows begin with, and returns how many there are. It may copy a few more.
inline fn copy_same(first: [Run], second: [Run], edit out: [Run]) -> Size {
  claim result <= min(first.size, second.size), result <= out.size
  claim every n in 0..result { out[n] == first[n] and out[n] == second[n] }

  size = min(first.size, second.size)
  var at: Size = 0
  while at + lanes <= size {
    invariant at <= size, at <= out.size
    invariant every n in 0..at { out[n] == first[n] and out[n] == second[n] }

    (ones, others) = (first[at..at + lanes], second[at..at + lanes])
    out[at..at + lanes].copy_from(ones)
    var changed: u32 = 0
    for k in 0..lanes {
      invariant every j in 0..32 { has_bit32(changed, j) == (j < k and ones[j] != others[j]) }

      proof set_bit_if32(changed, k, ones[k].bits() != others[k].bits())
      changed |= if ones[k].bits() != others[k].bits() { u32(1) << k } else { 0 }
    }

    if changed != 0 { return at + changed.trailing_zeros() }
    at += lanes
  }

  while at < size and first[at] == second[at] {
    invariant at <= size, at <= out.size
    invariant every n in 0..at { out[n] == first[n] and out[n] == second[n] }

    out[at] = first[at]
    at += 1
  }

  at
}

pub simd fn unite(first: [Run], second: [Run], edit union: List<Run>) {
  proved require is_row(first, width_of(first)), is_row(second, width_of(first))
  claim is_row(union, width_of(first))
  claim every x in 0..width_of(first) { set_at(union, x) == (set_at(first, x) | set_at(second, x)) }

  combine(first, second, edit union, :union)
}

pub fn subtract(whole: [Run], part: [Run], edit rest: List<Run>) {
  proved require is_row(whole, width_of(whole)), is_row(part, width_of(whole))
  claim is_row(rest, width_of(whole))
  claim every x in 0..width_of(whole) { set_at(rest, x) == (set_at(whole, x) & ~set_at(part, x)) }

  combine(whole, part, edit rest, :difference)
}

pub fn merged(first: [Run], second: [Run], merge: Merge) -> List<Run> {
  proved require is_row(first, width_of(first)), is_row(second, width_of(first))
  claim is_row(result, width_of(first))
  claim every x in 0..width_of(first) {
    set_at(result, x) == merge.of(set_at(first, x), set_at(second, x))
  }

  var row = List<Run>()
  combine(first, second, edit row, merge)
  row
}

// Which run has pixel `x`, or the first if that's left of the row. It's not before run `from`.
pub inline fn seek(row: [Run], from: Size, x: Int) -> Size {
  claim from <= result < row.size, x < row[result].end
  claim result == from or row[result - 1].end <= x

  var n = from
  while n + 8 < row.size and row[n + 8].end <= x { n += 8 }
  while row[n].end <= x { n += 1 }
  n
}

// Rows of any length, one after another in one list.
pub data Rows<T> { items: List<T> = [], starts: List<Size> = [0] }

pub fn Rows.count(self) -> Size { @starts.size - 1 }

// Whether every item is in a row, so that the next row can be added.
pub spec fn Rows.is_closed(self) -> Bool {
  @starts.size >= 1
    and @starts[@starts.size - 1] == @items.size
    and every start in @starts { start <= @items.size }
}

// As `row`, but it's empty if there's no such row.
pub spec fn Rows.line(self, y: Int) -> [T] {
  if 0 <= y < @starts.size - 1 and @starts[y] <= @starts[y + 1] <= @items.size {
    @items[@starts[y]..@starts[y + 1]]
  } else {
    []
  }
}

pub fn Rows.row(self, y: Int) -> [T] {
  claim identical(result, @line(y))

  @items[@starts[y]..@starts[y + 1]]
}

pub fn Rows.push<T: Copy>(edit self, row: [T]) {
  from row
  proved require @is_closed()
  claim @is_closed(), @starts.size == old @starts.size + 1
  claim identical(@line(@starts.size - 2), row)
  claim every y in 0..@starts.size - 2 { identical(@line(y), (old self).line(y)) }

  @items.extend(row)
  @end_row()
}

// Makes a row of the items that have been added since the last one.
pub fn Rows.end_row(edit self) { @starts.push(@items.size) }

// Returns a copy that has no room to spare, and keeps the room for the next rows.
pub fn Rows.take_rows<T: Copy>(edit self) -> Rows<T> {
  claim identical(result, old self), @is_closed(), @starts.size == 1

  taken = Rows { items: copy @items[..], starts: copy @starts[..] }
  @items.clear()
  @starts.clear()
  @end_row()
  taken
}

// A plan is made and stored in bands of this many rows. Its last band may have fewer.
pub const band_rows = 128

// Whether some rows are all those of a plan's band.
pub spec fn is_band(rows: Rows<Run>, width: Int, height: Int, number: Int) -> Bool {
  rows.starts.size - 1 == min(height - number * band_rows, band_rows)
    and every y in 0..rows.starts.size - 1 { is_row(rows.line(y), width) }
}

// Whether a plan of this size would have all of its rows, and no more.
pub spec fn are_bands(bands: [Rows<Run>], width: Int, height: Int) -> Bool {
  bands.size == height.ceil_div(band_rows)
    and every n, rows in bands { is_band(rows, width, height, n) }
}

// Each pixel has a set of features, which may be empty. A plan that's been matched has exactly one
// at each pixel, and one from `sieve.spread` can have several. A function that needs just one, or
// at most one, requires `Picture.is_full` or `Picture.has_no_mixes`.
pub type Plan {
  pub readonly width: Side,
  pub readonly height: Side,
  pub readonly bands: List<Rows<Run>>,
}
  claim are_bands(@bands, @width, @height)

pub fn Plan.new(width: Side, height: Side, take bands: List<Rows<Run>>) -> Plan {
  proved require are_bands(bands, width, height)

  Plan { width, height, bands }
}

pub fn Plan.row(self, y: Size) -> [Run] {
  claim y < @height, result == @line(y), @picture().has_row(y, result)

  @bands[y / band_rows].row(y % band_rows)
}

pub spec fn Plan.line(self, y: Int) -> [Run] {
  if 0 <= y and y / band_rows < @bands.size {
    @bands[y / band_rows].line(y % band_rows)
  } else {
    []
  }
}

pub spec fn Plan.picture(self) -> Picture {
  Picture(@width, @height, (x, y) => set_at(@line(y), x))
}
