// A colored picture, as bands of runs that can be worked on side by side.
part proofs/bands

import masks
import parallel
import ./raster { Rgb, Side }
import ./runs { Rows, band_rows }

// As a Run, but of one color. Neighbors may have the same one.
pub data ColorRun { end: u32 where it <= raster.max_side, color: Rgb }

// As `runs.is_row`, for runs of colors.
pub spec fn is_color_row(row: [ColorRun], width: Int) -> Bool {
  color_start(row, row.size) == width and every j in 0..row.size {
    row[j].end > 0 and every i in 0..j { row[i].end < row[j].end }
  }
}

pub spec fn color_start(row: [ColorRun], n: Int) -> Int {
  if 0 < n <= row.size { row[n - 1].end } else { 0 }
}

pub spec fn color_run_at(row: [ColorRun], x: Int) -> Int {
  opaque

  claim 0 <= result <= row.size
  claim every n in 0..result { row[n].end <= x }
  claim result == row.size or x < row[result].end

  row.find_where(run => x < run.end) else row.size
}

// The color of pixel `x`, which is 0 beyond the row's ends.
pub spec fn color_at(row: [ColorRun], x: Int) -> Rgb {
  opaque

  claim if 0 <= x and color_run_at(row, x) < row.size { result == row[color_run_at(row, x)].color }
  claim if x < 0 or color_run_at(row, x) == row.size { result == 0 }

  if 0 <= x and color_run_at(row, x) < row.size { row[color_run_at(row, x)].color } else { 0 }
}

pub spec fn are_color_rows(rows: Rows<ColorRun>, width: Int) -> Bool {
  rows.is_closed() and every y in 0..rows.starts.size - 1 { is_color_row(rows.line(y), width) }
}

// A band also has this many rows of each neighbor.
pub const overlap = 4

// Its own rows are the picture's from `top` up to `bottom`.
pub type Band {
  pub readonly width: Side,
  pub readonly height: Side,  // of the whole picture
  pub readonly number: Size,
  pub readonly rows: Rows<ColorRun>,
}
  claim @number * band_rows < @height and are_color_rows(@rows, @width)
  claim @rows.starts.size - 1 == end_of(@number, @height) - first_of(@number)

// The picture's row that comes first in a band's `rows`, and the one after its last.
pub fn first_of(number: Size) -> Size { max(number * band_rows - overlap, 0) }

pub fn end_of(number: Size, height: Side) -> Size {
  min((number + 1) * band_rows + overlap, height)
}

pub fn Band.first(self) -> Size { first_of(@number) }

pub fn Band.top(self) -> Size { @number * band_rows }

pub fn Band.bottom(self) -> Size { min((@number + 1) * band_rows, @height) }

// Gives each run the color that `change` makes of its own.
pub inline fn Band.recolor<E>(edit self, change: fn(Rgb) -> Rgb fails E) {
  edit all = @rows.items[..]
  for n in 0..all.size { all[n].color = change(all[n].color) }

  prove every y in 0..@rows.starts.size - 1 { is_color_row(@rows.line(y), @width) }
}

// Whether some rows are those of a whole picture, from its row `first` on.
pub spec fn are_rows_of(rows: Rows<ColorRun>, whole: [List<ColorRun>], first: Int) -> Bool {
  0 <= first
    and first + rows.starts.size - 1 <= whole.size
    and every y in 0..rows.starts.size - 1 { rows.line(y) == whole[first + y] }
}

// Puts a picture's rows into bands as they arrive. `rows` is the start of band `number`.
pub type Cutter {
  width: Side,
  height: Side,
  number: Size = 0,
  rows: Rows<ColorRun> = Rows {},
  finished: List<Band> = [],
  given: ProofOnly<List<List<ColorRun>>> = proof_only([]),
}
  claim are_color_rows(@rows, @width)
  claim @number * band_rows >= @height or is_filling(@rows, @given, @number, @height)
  // A band has the rows that it should, and its neighbors'.
  claim every band in @finished { are_rows_of(band.rows, @given, first_of(band.number)) }

spec fn is_filling(
  rows: Rows<ColorRun>,
  given: [List<ColorRun>],
  number: Size,
  height: Side,
) -> Bool {
  are_rows_of(rows, given, first_of(number))
    and first_of(number) + rows.starts.size - 1 == given.size
    and given.size < end_of(number, height)
}

pub fn Cutter.new(width: Side, height: Side) -> Cutter { Cutter { width, height } }

pub fn Cutter.add(edit self, row: [ColorRun]) {
  require row[row.size - 1].end == @width
  proved require is_color_row(row, color_start(row, row.size))
  claim @given == old @given + [row]

  @given = proof_only(@given + [row])
  @rows.push(row)
  end = first_of(@number) + @rows.count()

  // The last row finishes two bands, if the second lies within the overlap of the first.
  while @number * band_rows < @height and end == end_of(@number, @height) {
    invariant if @number * band_rows < @height {
      are_rows_of(@rows, @given, first_of(@number))
        and first_of(@number) + @rows.starts.size - 1 == end
        and end == @given.size
        and end <= end_of(@number, @height)
    }

    next = last_rows(@rows, min(first_of(@number + 1), end) - first_of(@number))
    @finished.push(Band {
      width: @width,
      height: @height,
      number: @number,
      rows: replace(edit @rows, next),
    })

    @number += 1
  }
}

// The rows from `first` on, with room for as many runs as all of them have.
fn last_rows(rows: Rows<ColorRun>, first: Size) -> Rows<ColorRun> {
  proved require first < rows.starts.size
  claim result.is_closed(), result.starts.size == rows.starts.size - first
  claim every y in 0..result.starts.size - 1 { result.line(y) == rows.line(first + y) }

  var kept = Rows<ColorRun> {}
  kept.items.reserve(rows.items.size)
  for y in first..rows.count() { kept.push(rows.row(y)) }

  kept
}

pub fn Cutter.take_finished(edit self) -> List<Band> { @finished.take() }

// What was made from each of a picture's bands, from the top down.
pub data Banded<T> { width: Side, height: Side, bands: List<T> }

// `read_row` fills in a row of the picture.
pub fn map_pixels<T: Owned, E>(
  width: Side,
  height: Side,
  read_row: pure fn(Size, edit [Rgb]) fails E,
  make: pure fn(Band) -> T,
) -> Banded<T> {
  bands = parallel.filled_by(height.ceil_div(band_rows), number => {
    make(read_band(width, height, number, read_row))
  })

  Banded { width, height, bands }
}

inline fn read_band<E>(
  width: Side,
  height: Side,
  number: Size,
  read_row: fn(Size, edit [Rgb]) fails E,
) -> Band {
  require number * band_rows < height

  var rows = Rows<ColorRun> {}, colors = List.filled(width, u32(0))
  for y in first_of(number)..end_of(number, height) {
    read_row(y, edit colors)
    add_row(colors, edit rows)
  }

  Band { width, height, number, rows }
}

inline fn add_row(colors: [Rgb], edit rows: Rows<ColorRun>) {
  spec count = old rows.starts.size - 1
  proved require are_color_rows(rows, colors.size)
  claim are_color_rows(rows, colors.size), rows.starts.size - 1 == count + 1
  claim spells(rows.line(count), colors, colors.size)

  add_runs(colors, edit rows.items)
  rows.end_row()
}

// Whether some runs have the first `width` colors.
spec fn spells(row: [ColorRun], colors: [Rgb], width: Int) -> Bool {
  width <= colors.size
    and is_color_row(row, width)
    and every x in 0..width { color_at(row, x) == colors[x] }
}

// Whether the runs after those in `before` have the colors up to the last change before `x`.
spec fn is_cut(found: [ColorRun], before: [ColorRun], colors: [Rgb], x: Int) -> Bool {
  if not before.is_prefix_of(found) or x > colors.size { return false }
  row = found[before.size..]
  done = color_start(row, row.size)
  spells(row, colors, done)
    and done <= x
    and (x < colors.size or done == x)
    and every at in done..x { colors.get(at + 1) == colors[at] }
}

simd fn add_runs(colors: [Rgb], edit found: List<ColorRun>) {
  claim (old found).is_prefix_of(found), spells(found[old found.size..], colors, colors.size)

  var at = 0
  while at + 32 < colors.size {
    (here, next) = (colors[at..at + 32], colors[at + 1..at + 33])
    var changes = masks.bitmask_x32(k => here[k] != next[k])
    spec var from = at
    while changes != 0 {
      invariant at <= from <= at + 32, is_cut(found, old found, colors, from)
      invariant every k in 0..32 {
        has_bit(changes, k) == (at + k >= from and here[k] != next[k])
      }

      x = at + changes.trailing_zeros()
      proof first_change(changes)

      spec before = found
      found.push(ColorRun { end: u32(x + 1), color: colors[x] })
      proof one_more_cut(before, found, old found, colors, x)
      spec from = x + 1
      changes &= changes - 1
    }

    at += 32
  }

  for x in at..colors.size {
    invariant is_cut(found, old found, colors, x)

    if colors.get(x + 1) != colors[x] { found.push(ColorRun { end: u32(x + 1), color: colors[x] }) }
  }
}
