// A colored picture, as bands of runs that can be worked on side by side.
import masks
import parallel
import ./raster { Rgb, Side }
import ./runs { Rows, band_rows }

// As a Run, but of one color. Neighbors may have the same one.
pub data ColorRun { end: u32 where it <= raster.max_side, color: Rgb }

// As `runs.is_row`, for runs of colors.
pub spec fn is_color_row(row: [ColorRun], width: Int) -> Bool {
  color_start(row, row.size) == width and every j in 0..row.size {
    row[j].end > 0 and every i in 0..j { row[i].end < row[j].end }
  }
}

pub spec fn color_start(row: [ColorRun], n: Int) -> Int {
  if 0 < n <= row.size { row[n - 1].end } else { 0 }
}

pub spec fn color_run_at(row: [ColorRun], x: Int) -> Int {
  opaque

  claim 0 <= result <= row.size
  claim every n in 0..result { row[n].end <= x }
  claim result == row.size or x < row[result].end

  row.find_where(run => x < run.end) else row.size
}

// The color of pixel `x`, which is 0 beyond the row's ends.
pub spec fn color_at(row: [ColorRun], x: Int) -> Rgb {
  opaque

  claim if 0 <= x and color_run_at(row, x) < row.size { result == row[color_run_at(row, x)].color }
  claim if x < 0 or color_run_at(row, x) == row.size { result == 0 }

  if 0 <= x and color_run_at(row, x) < row.size { row[color_run_at(row, x)].color } else { 0 }
}

pub proof fn colors_of_run(row: [ColorRun], n: Int) {
  require is_color_row(row, color_start(row, row.size)), 0 <= n < row.size
  claim every x in color_start(row, n)..row[n].end { color_at(row, x) == row[n].color }
}

pub spec fn are_color_rows(rows: Rows<ColorRun>, width: Int) -> Bool {
  rows.is_closed() and every y in 0..rows.starts.size - 1 { is_color_row(rows.line(y), width) }
}

// A band also has this many rows of each neighbor.
pub const overlap = 4

// Its own rows are the picture's from `top` up to `bottom`.
pub data Band { width: Side, top: Size, bottom: Size, rows: Rows<ColorRun> = Rows {} }

// Makes a band that has no rows yet.
pub fn Band.new(width: Side, height: Side, number: Size) -> Band {
  Band { width, top: number * band_rows, bottom: min((number + 1) * band_rows, height) }
}

// The picture's row that comes first in `rows`.
pub fn Band.first(self) -> Size { max(@top - overlap, 0) }

// Puts a picture's rows into bands as they arrive.
pub type Cutter { height: Side, band: Band, finished: List<Band> = [] }

pub fn Cutter.new(width: Side, height: Side) -> Cutter {
  Cutter { height, band: Band(width, height, 0) }
}

pub fn Cutter.add(edit self, row: [ColorRun]) {
  @band.rows.push(row)
  end = @band.first() + @band.rows.count()

  // The last row finishes two bands, if the second lies within the overlap of the first.
  while @band.top < @height and end == min(@band.bottom + overlap, @height) {
    var next = Band(@band.width, @height, @band.top / band_rows + 1)
    next.rows.items.reserve(@band.rows.items.size)
    for y in next.first()..end { next.rows.push(@band.rows.row(y - @band.first())) }
    @finished.push(replace(edit @band, next))
  }
}

pub fn Cutter.take_finished(edit self) -> List<Band> { @finished.take() }

// What was made from each of a picture's bands, from the top down.
pub data Banded<T> { width: Side, height: Side, bands: List<T> }

// `read_row` fills in a row of the picture.
pub fn map_pixels<T: Owned, E>(
  width: Side,
  height: Side,
  read_row: pure fn(Size, edit [Rgb]) fails E,
  make: pure fn(Band) -> T,
) -> Banded<T> {
  bands = parallel.filled_by(height.ceil_div(band_rows), number => {
    var band = Band(width, height, number), colors = List.filled(width, u32(0))
    for y in band.first()..min(band.bottom + overlap, height) {
      read_row(y, edit colors)
      add_runs(colors, edit band.rows.items)
      band.rows.end_row()
    }

    make(band)
  })

  Banded { width, height, bands }
}

simd fn add_runs(colors: [Rgb], edit found: List<ColorRun>) {
  var at = 0
  while at + 32 < colors.size {
    (here, next) = (colors[at..at + 32], colors[at + 1..at + 33])
    var changes = masks.bitmask_x32(k => here[k] != next[k])
    while changes != 0 {
      x = at + changes.trailing_zeros()
      found.push(ColorRun { end: u32(x + 1), color: colors[x] })
      changes &= changes - 1
    }

    at += 32
  }

  for x in at..colors.size {
    if colors.get(x + 1) != colors[x] { found.push(ColorRun { end: u32(x + 1), color: colors[x] }) }
  }
}
