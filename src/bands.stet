// A colored picture, as bands of runs that can be worked on side by side.
import masks
import parallel
import ./raster { Rgb, Side }
import ./runs { Rows, band_rows }

// As a Run, but of one color. Neighbors may have the same one.
pub data ColorRun { end: u32 where it <= raster.max_side, color: Rgb }

// A band also has this many rows of each neighbor.
pub const overlap = 4

// Its own rows are the picture's from `top` up to `bottom`.
pub data Band { width: Side, top: Size, bottom: Size, rows: Rows<ColorRun> = Rows {} }

// Makes a band that has no rows yet.
pub fn Band.new(width: Side, height: Side, number: Size) -> Band {
  Band { width, top: number * band_rows, bottom: min((number + 1) * band_rows, height) }
}

// The picture's row that comes first in `rows`.
pub fn Band.first(self) -> Size { max(@top - overlap, 0) }

// Puts a picture's rows into bands as they arrive.
pub type Cutter { height: Side, band: Band, finished: List<Band> = [] }

pub fn Cutter.new(width: Side, height: Side) -> Cutter {
  Cutter { height, band: Band(width, height, 0) }
}

pub fn Cutter.add(edit self, row: [ColorRun]) {
  @band.rows.push(row)
  end = @band.first() + @band.rows.count()

  // The last row finishes two bands, if the second lies within the overlap of the first.
  while @band.top < @height and end == min(@band.bottom + overlap, @height) {
    var next = Band(@band.width, @height, @band.top / band_rows + 1)
    next.rows.items.reserve(@band.rows.items.size)
    for y in next.first()..end { next.rows.push(@band.rows.row(y - @band.first())) }
    @finished.push(replace(edit @band, next))
  }
}

pub fn Cutter.take_finished(edit self) -> List<Band> { @finished.take() }

// What was made from each of a picture's bands, from the top down.
pub data Banded<T> { width: Side, height: Side, bands: List<T> }

// `read_row` fills in a row of the picture.
pub fn map_pixels<T: Owned, E>(
  width: Side,
  height: Side,
  read_row: pure fn(Size, edit [Rgb]) fails E,
  make: pure fn(Band) -> T,
) -> Banded<T> {
  bands = parallel.filled_by(height.ceil_div(band_rows), number => {
    var band = Band(width, height, number), colors = List.filled(width, u32(0))
    for y in band.first()..min(band.bottom + overlap, height) {
      read_row(y, edit colors)
      add_runs(colors, edit band.rows.items)
      band.rows.end_row()
    }

    make(band)
  })

  Banded { width, height, bands }
}

simd fn add_runs(colors: [Rgb], edit found: List<ColorRun>) {
  var at = 0
  while at + 32 < colors.size {
    (here, next) = (colors[at..at + 32], colors[at + 1..at + 33])
    var changes = masks.bitmask_x32(k => here[k] != next[k])
    while changes != 0 {
      x = at + changes.trailing_zeros()
      found.push(ColorRun { end: u32(x + 1), color: colors[x] })
      changes &= changes - 1
    }

    at += 32
  }

  for x in at..colors.size {
    if colors.get(x + 1) != colors[x] { found.push(ColorRun { end: u32(x + 1), color: colors[x] }) }
  }
}
