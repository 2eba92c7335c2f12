// Draws the key: a sample of each texture, with its label beside it in braille.
import parallel
import ./braille { Cell }
import ./paper { Dpi, Mm }
import ./raster { Side }
import ./sheet { Canvas, Sheet, Strip }
import ./textures { Pattern }
import ./tile { Tile }

// With short labels, all 16 features fit on A4 or Letter paper.
const page_width: Mm = 185
const sample_width: Mm = 30
const sample_height: Mm = 12.5
const entry_gap: Mm = 3.5
const outline: Mm = 0.5
const label_left: Mm = 36
const label_top: Mm = 3

// The usual sizes of braille on paper.
const bump_diameter: Mm = 1.5
const bump_pitch: Mm = 2.5
const cell_pitch: Mm = 6.2
const line_pitch: Mm = 10
const line_cells = 24

pub data TooLong {}

// Each core draws this many rows at a time.
const band_rows = 1024

// There's a label and a tile for each feature.
pub fn draw(labels: [List<Cell>], tiles: [Tile], dpi: Dpi) -> Sheet {
  require labels.size == tiles.size, not labels.is_empty()

  entries = labels.map(label => braille.wrap(label, line_cells))
  length = entries.sum(lines => entry_height(lines.size)) - entry_gap
  height = Side.of(paper.dots(length, dpi)) else fail TooLong {}

  var page = Page(dpi), top: Mm = 0
  for lines in entries {
    page.samples.push(Sample { top: page.dots(top), bottom: page.dots(top + sample_height) })
    for n, line in lines { page.add_braille(line, top + label_top + line_pitch * n) }
    top += entry_height(lines.size)
  }

  width = Side(page.dots(page_width))
  strips = parallel.filled_by(height.ceil_div(band_rows), n => {
    page.draw_band(tiles, width, n * band_rows, min((n + 1) * band_rows, height))
  })

  Sheet(width, height, strips, band_rows)
}

fn entry_height(lines: Size) -> Mm { sample_height + line_pitch * (lines - 1) + entry_gap }

// Where everything is, in dots and from the top down.
type Page {
  dpi: Dpi,
  solid: Tile,
  bump_insets: List<Size>,  // for each of a bump's rows, how many dots are white at each side
  samples: List<Sample> = [],
  bump_rows: List<BumpRow> = [],
}

type Sample { top: Size, bottom: Size }

// The bumps that are level with each other. A line of braille has three such rows.
type BumpRow { top: Size, lefts: List<Size> }

fn Page.new(dpi: Dpi) -> Page {
  size = paper.dots(bump_diameter, dpi)
  bump_insets = List.filled_by(size, y => {
    var x = 0
    while (2 * x + 1 - size).pow(2) + (2 * y + 1 - size).pow(2) > size * size { x += 1 }
    Size(x)
  })

  Page { dpi, solid: Tile(Pattern(:solid, dpi)), bump_insets }
}

fn Page.dots(self, length: Mm) -> Size { paper.dots(length, @dpi) }

fn Page.add_braille(edit self, line: [Cell], top: Mm) {
  for row in 0..3 {
    var lefts = List<Size>()
    for n, cell in line {
      for column in 0..2 {
        if ((cell >> (3 * column + row)) & 1) == 0 { continue }
        lefts.push(@dots(label_left + cell_pitch * n + bump_pitch * column))
      }
    }

    @bump_rows.push(BumpRow { top: @dots(top + bump_pitch * row), lefts })
  }
}

fn Page.draw_band(self, tiles: [Tile], width: Side, top: Size, bottom: Size) -> Strip {
  claim result.width == width, result.lines.size == max(bottom - top, 0)

  var canvas = Canvas(width)
  for y in top..bottom {
    invariant canvas.width == width, canvas.finished.size == y - top

    @draw_row(y, tiles, edit canvas)
  }

  canvas.into_strip()
}

simd fn Page.draw_row(self, y: Size, tiles: [Tile], edit canvas: Canvas) {
  claim canvas.width == old canvas.width, canvas.finished.size == old canvas.finished.size + 1

  feature = @samples.partition_point(sample => sample.top <= y) - 1
  Sample { top, bottom } = @samples[feature]
  if y < bottom {
    @draw_sample(tiles[feature], y - top, bottom - top, edit canvas)
  }

  size = @bump_insets.size
  next = @bump_rows.partition_point(row => row.top + size <= y)
  if @bump_rows.get(next) is some(row) and row.top <= y {
    inset = @bump_insets[y - row.top]
    for left in row.lefts { canvas.paint(left + inset, left + size - inset, @solid, 0) }
  }

  canvas.finish_row()
}

// Draws row `y` of a sample.
inline fn Page.draw_sample(self, tile: Tile, y: Size, height: Size, edit canvas: Canvas) {
  (width, edge) = (@dots(sample_width), @dots(outline))

  // A finger couldn't find a blank sample without its outline.
  if tile.shape is not :blank {
    canvas.paint(0, width, tile, y)
  } else if y < edge or y >= height - edge {
    canvas.paint(0, width, @solid, 0)
  } else {
    canvas.paint(0, edge, @solid, 0)
    canvas.paint(width - edge, width, @solid, 0)
  }
}
