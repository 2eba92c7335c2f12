// Draws the key: a sample of each texture, with its label beside it in braille.
import parallel
import ./braille { Cell }
import ./mark { Disc }
import ./paper { Dpi, Mm }
import ./raster { Side }
import ./sheet { Canvas, Sheet, SheetBand, is_black_in }
import ./textures { Pattern }
import ./tile { Tile }

// With short labels, all 16 features fit on A4 or Letter paper.
const page_width: Mm = 185
const sample_width: Mm = 30
const sample_height: Mm = 12.5
const entry_gap: Mm = 3.5
const outline: Mm = 0.5
const label_left: Mm = 36
const label_top: Mm = 3

// The usual sizes of braille on paper.
const bump_diameter: Mm = 1.5
const bump_pitch: Mm = 2.5
const cell_pitch: Mm = 6.2
const line_pitch: Mm = 10
const line_cells = 24

pub data TooLong {}

// Each core draws this many rows at a time.
const band_rows = 1024

// Whether a key has a sample of each pattern, in order from the top, and 30 by 12.5 mm to a dot.
// It has `count` samples, and any after the patterns' is the mark's.
pub spec fn has_samples(key: Sheet, tiles: [Tile], count: Int, dpi: Dpi, bar: Int) -> Bool {
  any samples: List<Sample> {
    samples.size == count and are_samples(samples, key, tiles, dpi, bar)
  }
}

spec fn are_samples(samples: [Sample], key: Sheet, tiles: [Tile], dpi: Dpi, bar: Int) -> Bool {
  are_in_order(samples, key.height, dpi) and every n, sample in samples {
    is_outline(tiles, n) or every y in sample.top..sample.bottom {
      every x in 0..3000 * dpi / 2540 {
        key.is_black(x, y)
          == if n < tiles.size {
            sample.is_black(tiles[n].pattern, bar, x, y)
          } else {
            sample.is_in_disc(dpi, x, y)
          }
      }
    }
  }
}

spec fn is_outline(tiles: [Tile], n: Int) -> Bool {
  0 <= n < tiles.size and tiles[n].pattern.shape is :blank
}

// The disc is 6 mm to the nearest dot, at the left edge, with any odd white row below it.
spec fn Sample.is_in_disc(self, dpi: Dpi, x: Int, y: Int) -> Bool {
  side = (600 * dpi + 1270) / 2540
  mark.is_in_circle(0, @top + (@bottom - @top - side) / 2, side, x, y)
}

// A line's sample is `bar` rows in the middle, with any odd white row below them.
spec fn Sample.is_black(self, pattern: Pattern, bar: Int, x: Int, y: Int) -> Bool {
  above = (@bottom - @top - bar) / 2
  pattern.is_black(x, y - @top) and (pattern.shape is not :line or above <= y - @top < above + bar)
}

spec fn are_in_order(samples: [Sample], height: Int, dpi: Dpi) -> Bool {
  every n, sample in samples {
    sample.top + 1250 * dpi / 2540 <= sample.bottom <= height
      and every k in 0..n { samples[k].bottom <= sample.top }
  }
}

// There's a label and a tile for each feature. `bar` is a line's width in dots. If there's one
// more label, it's the mark's, and its sample is the disc.
pub fn draw(labels: [List<Cell>], tiles: [Tile], dpi: Dpi, bar: Size) -> Sheet {
  require tiles.size <= labels.size <= tiles.size + 1, not labels.is_empty()
  claim if succeeds { has_samples(result, tiles, labels.size, dpi, bar) }

  var page = Page(dpi, bar), top: Mm = 0
  for feature, label in labels {
    invariant page.dpi == dpi,
      page.bar == bar,
      page.is_laid_out(),
      page.samples.size == feature,
      top >= 0
    invariant are_in_order(page.samples, paper.dots(top - entry_gap, dpi), dpi)

    lines = braille.wrap(label, line_cells)
    page.samples.push(Sample { top: page.dots(top), bottom: page.dots(top + sample_height) })
    for n, line in lines { page.add_braille(line, top + label_top + line_pitch * n) }
    top += entry_height(lines.size)
  }

  width = Side(page.dots(page_width))
  height = Side.of(paper.dots(top - entry_gap, dpi)) else fail TooLong {}
  bands = parallel.filled_by(height.ceil_div(band_rows), n => {
    page.draw_band(tiles, width, n * band_rows, min((n + 1) * band_rows, height))
  })

  spec drawn = bands
  key = Sheet(width, height, bands, band_rows)
  prove every y in 0..height {
    page.has_sample_row(drawn[y / band_rows].lines[y % band_rows], tiles, y)
  }

  prove every y in 0..height {
    every x in 0..width {
      key.is_black(x, y) == is_black_in(drawn[y / band_rows].lines[y % band_rows], x)
    }
  }

  prove are_samples(page.samples, key, tiles, dpi, bar)
  key
}

fn entry_height(lines: Size) -> Mm { sample_height + line_pitch * (lines - 1) + entry_gap }

// Where everything is, in dots and from the top down.
type Page {
  dpi: Dpi,
  bar: Size,
  solid: Tile,
  bump_insets: List<Size>,  // for each of a bump's rows, how many dots are white at each side
  samples: List<Sample> = [],
  bump_rows: List<BumpRow> = [],
}

type Sample { top: Size, bottom: Size }

// The bumps that are level with each other. A line of braille has three such rows.
type BumpRow { top: Size, lefts: List<Size> }

// The labels keep clear of the samples.
spec fn Page.is_laid_out(self) -> Bool {
  every row in @bump_rows {
    every left in row.lefts { left >= 3000 * @dpi / 2540 }
  }
}

spec fn Page.has_sample_row(self, line: [u8], tiles: [Tile], y: Int) -> Bool {
  every n, sample in @samples {
    if sample.top <= y < sample.bottom {
      if n < tiles.size {
        @is_sample_row(line, sample, tiles[n].pattern, y)
      } else {
        @is_disc_row(line, sample, y)
      }
    }
  }
}

spec fn Page.is_disc_row(self, line: [u8], sample: Sample, y: Int) -> Bool {
  every x in 0..3000 * @dpi / 2540 { is_black_in(line, x) == sample.is_in_disc(@dpi, x, y) }
}

spec fn Page.is_sample_row(self, line: [u8], sample: Sample, pattern: Pattern, y: Int) -> Bool {
  pattern.shape is :blank or every x in 0..3000 * @dpi / 2540 {
    is_black_in(line, x) == sample.is_black(pattern, @bar, x, y)
  }
}

fn Page.new(dpi: Dpi, bar: Size) -> Page {
  size = paper.dots(bump_diameter, dpi)
  bump_insets = List.filled_by(size, y => {
    var x = 0
    while (2 * x + 1 - size).pow(2) + (2 * y + 1 - size).pow(2) > size * size { x += 1 }
    Size(x)
  })

  Page { dpi, bar, solid: Tile(Pattern(:solid, dpi)), bump_insets }
}

fn Page.dots(self, length: Mm) -> Size { paper.dots(length, @dpi) }

fn Page.add_braille(edit self, line: [Cell], top: Mm) {
  proved require @is_laid_out()
  claim @is_laid_out(), @dpi == old @dpi, @bar == old @bar, @samples == old @samples

  for row in 0..3 {
    var lefts = List<Size>()
    for n, cell in line {
      for column in 0..2 {
        if ((cell >> (3 * column + row)) & 1) == 0 { continue }
        lefts.push(@dots(label_left + cell_pitch * n + bump_pitch * column))
      }
    }

    @bump_rows.push(BumpRow { top: @dots(top + bump_pitch * row), lefts })
  }
}

fn Page.draw_band(self, tiles: [Tile], width: Side, top: Size, bottom: Size) -> SheetBand {
  proved require @is_laid_out(), any height: Int { are_in_order(@samples, height, @dpi) }
  claim result.width == width, result.lines.size == max(bottom - top, 0)
  claim every n, line in result.lines { @has_sample_row(line, tiles, top + n) }

  var canvas = Canvas(width)
  for y in top..bottom {
    invariant canvas.width == width, canvas.finished.size == y - top, canvas.is_white_from(0)

    @draw_row(y, tiles, edit canvas)
  }

  canvas.into_band()
}

simd fn Page.draw_row(self, y: Size, tiles: [Tile], edit canvas: Canvas) {
  spec count = old canvas.finished.size
  proved require @is_laid_out(), any height: Int { are_in_order(@samples, height, @dpi) }
  proved require canvas.is_white_from(0)
  claim canvas.width == old canvas.width, canvas.is_white_from(0)
  claim canvas.finished.size == count + 1, (old canvas.finished).is_prefix_of(canvas.finished)
  claim @has_sample_row(canvas.finished[count], tiles, y)

  feature = @samples.partition_point(sample => sample.top <= y) - 1
  sample = @samples[feature]
  if y < sample.bottom {
    if tiles.get(feature) is some(tile) {
      @draw_sample(sample, tile, y - sample.top, edit canvas)
    } else {
      @draw_disc(sample, y, edit canvas)
    }
  }

  size = @bump_insets.size
  next = @bump_rows.partition_point(row => row.top + size <= y)
  if @bump_rows.get(next) is some(row) and row.top <= y {
    inset = @bump_insets[y - row.top]
    for left in row.lefts {
      invariant @has_sample_row(canvas.line(), tiles, y)

      canvas.paint(left + inset, left + size - inset, @solid, 0)
    }
  }

  canvas.finish_row()
}

// Draws row `y` of a sample.
inline fn Page.draw_sample(self, sample: Sample, tile: Tile, y: Size, edit canvas: Canvas) {
  require @dots(sample_width) <= canvas.width
  proved require canvas.is_white_from(0)
  claim canvas.width == old canvas.width, canvas.finished == old canvas.finished
  claim @is_sample_row(canvas.line(), sample, tile.pattern, sample.top + y)

  (width, height, edge) = (@dots(sample_width), sample.bottom - sample.top, @dots(outline))
  bar_top = (height - @bar) / 2
  if tile.shape is :line and not (bar_top <= y < bar_top + @bar) { return }

  // A finger couldn't find a blank sample without its outline.
  if tile.shape is not :blank {
    canvas.paint(0, width, tile, y)
  } else if y < edge or y >= height - edge {
    canvas.paint(0, width, @solid, 0)
  } else {
    canvas.paint(0, edge, @solid, 0)
    canvas.paint(width - edge, width, @solid, 0)
  }
}

// Draws the key's row `y` of the mark's sample.
fn Page.draw_disc(self, sample: Sample, y: Size, edit canvas: Canvas) {
  require @dots(sample_width) <= canvas.width
  claim canvas.width == old canvas.width, canvas.finished == old canvas.finished
  claim @is_disc_row(canvas.line(), sample, y)

  side = mark.disc_side(@dpi)
  disc = Disc { left: 0, top: sample.top + (sample.bottom - sample.top - side) / 2, side }
  disc.draw_row(0, @dots(sample_width), y, edit canvas)
}
