// Draws the key: a sample of each texture, with its label beside it in braille.
import parallel
import ./braille { Cell }
import ./mark { Disc }
import ./paper { Dpi, Mm }
import ./raster { Side }
import ./sheet { Canvas, Sheet, SheetBand, is_black_in }
import ./textures { Pattern }
import ./tile { Tile }

// With short labels, all 16 features fit on A4 or Letter paper.
const page_width: Mm = 185
const sample_width: Mm = 30
const sample_height: Mm = 12.5
const entry_gap: Mm = 3.5
const outline: Mm = 0.5
const label_left: Mm = 36
const label_top: Mm = 3

// The usual sizes of braille on paper.
const bump_diameter: Mm = 1.5
const bump_pitch: Mm = 2.5
const cell_pitch: Mm = 6.2
const line_pitch: Mm = 10
const line_cells = 24

pub data TooLong {}

// Each core draws this many rows at a time.
const band_rows = 1024

// A line's bar is this many dots thick. A finger couldn't find a blank sample without its outline.
pub type Sample = texture(Tile) | outline | bar(Size) | disc

// The sample for a feature that the map draws with this tile.
pub fn Sample.of(take tile: Tile, line_dots: Size) -> Sample {
  match tile.shape {
    :blank => :outline
    :line => :bar(line_dots)
    else => :texture(tile)
  }
}

pub data Item { sample: Sample, label: List<Cell> }

// The rows that a sample has on the page.
type Slot { top: Size, bottom: Size }

// Whether a key has each item's sample, in order from the top, and 30 by 12.5 mm to a dot.
pub spec fn has_samples(key: Sheet, items: [Item], dpi: Dpi) -> Bool {
  any slots: List<Slot> { are_samples(slots, key, items, dpi) }
}

spec fn are_samples(slots: [Slot], key: Sheet, items: [Item], dpi: Dpi) -> Bool {
  slots.size == items.size and are_in_order(slots, key.height, dpi) and every n, slot in slots {
    every y in slot.top..slot.bottom {
      every x in 0..least_width(dpi) { slot.allows(items[n].sample, dpi, x, y, key.is_black(x, y)) }
    }
  }
}

// The claims work out a sample's size for themselves, in hundredths of a millimeter. An inch has
// 2,540 of those.
spec fn least_width(dpi: Dpi) -> Int { 3000 * dpi / 2540 }

spec fn least_height(dpi: Dpi) -> Int { 1250 * dpi / 2540 }

// The plain version: whether a dot of the key is right for its sample. Nothing is claimed of an
// outline. The disc is 6 mm to the nearest dot, and at the left edge.
spec fn Slot.allows(self, sample: Sample, dpi: Dpi, x: Int, y: Int, is_black: Bool) -> Bool {
  match sample {
    :texture(tile) => is_black == tile.pattern.is_black(x, y - @top)
    :outline => true
    :bar(rows) => is_black == (@centered(rows) <= y < @centered(rows) + rows)
    :disc => {
      side = (600 * dpi + 1270) / 2540
      is_black == mark.is_in_circle(0, @centered(side), side, x, y)
    }
  }
}

// The first of some rows that are in the middle, with any odd white row below them.
spec fn Slot.centered(self, rows: Int) -> Int { @top + (@bottom - @top - rows) / 2 }

spec fn are_in_order(slots: [Slot], height: Int, dpi: Dpi) -> Bool {
  every n, slot in slots {
    slot.top + least_height(dpi) <= slot.bottom <= height
      and every k in 0..n { slots[k].bottom <= slot.top }
  }
}

pub fn draw(items: [Item], dpi: Dpi) -> Sheet {
  require not items.is_empty()
  claim if succeeds { has_samples(result, items, dpi) }

  var page = Page(dpi), top: Mm = 0
  for count, item in items {
    invariant page.dpi == dpi, page.is_laid_out(), page.slots.size == count, top >= 0
    invariant are_in_order(page.slots, paper.dots(top - entry_gap, dpi), dpi)

    lines = braille.wrap(item.label, line_cells)
    page.slots.push(Slot { top: page.dots(top), bottom: page.dots(top + sample_height) })
    for n, line in lines { page.add_braille(line, top + label_top + line_pitch * n) }
    top += entry_height(lines.size)
  }

  width = Side(page.dots(page_width))
  height = Side.of(paper.dots(top - entry_gap, dpi)) else fail TooLong {}
  bands = parallel.filled_by(height.ceil_div(band_rows), n => {
    page.draw_band(items, width, n * band_rows, min((n + 1) * band_rows, height))
  })

  spec drawn = bands
  key = Sheet(width, height, bands, band_rows)
  prove every y in 0..height {
    page.has_sample_row(drawn[y / band_rows].lines[y % band_rows], items, y)
  }

  prove every y in 0..height {
    every x in 0..width {
      key.is_black(x, y) == is_black_in(drawn[y / band_rows].lines[y % band_rows], x)
    }
  }

  prove are_samples(page.slots, key, items, dpi)
  key
}

fn entry_height(lines: Size) -> Mm { sample_height + line_pitch * (lines - 1) + entry_gap }

// Where everything is, in dots and from the top down.
type Page {
  dpi: Dpi,
  solid: Tile,
  bump_insets: List<Size>,  // for each of a bump's rows, how many dots are white at each side
  slots: List<Slot> = [],
  bump_rows: List<BumpRow> = [],
}
  claim @solid.pattern.shape is :solid

// The bumps that are level with each other. A line of braille has three such rows.
type BumpRow { top: Size, lefts: List<Size> }

// The labels keep clear of the samples.
spec fn Page.is_laid_out(self) -> Bool {
  every row in @bump_rows {
    every left in row.lefts { left >= least_width(@dpi) }
  }
}

spec fn Page.has_sample_row(self, row: [u8], items: [Item], y: Int) -> Bool {
  @slots.size == items.size and every n, slot in @slots {
    if slot.top <= y < slot.bottom { @is_sample_row(row, slot, items[n].sample, y) }
  }
}

spec fn Page.is_sample_row(self, row: [u8], slot: Slot, sample: Sample, y: Int) -> Bool {
  every x in 0..least_width(@dpi) { slot.allows(sample, @dpi, x, y, is_black_in(row, x)) }
}

fn Page.new(dpi: Dpi) -> Page {
  size = paper.dots(bump_diameter, dpi)
  bump_insets = List.filled_by(size, y => {
    var x = 0
    while (2 * x + 1 - size).pow(2) + (2 * y + 1 - size).pow(2) > size * size { x += 1 }
    Size(x)
  })

  Page { dpi, solid: Tile(Pattern(:solid, dpi)), bump_insets }
}

fn Page.dots(self, length: Mm) -> Size { paper.dots(length, @dpi) }

fn Page.add_braille(edit self, line: [Cell], top: Mm) {
  proved require @is_laid_out()
  claim @is_laid_out(), @dpi == old @dpi, @slots == old @slots

  for row in 0..3 {
    var lefts = List<Size>()
    for n, cell in line {
      for column in 0..2 {
        if ((cell >> (3 * column + row)) & 1) == 0 { continue }
        lefts.push(@dots(label_left + cell_pitch * n + bump_pitch * column))
      }
    }

    @bump_rows.push(BumpRow { top: @dots(top + bump_pitch * row), lefts })
  }
}

fn Page.draw_band(self, items: [Item], width: Side, top: Size, bottom: Size) -> SheetBand {
  proved require @is_laid_out(),
    @slots.size == items.size,
    any height: Int { are_in_order(@slots, height, @dpi) }
  claim result.width == width, result.lines.size == max(bottom - top, 0)
  claim every n, line in result.lines { @has_sample_row(line, items, top + n) }

  var canvas = Canvas(width)
  for y in top..bottom {
    invariant canvas.width == width, canvas.finished.size == y - top, canvas.is_white_from(0)

    @draw_row(y, items, edit canvas)
  }

  canvas.into_band()
}

simd fn Page.draw_row(self, y: Size, items: [Item], edit canvas: Canvas) {
  spec count = old canvas.finished.size
  proved require @is_laid_out(),
    @slots.size == items.size,
    any height: Int { are_in_order(@slots, height, @dpi) }
  proved require canvas.is_white_from(0)
  claim canvas.width == old canvas.width, canvas.is_white_from(0)
  claim canvas.finished.size == count + 1, (old canvas.finished).is_prefix_of(canvas.finished)
  claim @has_sample_row(canvas.finished[count], items, y)

  n = @slots.partition_point(slot => slot.top <= y) - 1
  if y < @slots[n].bottom { @draw_sample(@slots[n], items[n].sample, y, edit canvas) }

  size = @bump_insets.size
  next = @bump_rows.partition_point(row => row.top + size <= y)
  if @bump_rows.get(next) is some(row) and row.top <= y {
    inset = @bump_insets[y - row.top]
    for left in row.lefts {
      invariant @has_sample_row(canvas.line(), items, y)

      canvas.paint(left + inset, left + size - inset, @solid, 0)
    }
  }

  canvas.finish_row()
}

// Draws a sample's part of the key's row `y`.
inline fn Page.draw_sample(self, slot: Slot, sample: Sample, y: Size, edit canvas: Canvas) {
  require @dots(sample_width) <= canvas.width
  proved require canvas.is_white_from(0)
  claim canvas.width == old canvas.width, canvas.finished == old canvas.finished
  claim @is_sample_row(canvas.line(), slot, sample, y)

  (width, height, down) = (@dots(sample_width), slot.bottom - slot.top, y - slot.top)
  match sample {
    :texture(tile) => canvas.paint(0, width, tile, down)
    :outline => {
      edge = @dots(outline)
      if down < edge or down >= height - edge {
        canvas.paint(0, width, @solid, 0)
      } else {
        canvas.paint(0, edge, @solid, 0)
        canvas.paint(width - edge, width, @solid, 0)
      }
    }
    :bar(rows) => {
      above = (height - rows) / 2
      if above <= down < above + rows { canvas.paint(0, width, @solid, 0) }
    }
    :disc => {
      side = mark.disc_side(@dpi)
      disc = Disc { left: 0, top: slot.top + (height - side) / 2, side }
      disc.draw_row(0, width, y, edit canvas)
    }
  }
}
