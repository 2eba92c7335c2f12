// Draws the key: a sample of each texture, with its label beside it in braille.
import ./braille { Cell }
import ./paper { Dpi, Mm }
import ./raster { Side }
import ./sheet { Sheet }
import ./textures { Pattern }

// With short labels, all 16 features fit on A4 or Letter paper.
const page_width: Mm = 185
const sample_width: Mm = 30
const sample_height: Mm = 12.5
const entry_gap: Mm = 3.5
const outline: Mm = 0.5
const label_left: Mm = 36
const label_top: Mm = 3

// The usual sizes of braille on paper.
const bump_diameter: Mm = 1.5
const bump_pitch: Mm = 2.5
const cell_pitch: Mm = 6.2
const line_pitch: Mm = 10
const line_cells = 24

pub data TooLong {}

// There's a label and a pattern for each feature.
pub fn draw(labels: [List<Cell>], patterns: [Pattern], dpi: Dpi) -> Sheet {
  require labels.size == patterns.size, not labels.is_empty()

  entries = labels.map(label => braille.wrap(label, line_cells))
  length = entries.sum(lines => entry_height(lines.size)) - entry_gap
  height = Side.of(paper.dots(length, dpi)) else fail TooLong {}

  var page = Page { drawn: Sheet.white(paper.dots(page_width, dpi), height), dpi }, top: Mm = 0
  for feature, lines in entries {
    page.draw_sample(patterns[feature], top)
    for n, line in lines { page.draw_braille(line, top + label_top + line_pitch * n) }
    top += entry_height(lines.size)
  }

  page.drawn
}

fn entry_height(lines: Size) -> Mm { sample_height + line_pitch * (lines - 1) + entry_gap }

type Page { drawn: Sheet, dpi: Dpi }

fn Page.dots(self, length: Mm) -> Size { paper.dots(length, @dpi) }

fn Page.draw_sample(edit self, pattern: Pattern, top: Mm) {
  (first_row, width, edge) = (@dots(top), @dots(sample_width), @dots(outline))
  height = @dots(top + sample_height) - first_row
  @drawn.paint(0, first_row, width, height, (x, y) => {
    // A finger couldn't find a blank sample without its outline.
    if pattern.shape is :blank {
      return min(min(x, width - 1 - x), min(y, height - 1 - y)) < edge
    }

    (pattern.ink(x, y) & 1) == 1
  })
}

fn Page.draw_braille(edit self, line: [Cell], top: Mm) {
  for n, cell in line {
    for bit in 0..6 {
      if ((cell >> bit) & 1) == 0 { continue }
      @draw_bump(label_left + cell_pitch * n + bump_pitch * (bit / 3), top + bump_pitch * (bit % 3))
    }
  }
}

fn Page.draw_bump(edit self, left: Mm, top: Mm) {
  size = @dots(bump_diameter)
  @drawn.paint(@dots(left), @dots(top), size, size, (x, y) => {
    (2 * x + 1 - size).pow(2) + (2 * y + 1 - size).pow(2) <= size * size
  })
}
