// The mark that shows where the vendor stands: a disc, in a clearing that makes it easy to find.
import ./braille { Cell }
import ./joins { Area }
import ./paper { Dpi, Mm, Scale }
import ./sheet { Canvas, is_black_in }
import ./too_small { Gauge }

const diameter: Mm = 6

// What the report and the key call it.
pub const name = "You are here"
pub const label: List<Cell> = braille.transcribe(name) catch _ { panic("it's all letters") }

// A pixel of the plan, as `--mark` names it.
pub data Spot { x: Int, y: Int } where x >= 0, y >= 0

pub Spot is Shown {
  fn text(self) -> Text { "{@x},{@y}" }
}

pub Spot is FromText {
  misfit = "must be two whole numbers from 0 up, such as 200,100"

  fn read(text: Str) -> Spot? {
    (x, y) = text.cut(',')
    Spot { x: try x.parse_digits(10), y: try (try y).parse_digits(10) }
  }
}

// A disc, and where its square is on a sheet, in dots.
pub data Disc { left: Size, top: Size, side: Size }

// It's worked out without the map's scale, so that can't change it.
pub fn disc_side(dpi: Dpi) -> Size { paper.dots(diameter, dpi) }

// The plain version: whether a dot's center is in the circle that fills a square.
pub spec fn is_in_circle(left: Int, top: Int, side: Int, x: Int, y: Int) -> Bool {
  (across, down) = ((2 * x + 1) - (2 * left + side), (2 * y + 1) - (2 * top + side))
  across * across + down * down <= side * side
}

pub spec fn Disc.has(self, x: Int, y: Int) -> Bool { is_in_circle(@left, @top, @side, x, y) }

// Distances from the center are doubled, to keep them whole.
fn Disc.is_black(self, x: Int, y: Int) -> Bool {
  claim result == @has(x, y)

  (across, down) = (2 * (x - @left) + 1 - @side, 2 * (y - @top) + 1 - @side)
  across * across + down * down <= @side * @side
}

// Draws the columns from `left` up to `right` of row `y`. They're white but for the disc.
pub fn Disc.draw_row(self, left: Size, right: Size, y: Int, edit canvas: Canvas) {
  claim canvas.width == old canvas.width, canvas.finished == old canvas.finished
  claim every x in 0..canvas.width {
    is_black_in(canvas.line(), x)
      == if left <= x < right { @has(x, y) } else { is_black_in((old canvas).line(), x) }
  }

  for x in left..right { canvas.set_dot(x, @is_black(x, y)) }
}

// The clearing is in dots, and ends at the sheet's edges.
pub data Mark { disc: Disc, clearing: Area }

// The plain version: whether a dot of the map is black, given what it would be with no mark.
pub spec fn over(marked: Mark?, is_black: Bool, x: Int, y: Int) -> Bool {
  if marked is some(placed) and placed.clearing.has(x, y) {
    placed.disc.has(x, y)
  } else {
    is_black
  }
}

// Draws over the map's row `y`.
pub fn Mark.draw_row(self, y: Size, edit canvas: Canvas) {
  Area { left, top, right, bottom } = @clearing
  if top <= y < bottom { @disc.draw_row(left, right, y, edit canvas) }
}

// The plan's pixels, from the one under the clearing's first dot to the one under its last.
pub fn Mark.pixels(self, scale: Scale) -> Area {
  spec pixels = scale.plan_width
  spec dots = scale.width
  claim every x in max(@clearing.left, 0)..@clearing.right {
    result.left <= x * pixels / dots < result.right
  }

  claim every y in max(@clearing.top, 0)..@clearing.bottom {
    result.top <= y * pixels / dots < result.bottom
  }

  Area {
    left: scale.pixel_under(@clearing.left),
    top: scale.pixel_under(@clearing.top),
    right: scale.pixel_under(@clearing.right - 1) + 1,
    bottom: scale.pixel_under(@clearing.bottom - 1) + 1,
  }
}

pub type Misplaced = outside_plan(width: Int, height: Int) | off_sheet | on_line | on_solid

// It follows the option's name.
pub fn Misplaced.message(self) -> Text {
  match self {
    :outside_plan(width, height) =>
      "is outside the plan, whose last pixel is {width - 1},{height - 1}"
    :off_sheet => "is too near the edge, so its disc would run off the sheet"
    :on_line => "is too near a raised line, so its clearing would erase some of it"
    :on_solid => "is too near something solid, so its clearing would erase some of it"
  }
}

pub fn place(spot: Spot, gauge: Gauge) -> Mark {
  Gauge { scale, dpi, margin, .. } = gauge
  if spot.x >= scale.plan_width or spot.y >= scale.plan_height {
    fail Misplaced.outside_plan(scale.plan_width, scale.plan_height)
  }

  side = disc_side(dpi)
  (left, top) = (scale.dot_at_center(spot.x) - side / 2, scale.dot_at_center(spot.y) - side / 2)
  square = Area { left, top, right: left + side, bottom: top + side }
  whole_sheet = Area { left: 0, top: 0, right: scale.width, bottom: scale.height }
  if square.overlap(whole_sheet) != square { fail Misplaced.off_sheet }

  Mark { disc: Disc { left, top, side }, clearing: square.grown(2 * margin).overlap(whole_sheet) }
}
